// These scenes call the server directly, as anyone could.
import calls { Seen }
import server/scenarios { anonymous, kill, start }
import ../share/work { Work }
import ./main { play }
import ./plantings
import ./tank { Balance }
import ./testing/entries { dump, fill, rain, run }
import ./testing/town { planting, small_town }

with scenarios

test "each truck's water is loaded, poured, dumped or aboard, even after a restart" {
  play(() => {
    town = small_town()
    for done in [
      fill(town.otter, 2_000),
      fill(town.heron, 700),
      run(town.otter, 101, 110, 40),
      dump(town.otter, 250),
    ] {
      _ = town.log(done)
    }

    kill()
    start([])
    expect town.balance(town.otter)
      == Balance { loaded: 2_000, poured: 400, dumped: 250, aboard: 1_350 }
    expect town.balance(town.heron) == Balance { loaded: 700, aboard: 700 }
  })
}

test "an entry that would overdraw a tank is refused whole" {
  play(() => {
    town = small_town()
    _ = (town.log(fill(town.otter, 390)), town.log(fill(town.heron, 3_000)))
    for done in [run(town.otter, 101, 110, 40), dump(town.otter, 400)] {
      expect town.log(done) fails e
        and e.message.starts_with("That's 10 L more than Otter had aboard")
    }

    expect town.balance(town.otter) == Balance { loaded: 390, aboard: 390 }
  })
}

test "a late entry has to fit what was aboard then, and leave enough for what followed" {
  play(() => {
    town = small_town()
    _ = town.log(fill(town.otter, 500), ago: 5h)
    _ = town.log(run(town.otter, 101, 110, 40), ago: 3h)
    _ = town.log(fill(town.otter, 1_500), ago: 1h)
    expect town.log(dump(town.otter, 50), ago: 6h) fails e
      and e.message.starts_with("That's 50 L more than Otter had")
    expect town.log(dump(town.otter, 130), ago: 4h) fails e
      and e.message == "That would leave Otter 30 L short for entry 2, so nothing was saved."
    expect town.log(dump(town.otter, 100), ago: 4h) == 4
  })
}

test "a tank that looks too full can't give more than it holds, and shut out the missing run" {
  play(() => {
    town = small_town()
    _ = (town.log(fill(town.otter, 2_000), ago: 4h), town.log(fill(town.otter, 2_000), ago: 2h))
    for done in [run(town.otter, 201, 220, 150), dump(town.otter, 2_001)] {
      expect town.log(done, ago: 1h) fails e
        and e.message.starts_with("Otter's tank only holds 2,000 L.")
    }

    _ = town.log(run(town.otter, 201, 220, 100), ago: 1h)
    _ = town.log(run(town.otter, 101, 110, 200), ago: 3h)
    expect town.balance(town.otter) == Balance { loaded: 4_000, poured: 4_000 }
  })
}

test "a mistaken entry is refused, with the reason" {
  play(() => {
    town = small_town()
    _ = town.log(fill(town.otter, 2_000), ago: 100h)
    town.sue.send(Server.plantings.add(town.ash, planting(116, 117, "Elm", :small, 1)))
    mistakes: List<(Work, Duration, Text)> = [
      (fill(town.otter, 2_001), 0s, "Otter's tank only holds 2,000 L."),
      (fill("nothing", 5), 0s, "There's no such truck."),
      (fill(town.otter, 5), -2m, "That time hasn't come yet. Log work once it's done."),
      (fill(town.otter, 5), 24h * 20_000, "That's too long ago. Check the year."),
      (run(town.otter, 218, 222, 5), 0s, "No tree has the tag 221."),
      (run(town.otter, 114, 117, 5), 0s, "Tree 116 is in another park. Log a run for each park."),
      (run(town.otter, 109, 112, 5), 72h, "Tree 111 wasn't planted until 2027-02-27."),
    ]
    for (done, ago, reason) in mistakes {
      expect town.log(done, ago: ago) fails e and e.message == reason
    }

    expect town.sue.send(Server.logging.add(rain("nowhere", 2.0))) fails e
      and e.message == "There's no such park."
  })
}

test "only a supervisor logs rain, and a visitor logs nothing" {
  play(() => {
    town = small_town()
    expect town.log(rain(none, 5.0)) fails e and e.message == "Only a supervisor logs rain."
    expect anonymous().send(Server.logging.add(fill(town.otter, 5))) fails e
      and e.kind is :signed_out
    expect town.sue.send(Server.logging.add(rain(none, 5.0))) == 1
  })
}

test "an entry that's sent again counts once, even if the server crashes or its disk fails" {
  play(() => {
    town = small_town()
    same_call = town.ann.with_header("idempotency-key", "first-fill")
    _ = simulate(() => same_call.post_call(Server.logging.add(fill(town.otter, 800))))
    expect same_call.send(Server.logging.add(fill(town.otter, 800))) == 1
    expect town.balance(town.otter).loaded == 800
  })
}

test "trees that a run names can't be removed" {
  play(() => {
    town = small_town()
    _ = (town.log(fill(town.otter, 500)), town.log(run(town.otter, 110, 111, 10)))
    for seen in town.sue.send(Server.plantings.list(town.mill)) {
      expect town.sue.send(Server.plantings.remove(Seen.of(seen), seen.tags)) fails e
        and e.message.starts_with("Entry 2 waters")
    }
  })
}
