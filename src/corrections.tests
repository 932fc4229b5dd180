import calls { CallError, Edit, Seen }
import test_tabs { css }
import server/scenarios { becomes_true, kill, start, wait }
import ../share/work { Note, Report }
import ./log
import ./logging
import ./main { play }
import ./people
import ./plantings
import ./summary { Shortfall }
import ./tank { Balance }
import ./testing/accounts { invited }
import ./testing/entries { correct, dump, fill, rain, run, set_struck }
import ./testing/town { parched_town, planting, small_town }

with scenarios

test "a crew corrects its own entry, the supervisor corrects any, and every version is kept" {
  play(() => {
    town = small_town()
    number = town.log(fill(town.otter, 100))
    refusal = "Only whoever logged an entry, or a supervisor, can correct it."
    expect correct(town.bo, number, fill(town.otter, 9)) fails e and e.message == refusal
    expect set_struck(town.bo, number, true) fails e and e.message == refusal
    correct(town.ann, number, fill(town.otter, 200))
    correct(town.sue, number, fill(town.heron, 300))

    kill()
    start([])
    versions = town.bo.send(Server.log.history(number)).versions
    expect versions.map(it => it.by) == ["ann", "ann", "Supervisor"]
    expect versions.map(it => it.says.report.work)
      == [fill(town.otter, 100), fill(town.otter, 200), fill(town.heron, 300)]
    expect town.balance(town.otter).loaded == 0 and town.balance(town.heron).loaded == 300
  })
}

test "who may turn each kind of work into each other kind, strike it out and restore it" {
  play(() => {
    town = small_town()
    _ = town.log(fill(town.otter, 2_000))
    kinds = [
      fill(town.otter, 5),
      run(town.otter, 101, 101, 5),
      dump(town.otter, 5),
      rain(none, 1.0),
    ]
    others = [
      fill(town.otter, 6),
      run(town.otter, 102, 102, 6),
      dump(town.otter, 6),
      rain(town.ash, 2.0),
    ]
    logged = copy kinds[each(0..4)]
    author = if logged is :rain(_) { town.sue } else { town.ann }
    for (user, is_supervisor, is_author) in [
      (town.sue, true, logged is :rain(_)),
      (town.ann, false, logged is not :rain(_)),
      (town.bo, false, false),
    ] {
      for corrected in others {
        number = author.send(Server.logging.add(logged))
        may = is_supervisor or (is_author and corrected is not :rain(_))
        expect is_permitted(() => correct(user, number, corrected)) == may
        expect town.bo.send(Server.log.history(number)).entry.says.report.work
          == if may { corrected } else { logged }
      }

      number = author.send(Server.logging.add(logged))
      for is_struck in [true, false] {
        may = is_supervisor or is_author
        expect is_permitted(() => set_struck(user, number, is_struck)) == may
        expect (town.bo.send(Server.log.history(number)).entry.is_struck == is_struck) == may
        set_struck(author, number, is_struck)
      }
    }
  })
}

fn is_permitted(attempt: fn() fails CallError) -> Bool {
  attempt() catch refusal {
    expect refusal.kind is :forbidden
    return false
  }

  true
}

test "a fill can't be cut, moved or struck out from under a run" {
  play(() => {
    town = small_town()
    _ = town.log(fill(town.otter, 500), ago: 3h)
    _ = town.log(run(town.otter, 101, 110, 40), ago: 2h)
    short = "Otter 400 L short for entry 2"
    expect correct(town.ann, 1, fill(town.otter, 399)) fails e
      and e.message.contains("Otter 1 L short")
    expect correct(town.ann, 1, fill(town.heron, 500)) fails e and e.message.contains(short)
    expect correct(town.ann, 1, fill(town.otter, 500), moved_by: 61m) fails e
      and e.message.contains(short)
    expect set_struck(town.sue, 1, true) fails e and e.message.contains(short)
    expect correct(town.ann, 2, run(town.heron, 101, 110, 40)) fails e
      and e.message.contains("more than Heron")
    expect correct(town.ann, 2, run(town.otter, 101, 116, 1)) fails e
      and e.message.contains("tag 116")
    expect town.version_count(1) == 1
  })
}

test "an entry that's struck out stops counting, and is only restored if it still fits" {
  play(() => {
    town = small_town()
    _ = (town.log(fill(town.otter, 500)), town.log(run(town.otter, 201, 210, 40)))
    set_struck(town.ann, 2, true)
    expect correct(town.ann, 2, dump(town.otter, 1)) fails e and e.message.contains("struck out")
    _ = town.log(dump(town.otter, 500))
    expect set_struck(town.ann, 2, false) fails e and e.message.contains("400 L more")

    limes = copy town.sue.send(Server.plantings.list(town.ash))[0]
    town.sue.send(Server.plantings.remove(Seen.of(limes), limes.tags))
    expect set_struck(town.ann, 2, false) fails e and e.message == "No tree has the tag 201."
  })
}

test "a fill can still be corrected once its tank has been made smaller" {
  play(() => {
    town = small_town()
    _ = town.log(fill(town.otter, 2_000))
    town.resize(town.otter, 1_500)
    correct(town.sue, 1, fill(town.otter, 1_900))
    expect town.balance(town.otter).loaded == 1_900
    expect correct(town.sue, 1, fill(town.otter, 1_901)) fails e
      and e.message == "Otter's tank only holds 1,500 L."
  })
}

test "an entry that's larger than today's tank can't be moved to another time or other trees" {
  play(() => {
    town = parched_town()
    (filling, watering) = (fill(town.heron, 2_000), run(town.heron, 101, 120, 100))
    _ = (town.log(filling, ago: 24h * 7), town.log(watering, ago: 24h * 6))
    town.resize(town.heron, 1_000)
    user = each(town.ann, town.sue)
    for (number, work, moved_by) in [
      (2, watering, 24h * 6),
      (2, run(town.heron, 111, 130, 100), 0s),
      (1, filling, -24h),
    ] {
      expect correct(user, number, work, moved_by: moved_by) fails e
        and e.message.starts_with("Heron's tank only holds 1,000 L.")
    }

    for number in [1, 2] {
      was = user.send(Server.log.history(number)).entry.says.report
      _ = user.send(Server.logging.correct(number, Edit.of(was, Report {
        ..was,
        note: "Old tank",
      })))
    }

    correct(user, 2, run(town.heron, 101, 115, 100))
    correct(user, 2, run(town.heron, 101, 115, 50), moved_by: 24h * 6)
    expect town.aboard(town.heron) == 1_250
  })
}

test "a run can still be corrected once its trees' planting day has been moved past it" {
  play(() => {
    town = small_town()
    _ = town.log(fill(town.otter, 2_000), ago: 96h)
    _ = town.log(run(town.otter, 101, 108, 60), ago: 72h)
    (seen, moved) = (planting(101, 110, "Oak", :medium, 6), planting(101, 110, "Oak", :medium, 1))
    _ = town.sue.send(Server.plantings.update(seen.tags, Edit.of(seen, moved)))
    correct(town.sue, 2, run(town.otter, 101, 108, 6))
    expect town.balance(town.otter).poured == 48
    expect correct(town.sue, 2, run(town.otter, 101, 109, 6)) fails e
      and e.message == "Tree 109 wasn't planted until 2027-02-28."
    expect correct(town.sue, 2, run(town.otter, 101, 108, 6), moved_by: 1h) fails e
      and e.message == "Tree 101 wasn't planted until 2027-02-28."
  })
}

test "a run can still be corrected if one of its trees was written off in the same minute" {
  play(() => {
    town = small_town()
    _ = (town.log(fill(town.otter, 2_000)), town.log(run(town.otter, 201, 210, 60)))
    town.write_off([205])
    correct(town.ann, 2, run(town.otter, 201, 210, 50))
    expect town.balance(town.otter).poured == 500

    // A new range is judged afresh, and skips 205.
    correct(town.ann, 2, run(town.otter, 201, 212, 50))
    expect town.balance(town.otter).poured == 550
  })
}

test "a crew can't touch rain by a correction, even if they once supervised" {
  play(() => {
    town = small_town()
    (cy, cy_id) = invited("cy", :supervisor)
    _ = (town.log(fill(town.otter, 5)), cy.send(Server.logging.add(rain(none, 2.0))))
    town.sue.send(Server.people.set_role(cy_id, :crew))
    expect correct(town.ann, 1, rain(none, 9.0)) fails e and e.kind is :forbidden
    expect correct(cy, 2, fill(town.otter, 5)) fails e and e.kind is :forbidden
    expect not cy.send(Server.log.history(2)).may_correct
  })
}

test "a screen that's out of date can't undo someone else's correction" {
  play(() => {
    town = small_town()
    seen = town.ann.send(Server.log.history(town.log(fill(town.otter, 100))))
    correct(town.sue, 1, fill(town.otter, 200))
    report = seen.entry.says.report
    expect town.ann.send(Server.logging.correct(1, Edit.of(report, Report {
      ..report,
      note: "Hydrant 4",
    }))) fails e and e.code == "changed_elsewhere"

    expect town.ann.send(Server.logging.set_struck(Seen.of(seen.revision), true)) fails e
      and e.code == "changed_elsewhere"
  })
}

test "a corrected time moves an entry in the log, and is kept to the minute" {
  play(() => {
    town = small_town()
    _ = town.log(fill(town.otter, 500), ago: 3h)
    _ = town.log(fill(town.heron, 500), ago: 2h)
    _ = town.log(run(town.otter, 101, 110, 40), ago: 1h)

    // The fill lands in the run's own minute, so it still covers it.
    correct(town.ann, 1, fill(town.otter, 500), moved_by: 2h + 30s)
    expect town.ann.send(Server.log.page(:everything, 1)).entries.map(it => it.number) == [3, 1, 2]
  })
}

test "a correction that's sent again counts once, even if the server crashes or its disk fails" {
  play(() => {
    town = small_town()
    was = town.ann.send(Server.log.history(town.log(fill(town.otter, 800)))).entry.says.report
    moving = Server.logging.correct(1, Edit.of(was, Report { ..was, work: fill(town.heron, 900) }))
    same_call = town.ann.with_header("idempotency-key", "wrong-truck")
    _ = simulate(() => same_call.post_call(moving))
    loaded = (town.balance(town.otter).loaded, town.balance(town.heron).loaded)
    expect loaded == (800, 0) or loaded == (0, 900)

    _ = same_call.send(moving)
    versions = town.ann.send(Server.log.history(1)).versions
    expect versions.map(it => it.says.report.work) == [was.work, fill(town.heron, 900)]
  })
}

test "a crew can correct an entry 50 times, and after that only the supervisor can" {
  play(() => {
    town = small_town()
    number = town.log(fill(town.otter, 100))
    for liters in 1..=50 { correct(town.ann, number, fill(town.otter, liters)) }

    refusal = "This entry has been corrected so often that only a supervisor can change it."
    expect correct(town.ann, number, fill(town.otter, 9)) fails e and e.message == refusal
    expect set_struck(town.ann, number, true) fails e and e.message == refusal
    expect not town.ann.send(Server.log.history(number)).may_correct

    correct(town.sue, number, fill(town.otter, 9))
    set_struck(town.sue, number, true)
    expect town.version_count(number) == 53
  })
}

const only_a_supervisor = "A supervisor struck this entry out, so only a supervisor can restore it."

test "a crew restores what it struck out, but not what the supervisor did" {
  play(() => {
    town = small_town()
    _ = (town.log(fill(town.otter, 500)), town.log(run(town.otter, 101, 110, 40)))
    for is_struck in [true, false] { set_struck(town.ann, 2, is_struck) }
    set_struck(town.sue, 2, true)
    expect set_struck(town.ann, 2, false) fails e
      and e.kind is :forbidden
      and e.message == only_a_supervisor
    expect town.version_count(2) == 4
    expect town.balance(town.otter).poured == 0

    set_struck(town.sue, 2, false)
    was = town.ann.send(Server.log.history(2)).entry.says.report
    _ = town.ann.send(Server.logging.correct(2, Edit.of(was, Report { ..was, note: "Slow hose" })))
    for is_struck in [true, false] { set_struck(town.ann, 2, is_struck) }
    expect town.ann.send(Server.log.history(2)).entry.says.report.note == "Slow hose"
    expect town.balance(town.otter).poured == 400
  })
}

test "the supervisor's strike holds, whether the crew strikes the entry before or after her" {
  (first, reason) = (each(0, 1), each<Note>("", "Logged twice"))
  play(() => {
    town = small_town()
    _ = town.log(fill(town.otter, 500))
    for i in [first, 1 - first] { set_struck([town.ann, town.sue][i], 1, true, reason: reason) }
    expect set_struck(town.ann, 1, false) fails e and e.message == only_a_supervisor
  })
}

test "a strike goes by who made it, whatever role they have now" {
  play(() => {
    town = small_town()
    (cy, cy_id) = invited("cy", :supervisor)
    _ = town.log(fill(town.otter, 5))
    for liters in [6, 7] { _ = cy.send(Server.logging.add(fill(town.otter, liters))) }
    for number, striker in [cy, cy, town.sue] { set_struck(striker, number + 1, true) }
    town.sue.send(Server.people.set_role(cy_id, :crew))
    expect not is_permitted(() => set_struck(town.ann, 1, false))
    expect is_permitted(() => set_struck(cy, 2, false))
    expect not is_permitted(() => set_struck(cy, 3, false))
  })
}

test "a fill and its run that name the wrong truck are mended by logging the run again" {
  play(() => {
    town = parched_town()
    _ = town.log(fill(town.otter, 2_000), ago: 2h)
    _ = town.log(run(town.otter, 101, 120, 100), ago: 1h)
    expect correct(town.ann, 1, fill(town.heron, 2_000)) fails e
      and e.message.contains("Otter 2,000 L short for entry 2")
    expect correct(town.ann, 2, run(town.heron, 101, 120, 100)) fails e
      and e.message.contains("2,000 L more than Heron")

    set_struck(town.ann, 2, true)
    correct(town.ann, 1, fill(town.heron, 2_000))
    expect set_struck(town.ann, 2, false) fails e and e.message.contains("2,000 L more than Otter")
    expect town.log(run(town.heron, 101, 120, 100), ago: 1h) == 3
    expect town.balance(town.otter) == Balance {}
    expect town.balance(town.heron) == Balance { loaded: 2_000, poured: 2_000 }
    expect town.shortfall() == 2.0
  })
}

test "a late run waits until another driver has corrected the dump that took its water" {
  play(() => {
    town = parched_town()
    _ = town.log(fill(town.otter, 2_000), ago: 3h)
    _ = town.bo.send(Server.logging.add(dump(town.otter, 2_000), Clock.now() - 1h))
    expect town.log(run(town.otter, 101, 115, 100), ago: 2h) fails e
      and e.message == "That would leave Otter 1,500 L short for entry 2, so nothing was saved."
    expect not is_permitted(() => correct(town.ann, 2, dump(town.otter, 500)))

    correct(town.bo, 2, dump(town.otter, 500))
    _ = town.log(run(town.otter, 101, 115, 100), ago: 2h)
    expect town.balance(town.otter) == Balance { loaded: 2_000, poured: 1_500, dumped: 500 }
    expect town.ann.send(Server.summary.overall()).shortfall
      == Shortfall { trees: 45, liters: 4_500, tankloads: 2.3 }
  })
}

// ## Through the page

test "a crew that strikes an entry out as its 50th change can't restore it, and isn't told why"
    with test_tabs {
  play(() => {
    town = parched_town()
    _ = (town.log(fill(town.otter, 2_000)), town.log(dump(town.otter, 100)))
    for liters in 1..=49 { correct(town.ann, 2, dump(town.otter, liters)) }
    set_struck(town.ann, 2, true)
    tab = town.ann.open_tab("/entries/2")
    expect tab.is_visible("This entry is struck out, so it counts for nothing.")
    expect not tab.is_visible("Restore") and not tab.screen().contains("only a supervisor")
    expect set_struck(town.ann, 2, false) fails e
      and e.message
        == "This entry has been corrected so often that only a supervisor can change it."

    set_struck(town.sue, 2, false)
    expect town.version_count(2) == 52 and town.aboard(town.otter) == 1_951
  })
}

test "a crew is told that only a supervisor can restore what she struck out" with test_tabs {
  play(() => {
    town = small_town()
    set_struck(town.sue, town.log(fill(town.otter, 900)), true)
    (tab, office) = (town.ann.open_tab("/entries/1"), town.sue.open_tab("/entries/1"))
    expect tab.is_visible(only_a_supervisor) and not tab.is_visible("Restore")
    expect not office.is_visible(only_a_supervisor)
    office.click("Restore")
    office.click("Restore this entry")
    expect becomes_true(5s, () => tab.is_visible("Correct"))
    expect not tab.is_visible(only_a_supervisor)
  })
}

test "a driver corrects, strikes out and restores a run, and anyone can read each version"
    with test_tabs {
  play(() => {
    town = small_town()
    _ = (town.log(fill(town.otter, 900), ago: 50m), town.log(run(town.otter, 101, 110, 40)))
    tab = town.ann.open_tab("/")
    tab.click(css(".entries li:first-child a"))
    tab.click("Correct")
    tab.type("Last tag", "108")
    tab.type("When", "2027-03-01T08:30")
    tab.type("Why (optional)", "The hose was short")
    tab.click("Save the correction")
    expect town.sue.open_tab("/").texts(css(".entry .badge")) == ["Corrected"]
    tab.click("Strike out")
    tab.click("Strike out this entry")
    expect town.sue.open_tab("/").texts(css(".entry .badge")) == ["Struck out"]
    expect town.balance(town.otter).poured == 0 and not tab.is_visible("Counts")
    tab.click("Restore")
    tab.click("Restore this entry")
    expect town.balance(town.otter).poured == 320

    other = town.bo.open_tab("/entries/2")
    expect other.texts(css(".step")).map(it => Text(it.cut_text(" on ").0))
      == ["Logged by ann", "Corrected by ann", "Struck out by ann", "Restored by ann"]
    expect other.texts(css(".amount")) == ["−400 L", "−320 L", "−320 L", "−320 L"]
    expect other.texts(css(".entry small"))[..2]
      == ["Happened Mar 1, 2027, 9:00 AM", "Happened Mar 1, 2027, 8:30 AM"]
    expect other.is_visible("Why: The hose was short") and other.count(css(".superseded")) == 3
    expect not other.is_visible("Correct") and not other.is_visible("Strike out")
  })
}

test "a driver is stopped if the supervisor corrects an entry while their form is open"
    with test_tabs {
  play(() => {
    town = small_town()
    tab = town.ann.open_tab("/entries/{town.log(fill(town.otter, 900))}")
    (open, accept) =
      each(("Correct", "Save the correction"), ("Strike out", "Strike out this entry"))
    tab.click(open)
    if open == "Correct" { tab.type("Liters loaded", "800") }
    correct(town.sue, 1, fill(town.otter, 700))
    expect becomes_true(5s, () => tab.count(css(".step")) == 2)
    tab.click(accept)
    expect tab.has_text(css("form"), "changed") and town.balance(town.otter).loaded == 700
  })
}

test "a reason is kept, even if nothing else about the entry changes" with test_tabs {
  play(() => {
    town = small_town()
    tab = town.ann.open_tab("/entries/{town.log(fill(town.otter, 900))}")
    (open, accept) =
      each(("Correct", "Save the correction"), ("Strike out", "Strike out this entry"))
    tab.click(open)
    tab.type("Why (optional)", "The meter was stuck")
    if open == "Strike out" {
      // The supervisor gets there first, so the driver is stopped once, and presses again.
      set_struck(town.sue, 1, true)
      expect becomes_true(5s, () => tab.count(css(".step")) == 2)
      tab.click(accept)
      wait(2s)
    }

    tab.click(accept)
    expect not tab.is_visible(accept)
    expect town.sue.open_tab("/entries/1").is_visible("Why: The meter was stuck")
  })
}
