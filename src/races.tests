// People acting at the same time. A scene is too long for `simulate` to try many orders by itself,
// so each is played for every order in which the calls can set off.
import calls { Edit, Seen }
import tasks
import server/scenarios { Reply, anonymous, checkpoint, wait }
import ../share/tags { Tag, TagRange }
import ../share/work { Report }
import ./log
import ./logging
import ./main { play }
import ./people
import ./plan
import ./plantings
import ./reset
import ./stops
import ./tank { Balance }
import ./testing/accounts { invite, invited, joined, link_works, mailed_code, signed_in }
import ./testing/entries { fill, run }
import ./testing/town { small_town, stop, town_with_dead_trees, town_with_full_tanks }
import ./trees

with scenarios

// Returns the place of each of `count` people in one of their orders, which are numbered from 0.
fn places_in_order(count: Size, number: Size) -> List<Int> {
  var places = List<Int>(), rest = number
  for place in 0..count {
    places.insert(rest % (place + 1), place)
    rest /= place + 1
  }

  places
}

expect Set.of(List.filled_by(24, number => places_in_order(4, number))).size == 24

// They set off together, or either is a little ahead, or about half a call ahead.
fn each_start_for_two() -> [Int; 2] { each([0, 0], [0, 1], [1, 0], [0, 4], [4, 0]) }

// A call takes several times this long, so the calls still overlap.
const head_start = 1ms

fn race(places: [Int], call: concurrent fn(Int) -> Reply) -> List<Reply> {
  simulate(only: [], () => tasks.map_index(places.size, i => {
    _ = tasks.sleep(head_start * places[i])
    call(i)
  }))
}

// The only refusals that this allows are for want of water, and of a stop.
fn was_saved(reply: Reply) -> Bool {
  expect reply.status() == 200 or (reply.status() == 400 and reply.contains("nothing was saved"))
  reply.status() == 200
}

test "when four drivers draw on one tank at once, only those that it covers succeed" {
  places = places_in_order(4, each(0..24))
  play(() => {
    town = small_town()
    drivers = [town.bo, joined("cy"), joined("di"), joined("ed")]
    _ = town.log(fill(town.otter, 1_000))
    replies = race(
      places,
      i => drivers[i].post_call(Server.logging.add(run(town.otter, 201 + 5 * i, 205 + 5 * i, 80))),
    )

    expect replies.filter(was_saved).map(reply => copy reply.body).sorted() == ["2", "3"]
    expect town.balance(town.otter) == Balance { loaded: 1_000, poured: 800, aboard: 200 }
    for i, reply in replies {
      need = town.need(201 + 5 * i)
      expect need == if was_saved(reply) { 70 } else { 150 }
    }
  })
}

test "when two presses of one form arrive at once, they save one entry" {
  places = each_start_for_two()
  play(() => {
    town = small_town()
    replies =
      race(places, _ => town.ann.post_call(Server.logging.add(fill(town.otter, 500), form_id: 7)))
    expect replies.map(reply => copy reply.body) == ["1", "1"]
    expect town.balance(town.otter).loaded == 500
  })
}

type Cut = smaller | other_truck | later | struck_out

test "when a fill is cut while another driver draws on it, just one of the two is saved" {
  (cut, places) = (each(Cut.smaller, :other_truck, :later, :struck_out), each_start_for_two())
  play(() => {
    town = small_town()
    number = town.log(fill(town.otter, 500), ago: 2h)
    seen = town.ann.send(Server.log.history(number))
    was = seen.entry.says.report
    corrected: Report? = match cut {
      :smaller => Report { ..was, work: fill(town.otter, 399) }
      :other_truck => Report { ..was, work: fill(town.heron, 500) }
      :later => Report { ..was, at: was.at + 90m }
      :struck_out => none
    }

    replies = race(places, i => if i == 0 {
      town.bo.post_call(Server.logging.add(run(town.otter, 101, 110, 40), was.at + 1h))
    } else if corrected is some(report) {
      town.ann.post_call(Server.logging.correct(number, Edit.of(was, report)))
    } else {
      town.ann.post_call(Server.logging.set_struck(Seen.of(seen.revision), true))
    })

    (was_drawn, was_cut) = (was_saved(replies[0]), was_saved(replies[1]))
    expect was_drawn != was_cut
    left = if cut is :smaller { 399 } else if cut is :later { 500 } else { 0 }
    expect town.balance(town.otter)
      == if was_cut {
        Balance { loaded: left, aboard: left }
      } else {
        Balance { loaded: 500, poured: 400, aboard: 100 }
      }

    expect town.balance(town.heron).loaded == if was_cut and cut is :other_truck { 500 } else { 0 }
    expect town.version_count(number) == if was_cut { 2 } else { 1 }
    expect town.need(101) == if was_drawn { 20 } else { 60 }
  })
}

test "when a driver and the supervisor correct one entry at once, one of them is told" {
  places = each_start_for_two()
  play(() => {
    town = small_town()
    number = town.log(fill(town.otter, 500))
    was = town.ann.send(Server.log.history(number)).entry.says.report
    (users, fills) = ([town.ann, town.sue], [fill(town.otter, 600), fill(town.otter, 700)])
    replies = race(
      places,
      i => users[i].post_call(Server.logging.correct(number, Edit.of(was, Report {
        ..was,
        work: fills[i],
      }))),
    )

    winner = if replies[0].status() == 200 { 0 } else { 1 }
    expect replies[winner].status() == 200 and replies[1 - winner].contains("changed_elsewhere")
    versions = town.ann.send(Server.log.history(number)).versions
    expect versions.map(it => it.says.report.work) == [was.work, fills[winner]]
  })
}

test "when trees are removed while a driver logs a run on them, just one of the two is saved" {
  places = each_start_for_two()
  (range, left) =
    each((TagRange { first: 201, last: 220 }, 0), (TagRange { first: 210, last: 220 }, 9))
  play(() => {
    town = small_town()
    _ = town.log(fill(town.otter, 500))
    limes = copy town.sue.send(Server.plantings.list(town.ash))[0]
    replies = race(places, i => if i == 0 {
      town.ann.post_call(Server.logging.add(run(town.otter, 201, 210, 40)))
    } else {
      town.sue.post_call(Server.plantings.remove(Seen.of(limes), range))
    })

    count = town.sue.send(Server.plantings.list(town.ash)).sum(it => it.tags.count())
    are_gone = count == left
    expect are_gone or count == 20
    expect replies.map(reply => reply.status()) == if are_gone { [404, 200] } else { [200, 400] }
    expect town.balance(town.otter).poured == if are_gone { 0 } else { 400 }
  })
}

test "when a tree is written off or revived as a run is logged, the tank and the tree agree" {
  (places, (tag, dies)) = (each_start_for_two(), each((Tag(104), true), (Tag(105), false)))
  play(() => {
    town = town_with_dead_trees()
    replies = race(places, i => if i == 0 {
      town.ann.post_call(Server.logging.add(run(town.heron, 101, 110, 100)))
    } else {
      town.sue.post_call(Server.trees.set_written_off(tag, dies))
    })

    expect replies.map(reply => reply.status()) == [200, 200]
    was_watered = town.need(tag) == 0
    others = if dies { 800 } else { 900 }
    expect town.aboard(town.heron) == 2_000 - others - if was_watered { 100 } else { 0 }
  })
}

test "when three people and a plan go for the same tree at once, just one of them gets it" {
  places = places_in_order(4, each(0..24))
  play(() => {
    town = town_with_full_tanks()
    (cy, planned) =
      (joined("cy"), [stop(town.otter, town.ash, 201, 220), stop(town.otter, town.mill, 115, 115)])
    replies = race(places, i => match i {
      0 => town.ann.post_call(Server.stops.add(stop(town.heron, town.mill, 101, 115)))
      1 => town.bo.post_call(Server.stops.add(stop(town.newt, town.mill, 115, 130)))
      2 => cy.post_call(Server.stops.add(stop(town.heron, town.mill, 111, 120)))
      else => town.sue.post_call(Server.plan.save(planned))
    })

    winner = replies.find_where(was_saved) else panic("one of them gets it")
    name = ["Heron", "Newt", "Heron", "Otter"][winner]
    expect replies.count(reply => reply.contains("Tree 11") and reply.contains("stop for {name}"))
      == 3
    expect [town.heron, town.newt, town.otter].flat_map(id => town.round(id)) == match winner {
      0 => ["Mill: 101–115 at 100, 1500 L"]
      1 => ["Mill: 115–130 at 100, 1600 L"]
      2 => ["Mill: 111–120 at 100, 1000 L"]
      else => ["Ash: 201–220 at 100, 2000 L", "Mill: 115 at 100, 100 L, fill first"]
    }
  })
}

test "when a tree is removed while a stop takes it, its tag's next tree is in no stop" {
  places = each_start_for_two()
  play(() => {
    town = town_with_full_tanks()
    oaks = Seen.of(town.sue.send(Server.plantings.list(town.mill))[0])
    replies = race(places, i => if i == 0 {
      town.ann.post_call(Server.stops.add(stop(town.heron, town.mill, 101, 120)))
    } else {
      town.sue.post_call(Server.plantings.remove(oaks, TagRange { first: 120, last: 120 }))
    })

    town.plant_oaks(town.mill, 120, 120)
    expect replies[1].status() == 200
    if replies[0].status() == 200 {
      expect town.round(town.heron) == ["Mill: 101–119 at 100, 1900 L"]
    } else {
      expect replies[0].contains("No tree has the tag 120") and town.round(town.heron).is_empty()
    }
  })
}

test "when a supervisor is removed while they invite someone, no invitation is left" {
  (is_disabled, places) = (each(true, false), each_start_for_two())
  play(() => {
    (sue, (bo, bo_id)) = (signed_in("admin"), invited("bo", :supervisor))
    since = checkpoint()
    replies = race(places, i => if i == 0 {
      bo.post_call(Server.people.invite("xi", "xi@example.com", :supervisor))
    } else if is_disabled {
      sue.post_call(Server.people.set_disabled(bo_id, true))
    } else {
      sue.post_call(Server.people.set_role(bo_id, :crew))
    })

    expect replies[1].status() == 200 and sue.send(Server.people.list()).size == 2
    wait(1m)
    if not since.outgoing_calls("MAIL").is_empty() {
      expect not link_works(mailed_code("xi", since))
    }
  })
}

test "when a supervisor is disabled while their link is used, its holder joins first or not at all" {
  places = each_start_for_two()
  play(() => {
    (sue, (bo, bo_id)) = (signed_in("admin"), invited("bo", :supervisor))
    code = invite(bo, "xi", :supervisor)
    replies = race(places, i => if i == 0 {
      anonymous().post_call(Server.reset.set_password(code, "a-password"))
    } else {
      sue.post_call(Server.people.set_disabled(bo_id, true))
    })

    has_joined = replies[0].status() == 200
    expect replies[1].status() == 200 and (has_joined or replies[0].contains("bad-link"))
    listed = sue.send(Server.people.list()).filter(it => it.name == "xi")
    expect listed.map(it => it.is_invited) == if has_joined { [false] } else { [] }
  })
}
