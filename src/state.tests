// These tests break each rule on purpose. The mutations never do, so nothing else would notice if
// a rule were weakened or removed.

import ../share/tags { TagRange }
import ../share/work { Report, Run, Work }
import ./entry { Correction }
import ./testing/entries { dump, fill, rain, run }

fn logged(author_id: Text, work: Work, ago: Duration = 1h) -> Entry {
  Entry {
    author_id,
    logged_at: Moment.epoch(),
    original: Report { at: Moment.epoch() - ago, work },
  }
}

// Ann has put 500 L in Otter, and Bo has dumped 200 L of that.
fn sample_state() -> State {
  var sample = State {}
  sample.trucks.insert("otter", Truck { name: "Otter", capacity: 2_000 })
  sample.trucks.insert("heron", Truck { name: "Heron", capacity: 3_000 })
  sample.parks.insert("mill", Park { name: "Mill Green", position: units.yard })
  sample.trees.insert(1, Tree {
    park_id: "mill",
    species: "Oak",
    size: :small,
    planted_on: time.date(Moment.epoch()),
  })

  sample.entries.insert(1, logged("ann", fill("otter", 500), ago: 3h))
  sample.entries.insert(2, logged("bo", dump("otter", 200), ago: 2h))
  sample
}

// Returns whether the rules let someone make this edit. Sue is the supervisor.
fn is_allowed(user_id: Str, make_edit: fn(edit State), before: State = sample_state()) -> Bool {
  role = if user_id == "sue" { Role.supervisor } else { Role.crew }
  var after = copy before, tx = saved_state.fake_tx(user_id, Moment.epoch(), role.rank())
  make_edit(edit after)
  saved_state.run_rules(before, after, edit tx)
  tx.broken_rule is none
}

test "only a supervisor sets someone else's name" {
  expect is_allowed(each("ann", "sue"), db => db.names.put("ann", "Ann"))
  expect not is_allowed("bo", db => db.names.put("ann", "Ann"))
}

test "only a supervisor invites, in their own name" {
  (user_id, sender_id) = (each("sue", "ann"), each("sue", "ann"))
  expect is_allowed(user_id, db => db.inviters.put("cy", sender_id))
    == (user_id == "sue" and sender_id == "sue")

  var before = sample_state()
  before.inviters.put("cy", "di")
  expect is_allowed(user_id, db => db.inviters.remove("cy"), before: before) == (user_id == "sue")
  sending = Sending { press: 7, at: Moment.epoch() }
  expect is_allowed(user_id, db => db.sendings.put("cy", sending)) == (user_id == "sue")
}

test "only a supervisor changes the setup" {
  (user_id, may) = each(("sue", true), ("ann", false))
  expect is_allowed(user_id, db => db.trees.remove(1)) == may
  expect is_allowed(user_id, db => { db.rule.tankload = 9 }) == may
  expect is_allowed(user_id, db => db.trucks.put("otter", Truck { name: "Otter", capacity: 9 }))
    == may
  expect is_allowed(user_id, db => db.parks.put("new", Park { name: "New", position: units.yard }))
    == may
}

fn may_add(user_id: Str, row: Entry) -> Bool { is_allowed(user_id, db => db.entries.put(3, row)) }

test "nobody logs in someone else's name" {
  expect may_add("ann", logged("ann", fill("otter", 5)))
  expect not may_add(each("bo", "sue"), logged("ann", fill("otter", 5)))
}

test "a form saves one entry of its own, and keeps it" {
  (sender_id, number) = (each("ann", "bo"), each(1, 3, 4))
  saves = is_allowed("ann", db => {
    db.entries.put(3, logged("ann", fill("otter", 5)))
    db.forms.put((sender_id, 7), number)
  })

  expect saves == (sender_id == "ann" and number == 3)

  var before = sample_state()
  before.forms.put(("ann", 7), 1)
  expect not is_allowed("ann", db => db.forms.remove(("ann", 7)), before: before)
  expect not is_allowed("ann", before: before, db => {
    db.entries.put(3, logged("ann", fill("otter", 5)))
    db.forms.put(("ann", 7), 3)
  })
}

test "only a supervisor logs rain" {
  expect may_add("sue", logged("sue", rain(none, 1.0)))
  expect not may_add("ann", logged("ann", rain(none, 1.0)))
}

test "nobody logs work that hasn't happened" {
  expect not may_add("ann", logged("ann", fill("otter", 5), ago: -1m))
}

test "no tree is planted before the year 2000" {
  (typed, is_recent) = each(("0027-03-01", false), ("1999-12-31", false), ("2000-01-01", true))
  planted_on = time.Date.parse(typed) else panic("that's a date")
  tree = Tree { park_id: "mill", species: "Elm", size: :small, planted_on }
  expect is_allowed("sue", db => db.trees.put(each(1, 2), tree)) == is_recent
}

test "no tank is ever overdrawn" {
  expect may_add("ann", logged("ann", dump("otter", 300)))
  expect not may_add("ann", logged("ann", dump("otter", 301)))
  expect not may_add("ann", logged("ann", dump("otter", 1), ago: 4h))
  expect not is_allowed(
    "ann",
    db => correct_fill(edit db, "ann", fill(each("otter", "heron"), 199)),
  )
}

test "no entry moves more water than its tank holds" {
  (liters, fits) = each((2_000, true), (2_001, false))
  expect is_allowed("ann", db => correct_fill(edit db, "ann", fill("otter", liters))) == fits
  for done in [fill("otter", liters), run("otter", 1, 1, liters), dump("otter", liters)] {
    expect fits == is_allowed("ann", db => {
      db.entries.put(3, logged("ann", fill("otter", 2_000)))
      db.entries.put(4, logged("ann", done))
    })
  }
}

test "once a tank is made smaller, an entry can stay as large as it was, but not grow" {
  (liters, fits) = each((500, true), (501, false))
  expect fits == is_allowed("sue", db => {
    db.trucks.put("otter", Truck { name: "Otter", capacity: 9 })
    correct_fill(edit db, "sue", fill("otter", liters))
  })
}

test "an entry that's larger than its tank keeps its truck, its time, its kind and its trees" {
  var before = sample_state()
  for tag in 2..=4 {
    before.trees.put(tag, before.trees.get(1) else panic("it's there"))
  }

  before.entries.put(3, logged("ann", fill("heron", 500), ago: 3h))
  for id in ["otter", "heron"] { before.trucks.put(id, Truck { name: "Small", capacity: 9 }) }

  was = Run {
    truck_id: "otter",
    tags: TagRange { first: 1, last: 3 },
    liters_each: 50,
    skipped: [2],
  }

  before.entries.put(4, logged("ann", :run(was)))
  (work, ago, fits) = each<(Work, Duration, Bool)>(
    (:run(was), 1h, true),
    (run("otter", 3, 3, 100), 1h, true),
    (:run(Run { ..was, tags: TagRange { first: 1, last: 4 }, skipped: [2, 4] }), 1h, true),
    (run("otter", 4, 4, 9), 0s, true),
    (:run(was), 59m, false),
    (:run(Run { ..was, truck_id: "heron" }), 1h, false),
    (:run(Run { ..was, liters_each: 51 }), 1h, false),
    (run("otter", 1, 2, 50), 1h, false),
    (run("otter", 3, 4, 50), 1h, false),
    (dump("otter", 100), 1h, false),
    (fill("otter", 100), 1h, false),
  )
  expect fits == is_allowed("ann", before: before, db => {
    _ = db.entries.update(4, row => {
      report = Report { at: Moment.epoch() - ago, work }
      row.corrections.push(Correction {
        by: "ann",
        made_at: Moment.epoch(),
        reason: "",
        report,
        is_struck: false,
      })
    })
  })
}

fn correct_fill(edit db: State, by: Text, work: Work) {
  _ = db.entries.update(1, row => {
    report = Report { at: row.original.at, work }
    row.corrections.push(Correction {
      by,
      made_at: Moment.epoch(),
      reason: "",
      report,
      is_struck: false,
    })
  })
}

test "an entry is only ever added to, in one's own name" {
  expect not is_allowed("sue", db => db.entries.remove(2))
  expect not is_allowed("ann", db => db.entries.put(1, logged("ann", fill("otter", 600), ago: 3h)))
  expect not is_allowed("ann", db => correct_fill(edit db, "sue", fill("otter", 600)))
  expect not is_allowed("ann", db => {
    correct_fill(edit db, "ann", fill("otter", 600))
    _ = db.entries.update(1, row => { row.original.note = "Rewritten" })
  })
}

test "a crew corrects only its own entries" {
  user_id = each("ann", "bo", "sue")
  expect is_allowed(user_id, db => correct_fill(edit db, user_id, fill("otter", 600)))
    == (user_id != "bo")
}

test "a crew can't undo someone else's strike" {
  (striker, restorer) = (each("bo", "sue"), each("bo", "sue"))
  var before = sample_state()
  set_struck(edit before, 2, striker, true)
  if each(true, false) { set_struck(edit before, 2, "bo", true) }
  expect is_allowed(restorer, db => set_struck(edit db, 2, restorer, false), before: before)
    == (striker == "bo" or restorer == "sue")
}

test "a crew can't make an entry grow without end" {
  (user_id, earlier, may) = each(("ann", 49, true), ("ann", 50, false), ("sue", 50, true))
  var before = sample_state()
  for _ in 0..earlier { correct_fill(edit before, "ann", fill("otter", 600)) }
  expect is_allowed(
    user_id,
    db => correct_fill(edit db, user_id, fill("otter", 700)),
    before: before,
  ) == may
}

test "an entry or a correction says when it was written" {
  earlier = Moment.epoch() - 1h
  expect not may_add("ann", Entry { ..logged("ann", fill("otter", 5)), logged_at: earlier })
  expect not is_allowed("ann", db => {
    correct_fill(edit db, "ann", fill("otter", 600))
    _ = db.entries.update(1, row => { row.corrections[0].made_at = earlier })
  })
}

test "no tree loses its park, and no entry its truck" {
  expect not is_allowed("sue", db => db.parks.remove("mill"))
  expect not is_allowed("sue", db => db.trucks.remove("otter"))
  expect not is_allowed("sue", db => {
    _ = db.trees.update(1, tree => { tree.park_id = "nowhere" })
  })

  expect not may_add("ann", logged("ann", fill("nothing", 5)))
}

test "a run that counts names only trees that exist" {
  expect may_add("ann", logged("ann", run("otter", 1, 1, 5)))
  expect not may_add("ann", logged("ann", run("otter", 1, 2, 5)))

  var before = sample_state()
  before.entries.put(3, logged("ann", run("otter", 1, 1, 5)))
  expect not is_allowed("sue", db => db.trees.remove(1), before: before)
  set_struck(edit before, 3, "ann", true)
  expect is_allowed("sue", db => db.trees.remove(1), before: before)
  before.trees.remove(1)
  expect not is_allowed("sue", db => set_struck(edit db, 3, "sue", false), before: before)
}

fn stop_by(added_by: Text, ends_in: Duration = 1h) -> Stop {
  Stop { truck_id: "otter", park_id: "mill", added_by, ends_at: Moment.epoch() + ends_in }
}

// Ann has taken a stop, which has the only tree.
fn with_a_stop(ends_in: Duration = 1h) -> State {
  var sample = sample_state()
  sample.stops.put("first", stop_by("ann", ends_in: ends_in))
  sample.last_stops.put(1, "first")
  sample
}

test "nobody takes a stop in someone else's name" {
  user_id = each("ann", "bo", "sue")
  expect is_allowed(user_id, db => db.stops.put("first", stop_by("ann"))) == (user_id == "ann")
}

test "a crew releases only its own stops" {
  (user_id, ends_in) = (each("ann", "bo", "sue"), each(1ms, 0s))
  expect is_allowed(user_id, db => db.stops.remove("first"), before: with_a_stop(ends_in: ends_in))
    == (user_id != "bo" or ends_in == 0s)
}

test "a tree stays in its stop for as long as both last" {
  (ends_in, is_free) = each((1ms, false), (0s, true))
  expect is_free == is_allowed("sue", before: with_a_stop(ends_in: ends_in), db => {
    db.stops.put("second", stop_by("sue"))
    if each(true, false) { db.last_stops.put(1, "second") } else { db.last_stops.remove(1) }
  })
}

test "a tree that's removed leaves its stop" {
  does_leave = each(true, false)
  expect does_leave == is_allowed("sue", before: with_a_stop(), db => {
    db.trees.remove(1)
    if does_leave { db.last_stops.remove(1) }
  })
}

fn set_struck(edit db: State, number: Int, by: Text, is_struck: Bool) {
  _ = db.entries.update(number, row => {
    report = copy row.report()
    row.corrections.push(Correction { by, made_at: Moment.epoch(), reason: "", report, is_struck })
  })
}
