// A made-up town after twelve dry days, for a supervisor who wants to try the app.
import calls
import server/backend { Staff, Tx }
import ../share/tags { Tag, TagRange }
import ../share/thirst_rule { TreeSize }
import ../share/units { Kilometers, Liters, Name, Position }
import ../share/work { Load, Note, Reading, Run, Work }
import ./calendar { Calendar }
import ./checks
import ./logging
import ./plantings
import ./rule
import ./state { Park, State, Tree, Truck }

// Each of these begins with its id.
const sample_trucks: List<(Text, Name, Liters)> = [
  ("otter", "Otter", 2_000), ("heron", "Heron", 2_000), ("newt", "Newt", 2_000),
]

const sample_parks: List<(Text, Name, Kilometers, Kilometers)> = [
  ("mill", "Mill Green", -1.6, 1.1),
  ("canal", "Canal Walk", 1.8, -0.9),
  ("beacon", "Beacon Hill", 4.6, 2.7),
  ("orchard", "Orchard Fields", -4.4, -1.8),
  ("quarry", "Old Quarry", 0.7, 3.4),
  ("station", "Station Gardens", 5.0, -2.2),
]

const sample_trees: List<(Text, Tag, Tag, Name, TreeSize)> = [
  ("mill", 101, 136, "Red oak", :medium),
  ("mill", 137, 164, "Serviceberry", :small),
  ("canal", 201, 224, "London plane", :large),
  ("canal", 225, 272, "River birch", :medium),
  ("beacon", 301, 360, "Scots pine", :small),
  ("beacon", 361, 392, "Bur oak", :medium),
  ("orchard", 401, 440, "Crab apple", :medium),
  ("orchard", 441, 476, "Hazel", :small),
  ("quarry", 501, 548, "Hawthorn", :small),
  ("quarry", 549, 568, "Hornbeam", :medium),
  ("station", 601, 618, "Linden", :large),
  ("station", 619, 640, "Redbud", :medium),
]

// Each is how many days ago a truck went out, the tags that it watered, and the liters for each.
const sample_runs: List<(Int, Text, Tag, Tag, Liters)> = [
  (9, "otter", 101, 136, 30),
  (8, "heron", 225, 272, 40),
  (7, "newt", 301, 360, 25),
  (6, "otter", 401, 430, 60),
  (4, "heron", 601, 616, 120),
  (4, "newt", 501, 548, 40),
  (3, "otter", 441, 476, 45),
  (3, "heron", 619, 640, 90),
  (2, "otter", 137, 164, 50),
  (2, "newt", 549, 568, 90),
  (1, "otter", 101, 114, 70),
  (1, "heron", 201, 212, 150),
  (1, "newt", 301, 340, 30),
]

export mutation load(_: Staff, edit db: State, edit tx: Tx, time_zone: Text) {
  if db.parks.size() + db.trucks.size() + db.entries.size() > 0 {
    fail calls.invalid("The sample can only go in a log that has no parks, trucks or entries.")
  }

  before = copy db
  rule.check_time_zone(time_zone)
  db.rule.time_zone = time_zone
  add_town(edit db, tx.now)
  add_entries(edit db, tx)

  check_together(before, db)
}

// Each entry was checked by itself, but the proof of `State.rules` needs them checked together.
fn check_together(before: State, db: State) {
  claim db.tanks_hold_out_since(before) and db.entries_fit_their_tanks_since(before)

  if not db.tanks_hold_out_since(before) { panic("the sample overdraws a tank") }
  if not db.entries_fit_their_tanks_since(before) { panic("the sample has too small a tank") }
}

fn add_town(edit db: State, now: Moment) {
  for (id, name, capacity) in sample_trucks { db.trucks.put(id, Truck { name, capacity }) }
  for (id, name, east, north) in sample_parks {
    db.parks.put(id, Park { name, position: Position { east, north } })
  }

  planted_on = Calendar(db.rule).date(now).plus_days(-12) else panic("the clock is far out")
  checks.check_year(planted_on)
  for (park_id, first, last, species, size) in sample_trees {
    invariant plantings.keeps_tree_rules(old db, db) and loses_no_tree(old db, db)

    if not db.parks.has(park_id) { panic("the sample has no such park") }
    for tag in first..=last {
      invariant plantings.keeps_tree_rules(old db, db) and loses_no_tree(old db, db)

      db.trees.put(tag, Tree { park_id, species, size, planted_on })
    }
  }
}

spec fn loses_no_tree(before: State, after: State) -> Bool {
  every tag: Tag {
    if before.trees.row(tag) is not none { after.trees.row(tag) is not none }
  }
}

fn add_entries(edit db: State, tx: Tx) {
  proved require db.names_nothing_missing()
  claim if succeeds { db.names_nothing_missing() }

  add_runs(edit db, tx)
  log_past(edit db, tx, 5, 7h, :rain(Reading { park_id: none, depth: 3.5 }), "Overnight shower")
  log_past(edit db, tx, 2, 16h, :rain(Reading { park_id: "quarry", depth: 9.0 }), "Thunderstorm")
  log_past(edit db, tx, 1, 15h, :dump(Load { truck_id: "newt", liters: 300 }), "Flushed the pump")
}

// A truck is filled to the brim before each run.
fn add_runs(edit db: State, tx: Tx) {
  for i, (days_ago, truck_id, first, last, liters_each) in sample_runs {
    invariant if (old db).names_nothing_missing() { db.names_nothing_missing() }

    start = 7h + 30m + 25m * (i % 3)
    if Liters.of(2_000 - db.balance(truck_id).aboard) is some(liters) {
      log_past(edit db, tx, days_ago, start, :fill(Load { truck_id, liters }))
    }

    run = Run { truck_id, tags: TagRange { first, last }, liters_each }
    log_past(edit db, tx, days_ago, start + 95m, :run(run))
  }
}

fn log_past(
  edit db: State,
  tx: Tx,
  days_ago: Int,
  time_of_day: Duration,
  done: Work,
  note: Note = "",
) {
  at = Calendar(db.rule).last_midnight(tx.now) - 24h * days_ago + time_of_day
  _ = logging.record(edit db, tx, done, at, note)
}
