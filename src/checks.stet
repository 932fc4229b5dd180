// What an entry has to pass before it's saved. Each refusal says what's wrong in a driver's words.
import calls
import time
import ../share/tags { Tag, TagRange }
import ../share/units { liters_text }
import ../share/work { Report, Run, Work }
import ./access
import ./calendar { Calendar }
import ./lookup
import ./state { State }

// Whether a report makes sense, leaving aside whether the truck had the water. A correction may
// repeat what its entry says, which is `standing`, even if the setup has since changed.
pub spec fn makes_sense(db: State, report: Report, now: Moment, standing: Report?) -> Bool {
  opaque

  if report.at > now or time.date(report.at).year < 2000 { return false }
  match report.work {
    :fill(load) | :dump(load) => could_carry(db, load.truck_id, report, standing)
    :run(run) =>
      could_carry(db, run.truck_id, report, standing) and could_water(db, run, report.at, standing)
    :rain(reading) => if reading.park_id is some(id) { db.parks.row(id) is not none } else { true }
  }
}

// The truck exists, and the work takes no more than one tankful, unless its entry already says so.
spec fn could_carry(db: State, truck_id: Str, report: Report, standing: Report?) -> Bool {
  truck = db.trucks.row(truck_id) else return false
  amount_of(report.work) <= truck.capacity
    or (standing is some(was)
      and was.work.truck_id() == truck_id
      and was.at == report.at
      and amount_of(report.work) <= amount_of(was.work)
      and is_same_use(report.work, was.work))
}

// The water went the same way, and reached no other tree.
spec fn is_same_use(done: Work, was: Work) -> Bool {
  match done {
    :fill(_) => was is :fill(_)
    :dump(_) => was is :dump(_)
    :run(run) => was is :run(earlier) and every tag: Tag {
      if run.waters(tag) { earlier.waters(tag) }
    }
    :rain(_) => false
  }
}

spec fn amount_of(done: Work) -> Int {
  match done {
    :fill(load) | :dump(load) => load.liters
    :run(run) => run.poured()
    :rain(_) => 0
  }
}

// The trees are all in one park and planted by that day. The run waters at least one, and none
// that's written off.
spec fn could_water(db: State, run: Run, at: Moment, standing: Report?) -> Bool {
  (any tag: Tag { run.waters(tag) }) and every tag in run.tags.first..=run.tags.last {
    db.trees.row(tag) is some(tree)
      and tree.park_id == db.trees.row(run.tags.first)?.park_id
      and if not is_repeated(standing, run, tag, at) {
        tree.planted_on <= Calendar(db.rule).date(at)
          and if tree.was_written_off(at) { run.skipped.has(tag) }
      }
  }
}

// The entry already names the tag at that time, and doesn't skip it unless the run does too.
spec fn is_repeated(standing: Report?, run: Run, tag: Tag, at: Moment) -> Bool {
  some(:run(was)) = standing?.work else return false
  standing?.at == at
    and was.tags.first <= tag <= was.tags.last
    and if was.skipped.has(tag) { run.skipped.has(tag) }
}

fn already_says(standing: Report?, run: Run, tag: Tag, at: Moment) -> Bool {
  standing is some(report)
    and report.at == at
    and report.work is :run(was)
    and was.tags.has(tag)
    and (was.waters(tag) or not run.waters(tag))
}

pub fn check_report(db: State, report: Report, now: Moment, standing: Report?) {
  claim succeeds == makes_sense(db, report, now, standing)
  claim if succeeds { report.at <= now }

  if report.at > now {
    fail calls.invalid("That time hasn't come yet. Log work once it's done.")
  }

  check_year(time.date(report.at))
  match report.work {
    :fill(load) | :dump(load) => check_size(db, load.truck_id, report, standing)
    :run(run) => {
      check_trees(db, run, report.at, standing)
      check_size(db, run.truck_id, report, standing)
    }
    :rain(reading) => if reading.park_id is some(id) { _ = lookup.park(db, id) }
  }
}

// One wrong digit puts a date centuries back.
pub fn check_year(typed: time.Date) {
  if typed.year < 2000 { fail calls.invalid("That's too long ago. Check the year.") }
}

// While a run is missing, the log may have more aboard than the tank could really give.
fn check_size(db: State, truck_id: Str, report: Report, standing: Report?) {
  proved require report.work.truck_id() == truck_id
  claim succeeds == could_carry(db, truck_id, report, standing)

  truck = lookup.truck(db, truck_id)
  if report.work.liters() <= truck.capacity { return }
  if standing is some(was) and report.stays_within(was) { return }
  hint = if report.work is :run(_) {
    " If it was refilled on the way, log a run for each load."
  } else {
    ""
  }

  fail calls.invalid("{truck.name}'s tank only holds {liters_text(truck.capacity)}.{hint}")
}

fn check_trees(db: State, run: Run, at: Moment, standing: Report?) {
  claim succeeds == could_water(db, run, at, standing)

  (park_id, day) = (lookup.tree(db, run.tags.first).park_id, Calendar(db.rule).date(at))
  for tag in run.tags.first..=run.tags.last {
    tree = lookup.tree(db, tag)
    if tree.park_id != park_id {
      fail calls.invalid("Tree {tag} is in another park. Log a run for each park.")
    }

    if already_says(standing, run, tag, at) { continue }

    // Only a restoration can meet this, since it brings the run back just as it was.
    if tree.was_written_off(at) and run.waters(tag) {
      problem = written_off_text(db, TagRange { first: tag, last: tag })
      fail calls.invalid("{problem}. Log the run again, which will skip it.")
    }

    if day < tree.planted_on {
      fail calls.invalid("Tree {tag} wasn't planted until {tree.planted_on}.")
    }
  }

  if run.tree_count() == 0 {
    fail calls.invalid("{written_off_text(db, run.tags)}, so there's nothing to water.")
  }
}

// These trees all stood written off at a run's minute, but that may since have been undone.
fn written_off_text(db: State, range: TagRange) -> Text {
  is_undone = any tag in range.first..=range.last { db.trees.get(tag)?.written_off_at is none }
  match (range.count() == 1, is_undone) {
    (true, false) => "Tree {range.label()} has been written off"
    (true, true) => "Tree {range.label()} stood written off at that time"
    (false, false) => "Trees {range.label()} have all been written off"
    (false, true) => "Trees {range.label()} all stood written off at that time"
  }
}

// Checks the report's truck, once entry `number` is in `db`. A failure undoes the whole change.
pub fn check_tank(db: State, number: Int, report: Report) {
  claim fails == (report.work.truck_id() is some(id) and not db.is_covered(id))

  truck_id = report.work.truck_id() else return
  short = db.overdraft(truck_id) else return
  name = lookup.truck(db, truck_id).name
  draws = draws_at(db, truck_id, short.at)
  fail calls.invalid(
    if draws.has(number) {
      "That's {liters_text(short.liters)} more than {name} had aboard, so nothing was saved. If a fill is missing, log that first."
    } else {
      "That would leave {name} {liters_text(short.liters)} short for entry {draws[draws.size - 1]}, so nothing was saved."
    }
  )
}

// The numbers of the entries that take water from a truck at one time.
fn draws_at(db: State, truck_id: Str, at: Moment) -> List<Int> {
  db.entries_of(truck_id).filter_map(((number, entry)) => {
    movement = try entry.movement()
    if movement.at == at and movement.flow != :loaded { some(number) } else { none }
  })
}
