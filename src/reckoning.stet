// What the log says about a tree, worked out in the slow and obvious way from the rules in
// NOTES.md. None of this is built. It's what the survey and the summary claim to equal.
import time
import ../share/tags { Tag }
import ../share/thirst_rule { ThirstRule }
import ../share/work { Report }
import ./calendar { Calendar }
import ./state { State, Tree }
import ./survey { Condition, LivingTree }
import ./thirst { Dose, Thirst }

part proofs/reckoning

// The latest version of each entry that isn't struck out. A report says when the work happened, but
// not when it was logged, or by whom.
pub spec fn reports_in(db: State) -> [Report] { db.log().filter_map(it => it.standing()) }

pub spec data Reckoning {
  reports: List<Report>,
  rule: ThirstRule,
  days: Calendar,
  today: time.Date,
}

pub spec fn of(db: State, now: Moment) -> Reckoning {
  Reckoning {
    reports: reports_in(db),
    rule: db.rule,
    days: Calendar(db.rule),
    today: Calendar(db.rule).date(now),
  }
}

// A run reaches every tree in its range that it doesn't skip.
pub spec fn watering(days: Calendar, report: Report, tag: Tag) -> Dose? {
  :run(run) = report.work else return none
  if tag < run.tags.first or tag > run.tags.last or run.skipped.has(tag) { return none }
  Dose { day: days.date(report.at).day_number(), liters: run.liters_each }
}

pub spec fn Reckoning.has_own_reading(self, park_id: Str, day: time.DayNumber) -> Bool {
  opaque

  @reports.any(
    report => report.work is :rain(reading)
      and reading.park_id == park_id
      and @days.date(report.at).day_number() == day
  )
}

// Rain reaches every tree in its park. If it names no park, it reaches those in every park that has
// no reading of its own that day.
pub spec fn Reckoning.shower(self, report: Report, tree: Tree) -> Dose? {
  :rain(reading) = report.work else return none
  day = @days.date(report.at).day_number()
  if reading.park_id is some(park_id) and park_id != tree.park_id { return none }
  if reading.park_id is none and @has_own_reading(tree.park_id, day) { return none }
  Dose { day, liters: @rule.rain_liters(tree.size, reading.depth) }
}

pub spec fn Reckoning.waterings(self, tag: Tag) -> [Dose] {
  @reports.filter_map(report => watering(@days, report, tag))
}

pub spec fn Reckoning.showers(self, tree: Tree) -> [Dose] {
  @reports.filter_map(report => @shower(report, tree))
}

// What one gauge's readings on a day are worth to a tree. With no park, it's the gauge for them
// all.
spec fn Reckoning.gauged(
  self,
  report: Report,
  gauge: Text?,
  day: time.DayNumber,
  tree: Tree,
) -> Int {
  :rain(reading) = report.work else return 0
  if reading.park_id != gauge or @days.date(report.at).day_number() != day { return 0 }
  @rule.rain_liters(tree.size, reading.depth)
}

// A shower that's logged both ways on one day counts once. The tree is given what one gauge read.
pub proof fn rain_is_never_doubled(log: Reckoning, tree: Tree, day: time.DayNumber) {
  spec given = thirst.given_on(day, log.showers(tree))
  claim given == log.reports.sum(it => log.gauged(it, tree.park_id, day, tree))
    or given == log.reports.sum(it => log.gauged(it, none, day, tree))

  one_gauge_counts(log, log.reports, tree, day)
}

pub spec fn Reckoning.thirst_of(self, tree: Tree) -> Thirst {
  Thirst {
    planted: tree.planted_on.day_number(),
    daily: @rule.daily_liters(tree.size),
    most_days: @rule.parched_after,
  }
}

pub spec fn Reckoning.need_on(self, date: time.Date, tag: Tag, tree: Tree) -> Int {
  @thirst_of(tree).day_by_day(date.day_number(), @waterings(tag) + @showers(tree))
}

// Rain doesn't count here, and nor does a run from before the tree was planted.
pub spec fn Reckoning.last_watered(self, tag: Tag, tree: Tree) -> time.Date? {
  day = try latest_day(@waterings(tag))
  if day >= tree.planted_on.day_number() { time.Date.from_day_number(day) } else { none }
}

spec fn latest_day(doses: [Dose]) -> time.DayNumber? {
  claim (result is none) == doses.is_empty()
  claim if result is some(day) {
    doses.any(it => it.day == day) and doses.all(it => it.day <= day)
  }

  last = try doses.last()
  max(last.day, latest_day(doses[..doses.size - 1]) else last.day)
}

pub spec fn Reckoning.condition(self, tag: Tag, tree: Tree) -> Condition {
  opaque

  need = @need_on(@today, tag, tree)
  Condition {
    need,
    days_behind: @rule.days_behind(tree.size, need),
    level: @rule.level(tree.size, need),
    last_watered: @last_watered(tag, tree),
  }
}

pub spec fn Reckoning.if_living(self, tag: Tag, tree: Tree) -> LivingTree? {
  if tree.written_off_at is not none { return none }
  LivingTree { tag, species: tree.species, condition: @condition(tag, tree) }
}

pub spec fn Reckoning.living_in(self, db: State, park_id: Str) -> [LivingTree] {
  in_park = db.trees.entries().filter(row => row.1.park_id == park_id)
  in_park.filter_map(row => @if_living(row.0, row.1))
}
