// Works out each tree's need from the log. No need is ever saved, so a late entry, a correction or
// a new rule leaves nothing stale behind.
import fields
import time
import ../share/tags { Tag, TagRange }
import ../share/thirst_rule { Level, ThirstRule }
import ../share/units { Millimeters, Tenths }
import ../share/work { Reading, Report, Run }
import ./calendar { Calendar }
import ./gauges { Gauge }
import ./reckoning { Reckoning }
import ./state { State, Tree }
import ./thirst { Dose, Thirst }

part proofs/survey

// How one tree stands today.
pub data Condition { need: Size, days_behind: Tenths, level: Level, last_watered: time.Date? }

pub data LivingTree { tag: Tag, species: Text, condition: Condition }

// Trees of one species whose tags follow one another, and which are all in the same condition.
pub data Stretch { tags: TagRange, species: Text, condition: Condition }

pub Condition is fields.Fields
pub Stretch is fields.Fields

pub fn Stretch.liters(self) -> Size {
  claim result == (@tags.last - @tags.first + 1) * @condition.need

  @tags.count() * @condition.need
}

// All the water that the log says has reached the trees.
pub type Survey {
  rule: ThirstRule,
  pub readonly today: time.Date,
  poured: Map<Tag, List<Dose>>,
  readings: List<(time.DayNumber, Reading)>,
  pub readonly log: ProofOnly<Reckoning>,
}
  claim identical(@rule, @log.rule) and @today == @log.today
  claim every tag: Tag { (@poured.get(tag) else []) == @log.waterings(tag) }
  claim @readings == @log.reports.filter_map(report => dated_reading(@log.days, report))

spec fn dated_reading(days: Calendar, report: Report) -> (time.DayNumber, Reading)? {
  :rain(reading) = report.work else return none
  (days.date(report.at).day_number(), reading)
}

pub fn Survey.new(db: State, now: Moment) -> Survey {
  claim identical(result.log, reckoning.of(db, now))

  days = Calendar(db.rule)
  var poured = Map<Tag, List<Dose>>(), readings = List<(time.DayNumber, Reading)>()
  entries = db.entries.all().values()
  spec var reports = List<Report>()
  for done, saved in entries {
    invariant reports == entries[..done].filter_map(it => it.standing())
    invariant every tag: Tag {
      (poured.get(tag) else []) == reports.filter_map(it => reckoning.watering(days, it, tag))
    }

    invariant readings == reports.filter_map(it => dated_reading(days, it))

    if saved.is_struck() { continue }
    spec reports += [saved.report()]
    day = days.date(saved.report().at).day_number()
    match saved.report().work {
      :run(run) => pour(edit poured, run, Dose { day, liters: run.liters_each })
      :rain(reading) => readings.push((day, reading))
      :fill(_) | :dump(_) => {}
    }
  }

  prove reports == reckoning.reports_in(db)
  today = days.date(now)
  spec log = Reckoning { reports, rule: db.rule, days, today }
  Survey { rule: db.rule, today, poured, readings, log: proof_only(log) }
}

fn pour(edit poured: Map<Tag, List<Dose>>, run: Run, dose: Dose) {
  claim every tag: Tag {
    (poured.get(tag) else [])
      == ((old poured).get(tag) else []) + if run.waters(tag) { [dose] } else { [] }
  }

  skipped = Set.of(run.skipped)
  for next in run.tags.first..run.tags.last + 1 {
    invariant every tag: Tag {
      (poured.get(tag) else [])
        == ((old poured).get(tag) else [])
          + if tag < next and run.waters(tag) { [dose] } else { [] }
    }

    if not skipped.has(next) { poured.get_or_insert(next, []).push(dose) }
  }
}

pub type Rainfall = (time.DayNumber, Millimeters)

// The rain that counts in a park. It's the same for all the trees there, so it's found once.
pub fn Survey.rain_on(self, park_id: Str) -> List<Rainfall> {
  claim result == rain_in(@log, park_id)

  gauge = Gauge(park_id, @readings)
  prove every day: time.DayNumber {
    gauge.days_read.has(day) == @log.has_own_reading(park_id, day)
  }

  @readings.filter_map(((day, reading)) => {
    if reading.fell_on(park_id) and not gauge.replaces(day, reading) {
      some((day, reading.depth))
    } else {
      none
    }
  })
}

// A park's living trees, in the order of their tags.
pub fn Survey.living_in(self, db: State, park_id: Str) -> List<LivingTree> {
  claim result == @log.living_in(db, park_id)

  rows = db.trees.all_with_key(it => it.park, park_id).to_list()
  proof same_members_sorted(
    rows,
    db.trees.entries().filter(row => row.1.park_id == park_id),
    (a, b) => a.0 < b.0,
  )
  rain = @rain_on(park_id)
  var living = List<LivingTree>()
  for done, (tag, tree) in rows {
    invariant living == rows[..done].filter_map(row => @log.if_living(row.0, row.1))

    if tree.written_off_at is not none { continue }
    living.push(LivingTree { tag, species: tree.species, condition: @condition(tag, tree, rain) })
  }

  living
}

// Each of the trees is in just one stretch, which shows it as it is, and no other tag is in any.
pub spec fn lists_each_once(stretches: [Stretch], trees: [LivingTree]) -> Bool {
  every tree: LivingTree {
    stretches.count(it => it.shows(tree)) == trees.count(it => it == tree)
  }
}

pub spec fn Stretch.shows(self, tree: LivingTree) -> Bool {
  @tags.first <= tree.tag <= @tags.last
    and @species == tree.species
    and @condition == tree.condition
}

pub spec fn is_thirstier(a: Condition, b: Condition) -> Bool {
  if a.days_behind != b.days_behind { return a.days_behind > b.days_behind }
  watered = b.last_watered else return false
  if a.last_watered is some(earlier) { earlier.day_number() < watered.day_number() }
}

pub spec fn is_thirstiest_first(stretches: [Stretch]) -> Bool {
  every j in 0..stretches.size {
    every i in 0..j {
      not is_thirstier(stretches[j].condition, stretches[i].condition)
    }
  }
}

// Joins trees into stretches, with the thirstiest first. Of two that are as far behind, that's the
// one which has waited longer for a truck.
pub fn stretches_of(trees: [LivingTree]) -> List<Stretch> {
  claim lists_each_once(result, trees)
  claim is_thirstiest_first(result)

  var stretches = List<Stretch>()
  for tree in trees { add_tree(edit stretches, tree) }

  stretches.sorted_by(
    it => (
      -it.condition.days_behind.units,
      it.condition.last_watered?.day_number() else Int.min_value(),
    )
  )
}

// Whether `kept` shows just those trees in the stretches that are short and wanted, as often.
pub spec fn are_short_among(
  kept: [Stretch],
  stretches: [Stretch],
  is_wanted: fn(Tag) -> Bool,
) -> Bool {
  every tree: LivingTree {
    kept.count(it => it.shows(tree))
      == if tree.condition.level != :fine and is_wanted(tree.tag) {
        stretches.count(it => it.shows(tree))
      } else {
        0
      }
  }
}

// Whether the test holds for every tag in the stretches.
pub spec fn has_only(stretches: [Stretch], is_wanted: fn(Tag) -> Bool) -> Bool {
  every stretch in stretches {
    every tag: Tag {
      if stretch.tags.has(tag) { is_wanted(tag) }
    }
  }
}

// Cuts stretches down to the short trees that `is_wanted` picks, and keeps their order.
pub fn short_among(stretches: [Stretch], is_wanted: fn(Tag) -> Bool) -> List<Stretch> {
  claim are_short_among(result, stretches, is_wanted)
  claim has_only(result, tag => is_wanted(tag) and stretches.any(it => it.tags.has(tag)))
  claim if is_thirstiest_first(stretches) { is_thirstiest_first(result) }

  var kept = List<Stretch>()
  for done, stretch in stretches {
    invariant are_short_among(kept, stretches[..done], is_wanted)

    Stretch { tags, species, condition } = stretch
    if condition.level is :fine { continue }
    for tag in tags.first..=tags.last {
      invariant every tree: LivingTree {
        kept.count(it => it.shows(tree))
          == if tree.condition.level != :fine and is_wanted(tree.tag) {
            stretches[..done].count(it => it.shows(tree))
              + if stretch.shows(tree) and tree.tag < tag { 1 } else { 0 }
          } else {
            0
          }
      }

      invariant has_only(
        kept,
        other => is_wanted(other) and stretches.any(it => it.tags.has(other)),
      )
      invariant if is_thirstiest_first(stretches) { leads(kept, stretches[done..]) }

      if is_wanted(tag) { add_tree(edit kept, LivingTree { tag, species, condition }) }
    }
  }

  kept
}

fn add_tree(edit stretches: List<Stretch>, tree: LivingTree) {
  LivingTree { tag, species, condition } = tree
  if stretches.last() is some(last)
      and last.species == species
      and last.condition == condition
      and last.tags.extended_to(tag) is some(longer) {
    stretches[stretches.size - 1].tags = longer
  } else {
    stretches.push(Stretch { tags: TagRange { first: tag, last: tag }, species, condition })
  }
}

pub fn Survey.condition(self, tag: Tag, tree: Tree, rain: [Rainfall]) -> Condition {
  proved require rain == rain_in(@log, tree.park_id)
  claim result == @log.condition(tag, tree)

  need = @need_on(@today, tag, tree, rain)
  Condition {
    need,
    days_behind: @rule.days_behind(tree.size, need),
    level: @rule.level(tree.size, need),
    last_watered: @last_watered(tag, tree),
  }
}

pub fn Survey.need_on(self, date: time.Date, tag: Tag, tree: Tree, rain: [Rainfall]) -> Size {
  proved require rain == rain_in(@log, tree.park_id)
  claim result == @log.need_on(date, tag, tree)

  var doses = copy (@poured.get(tag) else [])
  for done, (day, depth) in rain {
    invariant doses == @log.waterings(tag) + as_doses(rain[..done], @rule, tree)

    doses.push(Dose { day, liters: @rule.rain_liters(tree.size, depth) })
  }

  proof rain_holds_every_shower(@log.reports, @log, tree)
  its_thirst = Thirst {
    planted: tree.planted_on.day_number(),
    daily: @rule.daily_liters(tree.size),
    most_days: @rule.parched_after,
  }

  its_thirst.need_on(date.day_number(), doses)
}

fn Survey.last_watered(self, tag: Tag, tree: Tree) -> time.Date? {
  claim result == @log.last_watered(tag, tree)

  latest = try (try @poured.get(tag)).max()
  if latest.day < tree.planted_on.day_number() { return none }
  time.Date.from_day_number(latest.day)
}
