// Works out each tree's need from the log. No need is ever saved, so a late entry, a correction or
// a new rule leaves nothing stale behind.
import fields
import time
import ../share/tags { Tag, TagRange }
import ../share/thirst_rule { Level, ThirstRule }
import ../share/units { Tenths }
import ../share/work { Reading }
import ./calendar { Calendar }
import ./state { State, Tree }
import ./thirst { Dose, Thirst }

// How one tree stands today.
pub data Condition { need: Size, days_behind: Tenths, level: Level, last_watered: time.Date? }

// Trees of one species whose tags follow one another, and which are all in the same condition.
pub data Stretch { tags: TagRange, species: Text, condition: Condition }

pub Condition is fields.Fields
pub Stretch is fields.Fields

pub fn Stretch.liters(self) -> Size {
  claim result == (@tags.last - @tags.first + 1) * @condition.need

  @tags.count() * @condition.need
}

// All the water that the log says has reached the trees.
pub type Survey {
  rule: ThirstRule,
  pub readonly today: time.Date,
  poured: Map<Tag, List<Dose>> = Map(),
  readings: List<(time.DayNumber, Reading)> = [],
}

pub fn Survey.new(db: State, now: Moment) -> Survey {
  days = Calendar(db.rule)
  var found = Survey { rule: db.rule, today: days.date(now) }
  for row in db.entries.all_by(it => it.time) {
    saved = row.value()
    if saved.is_struck() { continue }
    day = days.date(saved.report().at).day_number()
    match saved.report().work {
      :run(run) => for tag in run.tags.first..=run.tags.last {
        found.poured.get_or_insert(tag, []).push(Dose { day, liters: run.liters_each })
      }
      :rain(reading) => found.readings.push((day, reading))
      :fill(_) | :dump(_) => {}
    }
  }

  found
}

// A park's living trees, with the thirstiest first. Of two that are as far behind, that's the one
// which has waited longer for a truck.
pub fn Survey.stretches(self, db: State, park_id: Str) -> List<Stretch> {
  var stretches = List<Stretch>()
  for row in db.trees.all_with_key(it => it.park, park_id) {
    (tag, tree) = (row.key(), row.value())
    if tree.written_off_at is not none { continue }
    add_tree(edit stretches, tag, tree.species, @condition(tag, tree))
  }

  stretches.sorted_by(
    it => (-it.condition.days_behind.units, it.condition.last_watered?.day_number() else 0)
  )
}

fn add_tree(edit stretches: List<Stretch>, tag: Tag, species: Str, condition: Condition) {
  if stretches.last() is some(last)
      and last.species == species
      and last.condition == condition
      and last.tags.extended_to(tag) is some(longer) {
    stretches[stretches.size - 1].tags = longer
  } else {
    stretches.push(Stretch { tags: TagRange { first: tag, last: tag }, species, condition })
  }
}

pub fn Survey.condition(self, tag: Tag, tree: Tree) -> Condition {
  need = @need_on(@today, tag, tree)
  Condition {
    need,
    days_behind: @rule.days_behind(tree.size, need),
    level: @rule.level(tree.size, need),
    last_watered: @last_watered(tag, tree),
  }
}

pub fn Survey.need_on(self, date: time.Date, tag: Tag, tree: Tree) -> Size {
  var doses = copy (@poured.get(tag) else [])
  for (day, reading) in @readings {
    if reading.fell_on(tree.park_id) {
      doses.push(Dose { day, liters: @rule.rain_liters(tree.size, reading.depth) })
    }
  }

  its_thirst = Thirst {
    planted: tree.planted_on.day_number(),
    daily: @rule.daily_liters(tree.size),
    most_days: @rule.parched_after,
  }

  its_thirst.need_on(date.day_number(), doses)
}

fn Survey.last_watered(self, tag: Tag, tree: Tree) -> time.Date? {
  latest = try (try @poured.get(tag)).max()
  if latest.day < tree.planted_on.day_number() { return none }
  time.Date.from_day_number(latest.day)
}
