// A plain model of the small town, written from SPEC.md and NOTES.md. It borrows the app's types,
// but calls none of its functions, since a slip in one would then be in both.
import time
import ../share/tags { Tag }
import ../share/thirst_rule { ThirstRule, TreeSize, usual_rule }
import ../share/units { Tenths }
import ../share/work { Report, Run, Work }
import ./survey { Condition }
import ./tank { Balance }

pub data Line { author: Int, versions: List<Report>, struck_by: Int? = none }

pub fn Line.is_struck(self) -> Bool { @struck_by is not none }

pub fn Line.latest(self) -> Report { @versions[@versions.size - 1] }

pub data Sapling {
  park_id: Text,
  size: TreeSize,
  planted: time.DayNumber,
  written_off_at: Moment? = none,
  changes: List<(Moment, Bool)> = [],  // the minute of each write-off (true) and undoing (false)
}

// A stop, which the model keeps until it's released.
pub data Errand {
  id: Text,
  truck_id: Text,
  park_id: Text,
  tags: List<Int>,
  by: Int,
  ends_at: Moment,
}

pub data Clipboard {
  capacities: Map<Text, Int>,
  trees: Map<Int, Sapling>,
  lines: List<Line> = [],
  errands: List<Errand> = [],
  rule: ThirstRule = usual_rule,
  ahead_of_utc: Duration = 0s,
}

pub fn Clipboard.day_of(self, at: Moment) -> time.DayNumber {
  (at + @ahead_of_utc).ms() / 86_400_000
}

fn Clipboard.reports(self) -> List<Report> {
  @lines.filter(line => not line.is_struck()).map(line => line.latest())
}

fn named_by(run: Run) -> List<Tag> {
  List.filled_by(run.tags.last + 1 - run.tags.first, i => Tag(run.tags.first + i))
}

fn watered_by(run: Run) -> List<Tag> { named_by(run).filter(tag => not run.skipped.has(tag)) }

fn Clipboard.is_dead(self, tag: Int, at: Moment) -> Bool {
  tree = @trees.get(tag) else return false
  tree.changes.last_where(it => it.0 <= at)?.1 else false
}

// What goes on the clipboard for a report that was typed, in place of what the line `was`.
pub fn Clipboard.written_down(self, typed: Report, was: Report? = none) -> Report {
  :run(run) = typed.work else return typed
  var skipped = named_by(run).filter(tag => @is_dead(tag, typed.at))
  if was?.work is some(:run(earlier)) and (earlier.tags, was?.at) == (run.tags, some(typed.at)) {
    skipped = earlier.skipped
  }

  Report { ..typed, work: :run(Run { ..run, skipped }) }
}

pub fn Clipboard.balance(self, truck_id: Str, by: Moment) -> Balance {
  var loaded = 0, poured = 0, dumped = 0
  for report in @reports() {
    if report.at > by { continue }
    match report.work {
      :fill(load) if load.truck_id == truck_id => loaded += load.liters
      :dump(load) if load.truck_id == truck_id => dumped += load.liters
      :run(run) if run.truck_id == truck_id => for _ in watered_by(run) {
        poured += run.liters_each
      }
      else => {}
    }
  }

  Balance { loaded, poured, dumped, aboard: loaded - poured - dumped }
}

pub fn Clipboard.is_ever_overdrawn(self) -> Bool {
  @reports().any(report => @capacities.any((id, _) => @balance(id, report.at).aboard < 0))
}

pub fn Clipboard.has_every_named_tree(self) -> Bool {
  for report in @reports() {
    :run(run) = report.work else continue
    for tag in run.tags.first..=run.tags.last {
      if not @trees.has(tag) { return false }
    }
  }

  true
}

fn liters_moved(done: Work, truck_id: Str) -> Int {
  match done {
    :fill(load) | :dump(load) if load.truck_id == truck_id => load.liters
    :run(run) if run.truck_id == truck_id => watered_by(run).size * run.liters_each
    else => 0
  }
}

// It's the same kind of work at the same time, and waters no other tree.
fn is_same_job(report: Report, earlier: Report) -> Bool {
  if report.at != earlier.at or report.work.name != earlier.work.name { return false }
  (:run(run), :run(was)) = (report.work, earlier.work) else return true
  watered_by(run).all(tag => watered_by(was).has(tag))
}

// A correction may repeat what the line `was`, even where the trucks and trees have since changed.
pub fn Clipboard.makes_sense(self, report: Report, now: Moment, was: Report?) -> Bool {
  if report.at > now { return false }
  for truck_id, capacity in @capacities {
    already = if was is some(earlier) and is_same_job(report, earlier) {
      liters_moved(earlier.work, truck_id)
    } else {
      0
    }

    if liters_moved(report.work, truck_id) > max(capacity, already) { return false }
  }

  :run(run) = report.work else return true
  for tag in run.tags.first..=run.tags.last {
    tree = @trees.get(tag) else return false
    if tree.park_id != @trees[run.tags.first].park_id { return false }
    if was?.at == report.at and was?.work is some(:run(earlier)) {
      if watered_by(earlier).has(tag) { continue }
      if earlier.skipped.has(tag) and run.skipped.has(tag) { continue }
    }

    if tree.planted > @day_of(report.at) { return false }
    if @is_dead(tag, report.at) and not run.skipped.has(tag) { return false }
  }

  not watered_by(run).is_empty()
}

pub fn Clipboard.condition(self, tag: Int, now: Moment) -> Condition {
  (tree, reports) = (@trees[tag], @reports())
  daily = [@rule.small, @rule.medium, @rule.large][Int(tree.size)]
  var need = 0, last_watered: time.Date? = none
  for day in tree.planted..=@day_of(now) {
    if day > tree.planted { need = min(need + daily, daily * @rule.parched_after) }
    that_day = reports.filter(it => @day_of(it.at) == day)
    has_own = that_day.any(it => it.work is :rain(reading) and reading.park_id == tree.park_id)
    gauge: Text? = if has_own { tree.park_id } else { none }
    for report in that_day {
      if report.work is :run(run) and watered_by(run).any(it => it == tag) {
        need = max(0, need - run.liters_each)
        last_watered = time.Date.from_day_number(day)
      }

      if report.work is :rain(reading) and reading.park_id == gauge {
        need = max(0, need - daily * reading.depth.units / @rule.rain_for_a_day.units)
      }
    }
  }

  days = need / daily
  Condition {
    need,
    days_behind: Tenths.units(need * 10 / daily),
    level: if days >= @rule.parched_after {
      :parched
    } else if days >= @rule.thirsty_after {
      :thirsty
    } else {
      :fine
    },
    last_watered,
  }
}

// A park's living trees with their tags, and the thirstiest first.
pub fn Clipboard.park(self, park_id: Str, now: Moment) -> List<(Int, Condition)> {
  tags = @trees.keys()
    .filter(tag => @trees[tag].park_id == park_id and @trees[tag].written_off_at is none)
  tags.map(tag => (tag, @condition(tag, now))).sorted_by(((tag, it)) => {
    (-it.days_behind.units, it.last_watered?.day_number() else 0, tag)
  })
}

// ## Stops

pub fn Clipboard.is_taken(self, tag: Int, now: Moment) -> Bool {
  @errands.any(it => now < it.ends_at and it.tags.has(tag))
}

// Those of the tags that are on a short tree in the park.
pub fn Clipboard.open(self, park_id: Str, tags: [Int], now: Moment) -> List<(Int, Condition)> {
  @park(park_id, now)
    .filter(((tag, it)) => tags.has(tag) and it.level != :fine)
    .sorted_by(it => it.0)
}

// Returns false if the stop has to be refused.
pub fn Clipboard.add_errand(edit self, errand: Errand, now: Moment) -> Bool {
  short = @open(errand.park_id, errand.tags, now)
  if errand.tags.any(tag => @is_taken(tag, now))
      or short.size < errand.tags.size
      or short.sum(it => it.1.need) > @capacities[errand.truck_id] {
    return false
  }

  @errands.push(errand)
  true
}

pub fn Clipboard.midnight_after(self, now: Moment) -> Moment {
  Moment.epoch() + 24h * (@day_of(now) + 1) - @ahead_of_utc
}

pub data Leg { errand: Errand, open: List<(Int, Condition)>, is_fill_first: Bool }

// Returns a truck's stops, and the water that it has left after them.
pub fn Clipboard.round(self, truck_id: Str, now: Moment) -> (List<Leg>, Int) {
  var legs = List<Leg>(), left = min(@balance(truck_id, now).aboard, @capacities[truck_id])
  for errand in @errands.filter(it => it.truck_id == truck_id and now < it.ends_at) {
    open = @open(errand.park_id, errand.tags, now)
    is_fill_first = open.sum(it => it.1.need) > left
    if is_fill_first { left = @capacities[truck_id] }
    for (_, condition) in open { left = max(0, left - condition.need) }

    legs.push(Leg { errand, open, is_fill_first })
  }

  (legs, left)
}

pub fn Clipboard.untaken_liters(self, now: Moment) -> Int {
  free = @trees.keys().filter(tag => not @is_taken(tag, now) and @trees[tag].written_off_at is none)
  free.map(tag => @condition(tag, now)).filter(it => it.level != :fine).sum(it => it.need)
}
