// Plays random seasons in the small town, and expects the server to accept, refuse and show just
// what the model in clipboard.tests does.
import calls { CallError, Edit, Seen }
import random { Rng }
import sim
import time
import server/scenarios { TestClient, kill, move_clock, start }
import ../share/tags { Tag, TagRange }
import ../share/thirst_rule { ThirstRule, TreeSize }
import ../share/units { Liters, Tenths }
import ../share/work { Report, Work }
import ./advice { Offer }
import ./clipboard { Clipboard, Errand, Line, Sapling }
import ./log
import ./logging
import ./main { play }
import ./plan { Quota }
import ./plantings { Planting, Stock }
import ./rounds
import ./rule
import ./stops { Proposal }
import ./summary { Shortfall }
import ./survey { Condition, Stretch }
import ./testing/entries { correct, dump, fill, rain, run, set_struck }
import ./testing/town { Town, small_town }
import ./trees

with scenarios

test "the server agrees with a plain model through a random season" (seed: sim.Seed) {
  set_time_limit(5m)
  play(() => {
    var season = Season(seed)
    for _ in 0..6 {
      for _ in 0..16 { season.take_a_step() }
      season.check_summary()
      season.check_trucks()
      season.check_rounds()
    }

    season.touch_up_every_line()

    kill()
    start([])
    season.check_summary()
    season.check_rounds()
    season.check_histories()
  })
}

type Season {
  town: Town,
  users: List<TestClient>,
  model: Clipboard,
  rng: Rng,
  // Every stop and plan that has been shown, since a screen may be out of date when it's pressed.
  offers: List<Proposal> = [],
  plans: List<List<Proposal>> = [],
}

const supervisor = 0  // This is her place among the users.

fn Season.new(seed: sim.Seed) -> Season {
  town = small_town()
  var model = Clipboard { capacities: Map(), trees: Map() }
  model.capacities[town.otter] = 2_000
  model.capacities[town.newt] = 2_000
  model.capacities[town.heron] = 3_000
  for park_id in [town.mill, town.ash] {
    for listed in town.sue.send(Server.plantings.list(park_id)) {
      (size, planted) = (listed.stock.size, listed.stock.planted_on.day_number())
      for tag in listed.tags.first..=listed.tags.last {
        model.trees[tag] = Sapling { park_id, size, planted }
      }
    }
  }

  Season { users: [town.sue, town.ann, town.bo], town, model, rng: random.new(seed) }
}

// ## The steps

fn Season.take_a_step(edit self) {
  user = @rng.below(@users.size)
  match @rng.below(40) {
    0..=2 if not @model.lines.is_empty() => @correct_a_line(user)
    3..=5 if not @model.lines.is_empty() => @strike_or_restore_a_line(user)
    6 | 22..=24 => @write_off_or_revive_a_tree()
    7 => @change_a_planting()
    8 => @change_the_rule()
    9 => move_clock(1h * @rng.below(12))
    10 => @resize_a_tank()
    11 => @remove_some_trees()
    12 => @replant()
    13 => @log_a_shower_twice()
    14..=17 => @take_a_stop(user)
    18 | 19 => @release_a_stop(user)
    20 => @plan_the_day()
    21 => move_clock(1h * @rng.below(24))
    25..=27 => @water_past_a_dead_tree(user)
    28 | 29 => @correct_a_line_that_outgrew_its_tank()
    else => @add_a_line(user, Report { at: @any_time(), work: @any_work() })
  }
}

fn Season.any_work(edit self) -> Work {
  truck_id = if @rng.chance(0.7) { @town.otter } else { @town.heron }

  // Some runs go past a park's last tag. Amounts are round, so that a tank is often just emptied.
  first: Tag = if @rng.chance(0.5) { 101 + @rng.below(15) } else { 201 + @rng.below(20) }
  match @rng.below(10) {
    0..=2 => fill(truck_id, [100, 200, 500, 2_000, 2_500][@rng.below(5)])
    3 => dump(truck_id, 100 + 100 * @rng.below(2))
    4 => rain([none, some(@town.mill), some(@town.ash)][@rng.below(3)], @any_depth())
    else => run(truck_id, first, first + @rng.below(5), 25 + 25 * @rng.below(4))
  }
}

// Whatever a gauge may show, and it's often dry.
fn Season.any_depth(edit self) -> Tenths {
  Tenths.units(if @rng.chance(0.25) { 0 } else { 1 + @rng.below(150) })
}

// The first is in the future, and the last is before the rowans were planted.
fn Season.any_time(edit self) -> Moment {
  Clock.now().round_down(1h) - [-2h, 0h, 1h, 10h, 15h, 24h, 48h, 96h][@rng.below(8)]
}

fn Season.log_a_shower_twice(edit self) {
  (at, first) = (@any_time(), @rng.below(3))
  for i in [first, (first + 1) % 3] {
    work = rain([none, some(@town.mill), some(@town.ash)][i], @any_depth())
    @add_a_line(supervisor, Report { at: at - 1h * @rng.below(3), work })
  }
}

fn Season.add_a_line(edit self, user: Int, typed: Report) {
  report = @model.written_down(typed)
  var after = copy @model
  after.lines.push(Line { author: user, versions: [report] })
  was_accepted = is_accepted(() => {
    _ = @users[user].send(Server.logging.add(typed.work, typed.at))
  })

  @settle(was_accepted, @may_report(user, report), after)
}

fn Season.correct_a_line(edit self, user: Int) {
  index = @rng.below(@model.lines.size)
  was = @model.lines[index].latest()
  var typed = copy was
  match @rng.below(3) {
    0 => typed.at = @any_time()
    1 if was.work is :run(it) =>
      typed.work = run(it.truck_id, it.tags.first, it.tags.first + @rng.below(6), it.liters_each)
    else => typed.work = @any_work()
  }

  @correct_line(user, index, typed)
}

// Few lines outgrow a tank by chance, so this shrinks one under a line, and changes that a little.
fn Season.correct_a_line_that_outgrew_its_tank(edit self) {
  index = @model.lines.find_last_where(it => it.latest().work.liters() > 50) else return
  var typed = @model.lines[index].latest()
  truck_id = typed.work.truck_id() else panic("it moved water")
  @town.resize(truck_id, 40)
  capacity = replace(edit @model.capacities[truck_id], 40)
  match (@rng.below(3), copy typed.work) {
    (0, _) => typed.at -= 1m
    (1, :fill(load)) => typed.work = dump(truck_id, load.liters)
    (1, :dump(load)) => typed.work = fill(truck_id, load.liters)
    (_, :fill(load)) => typed.work = fill(truck_id, load.liters - 1)
    (_, :run(it)) => {
      first: Tag = it.tags.first + @rng.below(2)
      typed.work = run(truck_id, first, max(first, it.tags.last + @rng.below(2)), it.liters_each)
    }
    else => {}
  }

  @correct_line(@model.lines[index].author, index, typed)
  @town.resize(truck_id, capacity)
  @model.capacities[truck_id] = capacity
}

fn Season.correct_line(edit self, user: Int, index: Int, typed: Report) {
  was = @model.lines[index].latest()
  report = @model.written_down(typed, was: was)
  if report == was { return }
  var after = copy @model
  after.lines[index].versions.push(report)
  is_fair = @may_correct(user, index)
    and not after.lines[index].is_struck()
    and @may_report(user, report, was: was)
  was_accepted =
    is_accepted(() => correct(@users[user], index + 1, typed.work, moved_by: typed.at - was.at))
  @settle(was_accepted, is_fair, after)
}

fn Season.strike_or_restore_a_line(edit self, user: Int) {
  index = @rng.below(@model.lines.size)
  (report, is_struck) = (@model.lines[index].latest(), not @model.lines[index].is_struck())
  var after = copy @model
  after.lines[index].versions.push(report)
  after.lines[index].struck_by = if is_struck { user } else { none }
  may_restore = user == supervisor or @model.lines[index].struck_by == user
  is_fair = @may_correct(user, index) and (is_struck or (may_restore and @may_report(user, report)))
  @settle(is_accepted(() => set_struck(@users[user], index + 1, is_struck)), is_fair, after)
}

// Whatever has become of the trucks and the trees, the supervisor can correct any entry that
// counts.
fn Season.touch_up_every_line(edit self) {
  for index, line in copy @model.lines {
    if line.is_struck() { continue }
    var report = Report { ..line.latest(), note: "Checked" }
    if edit report.work is :run(run) { run.liters_each -= 1 }
    _ = @town.sue.send(Server.logging.correct(index + 1, Edit.of(line.latest(), report)))
    @model.lines[index].versions.push(report)
  }
}

fn Season.may_report(self, user: Int, report: Report, was: Report? = none) -> Bool {
  (user == supervisor or report.work is not :rain(_))
    and @model.makes_sense(report, Clock.now(), was)
}

// A crew's entry can be about rain, if the supervisor has made it so.
fn Season.may_correct(self, user: Int, index: Int) -> Bool {
  line = @model.lines[index]
  user == supervisor or (user == line.author and line.latest().work is not :rain(_))
}

// A change has to be accepted if it's fair, overdraws no tank and leaves every run its trees, and
// otherwise refused.
fn Season.settle(edit self, was_accepted: Bool, is_fair: Bool, take after: Clipboard) {
  expect was_accepted
    == (is_fair and not after.is_ever_overdrawn() and after.has_every_named_tree())
  if was_accepted { @model = after }
}

fn is_accepted(attempt: fn() fails CallError) -> Bool {
  attempt() catch refusal {
    expect refusal.kind is :invalid | :forbidden | :not_found
    return false
  }

  true
}

const often_dead: List<Tag> = [103, 104, 111, 207]

fn Season.write_off_or_revive_a_tree(edit self) {
  tag = often_dead[@rng.below(often_dead.size)]
  has_died = (@model.trees.get(tag) else return).written_off_at is none
  @town.sue.send(Server.trees.set_written_off(tag, has_died))
  @model.trees[tag].written_off_at = if has_died { Clock.now().round_down(1m) } else { none }
  @model.trees[tag].changes.push((Clock.now().round_down(1m), has_died))
}

// Most times that are drawn come before the write-offs, so this picks some that don't.
fn Season.water_past_a_dead_tree(edit self, user: Int) {
  tag = often_dead[@rng.below(often_dead.size)]
  at = Clock.now().round_down(1m) - [0h, 0h, 1h, 5h][@rng.below(4)]
  @add_a_line(user, Report { at, work: fill(@town.otter, 100) })
  work = run(@town.otter, tag - @rng.below(3), tag + @rng.below(3), 25)
  @add_a_line(user, Report { at, work })
}

fn Season.resize_a_tank(edit self) {
  truck_id = if @rng.chance(0.7) { @town.otter } else { @town.heron }
  capacity: Liters = [150, 400, 2_000, 3_000][@rng.below(4)]
  @town.resize(truck_id, capacity)
  @model.capacities[truck_id] = capacity
}

// Returns a planting, and a range that starts in it but may reach past its end.
fn Season.any_part(edit self) -> (Planting, TagRange)? {
  listed = [@town.mill, @town.ash].flat_map(id => @town.sue.send(Server.plantings.list(id)))
  if listed.is_empty() { return none }
  seen = copy listed[@rng.below(listed.size)]
  if @rng.chance(0.3) { return (seen, seen.tags) }
  first: Tag = seen.tags.first + @rng.below(seen.tags.last + 1 - seen.tags.first)
  (seen, TagRange { first, last: first + @rng.below(4) })
}

fn Season.change_a_planting(edit self) {
  (seen, range) = @any_part() else return
  (size, planted) = (TreeSize.all[@rng.below(3)], @model.day_of(Clock.now()) - @rng.below(9))
  stock = Stock { ..seen.stock, size, planted_on: time.Date.from_day_number(planted) }
  editing = Server.plantings.update(seen.tags, Edit.of(seen, Planting { tags: range, stock }))
  is_inside = range.last <= seen.tags.last
  expect is_accepted(() => { _ = @town.sue.send(editing) }) == is_inside
  if not is_inside { return }
  for tag in range.first..=range.last {
    @model.trees[tag] = Sapling { ..@model.trees[tag], size, planted }
  }
}

fn Season.remove_some_trees(edit self) {
  (seen, range) = @any_part() else return
  var after = copy @model
  after.trees.retain((tag, _) => tag < range.first or tag > range.last)
  for edit errand in after.errands {
    errand.tags.retain(tag => tag < range.first or tag > range.last)
  }

  was_accepted = is_accepted(() => @town.sue.send(Server.plantings.remove(Seen.of(seen), range)))
  @settle(was_accepted, range.last <= seen.tags.last, after)
}

// Puts a new tree on each tag that has been removed, mostly in the same park.
fn Season.replant(edit self) {
  for (first, last, home) in [(101, 115, copy @town.mill), (201, 220, copy @town.ash)] {
    park_id = if @rng.chance(0.8) { home } else { copy @town.mill }
    planted = @model.day_of(Clock.now()) - @rng.below(9)
    stock = Stock { species: "Elm", size: :small, planted_on: time.Date.from_day_number(planted) }
    for tag in first..=last {
      if @model.trees.has(tag) { continue }
      added = Planting { tags: TagRange { first: tag, last: tag }, stock }
      @town.sue.send(Server.plantings.add(park_id, added))
      @model.trees[tag] = Sapling { park_id, size: :small, planted }
    }
  }
}

// None of these has summer time, which summary.tests tries.
const zones: List<(Text, Duration)> = [("UTC", 0h), ("Pacific/Honolulu", -10h), ("Asia/Tokyo", 9h)]

fn Season.change_the_rule(edit self) {
  (time_zone, ahead_of_utc) = zones[@rng.below(zones.size)]
  thirsty_after = 1 + @rng.below(6)
  adjusted = ThirstRule {
    small: 1 + @rng.below(10),
    medium: 1 + @rng.below(20),
    large: 1 + @rng.below(40),
    rain_for_a_day: Tenths.units(10 + @rng.below(60)),
    thirsty_after,
    parched_after: thirsty_after + @rng.below(8),
    tankload: 500 + @rng.below(2_000),
    time_zone,
  }

  _ = @town.sue.send(Server.rule.update(Edit.of(@model.rule, adjusted)))
  (@model.rule, @model.ahead_of_utc) = (adjusted, ahead_of_utc)
}

fn proposal(truck_id: Text, offer: Offer) -> Proposal {
  Proposal { truck_id, park_id: offer.park_id, tags: tree_by_tree(offer.runs).map(it => Tag(it.0)) }
}

// The id is filled in once the server has given one.
fn Season.errand(self, asked: Proposal, by: Int) -> Errand {
  Errand {
    id: "",
    truck_id: asked.truck_id,
    park_id: asked.park_id,
    tags: asked.tags.map(tag => Int(tag)),
    by,
    ends_at: @model.midnight_after(Clock.now()),
  }
}

fn Season.learn_ids(edit self) {
  for round in @town.ann.send(Server.rounds.board()).rounds {
    for listed in round.stops {
      if @model.errands.any(it => it.id == listed.id) { continue }
      at = @model.errands.find_where(it => it.id == "" and it.truck_id == round.truck_id)
      @model.errands[at else panic("nobody added that stop")].id = listed.id
    }
  }
}

fn Season.take_a_stop(edit self, user: Int) {
  truck_id = if @rng.chance(0.5) { @town.otter } else { @town.heron }
  advised = @users[user].send(Server.advice.for_truck(truck_id, :last_seen)) else panic("it exists")
  @offers.extend(advised.stops.reversed().map(offer => proposal(truck_id, offer)))
  if @offers.is_empty() { return }
  asked = copy @offers[if @rng.chance(0.5) { @offers.size - 1 } else { @rng.below(@offers.size) }]
  var after = copy @model
  is_fair = after.add_errand(@errand(asked, user), Clock.now())
  @settle(is_accepted(() => { _ = @users[user].send(Server.stops.add(asked)) }), is_fair, after)
  @learn_ids()
}

fn Season.release_a_stop(edit self, user: Int) {
  unended = @model.errands.filter(it => Clock.now() < it.ends_at)
  if unended.is_empty() { return }
  errand = unended[@rng.below(unended.size)]
  var after = copy @model
  after.errands.retain(it => it.id != errand.id)
  was_accepted = is_accepted(() => @users[user].send(Server.stops.release(errand.id)))
  @settle(was_accepted, user == supervisor or user == errand.by, after)
}

fn Season.plan_the_day(edit self) {
  quotas = [@town.heron, @town.otter].map(truck_id => Quota { truck_id, stops: @rng.below(4) })
  shown = @town.sue.send(Server.plan.preview(quotas))
  var scratch = copy @model, expected = List<Proposal>()
  for turn in 0..3 {
    for quota in quotas.filter(it => turn < it.stops) {
      best = copy (@offers_for(scratch, scratch.capacities[quota.truck_id]).first() else continue)
      park_id = copy scratch.trees[best[0].0].park_id
      asked = Proposal { truck_id: quota.truck_id, park_id, tags: best.map(it => Tag(it.0)) }
      expect scratch.add_errand(@errand(asked, supervisor), Clock.now())
      expected.push(asked)
    }
  }

  expect shown.stops.map(it => proposal(it.truck_id, it.offer)) == expected
  expect shown.untaken_loads == @tankloads(scratch.untaken_liters(Clock.now()))

  @plans.push(expected)
  saved = copy @plans[if @rng.chance(0.5) { @plans.size - 1 } else { @rng.below(@plans.size) }]
  var after = copy @model, is_fair = true
  for asked in saved {
    if not after.add_errand(@errand(asked, supervisor), Clock.now()) { is_fair = false }
  }

  @settle(is_accepted(() => @town.sue.send(Server.plan.save(saved))), is_fair, after)
  @learn_ids()
}

// ## The checks

fn tree_by_tree(stretches: [Stretch]) -> List<(Int, Condition)> {
  stretches.flat_map(
    it => List.filled_by(it.tags.last - it.tags.first + 1, i => (it.tags.first + i, it.condition))
  )
}

fn Season.shortfall_of(self, living: [(Int, Condition)]) -> Shortfall {
  needs = living.filter(it => it.1.level != :fine).map(it => it.1.need)
  Shortfall { trees: needs.size, liters: needs.sum(), tankloads: @tankloads(needs.sum()) }
}

fn Season.tankloads(self, liters: Int) -> Tenths {
  Tenths.units((liters * 10).ceil_div(@model.rule.tankload))
}

fn Season.check_summary(self) {
  shown = @town.ann.send(Server.summary.overall())
  expect shown.parks.map(it => copy it.id).sorted() == [@town.mill, @town.ash].sorted()
  var in_town = List<(Int, Condition)>()
  for park in shown.parks {
    living = @model.park(park.id, Clock.now())
    expect tree_by_tree(park.stretches) == living
    expect park.tree_count == living.size and park.shortfall == @shortfall_of(living)
    in_town.extend(living)
  }

  expect shown.shortfall == @shortfall_of(in_town)
}

fn Season.check_trucks(self) {
  for truck_id, capacity in @model.capacities {
    balance = @model.balance(truck_id, Clock.now())
    expect @town.balance(truck_id) == balance
    with_whats_left = @offers_for(@model, @model.round(truck_id, Clock.now()).1)
    advised = @town.ann.send(Server.advice.for_truck(truck_id, :the_yard)) else panic("it exists")
    expect advised.truck_id == truck_id
    expect advised.stops.map(offer => tree_by_tree(offer.runs))
      == if with_whats_left.is_empty() { @offers_for(@model, capacity) } else { with_whats_left }
  }
}

fn Season.check_rounds(self) {
  shown = @town.ann.send(Server.rounds.board())
  expect shown.summary == @town.ann.send(Server.summary.overall())
  expect shown.untaken_loads == @tankloads(@model.untaken_liters(Clock.now()))
  expect shown.rounds.map(it => copy it.truck_id) == [@town.heron, @town.newt, @town.otter]
  for round in shown.rounds {
    (legs, left) = @model.round(round.truck_id, Clock.now())
    expect round.left == left and round.stops.size == legs.size
    expect @town.ann.send(Server.advice.for_truck(round.truck_id, :last_seen))?.round == round
    for i, leg in legs {
      listed = round.stops[i]
      expect listed.park_id == leg.errand.park_id and tree_by_tree(listed.runs) == leg.open
      expect listed.liters == leg.open.sum(it => it.1.need)
        and listed.needs_fill == leg.is_fill_first
      expect listed.added_by == ["Supervisor", "ann", "bo"][leg.errand.by]
    }
  }
}

// The trees to water in each offer, with the best first, for a truck that's at the yard.
fn Season.offers_for(self, model: Clipboard, liters: Int) -> List<List<(Int, Condition)>> {
  var offers = List<((Int, Int), List<(Int, Condition)>)>()
  for (park_id, kilometers) in [(@town.ash, 9), (@town.mill, 1)] {
    var left = liters, good = 0, watered = List<(Int, Condition)>()
    living = model.park(park_id, Clock.now())
    for (tag, condition) in living {
      if model.is_taken(tag, Clock.now()) { continue }
      if condition.level is :fine or condition.need > left { continue }
      left -= condition.need
      good += condition.need * condition.days_behind.units
      watered.push((tag, condition))
    }

    rank = (-good * 5 / (5 + kilometers), -@shortfall_of(living).liters)
    if not watered.is_empty() { offers.push((rank, watered.sorted_by(it => it.0))) }
  }

  offers.sorted_by(offer => offer.0).map(offer => copy offer.1)
}

fn Season.check_histories(self) {
  for index, line in @model.lines {
    shown = @town.ann.send(Server.log.history(index + 1))
    expect shown.versions.map(it => it.says.report) == line.versions
    expect (shown.restoration_refusal is none) == ((line.struck_by else line.author) == line.author)
    expect shown.entry.is_struck == line.is_struck()
  }

  expect @town.ann.send(Server.log.history(@model.lines.size + 1)) fails e and e.kind is :not_found
}
