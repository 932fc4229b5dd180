// The running summary: which trees are short of water, and how many tankloads they need.
import fields
import time
import server/backend { Now, User }
import ../share/thirst_rule { ThirstRule }
import ../share/units { Name, Position, Tenths }
import ./access
import ./lookup
import ./reckoning { Reckoning }
import ./state { Park, State }
import ./survey { LivingTree, Stretch, Survey }

part proofs/summary

// What the thirsty and parched trees need between them.
pub data Shortfall { trees: Int, liters: Size, tankloads: Tenths }

pub data ParkSummary {
  key id: Text,
  name: Name,
  position: Position,
  tree_count: Int,
  shortfall: Shortfall,
  stretches: List<Stretch>,  // The thirstiest come first.
}

pub Shortfall is fields.Fields
pub ParkSummary is fields.Fields

// The park with the greatest shortfall comes first.
pub data Summary { today: time.Date, tankload: Int, shortfall: Shortfall, parks: List<ParkSummary> }

// A park's row has each of its living trees once, and its shortfall is what the short ones need.
pub spec fn ParkSummary.agrees_with(self, db: State, log: Reckoning) -> Bool {
  opaque

  living = log.living_in(db, @id)
  db.parks.row(@id) == Park { name: @name, position: @position }
    and @tree_count == living.size
    and @shortfall.trees == living.count(it => it.condition.level != :fine)
    and @shortfall.liters
      == living.sum(it => if it.condition.level != :fine { it.condition.need } else { 0 })
    and @shortfall.tankloads == db.rule.tankloads(@shortfall.liters)
    and survey.lists_each_once(@stretches, living)
    and survey.is_thirstiest_first(@stretches)
}

// Each park has one row, the greatest shortfall comes first, and the total is the sum of the rows.
pub spec fn Summary.agrees_with(self, db: State, log: Reckoning) -> Bool {
  is_permutation(@parks.map(park => park.id), db.parks.entries().map(row => row.0))
    and every park in @parks { park.agrees_with(db, log) }
    and every i in 1..@parks.size { @parks[i - 1].shortfall.liters >= @parks[i].shortfall.liters }
    and @shortfall.trees == @parks.sum(park => park.shortfall.trees)
    and @shortfall.liters == @parks.sum(park => park.shortfall.liters)
    and @shortfall.tankloads == db.rule.tankloads(@shortfall.liters)
    and @today == log.today
    and @tankload == db.rule.tankload
}

export query overall(_user: User, db: State, now: Now) -> Summary {
  claim succeeds and result.agrees_with(db, reckoning.of(db, now))

  summarize(db, now)
}

export query of_park(_user: User, db: State, now: Now, id: Text) -> ParkSummary {
  claim if succeeds {
    result.id == id and result.agrees_with(db, reckoning.of(db, now))
  }

  summarize_park(db, Survey(db, now), id, lookup.park(db, id))
}

pub fn summarize(db: State, now: Moment) -> Summary {
  claim result.agrees_with(db, reckoning.of(db, now))

  found = Survey(db, now)
  added_up(db.rule, found.today, each_park(db, found))
}

fn each_park(db: State, found: Survey) -> List<ParkSummary> {
  claim result.map(park => park.id) == db.parks.entries().map(row => row.0)
  claim every park in result { park.agrees_with(db, found.log) }
  claim every park in result { park.is_joined_from(found.log.living_in(db, park.id)) }

  db.parks.all().to_list().map(((id, park)) => summarize_park(db, found, id, park))
}

fn added_up(rule: ThirstRule, today: time.Date, parks: [ParkSummary]) -> Summary {
  claim is_permutation(result.parks.map(park => park.id), parks.map(park => park.id))

  trees = parks.sum(park => park.shortfall.trees)
  liters = parks.sum(park => park.shortfall.liters)
  in_order = parks.sorted_by(park => (-park.shortfall.liters, park.name[..]))
  proof permutation_map(in_order, parks, park => park.id)
  Summary {
    today,
    tankload: rule.tankload,
    shortfall: shortfall_of(rule, trees, liters),
    parks: in_order,
  }
}

fn summarize_park(db: State, found: Survey, id: Str, park: Park) -> ParkSummary {
  proved require db.parks.row(id) == park
  claim result.id == id and result.agrees_with(db, found.log)
  claim result.is_joined_from(found.log.living_in(db, id))

  living = found.living_in(db, id)
  short = living.filter(it => it.condition.level != :fine)
  ParkSummary {
    id,
    name: park.name,
    position: park.position,
    tree_count: living.size,
    shortfall: shortfall_of(db.rule, short.size, short.sum(it => it.condition.need)),
    stretches: survey.stretches_of(living),
  }
}

fn shortfall_of(rule: ThirstRule, trees: Int, liters: Size) -> Shortfall {
  Shortfall { trees, liters, tankloads: rule.tankloads(liters) }
}

// Late entries give the same summary as prompt ones. Two logs that end up reporting the same work
// have the same summary, in whatever order they were written, and whatever was corrected on the
// way.
pub proof fn order_of_logging_makes_no_difference(prompt: State, late: State, now: Moment) {
  require prompt.parks.entries() == late.parks.entries()
  require prompt.trees.entries() == late.trees.entries()
  require prompt.rule == late.rule
  require is_permutation(reckoning.reports_in(prompt), reckoning.reports_in(late))
  claim if summarize(prompt, now) returns one and summarize(late, now) returns other {
    one == other
  }

  if Survey(prompt, now) returns one and Survey(late, now) returns other {
    same_reports_same_rows(prompt, one, late, other)
  }
}
