// Where the water in a truck would do most good.
import server/backend { Now, User }
import ../share/tags { TagRange }
import ../share/units { Position, Tenths, yard }
import ./access
import ./calendar { Calendar }
import ./lookup
import ./rounds { Round, UntakenPark }
import ./state { State }
import ./summary
import ./survey { Condition, LivingTree, Stretch }

// A stop that a truck could take: a park, and the runs that would bring its thirstiest trees right
// up to date. They're in tag order, since a driver works along the row.
pub data Offer { key park_id: Text, name: Text, distance: Tenths, runs: List<Stretch> }

pub data Advice {
  truck_id: Text,
  round: Round,
  place: Text,
  position: Position,
  liters: Int,
  // If so, what's left after the round is too little for any tree, and `liters` is a full tank.
  needs_fill: Bool,
  short_liters: Int,
  untaken_liters: Int,  // What the short trees that are in no stop need.
  stops: List<Offer>,   // The stops on offer, best first. Each is another use for the same water.
}

pub type Start = last_seen | the_yard | park(Text)

// A drive of this length halves what a stop is worth.
const long_drive: Tenths = 5.0

// The advice is for what's left after the round. It's for a full tank only if that would satisfy a
// short tree that's in no stop, and what's left would satisfy none.
spec fn Advice.suits(self, db: State, parks: [UntakenPark]) -> Bool {
  truck = db.trucks.row(@truck_id) else return false
  @needs_fill == (is_too_little(@round.left, parks) and not is_too_little(truck.capacity, parks))
    and @untaken_liters == rounds.liters_in(parks)
    and @liters == (if @needs_fill { truck.capacity } else { @round.left })
    and are_offers_for(@stops, parks, @liters)
}

// Falls back on the first truck, and gives none if there are no trucks.
export query for_truck(user: User, db: State, now: Now, chosen_id: Text, start: Start) -> Advice? {
  claim if succeeds and result is some(advised) {
    advised.suits(db, rounds.untaken(db, now, summary.summarize(db, now).parks))
  }

  claim if succeeds and result is some(advised) {
    advised.round.truck_id == advised.truck_id
      and advised.round.agrees_with(db, now, summary.summarize(db, now).parks)
      and advised.short_liters == summary.summarize(db, now).shortfall.liters
  }

  // No truck is sent to a tree that's in a stop.
  claim if succeeds and result is some(advised) {
    every offer in advised.stops { rounds.are_untaken(offer.runs, db, now) }
  }

  // A truck that exists gets advice of its own, at least from the yard.
  claim if db.trucks.row(chosen_id) is not none and (succeeds or start is :the_yard) {
    succeeds and result?.truck_id == chosen_id
  }

  // A driver is only sent for a fill if the tank has room, and there's then somewhere to go.
  claim if succeeds and result is some(advised) and advised.needs_fill {
    advised.round.left < advised.liters and not advised.stops.is_empty()
  }

  truck_id = if db.trucks.has(chosen_id) {
    chosen_id
  } else {
    copy try db.trucks.all().keys().first()
  }

  capacity = lookup.truck(db, truck_id).capacity
  overall = summary.summarize(db, now)
  round = rounds.round_of(user, db, now, overall.parks, truck_id)
  park_id: Text? = match start {
    :last_seen => match round.stops.last_where(it => not it.runs.is_empty()) {
      some(last) => last.park_id
      none => last_park_today(db, truck_id, now)
    }
    :the_yard => none
    :park(id) => id
  }

  park = if park_id is some(id) { some(lookup.park(db, id)) } else { none }
  (position, parks) = (park?.position else yard, rounds.untaken(db, now, overall.parks))
  needs_fill = best_offers(parks, position, round.left).is_empty()
    and not best_offers(parks, position, capacity).is_empty()
  liters: Size = if needs_fill { capacity } else { round.left }
  Advice {
    truck_id,
    round,
    place: park?.name else "the yard",
    position,
    liters,
    needs_fill,
    short_liters: overall.shortfall.liters,
    untaken_liters: rounds.liters_in(parks),
    stops: best_offers(parks, position, liters),
  }
}

fn last_park_today(db: State, truck_id: Str, now: Moment) -> Text? {
  for row in db.entries
      .all_by(it => it.time)
      .from(Calendar(db.rule).last_midnight(now))
      .reversed() {
    saved = row.value()
    if not saved.is_struck() and saved.report().work is :run(run) and run.truck_id == truck_id {
      return db.trees.get(run.tags.first)?.park_id
    }
  }

  none
}

spec fn can_help(liters: Int, stretches: [Stretch]) -> Bool {
  any stretch in stretches {
    stretch.condition.level != :fine and stretch.condition.need <= liters
  }
}

spec fn is_too_little(liters: Int, parks: [UntakenPark]) -> Bool {
  opaque

  every park in parks { not can_help(liters, park.stretches) }
}

spec fn Offer.is_plan_for(self, park: UntakenPark, liters: Int) -> Bool {
  opaque

  @park_id == park.id
    and @runs.sum(water_for) <= liters
    and waters_only_the_short(@runs, park.stretches)
    and skips_none_needlessly(@runs, liters, park.stretches)
}

// There's an offer for just those parks where the water would bring a short tree up to date.
spec fn are_offers_for(offers: [Offer], parks: [UntakenPark], liters: Int) -> Bool {
  opaque

  every offer in offers {
    any park in parks {
      can_help(liters, park.stretches) and offer.is_plan_for(park, liters)
    }
  }
    and every park in parks {
      if can_help(liters, park.stretches) {
        any offer in offers { offer.is_plan_for(park, liters) }
      }
    }
}

pub fn best_offers(parks: [UntakenPark], position: Position, liters: Size) -> List<Offer> {
  proved require every park in parks { survey.is_thirstiest_first(park.stretches) }
  claim are_offers_for(result, parks, liters)
  claim result.is_empty() == is_too_little(liters, parks)
  claim every offer in result {
    any park in parks { are_within(offer.runs, park.stretches) }
  }

  offers = parks.map(park => offer_at(park, position, liters))
  offers.filter(offer => not offer.runs.is_empty()).sorted_by(offer => -offer.worth())
}

fn offer_at(park: UntakenPark, position: Position, liters: Size) -> Offer {
  proved require survey.is_thirstiest_first(park.stretches)
  claim result.is_plan_for(park, liters) and are_within(result.runs, park.stretches)
  claim result.runs.is_empty() != can_help(liters, park.stretches)

  Offer {
    park_id: park.id,
    name: park.name,
    distance: position.distance_to(park.position),
    runs: runs_within(liters, park.stretches).sorted_by(run => run.tags.first),
  }
}

// Each liter counts by how far behind its tree is.
fn Offer.worth(self) -> Int {
  good = @runs.sum(run => run.liters() * run.condition.days_behind.units)
  good * long_drive.units / (long_drive.units + @distance.units)
}

pub spec fn are_within(runs: [Stretch], stretches: [Stretch]) -> Bool {
  every run in runs {
    any stretch in stretches {
      stretch.tags.first <= run.tags.first and run.tags.last <= stretch.tags.last
    }
  }
}

spec fn water_for(run: Stretch) -> Int { (run.tags.last - run.tags.first + 1) * run.condition.need }

// The runs only have trees that are short of water, as the stretches show them, and none twice.
spec fn waters_only_the_short(runs: [Stretch], stretches: [Stretch]) -> Bool {
  every tree: LivingTree {
    runs.count(it => it.shows(tree))
      <= if tree.condition.level is :fine { 0 } else { stretches.count(it => it.shows(tree)) }
  }
}

// The water that goes to the trees which are at least as thirsty as `condition`.
spec fn taken_first(runs: [Stretch], condition: Condition) -> Int {
  runs.sum(run => if survey.is_thirstier(condition, run.condition) { 0 } else { water_for(run) })
}

// A tree that's short is only left out if those at least as thirsty leave too little for it.
spec fn skips_none_needlessly(runs: [Stretch], liters: Int, stretches: [Stretch]) -> Bool {
  every stretch in stretches {
    stretch.condition.level is :fine
      or runs.has(stretch)
      or taken_first(runs, stretch.condition) + stretch.condition.need > liters
  }
}

// Goes through the stretches in order, and takes as many trees of each as there's water for.
fn runs_within(liters: Size, stretches: [Stretch]) -> List<Stretch> {
  proved require survey.is_thirstiest_first(stretches)
  claim result.sum(water_for) <= liters
  claim every run in result { run.condition.level != :fine }
  claim waters_only_the_short(result, stretches) and are_within(result, stretches)
  claim skips_none_needlessly(result, liters, stretches)
  claim result.is_empty() != can_help(liters, stretches)

  var runs = List<Stretch>(), left = liters
  for done, stretch in stretches {
    invariant runs.sum(water_for) + left == liters
    invariant waters_only_the_short(runs, stretches[..done]) and are_within(runs, stretches)
    invariant every later in stretches[done..] {
      taken_first(runs, later.condition) + left == liters
    }

    invariant skips_none_needlessly(runs, liters, stretches[..done])
    invariant runs.is_empty() != can_help(liters, stretches[..done])

    if stretch.condition.level == :fine { continue }
    count = min(stretch.tags.count(), left / stretch.condition.need)
    if count == 0 { continue }
    first = stretch.tags.first
    runs.push(Stretch { ..stretch, tags: TagRange { first, last: first + count - 1 } })
    left -= count * stretch.condition.need
  }

  runs
}
