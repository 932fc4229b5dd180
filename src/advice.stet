// Where the water in a truck would do most good.
import server/backend { Now, User }
import ../share/tags { TagRange }
import ../share/units { Position, Tenths, yard }
import ./access
import ./calendar { Calendar }
import ./state { State }
import ./summary { ParkSummary }
import ./survey { Stretch }

// A park, and the runs that would bring its thirstiest trees right up to date.
pub data Stop { key park_id: Text, name: Text, distance: Tenths, runs: List<Stretch> }

pub data Advice {
  truck_id: Text,
  place: Text,
  position: Position,
  liters: Int,
  // If so, what's aboard is too little for any tree, and `liters` is a full tank.
  needs_fill: Bool,
  stops: List<Stop>,  // Each is a different use for the same water. The best comes first.
}

pub type Start = last_seen | the_yard | park(Text)

// A drive of this length halves what a stop is worth.
const long_drive: Tenths = 5.0

// Falls back on the first truck, and gives none if there are no trucks.
export query for_truck(_user: User, db: State, now: Now, chosen_id: Text, start: Start) -> Advice? {
  truck_id = if db.trucks.has(chosen_id) {
    chosen_id
  } else {
    copy try db.trucks.all().keys().first()
  }

  capacity = access.truck(db, truck_id).capacity
  park_id: Text? = match start {
    :last_seen => last_park_today(db, truck_id, now)
    :the_yard => none
    :park(id) => id
  }

  park = if park_id is some(id) { some(access.park(db, id)) } else { none }
  (position, parks) = (park?.position else yard, summary.summarize(db, now).parks)
  aboard = Size(min(db.balance(truck_id).aboard, capacity))
  needs_fill =
    best_stops(parks, position, aboard).is_empty() and parks.any(it => it.shortfall.trees > 0)
  liters: Size = if needs_fill { capacity } else { aboard }
  Advice {
    truck_id,
    place: park?.name else "the yard",
    position,
    liters,
    needs_fill,
    stops: best_stops(parks, position, liters),
  }
}

fn last_park_today(db: State, truck_id: Str, now: Moment) -> Text? {
  for row in db.entries
      .all_by(it => it.time)
      .from(Calendar(db.rule).last_midnight(now))
      .reversed() {
    saved = row.value()
    if not saved.is_struck() and saved.report().work is :run(run) and run.truck_id == truck_id {
      return db.trees.get(run.tags.first)?.park_id
    }
  }

  none
}

fn best_stops(parks: [ParkSummary], position: Position, liters: Size) -> List<Stop> {
  stops = parks.map(park => Stop {
    park_id: park.id,
    name: park.name,
    distance: position.distance_to(park.position),
    runs: runs_within(liters, park.stretches),
  })

  stops.filter(stop => not stop.runs.is_empty()).sorted_by(stop => -stop.worth())
}

// Each liter counts by how far behind its tree is.
fn Stop.worth(self) -> Int {
  good = @runs.sum(run => run.liters() * run.condition.days_behind.units)
  good * long_drive.units / (long_drive.units + @distance.units)
}

// Goes through the stretches in order, and takes as many trees of each as there's water for.
fn runs_within(liters: Size, stretches: [Stretch]) -> List<Stretch> {
  claim result.sum(run => run.liters()) <= liters
  claim every run in result { run.condition.level != :fine }

  var runs = List<Stretch>(), left = liters
  for stretch in stretches {
    invariant runs.sum(run => run.liters()) + left == liters

    if stretch.condition.level == :fine { continue }
    count = min(stretch.tags.count(), left / stretch.condition.need)
    if count == 0 { continue }
    first = stretch.tags.first
    runs.push(Stretch { ..stretch, tags: TagRange { first, last: first + count - 1 } })
    left -= count * stretch.condition.need
  }

  runs
}
