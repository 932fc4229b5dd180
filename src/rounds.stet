// Each truck's round as the log now leaves it, and the short trees that are in no stop.
import unicode
import server/backend { Now, User }
import ../share/units { Liters, Name, Position, Tenths }
import ./access
import ./account
import ./state { State, Truck }
import ./summary { ParkSummary, Summary }
import ./survey { Stretch }

pub data ListedStop {
  key id: Text,
  park_id: Text,
  park: Text,
  added_by: Text,
  may_release: Bool,
  runs: List<Stretch>,  // Its open trees, in tag order. If it has none, it's done.
  liters: Size,
  needs_fill: Bool,
}

// `left` is the water that the truck will have at the end.
pub data Round { key truck_id: Text, truck: Name, stops: List<ListedStop>, left: Size }

// The rounds come with the summary that they were worked out from, so that a screen's figures
// agree.
pub data Board { summary: Summary, rounds: List<Round>, untaken_loads: Tenths }

// A park's short trees that are in no stop, with the thirstiest first.
pub data UntakenPark { id: Text, name: Name, position: Position, stretches: List<Stretch> }

export query board(user: User, db: State, now: Now) -> Board {
  overall = summary.summarize(db, now)
  rounds = trucks_by_name(db).map(((id, _)) => round_of(user, db, now, overall.parks, id))
  untaken_loads = db.rule.tankloads(liters_in(untaken(db, now, overall.parks)))
  Board { summary: overall, rounds, untaken_loads }
}

pub fn trucks_by_name(db: State) -> List<(Text, Truck)> {
  db.trucks.all().to_list().sorted_by(row => unicode.name_key(row.1.name))
}

pub fn round_of(user: User, db: State, now: Moment, parks: [ParkSummary], truck_id: Str) -> Round {
  truck = access.truck(db, truck_id)
  var stops = List<ListedStop>(), left = Size(min(db.balance(truck_id).aboard, truck.capacity))
  for (id, stop) in db.stops.all().to_list() {
    if stop.truck_id != truck_id or stop.has_ended(now) { continue }
    park = parks.first_where(it => it.id == stop.park_id) else panic("no park is removed")
    runs = open_runs(db, id, park)
    liters = runs.sum(run => run.liters())
    needs_fill = liters > left
    left = max(0, (if needs_fill { truck.capacity } else { left }) - liters)
    stops.push(ListedStop {
      id,
      park_id: park.id,
      park: park.name,
      added_by: account.name_of(db, stop.added_by),
      may_release: access.may_release(user.id, user.role, stop),
      runs,
      liters,
      needs_fill,
    })
  }

  Round { truck_id, truck: truck.name, stops, left }
}

fn open_runs(db: State, stop_id: Str, park: ParkSummary) -> List<Stretch> {
  tags = Set.of(db.last_stops.all_with_key(it => it.stop, stop_id).keys())
  survey.short_among(park.stretches, tag => tags.has(tag)).sorted_by(run => run.tags.first)
}

pub fn untaken(db: State, now: Moment, parks: [ParkSummary]) -> List<UntakenPark> {
  parks.map(park => UntakenPark {
    id: park.id,
    name: park.name,
    position: park.position,
    stretches: survey.short_among(park.stretches, tag => db.stop_of(tag, now) is none),
  })
}

pub fn liters_in(parks: [UntakenPark]) -> Size {
  parks.sum(park => park.stretches.sum(it => it.liters()))
}
