// Each truck's round as the log now leaves it, and the short trees that are in no stop.
import unicode
import server/backend { Now, User }
import ../share/units { Liters, Name, Position, Tenths }
import ./access
import ./account
import ./lookup
import ./reckoning
import ./state { State, Truck }
import ./summary { ParkSummary, Summary }
import ./survey { Stretch }

pub data ListedStop {
  key id: Text,
  park_id: Text,
  park: Text,
  added_by: Text,
  may_release: Bool,
  runs: List<Stretch>,  // Its open trees, in tag order. If it has none, it's done.
  liters: Size,
  needs_fill: Bool,
}

// `left` is the water that the truck will have at the end.
pub data Round { key truck_id: Text, truck: Name, stops: List<ListedStop>, left: Size }

// The rounds come with the summary that they were worked out from, so that a screen's figures
// agree.
pub data Board { summary: Summary, rounds: List<Round>, untaken_loads: Tenths }

// A park's short trees that are in no stop, with the thirstiest first.
pub data UntakenPark { id: Text, name: Name, position: Position, stretches: List<Stretch> }

export query board(user: User, db: State, now: Now) -> Board {
  claim if succeeds { result.summary.agrees_with(db, reckoning.of(db, now)) }
  claim if succeeds {
    every round in result.rounds { round.agrees_with(db, now, result.summary.parks) }
  }

  overall = summary.summarize(db, now)
  rounds = trucks_by_name(db).map(((id, _)) => round_of(user, db, now, overall.parks, id))
  untaken_loads = db.rule.tankloads(liters_in(untaken(db, now, overall.parks)))
  Board { summary: overall, rounds, untaken_loads }
}

pub fn trucks_by_name(db: State) -> List<(Text, Truck)> {
  db.trucks.all().to_list().sorted_by(row => unicode.name_key(row.1.name))
}

// Whether the runs show just the trees in the park that are short, and were last put in that stop.
spec fn are_open_in(runs: [Stretch], db: State, stop_id: Str, park: ParkSummary) -> Bool {
  opaque

  survey.are_short_among(runs, park.stretches, tag => db.last_stops.row(tag) == stop_id)
    and every i in 1..runs.size { runs[i - 1].tags.first <= runs[i].tags.first }
}

spec fn ListedStop.follows_log(self, db: State, parks: [ParkSummary]) -> Bool {
  opaque

  db.stops.row(@id)?.park_id == @park_id
    and any park in parks { park.id == @park_id and are_open_in(@runs, db, @id, park) }
    and @liters == @runs.sum(run => run.liters())
}

spec fn left_after(stops: [ListedStop], aboard: Int, capacity: Int) -> Int {
  last = stops.last() else return min(aboard, capacity)
  before = left_after(stops[..stops.size - 1], aboard, capacity)
  max(0, (if last.liters > before { capacity } else { before }) - last.liters)
}

spec fn are_marked(stops: [ListedStop], aboard: Int, capacity: Int) -> Bool {
  every i in 0..stops.size {
    stops[i].needs_fill == (stops[i].liters > left_after(stops[..i], aboard, capacity))
  }
}

// A round has the truck's stops that haven't ended, in order, and is gone through with its water.
pub spec fn Round.agrees_with(self, db: State, now: Moment, parks: [ParkSummary]) -> Bool {
  opaque

  truck = db.trucks.row(@truck_id) else return false
  unended = db.stops.entries().filter(row => row.1.truck_id == @truck_id and now < row.1.ends_at)
  @stops.map(stop => stop.id) == unended.map(row => row.0)
    and every stop in @stops { stop.follows_log(db, parks) }
    and are_marked(@stops, db.aboard(@truck_id), truck.capacity)
    and @left == left_after(@stops, db.aboard(@truck_id), truck.capacity)
}

pub fn round_of(user: User, db: State, now: Moment, parks: [ParkSummary], truck_id: Str) -> Round {
  claim succeeds == (db.trucks.row(truck_id) is not none)
  claim if succeeds {
    result.truck_id == truck_id and result.agrees_with(db, now, parks)
  }

  claim if succeeds and db.trucks.row(truck_id) is some(truck) { result.left <= truck.capacity }

  truck = lookup.truck(db, truck_id)
  var stops = List<ListedStop>(), left = Size(min(db.balance(truck_id).aboard, truck.capacity))
  rows = db.stops.all().to_list()
  for done, (id, stop) in rows {
    invariant stops.map(it => it.id)
      == rows[..done]
        .filter(row => row.1.truck_id == truck_id and now < row.1.ends_at)
        .map(row => row.0)
    invariant every listed in stops { listed.follows_log(db, parks) }
    invariant are_marked(stops, db.aboard(truck_id), truck.capacity)
    invariant left == left_after(stops, db.aboard(truck_id), truck.capacity)
      and left <= truck.capacity

    if stop.truck_id != truck_id or stop.has_ended(now) { continue }
    park = parks.first_where(it => it.id == stop.park_id) else panic("no park is removed")
    runs = open_runs(db, id, park)
    liters = runs.sum(run => run.liters())
    needs_fill = liters > left
    left = max(0, (if needs_fill { truck.capacity } else { left }) - liters)
    stops.push(ListedStop {
      id,
      park_id: park.id,
      park: park.name,
      added_by: account.name_of(db, stop.added_by),
      may_release: access.may_release(user.id, user.role, stop),
      runs,
      liters,
      needs_fill,
    })
  }

  Round { truck_id, truck: truck.name, stops, left }
}

fn open_runs(db: State, stop_id: Str, park: ParkSummary) -> List<Stretch> {
  claim are_open_in(result, db, stop_id, park)

  tags = Set.of(db.last_stops.all_with_key(it => it.stop, stop_id).keys())
  survey.short_among(park.stretches, tag => tags.has(tag)).sorted_by(run => run.tags.first)
}

pub fn untaken(db: State, now: Moment, parks: [ParkSummary]) -> List<UntakenPark> {
  proved require every park in parks { survey.is_thirstiest_first(park.stretches) }
  claim result.size == parks.size
    and every i in 0..parks.size { result[i].is_part_of(parks[i], db, now) }
  claim every park in result {
    survey.is_thirstiest_first(park.stretches) and are_untaken(park.stretches, db, now)
  }

  parks.map(park => untaken_in(db, now, park))
}

pub spec fn are_untaken(stretches: [Stretch], db: State, now: Moment) -> Bool {
  survey.has_only(stretches, tag => db.stop_of(tag, now) is none)
}

spec fn UntakenPark.is_part_of(self, park: ParkSummary, db: State, now: Moment) -> Bool {
  opaque

  @id == park.id
    and survey.are_short_among(@stretches, park.stretches, tag => db.stop_of(tag, now) is none)
}

fn untaken_in(db: State, now: Moment, park: ParkSummary) -> UntakenPark {
  claim result.is_part_of(park, db, now) and are_untaken(result.stretches, db, now)
  claim if survey.is_thirstiest_first(park.stretches) {
    survey.is_thirstiest_first(result.stretches)
  }

  stretches = survey.short_among(park.stretches, tag => db.stop_of(tag, now) is none)
  UntakenPark { id: park.id, name: park.name, position: park.position, stretches }
}

pub fn liters_in(parks: [UntakenPark]) -> Size {
  parks.sum(park => park.stretches.sum(it => it.liters()))
}
