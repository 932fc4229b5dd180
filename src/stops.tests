// The ticket's cases are set in this town, where each tree needs 100 L.
//
// | Mill, 1 km east | 101–130 |
// | Ash, 9 km east  | 201–220 |
//
// Heron, Newt and Otter each hold 2,000 L and are full.
import calls { Edit, Seen }
import server/scenarios { TestClient, kill, start }
import ../share/tags { TagRange }
import ../share/units { Name, Tenths }
import ./logging
import ./main { play }
import ./plantings
import ./rounds { ListedStop }
import ./rule
import ./summary
import ./testing/accounts { joined, signed_in }
import ./testing/clock { move_clock_to }
import ./testing/entries { correct, fill, rain, run, set_struck }
import ./testing/town { add_park, planting, stop }
import ./trees
import ./trucks { TruckDetails }

with scenarios

// Sue is the supervisor, and Ann and Bo are crew. The rest are ids.
pub data DryTown {
  sue: TestClient,
  ann: TestClient,
  bo: TestClient,
  heron: Text,
  newt: Text,
  otter: Text,
  mill: Text,
  ash: Text,
}

pub fn dry_town() -> DryTown {
  sue = signed_in("admin")

  // The trucks aren't added in order of name.
  (otter, newt, heron) =
    (full_truck(sue, "Otter"), full_truck(sue, "Newt"), full_truck(sue, "Heron"))
  (mill, ash) = (add_park(sue, "Mill", 1.0), add_park(sue, "Ash", 9.0))
  sue.send(Server.plantings.add(mill, planting(101, 130, "Oak", :medium, 30)))
  sue.send(Server.plantings.add(ash, planting(201, 220, "Oak", :medium, 30)))
  DryTown { sue, ann: joined("ann"), bo: joined("bo"), heron, newt, otter, mill, ash }
}

fn full_truck(sue: TestClient, name: Name) -> Text {
  id = sue.send(Server.trucks.add(TruckDetails { name, capacity: 2_000 }))
  _ = sue.send(Server.logging.add(fill(id, 2_000)))
  id
}

// Has Ann take Mill 101–120 for Heron, and returns the stop's id.
pub fn DryTown.send_heron(self) -> Text {
  @ann.send(Server.stops.add(stop(@heron, @mill, 101, 120)))
}

pub fn DryTown.resize(self, truck_id: Text, name: Name, capacity: units.Liters) {
  was = TruckDetails { name, capacity: 2_000 }
  _ = @sue.send(Server.trucks.update(truck_id, Edit.of(was, TruckDetails { name, capacity })))
}

// Returns a line for each of the truck's stops.
pub fn DryTown.round(self, truck_id: Str) -> List<Text> {
  shown = @bo.send(Server.rounds.board()).rounds.first_where(it => it.truck_id == truck_id)
  (shown else panic("no such truck")).stops.map(described)
}

fn described(listed: ListedStop) -> Text {
  runs = listed.runs.map(it => "{it.tags.label()} at {it.condition.need}, ").join("")
  "{listed.park}: {runs}{listed.liters} L{if listed.needs_fill { ", fill first" } else { "" }}"
}

pub fn DryTown.untaken(self) -> Tenths { @bo.send(Server.rounds.board()).untaken_loads }

test "a stop takes its trees, and changes no shortfall or tank" {
  play(() => {
    town = dry_town()
    before = (town.bo.send(Server.summary.overall()), town.bo.send(Server.trucks.list()))
    expect before.0.shortfall.tankloads == 2.5 and town.untaken() == 2.5
    _ = town.send_heron()
    expect town.round(town.heron) == ["Mill: 101–120 at 100, 2000 L"] and town.untaken() == 1.5
    expect (town.bo.send(Server.summary.overall()), town.bo.send(Server.trucks.list())) == before
  })
}

test "a stop is refused whole, naming the truck, if one of its trees is in a stop" {
  play(() => {
    town = dry_town()
    _ = town.ann.send(Server.stops.add(stop(town.heron, town.mill, 120, 130)))

    // The truck is named even if there's another reason too.
    if each(true, false) {
      _ = town.ann.send(Server.logging.add(run(town.heron, 101, 120, 100)))
    }

    asked = stop(each(town.newt, town.heron), town.mill, 101, 120)
    expect town.bo.send(Server.stops.add(asked)) fails e
      and e.message == "Tree 120 is already in a stop for Heron, so nothing was saved."
    expect town.round(town.newt).is_empty() and town.round(town.heron).size == 1
  })
}

type Mishap = watered | written_off | removed | moved | smaller_tank

test "a stop is refused whole if it's no longer what was offered" {
  (mishap, reason) = each(
    (Mishap.watered, "Tree 120 is no longer short of water"),
    (Mishap.written_off, "Tree 120 is no longer short of water"),
    (Mishap.removed, "No tree has the tag 120"),
    (Mishap.moved, "Tree 120 isn't in Mill"),
    (Mishap.smaller_tank, "needs 2,000 L, which is more than Heron's tank holds"),
  )
  play(() => {
    town = dry_town()
    match mishap {
      :watered => _ = town.bo.send(Server.logging.add(run(town.newt, 120, 120, 51)))
      :written_off => town.sue.send(Server.trees.set_written_off(120, true))
      :removed | :moved => town.remove_from_mill(120, 120)
      :smaller_tank => town.resize(town.heron, "Heron", 1_999)
    }

    if mishap is :moved {
      town.sue.send(Server.plantings.add(town.ash, planting(120, 120, "Oak", :medium, 30)))
    }

    expect town.send_heron() fails e and e.message.contains(reason)
    expect town.round(town.heron).is_empty()
  })
}

fn DryTown.remove_from_mill(self, first: Tag, last: Tag) {
  seen = Seen.of(@sue.send(Server.plantings.list(@mill))[0])
  @sue.send(Server.plantings.remove(seen, TagRange { first, last }))
}

test "a stop follows any truck's runs, and one that's struck out" {
  play(() => {
    town = dry_town()
    _ = town.send_heron()
    newts = town.bo.send(Server.logging.add(run(town.newt, 101, 105, 100)))
    expect town.round(town.heron) == ["Mill: 106–120 at 100, 1500 L"]
    _ = town.ann.send(Server.logging.add(run(town.heron, 106, 110, 30)))
    expect town.round(town.heron) == ["Mill: 106–110 at 70, 111–120 at 100, 1350 L"]
    set_struck(town.bo, newts, true)
    expect town.round(town.heron) == ["Mill: 101–105 at 100, 106–110 at 70, 111–120 at 100, 1850 L"]
  })
}

test "rain closes a stop, and correcting it opens the stop again" {
  play(() => {
    town = dry_town()
    _ = town.send_heron()
    shower = town.sue.send(Server.logging.add(rain(town.mill, 24.0)))
    expect town.round(town.heron) == ["Mill: 0 L"]
    correct(town.sue, shower, rain(town.mill, 8.0))
    expect town.round(town.heron) == ["Mill: 101–120 at 80, 1600 L"] and town.untaken() == 1.4
  })
}

test "a tree that's written off stays in its stop, and one that's removed leaves for good" {
  play(() => {
    town = dry_town()
    _ = town.send_heron()
    town.sue.send(Server.trees.set_written_off(101, true))
    town.remove_from_mill(116, 120)
    expect town.round(town.heron) == ["Mill: 102–115 at 100, 1400 L"]
    town.sue.send(Server.trees.set_written_off(101, false))
    park_id = each(town.ash, town.mill)
    town.sue.send(Server.plantings.add(park_id, planting(116, 120, "Oak", :medium, 30)))
    expect town.round(town.heron) == ["Mill: 101–115 at 100, 1500 L"] and town.untaken() == 1.8
    _ = town.bo.send(Server.stops.add(stop(town.newt, park_id, 116, 120)))
  })
}

test "a stop that needs more than is left starts from a full tank" {
  play(() => {
    town = dry_town()
    _ = town.ann.send(Server.logging.add(fill(town.heron, 500)))  // The log now says 2,500 L.
    for (first, last) in [(101, 112), (113, 121), (122, 130)] {
      _ = town.ann.send(Server.stops.add(stop(town.heron, town.mill, first, last)))
    }

    _ = town.ann.send(Server.stops.add(stop(town.heron, town.ash, 201, 202)))
    expect town.round(town.heron).map(it => it.ends_with("fill first"))
      == [false, true, false, false]

    // The first stop has now outgrown the tank, and leaves nothing for the second.
    town.resize(town.heron, "Heron", 1_100)
    expect town.round(town.heron).map(it => it.ends_with("fill first")) == [true, true, true, false]
  })
}

test "whoever added a stop, or a supervisor, can release it" {
  play(() => {
    town = dry_town()
    id = town.send_heron()
    expect town.bo.send(Server.stops.release(id)) fails e and e.kind is :forbidden
    each(town.ann, town.sue).send(Server.stops.release(id))
    expect town.round(town.heron).is_empty() and town.untaken() == 2.5

    // A late press doesn't release the stop that has since taken the same trees.
    _ = town.send_heron()
    expect town.sue.send(Server.stops.release(id)) fails e and e.kind is :not_found
    expect town.round(town.heron) == ["Mill: 101–120 at 100, 2000 L"]
  })
}

test "a stop survives a restart, ends at midnight, and isn't brought back by another time zone" {
  play(() => {
    town = dry_town()
    move_clock_to("01T23:00:00")
    _ = town.send_heron()
    kill()
    start([])
    move_clock_to("01T23:59:59")
    expect town.round(town.heron) == ["Mill: 101–120 at 100, 2000 L"]
    move_clock_to("02T00:00:00")
    expect town.round(town.heron).is_empty() and town.untaken() == 2.5

    is_retaken = each(true, false)
    if is_retaken {
      _ = town.bo.send(Server.stops.add(stop(town.newt, town.mill, 101, 120)))
    }

    town.sue.send(Server.rule.set_time_zone("America/Denver"))
    expect town.round(town.heron).is_empty()
    if not is_retaken { return }

    // Denver's midnight is at 07:00, and Newt's stop outlasts it.
    move_clock_to("02T23:59:59")
    expect town.round(town.newt) == ["Mill: 101–120 at 100, 2000 L"]
    move_clock_to("03T00:00:00")
    expect town.round(town.newt).is_empty()
  })
}

test "a stop ends at the parks' own midnight, however long the day is" {
  // Chicago's clocks go forward on the 14th, and Beirut's skip the midnight that begins the 28th.
  (time_zone, taken_at, last_second, midnight) = each(
    ("America/Chicago", "14T06:00:00", "15T04:59:59", "15T05:00:00"),
    ("Asia/Beirut", "27T12:00:00", "27T21:59:59", "27T22:00:00"),
  )
  play(() => {
    town = dry_town()
    town.sue.send(Server.rule.set_time_zone(time_zone))
    move_clock_to(taken_at)
    _ = town.send_heron()
    move_clock_to(last_second)
    expect town.round(town.heron).size == 1
    move_clock_to(midnight)
    expect town.round(town.heron).is_empty()
  })
}
