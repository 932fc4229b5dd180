// The town in which most scenes are set, each of which starts just after 09:00 UTC on Monday
// 2027-03-01. Mill is 1 km east of the yard, and Ash is 9 km east. Otter, Newt and Heron were added
// in that order, hold 2,000 L and are empty, unless a scene's set-up below says otherwise.
import calls { Edit, Seen }
import time
import server/scenarios { TestClient, move_clock }
import ../../share/tags { Tag, TagRange }
import ../../share/thirst_rule { TreeSize }
import ../../share/units { Kilometers, Liters, Name, Position, Tenths }
import ../../share/work { Work }
import ../log
import ../logging
import ../parks { ParkDetails }
import ../plantings { Planting, Stock }
import ../rounds { ListedStop }
import ../stops { Proposal }
import ../summary
import ../tank { Balance }
import ../trees
import ../trucks { TruckDetails }
import ./accounts { joined, signed_in }
import ./entries { fill }

// Sue is the supervisor, and Ann and Bo are crew. The rest are ids.
pub data Town {
  sue: TestClient,
  ann: TestClient,
  bo: TestClient,
  otter: Text,
  newt: Text,
  heron: Text,
  mill: Text,
  ash: Text,
}

// ## Setting a scene

pub fn unplanted_town() -> Town {
  sue = signed_in("admin")
  (otter, newt, heron) = (add_truck(sue, "Otter"), add_truck(sue, "Newt"), add_truck(sue, "Heron"))
  (mill, ash) = (add_park(sue, "Mill", 1.0), add_park(sue, "Ash", 9.0))
  Town { sue, ann: joined("ann"), bo: joined("bo"), otter, newt, heron, mill, ash }
}

// Heron holds 3,000 L, and the trees differ.
//
// | Park | Tags    | Trees                   | Each needs     |
// | Mill | 101–110 | medium oaks, 6 days in  | 60 L, thirsty  |
// |      | 111–115 | small rowans, 2 days in | 10 L, fine     |
// | Ash  | 201–220 | large limes, 20 days in | 150 L, parched |
pub fn small_town() -> Town {
  town = unplanted_town()
  town.resize(town.heron, 3_000)
  town.sue.send(Server.plantings.add(town.mill, planting(101, 110, "Oak", :medium, 6)))
  town.sue.send(Server.plantings.add(town.mill, planting(111, 115, "Rowan", :small, 2)))
  town.sue.send(Server.plantings.add(town.ash, planting(201, 220, "Lime", :large, 20)))
  town
}

// Mill has 101–130 and Ash has 201–230, or fewer. They're medium oaks, and each needs 100 L.
pub fn parched_town(in_mill: Int = 30, in_ash: Int = 30) -> Town {
  town = unplanted_town()
  if in_mill > 0 { town.plant_oaks(town.mill, 101, 100 + in_mill) }
  if in_ash > 0 { town.plant_oaks(town.ash, 201, 200 + in_ash) }
  town
}

// The parched town, with just 201–220 in Ash. All three trucks have been filled.
pub fn town_with_full_tanks() -> Town {
  town = parched_town(in_ash: 20)
  for id in [town.otter, town.newt, town.heron] {
    _ = town.sue.send(Server.logging.add(fill(id, 2_000)))
  }

  town
}

// The parched town at 10:00, with no trees in Ash. Entry 1 filled Heron yesterday, and 105 and 112
// were written off at 09:00.
pub fn town_with_dead_trees() -> Town {
  town = parched_town(in_ash: 0)
  _ = town.sue.send(Server.logging.add(fill(town.heron, 2_000), Clock.now() - 24h))
  town.write_off([105, 112])
  move_clock(1h)
  town
}

// ## Trucks, parks and trees

pub fn add_truck(sue: TestClient, name: Name) -> Text {
  sue.send(Server.trucks.add(TruckDetails { name, capacity: 2_000 }))
}

pub fn Town.resize(self, truck_id: Text, capacity: Liters) {
  listed = @sue.send(Server.trucks.list())
  was = listed.first_where(it => it.id == truck_id)?.details else panic("no such truck")
  _ = @sue.send(Server.trucks.update(truck_id, Edit.of(was, TruckDetails { ..was, capacity })))
}

pub fn add_park(sue: TestClient, name: Name, east: Kilometers) -> Text {
  sue.send(Server.parks.add(ParkDetails { name, position: Position { east, north: 0.0 } }))
}

pub fn planting(first: Tag, last: Tag, species: Name, size: TreeSize, days_ago: Int) -> Planting {
  planted_on = time.date(Clock.now() - 24h * days_ago)
  Planting { tags: TagRange { first, last }, stock: Stock { species, size, planted_on } }
}

// Each needs 100 L.
pub fn Town.plant_oaks(self, park_id: Text, first: Tag, last: Tag) {
  @sue.send(Server.plantings.add(park_id, planting(first, last, "Oak", :medium, 30)))
}

// These have to be in Mill's first planting.
pub fn Town.remove_from_mill(self, first: Tag, last: Tag) {
  seen = Seen.of(@sue.send(Server.plantings.list(@mill))[0])
  @sue.send(Server.plantings.remove(seen, TagRange { first, last }))
}

pub fn Town.write_off(self, tags: [Tag]) {
  for tag in tags { @sue.send(Server.trees.set_written_off(tag, true)) }
}

pub fn Town.revive(self, tag: Tag) { @sue.send(Server.trees.set_written_off(tag, false)) }

// ## Water

// Has Ann log some work, and returns the entry's number.
pub fn Town.log(self, done: Work, ago: Duration = 0s) -> Int {
  @ann.send(Server.logging.add(done, Clock.now() - ago))
}

pub fn Town.balance(self, truck_id: Str) -> Balance {
  listed = @ann.send(Server.trucks.list())
  listed.first_where(it => it.id == truck_id)?.balance else panic("no such truck")
}

pub fn Town.aboard(self, truck_id: Str) -> Int { @balance(truck_id).aboard }

pub fn Town.version_count(self, number: Int) -> Int {
  @ann.send(Server.log.history(number)).versions.size
}

pub fn Town.need(self, tag: Tag) -> Int { @ann.send(Server.trees.story(tag)).condition.need }

pub fn Town.shortfall(self) -> Tenths { @ann.send(Server.summary.overall()).shortfall.tankloads }

// ## Stops

pub fn stop(truck_id: Text, park_id: Text, first: Tag, last: Tag) -> Proposal {
  Proposal { truck_id, park_id, tags: List.filled_by(last - first + 1, i => Tag(first + i)) }
}

// Has Ann take Mill 101–120 for Heron, and returns the stop's id.
pub fn Town.send_heron(self) -> Text { @ann.send(Server.stops.add(stop(@heron, @mill, 101, 120))) }

// Returns a line for each of the truck's stops.
pub fn Town.round(self, truck_id: Str) -> List<Text> {
  shown = @bo.send(Server.rounds.board()).rounds.first_where(it => it.truck_id == truck_id)
  (shown else panic("no such truck")).stops.map(described)
}

fn described(listed: ListedStop) -> Text {
  runs = listed.runs.map(it => "{it.tags.label()} at {it.condition.need}, ").join("")
  "{listed.park}: {runs}{listed.liters} L{if listed.needs_fill { ", fill first" } else { "" }}"
}

pub fn Town.untaken(self) -> Tenths { @bo.send(Server.rounds.board()).untaken_loads }
