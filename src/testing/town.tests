// The small town in which most scenes are set. A scene starts just after 09:00 UTC on 2027-03-01.
//
// | Park                  | Tags    | Trees                    | Each needs     |
// | Mill Green, 1 km east | 101–110 | medium oaks, 6 days in   | 60 L, thirsty  |
// |                       | 111–115 | small rowans, 2 days in  | 10 L, fine     |
// | Ash Field, 9 km east  | 201–220 | large limes, 20 days in  | 150 L, parched |
//
// Otter's tank holds 2,000 L and Heron's 3,000 L. Both are empty.
import calls { Edit }
import time
import server/scenarios { TestClient }
import ../../share/tags { Tag, TagRange }
import ../../share/thirst_rule { TreeSize }
import ../../share/units { Kilometers, Liters, Name, Position }
import ../../share/work { Work }
import ../logging
import ../parks { ParkDetails }
import ../plantings { Planting, Stock }
import ../stops { Proposal }
import ../tank { Balance }
import ../trucks { TruckDetails }
import ./accounts { joined, signed_in }

// Sue is the supervisor, and Ann is on a crew. The rest are ids.
pub data Town { sue: TestClient, ann: TestClient, otter: Text, heron: Text, mill: Text, ash: Text }

pub fn small_town() -> Town {
  town = unplanted_town()
  town.sue.send(Server.plantings.add(town.mill, planting(101, 110, "Oak", :medium, 6)))
  town.sue.send(Server.plantings.add(town.mill, planting(111, 115, "Rowan", :small, 2)))
  town.sue.send(Server.plantings.add(town.ash, planting(201, 220, "Lime", :large, 20)))
  town
}

// Mill Green has 101–130 and Ash Field has 201–230, which each need 100 L. Both tanks hold 2,000 L.
pub fn parched_town() -> Town {
  town = unplanted_town()
  town.resize(town.heron, 2_000)
  town.sue.send(Server.plantings.add(town.mill, planting(101, 130, "Oak", :medium, 30)))
  town.sue.send(Server.plantings.add(town.ash, planting(201, 230, "Oak", :medium, 30)))
  town
}

pub fn unplanted_town() -> Town {
  sue = signed_in("admin")
  otter = sue.send(Server.trucks.add(TruckDetails { name: "Otter", capacity: 2_000 }))
  heron = sue.send(Server.trucks.add(TruckDetails { name: "Heron", capacity: 3_000 }))
  (mill, ash) = (add_park(sue, "Mill Green", 1.0), add_park(sue, "Ash Field", 9.0))
  Town { sue, ann: joined("ann"), otter, heron, mill, ash }
}

pub fn add_park(sue: TestClient, name: Name, east: Kilometers) -> Text {
  sue.send(Server.parks.add(ParkDetails { name, position: Position { east, north: 0.0 } }))
}

pub fn planting(first: Tag, last: Tag, species: Name, size: TreeSize, days_ago: Int) -> Planting {
  planted_on = time.date(Clock.now() - 24h * days_ago)
  Planting { tags: TagRange { first, last }, stock: Stock { species, size, planted_on } }
}

pub fn stop(truck_id: Text, park_id: Text, first: Tag, last: Tag) -> Proposal {
  Proposal { truck_id, park_id, tags: List.filled_by(last - first + 1, i => Tag(first + i)) }
}

// Has Ann log some work, and returns the entry's number.
pub fn Town.log(self, done: Work, ago: Duration = 0s) -> Int {
  @ann.send(Server.logging.add(done, Clock.now() - ago))
}

pub fn Town.balance(self, truck_id: Str) -> Balance {
  listed = @ann.send(Server.trucks.list())
  listed.first_where(it => it.id == truck_id)?.balance else panic("no such truck")
}

pub fn Town.resize(self, truck_id: Text, capacity: Liters) {
  listed = @sue.send(Server.trucks.list())
  was = listed.first_where(it => it.id == truck_id)?.details else panic("no such truck")
  _ = @sue.send(Server.trucks.update(truck_id, Edit.of(was, TruckDetails { ..was, capacity })))
}
