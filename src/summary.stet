// The running summary: which trees are short of water, and how many tankloads they need.
import fields
import time
import server/backend { Now, User }
import ../share/units { Name, Position, Tenths }
import ./access
import ./state { State }
import ./survey { Stretch, Survey }

// What the thirsty and parched trees need between them.
pub data Shortfall { trees: Int, liters: Int, tankloads: Tenths }

pub data ParkSummary {
  key id: Text,
  name: Name,
  position: Position,
  tree_count: Int,
  shortfall: Shortfall,
  stretches: List<Stretch>,  // The thirstiest come first.
}

pub Shortfall is fields.Fields
pub ParkSummary is fields.Fields

// The park with the greatest shortfall comes first.
pub data Summary { today: time.Date, tankload: Int, shortfall: Shortfall, parks: List<ParkSummary> }

export query overall(_user: User, db: State, now: Now) -> Summary { summarize(db, now) }

export query of_park(_user: User, db: State, now: Now, id: Text) -> ParkSummary {
  summarize_park(db, Survey(db, now), id)
}

pub fn summarize(db: State, now: Moment) -> Summary {
  found = Survey(db, now)
  parks = db.parks.all().keys().map(id => summarize_park(db, found, id))
  Summary {
    today: found.today,
    tankload: db.rule.tankload,
    shortfall: shortfall_of(db, parks.flat_map(park => copy park.stretches)),
    parks: parks.sorted_by(park => (-park.shortfall.liters, park.name[..])),
  }
}

fn summarize_park(db: State, found: Survey, id: Str) -> ParkSummary {
  (park, stretches) = (access.park(db, id), found.stretches(db, id))
  ParkSummary {
    id,
    name: park.name,
    position: park.position,
    tree_count: stretches.sum(it => it.tags.count()),
    shortfall: shortfall_of(db, stretches),
    stretches,
  }
}

fn shortfall_of(db: State, stretches: [Stretch]) -> Shortfall {
  short = stretches.filter(it => it.condition.level != :fine)
  liters = short.sum(it => it.liters())
  Shortfall {
    trees: short.sum(it => it.tags.count()),
    liters,
    tankloads: db.rule.tankloads(liters),
  }
}
