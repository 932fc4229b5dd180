// One tree, and how it came to need what it does.
import time
import server/backend { Now, Staff, User }
import ../share/press { Press }
import ../share/tags { Tag }
import ../share/thirst_rule { Level }
import ../share/work_time { to_the_minute }
import ../share/write_off { WriteOff, WriteOffs }
import ./access
import ./lookup
import ./plantings { Stock }
import ./state { State }
import ./survey { Condition, Survey }

// What a tree needed once a day's water and rain were in.
pub data DayNeed { key date: time.Date, need: Int, level: Level }

pub data TreeStory {
  park_id: Text,
  park: Text,
  stock: Stock,
  is_written_off: Bool,
  condition: Condition,
  greatest_need: Int,
  days: List<DayNeed>,  // These end with today.
}

const days_shown = 14

export query story(_user: User, db: State, now: Now, tag: Tag) -> TreeStory {
  (tree, found) = (lookup.tree(db, tag), Survey(db, now))
  rain = found.rain_on(tree.park_id)
  var days = List<DayNeed>()
  for ago in reverse 0..days_shown {
    date = found.today.plus_days(-ago) else continue
    if date < tree.planted_on { continue }
    need = found.need_on(date, tag, tree, rain)
    days.push(DayNeed { date, need, level: db.rule.level(tree.size, need) })
  }

  TreeStory {
    park_id: tree.park_id,
    park: lookup.park(db, tree.park_id).name,
    stock: plantings.stock_of(tree),
    is_written_off: tree.written_off_at is not none,
    condition: found.condition(tag, tree, rain),
    greatest_need: db.rule.daily_liters(tree.size) * db.rule.parched_after,
    days,
  }
}

export query written_off(_user: User, db: State, park_id: Text) -> List<Tag> {
  db.trees
    .all_with_key(it => it.park, park_id)
    .keys()
    .filter(tag => lookup.tree(db, tag).written_off_at is not none)
}

// A screen has these before its form opens, so that a run's total is right with no signal.
export query write_offs(_user: User, db: State) -> WriteOffs {
  rows = db.trees.all_by(it => it.ever_written_off).to_list()
  Map.of(rows, ((tag, tree)) => (tag, tree.write_offs()))
}

// A tree that has died leaves the summary, so that no truck is sent to it.
export mutation set_written_off(
  _: Staff,
  edit db: State,
  now: Now,
  tag: Tag,
  is_written_off: Bool,
  _press: Press = 0,
) {
  // A late run from an earlier minute skips the tree just if it would have before.
  claim if succeeds {
    (old db).trees.row(tag) is some(was) and db.trees.row(tag) is some(it) and every at: Moment {
      if at < now.round_down(1m) { it.was_written_off(at) == was.was_written_off(at) }
    }
  }

  claim identical(db, State { ..old db, trees: db.trees })

  var tree = lookup.tree(db, tag)
  minute = to_the_minute(now)
  if not is_written_off and tree.written_off_at is some(since) and since < minute {
    tree.undone_write_offs.push(WriteOff { since, until: minute })
  }

  tree.written_off_at = if is_written_off { tree.written_off_at else minute } else { none }
  db.trees.put(tag, tree)
}
