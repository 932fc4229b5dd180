// Taking and releasing stops. They say which truck is going to which trees, and change nothing in
// the log.
import calls
import server/backend { Tx }
import ../share/tags { Tag }
import ../share/units { liters_text }
import ./access
import ./calendar { Calendar }
import ./state { State, Stop }
import ./survey { Survey }

// A stop that someone was shown, and now asks for.
pub data Proposal { truck_id: Text, park_id: Text, tags: List<Tag> }
  where not tags.is_empty(), "A stop needs at least one tree."

// Returns the stop's id.
export mutation add(edit db: State, edit tx: Tx, proposal: Proposal) -> Text {
  found = Survey(db, tx.now)
  forget_ended(edit db, tx.now)
  record(edit db, edit tx, found, proposal)
}

pub fn record(edit db: State, edit tx: Tx, found: Survey, proposal: Proposal) -> Text {
  check_untaken(db, proposal.tags, tx.now)
  check_need(db, found, proposal)

  Proposal { truck_id, park_id, tags } = proposal
  (id, ends_at) = (tx.new_id(), Calendar(db.rule).next_midnight(tx.now))
  db.stops.insert(id, Stop { truck_id, park_id, added_by: tx.user_id, ends_at })
  for tag in tags { db.last_stops.put(tag, id) }

  id
}

export mutation release(edit db: State, edit tx: Tx, id: Text) {
  access.check_may_release(db, tx.user_id, tx.role, id)
  db.stops.remove(id)
}

// A stop counts for nothing once its time is up, so this only keeps the table small.
pub fn forget_ended(edit db: State, now: Moment) {
  for (id, stop) in db.stops.all().to_list() {
    if stop.has_ended(now) { db.stops.remove(id) }
  }
}

fn check_untaken(db: State, tags: [Tag], now: Moment) {
  for tag in tags {
    if db.stop_of(tag, now) is some(other) {
      name = access.truck(db, other.truck_id).name
      fail calls.invalid("Tree {tag} is already in a stop for {name}, so nothing was saved.")
    }
  }
}

fn check_need(db: State, found: Survey, proposal: Proposal) {
  (truck, park) = (access.truck(db, proposal.truck_id), access.park(db, proposal.park_id))
  rain = found.rain_on(proposal.park_id)
  var liters = 0
  for tag in proposal.tags {
    tree = access.tree(db, tag)
    if tree.park_id != proposal.park_id {
      fail calls.invalid("Tree {tag} isn't in {park.name}, so nothing was saved.")
    }

    condition = found.condition(tag, tree, rain)
    if tree.written_off_at is not none or condition.level is :fine {
      fail calls.invalid("Tree {tag} is no longer short of water, so nothing was saved.")
    }

    liters += condition.need
  }

  if liters > truck.capacity {
    needs = "The stop in {park.name} needs {liters_text(liters)}"
    fail calls.invalid(
      "{needs}, which is more than {truck.name}'s tank holds, so nothing was saved."
    )
  }
}
