// Taking and releasing stops. They say which truck is going to which trees, and change nothing in
// the log.
import calls
import server/backend { Now, Tx, User }
import ../share/press { Press }
import ../share/tags { Tag }
import ../share/units { liters_text }
import ./access
import ./calendar { Calendar }
import ./lookup
import ./lost_replies
import ./reckoning { Reckoning }
import ./roles
import ./state { State, Stop }
import ./survey { Survey }

// A stop that someone was shown, and now asks for.
pub data Proposal { truck_id: Text, park_id: Text, tags: List<Tag> }
  where not tags.is_empty(), "A stop needs at least one tree."

// Its trees are all in the park and short of water, and a full tank would satisfy them.
spec fn Proposal.is_needed(self, db: State, log: Reckoning) -> Bool {
  truck = db.trucks.row(@truck_id) else return false
  db.parks.row(@park_id) is not none
    and every tag in @tags { is_short_in(@park_id, db, log, tag) }
    and @tags.sum(tag => need_of(db, log, tag)) <= truck.capacity
}

spec fn is_short_in(park_id: Str, db: State, log: Reckoning, tag: Tag) -> Bool {
  tree = db.trees.row(tag) else return false
  tree.park_id == park_id
    and tree.written_off_at is none
    and log.condition(tag, tree).level != :fine
}

spec fn need_of(db: State, log: Reckoning, tag: Tag) -> Int {
  if db.trees.row(tag) is some(tree) { log.condition(tag, tree).need } else { 0 }
}

pub spec fn Proposal.is_fair(self, db: State, log: Reckoning, now: Moment) -> Bool {
  @is_needed(db, log) and every tag in @tags { db.stop_of(tag, now) is none }
}

// Whether just the proposal's trees were put in the stop `id`, which is for its truck and park.
spec fn Proposal.is_saved_as(self, id: Str, before: State, after: State) -> Bool {
  stop = after.stops.row(id) else return false
  stop.truck_id == @truck_id and stop.park_id == @park_id and every tag: Tag {
    after.last_stops.row(tag) == if @tags.has(tag) { some(id) } else { before.last_stops.row(tag) }
  }
}

// The log, the trees, the trucks and the rule are as they were, and so is every need and tank.
pub spec fn changes_only_stops(before: State, after: State) -> Bool {
  identical(after, State { ..before, stops: after.stops, last_stops: after.last_stops })
}

// Every tree that was in a stop is still in the same one.
pub spec fn keeps_the_taken(before: State, after: State, now: Moment) -> Bool {
  every tag: Tag {
    if before.stop_of(tag, now) is some(stop) {
      after.last_stops.row(tag) == before.last_stops.row(tag) and after.stop_of(tag, now) == stop
    }
  }
}

// Returns the stop's id.
export mutation add(edit db: State, edit tx: Tx, proposal: Proposal, _press: Press = 0) -> Text {
  claim succeeds == proposal.is_fair(old db, reckoning.of(old db, (old tx).now), (old tx).now)
  claim if succeeds { proposal.is_saved_as(result, old db, db) }
  claim changes_only_stops(old db, db)

  found = Survey(db, tx.now)
  forget_ended(edit db, tx.now)
  record(edit db, edit tx, found, proposal)
}

pub fn record(edit db: State, edit tx: Tx, found: Survey, proposal: Proposal) -> Text {
  claim succeeds == proposal.is_fair(old db, found.log, (old tx).now)
  claim if succeeds { proposal.is_saved_as(result, old db, db) }
  claim changes_only_stops(old db, db) and keeps_the_taken(old db, db, (old tx).now)

  check_untaken(db, proposal.tags, tx.now)
  check_need(db, found, proposal)

  Proposal { truck_id, park_id, tags } = proposal
  (id, ends_at) = (tx.new_id(), Calendar(db.rule).next_midnight(tx.now))
  db.stops.insert(id, Stop { truck_id, park_id, added_by: tx.user_id, ends_at })
  for done, tag in tags {
    invariant every other: Tag {
      db.last_stops.row(other)
        == if tags[..done].has(other) { some(id) } else { (old db).last_stops.row(other) }
    }

    db.last_stops.put(tag, id)
  }

  id
}

// The page asks this after a lost reply.
export query are_mine(user: User, db: State, now: Now, proposals: List<Proposal>) -> Bool {
  lost_replies.stops_stand(db, user.id, now, proposals)
}

export mutation release(edit db: State, edit tx: Tx, id: Text) {
  claim succeeds
    == ((old db).stops.row(id) is some(stop)
      and (stop.added_by == (old tx).user_id or roles.is_supervisor((old tx).role)))
  claim if succeeds {
    db.stops.row(id) is none and db.stops.differs_only_at((old db).stops, id)
  }

  claim changes_only_stops(old db, db)

  access.check_may_release(db, tx.user_id, tx.role, id)
  db.stops.remove(id)
}

// A stop counts for nothing once its time is up, so this only keeps the table small.
pub fn forget_ended(edit db: State, now: Moment) {
  claim every id: Text {
    db.stops.row(id) == (old db).stops.row(id)
      or (db.stops.row(id) is none and (old db).stops.row(id)?.has_ended(now) == true)
  }

  for (id, stop) in db.stops.all().to_list() {
    if stop.has_ended(now) { db.stops.remove(id) }
  }
}

fn check_untaken(db: State, tags: [Tag], now: Moment) {
  claim succeeds == every tag in tags { db.stop_of(tag, now) is none }

  for tag in tags {
    if db.stop_of(tag, now) is some(other) {
      name = lookup.truck(db, other.truck_id).name
      fail calls.invalid("Tree {tag} is already in a stop for {name}, so nothing was saved.")
    }
  }
}

fn check_need(db: State, found: Survey, proposal: Proposal) {
  claim succeeds == proposal.is_needed(db, found.log)

  (truck, park) = (lookup.truck(db, proposal.truck_id), lookup.park(db, proposal.park_id))
  rain = found.rain_on(proposal.park_id)
  var liters = 0
  for done, tag in proposal.tags {
    invariant every earlier in proposal.tags[..done] {
      is_short_in(proposal.park_id, db, found.log, earlier)
    }

    invariant liters == proposal.tags[..done].sum(it => need_of(db, found.log, it))

    tree = lookup.tree(db, tag)
    if tree.park_id != proposal.park_id {
      fail calls.invalid("Tree {tag} isn't in {park.name}, so nothing was saved.")
    }

    condition = found.condition(tag, tree, rain)
    if tree.written_off_at is not none or condition.level is :fine {
      fail calls.invalid("Tree {tag} is no longer short of water, so nothing was saved.")
    }

    liters += condition.need
  }

  if liters > truck.capacity {
    needs = "The stop in {park.name} needs {liters_text(liters)}"
    fail calls.invalid(
      "{needs}, which is more than {truck.name}'s tank holds, so nothing was saved."
    )
  }
}
