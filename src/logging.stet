// Adding entries to the log. Changing one is in corrections.stet.
import calls { Edit, Seen }
import server/backend { Tx, User }
import ../share/press { Press }
import ../share/work { Note, Report, Work }
import ../share/work_time { WorkTime }
import ./access
import ./checks
import ./entry { Correction, Entry }
import ./log { Revision }
import ./lookup
import ./lost_replies
import ./roles
import ./skipping { as_saved }
import ./state { State }

part corrections

// Returns the entry's number. `at` and `held_since` carry a WorkTime. The page gives each form that
// it opens a new id, and a form that has saved an entry never saves another.
export mutation add(
  edit db: State,
  edit tx: Tx,
  done: Work,
  at: Moment? = none,
  note: Note = "",
  form_id: Press? = none,
  held_since: Moment? = none,
) -> Int {
  spec asked = entry_for(old db, old tx, done, at else held_since else (old tx).now, note)
  claim if saved_by(old db, old tx, form_id) is some(earlier) {
    db.entries == (old db).entries
      and succeeds
        == ((old db).entries.row(earlier) is some(found)
          and lost_replies.repeats(found.original, done, at, note))
      and if succeeds { result == earlier }
  }

  claim if saved_by(old db, old tx, form_id) is none {
    succeeds == is_welcome(old db, old tx, asked)
      and if succeeds {
        (old db).entries.row(result) is none
          and db.entries.row(result) == asked
          and db.entries.differs_only_at((old db).entries, result)
      }
  }

  claim if succeeds and form_id is not none { saved_by(db, old tx, form_id) == result }

  if form_id is some(id)
      and lost_replies.entry_saved_by(db, (tx.user_id, id), done, at, note) is some(number) {
    return number
  }

  when = WorkTime.from_call(at, held_since)
  number = record(edit db, tx, done, when.moment(tx.now), note)
  if form_id is some(id) { db.forms.insert((tx.user_id, id), number) }
  number
}

pub fn record(edit db: State, tx: Tx, done: Work, at: Moment, note: Note) -> Int {
  spec asked = entry_for(old db, tx, done, at, note)
  claim succeeds == is_welcome(old db, tx, asked)
  claim if succeeds {
    (old db).entries.row(result) is none
      and db.entries.row(result) == asked
      and db.entries.differs_only_at((old db).entries, result)
  }

  claim if succeeds and (old db).no_tank_is_overdrawn() { db.no_tank_is_overdrawn() }
  claim if succeeds and (old db).names_nothing_missing() { db.names_nothing_missing() }

  access.check_may_log(tx.role, done)
  report = as_saved(db, Report { at, work: done, note }, standing: none)
  checks.check_report(db, report, tx.now, standing: none)
  number = db.entries.size() + 1
  db.entries.insert(number, Entry { author_id: tx.user_id, logged_at: tx.now, original: report })
  proof state.a_new_entry_adds_its_water(old db, db, number, asked)
  checks.check_tank(db, number, report)
  proof state.other_tanks_are_untouched(old db, db, number)
  number
}

// After a lost reply, what `add` would answer for a form that has saved an entry.
export query saved_as(
  user: User,
  db: State,
  done: Work,
  at: Moment?,
  note: Note,
  form_id: Press,
) -> Int? {
  lost_replies.entry_saved_by(db, (user.id, form_id), done, at, note)
}

// ## What the claims go by

spec fn entry_for(db: State, tx: Tx, done: Work, at: Moment, note: Note) -> Entry {
  Entry {
    author_id: tx.user_id,
    logged_at: tx.now,
    original: as_saved(db, Report { at, work: done, note }, standing: none),
  }
}

spec fn is_welcome(db: State, tx: Tx, added: Entry) -> Bool {
  (added.original.work is not :rain(_) or roles.is_supervisor(tx.role))
    and checks.makes_sense(db, added.original, tx.now, standing: none)
    and tank_allows(db, added)
}

// Whether the entry's truck would have had enough water all along, were it added to the log.
spec fn tank_allows(db: State, added: Entry) -> Bool {
  truck_id = added.original.work.truck_id() else return true
  every moment: Moment {
    db.aboard_at(truck_id, moment) + added.net_liters(truck_id, moment) >= 0
  }
}

spec fn saved_by(db: State, tx: Tx, form_id: Press?) -> Int? {
  db.forms.row((tx.user_id, try form_id))
}
