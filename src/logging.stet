// Writing in the log.
import server/backend { Tx }
import ../share/work { Note, Report, Work }
import ./access
import ./checks
import ./entry { Entry }
import ./state { State }

// With no time, the work has just happened. Returns the entry's number.
export mutation add(
  edit db: State,
  edit tx: Tx,
  done: Work,
  at: Moment? = none,
  note: Note = "",
) -> Int {
  access.check_may_log(tx.role, done)
  report = Report { at: to_the_minute(at else tx.now), work: done, note }
  checks.check_report(db, report, tx.now)
  number = db.entries.size() + 1
  db.entries.insert(number, Entry { author_id: tx.user_id, logged_at: tx.now, original: report })
  checks.check_tank(db, number, report)
  number
}

// People type times to the minute. If a fill that's logged at once kept its seconds, it would come
// after a run that's later logged for the same minute.
fn to_the_minute(at: Moment) -> Moment { at.round_down(1m) }
