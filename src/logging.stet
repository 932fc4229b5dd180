// Writing in the log.
import calls { Edit, Seen }
import server/backend { Tx, User }
import ../share/press { Press }
import ../share/tags { Tag }
import ../share/work { Note, Report, Run, Work }
import ../share/work_time { WorkTime, to_the_minute }
import ./access
import ./checks
import ./entry { Correction, Entry }
import ./log { Revision }
import ./lookup
import ./roles
import ./state { State }

// Whether the entry's truck would have had enough water all along, were it added to the log.
spec fn tank_allows(db: State, added: Entry) -> Bool {
  truck_id = added.original.work.truck_id() else return true
  every moment: Moment {
    db.aboard_at(truck_id, moment) + added.net_liters(truck_id, moment) >= 0
  }
}

spec fn is_welcome(db: State, tx: Tx, added: Entry) -> Bool {
  (added.original.work is not :rain(_) or roles.is_supervisor(tx.role))
    and checks.makes_sense(db, added.original, tx.now, standing: none)
    and tank_allows(db, added)
}

spec fn entry_for(db: State, tx: Tx, done: Work, at: Moment, note: Note) -> Entry {
  Entry {
    author_id: tx.user_id,
    logged_at: tx.now,
    original: as_saved(db, Report { at, work: done, note }, standing: none),
  }
}

// Returns the entry's number. `at` and `held_since` carry a WorkTime. The page gives each form that
// it opens a new id, and a form that has saved an entry never saves another.
export mutation add(
  edit db: State,
  edit tx: Tx,
  done: Work,
  at: Moment? = none,
  note: Note = "",
  form_id: Int? = none,
  held_since: Moment? = none,
) -> Int {
  spec asked = entry_for(old db, old tx, done, at else held_since else (old tx).now, note)
  claim if saved_by(old db, old tx, form_id) is some(earlier) {
    db.entries == (old db).entries
      and succeeds
        == ((old db).entries.row(earlier) is some(found)
          and repeats(found.original, done, at, note))
      and if succeeds { result == earlier }
  }

  claim if saved_by(old db, old tx, form_id) is none {
    succeeds == is_welcome(old db, old tx, asked)
      and if succeeds {
        (old db).entries.row(result) is none
          and db.entries.row(result) == asked
          and db.entries.differs_only_at((old db).entries, result)
      }
  }

  claim if succeeds and form_id is not none { saved_by(db, old tx, form_id) == result }

  if form_id is some(id) and already_saved(db, (tx.user_id, id), done, at, note) is some(number) {
    return number
  }

  when = WorkTime.from_call(at, held_since)
  number = record(edit db, tx, done, when.moment(tx.now), note)
  if form_id is some(id) { db.forms.insert((tx.user_id, id), number) }
  number
}

// What `add` would answer for a form that has saved an entry, or none if it hasn't.
export query saved_as(
  user: User,
  db: State,
  done: Work,
  at: Moment?,
  note: Note,
  form_id: Int,
) -> Int? {
  already_saved(db, (user.id, form_id), done, at, note)
}

fn already_saved(db: State, form: (Text, Int), done: Work, at: Moment?, note: Note) -> Int? {
  number = try db.forms.get(form)
  if not repeats(lookup.entry(db, number).original, done, at, note) {
    fail calls.invalid(
      "This was already saved as entry {number}, before you changed it. Correct that entry instead."
    )
  }

  number
}

spec fn saved_by(db: State, tx: Tx, form_id: Int?) -> Int? {
  db.forms.row((tx.user_id, try form_id))
}

// Whether a form still says what it saved.
fn repeats(saved: Report, done: Work, typed_at: Moment?, note: Note) -> Bool {
  done.as_typed() == saved.work.as_typed()
    and note == saved.note
    and to_the_minute(typed_at else saved.at) == saved.at
}

pub fn record(edit db: State, tx: Tx, done: Work, at: Moment, note: Note) -> Int {
  spec asked = entry_for(old db, tx, done, at, note)
  claim succeeds == is_welcome(old db, tx, asked)
  claim if succeeds {
    (old db).entries.row(result) is none
      and db.entries.row(result) == asked
      and db.entries.differs_only_at((old db).entries, result)
  }

  claim if succeeds and (old db).no_tank_is_overdrawn() { db.no_tank_is_overdrawn() }
  claim if succeeds and (old db).names_nothing_missing() { db.names_nothing_missing() }

  access.check_may_log(tx.role, done)
  report = as_saved(db, Report { at, work: done, note }, standing: none)
  checks.check_report(db, report, tx.now, standing: none)
  number = db.entries.size() + 1
  db.entries.insert(number, Entry { author_id: tx.user_id, logged_at: tx.now, original: report })
  proof state.a_new_entry_adds_its_water(old db, db, number, asked)
  checks.check_tank(db, number, report)
  proof state.other_tanks_are_untouched(old db, db, number)
  number
}

// Whatever someone gave as their reason is there to be read, on the entry's latest version.
spec fn keeps_reason(db: State, number: Int, reason: Note) -> Bool {
  reason.is_blank() or db.entries.row(number)?.corrections.last()?.reason == reason
}

spec fn may_correct(tx: Tx, saved: Entry) -> Bool {
  roles.is_supervisor(tx.role)
    or (saved.author_id == tx.user_id
      and saved.report().work is not :rain(_)
      and saved.corrections.size < 50)
}

spec fn may_restore(tx: Tx, saved: Entry) -> Bool {
  roles.is_supervisor(tx.role) or not saved.has_anothers_strike()
}

// Whether `saved` could say `instead`, or be struck out if that's none, and leave no tank short.
spec fn could_say(db: State, saved: Entry, instead: Report?, now: Moment) -> Bool {
  (if instead is some(report) { checks.makes_sense(db, report, now, saved.standing()) })
    and every id: Text, moment: Moment {
      db.aboard_at(id, moment)
          - saved.net_liters(id, moment)
          + net_liters_if(saved, instead, id, moment)
        >= 0
    }
}

spec fn net_liters_if(saved: Entry, instead: Report?, truck_id: Str, moment: Moment) -> Int {
  original = instead else return 0
  Entry { author_id: saved.author_id, logged_at: saved.logged_at, original }.net_liters(
    truck_id, moment,
  )
}

export mutation correct(
  edit db: State,
  edit tx: Tx,
  number: Int,
  change: Edit<Report>,
  reason: Note = "",
  _press: Press = 0,
) -> Report {
  claim if succeeds {
    db.entries.row(number) is some(amended) and amended.standing() == result
  }

  claim if succeeds and (old db).entries.row(number)?.standing() is some(earlier) {
    sent = change.over(earlier)
    result == as_saved(old db, sent, standing: earlier)
      and (result == earlier or checks.makes_sense(old db, result, (old tx).now, standing: earlier))
  }

  claim if succeeds {
    keeps_reason(db, number, reason) and db.entries.differs_only_at((old db).entries, number)
  }

  // A fair correction is accepted.
  claim if (old db).entries.row(number) is some(found)
      and found.standing() is some(earlier)
      and change.over(earlier) returns sent
      and may_correct(old tx, found)
      and (sent.work is not :rain(_) or roles.is_supervisor((old tx).role))
      and could_say(old db, found, as_saved(old db, sent, standing: earlier), (old tx).now) {
    succeeds
  }

  saved = access.to_correct(db, tx.user_id, tx.role, number)
  if saved.is_struck() {
    fail calls.invalid("This entry has been struck out. Restore it first.")
  }

  report = as_saved(db, change.over(saved.report()), standing: saved.report())
  access.check_may_log(tx.role, report.work)
  if report != saved.report() or not reason.is_blank() {
    amend(edit db, number, Correction {
      by: tx.user_id,
      made_at: tx.now,
      reason,
      report,
      is_struck: false,
    })
  }

  report
}

// Strikes an entry out, or restores it.
export mutation set_struck(
  edit db: State,
  edit tx: Tx,
  seen: Seen<Revision>,
  is_struck: Bool,
  reason: Note = "",
  _press: Press = 0,
) {
  claim if succeeds {
    (old db).entries.row(seen.value.number) is some(earlier)
      and db.entries.row(seen.value.number) is some(amended)
      and amended.standing() == if is_struck { none } else { some(earlier.report()) }
      and if earlier.standing() is none and not is_struck {
        checks.makes_sense(old db, earlier.report(), (old tx).now, standing: none)
      }
  }

  claim if succeeds {
    keeps_reason(db, seen.value.number, reason)
      and db.entries.differs_only_at((old db).entries, seen.value.number)
  }

  // A crew can't undo someone else's strike, and every such strike is recorded as one.
  claim if succeeds and (old db).entries.row(seen.value.number) is some(earlier) {
    (is_struck or may_restore(old tx, earlier))
      and if is_struck and (old tx).user_id != earlier.author_id {
        db.entries.row(seen.value.number) is some(amended) and amended.has_anothers_strike()
      }
  }

  // A fair strike or restoration is accepted.
  claim if (old db).entries.row(seen.value.number) is some(found)
      and found.corrections.size == seen.value.corrections
      and may_correct(old tx, found)
      and (is_struck or may_restore(old tx, found))
      and could_say(
        old db,
        found,
        if is_struck { none } else { some(found.report()) },
        (old tx).now,
      ) {
    succeeds
  }

  number = seen.value.number
  saved = access.to_correct(db, tx.user_id, tx.role, number)
  if not is_struck and access.restoration_refusal(tx.role, saved) is some(refusal) {
    fail calls.forbidden(refusal)
  }

  seen.check_unchanged(Revision { number, corrections: saved.corrections.size })

  // A supervisor's strike is news even if the author got there first, since they can't undo hers.
  overrules = is_struck and tx.user_id != saved.author_id and not saved.is_struck_by_another()
  if is_struck != saved.is_struck() or overrules or not reason.is_blank() {
    amend(edit db, number, Correction {
      by: tx.user_id,
      made_at: tx.now,
      reason,
      report: saved.report(),
      is_struck,
    })
  }
}

// Whether the user has given the entry such a version, which no later one has undone. A strike or a
// restoration has no report.
export query has_my_version(
  user: User,
  db: State,
  number: Int,
  report: Report?,
  is_struck: Bool,
  reason: Note,
) -> Bool {
  for version in reverse lookup.entry(db, number).corrections {
    if version.is_struck != is_struck { return false }
    if report is some(sent) and not repeats(version.report, sent.work, sent.at, sent.note) {
      return false
    }

    if version.by == user.id and version.reason == reason { return true }
  }

  false
}

fn amend(edit db: State, number: Int, correction: Correction) {
  claim if succeeds and not correction.is_struck {
    standing = (old db).entries.row(number)?.standing()
    checks.makes_sense(old db, correction.report, correction.made_at, standing)
  }

  claim if succeeds and (old db).no_tank_is_overdrawn() { db.no_tank_is_overdrawn() }

  spec instead = if correction.is_struck { none } else { some(correction.report) }
  claim if (old db).entries.row(number) is some(found)
      and could_say(old db, found, instead, correction.made_at) {
    succeeds
  }

  var saved = lookup.entry(db, number)
  earlier = copy saved.report()
  if not correction.is_struck {
    standing = if saved.is_struck() { none } else { some(earlier) }
    checks.check_report(db, correction.report, correction.made_at, standing)
  }

  saved.corrections.push(correction)
  db.entries.put(number, saved)
  proof state.a_changed_entry_swaps_its_water(old db, db, number)

  // A correction may move the work from one truck to another, and leave either of them short.
  checks.check_tank(db, number, correction.report)
  checks.check_tank(db, number, earlier)
  proof state.other_tanks_are_untouched(old db, db, number)
}

spec fn is_dead(db: State, tag: Tag, at: Moment) -> Bool {
  db.trees.row(tag) is some(tree) and tree.was_written_off(at)
}

// It skips just the dead trees in its range, unless it corrects neither the range nor the time.
spec fn skips_by_the_rule(db: State, run: Run, at: Moment, standing: Report?) -> Bool {
  if standing?.work is some(:run(was)) and was.tags == run.tags and standing?.at == at {
    return run.skipped == was.skipped
  }

  every tag: Tag {
    run.skipped.has(tag) == (run.tags.first <= tag <= run.tags.last and is_dead(db, tag, at))
  }
}

// A run with no dead tree in its range is saved as it was typed, and draws a share for every tag.
pub proof fn a_living_row_is_watered_whole(db: State, typed: Run, at: Moment) {
  require typed.skipped.is_empty()
  require every tag: Tag {
    if typed.tags.has(tag) { not is_dead(db, tag, at.round_down(1m)) }
  }

  claim if as_saved(db, Report { at, work: :run(typed) }, standing: none) returns saved {
    saved.work == :run(typed)
      and saved.work.liters() == (typed.tags.last - typed.tags.first + 1) * typed.liters_each
  }
}

// What's saved for a report that someone sent. `standing` is the version that it corrects.
fn as_saved(db: State, sent: Report, standing: Report?) -> Report {
  claim result.at == sent.at.round_down(1m) and result.note == sent.note
  claim if sent.work is :run(typed) {
    result.work is :run(saved)
      and saved == Run { ..typed, skipped: saved.skipped }
      and skips_by_the_rule(db, saved, result.at, standing)
  } else {
    result.work == sent.work
  }

  at = to_the_minute(sent.at)
  :run(run) = sent.work else return Report { ..sent, at }
  skipping = run.with_skips(at, standing, tag => db.trees.get(tag)?.was_written_off(at) else false)
  Report { ..sent, at, work: :run(skipping) }
}
