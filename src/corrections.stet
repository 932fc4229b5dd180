// Correcting an entry, striking it out and restoring it. Each adds a version to its history. This
// is a part of logging.stet, so the page calls these as `Server.logging`.
part of logging

export mutation correct(
  edit db: State,
  edit tx: Tx,
  number: Int,
  change: Edit<Report>,
  reason: Note = "",
  _press: Press = 0,
) -> Report {
  claim if succeeds {
    db.entries.row(number) is some(amended) and amended.standing() == result
  }

  claim if succeeds and (old db).entries.row(number)?.standing() is some(earlier) {
    sent = change.over(earlier)
    result == as_saved(old db, sent, standing: earlier)
      and (result == earlier or checks.makes_sense(old db, result, (old tx).now, standing: earlier))
  }

  claim if succeeds {
    keeps_reason(db, number, reason) and db.entries.differs_only_at((old db).entries, number)
  }

  // A fair correction is accepted.
  claim if (old db).entries.row(number) is some(found)
      and found.standing() is some(earlier)
      and change.over(earlier) returns sent
      and may_correct(old tx, found)
      and (sent.work is not :rain(_) or roles.is_supervisor((old tx).role))
      and could_say(old db, found, as_saved(old db, sent, standing: earlier), (old tx).now) {
    succeeds
  }

  saved = access.to_correct(db, tx.user_id, tx.role, number)
  if saved.is_struck() {
    fail calls.invalid("This entry has been struck out. Restore it first.")
  }

  report = as_saved(db, change.over(saved.report()), standing: saved.report())
  access.check_may_log(tx.role, report.work)
  if report != saved.report() or not reason.is_blank() {
    amend(edit db, number, Correction {
      by: tx.user_id,
      made_at: tx.now,
      reason,
      report,
      is_struck: false,
    })
  }

  report
}

// Strikes an entry out, or restores it.
export mutation set_struck(
  edit db: State,
  edit tx: Tx,
  seen: Seen<Revision>,
  is_struck: Bool,
  reason: Note = "",
  _press: Press = 0,
) {
  claim if succeeds {
    (old db).entries.row(seen.value.number) is some(earlier)
      and db.entries.row(seen.value.number) is some(amended)
      and amended.standing() == if is_struck { none } else { some(earlier.report()) }
      and if earlier.standing() is none and not is_struck {
        checks.makes_sense(old db, earlier.report(), (old tx).now, standing: none)
      }
  }

  claim if succeeds {
    keeps_reason(db, seen.value.number, reason)
      and db.entries.differs_only_at((old db).entries, seen.value.number)
  }

  // A crew can't undo someone else's strike, and every such strike is recorded as one.
  claim if succeeds and (old db).entries.row(seen.value.number) is some(earlier) {
    (is_struck or may_restore(old tx, earlier))
      and if is_struck and (old tx).user_id != earlier.author_id {
        db.entries.row(seen.value.number) is some(amended) and amended.has_anothers_strike()
      }
  }

  // A fair strike or restoration is accepted.
  claim if (old db).entries.row(seen.value.number) is some(found)
      and found.corrections.size == seen.value.corrections
      and may_correct(old tx, found)
      and (is_struck or may_restore(old tx, found))
      and could_say(
        old db,
        found,
        if is_struck { none } else { some(found.report()) },
        (old tx).now,
      ) {
    succeeds
  }

  number = seen.value.number
  saved = access.to_correct(db, tx.user_id, tx.role, number)
  if not is_struck and access.restoration_refusal(tx.role, saved) is some(refusal) {
    fail calls.forbidden(refusal)
  }

  seen.check_unchanged(Revision { number, corrections: saved.corrections.size })

  // A supervisor's strike is news even if the author got there first, since they can't undo hers.
  overrules = is_struck and tx.user_id != saved.author_id and not saved.is_struck_by_another()
  if is_struck != saved.is_struck() or overrules or not reason.is_blank() {
    amend(edit db, number, Correction {
      by: tx.user_id,
      made_at: tx.now,
      reason,
      report: saved.report(),
      is_struck,
    })
  }
}

// The page asks this after a lost reply.
export query has_my_version(
  user: User,
  db: State,
  number: Int,
  report: Report?,
  is_struck: Bool,
  reason: Note,
) -> Bool {
  lost_replies.version_stands(db, user.id, number, report, is_struck, reason)
}

fn amend(edit db: State, number: Int, correction: Correction) {
  claim if succeeds and not correction.is_struck {
    standing = (old db).entries.row(number)?.standing()
    checks.makes_sense(old db, correction.report, correction.made_at, standing)
  }

  claim if succeeds and (old db).no_tank_is_overdrawn() { db.no_tank_is_overdrawn() }

  spec instead = if correction.is_struck { none } else { some(correction.report) }
  claim if (old db).entries.row(number) is some(found)
      and could_say(old db, found, instead, correction.made_at) {
    succeeds
  }

  var saved = lookup.entry(db, number)
  earlier = copy saved.report()
  if not correction.is_struck {
    standing = if saved.is_struck() { none } else { some(earlier) }
    checks.check_report(db, correction.report, correction.made_at, standing)
  }

  saved.corrections.push(correction)
  db.entries.put(number, saved)
  proof state.a_changed_entry_swaps_its_water(old db, db, number)

  // A correction may move the work from one truck to another, and leave either of them short.
  checks.check_tank(db, number, correction.report)
  checks.check_tank(db, number, earlier)
  proof state.other_tanks_are_untouched(old db, db, number)
}

// ## What the claims go by

// Whatever someone gave as their reason is there to be read, on the entry's latest version.
spec fn keeps_reason(db: State, number: Int, reason: Note) -> Bool {
  reason.is_blank() or db.entries.row(number)?.corrections.last()?.reason == reason
}

spec fn may_correct(tx: Tx, saved: Entry) -> Bool {
  roles.is_supervisor(tx.role)
    or (saved.author_id == tx.user_id
      and saved.report().work is not :rain(_)
      and saved.corrections.size < 50)
}

spec fn may_restore(tx: Tx, saved: Entry) -> Bool {
  roles.is_supervisor(tx.role) or not saved.has_anothers_strike()
}

// Whether `saved` could say `instead`, or be struck out if that's none, and leave no tank short.
spec fn could_say(db: State, saved: Entry, instead: Report?, now: Moment) -> Bool {
  (if instead is some(report) { checks.makes_sense(db, report, now, saved.standing()) })
    and every id: Text, moment: Moment {
      db.aboard_at(id, moment)
          - saved.net_liters(id, moment)
          + net_liters_if(saved, instead, id, moment)
        >= 0
    }
}

spec fn net_liters_if(saved: Entry, instead: Report?, truck_id: Str, moment: Moment) -> Int {
  original = instead else return 0
  Entry { author_id: saved.author_id, logged_at: saved.logged_at, original }.net_liters(
    truck_id, moment,
  )
}
