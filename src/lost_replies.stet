// What became of a press that got no answer. site/src/lost_replies.stet has the whole scheme, and
// these are the server's answers to it. Each is exported beside the mutation that it's about.
import calls
import server/members { Member }
import ../share/press { Press }
import ../share/work { Note, Report, Work }
import ../share/work_time { to_the_minute }
import ./account_mail
import ./lookup
import ./roles { Role }
import ./state { State }
import ./stops { Proposal }

// ## Known by a number that the page sent

// The entry that a form has saved, if any. This fails if the form has been changed since.
pub fn entry_saved_by(db: State, form: (Text, Press), done: Work, at: Moment?, note: Note) -> Int? {
  number = try db.forms.get(form)
  if not repeats(lookup.entry(db, number).original, done, at, note) {
    fail calls.invalid(
      "This was already saved as entry {number}, before you changed it. Correct that entry instead."
    )
  }

  number
}

// Whether a form still says what it saved.
pub fn repeats(saved: Report, done: Work, typed_at: Moment?, note: Note) -> Bool {
  done.as_typed() == saved.work.as_typed()
    and note == saved.note
    and to_the_minute(typed_at else saved.at) == saved.at
}

// Whether this press has mailed a link that hasn't expired. Stet forgets a call after a day, and a
// second mail would end the link in the first.
pub fn was_mailed_by(db: State, invitee_id: Str, press: Press?, now: Moment) -> Bool {
  last = db.sendings.get(invitee_id) else return false
  last.press == press and now < last.at + account_mail.invitation_lifetime
}

// ## Known by how things stand

// Whether the user has given the entry such a version, which no later one has undone. A strike or a
// restoration has no report.
pub fn version_stands(
  db: State,
  user_id: Str,
  number: Int,
  report: Report?,
  is_struck: Bool,
  reason: Note,
) -> Bool {
  for version in reverse lookup.entry(db, number).corrections {
    if version.is_struck != is_struck { return false }
    if report is some(sent) and not repeats(version.report, sent.work, sent.at, sent.note) {
      return false
    }

    if version.by == user_id and version.reason == reason { return true }
  }

  false
}

// Whether each proposal's trees are in a stop that the user added for its truck.
pub fn stops_stand(db: State, user_id: Str, now: Moment, proposals: [Proposal]) -> Bool {
  proposals.all(proposal => proposal.tags.all(tag => {
    db.stop_of(tag, now) is some(stop)
      and stop.truck_id == proposal.truck_id
      and stop.added_by == user_id
  }))
}

// Whether this person is as the supervisor invited them, whether or not they've accepted.
pub fn invitation_stands(
  db: State,
  sender_id: Str,
  invitee: Member,
  name: Str,
  role: Role,
) -> Bool {
  db.inviters.get(invitee.id) == sender_id
    and db.names.get(invitee.id) == name
    and invitee.role == role.rank()
    and not invitee.disabled
}
