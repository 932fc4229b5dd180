// Who may do what. Everyone who is signed in may read every row, and an export that's only for
// supervisors takes `Staff`.
import calls
import ../share/work { Work }
import ./entry { Entry, crew_correction_limit }
import ./lookup
import ./roles
import ./state { State, Stop }

pub fn check_may_log(rank: Int, done: Work) {
  if done is :rain(_) and not roles.is_supervisor(rank) {
    fail calls.forbidden("Only a supervisor logs rain.")
  }
}

// Returns why someone may not correct an entry, or none if they may. The page is told too, so that
// it offers only what the server would allow.
pub fn correction_refusal(user_id: Str, rank: Int, saved: Entry) -> Str? {
  claim if roles.is_supervisor(rank) { result is none }
  claim if not roles.is_supervisor(rank) and saved.author_id != user_id { result is not none }

  correction_rules(
    roles.with_rank(rank),
    is_author: saved.author_id == user_id,
    is_rain: saved.report().work is :rain(_),
    is_long: saved.corrections.size >= crew_correction_limit,
  )
}

table correction_rules(role: roles.Role, is_author: Bool, is_rain: Bool, is_long: Bool) -> Str? {
  :supervisor | _     | _     | _     => none
  :crew       | false | _     | _     => "Only whoever logged an entry, or a supervisor, can correct it."
  :crew       | true  | true  | _     => "Only a supervisor corrects rain."
  :crew       | true  | false | true  => "This entry has been corrected so often that only a supervisor can change it."
  :crew       | true  | false | false => none
}

// Returns why someone who may correct an entry may not restore it, or none if they may.
pub fn restoration_refusal(rank: Int, saved: Entry) -> Str? {
  if roles.is_supervisor(rank) or not saved.is_struck_by_another() { return none }
  "A supervisor struck this entry out, so only a supervisor can restore it."
}

pub fn to_correct(db: State, user_id: Str, rank: Int, number: Int) -> Entry {
  saved = lookup.entry(db, number)
  if correction_refusal(user_id, rank, saved) is some(reason) { fail calls.forbidden(reason) }
  saved
}

pub fn may_release(user_id: Str, rank: Int, stop: Stop) -> Bool {
  roles.is_supervisor(rank) or stop.added_by == user_id
}

pub fn check_may_release(db: State, user_id: Str, rank: Int, stop_id: Str) {
  stop = db.stops.get(stop_id) else fail calls.not_found("That stop has already ended.")
  if not may_release(user_id, rank, stop) {
    fail calls.forbidden("Only whoever added a stop, or a supervisor, can release it.")
  }
}
