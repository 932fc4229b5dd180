// What happens when a press gets no answer, and the person presses again. The change must never be
// made twice, and the page must never say that it's saved when it isn't.
//
// Stet does the first part. It retries a call, and reports `:uncertain` if it can't learn what
// became of it. For the next day, it takes a call with the same arguments for a repeat, and gives
// it the first one's answer without running it. But that change may have been undone or have ended
// since. So each call carries a random number, a Press, and this file decides what's a repeat.
//
// | A change that       | Goes by        | And when it's pressed again                            |
// | sets a value        | `send`         | It's sent afresh, which does no harm                   |
// | adds something      | `add_once`     | It's sent afresh, unless what it added still stands    |
// | invites someone     | `mail_once`    | If they're invited, the server knows it by its Press   |
// | logs a new entry    | `log_once`     | The server knows it by its form's Press                |
// | can't be undone     | Stet alone     | The first answer is still true                         |
//
// New entries differ because two that say the same may both be true, as two fills of 2,000 L are.
// So how things stand can't tell a repeat from new work, and only the form can: each has one Press
// for as long as it's open, and saves at most one entry.
//
// A strike or a restoration adds a version, and also goes by `decide`, so that the person isn't
// asked twice to check it. The server's half is src/lost_replies.stet. What's remembered here is
// lost when the tab is reloaded.
import calls { CallError, Seen }
import ../../share/press { Press }
import ../../share/work { Note, Report, Work }
import ../../share/work_time { WorkTime }
import ../../src/account { UserName }
import ../../src/log { Revision }
import ../../src/logging
import ../../src/parks { ParkDetails }
import ../../src/people
import ../../src/plantings { Planting }
import ../../src/roles { Role }
import ../../src/stops { Proposal }
import ../../src/trucks { TruckDetails }

pub fn new_press() -> Press { Random.below(1 << 53) }

// ## Changes that set a value

pub fn send<T>(call: fn(Press) -> T fails CallError) -> T { await send_as(new_press(), call) }

fn send_as<T>(press: Press, call: fn(Press) -> T fails CallError) -> T {
  await call(press) catch error {
    // Stet's own words say that the earlier try was saved, and don't ask for another press.
    if is_held_back(error) {
      fail calls.invalid(
        "An earlier try got no answer, so this one wasn't sent. Please check, and press again if you still need to."
      )
    }

    fail error
  }
}

// After a form or a button gets no answer, Stet holds its next press back, unless that's the same
// call. It gives this refusal no code, so we know it by what it lacks: the server's refusals have a
// status, and the one for someone else's change has a code. The tests in src/lost_replies/ fail if
// that changes.
fn is_held_back(error: CallError) -> Bool {
  error.kind is :invalid and error.status is none and error.code is none
}

// ## Changes that add something

// Sent a second time, one of these would be added twice or be refused.
pub type Addition =
  | stops(List<Proposal>)
  | version(number: Int, report: Report?, is_struck: Bool, reason: Note)
  | truck(TruckDetails)
  | park(ParkDetails)
  | planting(park_id: Text, planting: Planting)
  | invitation(name: UserName, email: Text, role: Role)

// Those that this tab has sent, and that may have been saved, with the press that sent each.
var unanswered = Map<Addition, Press>()

type EarlierTry = none_unanswered | does_not_stand | stands(Press)

// Returns the call's result, or none if an earlier try has left nothing to send.
pub fn add_once<T>(addition: Addition, call: fn(Press) -> T fails CallError) -> T? {
  earlier = await earlier_try(addition)
  if earlier is :stands(_) {
    forget(addition)
    return none
  }

  await send_remembered(addition, earlier, new_press(), call)
}

// An invitation looks the same once it's been mailed again, so looking can't tell whether the
// earlier try arrived. This sends that try's Press again, and the server mails once for each.
pub fn mail_once(invitation: Addition, call: fn(Press) fails CallError) {
  earlier = await earlier_try(invitation)
  press = if earlier is :stands(first) { first } else { new_press() }
  await send_remembered(invitation, earlier, press, call)
}

fn earlier_try(addition: Addition) -> EarlierTry {
  press = copy @unanswered.get(addition) else return :none_unanswered
  if await stands(addition) { :stands(press) } else { :does_not_stand }
}

// This asks the server, since the screen may be out of date.
fn stands(addition: Addition) -> Bool {
  match addition {
    :stops(proposals) => await Server.stops.are_mine(proposals)
    :version(number, report, is_struck, reason) =>
      await Server.logging.has_my_version(number, report, is_struck, reason)
    :truck(details) => (await Server.trucks.list()).any(it => it.details == details)
    :park(details) => (await find_park(details)) is not none
    :planting(park_id, added) => (await Server.plantings.list(park_id)).any(it => {
      it.stock == added.stock and it.tags.has(added.tags.first) and it.tags.has(added.tags.last)
    })
    :invitation(name, email, role) => await Server.people.is_my_invitee(name, email, role)
  }
}

pub fn find_park(details: ParkDetails) -> Text? {
  (await Server.parks.list()).first_where(it => it.details == details)?.id
}

fn send_remembered<T>(
  addition: Addition,
  earlier: EarlierTry,
  press: Press,
  call: fn(Press) -> T fails CallError,
) -> T {
  @unanswered[addition] = press
  answer = await send_as(press, call) catch error {
    // A refusal settles this try, but not an earlier one.
    if earlier is :none_unanswered and error.kind is not :uncertain | :failed { forget(addition) }
    fail error
  }

  forget(addition)
  answer
}

fn forget(addition: Addition) { _ = @unanswered.swap_remove(addition) }

// ## Strikes and restorations

// For each form that got no answer, the revision that the person last checked, by the form's Press.
var last_checked = Map<Press, Revision>()

// After a lost reply, Stet asks the person to check and press again, and `seen` would ask once more
// if the entry had changed. So from then on, this sends the revision that they last checked.
pub fn decide(form_id: Press, seen: Seen<Revision>, call: fn(Seen<Revision>) fails CallError) {
  // allow(unchecked-edit): that revision doesn't follow a refresh.
  checked = if @last_checked.get(form_id) is some(revision) { Seen.of(revision) } else { seen }
  await call(checked) catch error {
    if error.kind is :uncertain { @last_checked[form_id] = checked.value }
    if error.kind is :invalid and @last_checked.has(form_id) { @last_checked[form_id] = seen.value }
    fail error
  }
}

// ## New entries

// The forms that got no answer, and so may have saved their entry.
var unanswered_forms = Set<Press>()

// Returns the entry's number. If the work has to wait for another press, this calls `on_held_up`,
// so that the form can keep the time of this one.
pub fn log_once(form_id: Press, done: Work, when: WorkTime, note: Note, on_held_up: fn()) -> Int {
  (typed_at, held_since) = when.for_call()
  await Server.logging.add(done, typed_at, note, form_id, held_since) catch error {
    // Stet may have held this press back. The server can say what became of the form.
    if error.kind is :invalid and @unanswered_forms.has(form_id) {
      return (await Server.logging.saved_as(done, typed_at, note, form_id)) else fail error
    }

    if error.kind is :uncertain { _ = @unanswered_forms.add(form_id) }
    if error.kind is :unreachable | :uncertain | :signed_out | :failed { on_held_up() }
    fail error
  }
}
