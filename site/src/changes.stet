// The changes that the page sends, apart from new entries and passwords. Each press is judged by
// how things stand now, unless it repeats one that got no answer and whose change still stands.
import calls { CallError, Edit, Seen }
import form_state
import ../../share/press { Press }
import ../../share/tags { Tag, TagRange }
import ../../share/thirst_rule { ThirstRule }
import ../../share/work { Note, Report }
import ../../src/account { UserName }
import ../../src/log { Revision }
import ../../src/logging
import ../../src/parks { ParkDetails }
import ../../src/people
import ../../src/plan
import ../../src/plantings { Planting }
import ../../src/roles { Role }
import ../../src/rule
import ../../src/sample
import ../../src/stops { Proposal }
import ../../src/trees
import ../../src/trucks { TruckDetails }

// The changes that add something. Sent a second time, they'd add it twice or be refused.
type Addition =
  | stops(List<Proposal>)
  | version(number: Int, report: Report?, is_struck: Bool, reason: Note)
  | truck(TruckDetails)
  | park(ParkDetails)
  | planting(park_id: Text, planting: Planting)
  | invitation(name: UserName, email: Text, role: Role)

// Those that this tab has sent, and that may have been saved, with the press that sent each.
var unanswered = Map<Addition, Press>()

fn new_press() -> Press { Random.below(1 << 53) }

fn send<T>(press: Press, call: fn(Press) -> T fails CallError) -> T {
  await call(press) catch error {
    // Stet holds back the next press of a form or a button that got no answer. Its own words say
    // that the earlier try was saved, and don't ask for another.
    if error.kind is :invalid and error.status is none and error.code is none {
      fail calls.invalid(
        "An earlier try got no answer, so this one wasn't sent. Please check, and press again if you still need to."
      )
    }

    fail error
  }
}

// Returns the call's result, or none if an earlier press has left nothing to send.
fn add_once<T>(addition: Addition, call: fn(Press) -> T fails CallError) -> T? {
  earlier = copy @unanswered.get(addition)
  var press = new_press()
  if earlier is some(first_press) and await stands(addition) {
    if addition is not :invitation(_, _, _) {
      _ = @unanswered.swap_remove(addition)
      return none
    }

    // An invitation looks the same once it's been sent again, so only its press can tell whether it
    // was.
    press = first_press
  }

  @unanswered[addition] = press
  answer = await send(press, call) catch error {
    if earlier is none and error.kind is not :uncertain | :failed {
      _ = @unanswered.swap_remove(addition)
    }

    fail error
  }

  _ = @unanswered.swap_remove(addition)
  answer
}

// This asks the server, since the screen may be out of date.
fn stands(addition: Addition) -> Bool {
  match addition {
    :stops(proposals) => await Server.stops.are_mine(proposals)
    :version(number, report, is_struck, reason) =>
      await Server.logging.has_my_version(number, report, is_struck, reason)
    :truck(details) => (await Server.trucks.list()).any(it => it.details == details)
    :park(details) => (await find_park(details)) is not none
    :planting(park_id, added) => (await Server.plantings.list(park_id)).any(it => {
      it.stock == added.stock and it.tags.has(added.tags.first) and it.tags.has(added.tags.last)
    })
    :invitation(name, email, role) => await Server.people.is_my_invitee(name, email, role)
  }
}

fn find_park(details: ParkDetails) -> Text? {
  (await Server.parks.list()).first_where(it => it.details == details)?.id
}

pub fn take_stop(proposal: Proposal) {
  _ = await add_once(:stops([proposal]), press => await Server.stops.add(proposal, press))
}

pub fn save_plan(proposals: List<Proposal>) {
  _ = await add_once(:stops(proposals), press => await Server.plan.save(proposals, press))
}

pub fn correct(number: Int, change: Edit<Report>, reason: Note) {
  // An open form takes on the skips that its first press was saved with.
  typed = form_state.typed(change)
  version = Addition.version(number, Report { ..typed, work: typed.work.as_typed() }, false, reason)
  _ = await add_once(version, press => await Server.logging.correct(number, change, reason, press))
}

pub fn set_struck(seen: Seen<Revision>, is_struck: Bool, reason: Note) {
  version = Addition.version(seen.value.number, none, is_struck, reason)
  _ = await add_once(
    version,
    press => await Server.logging.set_struck(seen, is_struck, reason, press),
  )
}

pub fn add_truck(details: TruckDetails) {
  _ = await add_once(:truck(details), press => await Server.trucks.add(details, press))
}

pub fn update_truck(id: Text, change: Edit<TruckDetails>) {
  _ = await send(new_press(), press => await Server.trucks.update(id, change, press))
}

// Returns its id, unless someone has just changed it.
pub fn add_park(details: ParkDetails) -> Text? {
  id = await add_once(:park(details), press => await Server.parks.add(details, press))
  if id is none { await find_park(details) } else { id }
}

pub fn update_park(id: Text, change: Edit<ParkDetails>) {
  _ = await send(new_press(), press => await Server.parks.update(id, change, press))
}

pub fn add_planting(park_id: Text, planting: Planting) {
  _ = await add_once(
    :planting(park_id, planting),
    press => await Server.plantings.add(park_id, planting, press),
  )
}

pub fn update_planting(whole: TagRange, change: Edit<Planting>) {
  _ = await send(new_press(), press => await Server.plantings.update(whole, change, press))
}

pub fn remove_trees(seen: Seen<Planting>, range: TagRange) {
  await send(new_press(), press => await Server.plantings.remove(seen, range, press))
}

pub fn set_written_off(tag: Tag, is_written_off: Bool) {
  await send(new_press(), press => await Server.trees.set_written_off(tag, is_written_off, press))
}

pub fn update_rule(change: Edit<ThirstRule>) {
  _ = await send(new_press(), press => await Server.rule.update(change, press))
}

pub fn set_time_zone(time_zone: Text) {
  await send(new_press(), press => await Server.rule.set_time_zone(time_zone, press))
}

pub fn invite(name: UserName, email: Text, role: Role) {
  _ = await add_once(
    :invitation(name, email, role),
    press => await Server.people.invite(name, email, role, press),
  )
}

pub fn set_role(id: Text, role: Role) {
  await send(new_press(), press => await Server.people.set_role(id, role, press))
}

pub fn set_disabled(id: Text, is_disabled: Bool) {
  await send(new_press(), press => await Server.people.set_disabled(id, is_disabled, press))
}

// These three can't be undone, so Stet's answer to an earlier try is still true.
pub fn release_stop(id: Text) { await Server.stops.release(id) }
pub fn withdraw_invitation(id: Text) { await Server.people.withdraw(id) }
pub fn load_sample(time_zone: Text) { await Server.sample.load(time_zone) }
