// The changes that the page sends, apart from new entries and passwords. lost_replies.stet says why
// each is sent as it is.
import calls { Edit, Seen }
import form_state
import ../../share/press { Press }
import ../../share/tags { Tag, TagRange }
import ../../share/thirst_rule { ThirstRule }
import ../../share/work { Note, Report }
import ../../src/account { UserName }
import ../../src/log { Revision }
import ../../src/logging
import ../../src/parks { ParkDetails }
import ../../src/people
import ../../src/plan
import ../../src/plantings { Planting }
import ../../src/roles { Role }
import ../../src/rule
import ../../src/sample
import ../../src/stops { Proposal }
import ../../src/trees
import ../../src/trucks { TruckDetails }
import ./lost_replies { Addition, add_once, decide, mail_once, send }

pub fn take_stop(proposal: Proposal) {
  _ = await add_once(:stops([proposal]), press => await Server.stops.add(proposal, press))
}

pub fn save_plan(proposals: List<Proposal>) {
  _ = await add_once(:stops(proposals), press => await Server.plan.save(proposals, press))
}

pub fn correct(number: Int, change: Edit<Report>, reason: Note) {
  // An open form takes on the skips that its first press was saved with.
  typed = form_state.typed(change)
  version = Addition.version(number, Report { ..typed, work: typed.work.as_typed() }, false, reason)
  _ = await add_once(version, press => await Server.logging.correct(number, change, reason, press))
}

pub fn set_struck(form_id: Press, seen: Seen<Revision>, is_struck: Bool, reason: Note) {
  version = Addition.version(seen.value.number, none, is_struck, reason)
  await decide(form_id, seen, checked => {
    _ = await add_once(
      version,
      press => await Server.logging.set_struck(checked, is_struck, reason, press),
    )
  })
}

pub fn add_truck(details: TruckDetails) {
  _ = await add_once(:truck(details), press => await Server.trucks.add(details, press))
}

pub fn update_truck(id: Text, change: Edit<TruckDetails>) {
  _ = await send(press => await Server.trucks.update(id, change, press))
}

// Returns its id, unless someone has just changed it.
pub fn add_park(details: ParkDetails) -> Text? {
  id = await add_once(:park(details), press => await Server.parks.add(details, press))
  if id is none { await lost_replies.find_park(details) } else { id }
}

pub fn update_park(id: Text, change: Edit<ParkDetails>) {
  _ = await send(press => await Server.parks.update(id, change, press))
}

pub fn add_planting(park_id: Text, planting: Planting) {
  _ = await add_once(
    :planting(park_id, planting),
    press => await Server.plantings.add(park_id, planting, press),
  )
}

pub fn update_planting(whole: TagRange, change: Edit<Planting>) {
  _ = await send(press => await Server.plantings.update(whole, change, press))
}

pub fn remove_trees(seen: Seen<Planting>, range: TagRange) {
  await send(press => await Server.plantings.remove(seen, range, press))
}

pub fn set_written_off(tag: Tag, is_written_off: Bool) {
  await send(press => await Server.trees.set_written_off(tag, is_written_off, press))
}

pub fn update_rule(change: Edit<ThirstRule>) {
  _ = await send(press => await Server.rule.update(change, press))
}

pub fn set_time_zone(time_zone: Text) {
  await send(press => await Server.rule.set_time_zone(time_zone, press))
}

pub fn invite(name: UserName, email: Text, role: Role) {
  await mail_once(
    :invitation(name, email, role),
    press => await Server.people.invite(name, email, role, press),
  )
}

pub fn set_role(id: Text, role: Role) {
  await send(press => await Server.people.set_role(id, role, press))
}

pub fn set_disabled(id: Text, is_disabled: Bool) {
  await send(press => await Server.people.set_disabled(id, is_disabled, press))
}

// These three can't be undone, so Stet's answer to an earlier try is still true.
pub fn release_stop(id: Text) { await Server.stops.release(id) }
pub fn withdraw_invitation(id: Text) { await Server.people.withdraw(id) }
pub fn load_sample(time_zone: Text) { await Server.sample.load(time_zone) }
