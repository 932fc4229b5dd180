// The rules about the water in the trucks' tanks.
part of state

fn water_rules(before: State, after: State, edit tx: saved_state.Tx) {
  entries_fit = after.entries_fit_their_tanks_since(before)
  kept_sizes = tx.keeps_rule("no entry moves more water than its tank holds", entries_fit)
  proved require kept_sizes

  kept_covered = tx.keeps_rule("no tank is ever overdrawn", after.tanks_hold_out_since(before))
  proved require kept_covered
}

pub proof fn a_new_log_is_not_overdrawn() { claim State {}.no_tank_is_overdrawn() }

pub fn State.entries_fit_their_tanks_since(self, before: State) -> Bool {
  @entries.all_changes(before.entries, (_, was, now) => @fits_its_tank(was, now))
}

// An entry that's already in the log may go on saying what it did, since a tank can be made
// smaller.
fn State.fits_its_tank(self, was: Entry?, now: Entry?) -> Bool {
  saved = now else return true
  truck_id = saved.report().work.truck_id() else return true
  liters = saved.movement()?.liters else return true
  if @trucks.get(truck_id) is some(truck) and liters <= truck.capacity { return true }
  earlier = was else return false
  not earlier.is_struck() and saved.report().stays_within(earlier.report())
}

pub fn State.tanks_hold_out_since(self, before: State) -> Bool {
  @entries.all_changes(
    before.entries,
    (_, was, now) => @tank_holds_out(was) and @tank_holds_out(now),
  )
}

// Whether the truck that an entry names has had enough water all along.
fn State.tank_holds_out(self, row: Entry?) -> Bool {
  saved = row else return true
  truck_id = saved.report().work.truck_id() else return true
  @overdraft(truck_id) is none
}
