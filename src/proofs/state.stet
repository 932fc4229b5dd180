// The lemmas that tie a tank to the log.
part of state

// A truck's own entries move as much of its water as the whole log does.
proof fn movements_add_up(rows: [(Int, Entry)], truck_id: Str) {
  spec log = rows.map(row => row.1)
  spec moved = rows
    .filter(row => row.1.report().work.truck_id() == truck_id)
    .filter_map(row => row.1.movement())
  claim every moment: Moment {
    tank.aboard_at(moved, moment) == log.sum(it => it.net_liters(truck_id, moment))
  }

  claim every flow: tank.Flow {
    tank.total(moved, flow) == log.sum(it => it.liters(truck_id, flow))
  }

  if rows.size > 0 { movements_add_up(rows[..rows.size - 1], truck_id) }
}

// Whether the truck that an entry names is covered, if there's an entry and it names one.
pub spec fn State.covers(self, row: Entry?) -> Bool {
  if row is some(saved) and saved.report().work.truck_id() is some(id) { @is_covered(id) }
}

// Whether every entry has its truck, and every run that counts has its trees.
pub spec fn State.names_nothing_missing(self) -> Bool {
  opaque

  @runs_have_their_trees() and every number: Int {
    if @entries.row(number) is some(saved) and saved.report().work.truck_id() is some(id) {
      @trucks.row(id) is not none
    }
  }
}

// A change to one entry can only overdraw the truck that it used to name, or the one that it does
// now.
pub proof fn other_tanks_are_untouched(before: State, after: State, number: Int) {
  require after.entries.differs_only_at(before.entries, number)
  require after.covers(before.entries.row(number)) and after.covers(after.entries.row(number))
  claim if before.no_tank_is_overdrawn() { after.no_tank_is_overdrawn() }

  prove every id: Text {
    if before.is_covered(id) { after.is_covered(id) }
  } by {
    if not is_about(before.entries.row(number), id)
        and not is_about(after.entries.row(number), id) {
      same_entries_same_tank(before, after, id)
    }
  }
}

spec fn is_about(row: Entry?, truck_id: Str) -> Bool {
  row is some(saved) and saved.report().work.truck_id() == truck_id
}

proof fn same_entries_same_tank(before: State, after: State, truck_id: Str) {
  require every number: Int {
    if is_about(before.entries.row(number), truck_id)
        or is_about(after.entries.row(number), truck_id) {
      before.entries.row(number) == after.entries.row(number)
    }
  }

  claim every moment: Moment {
    before.aboard_at(truck_id, moment) == after.aboard_at(truck_id, moment)
  }

  same_members_sorted(
    before.entries.entries().filter(row => row.1.report().work.truck_id() == truck_id),
    after.entries.entries().filter(row => row.1.report().work.truck_id() == truck_id),
    (a, b) => a.0 < b.0,
  )
  movements_add_up(before.entries.entries(), truck_id)
  movements_add_up(after.entries.entries(), truck_id)
}

pub proof fn a_new_entry_adds_its_water(before: State, after: State, number: Int, added: Entry) {
  require after.entries.differs_only_at(before.entries, number)
  require before.entries.row(number) is none and after.entries.row(number) == added
  claim every id: Text, moment: Moment {
    after.aboard_at(id, moment) == before.aboard_at(id, moment) + added.net_liters(id, moment)
  }

  spec rows = after.entries.entries()
  same_members_sorted(
    rows.filter(row => row.0 != number),
    before.entries.entries(),
    (a, b) => a.0 < b.0,
  )
  same_members_sorted(rows.filter(row => row.0 == number), [(number, added)], (a, b) => a.0 < b.0)
  prove every id: Text, moment: Moment {
    after.aboard_at(id, moment) == before.aboard_at(id, moment) + added.net_liters(id, moment)
  } by {
    one_row_and_the_rest(rows, number, it => it.net_liters(id, moment))
  }
}

pub proof fn a_changed_entry_swaps_its_water(before: State, after: State, number: Int) {
  require after.entries.differs_only_at(before.entries, number)
  claim if before.entries.row(number) is some(was) and after.entries.row(number) is some(now) {
    every id: Text, moment: Moment {
      after.aboard_at(id, moment) - now.net_liters(id, moment)
        == before.aboard_at(id, moment) - was.net_liters(id, moment)
    }
  }

  spec earlier = before.entries.entries()
  spec later = after.entries.entries()
  if before.entries.row(number) is some(was) and after.entries.row(number) is some(now) {
    same_members_sorted(
      earlier.filter(row => row.0 != number),
      later.filter(row => row.0 != number),
      (a, b) => a.0 < b.0,
    )
    same_members_sorted(
      earlier.filter(row => row.0 == number),
      [(number, was)],
      (a, b) => a.0 < b.0,
    )
    same_members_sorted(later.filter(row => row.0 == number), [(number, now)], (a, b) => a.0 < b.0)
    prove every id: Text, moment: Moment {
      after.aboard_at(id, moment) - now.net_liters(id, moment)
        == before.aboard_at(id, moment) - was.net_liters(id, moment)
    } by {
      one_row_and_the_rest(earlier, number, it => it.net_liters(id, moment))
      one_row_and_the_rest(later, number, it => it.net_liters(id, moment))
    }
  }
}

proof fn one_row_and_the_rest(rows: [(Int, Entry)], number: Int, amount: fn(Entry) -> Int) {
  claim rows.map(row => row.1).sum(amount)
    == rows.filter(row => row.0 != number).map(row => row.1).sum(amount)
      + rows.filter(row => row.0 == number).map(row => row.1).sum(amount)

  if rows.size > 0 { one_row_and_the_rest(rows[..rows.size - 1], number, amount) }
}
