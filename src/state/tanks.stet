// What the log says is in each truck's tank. The spec functions say it, and the rest work it out.
part of state

// Every entry, in the order in which they were logged.
pub spec fn State.log(self) -> [Entry] { @entries.entries().map(row => row.1) }

// All that the log says a truck has loaded, poured or dumped.
pub spec fn State.total(self, truck_id: Str, flow: tank.Flow) -> Int {
  @log().sum(it => it.liters(truck_id, flow))
}

pub spec fn State.aboard(self, truck_id: Str) -> Int {
  @total(truck_id, :loaded) - @total(truck_id, :poured) - @total(truck_id, :dumped)
}

// What the log says was aboard a truck, once everything up to `moment` had happened.
pub spec fn State.aboard_at(self, truck_id: Str, moment: Moment) -> Int {
  @log().sum(it => it.net_liters(truck_id, moment))
}

pub spec fn State.is_covered(self, truck_id: Str) -> Bool {
  every moment: Moment { @aboard_at(truck_id, moment) >= 0 }
}

pub spec fn State.no_tank_is_overdrawn(self) -> Bool {
  every truck_id: Text { @is_covered(truck_id) }
}

pub fn State.overdraft(self, truck_id: Str) -> tank.Overdraft? {
  claim (result is none) == @is_covered(truck_id)
  claim if result is some(short) { @aboard_at(truck_id, short.at) == -short.liters }

  tank.overdraft(@movements(truck_id))
}

pub fn State.balance(self, truck_id: Str) -> tank.Balance {
  claim result.loaded == @total(truck_id, :loaded)
  claim result.poured == @total(truck_id, :poured)
  claim result.dumped == @total(truck_id, :dumped)
  claim result.loaded == result.poured + result.dumped + result.aboard

  tank.balance(@movements(truck_id))
}

fn State.movements(self, truck_id: Str) -> List<tank.Movement> {
  claim every moment: Moment {
    tank.aboard_at(result, moment) == @aboard_at(truck_id, moment)
  }

  claim every flow: tank.Flow { tank.total(result, flow) == @total(truck_id, flow) }

  proof movements_add_up(@entries.entries(), truck_id)
  @entries_of(truck_id).filter_map(row => row.1.movement())
}

// The entries that name a truck, with their numbers.
pub fn State.entries_of(self, truck_id: Str) -> List<(Int, Entry)> {
  spec wanted = @entries.entries().filter(row => row.1.report().work.truck_id() == truck_id)
  claim identical(result, wanted)

  rows = @entries.all_with_key(it => it.truck, truck_id).to_list()
  proof same_members_sorted(rows, wanted, (a, b) => a.0 < b.0)
  rows
}
