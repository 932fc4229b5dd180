// The water trucks.
import calls { Edit }
import fields
import unicode
import server/backend { Staff, Tx, User }
import ../share/press { Press }
import ../share/units { Liters, Name }
import ./access
import ./lookup
import ./state { State, Truck }
import ./tank { Balance }

pub data TruckDetails { name: Name, capacity: Liters }
pub data ListedTruck { key id: Text, details: TruckDetails, balance: Balance }

pub TruckDetails is fields.Fields
pub ListedTruck is fields.Fields

fn details_of(truck: Truck) -> TruckDetails {
  TruckDetails { name: truck.name, capacity: truck.capacity }
}

export query list(_user: User, db: State) -> List<ListedTruck> {
  claim succeeds and result.map(truck => truck.id) == db.trucks.entries().map(row => row.0)
  claim succeeds and every truck in result {
    truck.balance.loaded == db.total(truck.id, :loaded)
      and truck.balance.poured == db.total(truck.id, :poured)
      and truck.balance.dumped == db.total(truck.id, :dumped)
      and truck.balance.aboard == db.aboard(truck.id)
  }

  db.trucks.all()
    .to_list()
    .map(((id, truck)) => ListedTruck { id, details: details_of(truck), balance: db.balance(id) })
}

export mutation add(
  _: Staff,
  edit db: State,
  edit tx: Tx,
  details: TruckDetails,
  _press: Press = 0,
) -> Text {
  id = tx.new_id()
  save(edit db, id, details)
  id
}

export mutation update(
  _: Staff,
  edit db: State,
  id: Text,
  change: Edit<TruckDetails>,
  _press: Press = 0,
) -> TruckDetails {
  details = change.over(details_of(lookup.truck(db, id)))
  save(edit db, id, details)
  details
}

fn save(edit db: State, id: Str, details: TruckDetails) {
  for row in db.trucks.all() {
    if row.key() != id and unicode.name_key(row.value().name) == unicode.name_key(details.name) {
      fail calls.invalid("Another truck has that name.", field: "name")
    }
  }

  db.trucks.put(id, Truck { name: details.name, capacity: details.capacity })
}
