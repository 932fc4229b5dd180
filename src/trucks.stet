// The water trucks.
import calls { Edit }
import fields
import unicode
import server/backend { Staff, Tx, User }
import ../share/units { Liters, Name }
import ./access
import ./state { State, Truck }
import ./tank { Balance }

pub data TruckDetails { name: Name, capacity: Liters }
pub data ListedTruck { key id: Text, details: TruckDetails, balance: Balance }

pub TruckDetails is fields.Fields
pub ListedTruck is fields.Fields

fn details_of(truck: Truck) -> TruckDetails {
  TruckDetails { name: truck.name, capacity: truck.capacity }
}

export query list(_user: User, db: State) -> List<ListedTruck> {
  db.trucks.all().map(row => ListedTruck {
    id: row.key(),
    details: details_of(row.value()),
    balance: db.balance(row.key()),
  })
}

export mutation add(_: Staff, edit db: State, edit tx: Tx, details: TruckDetails) -> Text {
  id = tx.new_id()
  save(edit db, id, details)
  id
}

export mutation update(
  _: Staff,
  edit db: State,
  id: Text,
  change: Edit<TruckDetails>,
) -> TruckDetails {
  details = change.over(details_of(access.truck(db, id)))
  save(edit db, id, details)
  details
}

fn save(edit db: State, id: Str, details: TruckDetails) {
  for row in db.trucks.all() {
    if row.key() != id and unicode.name_key(row.value().name) == unicode.name_key(details.name) {
      fail calls.invalid("Another truck has that name.", field: "name")
    }
  }

  db.trucks.put(id, Truck { name: details.name, capacity: details.capacity })
}
