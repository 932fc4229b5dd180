// The parks, and where they are.
import calls { Edit }
import unicode
import server/backend { Staff, Tx, User }
import ../share/press { Press }
import ../share/units { Name, Position }
import ./access
import ./lookup
import ./state { Park, State }

pub data ParkDetails { name: Name, position: Position }
pub data ListedPark { key id: Text, details: ParkDetails }

fn details_of(park: Park) -> ParkDetails {
  ParkDetails { name: park.name, position: park.position }
}

export query list(_user: User, db: State) -> List<ListedPark> {
  listed = db.parks.all().map(row => ListedPark { id: row.key(), details: details_of(row.value()) })
  listed.sorted_by(park => unicode.name_key(park.details.name))
}

export mutation add(
  _: Staff,
  edit db: State,
  edit tx: Tx,
  details: ParkDetails,
  _press: Press = 0,
) -> Text {
  id = tx.new_id()
  save(edit db, id, details)
  id
}

export mutation update(
  _: Staff,
  edit db: State,
  id: Text,
  change: Edit<ParkDetails>,
  _press: Press = 0,
) -> ParkDetails {
  details = change.over(details_of(lookup.park(db, id)))
  save(edit db, id, details)
  details
}

fn save(edit db: State, id: Str, details: ParkDetails) {
  for row in db.parks.all() {
    if row.key() != id and unicode.name_key(row.value().name) == unicode.name_key(details.name) {
      fail calls.invalid("Another park has that name.", field: "name")
    }
  }

  db.parks.put(id, Park { name: details.name, position: details.position })
}
