// Finding a row that a call names, or refusing the call if there's none.
import calls
import ../share/tags { Tag }
import ./entry { Entry }
import ./state { Park, State, Tree, Truck }

pub fn truck(db: State, id: Str) -> Truck {
  db.trucks.get(id) else fail calls.not_found("There's no such truck.")
}

pub fn park(db: State, id: Str) -> Park {
  db.parks.get(id) else fail calls.not_found("There's no such park.")
}

pub fn tree(db: State, tag: Tag) -> Tree {
  db.trees.get(tag) else fail calls.not_found("No tree has the tag {tag}.")
}

pub fn entry(db: State, number: Int) -> Entry {
  db.entries.get(number) else fail calls.not_found("The log has no entry {number}.")
}
