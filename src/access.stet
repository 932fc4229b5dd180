// Who may do what. Everyone who is signed in may read every row, and an export that's only for
// supervisors takes `Staff`.
import calls
import ../share/tags { Tag }
import ../share/work { Work }
import ./entry { Entry }
import ./roles
import ./state { Park, State, Tree, Truck }

pub fn check_may_log(rank: Int, done: Work) {
  if done is :rain(_) and not roles.is_supervisor(rank) {
    fail calls.forbidden("Only a supervisor logs rain.")
  }
}

pub fn truck(db: State, id: Str) -> Truck {
  db.trucks.get(id) else fail calls.not_found("There's no such truck.")
}

pub fn park(db: State, id: Str) -> Park {
  db.parks.get(id) else fail calls.not_found("There's no such park.")
}

pub fn tree(db: State, tag: Tag) -> Tree {
  db.trees.get(tag) else fail calls.not_found("No tree has the tag {tag}.")
}

pub fn logged(db: State, number: Int) -> Entry {
  db.entries.get(number) else fail calls.not_found("The log has no entry {number}.")
}
