// Reading and adjusting the thirst rule.
import calls { Edit }
import tzdata
import server/backend { Staff, User }
import ../share/press { Press }
import ../share/thirst_rule { ThirstRule }
import ./state { State }

export query current(_user: User, db: State) -> ThirstRule { db.rule }

// allow(mass-assignment): a supervisor is meant to set every part of the rule.
export mutation update(
  _: Staff,
  edit db: State,
  change: Edit<ThirstRule>,
  _press: Press = 0,
) -> ThirstRule {
  adjusted = change.over(db.rule)
  check_time_zone(adjusted.time_zone)
  db.rule = adjusted
  adjusted
}

export mutation set_time_zone(_: Staff, edit db: State, time_zone: Text, _press: Press = 0) {
  check_time_zone(time_zone)
  db.rule.time_zone = time_zone
}

pub fn check_time_zone(name: Str) {
  if tzdata.load(name) is none {
    fail calls.invalid("Enter a time zone such as America/Chicago.", field: "time_zone")
  }
}
