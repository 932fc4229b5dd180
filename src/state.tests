// These tests break each rule on purpose. The mutations never do, so nothing else would notice if
// a rule were weakened or removed.

fn sample_state() -> State {
  var sample = State {}
  sample.trucks.insert("otter", Truck { name: "Otter", capacity: 2_000 })
  sample.trees.insert(1, Tree {
    park_id: "mill",
    species: "Oak",
    size: :small,
    planted_on: time.date(Moment.epoch()),
  })

  sample
}

// Returns whether the rules let someone make this edit. Sue is the supervisor.
fn is_allowed(user_id: Str, make_edit: fn(edit State)) -> Bool {
  role = if user_id == "sue" { Role.supervisor } else { Role.crew }
  before = sample_state()
  var after = copy before, tx = saved_state.fake_tx(user_id, Moment.epoch(), role.rank())
  make_edit(edit after)
  saved_state.run_rules(before, after, edit tx)
  tx.broken_rule is none
}

test "only a supervisor sets someone else's name" {
  expect is_allowed(each("ann", "sue"), db => db.names.put("ann", "Ann"))
  expect not is_allowed("bo", db => db.names.put("ann", "Ann"))
}

test "only a supervisor changes the setup" {
  (user_id, may) = each(("sue", true), ("ann", false))
  expect is_allowed(user_id, db => db.trees.remove(1)) == may
  expect is_allowed(user_id, db => { db.rule.tankload = 9 }) == may
  expect is_allowed(user_id, db => db.trucks.put("otter", Truck { name: "Otter", capacity: 9 }))
    == may
  expect is_allowed(user_id, db => db.parks.put("new", Park { name: "New", position: units.yard }))
    == may
}
