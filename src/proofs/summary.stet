// What's needed to show that two summaries are the same.
part of summary

// Whether the row's stretches were made from these trees, and nothing else.
spec fn ParkSummary.is_joined_from(self, living: [LivingTree]) -> Bool {
  opaque

  living.size <= Size.max_items() and @stretches == survey.stretches_of(living)
}

proof fn same_reports_same_rows(prompt: State, one: Survey, late: State, other: Survey) {
  spec parks = prompt.parks.entries()
  spec trees = prompt.trees.entries()

  require late.parks.entries() == parks
    and late.trees.entries() == trees
    and late.rule == prompt.rule
  require one.log.is_reordering_of(other.log)

  claim if each_park(prompt, one) returns these and each_park(late, other) returns those {
    these == those
  }

  prove every id: Text {
    one.log.living_in(prompt, id) == other.log.living_in(late, id)
  } by {
    reckoning.same_reports_same_trees(one.log, other.log, trees.filter(row => row.1.park_id == id))
  }

  if each_park(prompt, one) returns these and each_park(late, other) returns those {
    prove these.size == those.size
    prove every i in 0..these.size { these[i] == those[i] } by {
      prove these[i].id == parks[i].0 and those[i].id == parks[i].0
    }
  }
}
