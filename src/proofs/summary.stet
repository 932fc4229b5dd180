// What's needed to show that two summaries are the same.
part of summary

// Whether the row's stretches were made from these trees, and nothing else.
spec fn ParkSummary.is_joined_from(self, living: [LivingTree]) -> Bool {
  opaque

  living.size <= Size.max_items() and @stretches == survey.stretches_of(living)
}

proof fn same_trees_same_row(
  row: ParkSummary,
  db: State,
  log: Reckoning,
  other_row: ParkSummary,
  other_db: State,
  other_log: Reckoning,
) {
  spec living = log.living_in(db, row.id)

  require row.agrees_with(db, log) and other_row.agrees_with(other_db, other_log)
  require row.id == other_row.id and living == other_log.living_in(other_db, row.id)
  require row.is_joined_from(living) and other_row.is_joined_from(living)
  require db.parks.row(row.id) == other_db.parks.row(row.id) and db.rule == other_db.rule

  claim row == other_row
}
