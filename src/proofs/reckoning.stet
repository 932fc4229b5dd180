// The lemmas which show that a reckoning doesn't depend on the order of its reports, and counts no
// rain twice.
part of reckoning

pub spec fn Reckoning.is_reordering_of(self, other: Reckoning) -> Bool {
  is_permutation(@reports, other.reports)
    and identical(self, Reckoning { ..other, reports: @reports })
}

pub proof fn same_reports_same_trees(one: Reckoning, other: Reckoning, rows: [(Tag, Tree)]) {
  require one.is_reordering_of(other)
  claim rows.filter_map(row => one.if_living(row.0, row.1))
    == rows.filter_map(row => other.if_living(row.0, row.1))

  if rows.last() is some((tag, tree)) {
    same_reports_same_trees(one, other, rows[..rows.size - 1])
    same_reports_same_condition(one, other, tag, tree)
  }
}

proof fn same_reports_same_condition(one: Reckoning, other: Reckoning, tag: Tag, tree: Tree) {
  require one.is_reordering_of(other)
  claim one.condition(tag, tree) == other.condition(tag, tree)

  same_reports_same_doses(one.reports, other.reports, report => watering(one.days, report, tag))
  same_reports_same_doses(one.reports, other.reports, report => one.shower(report, tree))
  same_reports_same_showers(one, other, other.reports, tree)
  thirst.same_water_same_need(
    one.thirst_of(tree),
    one.today.day_number(),
    one.waterings(tag) + one.showers(tree),
    other.waterings(tag) + other.showers(tree),
  )
  prove latest_day(one.waterings(tag)) == latest_day(other.waterings(tag))
}

// Whether a reading is set aside depends on the other reports, but not on their order.
proof fn same_reports_same_showers(
  one: Reckoning,
  other: Reckoning,
  reports: [Report],
  tree: Tree,
) {
  require one.is_reordering_of(other)
  claim reports.filter_map(it => one.shower(it, tree))
    == reports.filter_map(it => other.shower(it, tree))

  if reports.last() is some(last) {
    same_reports_same_showers(one, other, reports[..reports.size - 1], tree)
    spec day = one.days.date(last.at).day_number()
    prove one.has_own_reading(tree.park_id, day) == other.has_own_reading(tree.park_id, day)
  }
}

proof fn same_reports_same_doses(these: [Report], those: [Report], dose_of: fn(Report) -> Dose?) {
  require is_permutation(these, those)
  claim is_permutation(these.filter_map(dose_of), those.filter_map(dose_of))

  // Each dose comes as often as there are reports that give it, which no reordering changes.
  prove every dose: Dose {
    these.filter_map(dose_of).count_of(dose) == those.filter_map(dose_of).count_of(dose)
  } by {
    doses_are_counted(these, dose_of, dose)
    doses_are_counted(those, dose_of, dose)
    permutation_sum(these, those, report => Int(dose_of(report) == dose))
  }
}

proof fn doses_are_counted(reports: [Report], dose_of: fn(Report) -> Dose?, dose: Dose) {
  claim reports.filter_map(dose_of).count_of(dose)
    == reports.sum(report => Int(dose_of(report) == dose))

  if reports.size > 0 {
    doses_are_counted(reports[..reports.size - 1], dose_of, dose)
  }
}

proof fn one_gauge_counts(log: Reckoning, reports: [Report], tree: Tree, day: time.DayNumber) {
  spec has_own = log.has_own_reading(tree.park_id, day)
  spec gauge = if has_own { some(tree.park_id) } else { none }

  require every report in reports { has_own or log.gauged(report, tree.park_id, day, tree) == 0 }

  claim thirst.given_on(day, reports.filter_map(it => log.shower(it, tree)))
    == reports.sum(it => log.gauged(it, gauge, day, tree))

  if reports.size > 0 {
    one_gauge_counts(log, reports[..reports.size - 1], tree, day)
  }
}
