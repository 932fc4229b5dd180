// The lemmas which show that a reckoning doesn't depend on the order of its reports.
part of reckoning

pub spec fn Reckoning.is_reordering_of(self, other: Reckoning) -> Bool {
  is_permutation(@reports, other.reports)
    and identical(self, Reckoning { ..other, reports: @reports })
}

pub proof fn same_reports_same_trees(one: Reckoning, other: Reckoning, rows: [(Tag, Tree)]) {
  require one.is_reordering_of(other)
  claim rows.filter_map(row => one.if_living(row.0, row.1))
    == rows.filter_map(row => other.if_living(row.0, row.1))

  if rows.last() is some((tag, tree)) {
    same_reports_same_trees(one, other, rows[..rows.size - 1])
    same_reports_same_condition(one, other, tag, tree)
  }
}

proof fn same_reports_same_condition(one: Reckoning, other: Reckoning, tag: Tag, tree: Tree) {
  require one.is_reordering_of(other)
  claim one.condition(tag, tree) == other.condition(tag, tree)

  same_reports_same_doses(one.reports, other.reports, report => watering(one.days, report, tag))
  same_reports_same_doses(one.reports, other.reports, report => one.shower(report, tree))
  thirst.same_water_same_need(
    one.thirst_of(tree),
    one.today.day_number(),
    one.waterings(tag) + one.showers(tree),
    other.waterings(tag) + other.showers(tree),
  )
  prove latest_day(one.waterings(tag)) == latest_day(other.waterings(tag))
}

proof fn same_reports_same_doses(these: [Report], those: [Report], dose_of: fn(Report) -> Dose?) {
  require is_permutation(these, those)
  claim is_permutation(these.filter_map(dose_of), those.filter_map(dose_of))

  // Each dose comes as often as there are reports that give it, which no reordering changes.
  prove every dose: Dose {
    these.filter_map(dose_of).count_of(dose) == those.filter_map(dose_of).count_of(dose)
  } by {
    doses_are_counted(these, dose_of, dose)
    doses_are_counted(those, dose_of, dose)
    permutation_sum(these, those, report => Int(dose_of(report) == dose))
  }
}

proof fn doses_are_counted(reports: [Report], dose_of: fn(Report) -> Dose?, dose: Dose) {
  claim reports.filter_map(dose_of).count_of(dose)
    == reports.sum(report => Int(dose_of(report) == dose))

  if reports.size > 0 {
    doses_are_counted(reports[..reports.size - 1], dose_of, dose)
  }
}
