// The lemmas that tie a survey to the reckoning.
part of survey

spec fn showers_among(
  readings: [(time.DayNumber, Reading)],
  rule: ThirstRule,
  tree: Tree,
) -> [Dose] {
  readings.filter_map(((day, reading)) => if reading.fell_on(tree.park_id) {
    some(Dose { day, liters: rule.rain_liters(tree.size, reading.depth) })
  } else {
    none
  })
}

proof fn readings_hold_every_shower(
  reports: [Report],
  days: Calendar,
  rule: ThirstRule,
  tree: Tree,
) {
  claim showers_among(reports.filter_map(report => dated_reading(days, report)), rule, tree)
    == reports.filter_map(report => reckoning.shower(days, rule, report, tree))

  if reports.size > 0 {
    readings_hold_every_shower(reports[..reports.size - 1], days, rule, tree)
  }
}
