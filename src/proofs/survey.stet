// The lemmas that tie a survey to the reckoning.
part of survey

spec fn showers_among(readings: [(time.DayNumber, Reading)], log: Reckoning, tree: Tree) -> [Dose] {
  readings.filter_map(((day, reading)) => {
    is_set_aside = reading.park_id is none and log.has_own_reading(tree.park_id, day)
    if is_set_aside or not reading.fell_on(tree.park_id) { return none }
    some(Dose { day, liters: log.rule.rain_liters(tree.size, reading.depth) })
  })
}

proof fn readings_hold_every_shower(reports: [Report], log: Reckoning, tree: Tree) {
  claim showers_among(reports.filter_map(report => dated_reading(log.days, report)), log, tree)
    == reports.filter_map(report => log.shower(report, tree))

  if reports.size > 0 { readings_hold_every_shower(reports[..reports.size - 1], log, tree) }
}
