// The lemmas that tie a survey to the reckoning.
part of survey

pub spec fn rain_in(log: Reckoning, park_id: Str) -> [Rainfall] {
  rain_among(log.reports, log, park_id)
}

spec fn rain_among(reports: [Report], log: Reckoning, park_id: Str) -> [Rainfall] {
  reports.filter_map(report => dated_reading(log.days, report)).filter_map(((day, reading)) => {
    is_set_aside = reading.park_id is none and log.has_own_reading(park_id, day)
    if reading.fell_on(park_id) and not is_set_aside { some((day, reading.depth)) } else { none }
  })
}

spec fn as_doses(rain: [Rainfall], rule: ThirstRule, tree: Tree) -> [Dose] {
  rain.map(((day, depth)) => Dose { day, liters: rule.rain_liters(tree.size, depth) })
}

proof fn rain_holds_every_shower(reports: [Report], log: Reckoning, tree: Tree) {
  claim as_doses(rain_among(reports, log, tree.park_id), log.rule, tree)
    == reports.filter_map(report => log.shower(report, tree))

  if reports.size > 0 {
    rain_holds_every_shower(reports[..reports.size - 1], log, tree)
  }
}

// Whether `kept` has the thirstiest first, and none that's still to come is thirstier.
spec fn leads(kept: [Stretch], later: [Stretch]) -> Bool {
  is_thirstiest_first(kept) and every one in kept {
    every other in later { not is_thirstier(other.condition, one.condition) }
  }
}
