// On a day when a park has a reading of its own, the readings for every park don't count there.
import time { DayNumber }
import ../share/work { Reading }

// The parks that have a reading of their own on each day.
pub type Gauges { own: Map<DayNumber, Set<Text>> }

// `readings` are those that aren't struck out, with their days.
pub fn Gauges.new(readings: [(DayNumber, Reading)]) -> Gauges {
  claim every park_id: Text, day: DayNumber {
    result.was_read(park_id, day) == readings.any(it => it.0 == day and it.1.park_id == park_id)
  }

  var own = Map<DayNumber, Set<Text>>()
  for (day, reading) in readings {
    if reading.park_id is some(park_id) { own.get_or_insert(day, Set()).add(park_id) }
  }

  Gauges { own }
}

pub fn Gauges.was_read(self, park_id: Str, day: DayNumber) -> Bool {
  @own.get(day) is some(parks) and parks.has(park_id)
}

pub fn Gauges.set_aside(self, reading: Reading, park_id: Str, day: DayNumber) -> Bool {
  reading.park_id is none and @was_read(park_id, day)
}
