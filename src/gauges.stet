// On a day when a park has a reading of its own, the readings for every park don't count there.
import time { DayNumber }
import ../share/work { Reading }

// One park's own gauge.
pub type Gauge { pub readonly days_read: Set<DayNumber> }

// `readings` are those that aren't struck out, with their days.
pub fn Gauge.new(park_id: Str, readings: [(DayNumber, Reading)]) -> Gauge {
  claim every day: DayNumber {
    result.days_read.has(day) == readings.any(it => it.0 == day and it.1.park_id == park_id)
  }

  Gauge { days_read: Set.of(readings.filter(it => it.1.park_id == park_id).map(it => it.0)) }
}

pub fn Gauge.replaces(self, day: DayNumber, reading: Reading) -> Bool {
  reading.park_id is none and @days_read.has(day)
}
