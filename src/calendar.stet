// Which day it is in the parks.
import time
import tzdata
import zone { Zone }
import ../share/thirst_rule { ThirstRule }

pub type Calendar { zone: Zone }

pub fn Calendar.new(rule: ThirstRule) -> Calendar {
  Calendar { zone: tzdata.load(rule.time_zone) else panic("a zone is checked before it's saved") }
}

pub fn Calendar.date(self, at: Moment) -> time.Date { @zone.to_local(at).date }

pub fn Calendar.last_midnight(self, at: Moment) -> Moment { @zone.start_of_day(@date(at)) }

pub fn Calendar.next_midnight(self, at: Moment) -> Moment {
  @zone.start_of_day(@date(at).plus_days(1) else panic("the clock is far out"))
}
