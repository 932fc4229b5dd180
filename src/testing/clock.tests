// Time in a scene, which starts just after 09:00 UTC on Monday 2027-03-01.
import time
import server/scenarios { move_clock, wait }

// Goes to a time in that March, in UTC. Tuesday at seven is "02T07:00:00".
pub fn move_clock_to(day_and_time: Str) {
  move_clock((time.parse("2027-03-{day_and_time}Z") else panic("that's a time")) - Clock.now())
}

// Jumps ahead, and then lets the open tabs catch up.
pub fn let_pass(gap: Duration) {
  move_clock(gap)
  wait(10s)
}

pub fn this_minute() -> Moment { Clock.now().round_down(1m) }
