// The time that work counts from.

// The log keeps every time to the minute, since that's how people type them. If a fill that's
// logged at once kept its seconds, it would come after a run that's later logged for that minute.
pub fn to_the_minute(at: Moment) -> Moment { at.round_down(1m) }

// How a new entry comes by its time.
pub type WorkTime =
  | typed(Moment)
  | held_up(Moment)  // when a press that didn't get through was made, by the device's clock
  | just_now         // by the server's clock, since a device's may be wrong

// A call carries this as two optional times, and one that was typed comes first.
pub table WorkTime.from_call(typed_at: Moment?, held_since: Moment?) -> WorkTime {
  some(at) | _        => :typed(at)
  none     | some(at) => :held_up(at)
  none     | none     => :just_now
}

pub table WorkTime.for_call(self) -> (Moment?, Moment?) {
  :typed(at)   => (at, none)
  :held_up(at) => (none, at)
  :just_now    => (none, none)
}

pub fn WorkTime.moment(self, now: Moment) -> Moment {
  match self {
    :typed(at) | :held_up(at) => at
    :just_now => now
  }
}
