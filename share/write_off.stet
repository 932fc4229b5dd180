// A time for which a tree stood written off. `until` is the minute in which that was undone.
pub data WriteOff { since: Moment, until: Moment? }

pub fn WriteOff.covers(self, at: Moment) -> Bool {
  @since <= at and if @until is some(undone_at) { at < undone_at } else { true }
}
