// When trees were given up for dead.
import ./tags { Tag }

// A time for which a tree stood written off. `until` is the minute in which that was undone.
pub data WriteOff { since: Moment, until: Moment? }

// A tree that has never been written off isn't listed.
pub type WriteOffs = Map<Tag, List<WriteOff>>

pub fn WriteOff.covers(self, at: Moment) -> Bool {
  @since <= at and if @until is some(undone_at) { at < undone_at } else { true }
}
