// The rows of State's tables, each with its indexes. An entry's are in entry.stet.
part of state

pub type UserName = Text
  where not it.is_blank() and it.char_count() <= 100, "Enter a name of up to 100 characters."

pub data Truck { name: Name, capacity: Liters }
pub data Park { name: Name, position: Position }

pub data Tree {
  park_id: Text,
  species: Name,
  size: TreeSize,
  planted_on: time.Date,
  written_off_at: Moment? = none,
  // These are kept so that a late run skips the same trees as a prompt one.
  undone_write_offs: List<WriteOff> = [],
}

pub fn Tree.write_offs(self) -> List<WriteOff> {
  claim every at: Moment { result.any(it => it.covers(at)) == @was_written_off(at) }

  since = @written_off_at else return @undone_write_offs
  @undone_write_offs + [WriteOff { since, until: none }]
}

pub fn Tree.was_written_off(self, at: Moment) -> Bool {
  claim result
    == (@written_off_at is some(since) and since <= at or any past in @undone_write_offs {
      past.since <= at and (past.until is none or past.until is some(end) and at < end)
    })

  (@written_off_at is some(since) and since <= at) or @undone_write_offs.any(it => it.covers(at))
}

pub data TreeIndexes { park: store.Index<Text>, ever_written_off: store.Index<Tag> }

pub TreeIndexes is store.Indexes<Tag, Tree> {
  fn add_keys(edit self, tag: Tag, tree: Tree) {
    @park.add(tree.park_id)
    if tree.written_off_at is not none or not tree.undone_write_offs.is_empty() {
      @ever_written_off.add(tag)
    }
  }
}

pub data InviterIndexes { sender: store.Index<Text> }

pub InviterIndexes is store.Indexes<Text, Text> {
  fn add_keys(edit self, _invitee_id: Text, sender_id: Text) { @sender.add(sender_id) }
}

// The press that mailed an invitation, so that it isn't mailed again after a lost reply.
pub data Sending { press: Press, at: Moment }

// A truck's call at a park. Its trees are in `State.last_stops`, and what they need is never saved.
pub data Stop { truck_id: Text, park_id: Text, added_by: Text, ends_at: Moment }

pub fn Stop.has_ended(self, now: Moment) -> Bool { @ends_at <= now }

pub data LastStopIndexes { stop: store.Index<Text> }

pub LastStopIndexes is store.Indexes<Tag, Text> {
  fn add_keys(edit self, _tag: Tag, stop_id: Text) { @stop.add(stop_id) }
}
