// An entry as it's saved.
import server/store
import ../share/work { Note, Report }
import ./tank { Movement }

// An entry that's struck out stays in the log, but counts for nothing.
pub data Correction { by: Text, made_at: Moment, reason: Note, report: Report, is_struck: Bool }

pub data Entry {
  author_id: Text,
  logged_at: Moment,
  original: Report,
  corrections: List<Correction> = [],
}

// What the entry says now.
pub fn Entry.report(self) -> read Report {
  if @corrections.last() is some(latest) { latest.report } else { @original }
}

pub fn Entry.is_struck(self) -> Bool { @corrections.last()?.is_struck else false }

// What it does to its truck's tank.
pub fn Entry.movement(self) -> Movement? {
  if @is_struck() { return none }
  at = @report().at
  match @report().work {
    :fill(load) => Movement { at, flow: :loaded, liters: load.liters }
    :run(run) => Movement { at, flow: :poured, liters: run.liters() }
    :dump(load) => Movement { at, flow: :dumped, liters: load.liters }
    :rain(_) => none
  }
}

pub data EntryIndexes { time: store.Index<Moment>, truck: store.Index<Text> }

pub EntryIndexes is store.Indexes<Int, Entry> {
  fn add_keys(edit self, _number: Int, entry: Entry) {
    @time.add(entry.report().at)
    if entry.report().work.truck_id() is some(truck_id) { @truck.add(truck_id) }
  }
}
