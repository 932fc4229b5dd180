// An entry as it's saved.
import server/store
import ../share/work { Report }
import ./tank { Movement }

pub data Entry { author_id: Text, logged_at: Moment, original: Report }

// What the entry says now.
pub fn Entry.report(self) -> read Report { @original }

// What it does to its truck's tank.
pub fn Entry.movement(self) -> Movement? {
  at = @report().at
  match @report().work {
    :fill(load) => Movement { at, flow: :loaded, liters: load.liters }
    :run(run) => Movement { at, flow: :poured, liters: run.liters() }
    :dump(load) => Movement { at, flow: :dumped, liters: load.liters }
    :rain(_) => none
  }
}

pub data EntryIndexes { time: store.Index<Moment>, truck: store.Index<Text> }

pub EntryIndexes is store.Indexes<Int, Entry> {
  fn add_keys(edit self, _number: Int, entry: Entry) {
    @time.add(entry.report().at)
    if entry.report().work.truck_id() is some(truck_id) { @truck.add(truck_id) }
  }
}
