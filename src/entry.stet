// An entry as it's saved.
import server/store
import ../share/tags { Tag, TagRange }
import ../share/work { Note, Report }
import ./tank { Flow, Movement }

// An entry that's struck out stays in the log, but counts for nothing.
pub data Correction { by: Text, made_at: Moment, reason: Note, report: Report, is_struck: Bool }

pub data Entry {
  author_id: Text,
  logged_at: Moment,
  original: Report,
  corrections: List<Correction> = [],
}

// Each correction saves the whole entry again, so one that grew without end would fill the disk.
pub const crew_correction_limit = 50

// The version that counts, which is the latest, or none if that strikes the entry out. Claims read
// an entry by this, and not by the functions that the code uses.
pub spec fn Entry.standing(self) -> Report? {
  if @corrections.is_empty() { return @original }
  latest = @corrections[@corrections.size - 1]
  if latest.is_struck { none } else { latest.report }
}

// The liters that the entry says a truck loaded, poured or dumped.
pub spec fn Entry.liters(self, truck_id: Str, flow: Flow) -> Int {
  report = @standing() else return 0
  match report.work {
    :fill(load) if flow is :loaded and load.truck_id == truck_id => load.liters
    :run(run) if flow is :poured and run.truck_id == truck_id => run.poured()
    :dump(load) if flow is :dumped and load.truck_id == truck_id => load.liters
    else => 0
  }
}

// What the entry had added to a truck's tank by `moment`. That's negative for a run or a dump.
pub spec fn Entry.net_liters(self, truck_id: Str, moment: Moment) -> Int {
  report = @standing() else return 0
  if report.at > moment { return 0 }
  @liters(truck_id, :loaded) - @liters(truck_id, :poured) - @liters(truck_id, :dumped)
}

// Whether the entry is a run that counts, and names this tag, even to skip it.
pub spec fn Entry.names(self, tag: Tag) -> Bool {
  @standing()?.work is some(:run(run)) and run.tags.first <= tag <= run.tags.last
}

// Whether anyone but its author has struck it out since it last counted.
pub spec fn Entry.has_anothers_strike(self) -> Bool {
  any i in 0..@corrections.size {
    @corrections[i].by != @author_id
      and every j in i..@corrections.size { @corrections[j].is_struck }
  }
}

// What the entry says now.
pub fn Entry.report(self) -> read Report {
  if @corrections.last() is some(latest) { latest.report } else { @original }
}

pub fn Entry.is_struck(self) -> Bool { @corrections.last()?.is_struck else false }

// An entry that's struck out can be struck again, to give a reason. That doesn't make the first
// strike the author's own.
pub fn Entry.is_struck_by_another(self) -> Bool {
  claim result == @has_anothers_strike()

  latest = @corrections.last_where(it => not it.is_struck or it.by != @author_id)
  latest?.is_struck else false
}

pub fn Entry.last_written_at(self) -> Moment { @corrections.last()?.made_at else @logged_at }

// The tags that it names, if it's a run that counts.
pub fn Entry.named_tags(self) -> TagRange? {
  claim every tag: Tag { @names(tag) == (result is some(range) and range.has(tag)) }

  if not @is_struck() and @report().work is :run(run) { run.tags } else { none }
}

// What it does to its truck's tank.
pub fn Entry.movement(self) -> Movement? {
  claim every truck_id: Text, flow: Flow {
    @liters(truck_id, flow)
      == if result is some(moved) and moved.flow == flow and @report().work.truck_id() == truck_id {
        moved.liters
      } else {
        0
      }
  }

  claim if result is some(moved) { @standing()?.at == moved.at }

  if @is_struck() { return none }
  at = @report().at
  match @report().work {
    :fill(load) => Movement { at, flow: :loaded, liters: load.liters }
    :run(run) => Movement { at, flow: :poured, liters: run.liters() }
    :dump(load) => Movement { at, flow: :dumped, liters: load.liters }
    :rain(_) => none
  }
}

pub data EntryIndexes { time: store.Index<Moment>, truck: store.Index<Text> }

pub EntryIndexes is store.Indexes<Int, Entry> {
  fn add_keys(edit self, _number: Int, entry: Entry) {
    @time.add(entry.report().at)
    if entry.report().work.truck_id() is some(truck_id) { @truck.add(truck_id) }
  }
}
