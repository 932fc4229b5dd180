// What an entry in the log says.
import ./tags { Tag, TagList, TagRange }
import ./units { Liters, Millimeters }

part proofs/work

pub data Load { truck_id: Text, liters: Liters }

// The server fills in `skipped`, whatever it's sent. It's saved, so that writing a tree off or
// undoing that can't change what a truck has already poured.
pub data Run { truck_id: Text, tags: TagRange, liters_each: Liters, skipped: TagList = [] }

// The rain since the gauge was last emptied. With no park, it fell on all of them.
pub data Reading { park_id: Text?, depth: Millimeters }

pub type Work = fill(Load) | run(Run) | dump(Load) | rain(Reading)

pub type Note = Text where it.char_count() <= 300, "Keep the note to 300 characters."

// `at` is when the work happened, however much later it was logged.
pub data Report { at: Moment, work: Work, note: Note = "" }

// Nobody types a run's skips, which are worked out as it's saved.
pub fn Work.as_typed(self) -> Work {
  if self is :run(run) { :run(Run { ..run, skipped: [] }) } else { self }
}

pub fn Run.waters(self, tag: Tag) -> Bool { @tags.has(tag) and not @skipped.has(tag) }

// The tags from `first` to `last` that aren't skipped, counted one by one.
spec fn count_unskipped(first: Int, last: Int, skipped: [Tag]) -> Int {
  range_list(first, last + 1).count(tag => not skipped.any(it => it == tag))
}

// A share for each tree that it waters, and nothing for one that it skips.
pub spec fn Run.poured(self) -> Int {
  opaque

  claim result >= 0

  count_unskipped(@tags.first, @tags.last, @skipped) * @liters_each
}

// How many trees it waters.
pub fn Run.tree_count(self) -> Size {
  claim result == count_unskipped(@tags.first, @tags.last, @skipped)
  claim (result > 0) == any tag: Tag { @waters(tag) }

  proof each_skip_counts_once(@tags, @skipped)
  proof each_watered_tree_counts(self)
  @tags.count() - @skipped.count(tag => @tags.has(tag))
}

pub fn Run.liters(self) -> Size {
  claim result == @poured()
  claim if @skipped.is_empty() { result == (@tags.last - @tags.first + 1) * @liters_each }

  @tree_count() * @liters_each
}

// The run as it's saved for the time `at`. A correction that keeps the range and the time of
// `standing`, which is what its entry says, keeps its skips too.
pub fn Run.with_skips(self, at: Moment, standing: Report?, is_written_off: fn(Tag) -> Bool) -> Run {
  if standing?.at == at and standing?.work is some(:run(was)) and was.tags == @tags {
    return Run { ..self, skipped: was.skipped }
  }

  var skipped = List<Tag>()
  for tag in @tags.first..=@tags.last {
    invariant every other: Tag {
      skipped.has(other) == (@tags.first <= other < tag and is_written_off(other))
    }

    if is_written_off(tag) { skipped.push(tag) }
  }

  Run { ..self, skipped }
}

// Whether it has a truck do nothing that `earlier` doesn't already say it did.
pub fn Report.stays_within(self, earlier: Report) -> Bool {
  @at == earlier.at
    and @work.truck_id() == earlier.work.truck_id()
    and @work.liters() <= earlier.work.liters()
    and match (@work, earlier.work) {
      (:run(run), :run(was)) => run.waters_only_trees_of(was)
      (:fill(_), :fill(_)) | (:dump(_), :dump(_)) => true
      else => false
    }
}

fn Run.waters_only_trees_of(self, other: Run) -> Bool {
  claim result == every tag: Tag {
    if @waters(tag) { other.waters(tag) }
  }

  for tag in @tags.first..=@tags.last {
    if @waters(tag) and not other.waters(tag) { return false }
  }

  true
}

pub fn Reading.fell_on(self, park_id: Str) -> Bool { @park_id is none or @park_id == park_id }

pub fn Work.truck_id(self) -> Text? {
  match self {
    :fill(load) | :dump(load) => load.truck_id
    :run(run) => run.truck_id
    :rain(_) => none
  }
}

// The water that went into or out of a truck.
pub fn Work.liters(self) -> Size {
  match self {
    :fill(load) | :dump(load) => load.liters
    :run(run) => run.liters()
    :rain(_) => 0
  }
}
