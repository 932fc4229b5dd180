// What an entry in the log says.
import ./tags { TagRange }
import ./units { Liters, Millimeters }

pub data Load { truck_id: Text, liters: Liters }
pub data Run { truck_id: Text, tags: TagRange, liters_each: Liters }

// The rain since the gauge was last emptied. With no park, it fell on all of them.
pub data Reading { park_id: Text?, depth: Millimeters }

pub type Work = fill(Load) | run(Run) | dump(Load) | rain(Reading)

pub type Note = Text where it.char_count() <= 300, "Keep the note to 300 characters."

// `at` is when the work happened, however much later it was logged.
pub data Report { at: Moment, work: Work, note: Note = "" }

pub fn Run.liters(self) -> Size {
  claim result == (@tags.last - @tags.first + 1) * @liters_each

  @tags.count() * @liters_each
}

pub fn Reading.fell_on(self, park_id: Str) -> Bool { @park_id is none or @park_id == park_id }

pub fn Work.truck_id(self) -> Text? {
  match self {
    :fill(load) | :dump(load) => load.truck_id
    :run(run) => run.truck_id
    :rain(_) => none
  }
}

// The water that went into or out of a truck.
pub fn Work.liters(self) -> Size {
  match self {
    :fill(load) | :dump(load) => load.liters
    :run(run) => run.liters()
    :rain(_) => 0
  }
}
