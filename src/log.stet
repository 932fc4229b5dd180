// Reading the log.
import time { DayNumber }
import server/backend { User }
import ../share/tags { Tag }
import ../share/work { Reading, Report, Work }
import ./access
import ./account
import ./calendar { Calendar }
import ./entry { Entry }
import ./gauges { Gauge }
import ./lookup
import ./state { State }

// A report, with the names of the truck and the park that it's about.
pub data NamedReport { report: Report, truck: Text?, park: Text? }

pub data ListedEntry {
  key number: Int,
  says: NamedReport,
  author: Text,
  logged_at: Moment,
  is_corrected: Bool,
  is_struck: Bool,
  is_set_aside: Bool = false,  // Only a tree's list says this, since it depends on the park.
}

// Says how far an entry's history had got when someone saw it.
pub data Revision { number: Int, corrections: Int }

pub table Step | label: Str {
  logged       | "Logged"
  corrected    | "Corrected"
  struck       | "Struck out"
  restored     | "Restored"
}

pub data Version { step: Step, by: Text, made_at: Moment, reason: Text, says: NamedReport }

// The original is the first of the versions.
pub data History {
  entry: ListedEntry,
  versions: List<Version>,
  revision: Revision,
  may_correct: Bool,
  restoration_refusal: Text?,
}

pub type Filter = everything | mine | rain | truck(Text) | tree(Tag)

pub data LogPage { entries: List<ListedEntry>, number: Size, page_count: Size }

const page_size = 20

// The latest work comes first, whenever it was logged.
export query page(user: User, db: State, filter: Filter, number: Int) -> LogPage {
  var matching = List<Int>()
  for row in db.entries.all_by(it => it.time).reversed() {
    if filter.lets_through(db, user, row.value()) { matching.push(row.key()) }
  }

  page_count = max(1, matching.size.ceil_div(page_size))
  shown = number.clamp(1, page_count)
  on_page = matching[(shown - 1) * page_size..min(shown * page_size, matching.size)]
  var entries = on_page.map(it => listed(db, it))
  if filter is :tree(tag) {
    mark_set_aside(edit entries, db, lookup.tree(db, tag).park_id, matching)
  }

  LogPage { entries, number: shown, page_count }
}

// `numbers` has all the rain on the park, since its own reading may be on another page.
fn mark_set_aside(edit entries: List<ListedEntry>, db: State, park_id: Str, numbers: [Int]) {
  days = Calendar(db.rule)
  gauge = Gauge(park_id, numbers.filter_map(number => dated_reading(db, days, number)))
  for edit shown in entries {
    (day, reading) = dated_reading(db, days, shown.number) else continue
    shown.is_set_aside = gauge.replaces(day, reading)
  }
}

fn dated_reading(db: State, days: Calendar, number: Int) -> (DayNumber, Reading)? {
  saved = lookup.entry(db, number)
  :rain(reading) = saved.report().work else return none
  if saved.is_struck() { none } else { (days.date(saved.report().at).day_number(), reading) }
}

fn Filter.lets_through(self, db: State, user: User, saved: Entry) -> Bool {
  match self {
    :everything => true
    :mine => saved.author_id == user.id
    :rain => saved.report().work is :rain(_)
    :truck(id) => saved.report().work.truck_id() == id
    :tree(tag) => match saved.report().work {
      :run(run) => run.waters(tag)
      :rain(reading) => reading.fell_on(lookup.tree(db, tag).park_id)
      :fill(_) | :dump(_) => false
    }
  }
}

export query history(user: User, db: State, number: Int) -> History {
  saved = lookup.entry(db, number)
  History {
    entry: listed(db, number),
    versions: versions_of(db, saved),
    revision: Revision { number, corrections: saved.corrections.size },
    may_correct: access.correction_refusal(user.id, user.role, saved) is none,
    restoration_refusal: access.restoration_refusal(user.role, saved).map(it => Text(it)),
  }
}

fn versions_of(db: State, saved: Entry) -> List<Version> {
  var versions: List<Version> = [
    Version {
      step: :logged,
      by: account.name_of(db, saved.author_id),
      made_at: saved.logged_at,
      reason: "",
      says: named(db, saved.original),
    },
  ]
  var was_struck = false
  for change in saved.corrections {
    step: Step = if change.is_struck {
      :struck
    } else if was_struck {
      :restored
    } else {
      :corrected
    }

    versions.push(Version {
      step,
      by: account.name_of(db, change.by),
      made_at: change.made_at,
      reason: change.reason,
      says: named(db, change.report),
    })

    was_struck = change.is_struck
  }

  versions
}

fn listed(db: State, number: Int) -> ListedEntry {
  saved = lookup.entry(db, number)
  ListedEntry {
    number,
    says: named(db, saved.report()),
    author: account.name_of(db, saved.author_id),
    logged_at: saved.logged_at,
    is_corrected: not saved.corrections.is_empty(),
    is_struck: saved.is_struck(),
  }
}

fn named(db: State, report: Report) -> NamedReport {
  NamedReport { report, truck: truck_name(db, report.work), park: park_name(db, report.work) }
}

fn truck_name(db: State, done: Work) -> Text? { db.trucks.get(try done.truck_id())?.name }

fn park_name(db: State, done: Work) -> Text? {
  match done {
    :run(run) => db.parks.get((try db.trees.get(run.tags.first)).park_id)?.name
    :rain(reading) => db.parks.get(try reading.park_id)?.name
    :fill(_) | :dump(_) => none
  }
}
