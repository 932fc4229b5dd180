// Entries as they read in the log, under a heading for each day.
import icons { Icon }
import locale
import extra/data_table/pagination { Pagination }
import ../../share/tags
import ../../share/units { liters_text }
import ../../share/work { Work }
import ../../share/work_time { to_the_minute }
import ../../src/log { ListedEntry, LogPage, NamedReport }

// An entry that's logged this long after the work is marked as late.
const late_after = 1h

pub view EntryList(shown: LogPage, on.page: Int) {
  if shown.entries.is_empty() { <p class="empty">"Nothing is logged here yet."</p> }
  <ol class="entries">
    for i, entry in shown.entries key entry.number {
      <li>
        if i == 0 or day_of(shown.entries[i - 1]) != day_of(entry) { <h3>{day_of(entry)}</h3> }
        <EntryRow entry={entry}/>
      </li>
    }
  </ol>
  if shown.page_count > 1 {
    <Pagination page={shown.number} page_count={shown.page_count} on.change={on.page(value)}/>
  }
}

fn day_of(entry: ListedEntry) -> Text { locale.moment_date(entry.says.report.at, :full) }

view EntryRow(entry: ListedEntry) {
  live delay = to_the_minute(entry.logged_at) - entry.says.report.at

  <a class="entry" class.struck={entry.is_struck} href="/entries/{entry.number}">
    <ReportLine says={entry.says}>
      <span class="byline">
        "{locale.moment_time(entry.says.report.at)} · {entry.author} · entry {entry.number}"
      </span>
      if @delay >= late_after {
        <span class="late"><Icon name={icons.clock}/>"Logged {locale.duration(@delay)} later"</span>
      }
      if entry.is_struck {
        <span class="badge danger">"Struck out"</span>
      } else if entry.is_corrected {
        <span class="badge warning">"Corrected"</span>
      }
      if entry.is_set_aside {
        <span class="badge">"Set aside"</span>
        <span>"The park's own gauge was used that day."</span>
      }
    </ReportLine>
  </a>
}

// What a report says. `children` go under its headline.
pub view ReportLine(says: NamedReport, children: view()) {
  <span class="mark {says.report.work.name}"><WorkIcon done={says.report.work}/></span>
  <div>
    <strong>{headline(says)}</strong>
    if says.report.work is :run(run) {
      <p class="source">"{liters_text(run.liters_each)} each from {says.truck else ""}"</p>
      if not run.skipped.is_empty() {
        <p class="skipped">"Skipped {tags.list_text(run.skipped)}"</p>
      }
    }
    if not says.report.note.is_blank() { <q>{says.report.note}</q> }
    <small>children()</small>
  </div>
  <span class="amount number">{amount(says.report.work)}</span>
}

view WorkIcon(done: Work) {
  match done {
    :fill(_) => <Icon name={icons.truck}/>
    :run(_) => <Icon name={icons.sprout}/>
    :dump(_) => <Icon name={icons.arrow_down_to_line}/>
    :rain(_) => <Icon name={icons.cloud_rain}/>
  }
}

fn headline(says: NamedReport) -> Text {
  match says.report.work {
    :fill(_) => "Filled {says.truck else ""}"
    :run(run) => "Watered {run.tags.label()}" + (says.park.map(park => " in {park}") else "")
    :dump(_) => "Dumped from {says.truck else ""}"
    :rain(_) => "Rain on {says.park else "every park"}"
  }
}

fn amount(done: Work) -> Text {
  match done {
    :fill(load) => "+{liters_text(load.liters)}"
    :run(run) => "−{liters_text(run.liters())}"
    :dump(load) => "−{liters_text(load.liters)}"
    :rain(reading) => "{reading.depth} mm"
  }
}
