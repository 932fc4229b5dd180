// The parts that show a stop, whether it's offered or taken.
import ../../share/tags { Tag, list_text }
import ../../share/units { liters_text }
import ../../src/advice { Offer }
import ../../src/rounds { ListedStop }
import ../../src/stops { Proposal }
import ../../src/survey { Stretch }
import ./changes
import ./levels { Dot }

pub fn water_text(runs: [Stretch]) -> Text {
  trees = runs.sum(run => run.tags.count())
  liters = runs.sum(run => run.tags.count() * run.condition.need)
  "{liters_text(liters)} for {trees.with_noun("tree", "trees")}"
}

// Runs that follow one another are shown as one range, whatever their species and needs.
pub fn tags_text(runs: [Stretch]) -> Text { list_text(tags_in(runs)) }

fn tags_in(runs: [Stretch]) -> List<Tag> {
  runs.flat_map(run => List.filled_by(run.tags.count(), i => Tag(run.tags.first + i)))
}

// Asks for just the trees that were shown.
pub fn proposal(truck_id: Text, offer: Offer) -> Proposal {
  tags = tags_in(offer.runs)
  Proposal { truck_id, park_id: offer.park_id, tags }
}

// `name` tells its buttons from those of the other stops on the screen.
pub view StopCard(stop: ListedStop, name: Str, children: view()) {
  <li class="card taken" class.done={stop.runs.is_empty()}>
    <header class="row">
      <h3><a href="/parks/{stop.park_id}">{stop.park}</a></h3>
      if stop.runs.is_empty() { <span class="badge success">"Done"</span> }
      if stop.needs_fill { <span class="badge warning">"Fill first"</span> }
      if stop.may_release {
        <button
          class="ghost small end"
          aria-label="Release {name}"
          on.click={await changes.release_stop(stop.id)}
        >
          "Release"
        </button>
      }
    </header>
    <p class="muted">
      if not stop.runs.is_empty() { "{water_text(stop.runs)} · " }
      "Added by {stop.added_by}"
    </p>
    children()
  </li>
}

pub view RunList(runs: List<Stretch>, may_log: Bool, on.log: Stretch) {
  <ul class="list">
    for run in runs key run.tags.first {
      <li>
        <div>
          <strong>
            <Dot level={run.condition.level}/>
            "{run.tags.label()} · {liters_text(run.condition.need)} each"
          </strong>
          <small>"{run.species}, {run.condition.days_behind} days behind"</small>
        </div>
        if may_log {
          <button aria-label="Log {run.tags.label()}" on.click={on.log(run)}>"Log run"</button>
        }
      </li>
    }
  </ul>
}
