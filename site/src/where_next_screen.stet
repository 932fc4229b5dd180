// Where a driver's water would do most good.
import widgets/tabs
import ../../share/units { Liters, liters_text }
import ../../share/work { Run }
import ../../src/advice { Advice, Offer, Start }
import ../../src/summary { ParkSummary }
import ../../src/survey { Stretch }
import ../../src/trucks { ListedTruck }
import ./layout { Shell }
import ./levels { Dot }
import ./new_entry { Intent, NewEntry }
import ./park_map { ParkMap }

// `from` is "" for wherever the truck last watered today, "yard", or a park's id.
view WhereNextScreen(edit truck: Text = "", edit from: Text = "") at "/next" in Shell {
  live advised = await Server.advice.for_truck(@truck, start_named(@from))
  live fleet = await Server.trucks.list()
  live overall = await Server.summary.overall()

  <title>"Where next?"</title>
  <h1>"Where next?"</h1>
  if @advised is some(advised)
      and @fleet.first_where(it => it.id == advised.truck_id) is some(chosen) {
    <tabs.Tabs
      id="trucks"
      aria-label="Truck"
      items={@fleet}
      selected={chosen}
      on.select={(@truck, @from) = (value.id, "")}
    >
      view label(tab) { {tab.details.name} }
    </tabs.Tabs>
    <tabs.Panel id="trucks" class="where-next">
      <div class="stack">
        <StartPicker from={edit @from} parks={@overall.parks}/>
        <Stops advised={advised} truck={chosen}/>
      </div>
      <ParkMap parks={@overall.parks} advised={advised}/>
    </tabs.Panel>
  } else {
    <p class="empty">"There are no trucks yet."</p>
  }
}

fn start_named(from: Str) -> Start {
  match from {
    "" => :last_seen
    "yard" => :the_yard
    else => :park(from)
  }
}

view StartPicker(edit from: Text, parks: List<ParkSummary>) {
  <label>
    "Starting from"
    <select value={edit @from}>
      <option value="">"Its last run today, or else the yard"</option>
      <option value="yard">"The yard"</option>
      for park in parks.sorted_by(it => it.name[..]) {
        <option value={park.id}>{park.name}</option>
      }
    </select>
  </label>
}

view Stops(advised: Advice, truck: ListedTruck) {
  var intent: Intent? = none

  fn log_run(run: Stretch) {
    liters_each = Liters.of(run.condition.need) else panic("a suggested run fits in a tank")
    @intent = :suggested(Run { truck_id: truck.id, tags: run.tags, liters_each })
  }

  if advised.needs_fill {
    <p class="alert warning row">
      "{truck.details.name} has too little aboard for any thirsty tree, so this is for a full tank."
      <button class="small" on.click={@intent = :fill(truck)}>"Log a fill"</button>
    </p>
  }
  <h2>"With {liters_text(advised.liters)}, from {advised.place}"</h2>
  if not advised.is_any_tree_short {
    <p class="empty">"No tree is short of water."</p>
  } else if advised.stops.is_empty() {
    <p class="empty">
      "Every tree that's short of water needs more than {truck.details.name}'s tank holds."
    </p>
  }
  for i, stop in advised.stops key stop.park_id {
    <OfferCard
      stop={stop}
      is_best={i == 0}
      may_log={not advised.needs_fill}
      on.log={log_run(value)}
    />
  }
  <p class="footnote">
    "Each park is a different use for the same water. Liters count for more on trees that are further behind, and a 5 km drive halves what they're worth."
  </p>
  if @intent is some(intent) {
    <NewEntry intent={intent} fleet={[truck]} on.close={@intent = none}/>
  }
}

view OfferCard(stop: Offer, is_best: Bool, may_log: Bool, on.log: Stretch) {
  live trees = stop.runs.sum(run => run.tags.count())
  live liters = stop.runs.sum(run => run.tags.count() * run.condition.need)
  live how_far = if stop.distance == 0.0 { "Right here" } else { "{stop.distance} km away" }

  <article class="card stop" class.best={is_best}>
    <header class="row">
      <h3><a href="/parks/{stop.park_id}">{stop.name}</a></h3>
      if is_best { <span class="badge primary end">"Most good"</span> }
    </header>
    <p class="muted">
      "{@how_far} · {liters_text(@liters)} for {@trees.with_noun("tree", "trees")}"
    </p>
    <ul class="list">
      for run in stop.runs key run.tags.first {
        <li>
          <div>
            <strong>
              <Dot level={run.condition.level}/>
              "{run.tags.label()} · {liters_text(run.condition.need)} each"
            </strong>
            <small>"{run.species}, {run.condition.days_behind} days behind"</small>
          </div>
          if may_log {
            <button aria-label="Log {run.tags.label()}" on.click={on.log(run)}>"Log run"</button>
          }
        </li>
      }
    </ul>
  </article>
}
