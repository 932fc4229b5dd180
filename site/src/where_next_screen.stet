// A truck's round, and where its water would do most good after that.
import widgets/tabs
import ../../share/units { Liters, liters_text }
import ../../share/work { Run }
import ../../share/write_off { WriteOffs }
import ../../src/advice { Advice, Offer, Start }
import ../../src/stops
import ../../src/summary { ParkSummary }
import ../../src/survey { Stretch }
import ../../src/trees
import ../../src/trucks { ListedTruck }
import ./changes
import ./layout { Shell }
import ./new_entry { Intent, NewEntry }
import ./park_map { ParkMap }
import ./stop_cards { RunList, StopCard }

// `from` is "" for wherever the truck's round or its last run leaves it, "yard", or a park's id.
view WhereNextScreen(edit truck: Text = "", edit from: Text = "") at "/next" in Shell {
  live advised = await Server.advice.for_truck(@truck, start_named(@from))
  live fleet = await Server.trucks.list()
  live overall = await Server.summary.overall()
  live write_offs = await Server.trees.write_offs()

  <title>"Where next?"</title>
  <h1>"Where next?"</h1>
  if @advised is some(advised)
      and @fleet.first_where(it => it.id == advised.truck_id) is some(chosen) {
    <tabs.Tabs
      id="trucks"
      aria-label="Truck"
      items={@fleet}
      selected={chosen}
      on.select={(@truck, @from) = (value.id, "")}
    >
      view label(tab) { {tab.details.name} }
    </tabs.Tabs>
    <tabs.Panel id="trucks" class="where-next">
      <div class="stack">
        <Stops
          advised={advised}
          truck={chosen}
          from={edit @from}
          parks={@overall.parks}
          write_offs={@write_offs}
        />
      </div>
      <ParkMap parks={@overall.parks} advised={advised}/>
    </tabs.Panel>
  } else {
    <p class="empty">"There are no trucks yet."</p>
  }
}

fn start_named(from: Str) -> Start {
  match from {
    "" => :last_seen
    "yard" => :the_yard
    else => :park(from)
  }
}

view StartPicker(edit from: Text, parks: List<ParkSummary>, has_round: Bool) {
  <label>
    "Starting from"
    <select value={edit @from}>
      <option value="">
        if has_round { "The end of its round" } else { "Its last run today, or else the yard" }
      </option>
      <option value="yard">"The yard"</option>
      for park in parks.sorted_by(it => it.name[..]) {
        <option value={park.id}>{park.name}</option>
      }
    </select>
  </label>
}

view Stops(
  advised: Advice,
  truck: ListedTruck,
  edit from: Text,
  parks: List<ParkSummary>,
  write_offs: WriteOffs,
) {
  live name = truck.details.name
  live capacity = truck.details.capacity
  live next = advised.round.stops.first_where(it => not it.runs.is_empty())
  var intent: Intent? = none

  // A tree in a stop may have come to need more than one run can carry.
  fn log_run(run: Stretch) {
    liters_each = Liters.of(min(run.condition.need, @capacity)) else panic("it's short of water")
    @intent = :suggested(Run { truck_id: truck.id, tags: run.tags, liters_each })
  }

  if not advised.round.stops.is_empty() {
    <header class="row">
      <h2>"{@name}'s round"</h2>
      if @next?.needs_fill == true and truck.balance.aboard < @capacity {
        <button class="small end" on.click={@intent = :fill(truck)}>"Log a fill"</button>
      }
    </header>
    <ol class="round">
      for i, stop in advised.round.stops {
        <StopCard stop={stop} name="stop {i + 1}">
          <RunList runs={stop.runs} may_log on.log={log_run(value)}/>
        </StopCard>
      }
    </ol>
  }
  <StartPicker from={edit @from} parks={parks} has_round={@next is not none}/>
  if advised.needs_fill and @next is not none {
    <p class="alert warning">
      "{@name}'s round leaves too little for any other thirsty tree, so this is for a full tank."
    </p>
  } else if advised.needs_fill {
    <p class="alert warning row">
      "{@name} has too little aboard for any thirsty tree, so this is for a full tank."
      <button class="small" on.click={@intent = :fill(truck)}>"Log a fill"</button>
    </p>
  }
  <h2>"With {liters_text(advised.liters)}, from {advised.place}"</h2>
  if advised.stops.is_empty() { <p class="empty">{why_no_offer(advised, @name)}</p> }
  for i, offer in advised.stops key offer.park_id {
    <OfferCard
      offer={offer}
      truck_id={truck.id}
      is_best={i == 0}
      may_log={not advised.needs_fill}
      on.log={log_run(value)}
    />
  }
  <p class="footnote">
    "Each park is a different use for the same water. Liters count for more on trees that are further behind, and a 5 km drive halves what they're worth. A stop that's taken is offered to no other truck until it's released, or the day ends."
  </p>
  if @intent is some(intent) {
    <NewEntry intent={intent} fleet={[truck]} write_offs={write_offs} on.close={@intent = none}/>
  }
}

fn why_no_offer(advised: Advice, truck: Str) -> Text {
  if advised.short_liters == 0 { return "No tree is short of water." }
  if advised.untaken_liters == 0 { return "All the trees that are short of water are taken." }
  or_taken = if advised.untaken_liters < advised.short_liters { "is taken, or " } else { "" }
  "Every tree that's short of water {or_taken}needs more than {truck}'s tank holds."
}

view OfferCard(offer: Offer, truck_id: Text, is_best: Bool, may_log: Bool, on.log: Stretch) {
  live how_far = if offer.distance == 0.0 { "Right here" } else { "{offer.distance} km away" }

  <article class="card stop" class.best={is_best}>
    <header class="row">
      <h3><a href="/parks/{offer.park_id}">{offer.name}</a></h3>
      if is_best { <span class="badge primary end">"Most good"</span> }
    </header>
    <p class="muted">"{@how_far} · {stop_cards.water_text(offer.runs)}"</p>
    <RunList runs={offer.runs} may_log={may_log} on.log={on.log(value)}/>
    <button
      class.primary={is_best}
      aria-label="Take this stop in {offer.name}"
      on.click={await changes.take_stop(stop_cards.proposal(truck_id, offer))}
    >
      "Take this stop"
    </button>
  </article>
}
