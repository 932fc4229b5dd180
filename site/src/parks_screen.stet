// Every park at a glance, with a mark for each tree.
import ../../share/units { yard }
import ../../src/account
import ../../src/summary { ParkSummary }
import ./layout { Shell }
import ./levels { Dot, Legend }
import ./park_forms { NewPark }

view ParksScreen() at "/parks" in Shell {
  live overall = await Server.summary.overall()
  live is_supervisor = await Server.account.is_supervisor()
  var is_adding = false

  <title>"Parks"</title>
  <header>
    <h1>"Parks"</h1>
    if @is_supervisor {
      <button class="primary" on.click={@is_adding = true}>"Add a park"</button>
    }
  </header>
  if @overall.parks.is_empty() { <p class="empty">"There are no parks yet."</p> } else { <Legend/> }
  <div class="cards">
    for park in @overall.parks { <ParkCard park={park}/> }
  </div>
  if @is_adding { <NewPark on.close={@is_adding = false}/> }
}

view ParkCard(park: ParkSummary) {
  <article class="card park">
    <h2><a href="/parks/{park.id}">{park.name}</a></h2>
    <p class="muted">"{yard.distance_to(park.position)} km from the yard"</p>
    <div class="dots" aria-hidden="true">
      for stretch in park.stretches.sorted_by(it => it.tags.first) key stretch.tags.first {
        for tag in stretch.tags.first..=stretch.tags.last key tag {
          <Dot level={stretch.condition.level}/>
        }
      }
    </div>
    <p class="needs">
      "{park.shortfall.trees} of {park.tree_count} short · {park.shortfall.tankloads} tankloads"
    </p>
  </article>
}
