// Every park at a glance.
import ../../share/units { yard }
import ../../src/account
import ../../src/parks
import ./layout { Shell }
import ./park_forms { NewPark }

view ParksScreen() at "/parks" in Shell {
  live all_parks = await Server.parks.list()
  live is_supervisor = await Server.account.is_supervisor()
  var is_adding = false

  <title>"Parks"</title>
  <header>
    <h1>"Parks"</h1>
    if @is_supervisor {
      <button class="primary" on.click={@is_adding = true}>"Add a park"</button>
    }
  </header>
  if @all_parks.is_empty() { <p class="empty">"There are no parks yet."</p> }
  <div class="cards">
    for park in @all_parks {
      <article class="card">
        <h2><a href="/parks/{park.id}">{park.details.name}</a></h2>
        <p class="muted">"{yard.distance_to(park.details.position)} km from the yard"</p>
      </article>
    }
  </div>
  if @is_adding { <NewPark on.close={@is_adding = false}/> }
}
