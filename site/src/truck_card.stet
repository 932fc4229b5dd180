// A truck's tank gauge and its next stop, with the buttons that log its work.
import ../../share/units { liters_text }
import ../../src/rounds { Round }
import ../../src/trucks { ListedTruck }
import ./new_entry { Intent }
import ./stop_cards

pub view TruckCard(truck: ListedTruck, round: Round?, on.log: Intent) {
  live name = truck.details.name
  live aboard = truck.balance.aboard
  live capacity = truck.details.capacity

  <article class="card truck">
    <header>
      <h2>{@name}</h2>
      <p><strong class="number">{liters_text(@aboard)}</strong>" of {@capacity.with_commas()}"</p>
    </header>
    <div class="gauge"><div style.width="{min(100, @aboard * 100 / @capacity)}%"></div></div>
    if @aboard > @capacity {
      <p class="warning">"That's more than the tank holds. Is a run or a dump missing?"</p>
    }
    if round?.stops.first_where(it => not it.runs.is_empty()) is some(next) {
      <p class="next-stop">
        "Next: "
        <strong>"{next.park} {stop_cards.tags_text(next.runs)}"</strong>
        " · "
        <span>"{liters_text(next.liters)}"</span>
        " "
        if next.needs_fill { <span class="badge warning">"Fill first"</span> }
      </p>
    }
    <div class="buttons">
      <button aria-label="Fill {@name}" on.click={on.log(:fill(truck))}>"Fill"</button>
      <button aria-label="Water trees from {@name}" on.click={on.log(:run(truck))}>"Water"</button>
      <button aria-label="Dump from {@name}" on.click={on.log(:dump(truck))}>"Dump"</button>
      <a class="button ghost" href="/next?truck={truck.id}" aria-label="Where next for {@name}">
        "Where next?"
      </a>
    </div>
  </article>
}
