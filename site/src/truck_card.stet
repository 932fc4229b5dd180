// A truck's tank gauge, with the buttons that log its work.
import ../../share/units { liters_text }
import ../../src/trucks { ListedTruck }
import ./new_entry { Intent }

pub view TruckCard(truck: ListedTruck, on.log: Intent) {
  live name = truck.details.name
  live aboard = truck.balance.aboard
  live capacity = truck.details.capacity

  <article class="card truck">
    <header>
      <h2>{@name}</h2>
      <p><strong class="number">{liters_text(@aboard)}</strong>" of {@capacity.with_commas()}"</p>
    </header>
    <div class="gauge"><div style.width="{min(100, @aboard * 100 / @capacity)}%"></div></div>
    if @aboard > @capacity {
      <p class="warning">"That's more than the tank holds. Is a run or a dump missing?"</p>
    }
    <div class="buttons">
      <button aria-label="Fill {@name}" on.click={on.log(:fill(truck))}>"Fill"</button>
      <button aria-label="Water trees from {@name}" on.click={on.log(:run(truck))}>"Water"</button>
      <button aria-label="Dump from {@name}" on.click={on.log(:dump(truck))}>"Dump"</button>
      <a class="button ghost" href="/next?truck={truck.id}" aria-label="Where next for {@name}">
        "Where next?"
      </a>
    </div>
  </article>
}
