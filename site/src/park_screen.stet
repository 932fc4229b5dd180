// One park and its trees.
import locale
import extra/data_table { column }
import ../../share/units { liters_text, yard }
import ../../src/account
import ../../src/parks { ListedPark, ParkDetails }
import ../../src/plantings
import ../../src/summary
import ../../src/survey { Stretch }
import ../../src/trees
import ./layout { Shell }
import ./levels { Dot, Legend }
import ./park_forms { ParkEditor }
import ./planting_table { PlantingTable }
import ./tables

view ParkScreen(id: Text) at "/parks/{id}" in Shell {
  live park = await Server.summary.of_park(id)
  live planted = await Server.plantings.list(id)
  live lost = await Server.trees.written_off(id)
  live is_supervisor = await Server.account.is_supervisor()
  live details = ParkDetails { name: @park.name, position: @park.position }
  var is_editing = false

  <title>{@park.name}</title>
  <header>
    <hgroup>
      <h1>{@park.name}</h1>
      <p>"{yard.distance_to(@park.position)} km from the yard"</p>
    </hgroup>
    if @is_supervisor {
      <button on.click={@is_editing = true}>"Edit park"</button>
    }
  </header>
  if @park.tree_count > 0 {
    <dl class="stats">
      <div>
        <dt>"Trees short of water"</dt><dd>"{@park.shortfall.trees} of {@park.tree_count}"</dd>
      </div>
      <div><dt>"Shortfall"</dt><dd>{liters_text(@park.shortfall.liters)}</dd></div>
      <div><dt>"Tankloads"</dt><dd>"{@park.shortfall.tankloads}"</dd></div>
    </dl>
    <section>
      <header><h2>"Trees"</h2><Legend/></header>
      <TreeTiles stretches={@park.stretches}/>
      <StretchTable stretches={@park.stretches}/>
    </section>
  }
  if not @lost.is_empty() {
    <p class="row lost">
      "Written off:"
      for tag in @lost key tag { <a href="/trees/{tag}">"{tag}"</a> }
    </p>
  }
  <PlantingTable park_id={id} planted={@planted} may_change={@is_supervisor}/>
  if @is_editing {
    <ParkEditor park={ListedPark { id, details: @details }} on.close={@is_editing = false}/>
  }
}

view TreeTiles(stretches: List<Stretch>) {
  <div class="tiles">
    for stretch in stretches.sorted_by(it => it.tags.first) key stretch.tags.first {
      level = stretch.condition.level
      for tag in stretch.tags.first..=stretch.tags.last key tag {
        <a class="tile {level.name}" href="/trees/{tag}"><Dot level={level}/>"{tag}"</a>
      }
    }
  </div>
}

view StretchTable(stretches: List<Stretch>) {
  live columns = [
    column("tags.first", "Tags"),
    column("species", "Species"),
    column("condition.last_watered", "Last watered"),
    column("condition.days_behind", "Days behind"),
    column("condition.need", "Each needs"),
  ]
  live table = data_table.table(stretches, stretch => stretch.tags.label(), @columns)

  <tables.Table table={@table} label="Trees, thirstiest first" class="stretches">
    view cell(stretch, field) {
      match field {
        "tags.first" => <strong>
          <Dot level={stretch.condition.level}/>{stretch.tags.label()}
        </strong>
        "condition.last_watered" => "{stretch.condition.last_watered.map(day => locale.date(day)) else "Never"}"
        "condition.days_behind" => "{stretch.condition.days_behind}"
        "condition.need" => "{liters_text(stretch.condition.need)}"
        else => "{stretch.species}"
      }
    }
  </tables.Table>
}
