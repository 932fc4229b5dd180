// The compact table beside the log.
import extra/data_table { column }
import ../../share/units { liters_text }
import ../../src/summary { ParkSummary, Summary }
import ./levels { Dot, Legend }

pub view SummaryTable(overall: Summary) {
  live columns = [
    column("name", "Park", cell_class: "wrap"),
    column("thirstiest", "Thirstiest trees", cell_class: "wrap", has_data: false),
    column("shortfall.tankloads", "Loads"),
  ]
  live table = data_table.table(overall.parks, park => park.id, @columns)
  live short = overall.shortfall

  <section class="card summary">
    <header>
      <h2>"Shortfall"</h2>
      <p class="total"><strong class="number">"{@short.tankloads}"</strong>" tankloads"</p>
    </header>
    <data_table.Table
      table={@table}
      label="Shortfall by park"
      empty="There are no parks yet."
      cards={false}
    >
      view cell(park, field) {
        match field {
          "name" => {
            <a class="row-link" href="/parks/{park.id}">{park.name}</a>
            <small>"{park.shortfall.trees} of {park.tree_count} short"</small>
          }
          "thirstiest" => <Thirstiest park={park}/>
          else => <strong class="loads" class.muted={park.shortfall.trees == 0}>
            "{park.shortfall.tankloads}"
          </strong>
        }
      }
    </data_table.Table>
    <Legend/>
    <p class="footnote">
      "{@short.trees.with_noun("tree is", "trees are")} short of water, by {liters_text(@short.liters)}. A tankload is {liters_text(overall.tankload)}."
    </p>
  </section>
}

view Thirstiest(park: ParkSummary) {
  live in_need = park.stretches.filter(it => it.condition.need > 0)

  if @in_need.is_empty() { <span class="muted">"None needs water"</span> }
  for stretch in @in_need[..min(2, @in_need.size)] key stretch.tags.first {
    <div class="thirstiest">
      <Dot level={stretch.condition.level}/>
      <strong>{stretch.tags.label()}</strong>
      <span class="muted">" {liters_text(stretch.condition.need)} each"</span>
    </div>
  }
}
