// The compact table beside the log.
import icons { Icon }
import extra/data_table { column }
import ../../share/units { liters_text }
import ../../src/rounds { Board, Round }
import ../../src/summary { ParkSummary }
import ./levels { Dot, Legend }
import ./tables

pub view SummaryTable(board: Board) {
  live overall = board.summary
  live columns = [
    column("name", "Park", cell_class: "wrap"),
    column("thirstiest", "Thirstiest trees", cell_class: "wrap", has_data: false),
    column("shortfall.tankloads", "Loads"),
  ]
  var query = tables.all_rows
  live table =
    data_table.table(@overall.parks, park => park.id, @columns, @query, on.query: @query = value)
  live short = @overall.shortfall

  <section class="card summary">
    <header>
      <h2>"Shortfall"</h2>
      <div>
        <p class="total"><strong class="number">"{@short.tankloads}"</strong>" tankloads"</p>
        <p class="untaken muted">"{board.untaken_loads} in no stop"</p>
      </div>
    </header>
    <tables.Table
      table={@table}
      label="Shortfall by park"
      empty="There are no parks yet."
      cards={false}
    >
      view cell(park, field) {
        match field {
          "name" => {
            <a class="row-link" href="/parks/{park.id}">{park.name}</a>
            <small>"{park.shortfall.trees} of {park.tree_count} short"</small>
            <TrucksDue park_id={park.id} rounds={board.rounds}/>
          }
          "thirstiest" => <Thirstiest park={park}/>
          else => <strong class="loads" class.muted={park.shortfall.trees == 0}>
            "{park.shortfall.tankloads}"
          </strong>
        }
      }
    </tables.Table>
    <Legend/>
    <p class="footnote">
      "{@short.trees.with_noun("tree is", "trees are")} short of water, by {liters_text(@short.liters)}. A tankload is {liters_text(@overall.tankload)}."
    </p>
  </section>
}

view TrucksDue(park_id: Text, rounds: List<Round>) {
  live due =
    rounds.filter(round => round.stops.any(it => it.park_id == park_id and not it.runs.is_empty()))

  if not @due.is_empty() {
    <div class="trucks-due">
      <Icon name={icons.truck}/>{@due.map(it => copy it.truck).join(", ")}
    </div>
  }
}

view Thirstiest(park: ParkSummary) {
  live in_need = park.stretches.filter(it => it.condition.need > 0)

  if @in_need.is_empty() { <span class="muted">"None needs water"</span> }
  for stretch in @in_need[..min(2, @in_need.size)] key stretch.tags.first {
    <div class="thirstiest">
      <Dot level={stretch.condition.level}/>
      <strong>{stretch.tags.label()}</strong>
      <span class="muted">" {liters_text(stretch.condition.need)} each"</span>
    </div>
  }
}
