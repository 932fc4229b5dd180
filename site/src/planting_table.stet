// What's planted in a park, with a supervisor's buttons to add, edit and remove trees.
import calls { Seen }
import editing { Draft }
import icons { Icon }
import locale
import extra/data_table { column }
import ../../share/tags { TagRange }
import ../../share/thirst_rule { TreeSize }
import ../../src/plantings { Planting, Stock }
import ./changes
import ./forms { Field, FormButtons, FormDialog, TagFields }
import ./tables

pub view PlantingTable(park_id: Text, planted: List<Planting>, may_change: Bool) {
  live columns = [
    column("tags.first", "Tags"),
    column("stock.species", "Species"),
    column("stock.size", "Size"),
    column("stock.planted_on", "Planted"),
    data_table.actions_column("Actions", width: 96),
  ]
  live table = data_table.table(planted, planting => planting.tags.label(), @columns)
  var is_adding = false

  <section class="plantings">
    <header>
      <h2>"Plantings"</h2>
      if may_change { <button on.click={@is_adding = true}>"Add trees"</button> }
    </header>
    <tables.Table table={@table} label="Plantings" empty="Nothing is planted here yet.">
      view cell(planting, field) {
        match field {
          "tags.first" => <strong>{planting.tags.label()}</strong>
          "stock.planted_on" => "{locale.date(planting.stock.planted_on)}"
          "actions" => if may_change { <PlantingButtons planting={planting}/> }
          else => "{@table.cell_text(planting, field)}"
        }
      }
    </tables.Table>
  </section>
  if @is_adding {
    <NewPlanting park_id={park_id} on.close={@is_adding = false}/>
  }
}

view PlantingButtons(planting: Planting) {
  live decision = calls.deciding_on(planting)
  live label = planting.tags.label()
  var is_editing = false
  var is_removing = false

  // On a card, a button that's directly in this cell has negative margins, so two would overlap.
  <div class="row-buttons">
    <button class="ghost icon small" aria-label="Edit {@label}" on.click={@is_editing = true}>
      <Icon name={icons.pencil}/>
    </button>
    <button class="ghost icon small" aria-label="Remove {@label}" on.click={@is_removing = true}>
      <Icon name={icons.trash_2}/>
    </button>
  </div>
  if @is_editing {
    <PlantingEditor planting={planting} on.close={@is_editing = false}/>
  }
  if @is_removing {
    <RemovalForm seen={@decision.seen} on.close={@is_removing = false}/>
  }
}

view NewPlanting(park_id: Text, on.close) {
  var draft = Draft<Planting>.blank()

  <FormDialog title="New trees" on.close={on.close()}>
    <form
      edits={edit @draft}
      key={park_id}
      on.submit={
        await changes.add_planting(park_id, form)
        on.close()
      }
    >
      <TagFields range={edit @draft.tags}/>
      <StockFields stock={edit @draft.stock}/>
      <FormButtons accept="Add" on.cancel={on.close()}/>
    </form>
  </FormDialog>
}

view PlantingEditor(planting: Planting, on.close) {
  var draft = Draft.of(planting)

  <FormDialog title="Trees {planting.tags.label()}" on.close={on.close()}>
    <form
      edits={edit @draft}
      key={planting.tags.first}
      on.submit={
        await changes.update_planting(planting.tags, form)
        on.close()
      }
    >
      <p>"Narrow the tags to change only some of these trees."</p>
      <TagFields range={edit @draft.tags}/>
      <StockFields stock={edit @draft.stock}/>
      <FormButtons accept="Save" on.cancel={on.close()}/>
    </form>
  </FormDialog>
}

view RemovalForm(seen: Seen<Planting>, on.close) {
  var draft = Draft<TagRange>.blank().preset((edit range) => range.set(seen.value.tags))

  <FormDialog title="Remove trees from {seen.value.tags.label()}" on.close={on.close()}>
    <form
      edits={edit @draft}
      key={seen.value.tags.first}
      on.submit={
        await changes.remove_trees(seen, form)
        on.close()
      }
    >
      <p>"This is for trees that were added by mistake. Narrow the tags to remove only some."</p>
      <TagFields range={edit @draft}/>
      <FormButtons accept="Remove" is_destructive on.cancel={on.close()}/>
    </form>
  </FormDialog>
}

view StockFields(edit stock: Draft<Stock>) {
  <Field label="Species" value={edit @stock.species} required/>
  <div class="fields">
    <label>
      "Tree size"
      <select value={edit @stock.size}>
        for size in TreeSize.all { <option value={size.name}>{size.name}</option> }
      </select>
    </label>
    <Field label="Planted on" type="date" value={edit @stock.planted_on} required/>
  </div>
}
