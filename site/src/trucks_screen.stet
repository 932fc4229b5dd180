// Where each truck's water has gone. A supervisor adds and edits trucks here.
import editing { Draft }
import icons { Icon }
import extra/data_table { column }
import ../../share/units { liters_text }
import ../../src/account
import ../../src/trucks { ListedTruck, TruckDetails }
import ./changes
import ./forms { Field, FormButtons, FormDialog }
import ./layout { Shell }
import ./tables

view TrucksScreen() at "/trucks" in Shell {
  live fleet = await Server.trucks.list()
  live is_supervisor = await Server.account.is_supervisor()
  live columns = [
    column("details.name", "Truck"),
    column("details.capacity", "Tank"),
    column("balance.loaded", "Loaded"),
    column("balance.poured", "Poured"),
    column("balance.dumped", "Dumped"),
    column("balance.aboard", "Aboard"),
    data_table.actions_column("Actions"),
  ]
  live table = data_table.table(@fleet, truck => truck.id, @columns)
  var is_adding = false
  var edited_id: Text? = none

  <title>"Trucks"</title>
  <header>
    <hgroup>
      <h1>"Trucks"</h1>
      <p>"Every liter loaded has been poured, has been dumped or is still aboard."</p>
    </hgroup>
    if @is_supervisor {
      <button class="primary" on.click={@is_adding = true}>"Add a truck"</button>
    }
  </header>
  <dl class="stats">
    <div><dt>"Loaded"</dt><dd>{liters_text(@fleet.sum(it => it.balance.loaded))}</dd></div>
    <div><dt>"= Poured"</dt><dd>{liters_text(@fleet.sum(it => it.balance.poured))}</dd></div>
    <div><dt>"+ Dumped"</dt><dd>{liters_text(@fleet.sum(it => it.balance.dumped))}</dd></div>
    <div><dt>"+ Aboard"</dt><dd>{liters_text(@fleet.sum(it => it.balance.aboard))}</dd></div>
  </dl>
  <tables.Table table={@table} label="Trucks" empty="There are no trucks yet.">
    view cell(truck, field) {
      match field {
        "details.name" => <strong>{truck.details.name}</strong>
        "details.capacity" => "{liters_text(truck.details.capacity)}"
        "balance.loaded" => "{liters_text(truck.balance.loaded)}"
        "balance.poured" => "{liters_text(truck.balance.poured)}"
        "balance.dumped" => "{liters_text(truck.balance.dumped)}"
        "balance.aboard" => "{liters_text(truck.balance.aboard)}"
        else => if @is_supervisor {
          <button
            class="ghost icon small"
            aria-label="Edit {truck.details.name}"
            on.click={@edited_id = truck.id}
          >
            <Icon name={icons.pencil}/>
          </button>
        }
      }
    }
  </tables.Table>
  if @is_adding { <NewTruck on.close={@is_adding = false}/> }
  if @fleet.first_where(it => it.id == @edited_id) is some(truck) {
    <TruckEditor truck={truck} on.close={@edited_id = none}/>
  }
}

view NewTruck(on.close) {
  var draft = Draft<TruckDetails>.blank()

  <FormDialog title="New truck" on.close={on.close()}>
    <form
      edits={edit @draft}
      key={1}
      on.submit={
        await changes.add_truck(form)
        on.close()
      }
    >
      <TruckFields truck={edit @draft}/>
      <FormButtons accept="Add" on.cancel={on.close()}/>
    </form>
  </FormDialog>
}

view TruckEditor(truck: ListedTruck, on.close) {
  var draft = Draft.of(truck.details)

  <FormDialog title="Edit a truck" on.close={on.close()}>
    <form
      edits={edit @draft}
      key={truck.id}
      on.submit={
        await changes.update_truck(truck.id, form)
        on.close()
      }
    >
      <TruckFields truck={edit @draft}/>
      <FormButtons accept="Save" on.cancel={on.close()}/>
    </form>
  </FormDialog>
}

view TruckFields(edit truck: Draft<TruckDetails>) {
  <Field label="Name" value={edit @truck.name} required autofocus/>
  <Field label="Tank size, in liters" inputmode="numeric" value={edit @truck.capacity} required/>
}
