// One park and its trees.
import ../../share/units { yard }
import ../../src/account
import ../../src/parks
import ../../src/plantings
import ./layout { Shell }
import ./park_forms { ParkEditor }
import ./planting_table { PlantingTable }

view ParkScreen(id: Text) at "/parks/{id}" in Shell {
  live park = await Server.parks.one(id)
  live planted = await Server.plantings.list(id)
  live is_supervisor = await Server.account.is_supervisor()
  var is_editing = false

  <title>{@park.details.name}</title>
  <header>
    <hgroup>
      <h1>{@park.details.name}</h1>
      <p>"{yard.distance_to(@park.details.position)} km from the yard"</p>
    </hgroup>
    if @is_supervisor { <button on.click={@is_editing = true}>"Edit park"</button> }
  </header>
  <PlantingTable park_id={id} planted={@planted} may_change={@is_supervisor}/>
  if @is_editing {
    <ParkEditor park={@park} on.close={@is_editing = false}/>
  }
}
