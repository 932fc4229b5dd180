// The fields that say what was done, for a new entry or a correction.
import editing { Draft }
import ../../share/units { liters_text }
import ../../share/work { Load, Reading, Run, Work }
import ../../src/parks { ListedPark }
import ../../src/trucks { ListedTruck }
import ./forms { Field, TagFields }

pub view WorkFields(edit done: Draft<Work>, fleet: List<ListedTruck>, all_parks: List<ListedPark>) {
  if @done.fill.is_on() {
    <LoadFields label="Liters loaded" load={edit @done.fill} fleet={fleet}/>
  }
  if @done.run.is_on() { <RunFields run={edit @done.run} fleet={fleet}/> }
  if @done.dump.is_on() {
    <LoadFields label="Liters dumped" load={edit @done.dump} fleet={fleet}/>
  }
  if @done.rain.is_on() {
    <RainFields reading={edit @done.rain} all_parks={all_parks}/>
  }
}

view LoadFields(label: Str, edit load: Draft<Load>, fleet: List<ListedTruck>) {
  <TruckField truck_id={edit @load.truck_id} fleet={fleet}/>
  <Field label={label} inputmode="numeric" value={edit @load.liters} required/>
}

view RunFields(edit run: Draft<Run>, fleet: List<ListedTruck>) {
  <TruckField truck_id={edit @run.truck_id} fleet={fleet}/>
  <TagFields range={edit @run.tags}/>
  <Field label="Liters for each tree" inputmode="numeric" value={edit @run.liters_each} required/>
  if @run.value() is some(typed) {
    <output>
      "{typed.tags.count().with_noun("tree", "trees")} × {liters_text(typed.liters_each)} = {liters_text(typed.liters())}"
    </output>
  }
}

view TruckField(edit truck_id: Draft<Text>, fleet: List<ListedTruck>) {
  <label>
    "Truck"
    <select value={edit @truck_id}>
      for truck in fleet {
        <option value={truck.id}>
          "{truck.details.name} ({liters_text(truck.balance.aboard)} aboard now)"
        </option>
      }
    </select>
  </label>
}

view RainFields(edit reading: Draft<Reading>, all_parks: List<ListedPark>) {
  <label>
    "Where"
    <select value={edit @reading.park_id}>
      <option value="">"Every park"</option>
      for park in all_parks { <option value={park.id}>{park.details.name}</option> }
    </select>
  </label>
  <Field
    label="Millimeters since the last reading"
    inputmode="decimal"
    value={edit @reading.depth}
    required
  />
}
