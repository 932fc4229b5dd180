// The fields that say what was done, for a new entry or a correction.
import editing { Draft }
import ../../share/tags
import ../../share/units { liters_text }
import ../../share/work { Load, Reading, Report, Run, Work }
import ../../share/write_off { WriteOffs }
import ../../src/parks { ListedPark }
import ../../src/trucks { ListedTruck }
import ./forms { Field, TagFields }

// Work that has just happened follows every write-off, whatever the device's clock says.
const after_everything = Moment.from_seconds(500_000_000_000)

// With no time, the work has just happened. `standing` is the version that's being corrected.
pub view WorkFields(
  edit done: Draft<Work>,
  at: Moment?,
  standing: Report? = none,
  fleet: List<ListedTruck>,
  all_parks: List<ListedPark>,
  write_offs: WriteOffs,
) {
  if @done.fill.is_on() {
    <LoadFields label="Liters loaded" load={edit @done.fill} fleet={fleet}/>
  }
  if @done.run.is_on() {
    <RunFields run={edit @done.run} fleet={fleet}/>
    if @done.run.value() is some(typed) {
      <RunTotal run={as_it_would_be_saved(typed, at else after_everything, standing, write_offs)}/>
    }
  }
  if @done.dump.is_on() {
    <LoadFields label="Liters dumped" load={edit @done.dump} fleet={fleet}/>
  }
  if @done.rain.is_on() {
    <RainFields reading={edit @done.rain} all_parks={all_parks}/>
  }
}

view LoadFields(label: Str, edit load: Draft<Load>, fleet: List<ListedTruck>) {
  <TruckField truck_id={edit @load.truck_id} fleet={fleet}/>
  <Field label={label} inputmode="numeric" value={edit @load.liters} required/>
}

view RunFields(edit run: Draft<Run>, fleet: List<ListedTruck>) {
  <TruckField truck_id={edit @run.truck_id} fleet={fleet}/>
  <TagFields range={edit @run.tags}/>
  <Field label="Liters for each tree" inputmode="numeric" value={edit @run.liters_each} required/>
}

fn as_it_would_be_saved(typed: Run, at: Moment, standing: Report?, write_offs: WriteOffs) -> Run {
  typed.with_skips(at, standing, tag => write_offs.get(tag)?.any(it => it.covers(at)) else false)
}

view RunTotal(run: Run) {
  <output>
    <div>
      "{run.tree_count().with_noun("tree", "trees")} × {liters_text(run.liters_each)} = {liters_text(run.liters())}"
    </div>
    if not run.skipped.is_empty() {
      <div class="muted">"Skips {tags.list_text(run.skipped)} (written off)"</div>
    }
  </output>
}

view TruckField(edit truck_id: Draft<Text>, fleet: List<ListedTruck>) {
  <label>
    "Truck"
    <select value={edit @truck_id}>
      for truck in fleet {
        <option value={truck.id}>
          "{truck.details.name} ({liters_text(truck.balance.aboard)} aboard now)"
        </option>
      }
    </select>
  </label>
}

view RainFields(edit reading: Draft<Reading>, all_parks: List<ListedPark>) {
  <label>
    "Where"
    <select value={edit @reading.park_id}>
      <option value="">"Every park"</option>
      for park in all_parks { <option value={park.id}>{park.details.name}</option> }
    </select>
  </label>
  <Field
    label="Millimeters since the last reading"
    inputmode="decimal"
    value={edit @reading.depth}
    required
  />
}
