// Every change that can be undone, from one table. Each is pressed in an outage, and then made
// again once it has been undone, if it never arrived, and while it still stands.
import calls { Edit, Seen }
import test_server { every_time }
import test_tabs { BrowserTab, css, open_blank_tab, role }
import server/scenarios { Checkpoint, checkpoint, wait }
import ../../share/thirst_rule { usual_rule }
import ../log
import ../main { play }
import ../parks { ParkDetails }
import ../people { Person }
import ../plantings { Planting, Stock }
import ../rounds
import ../rule
import ../stops
import ../testing/accounts { id_of, sign_in_by_form }
import ../testing/clock { let_pass }
import ../testing/entries { correct, fill, run, set_struck }
import ../testing/outages { press, press_during, press_unheard }
import ../testing/town { Town, parched_town, planting }
import ../trees
import ../trucks { TruckDetails }

with scenarios, test_tabs

table Change    | address: Str | opener: Str      | button: Str {
  plan          | "/rounds"    | ""               | "Save the plan"
  stop          | "/next"      | ""               | "Take this stop in Mill"
  correction    | "/entries/2" | "Correct"        | "Save the correction"
  strike        | "/entries/2" | "Strike out"     | "Strike out this entry"
  restoration   | "/entries/2" | "Restore"        | "Restore this entry"
  write_off     | "/trees/105" | ""               | "Write off as dead"
  revival       | "/trees/105" | ""               | "It's alive after all"
  disabling     | "/people"    | ""               | "Disable ann@example.com"
  enabling      | "/people"    | ""               | "Enable ann@example.com"
  promotion     | "/people"    | ""               | "Make ann@example.com supervisor"
  invitation    | "/people"    | ""               | "Invite"
  new_truck     | "/trucks"    | "Add a truck"    | "Add"
  truck_edit    | "/trucks"    | "Edit Otter"     | "Save"
  new_park      | "/parks"     | "Add a park"     | "Add"
  park_edit     | "MILL"       | "Edit park"      | "Save"
  new_planting  | "MILL"       | "Add trees"      | "Add"
  planting_edit | "MILL"       | "Edit 101–130"   | "Save"
  removal       | "MILL"       | "Remove 101–130" | "Remove"
  rule_edit     | "/rule"      | ""               | "Save the rule"
  time_zone     | "/"          | ""               | "Use Europe/Oslo time"
}

fn Change.typing(self) -> List<(Text, Text)> {
  match self {
    :plan => [("Stops for Otter", "1")]
    :correction => [("Last tag", "212"), ("Why (optional)", "Misread")]
    :strike | :restoration => [("Why (optional)", "Misread")]
    :invitation => [("Their name", "Cy"), ("Their email", "Cy@example.com")]
    :new_truck => [("Name", "Vole"), ("Tank size, in liters", "900")]
    :truck_edit => [("Tank size, in liters", "2500")]
    :new_park => [("Name", "Elm"), ("Km east of the yard", "2"), ("Km north of the yard", "3")]
    :park_edit => [("Name", "Elm")]
    // These join the planting that ends at 130.
    :new_planting => [
      ("First tag", "131"), ("Last tag", "135"), ("Species", "Oak"), ("Planted on", "2027-01-30"),
    ]
    :planting_edit => [("Species", "Elm")]
    :rule_edit => [("Medium, L a day", "12")]
    else => []
  }
}

fn Change.fill_in(self, tab: BrowserTab) {
  is_open = tab.is_visible(role(:dialog))
  if self is :plan and is_open { return }
  if not is_open and not @opener.is_empty() { tab.click(@opener) }
  for (label, text) in @typing() { tab.type(label, text) }
  if self is :plan { tab.click("Show the plan") }
}

data Scene { town: Town, change: Change, tab: BrowserTab, since: Checkpoint }

// Entry 2 is a run of 201–210, and its correction comes to skip 211. The change is ready to press.
fn set_scene(change: Change) -> Scene {
  (town, tab) = (parched_town(), open_blank_tab())
  town.write_off([211])
  _ = town.log(fill(town.otter, 2_000))
  _ = town.log(run(town.otter, 201, 210, 10))
  scene = Scene { town, change, tab, since: checkpoint() }
  if change is :restoration | :revival | :enabling { scene.undo() }

  tab.set_time_zone("Europe/Oslo")
  tab.visit(change.address.replace("MILL", "/parks/{town.mill}"))
  sign_in_by_form(tab, "admin", "a-password")
  change.fill_in(tab)
  scene
}

// Whether the change holds now.
fn Scene.is_made(self) -> Bool {
  (sue, history) = (@town.sue, @town.sue.send(Server.log.history(2)))
  match @change {
    :plan | :stop => not @stop_ids().is_empty()
    :correction => history.entry.says.report.work.liters() == 110
    :strike => history.entry.is_struck
    :restoration => not history.entry.is_struck
    :write_off => sue.send(Server.trees.story(105)).is_written_off
    :revival => not sue.send(Server.trees.story(105)).is_written_off
    :disabling => @person("ann")?.is_disabled == true
    :enabling => @person("ann")?.is_disabled == false
    :promotion => @person("ann")?.role == :supervisor
    :invitation => @person("Cy") is not none
    :new_truck => sue.send(Server.trucks.list()).any(it => it.details.name == "Vole")
    :truck_edit => sue.send(Server.trucks.list()).any(it => it.details.capacity == 2_500)
    :new_park | :park_edit => sue.send(Server.parks.list()).any(it => it.details.name == "Elm")
    :new_planting => @in_mill().any(it => it.tags.last == 135)
    :planting_edit => @in_mill().any(it => it.stock.species == "Elm")
    :removal => @in_mill().is_empty()
    :rule_edit | :time_zone => sue.send(Server.rule.current()) != usual_rule
  }
}

// The supervisor undoes it on another device. A truck or a park can only be renamed.
fn Scene.undo(self) {
  (town, sue) = (@town, @town.sue)
  match @change {
    :plan | :stop => for id in @stop_ids() { sue.send(Server.stops.release(id)) }
    :correction => correct(sue, 2, run(town.otter, 201, 210, 10))
    :strike | :restoration => set_struck(sue, 2, @change is :restoration)
    :write_off | :revival => sue.send(Server.trees.set_written_off(105, @change is :revival))
    :disabling | :enabling =>
      sue.send(Server.people.set_disabled(id_of(sue, "ann"), @change is :enabling))
    :promotion => sue.send(Server.people.set_role(id_of(sue, "ann"), :crew))
    :invitation => sue.send(Server.people.withdraw(@person("Cy")?.id else panic("he's invited")))
    :new_truck => for truck in sue.send(Server.trucks.list()) {
      if truck.details.name != "Vole" { continue }
      renaming = Edit.of(truck.details, TruckDetails { ..truck.details, name: "Shrew" })
      _ = sue.send(Server.trucks.update(truck.id, renaming))
    }
    :truck_edit => town.resize(town.otter, 2_000)
    :new_park | :park_edit => for park in sue.send(Server.parks.list()) {
      if park.details.name != "Elm" { continue }
      name = if @change is :new_park { "Yew" } else { "Mill" }
      _ = sue.send(Server.parks.update(park.id, Edit.of(park.details, ParkDetails {
        ..park.details,
        name,
      })))
    }
    :new_planting => sue.send(
      Server.plantings.remove(Seen.of(@in_mill()[0]), planting(131, 135, "Oak", :medium, 30).tags)
    )
    :planting_edit => for elms in @in_mill() {
      oaks = Planting { ..elms, stock: Stock { ..elms.stock, species: "Oak" } }
      _ = sue.send(Server.plantings.update(elms.tags, Edit.of(elms, oaks)))
    }
    :removal => sue.send(Server.plantings.add(town.mill, planting(101, 130, "Oak", :medium, 30)))
    :rule_edit | :time_zone =>
      _ = sue.send(Server.rule.update(Edit.of(sue.send(Server.rule.current()), usual_rule)))
  }
}

fn Scene.stop_ids(self) -> List<Text> {
  @town.sue.send(Server.rounds.board()).rounds.flat_map(round => round.stops.map(it => copy it.id))
}

fn Scene.person(self, name: Str) -> Person? {
  @town.sue.send(Server.people.list()).first_where(it => it.name == name)
}

fn Scene.in_mill(self) -> List<Planting> { @town.sue.send(Server.plantings.list(@town.mill)) }

fn Scene.mails(self) -> Int {
  wait(20s)
  @since.outgoing_calls("MAIL").size
}

// How many there are of each thing that a change can add.
fn Scene.counts(self) -> List<Int> {
  [
    @stop_ids().size,
    @town.sue.send(Server.log.history(2)).versions.size,
    @town.sue.send(Server.trucks.list()).size,
    @town.sue.send(Server.parks.list()).size,
    @mails(),
  ]
}

// The longer gap is past the day for which Stet itself remembers a call.
test "a change that was saved unheard, and has been undone, is carried out when it's made again" {
  set_time_limit(10m)
  (change, is_canceled, gap) =
    (Change.all[each(0..Change.all.size)], each(true, false), each(10m, 30h))
  play(() => {
    scene = set_scene(change)
    press_unheard(scene.tab, change.button)
    if is_canceled and scene.tab.is_visible(role(:dialog)) { scene.tab.click("Cancel") }
    expect scene.is_made()
    scene.undo()
    expect not scene.is_made()

    let_pass(gap)
    change.fill_in(scene.tab)
    press(scene.tab, change.button)
    expect scene.is_made()
    expect not scene.tab.is_visible(role(:dialog))
  })
}

test "a change that never arrived is carried out when it's pressed again" {
  set_time_limit(10m)
  change = Change.all[each(0..Change.all.size)]
  play(() => {
    scene = set_scene(change)
    press_during(scene.tab, change.button, :lost_request(every_time))
    expect not scene.is_made()
    press(scene.tab, change.button)
    expect scene.is_made() and not scene.tab.is_visible(role(:dialog))
  })
}

// A change that isn't listed has no button left to press, or nothing that it could add.
test "a form that was saved unheard, and still stands, ends with nothing added when it's sent again" {
  set_time_limit(10m)
  change = each<Change>(
    :plan, :correction, :strike, :restoration, :invitation, :new_truck, :new_park, :new_planting,
  )
  gap = each(0s, 10h, 30h)
  play(() => {
    scene = set_scene(change)
    press_unheard(scene.tab, change.button)
    before = scene.counts()
    let_pass(gap)
    press(scene.tab, change.button)
    expect scene.is_made() and scene.counts() == before
    expect not scene.tab.is_visible(role(:dialog)) and not scene.tab.is_visible(css(".form-error"))
  })
}

test "an invitation is mailed again if it has expired, or if sending it again never arrived" {
  has_expired = each(true, false)
  play(() => {
    scene = set_scene(:invitation)
    if has_expired {
      press_unheard(scene.tab, "Invite")
      let_pass(24h * 8)
    } else {
      scene.tab.click("Invite")
      wait(1m)
      scene.change.fill_in(scene.tab)
      press_during(scene.tab, "Invite", :lost_request(every_time))
    }

    expect scene.mails() == 1
    press(scene.tab, "Invite")
    expect scene.mails() == 2 and scene.tab.value("Their name") == ""
  })
}
