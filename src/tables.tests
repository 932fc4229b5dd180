// Tables that have more rows than fit on one page, and tables on narrow screens.
import test_tabs { BoundingBox, BrowserTab, css }
import server/scenarios { TestClient }
import ./main { play }
import ./plantings
import ./testing/accounts { signed_in }
import ./testing/town { add_park, add_truck, parched_town, planting }
import ./trees

with scenarios, test_tabs

// A table's rows and its buttons for paging are both found by its label.
const summary = "Shortfall by park"
const stretches = "Trees, thirstiest first"

fn showing(tab: BrowserTab, label: Str) -> List<Text> {
  tab.texts(css(`table[aria-label="` + label + `"] td:first-child :is(a, strong)`))
}

fn page_button(label: Str, name: Str) -> Text {
  css(`nav[aria-label="` + label + `: pages"] [aria-label="` + name + `"]`)
}

// The name of each row, from the page that's showing to the last.
fn reachable(tab: BrowserTab, label: Str) -> List<Text> {
  var names = showing(tab, label)
  next = page_button(label, "Next page")
  while tab.is_visible(next) and not tab.is_disabled(next) {
    tab.click(next)
    names.extend(showing(tab, label))
  }

  names
}

fn numbered(noun: Str, count: Size) -> List<Text> {
  List.filled_by(count, i => "{noun} {(i + 1).zero_pad(2)}")
}

fn add_trucks(sue: TestClient, count: Size) {
  for name in numbered("Truck", count) { _ = add_truck(sue, name) }
}

// Limes and oaks by turns, so that each tag from 1 to `count` is a planting of its own.
fn plant_by_turns(sue: TestClient, park_id: Text, count: Size) {
  for tag in 1..=count {
    species = if tag % 2 == 1 { "Lime" } else { "Oak" }
    sue.send(Server.plantings.add(park_id, planting(tag, tag, species, :medium, 30)))
  }
}

test "a table with no rows says so, and has no pages" {
  play(() => {
    sue = signed_in("admin")
    expect sue.open_tab("/").is_visible("There are no parks yet.")
    tab = sue.open_tab("/trucks")
    expect tab.is_visible("There are no trucks yet.") and not tab.is_visible("Rows per page")
  })
}

test "the summary shows 30 thirsty parks at once" {
  play(() => {
    sue = signed_in("admin")
    for i, name in numbered("Park", 30) {
      oaks = planting(100 * i + 1, 100 * i + 20, "Oak", :medium, 30)
      sue.send(Server.plantings.add(add_park(sue, name, 1.0), oaks))
    }

    tab = sue.open_tab("/")
    expect showing(tab, summary) == numbered("Park", 30)
    expect tab.texts(css(".loads")) == List.filled(30, "1.0")
    expect tab.texts(css(".total")) == ["30.0 tankloads"]
  })
}

test "the last of 30 trucks can be reached and edited" {
  play(() => {
    sue = signed_in("admin")
    add_trucks(sue, 30)
    tab = sue.open_tab("/trucks")
    expect reachable(tab, "Trucks") == numbered("Truck", 30)
    tab.click("Edit Truck 30")
    tab.type("Tank size, in liters", "2500")
    tab.click("Save")
    expect tab.is_visible("2,500 L") and tab.is_visible("26–30 of 30")
    tab.type("Rows per page", "50")
    expect showing(tab, "Trucks") == numbered("Truck", 30) and tab.is_visible("Rows per page")
  })
}

test "each of 60 plantings can be reached, to edit or remove it" {
  play(() => {
    sue = signed_in("admin")
    park_id = add_park(sue, "Elm Walk", 1.0)
    plant_by_turns(sue, park_id, 60)
    tab = sue.open_tab("/parks/{park_id}")
    expect reachable(tab, "Plantings") == List.filled_by(60, i => "{i + 1}")
    tab.click("Edit 60")
    tab.type("Species", "Elm")
    tab.click("Save")
    tab.click(page_button("Plantings", "Previous page"))
    tab.click("Remove 30")
    tab.click("Remove")
    expect sue.send(Server.trees.story(60)).stock.species == "Elm"
    expect sue.send(Server.trees.story(30)) fails e and e.message == "No tree has the tag 30."
  })
}

test "removing the only row on the last page shows the rest" {
  play(() => {
    sue = signed_in("admin")
    park_id = add_park(sue, "Elm Walk", 1.0)
    plant_by_turns(sue, park_id, 26)
    tab = sue.open_tab("/parks/{park_id}")
    tab.click(page_button("Plantings", "Next page"))
    tab.click("Remove 26")
    tab.click("Remove")
    expect showing(tab, "Plantings") == List.filled_by(25, i => "{i + 1}")
  })
}

test "each of 30 rows of living trees can be reached" {
  play(() => {
    sue = signed_in("admin")
    park_id = add_park(sue, "The Avenue", 1.0)
    sue.send(Server.plantings.add(park_id, planting(1_001, 1_300, "Oak", :medium, 30)))
    for tag in 1_010..=1_300 by 10 { sue.send(Server.trees.set_written_off(tag, true)) }

    expect reachable(sue.open_tab("/parks/{park_id}"), stretches)
      == List.filled_by(30, i => "{1_001 + 10 * i}–{1_009 + 10 * i}")
  })
}

fn is_on_screen(button: BoundingBox, width: Int) -> Bool {
  0.0 <= button.x and button.x + button.width <= F64(width)
}

test "a planting's Edit and Remove buttons are side by side, and a finger's size on a phone" {
  play(() => {
    town = parched_town()
    tab = town.sue.open_tab("/parks/{town.mill}")
    for (width, least_size) in [(360, 44.0), (390, 44.0), (1_280, 24.0)] {
      tab.resize(width, 800)
      (pencil, bin) = (tab.bounding_box("Edit 101–130"), tab.bounding_box("Remove 101–130"))
      expect pencil.x + pencil.width <= bin.x and pencil.y == bin.y
      for button in [pencil, bin] {
        expect is_on_screen(button, width) and min(button.width, button.height) >= least_size
      }

      for (button, title) in [
        ("Edit 101–130", "Trees 101–130"),
        ("Remove 101–130", "Remove trees from 101–130"),
      ] {
        tab.tap(button)
        expect tab.texts(css("dialog h2")) == [title]
        tab.click("Cancel")
      }
    }
  })
}

// A row is a card on a narrow screen. The names and the tags are as long as they can be.
test "no button in a table covers another, or its row's title, at any width from 360 px" {
  set_time_limit(5m)
  play(() => {
    (sue, name) = (signed_in("admin"), "Wide".repeat(10))
    add_trucks(sue, 2)
    _ = add_truck(sue, name)
    park_id = add_park(sue, name, 1.0)
    plant_by_turns(sue, park_id, 2)
    sue.send(Server.plantings.add(park_id, planting(999_999_998, 999_999_999, name, :medium, 30)))
    for address in ["/", "/trucks", "/parks/{park_id}"] {
      tab = sue.open_tab(address)
      for width in [360, 390, 480, 600, 700, 720, 721, 767, 768, 769, 1_024, 1_280] {
        tab.resize(width, 800)
        parts = tab.bounding_boxes(css("table :is(button, td:first-child > strong)"))
        for i, part in parts { expect not parts[..i].any(other => other.overlaps(part)) }
      }

      tab.close()
    }
  })
}

// Every table is given the same number of rows, on either side of where a page may end.
test "each table has every row within reach, in either order, and counts any that aren't showing" {
  set_time_limit(5m)
  count = each<Size>(1, 25, 26, 101)
  play(() => {
    sue = signed_in("admin")
    add_trucks(sue, count)
    park_ids = numbered("Park", count).map(name => add_park(sue, name, 1.0))
    plant_by_turns(sue, park_ids[0], count)
    (park, tags) = ("/parks/{park_ids[0]}", List.filled_by(count, i => "{i + 1}"))
    for (address, label, heading, rows) in [
      ("/", summary, "Park", numbered("Park", count)),
      ("/trucks", "Trucks", "Truck", numbered("Truck", count)),
      (park, stretches, "Tags", tags),
      (park, "Plantings", "Tags", tags),
    ] {
      tab = sue.open_tab(address)
      for in_order in [rows, rows.reversed()] {
        tab.click(css(`table[aria-label="` + label + `"] th button`, text: heading))
        first_page = showing(tab, label).size
        expect first_page == count
          or (label != summary and tab.screen().contains("1–{first_page} of {count}"))
        expect reachable(tab, label) == in_order
      }

      tab.close()
    }
  })
}
