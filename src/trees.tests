import calls { Edit }
import test_tabs { css }
import server/scenarios
import ./logging
import ./main { play }
import ./testing/entries { fill, rain, run }
import ./testing/town { planting, small_town }

with scenarios, test_tabs

test "a tree's screen shows how its need built up, and just the entries that reached it" {
  play(() => {
    town = small_town()
    for done in [
      fill(town.otter, 900),
      run(town.otter, 101, 103, 25),
      run(town.otter, 104, 105, 9),
    ] {
      _ = town.log(done, ago: 72h)
    }

    for done in [rain(town.mill, 2.0), rain(town.ash, 30.0)] {
      _ = town.sue.send(Server.logging.add(done, Clock.now() - 24h))
    }

    tab = town.ann.open_tab("/parks/{town.mill}")
    tab.click(css(".tile", text: "103"))
    expect tab.is_visible("Tree 103, Oak")
    expect tab.texts(css(".stats dd")) == ["Fine", "30 L", "3.0", "Feb 26"]
    expect tab.texts(css(".chart .muted")) == ["23", "24", "25", "26", "27", "28", "1"]
    expect tab.texts(css(".chart .figure")) == ["0", "10", "20", "5", "15", "20", "30"]
    expect tab.attribute(css(".chart li:last-child div"), "style")?.contains("36px") == true
    expect tab.texts(css(".entry strong")) == ["Rain on Mill", "Watered 101–103 in Mill"]
    tab.visit("/trees/999")
    expect tab.is_visible("No tree has the tag 999.")
  })
}

test "a tree that's written off leaves the summary, and can't be watered by a later run" {
  play(() => {
    town = small_town()
    _ = town.log(fill(town.otter, 900), ago: 2h)
    expect not town.ann.open_tab("/trees/105").is_visible("Write off as dead")
    tab = town.sue.open_tab("/trees/105")
    tab.click("Write off as dead")
    expect town.log(run(town.otter, 105, 105, 1)) fails e
      and e.message.starts_with("Tree 105 has been written off")
    _ = town.log(run(town.otter, 101, 110, 5), ago: 1h)
    expect town.ann.open_tab("/").texts(css(".thirstiest"))[1..]
      == ["101–104 55 L each", "106–110 55 L each"]
    tab.click("Mill")
    expect tab.texts(css(".lost a")) == ["105"] and tab.is_visible("9 of 14")
    tab.click("105")
    tab.click("It's alive after all")
    expect town.ann.open_tab("/").texts(css(".thirstiest"))[1] == "101–110 55 L each"
  })
}

test "when a tree's planting day is moved past a run, that run stops counting for it" {
  play(() => {
    town = small_town()
    _ = town.log(fill(town.otter, 900), ago: 72h)
    _ = town.log(run(town.otter, 101, 110, 25), ago: 72h)
    (days_ago, need, was_watered) = each((4, 30, true), (3, 30, true), (2, 20, false))
    (seen, moved) =
      (planting(101, 110, "Oak", :medium, 6), planting(101, 110, "Oak", :medium, days_ago))
    _ = town.sue.send(Server.plantings.update(seen.tags, Edit.of(seen, moved)))
    condition = town.ann.send(Server.trees.story(101)).condition
    expect condition.need == need
    expect (condition.last_watered is not none) == was_watered
  })
}
