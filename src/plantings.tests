import test_tabs { css }
import server/scenarios
import ./main { play }
import ./summary
import ./town { planting, small_town }

with scenarios

test "the supervisor adds, edits and removes trees by the range" with test_tabs {
  play(() => {
    town = small_town()
    tab = town.sue.open_tab("/parks/{town.mill}")
    tab.click("Add trees")
    tab.type("First tag", "120")
    tab.type("Last tag", "129")
    tab.type("Species", "Birch")
    tab.type("Planted on", "2027-02-01")
    tab.click("Add")
    tab.click("Edit 101–110")
    tab.type("Tree size", "large")
    tab.click("Save")
    tab.click("Remove 111–115")
    tab.click("Remove")
    expect tab.texts(css(".plantings td")).filter(it => it != "") == [
      "101–110", "Oak", "Large", "Feb 23, 2027",
      "120–129", "Birch", "Medium", "Feb 1, 2027",
    ]

    crew_tab = town.ann.open_tab("/parks/{town.mill}")
    expect crew_tab.is_visible("101–110")
    expect ["Add trees", "Edit 101–110", "Remove 101–110"].all(it => not crew_tab.is_visible(it))
  })
}

test "a planting is refused whole if a tag is taken, or if its day hasn't come" {
  play(() => {
    town = small_town()
    expect town.sue.send(
      Server.plantings.add(town.ash, planting(95, 102, "Elm", :small, 1))
    ) fails e and e.message == "Tag 101 is already on a tree in Mill Green."
    expect town.sue.send(Server.plantings.add(town.ash, planting(1, 2, "Elm", :small, -1))) fails e
      and e.message.contains("hasn't come yet")
    expect town.ann.send(Server.plantings.list(town.ash)).map(it => it.tags.label()) == ["201–220"]
  })
}

test "a planting that has grown can't be removed from a screen that's out of date" {
  play(() => {
    town = small_town()
    seen = copy town.sue.send(Server.plantings.list(town.ash))[0]
    town.sue.send(Server.plantings.add(town.ash, planting(221, 225, "Lime", :large, 20)))
    expect town.sue.send(Server.plantings.remove(Seen.of(seen))) fails e
      and e.message == "Trees 201–220 have changed since you saw them."
  })
}

test "a planting day whose year has slipped is refused, as an entry's is" with test_tabs {
  play(() => {
    town = small_town()
    tab = town.sue.open_tab("/parks/{town.mill}")
    is_new = each(true, false)
    tab.click(if is_new { "Add trees" } else { "Edit 111–115" })
    if is_new {
      for (label, typed) in [("First tag", "120"), ("Last tag", "129"), ("Species", "Birch")] {
        tab.type(label, typed)
      }
    }

    tab.type("Planted on", "1027-02-27")
    tab.click(if is_new { "Add" } else { "Save" })
    expect town.sue.send(Server.summary.of_park(town.mill)).shortfall.trees == 10
    expect tab.has_text(css("form"), "That's too long ago. Check the year.")
  })
}
