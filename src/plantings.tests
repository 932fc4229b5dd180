import test_tabs { BrowserTab, css }
import server/scenarios { TestClient, wait }
import ./main { play }
import ./summary
import ./testing/accounts { invited }
import ./testing/entries { fill, run, set_struck }
import ./testing/town { Town, parched_town, planting, small_town, unplanted_town }
import ./trees

with scenarios

test "the supervisor adds, edits and removes trees by the range" with test_tabs {
  play(() => {
    town = small_town()
    tab = town.sue.open_tab("/parks/{town.mill}")
    tab.click("Add trees")
    tab.type("First tag", "120")
    tab.type("Last tag", "129")
    tab.type("Species", "Birch")
    tab.type("Planted on", "2027-02-01")
    tab.click("Add")
    tab.click("Edit 101–110")
    tab.type("Tree size", "large")
    tab.click("Save")
    tab.click("Remove 111–115")
    tab.click("Remove")
    expect tab.texts(css(".plantings td")).filter(it => it != "") == [
      "101–110", "Oak", "Large", "Feb 23, 2027",
      "120–129", "Birch", "Medium", "Feb 1, 2027",
    ]

    crew_tab = town.ann.open_tab("/parks/{town.mill}")
    expect crew_tab.is_visible("101–110")
    expect ["Add trees", "Edit 101–110", "Remove 101–110"].all(it => not crew_tab.is_visible(it))
  })
}

test "a planting is refused whole if a tag is taken, or if its day hasn't come" {
  play(() => {
    town = small_town()
    expect town.sue.send(
      Server.plantings.add(town.ash, planting(95, 102, "Elm", :small, 1))
    ) fails e and e.message == "Tag 101 is already on a tree in Mill."
    expect town.sue.send(Server.plantings.add(town.ash, planting(1, 2, "Elm", :small, -1))) fails e
      and e.message.contains("hasn't come yet")
    expect town.ann.send(Server.plantings.list(town.ash)).map(it => it.tags.label()) == ["201–220"]
  })
}

test "a planting that has grown can't be removed from a screen that's out of date" {
  play(() => {
    town = small_town()
    seen = copy town.sue.send(Server.plantings.list(town.ash))[0]
    town.sue.send(Server.plantings.add(town.ash, planting(221, 225, "Lime", :large, 20)))
    expect town.sue.send(Server.plantings.remove(Seen.of(seen), seen.tags)) fails e
      and e.message == "Trees 201–220 have changed since you saw them."
  })
}

test "a planting day whose year has slipped is refused, as an entry's is" with test_tabs {
  play(() => {
    town = small_town()
    tab = town.sue.open_tab("/parks/{town.mill}")
    is_new = each(true, false)
    tab.click(if is_new { "Add trees" } else { "Edit 111–115" })
    if is_new {
      for (label, typed) in [("First tag", "120"), ("Last tag", "129"), ("Species", "Birch")] {
        tab.type(label, typed)
      }
    }

    tab.type("Planted on", "1027-02-27")
    tab.click(if is_new { "Add" } else { "Save" })
    expect town.sue.send(Server.summary.of_park(town.mill)).shortfall.trees == 10
    expect tab.has_text(css("form"), "That's too long ago. Check the year.")
  })
}

// ## Part of a planting

// Mill has elms from tag 101, which each need 100 L. Entry 2 gave 101–120 that yesterday.
fn town_with_elms_to(last: Tag) -> Town {
  town = unplanted_town()
  town.sue.send(Server.plantings.add(town.mill, planting(101, last, "Elm", :medium, 30)))
  _ = town.log(fill(town.otter, 2_000), ago: 24h)
  _ = town.log(run(town.otter, 101, 120, 100), ago: 24h)
  town
}

fn submit_range(tab: BrowserTab, first: Str, last: Str, accept: Str) {
  tab.type("First tag", first)
  tab.type("Last tag", last)
  tab.click(accept)
}

fn figures(tab: BrowserTab) -> List<Text> { tab.texts(css(".stats dd")) }
fn ranges(tab: BrowserTab) -> List<Text> { tab.texts(css(".plantings td strong")) }

fn remove_from(user: TestClient, seen: Planting, first: Tag, last: Tag) {
  user.send(Server.plantings.remove(Seen.of(seen), TagRange { first, last }))
}

test "tags that were added by mistake are removed, though the real ones are watered"
    with test_tabs {
  play(() => {
    town = town_with_elms_to(410)
    tab = town.sue.open_tab("/parks/{town.mill}")
    expect figures(tab) == ["290 of 310", "29,000 L", "14.5"]
    tab.click("Remove 101–410")
    expect tab.value("First tag") == "101" and tab.value("Last tag") == "410"
    submit_range(tab, "115", "130", "Remove")
    expect tab.has_text(css("form"), "Entry 2 waters some of these trees")
    submit_range(tab, "141", "411", "Remove")
    expect tab.has_text(css("form"), "That reaches outside this planting, which is 101–410.")
    expect remove_from(town.ann, planting(101, 410, "Elm", :medium, 30), 141, 410) fails e
      and e.kind is :forbidden
    expect town.ann.send(Server.summary.of_park(town.mill)).tree_count == 310

    submit_range(tab, "141", "410", "Remove")
    expect figures(tab) == ["20 of 40", "2,000 L", "1.0"] and ranges(tab) == ["101–140"]
    expect not tab.is_visible("First tag")
    town.sue.send(Server.plantings.add(town.ash, planting(141, 141, "Elm", :medium, 30)))
  })
}

test "a removal stays inside its planting, and stops at the first and last tags of a run" {
  play(() => {
    town = small_town()
    _ = (town.log(fill(town.otter, 500)), town.log(run(town.otter, 104, 106, 10)))
    oaks = planting(101, 110, "Oak", :medium, 6)
    for (first, last) in [(100, 101), (110, 111), (111, 115), (201, 220)] {
      expect remove_from(town.sue, oaks, first, last) fails e and e.message.contains("outside")
    }

    for (first, last) in [(101, 104), (105, 105), (106, 110)] {
      expect remove_from(town.sue, oaks, first, last) fails e and e.message.starts_with("Entry 2")
    }

    remove_from(town.sue, oaks, 107, 108)
    remove_from(town.sue, planting(101, 106, "Oak", :medium, 6), 103, 103)
    expect town.ann.send(Server.plantings.list(town.mill)).map(it => it.tags.label())
      == ["101–102", "104–106", "109–110", "111–115"]
  })
}

test "once one of its trees is removed, a run that was struck out can't be restored" {
  play(() => {
    town = small_town()
    _ = (town.log(fill(town.otter, 500)), town.log(run(town.otter, 201, 210, 10)))
    set_struck(town.ann, 2, true)
    remove_from(town.sue, planting(201, 220, "Lime", :large, 20), 205, 205)
    expect set_struck(town.sue, 2, false) fails e and e.message == "No tree has the tag 205."
    town.sue.send(Server.plantings.add(town.mill, planting(205, 205, "Lime", :large, 20)))
    expect set_struck(town.sue, 2, false) fails e and e.message.contains("in another park")
  })
}

test "watered trees are moved to another park while their run is struck out" {
  play(() => {
    town = parched_town()
    _ = (town.log(fill(town.otter, 2_000)), town.log(run(town.otter, 121, 130, 100)))
    expect town.remove_from_mill(121, 130) fails e and e.message.starts_with("Entry 2 waters")
    set_struck(town.sue, 2, true)
    town.remove_from_mill(121, 130)
    town.plant_oaks(town.ash, 121, 130)
    set_struck(town.sue, 2, false)
    expect town.ann.send(Server.trees.story(121)).park == "Ash" and town.need(121) == 0
  })
}

test "editing some trees splits their planting, and editing them back joins it" with test_tabs {
  play(() => {
    town = town_with_elms_to(140)
    tab = town.sue.open_tab("/parks/{town.mill}")
    tab.click("Edit 101–140")
    expect tab.value("First tag") == "101" and tab.value("Last tag") == "140"
    tab.type("Tree size", "large")
    submit_range(tab, "131", "141", "Save")
    expect tab.has_text(css("form"), "That reaches outside this planting, which is 101–140.")
    submit_range(tab, "131", "135", "Save")
    expect ranges(tab) == ["101–130", "131–135", "136–140"]
    expect figures(tab) == ["20 of 40", "2,250 L", "1.2"]

    tab.click("Edit 131–135")
    tab.type("Tree size", "medium")
    tab.click("Save")
    expect ranges(tab) == ["101–140"] and figures(tab) == ["20 of 40", "2,000 L", "1.0"]
  })
}

test "a form starts with the whole planting again, whatever was last typed in it" with test_tabs {
  (open, close) =
    each(("Edit 101–110", "Cancel"), ("Edit 101–110", "Save"), ("Remove 101–110", "Cancel"))
  play(() => {
    town = small_town()
    tab = town.sue.open_tab("/parks/{town.mill}")
    tab.click(open)
    submit_range(tab, "103", "104", close)
    tab.click(open)
    expect tab.value("First tag") == "101" and tab.value("Last tag") == "110"
  })
}

test "an edit of part of a planting has the same checks, and leaves a dead tree written off" {
  play(() => {
    town = small_town()
    town.write_off([104])
    oaks = planting(101, 110, "Oak", :medium, 6)
    for (edited, reason) in [
      (planting(103, 105, "Ash", :small, -1), "hasn't come yet"),
      (planting(103, 105, "Ash", :small, 20_000), "too long ago"),
      (planting(100, 105, "Ash", :small, 1), "outside"),
      (planting(111, 115, "Ash", :small, 1), "outside"),
    ] {
      expect town.sue.send(Server.plantings.update(oaks.tags, Edit.of(oaks, edited))) fails e
        and e.message.contains(reason)
    }

    ashes = planting(103, 105, "Ash", :small, 1)
    editing = Server.plantings.update(oaks.tags, Edit.of(oaks, ashes))
    expect town.ann.send(editing) fails e and e.kind is :forbidden
    _ = town.sue.send(editing)
    expect town.ann.send(Server.plantings.list(town.mill))[..3]
      == [planting(101, 102, "Oak", :medium, 6), ashes, planting(106, 110, "Oak", :medium, 6)]
    expect town.ann.send(Server.trees.written_off(town.mill)) == [104]
    expect town.sue.send(editing) fails e
      and e.message == "Trees 101–110 have changed since you saw them."
  })
}

test "a supervisor is stopped if another edits the planting while her form is open" with test_tabs {
  (open, accept) = each(("Edit 101–110", "Save"), ("Remove 101–110", "Remove"))
  play(() => {
    town = small_town()
    tab = town.sue.open_tab("/parks/{town.mill}")
    tab.click(open)
    tab.type("First tag", "105")
    (oaks, elms) = (planting(101, 110, "Oak", :medium, 6), planting(101, 110, "Elm", :medium, 6))
    _ = invited("cy", :supervisor).0.send(Server.plantings.update(oaks.tags, Edit.of(oaks, elms)))
    wait(5s)
    tab.click(accept)
    expect tab.has_text(css("form"), "changed")
    expect town.ann.send(Server.plantings.list(town.mill))[0] == elms
  })
}
