import test_tabs { css }
import server/scenarios
import ./main { play }
import ./plantings
import ./testing/accounts { joined, signed_in }
import ./testing/entries { fill, run }
import ./testing/town { planting, small_town }

with scenarios

test "the supervisor adds and moves a park, and no two share a name" with test_tabs {
  play(() => {
    supervisor = signed_in("admin")
    _ = supervisor.send(Server.parks.add(ParkDetails { name: "Mill Green", position: units.yard }))
    tab = supervisor.open_tab("/parks")
    tab.click("Add a park")
    tab.type("Name", "mill green")
    tab.type("Km east of the yard", "-3")
    tab.type("Km north of the yard", "4")
    tab.click("Add")
    expect tab.is_visible("Another park has that name.")
    tab.type("Name", "Ash Field")
    tab.click("Add")
    expect tab.is_visible("5.0 km from the yard")
    tab.click("Edit park")
    tab.type("Km north of the yard", "0")
    tab.click("Save")
    expect tab.is_visible("3.0 km from the yard")

    crew_tab = joined("ann").open_tab("/parks")
    expect crew_tab.texts(css("article h2")) == ["Ash Field", "Mill Green"]
    expect not crew_tab.is_visible("Add a park")
    crew_tab.click("Ash Field")
    expect not crew_tab.is_visible("Edit park")
  })
}

test "a park shows each of its trees, and lists the thirstiest first" with test_tabs {
  play(() => {
    town = small_town()
    _ = (
      town.log(fill(town.otter, 900), ago: 72h),
      town.log(run(town.otter, 103, 106, 50), ago: 72h),
    )
    tab = town.ann.open_tab("/parks")
    expect tab.texts(css(".needs"))
      == ["20 of 20 short · 1.5 tankloads", "6 of 15 short · 0.2 tankloads"]
    expect [".parched", ".thirsty", ".fine"].map(it => tab.count(css(".dots {it}"))) == [20, 6, 9]

    tab.click("Mill")
    expect tab.texts(css(".stats dd")) == ["6 of 15", "360 L", "0.2"]
    expect tab.texts(css(".tile.thirsty")) == ["101", "102", "107", "108", "109", "110"]
    expect tab.texts(css(".stretches td")).chunks(5).map(row => row.join(" | ")) == [
      "101–102 | Oak | Never | 6.0 | 60 L",
      "107–110 | Oak | Never | 6.0 | 60 L",
      "103–106 | Oak | Feb 26, 2027 | 3.0 | 30 L",
      "111–115 | Rowan | Never | 2.0 | 10 L",
    ]
  })
}

test "of trees that are all parched, those that have waited longest come first" with test_tabs {
  play(() => {
    town = small_town()
    _ = town.log(fill(town.otter, 900), ago: 24h * 15)
    _ = town.log(run(town.otter, 201, 205, 10), ago: 24h * 12)
    _ = town.log(run(town.otter, 201, 210, 10), ago: 24h * 14)
    expect town.ann.open_tab("/parks/{town.ash}").texts(css(".stretches strong"))
      == ["211–220", "206–210", "201–205"]
  })
}

test "neighbors of different species are listed apart, however alike their needs" with test_tabs {
  play(() => {
    town = small_town()
    town.sue.send(Server.plantings.add(town.ash, planting(221, 222, "Elm", :large, 20)))
    expect town.ann.open_tab("/parks/{town.ash}").texts(css(".stretches strong"))
      == ["201–220", "221–222"]
  })
}
