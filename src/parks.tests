import test_tabs { css }
import server/scenarios
import ./account { joined, signed_in }
import ./main { play }

with scenarios

test "the supervisor adds and moves a park, and no two share a name" with test_tabs {
  play(() => {
    supervisor = signed_in("admin")
    _ = supervisor.send(Server.parks.add(ParkDetails { name: "Mill Green", position: units.yard }))
    tab = supervisor.open_tab("/parks")
    tab.click("Add a park")
    tab.type("Name", "mill green")
    tab.type("Km east of the yard", "-3")
    tab.type("Km north of the yard", "4")
    tab.click("Add")
    expect tab.is_visible("Another park has that name.")
    tab.type("Name", "Ash Field")
    tab.click("Add")
    expect tab.is_visible("5.0 km from the yard")
    tab.click("Edit park")
    tab.type("Km north of the yard", "0")
    tab.click("Save")
    expect tab.is_visible("3.0 km from the yard")

    crew_tab = joined("ann").open_tab("/parks")
    expect crew_tab.texts(css("article h2")) == ["Ash Field", "Mill Green"]
    expect not crew_tab.is_visible("Add a park")
    crew_tab.click("Ash Field")
    expect not crew_tab.is_visible("Edit park")
  })
}
