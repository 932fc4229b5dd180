import test_tabs { css }
import server/scenarios { anonymous }
import ./main { play }
import ./testing/accounts { joined, signed_in }
import ./testing/entries { dump, fill, run }
import ./testing/town { small_town }

with scenarios

test "the supervisor adds and edits a truck, and no two share a name" with test_tabs {
  play(() => {
    supervisor = signed_in("admin")
    _ = supervisor.send(Server.trucks.add(TruckDetails { name: "Otter", capacity: 2_000 }))
    tab = supervisor.open_tab("/trucks")
    tab.click("Add a truck")
    tab.type("Name", "otter")
    tab.type("Tank size, in liters", "3000")
    tab.click("Add")
    expect tab.is_visible("Another truck has that name.")
    tab.type("Name", "Heron")
    tab.click("Add")
    tab.click("Edit Otter")
    tab.type("Tank size, in liters", "2500")
    tab.click("Save")
    expect tab.texts(css("tbody strong")) == ["Otter", "Heron"]
    expect tab.is_visible("2,500 L") and tab.is_visible("3,000 L")
  })
}

test "a crew reads the trucks but can't change them, and a visitor can do neither" with test_tabs {
  play(() => {
    otter = TruckDetails { name: "Otter", capacity: 2_000 }
    (id, ann) = (signed_in("admin").send(Server.trucks.add(otter)), joined("ann"))
    tab = ann.open_tab("/trucks")
    expect tab.is_visible("Otter")
    expect not tab.is_visible("Add a truck") and not tab.is_visible("Edit Otter")

    heron = TruckDetails { name: "Heron", capacity: 3_000 }
    expect ann.send(Server.trucks.add(heron)) fails e and e.kind is :forbidden
    expect ann.send(Server.trucks.update(id, Edit.of(otter, heron))) fails e
      and e.kind is :forbidden
    expect anonymous().send(Server.trucks.list()) fails e and e.kind is :signed_out
  })
}

test "the screen accounts for each truck's water, and for all of it" with test_tabs {
  play(() => {
    town = small_town()
    for done in [
      fill(town.otter, 1_900),
      run(town.otter, 201, 220, 60),
      dump(town.otter, 250),
      fill(town.heron, 70),
    ] {
      _ = town.log(done)
    }

    tab = town.ann.open_tab("/trucks")
    expect tab.texts(css("tbody td"))[..6]
      == ["Otter", "2,000 L", "1,900 L", "1,200 L", "250 L", "450 L"]
    expect tab.texts(css(".stats dd")) == ["1,970 L", "1,200 L", "250 L", "520 L"]
  })
}
