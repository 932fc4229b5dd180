import test_tabs { css }
import server/scenarios
import ./logging
import ./main { play }
import ./testing/entries { dump, fill, rain, run }
import ./testing/town { small_town }

with scenarios, test_tabs

test "the log reads in the order of the work, with late entries marked" {
  play(() => {
    town = small_town()
    expect town.ann.open_tab("/").is_visible("Nothing is logged here yet.")
    _ = town.log(fill(town.otter, 2_000), ago: 26h)
    _ = town.log(dump(town.otter, 250))
    _ = town.log(run(town.otter, 201, 220, 60), ago: 30m)
    _ = town.sue.send(Server.logging.add(rain(town.mill, 2.5), Clock.now() - 2h, "A shower"))

    tab = town.ann.open_tab("/")
    expect tab.texts(css(".entries h3")) == ["Monday, March 1, 2027", "Sunday, February 28, 2027"]
    expect tab.texts(css(".entry strong"))
      == ["Dumped from Otter", "Watered 201–220 in Ash", "Rain on Mill", "Filled Otter"]
    expect tab.texts(css(".amount")) == ["−250 L", "−1,200 L", "2.5 mm", "+2,000 L"]
    expect tab.texts(css(".entry .late")) == ["Logged 2h later", "Logged 1d 2h later"]
    expect tab.is_visible("8:30 AM · ann · entry 3") and tab.is_visible("60 L each from Otter")
    expect tab.is_visible("7:00 AM · Supervisor · entry 4") and tab.is_visible("A shower")
  })
}

test "the log can be narrowed, and its pages leave nothing out" {
  play(() => {
    town = small_town()
    for liters in 1..=21 { _ = town.log(fill(town.otter, liters)) }
    for done in [rain(none, 1.0), fill(town.heron, 99)] {
      _ = town.sue.send(Server.logging.add(done))
    }

    tab = town.sue.open_tab("/")
    expect tab.count(css(".amount")) == 20 and tab.texts(css(".amount"))[19] == "+4 L"
    tab.visit("/?page={each(2, 999)}")
    expect tab.texts(css(".amount")) == ["+3 L", "+2 L", "+1 L"]
    tab.type("Show", "My entries")
    expect tab.texts(css(".amount")) == ["+99 L", "1.0 mm"]
    tab.type("Show", "Rain")
    expect tab.texts(css(".amount")) == ["1.0 mm"]
    tab.type("Show", "Heron")
    expect tab.texts(css(".amount")) == ["+99 L"]
  })
}
