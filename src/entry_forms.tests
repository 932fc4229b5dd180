// Logging work through the page. What an outage does to that is in lost_replies/new_entries.tests.
import test_tabs { css }
import server/scenarios { becomes_true, wait }
import ./main { play }
import ./testing/entries { dump, fill }
import ./testing/forms { type_run }
import ./testing/town { small_town }

with scenarios, test_tabs

test "a driver tops up, waters and dumps the rest, while the supervisor watches" {
  play(() => {
    town = small_town()
    _ = town.log(fill(town.otter, 300))
    (tab, office) = (town.ann.open_tab("/"), town.sue.open_tab("/"))
    tab.click("Fill Otter")
    expect tab.value("Liters loaded") == "1700"
    tab.click("Log it")
    type_run(tab, "Otter", "101", "110", "50")
    expect tab.is_visible("10 trees × 50 L = 500 L")
    tab.click("Log it")
    expect tab.is_visible("Logged as entry 3.")
    expect becomes_true(
      5s,
      () => office.texts(css(".truck header p"))
        == ["1,500 L of 2,000", "0 L of 2,000", "0 L of 3,000"],
    )
    expect office.attribute(css(".truck:first-child .gauge div"), "style")?.contains("75%") == true

    tab.click("Dump from Otter")
    tab.click("Log it")
    expect tab.texts(css(".amount")) == ["−1,500 L", "−500 L", "+1,700 L", "+300 L"]
  })
}

test "a driver whose screen is out of date is told why the run is refused, and can mend it" {
  play(() => {
    town = small_town()
    _ = town.log(fill(town.otter, 600))
    tab = town.ann.open_tab("/")
    type_run(tab, "Otter", "101", "110", "50")
    tab.set_network(:late_request(2s))
    tab.click("Log it")
    _ = town.log(dump(town.otter, 200))
    expect becomes_true(
      10s,
      () => tab.has_text(css("form"), "That's 100 L more than Otter had aboard"),
    )
    tab.set_network(:ok)
    wait(10s)
    tab.type("Last tag", "108")
    tab.click("Log it")
    expect town.balance(town.otter).poured == 400
  })
}

test "tags that are the wrong way round are explained" {
  play(() => {
    tab = small_town().ann.open_tab("/")
    type_run(tab, "Otter", "110", "101", "50")
    tab.click("Log it")
    expect tab.has_text(css("form"), "Go from a lower tag to a higher one")
  })
}

test "the supervisor logs yesterday's rain, which a crew isn't offered" {
  play(() => {
    town = small_town()
    expect not town.ann.open_tab("/").is_visible("Log rain")
    tab = town.sue.open_tab("/")
    (place, headline) = each(("Every park", "Rain on every park"), ("Ash", "Rain on Ash"))
    tab.click("Log rain")
    tab.type("Where", place)
    tab.type("Millimeters since the last reading", "6.5")
    tab.click("This happened earlier")
    tab.type("When", "2027-02-28T07:15")
    tab.click("Log it")
    expect tab.texts(css(".entries h3, .entry strong, .byline, .amount"))
      == ["Sunday, February 28, 2027", headline, "7:15 AM · Supervisor · entry 1", "6.5 mm"]
  })
}

test "a tank that looks too full is flagged until the missing entry comes" {
  play(() => {
    town = small_town()
    _ = (town.log(fill(town.otter, 2_000), ago: 2h), town.log(fill(town.otter, 500)))
    tab = town.ann.open_tab("/")
    expect tab.count(css(".truck .warning")) == 1
    tab.click("Dump from Otter")
    expect tab.value("Liters dumped") == "2000"
    tab.click("Cancel")
    _ = town.log(dump(town.otter, 500), ago: 1h)
    expect becomes_true(5s, () => tab.count(css(".truck .warning")) == 0)
  })
}
