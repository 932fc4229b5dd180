// A park's own gauge, beside the readings for every park. Each tree needs 100 L until rain comes,
// and 4 mm is worth 10 L to it.
import test_tabs { BrowserTab, css }
import server/scenarios
import ../share/units { Millimeters }
import ./log
import ./logging
import ./main { play }
import ./rule
import ./summary
import ./testing/entries { correct, rain, set_struck }
import ./testing/town { Town, parched_town }

with scenarios

// `hour` counts from midnight today, in UTC. Returns the entry's number.
fn log_rain(town: Town, park_id: Text?, depth: Millimeters, hour: Int = 9) -> Int {
  town.sue.send(Server.logging.add(rain(park_id, depth), Clock.now().round_down(24h) + 1h * hour))
}

// What each tree needs in Mill, and then in Ash.
fn needs(town: Town) -> List<Int> {
  parks = town.ann.send(Server.summary.overall()).parks.sorted_by(it => it.id != town.mill)
  parks.flat_map(park => park.stretches.map(it => Int(it.condition.need)))
}

test "a park's own readings add up, and replace that day's readings for every park" {
  play(() => {
    town = parched_town(in_mill: 10, in_ash: 10)
    readings: List<(Text?, Millimeters)> = [(none, 10.0), (town.mill, 6.0)]
    first = each(0, 1)
    for i in [first, 1 - first] { _ = log_rain(town, readings[i].0, readings[i].1) }
    expect needs(town) == [85, 75]
    _ = log_rain(town, town.mill, 2.0)
    expect needs(town) == [80, 75]
    set_struck(town.sue, 2 - first, true)
    expect needs(town) == [95, 75]
    set_struck(town.sue, 3, true)
    expect needs(town) == [75, 75]
  })
}

test "readings on different days both count, until one is moved to the other's day" {
  play(() => {
    town = parched_town(in_mill: 10, in_ash: 10)
    _ = (log_rain(town, town.mill, 6.0, hour: -1), log_rain(town, none, 10.0, hour: 0))
    expect needs(town) == [70, 75]
    correct(town.sue, 1, rain(town.mill, 6.0), moved_by: 1h)
    expect needs(town) == [85, 75]
  })
}

test "the days are the rule's, so another time zone can put two readings on one" {
  play(() => {
    town = parched_town(in_mill: 10, in_ash: 10)
    _ = (log_rain(town, town.mill, 6.0, hour: -1), log_rain(town, none, 10.0, hour: 0))
    town.sue.send(Server.rule.set_time_zone("Asia/Tokyo"))
    expect needs(town) == [85, 75]
  })
}

test "each of a park's readings is rounded down by itself, and counts even if that leaves nothing" {
  play(() => {
    town = parched_town(in_mill: 10, in_ash: 10)
    _ = (log_rain(town, none, 10.0), log_rain(town, none, 2.0))
    _ = (log_rain(town, town.mill, 0.3), log_rain(town, town.mill, 0.3))
    expect needs(town) == [100, 70]
  })
}

test "a tree's screen lists a reading that was set aside, and says why" with test_tabs {
  play(() => {
    town = parched_town(in_mill: 10, in_ash: 10)
    _ = log_rain(town, none, 4.0, hour: -1)
    _ = (log_rain(town, none, 10.0, hour: 7), log_rain(town, town.mill, 6.0, hour: 8))
    tab = town.ann.open_tab("/trees/101")
    expect tab.texts(css(".chart .figure"))[12..] == ["90", "85"]
    expect tab.texts(css(".entry .amount, .entry .badge"))
      == ["6.0 mm", "Set aside", "10.0 mm", "4.0 mm"]
    expect tab.has_text(css(".entries li:nth-child(2)"), "The park's own gauge was used that day.")
    for elsewhere in ["/trees/201", "/"] {
      expect not town.ann.open_tab(elsewhere).is_visible("Set aside")
    }

    set_struck(town.sue, each(2, 3), true)
    expect town.ann.open_tab("/trees/101").texts(css(".entry .badge")) == ["Struck out"]
  })
}

test "a reading is shown as set aside, even if the park's own is on another page" {
  play(() => {
    town = parched_town(in_mill: 10, in_ash: 10)
    _ = log_rain(town, town.mill, 6.0, hour: 0)
    for _ in 0..20 { _ = log_rain(town, none, 1.0) }
    expect town.ann.send(Server.log.page(:tree(101), 1)).entries.count(it => it.is_set_aside) == 20
  })
}

fn type_rain(tab: BrowserTab, place: Str, millimeters: Str) {
  tab.click("Log rain")
  tab.type("Where", place)
  tab.type("Millimeters since the last reading", millimeters)
  tab.click("Log it")
}

test "a gauge that stayed dry sets aside the readings for every park" with test_tabs {
  play(() => {
    town = parched_town()
    tab = town.sue.open_tab("/")
    type_rain(tab, "Every park", "24")
    expect needs(town) == [40, 40] and tab.texts(css(".total")) == ["0.0 tankloads"]
    type_rain(tab, "Mill", "0")
    expect needs(town) == [100, 40] and tab.texts(css(".total")) == ["1.5 tankloads"]
    tree = town.ann.open_tab("/trees/101")
    expect tree.texts(css(".entry .amount, .entry .badge")) == ["0.0 mm", "Set aside", "24.0 mm"]
    expect tree.is_visible("The park's own gauge was used that day.")
    type_rain(tab, "Mill", "4")
    expect needs(town) == [90, 40]

    third = town.sue.open_tab("/entries/3")
    third.click("Correct")
    third.type("Millimeters since the last reading", "0")
    third.click("Save the correction")
    expect needs(town) == [100, 40]
    for number in [2, 3] { set_struck(town.sue, number, true) }

    expect needs(town) == [40, 40]
    type_rain(tab, "Every park", "0")
    expect tab.is_visible("Logged as entry 4.") and needs(town) == [40, 40]
  })
}

test "a reading that's blank or below nothing is refused" with test_tabs {
  play(() => {
    tab = parched_town(in_mill: 10, in_ash: 10).sue.open_tab("/")
    type_rain(tab, "Mill", each("", "-1", "−1", "-0.1"))
    expect tab.count(css(".field-error")) == 1 and tab.is_visible("Nothing is logged here yet.")
  })
}
