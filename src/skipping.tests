// Runs that skip dead trees.
import calls { Edit, Seen }
import test_tabs { BrowserTab, css }
import server/scenarios { kill, move_clock, start, becomes_true, wait }
import ../share/tags { Tag, TagRange }
import ../share/units { Liters }
import ../share/work { Run }
import ./log
import ./logging
import ./main { play }
import ./plantings
import ./summary
import ./testing/entries { correct, dump, fill, run, set_struck }
import ./testing/forms { type_run }
import ./testing/town { Town, parched_town, planting, town_with_dead_trees }
import ./trees

with scenarios, test_tabs

// Has Ann log a run from Heron, and returns the entry's number.
fn Town.water(self, first: Tag, last: Tag, each_gets: Liters = 100, ago: Duration = 0s) -> Int {
  @log(run(@heron, first, last, each_gets), ago: ago)
}

// Returns a line for each version of a run.
fn Town.versions(self, number: Int) -> List<Text> {
  @ann.send(Server.log.history(number)).versions.map(version => {
    :run(it) = version.says.report.work else panic("it's a run")
    "{it.tags.label()}, {it.liters()} L" + it.skipped.map(tag => ", not {tag}").join("")
  })
}

test "a run skips the dead trees in its row, and is one entry, even after a restart" {
  play(() => {
    town = town_with_dead_trees()
    expect town.shortfall() == 1.4
    expect town.water(101, 120) == 2
    if each(false, true) {
      kill()
      start([])
    }

    expect town.ann.send(Server.log.page(:everything, 1)).entries.size == 2
    expect town.versions(2) == ["101–120, 1800 L, not 105, not 112"]
    expect town.aboard(town.heron) == 200 and town.shortfall() == 0.5
  })
}

test "it's the water for the living trees that has to fit the tank, and be aboard" {
  play(() => {
    town = town_with_dead_trees()
    expect town.water(101, 123) fails e
      and e.message.starts_with("Heron's tank only holds 2,000 L.")
    _ = town.ann.send(Server.logging.add(dump(town.heron, 300)))
    expect town.water(101, 120) fails e
      and e.message.starts_with("That's 100 L more than Heron had aboard")
    _ = town.water(101, 119)
    expect town.aboard(town.heron) == 0
  })
}

test "a range may begin and end on dead trees, but needs a living one, and a tree on every tag" {
  play(() => {
    town = town_with_dead_trees()
    expect town.versions(town.water(105, 112)) == ["105–112, 600 L, not 105, not 112"]
    expect [104, 106, 111, 113].map(tag => town.need(tag)) == [100, 0, 0, 100]
    expect town.water(105, 105) fails e
      and e.message == "Tree 105 has been written off, so there's nothing to water."
    expect town.water(125, 131) fails e and e.message == "No tree has the tag 131."

    town.write_off([106])
    expect town.water(105, 106) fails e
      and e.message == "Trees 105–106 have all been written off, so there's nothing to water."
    expect correct(town.ann, 2, run(town.heron, 112, 112, 100)) fails e
      and e.message.starts_with("Tree 112 has been written off")
    expect town.aboard(town.heron) == 1_400
  })
}

test "a tree that's skipped still has to be in the run's park, and planted by its day" {
  play(() => {
    town = town_with_dead_trees()
    town.plant_oaks(town.ash, 131, 131)
    town.write_off([131])
    expect town.water(130, 131) fails e and e.message.starts_with("Tree 131 is in another park.")

    _ = town.water(101, 110)
    move_clock(24h)
    (seen, moved) = (planting(101, 130, "Oak", :medium, 31), planting(105, 105, "Oak", :medium, 0))
    _ = town.sue.send(Server.plantings.update(seen.tags, Edit.of(seen, moved)))
    expect town.water(104, 106, ago: 24h) fails e
      and e.message == "Tree 105 wasn't planted until 2027-03-02."

    // A correction may repeat what its entry says.
    correct(town.sue, 2, run(town.heron, 101, 111, 100))
    expect town.aboard(town.heron) == 1_000
  })
}

test "a late run skips a tree from the minute that it was written off" {
  play(() => {
    town = town_with_dead_trees()
    expect town.versions(town.water(101, 110, each_gets: 50, ago: 61m)) == ["101–110, 500 L"]
    expect town.versions(town.water(101, 110, each_gets: 50, ago: 60m))
      == ["101–110, 450 L, not 105"]
    expect town.aboard(town.heron) == 1_050
  })
}

test "a correction to a run's range or time skips by the same rule, and old versions stay" {
  play(() => {
    town = town_with_dead_trees()
    number = town.water(101, 120)
    correct(town.ann, number, run(town.heron, 101, 110, 100))
    expect town.aboard(town.heron) == 1_100
    correct(town.ann, number, run(town.heron, 101, 110, 100), moved_by: -90m)
    expect town.aboard(town.heron) == 1_000
    expect town.versions(number)
      == ["101–120, 1800 L, not 105, not 112", "101–110, 900 L, not 105", "101–110, 1000 L"]
    set_struck(town.ann, number, true)
    expect town.aboard(town.heron) == 2_000
  })
}

test "a correction that would water a skipped tree is refused if the water wasn't aboard" {
  play(() => {
    town = town_with_dead_trees()
    _ = (town.water(101, 120), town.water(121, 122))
    expect correct(town.ann, 2, run(town.heron, 101, 120, 100), moved_by: -90m) fails e
      and e.message == "That would leave Heron 200 L short for entry 3, so nothing was saved."
  })
}

test "undoing a write-off gives the tree no water, whatever is then done to the run" {
  play(() => {
    town = town_with_dead_trees()
    _ = town.water(101, 122)
    town.revive(105)
    expect town.aboard(town.heron) == 0 and town.need(105) == 100
    correct(town.ann, 2, run(town.heron, 101, 122, 50))
    for is_struck in [true, false] { set_struck(town.ann, 2, is_struck) }
    expect town.versions(2)[3] == "101–122, 1000 L, not 105, not 112"
    expect town.aboard(town.heron) == 1_000 and town.need(105) == 100
    expect town.versions(town.water(101, 110)) == ["101–110, 1000 L"] and town.need(105) == 0
  })
}

test "a run gives the same summary whether it's logged before or after a write-off is undone" {
  is_prompt = each(true, false)
  play(() => {
    town = town_with_dead_trees()
    if is_prompt { _ = town.water(101, 120) }
    move_clock(1h)
    town.revive(105)
    if not is_prompt { _ = town.water(101, 120, ago: 1h) }
    expect town.aboard(town.heron) == 200 and town.need(105) == 100 and town.shortfall() == 0.6

    correct(town.ann, 2, run(town.heron, 101, 110, 100))
    expect town.versions(2)[1] == "101–110, 900 L, not 105"
  })
}

test "a write-off that's been undone covers just its own minutes" {
  (ago, is_skipped) = each((121m, false), (120m, true), (61m, true), (60m, false), (0m, true))
  play(() => {
    town = town_with_dead_trees()
    town.revive(105)
    move_clock(1h)
    town.write_off([105])
    _ = town.water(104, 105, ago: ago)
    expect town.aboard(town.heron) == if is_skipped { 1_900 } else { 1_800 }
  })
}

test "a late run of just a tree whose write-off was undone says that it stood written off then" {
  play(() => {
    town = town_with_dead_trees()
    town.revive(105)
    move_clock(1h)
    expect town.water(105, 105, ago: 90m) fails e
      and e.message == "Tree 105 stood written off at that time, so there's nothing to water."
    expect town.versions(town.water(101, 110, ago: 90m)) == ["101–110, 900 L, not 105"]
  })
}

test "no refusal says that a living tree has been written off" {
  revived = each<List<Tag>>([], [101], [102], [101, 102])
  play(() => {
    town = town_with_dead_trees()
    _ = (town.water(101, 102), town.water(103, 103))
    set_struck(town.ann, 2, true)
    town.write_off([101, 102])
    move_clock(1h)
    for tag in revived { town.revive(tag) }

    one = if revived.has(101) { "stood written off at that time" } else { "has been written off" }
    both = if revived.is_empty() {
      "have all been written off"
    } else {
      "all stood written off at that time"
    }

    expect town.water(101, 101, ago: 30m) fails e
      and e.message == "Tree 101 {one}, so there's nothing to water."
    expect correct(town.ann, 3, run(town.heron, 101, 102, 100)) fails e
      and e.message == "Trees 101–102 {both}, so there's nothing to water."
    expect set_struck(town.ann, 2, false) fails e
      and e.message == "Tree 101 {one}. Log the run again, which will skip it."
  })
}

test "a run stays as it is if its tree is then written off in the same minute" {
  play(() => {
    town = town_with_dead_trees()
    _ = town.water(101, 101)
    town.write_off([101])
    expect town.aboard(town.heron) == 1_900
    correct(town.sue, 2, run(town.heron, 101, 101, 60))
    expect town.versions(2) == ["101, 100 L", "101, 60 L"]
    set_struck(town.ann, 2, true)
    expect set_struck(town.ann, 2, false) fails e
      and e.message == "Tree 101 has been written off. Log the run again, which will skip it."
  })
}

test "a caller can't choose what a run skips" {
  play(() => {
    town = town_with_dead_trees()
    range = TagRange { first: 101, last: 110 }
    forged = Run { truck_id: town.heron, tags: range, liters_each: 100, skipped: [101, 102, 999] }
    number = town.ann.send(Server.logging.add(:run(forged)))
    correct(town.ann, number, :run(forged))
    expect town.versions(number) == ["101–110, 900 L, not 105"]
  })
}

test "the log names the skipped tags, with neighbors as a range" {
  play(() => {
    town = town_with_dead_trees()
    town.write_off([106, 107])
    move_clock(1m)
    _ = (town.water(101, 115), town.water(116, 117))
    expect town.ann.open_tab("/").texts(css(".entry strong, .skipped, .amount")) == [
      "Watered 116–117 in Mill", "−200 L",
      "Watered 101–115 in Mill", "Skipped 105–107, 112", "−1,100 L",
      "Filled Heron", "+2,000 L",
    ]
  })
}

test "each version shows its own skips, and a tree lists a run only while that waters it" {
  play(() => {
    town = town_with_dead_trees()
    _ = town.water(101, 120)
    expect town.ann.open_tab("/trees/104").texts(css(".entry strong"))
      == ["Watered 101–120 in Mill"]
    expect town.ann.open_tab("/trees/105").is_visible("Nothing is logged here yet.")

    correct(town.ann, 2, run(town.heron, 101, 110, 100))
    correct(town.ann, 2, run(town.heron, 101, 110, 100), moved_by: -90m)
    expect town.ann.open_tab("/entries/2").texts(css(".entry strong, .skipped, .amount")) == [
      "Watered 101–120 in Mill", "Skipped 105, 112", "−1,800 L",
      "Watered 101–110 in Mill", "Skipped 105", "−900 L",
      "Watered 101–110 in Mill", "−1,000 L",
    ]
    expect town.ann.open_tab("/trees/105").texts(css(".entry strong"))
      == ["Watered 101–110 in Mill"]
  })
}

test "a tree that a run skips can't be removed, since the run still names it" {
  play(() => {
    town = town_with_dead_trees()
    _ = town.water(101, 120)
    seen = Seen.of(planting(101, 130, "Oak", :medium, 30))
    expect town.sue.send(Server.plantings.remove(seen, TagRange { first: 105, last: 105 })) fails e
      and e.message == "Entry 2 skips some of these trees, so they can't be removed."
  })
}

test "a restored run still skips a tag that has a new tree" {
  play(() => {
    town = parched_town()
    town.write_off([105])
    _ = (town.log(fill(town.otter, 2_000)), town.log(run(town.otter, 101, 110, 100)))
    set_struck(town.ann, 2, true)
    town.remove_from_mill(105, 105)
    town.plant_oaks(town.mill, 105, 105)

    set_struck(town.ann, 2, false)
    expect town.versions(2)[2] == "101–110, 900 L, not 105" and town.aboard(town.otter) == 1_100
    condition = town.ann.send(Server.trees.story(105)).condition
    expect condition.need == 100 and condition.last_watered is none
    short = town.ann.send(Server.summary.of_park(town.mill)).shortfall
    expect short.trees == 21 and short.liters == 2_100
  })
}

fn total(tab: BrowserTab) -> List<Text> { tab.texts(css("output div")) }

test "the form's total leaves out the dead trees and names them, even with no signal" {
  play(() => {
    town = town_with_dead_trees()
    tab = town.ann.open_tab("/")
    tab.set_network(each(:ok, :offline))
    type_run(tab, "Heron", "101", "120", "100")
    expect total(tab) == ["18 trees × 100 L = 1,800 L", "Skips 105, 112 (written off)"]
    tab.set_network(:ok)
    tab.click("Log it")
    expect becomes_true(20s, () => tab.is_visible("200 L of 2,000"))
  })
}

test "the form's total follows the time that's typed, and the supervisor's write-offs" {
  play(() => {
    town = town_with_dead_trees()
    tab = town.ann.open_tab("/")
    type_run(tab, "Heron", "101", "110", "100")
    town.write_off([106, 107])
    town.revive(105)
    wait(5s)
    expect total(tab) == ["8 trees × 100 L = 800 L", "Skips 106–107 (written off)"]
    tab.click("This happened earlier")
    tab.type("When", "2027-03-01T08:59")
    expect total(tab) == ["10 trees × 100 L = 1,000 L"]
    tab.type("When", "2027-03-01T09:00")
    expect total(tab) == ["9 trees × 100 L = 900 L", "Skips 105 (written off)"]
    tab.click("Log it")
    expect town.versions(2) == ["101–110, 900 L, not 105"]
  })
}

test "a correction's total is what will be saved" {
  play(() => {
    town = town_with_dead_trees()
    tab = town.ann.open_tab("/entries/{town.water(101, 120)}")
    town.write_off([101])
    wait(5s)
    tab.click("Correct")
    tab.type("Liters for each tree", "50")
    expect total(tab) == ["18 trees × 50 L = 900 L", "Skips 105, 112 (written off)"]
    tab.type("Last tag", "110")
    expect total(tab) == ["8 trees × 50 L = 400 L", "Skips 101, 105 (written off)"]
    tab.click("Save the correction")
    tab.click("Correct")
    tab.type("When", "2027-03-01T08:30")
    expect total(tab) == ["10 trees × 50 L = 500 L"]
    tab.click("Save the correction")
    expect town.versions(2)[1..] == ["101–110, 400 L, not 101, not 105", "101–110, 500 L"]
  })
}

test "one run finishes a stop that has dead trees in between" {
  play(() => {
    town = town_with_dead_trees()
    tab = town.ann.open_tab("/next?truck={town.heron}")
    tab.click(css("button", text: "Take this stop"))
    expect tab.texts(css(".taken .list strong"))
      == ["101–104 · 100 L each", "106–111 · 100 L each", "113–122 · 100 L each"]
    tab.click("Log 101–104")
    tab.type("Last tag", "122")
    expect total(tab) == ["20 trees × 100 L = 2,000 L", "Skips 105, 112 (written off)"]
    tab.click("Log it")
    expect tab.is_visible("Done") and town.aboard(town.heron) == 0 and town.shortfall() == 0.4
  })
}
