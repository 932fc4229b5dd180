// Forms whose first press gets no answer. Each scene starts at 09:00 on a Monday.
import test_server { NetworkMode, every_time }
import test_tabs { BrowserTab, css }
import server/scenarios { move_clock, wait }
import ./log
import ./logging
import ./main { play }
import ./town { Town, parched_town, run }
import ./trees

with scenarios, test_tabs

const unsure = "This may or may not have been saved. Please check."

// Presses Log it in an outage, which lasts until the form has given up.
fn press_during(tab: BrowserTab, outage: NetworkMode) {
  tab.set_network(outage)
  tab.click("Log it")
  wait(50s)
  tab.set_network(:ok)
}

// `hour` counts from midnight today.
fn skip_to(hour: Int) {
  move_clock(Clock.now().round_down(24h) + 1h * hour - Clock.now())
}

fn entry_count(town: Town) -> Int { town.ann.send(Server.log.page(:everything, 1)).entries.size }

test "a second fill is a new entry, though a form just like it was saved unheard and canceled" {
  play(() => {
    town = parched_town()
    tab = town.ann.open_tab("/")
    tab.click("Fill Otter")
    press_during(tab, :lost_reply(every_time))
    expect tab.has_text(css("form"), unsure)
    tab.click("Cancel")
    _ = town.sue.send(Server.logging.add(run(town.otter, 101, 120, 100)))

    skip_to(11)
    tab.click("Fill Otter")
    tab.type("Liters loaded", "2000")
    tab.click("Log it")
    expect tab.is_visible("Logged as entry 3.")
    expect town.balance(town.otter).loaded == 4_000 and town.balance(town.otter).aboard == 2_000
  })
}

test "the next day's rain is a new entry, though a form just like it was saved unheard and canceled" {
  play(() => {
    town = parched_town()
    tab = town.sue.open_tab("/")
    tab.click("Log rain")
    tab.type("Millimeters since the last reading", "10")
    press_during(tab, :lost_reply(every_time))
    tab.click("Cancel")

    skip_to(24 + 7)
    tab.click("Log rain")
    tab.type("Millimeters since the last reading", "10")
    tab.click("Log it")
    expect entry_count(town) == 2
    expect [101, 230].map(tag => town.ann.send(Server.trees.story(tag)).condition.need) == [60, 60]
  })
}
