// Changes other than new entries that get no answer and are made again, with their figures worked
// out by hand. These include the ones that have since ended or are now refused, and a password.
import test_server { every_time }
import test_tabs { BrowserTab, css, role }
import server/scenarios { anonymous, as_user, wait }
import ../account
import ../advice
import ../logging
import ../main { play }
import ../people
import ../rounds
import ../stops
import ../summary
import ../testing/accounts { sign_in_by_form }
import ../testing/clock { let_pass, move_clock_to }
import ../testing/entries { correct, fill, run }
import ../testing/forms { show_plan }
import ../testing/outages { press, press_during, press_unheard, says_saved }
import ../testing/town { Town, parched_town, stop }
import ../trees
import ../trucks

with scenarios, test_tabs

fn Town.otters_round(self) -> List<Text> {
  listed = @ann.send(Server.rounds.board()).rounds.first_where(it => it.truck_id == @otter)
  stops = listed?.stops else panic("Otter has a round")
  stops.map(stop => stop.runs.map(it => it.tags.label()).join(", "))
}

fn type_correction(tab: BrowserTab, liters: Str, reason: Str = "") {
  tab.click("Correct")
  tab.type("Liters loaded", liters)
  tab.type("Why (optional)", reason)
}

fn type_tank(tab: BrowserTab, liters: Str) {
  tab.click("Edit Otter")
  tab.type("Tank size, in liters", liters)
}

test "Monday's plan, saved unheard, is saved again on Tuesday" {
  play(() => {
    town = parched_town()
    tab = town.sue.open_tab("/rounds")
    show_plan(tab, otter: 1)
    press_unheard(tab, "Save the plan")
    tab.click("Cancel")

    move_clock_to("02T07:00:00")
    show_plan(tab, otter: 1)
    press(tab, "Save the plan")
    expect town.otters_round() == ["101–120"]
    expect tab.is_visible("Added 1 stop.") and tab.texts(css(".taken strong")) == ["101–120"]
    expect tab.is_visible("The shortfall is 3.0 tankloads, with 2.0 in no stop.")
  })
}

test "a stop that was taken unheard is taken again, once it's been released or has ended" {
  is_released = each(true, false)
  play(() => {
    town = parched_town()
    _ = town.log(fill(town.otter, 2_000))
    tab = town.ann.open_tab("/next?truck={town.otter}")
    press_unheard(tab, "Take this stop in Mill")
    if is_released {
      tab.click("Release stop 1")
      let_pass(10m)
    } else {
      move_clock_to("02T07:00:00")
      wait(1m)
    }

    press(tab, "Take this stop in Mill")
    expect town.otters_round() == ["101–120"]
    offers = town.ann.send(Server.advice.for_truck(town.heron, :the_yard))?.stops else []
    in_mill = offers.filter(it => it.park_id == town.mill)
    expect in_mill.flat_map(offer => offer.runs.map(it => it.tags.label())) == ["121–130"]
  })
}

test "a correction that was saved unheard, and undone, is judged afresh when it's made again" {
  is_poured = each(false, true)
  play(() => {
    town = parched_town()
    tab = town.ann.open_tab("/entries/{town.log(fill(town.otter, 2_000))}")
    type_correction(tab, "1500")
    press_unheard(tab, "Save the correction")
    tab.click("Cancel")
    correct(town.sue, 1, fill(town.otter, 2_000))
    if is_poured {
      _ = town.sue.send(Server.logging.add(run(town.otter, 101, 120, 100)))
    }

    let_pass(2h)
    type_correction(tab, "1500")
    press(tab, "Save the correction")
    if is_poured {
      expect not says_saved(tab) and tab.has_text(css("form"), "500 L short")
      expect town.version_count(1) == 3
    } else {
      expect town.version_count(1) == 4 and town.aboard(town.otter) == 1_500
    }
  })
}

test "an account that was disabled unheard, and enabled, is disabled again" {
  play(() => {
    town = parched_town()
    tab = town.sue.open_tab("/people")
    press_unheard(tab, "Disable ann@example.com")
    town.sue.open_tab("/people").click("Enable ann@example.com")

    let_pass(10m)
    press(tab, "Disable ann@example.com")
    expect town.sue.send(Server.people.list()).any(it => it.name == "ann" and it.is_disabled)
    expect town.log(fill(town.otter, 2_000)) fails e and e.kind is :signed_out
  })
}

test "a tree that was written off unheard, and revived, is written off again" {
  play(() => {
    town = parched_town()
    tab = town.sue.open_tab("/trees/105")
    press_unheard(tab, "Write off as dead")
    town.sue.open_tab("/trees/105").click("It's alive after all")

    let_pass(10m)
    press(tab, "Write off as dead")
    expect town.sue.send(Server.trees.story(105)).is_written_off
    short = town.sue.send(Server.summary.of_park(town.mill)).shortfall
    expect short.trees == 29 and short.liters == 2_900
  })
}

test "a tank that was resized unheard, and put back, is resized again" {
  play(() => {
    town = parched_town()
    tab = town.sue.open_tab("/trucks")
    type_tank(tab, "2500")
    press_unheard(tab, "Save")
    tab.click("Cancel")
    other = town.sue.open_tab("/trucks")
    type_tank(other, "2000")
    other.click("Save")

    let_pass(10m)
    type_tank(tab, "2500")
    press(tab, "Save")
    expect town.sue.send(Server.trucks.list()).map(it => it.details.capacity)
      == [2_500, 2_000, 2_000]
  })
}

test "a correction with a reason adds one version, however often it's pressed after a lost reply" {
  play(() => {
    town = parched_town()
    tab = town.ann.open_tab("/entries/{town.log(fill(town.otter, 2_000))}")
    type_correction(tab, "1500", "Hose split")
    press_unheard(tab, "Save the correction")
    for _ in 0..3 {
      if tab.is_visible(role(:dialog)) { tab.click("Save the correction") }
      wait(1s)
      expect town.version_count(1) == 2 and town.aboard(town.otter) == 1_500
    }

    expect not tab.is_visible(role(:dialog))
  })
}

test "a correction that's left open after a lost reply follows someone else's, and asks twice" {
  play(() => {
    town = parched_town()
    tab = town.ann.open_tab("/entries/{town.log(fill(town.otter, 2_000))}")
    type_correction(tab, "1500")
    press_unheard(tab, "Save the correction")
    correct(town.sue, 1, fill(town.otter, 1_800))
    wait(10s)
    expect tab.value("Liters loaded") == "1800"
    for _ in 0..2 {
      tab.click("Save the correction")
      wait(1s)
      expect tab.has_text(css("form"), "check") and tab.has_text(css("form"), "again")
    }

    tab.click("Save the correction")
    expect not tab.is_visible(role(:dialog))
    expect town.version_count(1) == 3 and town.aboard(town.otter) == 1_800
  })
}

test "a strike that got no answer is still stopped once by someone else's correction" {
  play(() => {
    town = parched_town()
    tab = town.ann.open_tab("/entries/{town.log(fill(town.otter, 2_000))}")
    tab.click("Strike out")
    press_during(tab, "Strike out this entry", :lost_request(every_time))
    correct(town.sue, 1, fill(town.otter, 1_500))
    wait(1m)
    tab.click("Strike out this entry")
    expect tab.has_text(css("form"), "has changed") and town.version_count(1) == 2
    wait(1s)
    tab.click("Strike out this entry")
    expect town.version_count(1) == 3 and town.aboard(town.otter) == 0
  })
}

test "a plan that's left open after a lost reply is judged afresh once its stop has ended" {
  is_taken = each(false, true)
  play(() => {
    town = parched_town()
    tab = town.sue.open_tab("/rounds")
    show_plan(tab, otter: 1)
    press_unheard(tab, "Save the plan")

    move_clock_to("02T07:00:00")
    if is_taken {
      _ = town.ann.send(Server.stops.add(stop(town.otter, town.mill, 101, 120)))
    }

    press(tab, "Save the plan")
    expect town.otters_round() == ["101–120"] and says_saved(tab) == not is_taken
    if is_taken {
      expect tab.has_text(css("dialog form"), "already in a stop for Otter")
    }
  })
}

test "a reason is given once, though it's typed again in a new form while the first is on its way" {
  play(() => {
    town = parched_town()
    tab = town.ann.open_tab("/entries/{town.log(fill(town.otter, 2_000))}")
    type_correction(tab, "2000", "Checked")
    tab.set_network(:lost_reply(every_time), only: "/_calls/")
    tab.click("Save the correction")
    wait(50s)
    tab.click("Cancel")
    type_correction(tab, "2000", "Checked")
    tab.click("Save the correction")
    tab.set_network(:ok)
    wait(1m)
    expect town.version_count(1) == 2 and not tab.is_visible(role(:dialog))
  })
}

// The lost reply had the new session's cookie, so she has to sign in again.
test "a password that was changed unheard, and then elsewhere, is judged afresh" {
  elsewhere = each<Text>("a-password", "a-third-password")
  play(() => {
    tab = parched_town().ann.open_tab("/account")
    tab.type("Current password", "a-password")
    tab.type("New password", "a-new-password")
    press_unheard(tab, "Change password")
    signing_in = Server.account.sign_in("ann@example.com", "a-new-password")
    other = as_user("ann").with_login(anonymous().post_call(signing_in))
    other.send(Server.account.change_password("a-new-password", elsewhere))

    wait(10s)
    sign_in_by_form(tab, "ann", elsewhere)
    wait(10s)
    tab.click("Change password")
    is_changed = anonymous().post_call(signing_in).status() == 200
    expect is_changed == (elsewhere == "a-password")
    expect tab.is_visible("Your password has been changed.") == is_changed
  })
}
