// Planning the day.
import calls { Edit }
import test_tabs { BrowserTab, css }
import server/scenarios { wait }
import ./logging
import ./main { play }
import ./rounds
import ./sample
import ./stops
import ./testing/accounts { signed_in }
import ./testing/entries { fill, run }
import ./testing/forms { show_plan }
import ./testing/town { parched_town, stop, town_with_full_tanks }
import ./trucks { TruckDetails }

with scenarios, test_tabs

fn plan_in(tab: BrowserTab) -> List<Text> { tab.texts(css(".plan h3, .plan li > *, .plan > p")) }

fn rounds_in(tab: BrowserTab) -> Text {
  tab.texts(css(".rounds h2, .rounds h3, .rounds .badge, .rounds strong")).join(" ")
}

test "the trucks take turns in order of name, and nothing is saved until the plan is" {
  play(() => {
    town = town_with_full_tanks()
    tab = town.sue.open_tab("/rounds")
    show_plan(tab, heron: 2, newt: 2)
    expect plan_in(tab) == [
      "Heron",
      "Mill 101–120", "2,000 L for 20 trees",
      "Ash 201–220", "2,000 L for 20 trees",
      "Newt",
      "Mill 121–130", "1,000 L for 10 trees",
      "It leaves 0.0 tankloads untaken.",
    ]
    expect town.untaken() == 2.5

    tab.click("Save the plan")
    expect rounds_in(tab) == "Heron Mill 101–120 Ash Fill first 201–220 Newt Mill 121–130 Otter"
    expect town.bo.open_tab("/next?truck={town.otter}").texts(css(".empty"))
      == ["All the trees that are short of water are taken."]
    show_plan(tab, heron: 10, newt: 10, otter: 10)
    expect plan_in(tab) == ["This plan adds no stops.", "It leaves 0.0 tankloads untaken."]
  })
}

test "a plan stays as it was shown, and none of it is saved if one of its stops is refused" {
  play(() => {
    town = town_with_full_tanks()
    tab = town.sue.open_tab("/rounds")
    show_plan(tab, heron: 2, newt: 2)
    shown = plan_in(tab)
    is_taken = each(true, false)
    if is_taken {
      _ = town.bo.send(Server.stops.add(stop(town.otter, town.ash, 201, 220)))
    } else {
      _ = town.bo.send(Server.logging.add(run(town.otter, 220, 220, 100)))
    }

    wait(5s)
    expect plan_in(tab) == shown
    tab.click("Save the plan")
    reason = if is_taken { "201 is already in a stop for Otter" } else { "220 is no longer short" }
    expect tab.screen().contains(reason)
    expect town.round(town.heron).is_empty() and town.round(town.newt).is_empty()
  })
}

test "just the plan that was shown is saved, after the stops that are there by then" {
  play(() => {
    town = town_with_full_tanks()
    released = town.send_heron()
    tab = town.sue.open_tab("/rounds")
    show_plan(tab, newt: 1)
    expect plan_in(tab)
      == ["Newt", "Mill 121–130", "1,000 L for 10 trees", "It leaves 1.0 tankloads untaken."]
    town.ann.send(Server.stops.release(released))
    _ = town.bo.send(Server.stops.add(stop(town.newt, town.ash, 201, 201)))
    wait(5s)
    tab.click("Save the plan")
    expect rounds_in(tab) == "Heron Newt Ash 201 Mill 121–130 Otter"
    tab.click("Release Newt's stop 1")
    expect rounds_in(tab) == "Heron Newt Mill 121–130 Otter"
  })
}

test "a plan that names a tree twice is refused whole" {
  play(() => {
    town = town_with_full_tanks()
    clashing = [stop(town.heron, town.mill, 101, 110), stop(town.newt, town.mill, 110, 120)]
    expect town.sue.send(Server.plan.save(clashing)) fails e and e.message.contains("for Heron")
    expect town.untaken() == 2.5
  })
}

test "a truck that's too small for any tree is passed over, and a name's case doesn't count" {
  play(() => {
    town = town_with_full_tanks()
    town.resize(town.heron, 99)
    was = TruckDetails { name: "Newt", capacity: 2_000 }
    renaming = Edit.of(was, TruckDetails { name: "newt", capacity: 1_250 })
    _ = town.sue.send(Server.trucks.update(town.newt, renaming))
    quotas = [town.otter, town.newt, town.heron].map(id => Quota { truck_id: id, stops: 1 })
    planned = town.sue.send(Server.plan.preview(quotas)).stops
    expect planned.map(it => "{it.truck} {it.offer.runs[0].tags.label()}")
      == ["newt 101–112", "Otter 113–130"]
  })
}

test "the sample town's three trucks are sent to different trees" {
  play(() => {
    sue = signed_in("admin")
    sue.send(Server.sample.load("UTC"))
    tab = sue.open_tab("/rounds")
    show_plan(tab, heron: 1, newt: 1, otter: 1)
    expect plan_in(tab) == [
      "Heron",
      "Canal Walk 213–226", "1,944 L for 14 trees",
      "Newt",
      "Mill Green 115–136", "1,804 L for 22 trees",
      "Otter",
      "Canal Walk 227–253", "1,944 L for 27 trees",
      "It leaves 4.1 tankloads untaken.",
    ]
    tab.click("Save the plan")
    expect tab.texts(css(".rounds .badge")) == ["Fill first", "Fill first", "Fill first"]
    expect tab.is_visible("The shortfall is 6.9 tankloads, with 4.1 in no stop.")
  })
}

test "a truck gets at most 10 stops from one plan" {
  play(() => {
    town = town_with_full_tanks()
    town.resize(town.heron, 100)
    tab = town.sue.open_tab("/rounds")
    show_plan(tab, heron: 11)
    expect plan_in(tab).is_empty() and tab.is_visible("Enter from 0 to 10 stops.")
    show_plan(tab, heron: 10)
    expect tab.count(css(".plan li")) == 10
  })
}

test "a crew sees the rounds, but can't plan" {
  play(() => {
    town = town_with_full_tanks()
    _ = town.send_heron()
    tab = town.bo.open_tab("/rounds")
    expect rounds_in(tab) == "Heron Mill 101–120 Newt Otter" and not tab.is_visible("Show the plan")
    expect town.bo.send(Server.plan.preview([])) fails e and e.kind is :forbidden
    expect town.bo.send(Server.plan.save([stop(town.newt, town.ash, 201, 220)])) fails e
      and e.kind is :forbidden
  })
}

test "a crew can't release a planned stop, but another truck's run finishes it" {
  play(() => {
    town = parched_town()
    office = town.sue.open_tab("/rounds")
    show_plan(office, otter: 1)
    office.click("Save the plan")
    tab = town.ann.open_tab("/rounds")
    expect rounds_in(tab) == "Heron Newt Otter Mill Fill first 101–120"
    expect office.is_visible("Release Otter's stop 1") and not tab.screen().contains("Release")
    planned = town.ann.send(Server.rounds.board()).rounds.flat_map(it => copy it.stops)
    expect town.ann.send(Server.stops.release(planned[0].id)) fails e
      and e.message == "Only whoever added a stop, or a supervisor, can release it."

    _ = (town.log(fill(town.heron, 2_000)), town.log(run(town.heron, 101, 120, 100)))
    wait(5s)
    expect rounds_in(tab) == "Heron Newt Otter Mill Done"
  })
}
