// What the screens show of the rounds.
import calls { Edit }
import test_tabs { BrowserTab, css }
import server/scenarios { becomes_true, move_clock, wait }
import ../share/thirst_rule { ThirstRule, usual_rule }
import ./logging
import ./main { play }
import ./rule
import ./stops
import ./testing/entries { dump, rain, run }
import ./testing/town { stop, town_with_full_tanks }

with scenarios, test_tabs

fn offers(tab: BrowserTab) -> List<Text> { tab.texts(css(".stop h3, .stop > p, .stop strong")) }

fn round(tab: BrowserTab) -> List<Text> {
  tab.texts(css(".taken h3, .taken .badge, .taken > p, .taken strong"))
}

test "two drivers are offered the same trees, and the second to press is told who has them" {
  play(() => {
    town = town_with_full_tanks()
    anns = town.ann.open_tab("/next?truck={town.heron}")
    bos = town.bo.open_tab("/next?truck={town.newt}")
    first_offer: List<Text> = ["Mill", "1.0 km away · 2,000 L for 20 trees", "101–120 · 100 L each"]
    expect offers(anns)[..3] == first_offer and offers(bos)[..3] == first_offer

    bos.set_network(:late_request(5s))
    bos.click("Take this stop in Mill")
    anns.click("Take this stop in Mill")
    bos.set_network(:ok)
    refusal = "Tree 101 is already in a stop for Heron, so nothing was saved."
    expect becomes_true(10s, () => bos.screen().contains(refusal))
    wait(5s)  // His first try arrives too.
    expect round(anns) == ["Mill", "2,000 L for 20 trees · Added by ann", "101–120 · 100 L each"]
    expect round(bos).is_empty()
    expect becomes_true(
      10s,
      () => offers(bos) == [
        "Mill",
        "1.0 km away · 1,000 L for 10 trees",
        "121–130 · 100 L each",
        "Ash",
        "9.0 km away · 2,000 L for 20 trees",
        "201–220 · 100 L each",
      ],
    )

    bos.click("Heron")
    expect round(bos) == round(anns) and not bos.is_visible("Release stop 1")
    bos.click("Newt")
    each(town.ann, town.sue).open_tab("/next?truck={town.heron}").click("Release stop 1")
    expect becomes_true(5s, () => offers(bos)[..3] == first_offer)
  })
}

test "further stops are for what the round leaves, and start from its end" {
  play(() => {
    town = town_with_full_tanks()
    _ = town.send_heron()
    tab = town.ann.open_tab("/next?truck={town.heron}")
    expect tab.is_visible("With 2,000 L, from Mill") and not tab.is_visible("Log a fill")
    expect tab.texts(css(".alert"))
      == ["Heron's round leaves too little for any other thirsty tree, so this is for a full tank."]
    expect offers(tab)[..3] == ["Mill", "Right here · 1,000 L for 10 trees", "121–130 · 100 L each"]

    tab.click("Take this stop in Mill")
    expect round(tab)[3..]
      == ["Mill", "Fill first", "1,000 L for 10 trees · Added by ann", "121–130 · 100 L each"]
    expect offers(tab) == ["Ash", "8.0 km away · 1,000 L for 10 trees", "201–210 · 100 L each"]
    tab.type("Starting from", "The yard")
    expect offers(tab)[1] == "9.0 km away · 1,000 L for 10 trees"
  })
}

test "a stop that's done doesn't place the truck" {
  play(() => {
    town = town_with_full_tanks()
    _ = town.ann.send(Server.stops.add(stop(town.heron, town.ash, 201, 205)))
    _ = town.ann.send(Server.stops.add(stop(town.heron, town.mill, 101, 105)))
    tab = town.ann.open_tab("/next?truck={town.heron}")
    expect tab.is_visible("With 1,000 L, from Mill")
    _ = town.bo.send(Server.logging.add(run(town.newt, 101, 105, 100)))
    expect becomes_true(5s, () => tab.is_visible("With 1,500 L, from Ash"))
    _ = town.bo.send(Server.logging.add(run(town.newt, 201, 205, 100)))
    expect becomes_true(5s, () => tab.is_visible("With 2,000 L, from the yard"))
  })
}

test "an empty truck takes a stop, fills up and logs its run, and the stop is done" {
  play(() => {
    town = town_with_full_tanks()
    _ = town.ann.send(Server.logging.add(dump(town.heron, 2_000)))
    tab = town.ann.open_tab("/next?truck={town.heron}")

    // The reply is lost, and the stop is still only taken once.
    tab.set_network(:lost_reply(1))
    tab.click("Take this stop in Mill")
    wait(1m)
    expect tab.texts(css(".taken .badge")) == ["Fill first"]
    expect not tab.screen().contains("already in a stop")
    for button in ["Log a fill", "Log it"] { tab.click(button) }
    expect tab.count(css(".taken .badge")) == 0
    for button in ["Log 101–120", "Log it"] { tab.click(button) }
    expect round(tab) == ["Mill", "Done", "Added by ann"]
  })
}

test "a driver is told when the short trees are all taken, and when none is short" {
  play(() => {
    town = town_with_full_tanks()
    _ = town.send_heron()
    town.resize(town.otter, 99)
    tab = town.bo.open_tab("/next?truck={town.otter}")
    expect tab.texts(css(".empty"))
      == ["Every tree that's short of water is taken, or needs more than Otter's tank holds."]
    _ = town.bo.send(Server.stops.add(stop(town.newt, town.mill, 121, 130)))
    _ = town.bo.send(Server.stops.add(stop(town.newt, town.ash, 201, 220)))
    expect becomes_true(
      5s,
      () => tab.is_visible("All the trees that are short of water are taken."),
    )
    _ = town.sue.send(Server.logging.add(rain(none, 40.0)))
    expect becomes_true(5s, () => tab.is_visible("No tree is short of water."))
  })
}

test "a tree that has come to need more than the tank holds is suggested one tankful" {
  play(() => {
    town = town_with_full_tanks()
    move_clock(24h * 20)
    _ = town.ann.send(Server.stops.add(stop(town.heron, town.mill, 101, 101)))
    thirstier = ThirstRule { ..usual_rule, medium: 1_000, parched_after: 365 }
    _ = town.sue.send(Server.rule.update(Edit.of(usual_rule, thirstier)))
    tab = town.ann.open_tab("/next?truck={town.heron}")
    expect round(tab)
      == ["Mill", "Fill first", "50,000 L for 1 tree · Added by ann", "101 · 50,000 L each"]
    tab.click("Log 101")
    expect tab.value("Liters for each tree") == "2000"
  })
}

test "the first screen follows the rounds as others work, until midnight ends them" {
  play(() => {
    town = town_with_full_tanks()
    tab = town.sue.open_tab("/")
    expect outlook(tab) == ["2.5 tankloads", "2.5 in no stop"]
    for (truck_id, park_id, first, last) in [
      (town.newt, town.mill, 101, 112),
      (town.newt, town.ash, 201, 210),
      (town.heron, town.mill, 121, 130),
    ] {
      _ = town.ann.send(Server.stops.add(stop(truck_id, park_id, first, last)))
    }

    wait(5s)
    expect outlook(tab) == [
      "Next: Mill 101–112 · 1,200 L",
      "Next: Mill 121–130 · 1,000 L",
      "2.5 tankloads",
      "0.9 in no stop",
      "Heron, Newt",
      "Newt",
    ]

    // That finishes Newt's first stop, and leaves Heron's with 70 L for 121, and a gap at 125.
    for done in [
      run(town.newt, 101, 112, 100),
      run(town.otter, 121, 121, 30),
      run(town.otter, 125, 125, 100),
    ] {
      _ = town.bo.send(Server.logging.add(done))
    }

    wait(5s)
    expect outlook(tab) == [
      "Next: Ash 201–210 · 1,000 L Fill first",
      "Next: Mill 121–124, 126–130 · 870 L",
      "1.9 tankloads",
      "0.9 in no stop",
      "Newt",
      "Heron",
    ]

    move_clock(14h + 59m)
    wait(1m)
    expect outlook(tab) == ["1.9 tankloads", "1.9 in no stop"]
  })
}

// The cards are in the order Otter, Newt, Heron, and the park with the greatest shortfall is first.
fn outlook(tab: BrowserTab) -> List<Text> {
  tab.texts(css(".next-stop, .total, .untaken, .trucks-due"))
}
