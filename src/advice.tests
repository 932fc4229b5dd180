// Each figure here is worked out by hand, from `small_town`'s table in testing/town.tests.
import test_tabs { css }
import time
import server/scenarios { move_clock }
import ../share/units { Position }
import ./logging
import ./main { play }
import ./parks { ParkDetails }
import ./rule
import ./testing/entries { fill, rain, run, set_struck }
import ./testing/town { small_town }

with scenarios, test_tabs

test "half a tank goes to the park nearby, and a full one is worth the drive" {
  play(() => {
    town = small_town()
    _ = (town.log(fill(town.otter, 800)), town.log(fill(town.heron, 3_000)))
    tab = town.ann.open_tab("/")
    tab.click("Where next for Otter")

    // Mill is worth 600 × 6 / 1.2 = 3,000, and Ash 750 × 10 / 2.8 = 2,679.
    expect tab.texts(css(".stop h3, .stop > p, .stop strong, .stop small")) == [
      "Mill",
      "1.0 km away · 600 L for 10 trees",
      "101–110 · 60 L each",
      "Oak, 6.0 days behind",
      "Ash",
      "9.0 km away · 750 L for 5 trees",
      "201–205 · 150 L each",
      "Lime, 10.0 days behind",
    ]
    tab.type("Starting from", "Ash")
    expect tab.texts(css(".stop > p"))
      == ["Right here · 750 L for 5 trees", "8.0 km away · 600 L for 10 trees"]
    tab.click("Heron")
    expect tab.is_visible("With 3,000 L, from the yard")
    expect tab.texts(css(".best h3, .best strong")) == ["Ash", "201–220 · 150 L each"]
  })
}

test "trees that are further behind can outweigh a shorter drive" {
  play(() => {
    town = small_town()
    _ = town.log(fill(town.otter, 900))

    // Ash is now worth 900 × 10 / 2.8 = 3,214.
    expect town.ann.open_tab("/next").texts(css(".stop h3")) == ["Ash", "Mill"]
  })
}

test "the thirstiest trees are chosen, and then listed along the row" {
  play(() => {
    town = small_town()
    _ = (town.log(fill(town.heron, 3_000)), town.log(run(town.heron, 201, 205, 60)))

    // Of the 2,700 L that's left, the parched limes take 2,250 L and the others 450 L.
    expect town.ann.open_tab("/next?truck={town.heron}").texts(css(".best strong"))
      == ["201–205 · 90 L each", "206–220 · 150 L each"]
  })
}

test "a driver fills up, logs a suggested run, and is then advised from that park" {
  play(() => {
    town = small_town()
    tab = town.ann.open_tab("/next")
    expect tab.is_visible("With 2,000 L, from the yard") and not tab.is_visible("Log 101–110")
    for button in ["Log a fill", "Log it", "Log 101–110", "Log it"] { tab.click(button) }
    expect tab.is_visible("With 1,400 L, from Mill")
    expect tab.texts(css(".stop > p")) == ["8.0 km away · 1,350 L for 9 trees"]
  })
}

test "a truck is back at the yard the next day, and has nowhere to go after a storm" {
  play(() => {
    town = small_town()
    _ = town.log(fill(town.otter, 900), ago: 24h)
    _ = town.log(run(town.otter, 201, 201, 100), ago: 24h)
    _ = town.sue.send(Server.logging.add(rain(none, 40.0)))
    tab = town.ann.open_tab("/next")
    expect tab.is_visible("With 800 L, from the yard")
      and tab.is_visible("No tree is short of water.")
  })
}

test "the map has north at the top, and points from the truck to the best stop" {
  play(() => {
    town = small_town()
    _ = town.sue.send(Server.parks.add(ParkDetails {
      name: "Top Wood",
      position: Position { east: -3.0, north: 2.0 },
    }))

    _ = town.log(fill(town.otter, 2_000))
    tab = town.ann.open_tab("/next?from={town.mill}")

    // Twelve kilometers span 360 units, and the picture's middle is 3 km east and 1 km north.
    expect tab.texts(css(".place text")) == ["1.5", "Ash", "0.3", "Mill", "0.0", "Top Wood"]
    expect tab.attribute(css(".place.fine"), "transform") == "translate(60 150)"
    expect tab.attribute(css(".place.parched"), "transform") == "translate(420 210)"
    expect tab.attribute(css(".place.thirsty circle"), "r") == "18"
    expect tab.attribute(css(".pin"), "transform") == "translate(180 210)"
    expect ["x1", "y1", "x2", "y2"].map(it => tab.attribute(css(".route"), it) else "")
      == ["180", "210", "420", "210"]
  })
}

test "a truck isn't placed by another's run, or by one that's struck out" {
  play(() => {
    town = small_town()
    _ = (town.log(fill(town.otter, 900)), town.log(fill(town.heron, 900)))
    _ = (town.log(run(town.otter, 101, 101, 60)), town.log(run(town.heron, 201, 201, 60)))
    set_struck(town.ann, town.log(run(town.otter, 202, 202, 60)), true)
    expect town.ann.open_tab("/next").is_visible("With 840 L, from Mill")
  })
}

test "a truck that looks too full is advised for no more than its tank holds" {
  play(() => {
    town = small_town()
    _ = (town.log(fill(town.otter, 2_000)), town.log(fill(town.otter, 900)))
    expect town.ann.open_tab("/next").is_visible("With 2,000 L, from the yard")
  })
}

test "a tank that's too small for any thirsty tree isn't sent for a fill" {
  play(() => {
    town = small_town()
    town.resize(town.otter, 50)
    _ = town.log(fill(town.otter, each(20, 50)))
    tab = town.ann.open_tab("/next")
    expect not tab.is_visible("Log a fill")
    expect tab.texts(css(".empty"))
      == ["Every tree that's short of water needs more than Otter's tank holds."]
  })
}

test "on a day that has no midnight, a run counts and places its truck from the first minute" {
  play(() => {
    town = small_town()
    town.sue.send(Server.rule.set_time_zone("Asia/Beirut"))
    move_clock(24h * 27)  // It's now the 28th, which began there at 01:00, or 22:00 in UTC.
    _ = town.log(fill(town.heron, 3_000), ago: 96h)
    (at, need, place) = each(("21:59", 15, "the yard"), ("22:00", 0, "Ash"))
    watered_at = time.parse("2027-03-27T{at}:00Z") else panic("that's a time")
    _ = town.ann.send(Server.logging.add(run(town.heron, 201, 220, 150), watered_at))
    expect town.need(201) == need
    expect town.ann.send(Server.advice.for_truck(town.heron, :last_seen))?.place == place
  })
}
