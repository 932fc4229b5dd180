// Each figure here is worked out by hand, from `small_town`'s table in testing/town.tests.
import calls { Edit }
import test_tabs { BrowserTab, css }
import server/scenarios { becomes_true, move_clock, wait }
import ../share/thirst_rule { ThirstRule, usual_rule }
import ./logging
import ./main { play }
import ./rule
import ./testing/entries { correct, fill, rain, run, set_struck }
import ./testing/town { small_town }

with scenarios, test_tabs

fn table_of(tab: BrowserTab) -> Text {
  tab.texts(css(".summary td a, .summary td small, .thirstiest, .loads")).join(" | ")
}

fn needs(tab: BrowserTab) -> List<Text> { tab.texts(css(".thirstiest")) }

test "the summary follows entries as they arrive" {
  play(() => {
    town = small_town()
    tab = town.sue.open_tab("/")
    expect table_of(tab)
      == "Ash | 20 of 20 short | 201–220 150 L each | 1.5 | "
        + "Mill | 10 of 15 short | 101–110 60 L each | 111–115 10 L each | 0.3"
    expect tab.is_visible("1.8 tankloads")
    expect tab.is_visible("30 trees are short of water, by 3,600 L. A tankload is 2,000 L.")

    // That leaves three limes that need 450 L, which is 0.225 of a load.
    _ = (town.log(fill(town.heron, 3_000)), town.log(run(town.heron, 201, 217, 120)))
    expect becomes_true(5s, () => tab.is_visible("0.6 tankloads"))
    expect table_of(tab)
      == "Mill | 10 of 15 short | 101–110 60 L each | 111–115 10 L each | 0.3 | "
        + "Ash | 3 of 20 short | 218–220 150 L each | 201–217 30 L each | 0.3"
    expect [".parched", ".thirsty", ".fine"].map(it => tab.count(css(".thirstiest {it}")))
      == [1, 1, 2]
  })
}

test "rain eases each tree by its size, and only where it fell" {
  play(() => {
    town = small_town()
    _ = town.sue.send(Server.logging.add(rain(town.ash, 8.0)))
    expect needs(town.ann.open_tab("/"))
      == ["201–220 120 L each", "101–110 60 L each", "111–115 10 L each"]
    _ = town.sue.send(Server.logging.add(rain(none, 12.0)))
    expect needs(town.ann.open_tab("/")) == ["201–220 120 L each", "101–110 30 L each"]
    set_struck(town.sue, 1, true)
    expect needs(town.ann.open_tab("/")) == ["201–220 105 L each", "101–110 30 L each"]
  })
}

test "entries give the same summary whether they're logged promptly or days late and out of order" {
  play(() => {
    town = small_town()
    (oaks, limes) = (run(town.heron, 101, 110, 100), run(town.heron, 201, 210, 100))
    if each(true, false) {
      _ = (town.log(fill(town.heron, 3_000)), town.log(oaks))
      wait(24h)
      _ = town.log(limes)
      wait(24h)
      _ = town.sue.send(Server.logging.add(rain(none, 12.0)))
      wait(48h)
    } else {
      wait(96h)
      _ = town.sue.send(Server.logging.add(rain(none, 12.0), Clock.now() - 48h))
      _ = town.log(fill(town.heron, 3_000), ago: 96h)
      _ = (town.log(limes, ago: 72h), town.log(oaks, ago: 96h))
    }

    // The watered limes go 50, 65, 20 and 50, and the others 150, 105 and 135. The rowans have
    // reached 20 when the rain takes off 15, and then gain 10.
    expect table_of(town.ann.open_tab("/"))
      == "Ash | 10 of 20 short | 211–220 135 L each | 201–210 50 L each | 0.7 | "
        + "Mill | 0 of 15 short | 111–115 15 L each | 101–110 20 L each | 0.0"
  })
}

test "the summary goes by an entry's latest version, and leaves out one that's struck out" {
  play(() => {
    town = small_town()
    _ = (town.log(fill(town.heron, 3_000), ago: 72h), town.log(run(town.heron, 201, 220, 150)))
    expect town.ann.open_tab("/").is_visible("None needs water")
    correct(town.ann, 2, run(town.heron, 201, 220, 100), moved_by: -48h)
    expect needs(town.ann.open_tab("/"))[0] == "201–220 80 L each"
    set_struck(town.ann, 2, true)
    expect needs(town.ann.open_tab("/"))[0] == "201–220 150 L each"
  })
}

test "a new rule changes the summary at once" {
  play(() => {
    town = small_town()
    adjusted = ThirstRule {
      ..usual_rule,
      small: 7,
      thirsty_after: 2,
      parched_after: 4,
      tankload: 1_000,
    }

    _ = town.sue.send(Server.rule.update(Edit.of(usual_rule, adjusted)))
    tab = town.ann.open_tab("/")
    expect needs(tab) == ["201–220 60 L each", "101–110 40 L each", "111–115 14 L each"]
    expect tab.texts(css(".loads")) == ["1.2", "0.5"]
  })
}

test "need builds at the parks' own midnight, on a screen that's left open" {
  play(() => {
    town = small_town()
    town.sue.send(Server.rule.set_time_zone("Pacific/Honolulu"))  // It's 23:00 on Sunday there.
    wait(59m + 45s)
    tab = town.ann.open_tab("/")
    expect needs(tab)[1] == "101–110 50 L each"
    wait(30s)
    expect needs(tab)[1] == "101–110 60 L each"
  })
}

test "a late entry is dated by the clocks as they were, before summer time began" {
  play(() => {
    town = small_town()
    town.sue.send(Server.rule.set_time_zone("America/Chicago"))
    move_clock(24h * 14)  // It's now the 15th, and the clocks went forward on the 14th.
    _ = town.log(fill(town.heron, 3_000), ago: 96h)

    // These are either side of the midnights that begin and end a day of 23 hours.
    (at, need) = each(("14T05:59", 30), ("14T06:00", 15), ("15T04:59", 15), ("15T05:00", 0))
    watered_at = time.parse("2027-03-{at}:00Z") else panic("that's a time")
    _ = town.ann.send(Server.logging.add(run(town.heron, 201, 220, 150), watered_at))
    expect town.ann.send(Server.summary.of_park(town.ash)).stretches.map(it => it.condition.need)
      == [need]
  })
}
