// Taking and releasing stops, by calls to the server. rounds.tests has what the screens show.
import server/scenarios { kill, start }
import ./logging
import ./main { play }
import ./rule
import ./summary
import ./testing/clock { move_clock_to }
import ./testing/entries { correct, fill, rain, run, set_struck }
import ./testing/town { stop, town_with_full_tanks }
import ./trucks

with scenarios

test "a stop takes its trees, and changes no shortfall or tank" {
  play(() => {
    town = town_with_full_tanks()
    before = (town.bo.send(Server.summary.overall()), town.bo.send(Server.trucks.list()))
    expect before.0.shortfall.tankloads == 2.5 and town.untaken() == 2.5
    _ = town.send_heron()
    expect town.round(town.heron) == ["Mill: 101–120 at 100, 2000 L"] and town.untaken() == 1.5
    expect (town.bo.send(Server.summary.overall()), town.bo.send(Server.trucks.list())) == before
  })
}

test "a stop is refused whole, naming the truck, if one of its trees is in a stop" {
  play(() => {
    town = town_with_full_tanks()
    _ = town.ann.send(Server.stops.add(stop(town.heron, town.mill, 120, 130)))

    // The truck is named even if there's another reason too.
    if each(true, false) {
      _ = town.ann.send(Server.logging.add(run(town.heron, 101, 120, 100)))
    }

    asked = stop(each(town.newt, town.heron), town.mill, 101, 120)
    expect town.bo.send(Server.stops.add(asked)) fails e
      and e.message == "Tree 120 is already in a stop for Heron, so nothing was saved."
    expect town.round(town.newt).is_empty() and town.round(town.heron).size == 1
  })
}

type Mishap = watered | written_off | removed | moved | smaller_tank

test "a stop is refused whole if it's no longer what was offered" {
  (mishap, reason) = each(
    (Mishap.watered, "Tree 120 is no longer short of water"),
    (Mishap.written_off, "Tree 120 is no longer short of water"),
    (Mishap.removed, "No tree has the tag 120"),
    (Mishap.moved, "Tree 120 isn't in Mill"),
    (Mishap.smaller_tank, "needs 2,000 L, which is more than Heron's tank holds"),
  )
  play(() => {
    town = town_with_full_tanks()
    match mishap {
      :watered => _ = town.bo.send(Server.logging.add(run(town.newt, 120, 120, 51)))
      :written_off => town.write_off([120])
      :removed | :moved => town.remove_from_mill(120, 120)
      :smaller_tank => town.resize(town.heron, 1_999)
    }

    if mishap is :moved { town.plant_oaks(town.ash, 120, 120) }

    expect town.send_heron() fails e and e.message.contains(reason)
    expect town.round(town.heron).is_empty()
  })
}

test "a stop follows any truck's runs, and one that's struck out" {
  play(() => {
    town = town_with_full_tanks()
    _ = town.send_heron()
    newts = town.bo.send(Server.logging.add(run(town.newt, 101, 105, 100)))
    expect town.round(town.heron) == ["Mill: 106–120 at 100, 1500 L"]
    _ = town.ann.send(Server.logging.add(run(town.heron, 106, 110, 30)))
    expect town.round(town.heron) == ["Mill: 106–110 at 70, 111–120 at 100, 1350 L"]
    set_struck(town.bo, newts, true)
    expect town.round(town.heron) == ["Mill: 101–105 at 100, 106–110 at 70, 111–120 at 100, 1850 L"]
  })
}

test "rain closes a stop, and correcting it opens the stop again" {
  play(() => {
    town = town_with_full_tanks()
    _ = town.send_heron()
    shower = town.sue.send(Server.logging.add(rain(town.mill, 24.0)))
    expect town.round(town.heron) == ["Mill: 0 L"]
    correct(town.sue, shower, rain(town.mill, 8.0))
    expect town.round(town.heron) == ["Mill: 101–120 at 80, 1600 L"] and town.untaken() == 1.4
  })
}

test "a tree that's written off stays in its stop, and one that's removed leaves for good" {
  play(() => {
    town = town_with_full_tanks()
    _ = town.send_heron()
    town.write_off([101])
    town.remove_from_mill(116, 120)
    expect town.round(town.heron) == ["Mill: 102–115 at 100, 1400 L"]
    town.revive(101)
    park_id = each(town.ash, town.mill)
    town.plant_oaks(park_id, 116, 120)
    expect town.round(town.heron) == ["Mill: 101–115 at 100, 1500 L"] and town.untaken() == 1.8
    _ = town.bo.send(Server.stops.add(stop(town.newt, park_id, 116, 120)))
  })
}

test "a stop that needs more than is left starts from a full tank" {
  play(() => {
    town = town_with_full_tanks()
    _ = town.ann.send(Server.logging.add(fill(town.heron, 500)))  // The log now says 2,500 L.
    for (first, last) in [(101, 112), (113, 121), (122, 130)] {
      _ = town.ann.send(Server.stops.add(stop(town.heron, town.mill, first, last)))
    }

    _ = town.ann.send(Server.stops.add(stop(town.heron, town.ash, 201, 202)))
    expect town.round(town.heron).map(it => it.ends_with("fill first"))
      == [false, true, false, false]

    // The first stop has now outgrown the tank, and leaves nothing for the second.
    town.resize(town.heron, 1_100)
    expect town.round(town.heron).map(it => it.ends_with("fill first")) == [true, true, true, false]
  })
}

test "whoever added a stop, or a supervisor, can release it" {
  play(() => {
    town = town_with_full_tanks()
    id = town.send_heron()
    expect town.bo.send(Server.stops.release(id)) fails e and e.kind is :forbidden
    each(town.ann, town.sue).send(Server.stops.release(id))
    expect town.round(town.heron).is_empty() and town.untaken() == 2.5

    // A late press doesn't release the stop that has since taken the same trees.
    _ = town.send_heron()
    expect town.sue.send(Server.stops.release(id)) fails e and e.kind is :not_found
    expect town.round(town.heron) == ["Mill: 101–120 at 100, 2000 L"]
  })
}

test "a stop survives a restart, ends at midnight, and isn't brought back by another time zone" {
  play(() => {
    town = town_with_full_tanks()
    move_clock_to("01T23:00:00")
    _ = town.send_heron()
    kill()
    start([])
    move_clock_to("01T23:59:59")
    expect town.round(town.heron) == ["Mill: 101–120 at 100, 2000 L"]
    move_clock_to("02T00:00:00")
    expect town.round(town.heron).is_empty() and town.untaken() == 2.5

    is_retaken = each(true, false)
    if is_retaken {
      _ = town.bo.send(Server.stops.add(stop(town.newt, town.mill, 101, 120)))
    }

    town.sue.send(Server.rule.set_time_zone("America/Denver"))
    expect town.round(town.heron).is_empty()
    if not is_retaken { return }

    // Denver's midnight is at 07:00, and Newt's stop outlasts it.
    move_clock_to("02T23:59:59")
    expect town.round(town.newt) == ["Mill: 101–120 at 100, 2000 L"]
    move_clock_to("03T00:00:00")
    expect town.round(town.newt).is_empty()
  })
}

test "a stop ends at the parks' own midnight, however long the day is" {
  // Chicago's clocks go forward on the 14th, and Beirut's skip the midnight that begins the 28th.
  (time_zone, taken_at, last_second, midnight) = each(
    ("America/Chicago", "14T06:00:00", "15T04:59:59", "15T05:00:00"),
    ("Asia/Beirut", "27T12:00:00", "27T21:59:59", "27T22:00:00"),
  )
  play(() => {
    town = town_with_full_tanks()
    town.sue.send(Server.rule.set_time_zone(time_zone))
    move_clock_to(taken_at)
    _ = town.send_heron()
    move_clock_to(last_second)
    expect town.round(town.heron).size == 1
    move_clock_to(midnight)
    expect town.round(town.heron).is_empty()
  })
}
