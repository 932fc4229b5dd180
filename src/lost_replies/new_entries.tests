// Logging a new entry when its first press is held up or gets no answer.
import test_server { NetworkMode, every_time }
import test_tabs { BrowserTab, css }
import server/scenarios { becomes_true, kill, move_clock, start, wait }
import ../log
import ../logging
import ../main { play }
import ../testing/clock { let_pass, move_clock_to, this_minute }
import ../testing/entries { fill, run, set_struck }
import ../testing/forms { type_run }
import ../testing/outages { press_during, press_unheard, unsure }
import ../testing/town { Town, parched_town, small_town }

with scenarios, test_tabs

fn entry_count(town: Town) -> Int { town.ann.send(Server.log.page(:everything, 1)).entries.size }

fn time_of(town: Town, number: Int) -> Moment {
  town.sue.send(Server.log.history(number)).entry.says.report.at
}

test "a fill is logged once, whatever the network does" {
  play(() => {
    town = small_town()
    tab = town.ann.open_tab("/")
    tab.click("Fill Heron")
    tab.set_network(each(:lost_request(1), :lost_reply(1), :repeat(5s)))
    tab.click("Log it")
    wait(45s)
    expect town.balance(town.heron).loaded == 3_000 and not tab.is_visible("Log it")
  })
}

test "a driver with no signal can fill in a run, which is saved when the signal is back" {
  play(() => {
    town = small_town()
    _ = town.log(fill(town.otter, 600))
    tab = town.ann.open_tab("/")
    tab.set_network(:offline)
    type_run(tab, "Otter", "101", "110", "50")
    tab.click("Log it")
    wait(10s)
    tab.set_network(:ok)
    expect becomes_true(20s, () => tab.is_visible("100 L of 2,000"))
  })
}

test "a run that can't be sent until the next day still counts from when it was done" {
  play(() => {
    town = small_town()
    _ = town.log(fill(town.otter, 800))
    tab = town.ann.open_tab("/")
    type_run(tab, "Otter", "101", "110", "80")
    tab.set_network(:offline)
    tab.click("Log it")
    wait(1m)
    move_clock(22h)
    tab.set_network(:ok)
    wait(1m)
    tab.click("Log it")
    expect tab.texts(css(".thirstiest")).has("101–110 10 L each")
    expect tab.is_visible("9:00 AM · ann · entry 2") and tab.is_visible("Logged 22h 2m later")
  })
}

type Outage = no_signal | requests_lost | replies_lost | replies_then_signal_lost | server_down

test "whatever holds an entry up, it's saved once, and counts from the first press" {
  (button, label, amount) = each(
    ("Fill Otter", "Liters loaded", "70"),
    ("Dump from Otter", "Liters dumped", "70"),
    ("Log rain", "Millimeters since the last reading", "7"),
  )
  outage =
    each(Outage.no_signal, :requests_lost, :replies_lost, :replies_then_signal_lost, :server_down)
  play(() => {
    town = small_town()
    _ = town.log(fill(town.otter, 600))
    tab = town.sue.open_tab("/")
    tab.click(button)
    tab.type(label, amount)
    move_clock(20m)
    pressed_at = this_minute()
    match outage {
      :no_signal => tab.set_network(:offline)
      :requests_lost => tab.set_network(:lost_request(every_time), only: "/_calls/")
      :replies_lost | :replies_then_signal_lost => tab.set_network(:lost_reply(every_time))
      :server_down => kill()
    }

    keep_pressing(tab)
    if outage is :replies_then_signal_lost {
      tab.set_network(:offline)
      keep_pressing(tab)
    }

    if outage is :server_down { start([]) }
    tab.set_network(:ok)
    wait(1m)
    keep_pressing(tab)
    logged = town.sue.send(Server.log.page(:mine, 1)).entries
    expect logged.map(it => it.says.report.at) == [pressed_at] and not tab.is_visible("Log it")
  })
}

fn keep_pressing(tab: BrowserTab) {
  for _ in 0..2 {
    if tab.is_visible("Log it") and tab.count(css("form[aria-busy=true]")) == 0 {
      tab.click("Log it")
    }

    wait(1m)
    move_clock(3h)
  }
}

test "a second fill is a new entry, though a form just like it was saved unheard and canceled" {
  play(() => {
    town = parched_town()
    tab = town.ann.open_tab("/")
    tab.click("Fill Otter")
    press_unheard(tab, "Log it")
    expect tab.has_text(css("form"), unsure)
    tab.click("Cancel")
    _ = town.sue.send(Server.logging.add(run(town.otter, 101, 120, 100)))

    move_clock_to("01T11:00:00")
    tab.click("Fill Otter")
    tab.type("Liters loaded", "2000")
    tab.click("Log it")
    expect tab.is_visible("Logged as entry 3.")
    expect town.balance(town.otter).loaded == 4_000 and town.aboard(town.otter) == 2_000
  })
}

test "the next day's rain is a new entry, though a form just like it was saved unheard and canceled" {
  play(() => {
    town = parched_town()
    tab = town.sue.open_tab("/")
    tab.click("Log rain")
    tab.type("Millimeters since the last reading", "10")
    press_unheard(tab, "Log it")
    tab.click("Cancel")

    move_clock_to("02T07:00:00")
    tab.click("Log rain")
    tab.type("Millimeters since the last reading", "10")
    tab.click("Log it")
    expect entry_count(town) == 2
    expect [101, 230].map(tag => town.need(tag)) == [60, 60]
  })
}

test "a fill that may have been saved counts from its first press, when it's sent again next day" {
  (outage, is_late) =
    each((NetworkMode.lost_request(every_time), true), (NetworkMode.lost_reply(every_time), false))
  play(() => {
    town = parched_town()
    tab = town.ann.open_tab("/")
    tab.click("Fill Otter")
    press_during(tab, "Log it", outage)
    expect tab.has_text(css("form"), unsure)

    move_clock_to("02T05:00:00")
    tab.click("Log it")
    expect tab.texts(css(".entries h3, .byline"))
      == ["Monday, March 1, 2027", "9:00 AM · ann · entry 1"]
    expect tab.is_visible("Logged 20h later") == is_late
    expect not tab.is_visible("Log it") and not tab.screen().contains(unsure)
  })
}

fn any_outage() -> NetworkMode {
  each(NetworkMode.offline, :lost_request(every_time), :lost_reply(every_time))
}

// The button that opens each kind of form.
const openers: List<Text> = ["Fill Otter", "Water trees from Otter", "Dump from Otter", "Log rain"]

fn open_form(tab: BrowserTab, opener: Str) {
  if opener == "Water trees from Otter" { return type_run(tab, "Otter", "101", "110", "10") }
  tab.click(opener)
  match opener {
    "Fill Otter" => tab.type("Liters loaded", "1000")
    "Dump from Otter" => tab.type("Liters dumped", "10")
    else => tab.type("Millimeters since the last reading", "1")
  }
}

// The longest gap is past the day for which Stet itself remembers a call.
test "each form that says its work was logged has saved one entry of its own, dated by its press" {
  set_time_limit(5m)
  (outage, gap, starts_afresh) = (any_outage(), each(2m, 20h, 30h), each(false, true))
  play(() => {
    town = parched_town()
    tab = town.sue.open_tab("/")
    for opener in openers {
      before = entry_count(town)
      open_form(tab, opener)
      var pressed_at = this_minute()
      press_during(tab, "Log it", outage)
      let_pass(gap)
      if starts_afresh { tab.click("Cancel") }
      own_number = if starts_afresh { entry_count(town) + 1 } else { before + 1 }
      if starts_afresh {
        open_form(tab, opener)
        pressed_at = this_minute()
      }

      tab.click("Log it")
      if gap > 23h and outage is :lost_request(_) and not starts_afresh {
        // Stet has forgotten the call by now, and asks once before it sends another.
        expect tab.has_text(css("form"), "try again if you still need to")
        tab.click("Log it")
      }

      expect tab.is_visible("Logged as entry {own_number}.") and not tab.is_visible("Log it")
      expect entry_count(town) == own_number and time_of(town, own_number) == pressed_at
    }
  })
}

test "a form that's changed after an outage never saves twice, or says that it saved what it didn't" {
  (outage, gap) = (any_outage(), each(2m, 30h))
  (label, typed) = each(("Liters loaded", "900"), ("Note (optional)", "Hydrant 4"))
  play(() => {
    town = parched_town()
    tab = town.ann.open_tab("/")
    open_form(tab, "Fill Otter")
    press_during(tab, "Log it", outage)
    let_pass(gap)
    was_saved = entry_count(town) == 1
    tab.type(label, typed)
    for _ in 0..3 {
      if tab.is_visible("Log it") { tab.click("Log it") }
      wait(1s)
    }

    expect entry_count(town) == 1
    report = town.ann.send(Server.log.history(1)).entry.says.report
    is_as_changed = report.work.liters() == 900 or report.note == "Hydrant 4"
    expect is_as_changed == not was_saved and tab.is_visible("Logged as entry 1.") == is_as_changed
    if was_saved { expect tab.has_text(css("form"), "already saved as entry 1") }
  })
}

test "a time that's typed stands, whether that's before an outage or after it" {
  (outage, is_typed_first) = (any_outage(), each(true, false))
  play(() => {
    town = parched_town()
    (tab, pressed_at) = (town.ann.open_tab("/"), this_minute())
    open_form(tab, "Fill Otter")
    if is_typed_first { type_time(tab, "2027-03-01T07:30") }
    press_during(tab, "Log it", outage)
    let_pass(20h)
    is_too_late = not is_typed_first and entry_count(town) == 1
    if not is_typed_first { type_time(tab, "2027-03-01T07:30") }
    tab.click("Log it")
    expect entry_count(town) == 1
    if is_too_late {
      expect time_of(town, 1) == pressed_at
        and tab.has_text(css("form"), "already saved as entry 1")
    } else {
      expect time_of(town, 1) == pressed_at - 90m and tab.is_visible("Logged as entry 1.")
    }
  })
}

fn type_time(tab: BrowserTab, time: Str) {
  if not tab.is_checked("This happened earlier") { tab.click("This happened earlier") }
  tab.type("When", time)
}

test "work that's held up by a session's end counts from its first press" {
  play(() => {
    town = parched_town()
    (tab, pressed_at) = (town.ann.open_tab("/"), this_minute())
    open_form(tab, "Fill Otter")
    expect town.ann.post("/_calls/sign_out", "").status() == 204
    tab.click("Log it")
    move_clock(5h)
    tab.type("Email", "ann@example.com")
    tab.type("Password", "a-password")
    tab.click("Sign in")
    wait(10s)
    tab.click("Log it")
    expect time_of(town, 1) == pressed_at
  })
}

// A scene's tab can't have a clock of its own. So this loses any call that quotes the date.
test "work that gets through at once is dated by the server, since a phone's clock may be wrong" {
  play(() => {
    town = parched_town()
    tab = town.ann.open_tab("/")
    open_form(tab, "Fill Otter")
    tab.set_network(:lost_request(every_time), only: "2027-03-01T", optional: true)
    tab.click("Log it")
    expect tab.is_visible("Logged as entry 1.") and time_of(town, 1) == this_minute()
  })
}

test "a form's entry is known after a restart, whatever has become of it, and only to its sender" {
  play(() => {
    town = parched_town()
    _ = town.log(fill(town.otter, 2_000))
    town.write_off([105])
    watering = run(town.otter, 101, 110, 100)
    expect town.ann.send(Server.logging.add(watering, form_id: 7)) == 2
    set_struck(town.sue, 2, true)

    kill()
    start([])
    expect town.ann.send(Server.logging.add(watering, form_id: 7)) == 2
    expect town.ann.send(Server.logging.add(watering, form_id: 7, held_since: Clock.now() + 3h))
      == 2
    expect town.sue.send(Server.logging.saved_as(watering, none, "", 7)) is none
    expect town.sue.send(Server.logging.add(watering, form_id: 7)) == 3
    expect town.balance(town.otter).poured == 900
  })
}
