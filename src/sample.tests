import test_tabs { css, open_blank_tab }
import server/scenarios
import ./main { play }
import ./testing/accounts { joined, sign_in_by_form, signed_in }

with scenarios, test_tabs

test "a supervisor can load the sample into an empty log, once" {
  play(() => {
    (sue, ann) = (signed_in("admin"), joined("ann"))
    expect ann.open_tab("/")
      .is_visible("Your supervisor hasn't finished setting up the trucks and trees.")
    expect ann.send(Server.sample.load("UTC")) fails e and e.kind is :forbidden

    tab = sue.open_tab("/")
    tab.click("Load a sample town")
    tab.click("Load it")
    expect tab.texts(css(".truck h2, .truck strong"))
      == ["Heron", "200 L", "Newt", "500 L", "Otter", "1,020 L"]
    expect tab.count(css(".loads")) == 6 and not tab.is_visible("Set up your log")
    expect sue.send(Server.sample.load("UTC")) fails e
      and e.message.contains("can only go in a log")
  })
}

test "a supervisor is offered her own time zone until she has chosen one" {
  play(() => {
    sue = signed_in("admin")
    tab = open_blank_tab()
    tab.set_time_zone("America/Denver")
    tab.visit("/")
    sign_in_by_form(tab, "admin", "a-password")
    tab.click("Use America/Denver time")
    expect sue.send(Server.rule.current()).time_zone == "America/Denver"
    expect not tab.is_visible("Use America/Denver time")
  })
}
