import test_tabs { css }
import server/scenarios
import ../share/thirst_rule { usual_rule }
import ./main { play }
import ./testing/accounts { joined, signed_in }

with scenarios

test "the supervisor adjusts the rule, and a crew reads it in words" with test_tabs {
  play(() => {
    tab = signed_in("admin").open_tab("/rule")
    tab.type("Medium, L a day", "12")
    tab.type("A day's rain, in mm", "2.5")
    tab.type("Days until thirsty", "3")
    tab.type("Time zone", "Europe/Oslo")
    tab.click("Save the rule")

    crew_tab = joined("ann").open_tab("/rule")
    expect not crew_tab.is_visible("Save the rule")
    expect crew_tab.texts(css("dd")) == [
      "At each midnight (Europe/Oslo), a small tree needs 5 L more, a medium one 12 L and a large one 15 L.",
      "Each liter poured takes one off, and 2.5 mm of rain takes off a day's worth. What a tree doesn't need drains away.",
      "On a day when a park has a reading of its own, those for every park don't count there.",
      "A tree is thirsty once it's 3 days behind. At 10 it's parched, and its need stops growing.",
      "That's all that the thirsty and parched trees need, in tankloads of 2,000 L, rounded up to a tenth.",
    ]
  })
}

test "a rule that makes no sense is refused, with the reason" with test_tabs {
  (label, typed, reason) = each(
    ("Days until thirsty", "11", "A tree can't be parched before it's thirsty."),
    ("A day's rain, in mm", "0", "Enter millimeters, from 0.1 to 2,000."),
    ("Time zone", "Narnia", "Enter a time zone such as America/Chicago."),
  )

  play(() => {
    supervisor = signed_in("admin")
    tab = supervisor.open_tab("/rule")
    tab.type(label, typed)
    tab.click("Save the rule")
    expect tab.has_text(css("form"), reason)
    expect supervisor.send(Server.rule.current()) == usual_rule
  })
}
