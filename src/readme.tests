// The example in README.md, step by step. Change the two together.
import test_tabs { css, open_tab }
import server/scenarios
import ./main { play }
import ./testing/accounts { sign_in_by_form }
import ./testing/forms { type_run }

test "a newcomer's first day gives the figures in README.md" with scenarios, test_tabs {
  play(() => {
    tab = open_tab("/")
    sign_in_by_form(tab, "admin", "a-password")
    tab.click("Trucks")
    tab.click("Add a truck")
    tab.type("Name", "Otter")
    tab.type("Tank size, in liters", "2000")
    tab.click("Add")

    tab.click("Parks")
    tab.click("Add a park")
    tab.type("Name", "Mill")
    tab.type("Km east of the yard", "1")
    tab.type("Km north of the yard", "0")
    tab.click("Add")

    tab.click("Add trees")
    tab.type("First tag", "101")
    tab.type("Last tag", "130")
    tab.type("Species", "Oak")
    expect tab.value("Tree size") == "medium"
    tab.type("Planted on", "2026-04-01")
    tab.click("Add")

    tab.click(css("nav a", text: "Log"))
    expect tab.texts(css(".thirstiest, .total")) == ["1.5 tankloads", "101–130 100 L each"]
    expect tab.screen().contains("30 trees are short of water, by 3,000 L.")

    tab.click("Fill Otter")
    expect tab.value("Liters loaded") == "2000"
    tab.click("Log it")
    type_run(tab, "Otter", "101", "115", "100")
    expect tab.is_visible("15 trees × 100 L = 1,500 L")
    tab.click("Log it")
    expect tab.is_visible("500 L of 2,000")
    expect tab.texts(css(".thirstiest, .total")) == ["0.8 tankloads", "116–130 100 L each"]
    expect tab.screen().contains("15 trees are short of water, by 1,500 L.")

    tab.click("Where next for Otter")
    expect tab.texts(css(".stop h3, .stop strong")) == ["Mill", "116–120 · 100 L each"]
  })
}
