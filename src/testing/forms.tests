// Filling in the page's forms.
import test_tabs { BrowserTab }

pub fn type_run(tab: BrowserTab, truck: Str, first: Str, last: Str, liters_each: Str) {
  tab.click("Water trees from {truck}")
  tab.type("First tag", first)
  tab.type("Last tag", last)
  tab.type("Liters for each tree", liters_each)
}

// Each number is how many stops that truck gets.
pub fn show_plan(tab: BrowserTab, heron: Int = 0, newt: Int = 0, otter: Int = 0) {
  for (name, count) in [("Heron", heron), ("Newt", newt), ("Otter", otter)] {
    tab.type("Stops for {name}", "{count}")
  }

  tab.click("Show the plan")
}
