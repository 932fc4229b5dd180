// Filling in the page's forms.
import test_tabs { BrowserTab }

pub fn type_run(tab: BrowserTab, truck: Str, first: Str, last: Str, liters_each: Str) {
  tab.click("Water trees from {truck}")
  tab.type("First tag", first)
  tab.type("Last tag", last)
  tab.type("Liters for each tree", liters_each)
}
