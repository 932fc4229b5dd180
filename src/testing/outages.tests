// Pressing a button while the network is down, and again afterwards.
import test_server { NetworkMode, every_time }
import test_tabs { BrowserTab }
import server/scenarios { wait }

pub const unsure = "This may or may not have been saved. Please check."

// The outage lasts until the page has given up. Only with no signal can it tell that nothing was
// saved.
pub fn press_during(tab: BrowserTab, button: Str, outage: NetworkMode) {
  tab.set_network(outage)
  tab.click(button)
  wait(50s)
  tab.set_network(:ok)
  if outage is not :offline { expect tab.screen().contains(unsure) }
}

// The change is saved, but the page never hears so.
pub fn press_unheard(tab: BrowserTab, button: Str) {
  press_during(tab, button, :lost_reply(every_time))
}

// Presses a button, and once more if the page asks for that.
pub fn press(tab: BrowserTab, button: Str) {
  tab.click(button)
  wait(1s)
  if is_asking(tab) {
    expect not says_saved(tab)
    tab.click(button)
  }
}

fn is_asking(tab: BrowserTab) -> Bool {
  ["press again", "try again"].any(words => tab.screen().contains(words))
}

pub fn says_saved(tab: BrowserTab) -> Bool {
  shown = tab.screen().replace("nothing was saved", "")
  ["saved only once", "was saved", "is saved", "Added 1"].any(words => shown.contains(words))
}
