// For page tests: the household that's saved in the browser.
import json
import test_tabs { BrowserTab, open_blank_tab }
import ../rules/fixtures { small_household }
import ../rules/household { Household }

pub fn open_with(home: Household) -> BrowserTab {
  tab = open_blank_tab()
  save_elsewhere(tab, home)
  tab.visit("/")
  tab
}

pub fn open_small() -> BrowserTab { open_with(small_household()) }

pub fn stored(tab: BrowserTab) -> Household {
  json.decode<Household>(tab.stored(:local, "household") else panic("a receipt has been saved"))
}

// Saves a household as another tab would. A tab that's asleep doesn't hear of it.
pub fn save_elsewhere(tab: BrowserTab, home: Household, is_heard: Bool = true) {
  tab.store(:local, "household", json.encode(home), is_heard: is_heard)
}
