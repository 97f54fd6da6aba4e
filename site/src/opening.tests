// Helpers for the page tests.
import json
import test_tabs { BrowserTab, css, open_blank_tab, role }
import ./rules/fixtures { small_household }
import ./rules/household { Household }

pub fn open_with(home: Household) -> BrowserTab {
  tab = open_blank_tab()
  tab.store(:local, "household", json.encode(home))
  tab.visit("/")
  tab
}

pub fn open_small() -> BrowserTab { open_with(small_household()) }

pub fn stored(tab: BrowserTab) -> Household {
  json.decode<Household>(tab.stored(:local, "household") else panic("a receipt has been saved"))
}

pub fn new_total(tab: BrowserTab) -> List<Text> {
  tab.texts(css(".new-total .figure, .new-total .ends"))
}

pub fn subtotal(tab: BrowserTab) -> List<Text> {
  tab.texts(css(".subtotal .figure, .subtotal .ends"))
}

// An element's inline styles, sorted, since a browser gives them in the order that they last
// changed.
pub fn styles(tab: BrowserTab, selector: Str) -> List<Text> {
  style = tab.attribute(css(selector), "style") else ""
  style.split(';').list().map(it => Text(it.trim())).filter(it => not it.is_empty()).sorted()
}

pub fn pick(tab: BrowserTab, field: Str, option: Str) {
  tab.type(field, option)
  tab.click(role(:option, option))
  tab.press("tab")
}

pub fn set_price(tab: BrowserTab, name: Str, typed: Str) {
  tab.click("Edit coupon {name}")
  tab.type("Price", typed)
  tab.click("Save")
}

// For the sample family.
pub fn add_hybrid(tab: BrowserTab) {
  tab.click("Add a coupon")
  tab.type("Name", "Hybrid")
  for trip in ["Ana's commute", "School run", "Visiting Grandma"] {
    pick(tab, "Lines it changes", trip)
  }

  tab.type("How much of them", "100")
  tab.type("Swap that for", "Hybrid car")
  tab.type("Price", "15000")
  pick(tab, "Its alternatives", "Switch to an electric car")
  expect tab.texts(css(".preview .saving")) == ["Saves 759 kg (−109 to 1,628)"]
  tab.click("Save")
}
