// For page tests: opening the forms, and filling them in.
import test_tabs { BrowserTab, css, role }

pub const unit_field = "Unit of distance"
pub const no_factor = "None yet, so list it as unknown"

pub fn open_line(tab: BrowserTab, name: Str) { tab.click(css(".item .name", text: name)) }

pub fn open_factor(tab: BrowserTab, name: Str) {
  tab.click(role(:tab, "Factors"))
  tab.click("Edit factor {name}")
}

pub fn delete_factor(tab: BrowserTab, name: Str) {
  open_factor(tab, name)
  tab.click("Delete")
}

pub fn pick(tab: BrowserTab, field: Str, option: Str) {
  tab.type(field, option)
  tab.click(role(:option, option))
  tab.press("tab")
}

pub fn set_price(tab: BrowserTab, name: Str, typed: Str) {
  tab.click("Edit coupon {name}")
  tab.type("Price", typed)
  tab.click("Save")
}

// Leaves the form open, on an alternative to the sample family's electric car.
pub fn enter_hybrid(tab: BrowserTab) {
  tab.click("Add a coupon")
  tab.type("Name", "Hybrid")
  for trip in ["Ana's commute", "School run", "Visiting Grandma"] {
    pick(tab, "Lines it changes", trip)
  }

  tab.type("How much of them", "100")
  tab.type("Swap that for", "Hybrid car")
  tab.type("Price", "15000")
  pick(tab, "Its alternatives", "Switch to an electric car")
}
