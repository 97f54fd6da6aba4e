// For page tests: opening the forms, and filling them in.
import test_tabs { BrowserTab, css, role }

pub const unit_field = "Unit of distance"
pub const no_factor = "None yet, so list it as unknown"

pub fn open_line(tab: BrowserTab, name: Str) { tab.click(css(".item .name", text: name)) }

pub fn open_factor(tab: BrowserTab, name: Str) {
  tab.click(role(:tab, "Factors"))
  tab.click("Edit factor {name}")
}

pub type Form = line | coupon | factor

// Opens a form on something of `small_household`'s for which it shows all of its fields.
pub fn open_form(tab: BrowserTab, form: Form) {
  match form {
    :line => open_line(tab, "Holiday")
    :coupon => tab.click("Edit coupon Switch cars")
    :factor => open_factor(tab, "Gas")
  }
}

// The labels of the open form's fields that match a selector. It tabs through the form, so a field
// that's added later is found too.
pub fn fields_like(tab: BrowserTab, selector: Str) -> List<Text> {
  var labels = Set<Text>()
  for _ in 0..20 {
    tab.press("tab")
    focused = css("form {selector}:focus")
    if tab.count(focused) > 0 { labels.add(tab.name_of(focused)) }
  }

  labels.keys()
}

pub fn delete_factor(tab: BrowserTab, name: Str) {
  open_factor(tab, name)
  tab.click("Delete")
}

pub fn pick(tab: BrowserTab, field: Str, option: Str) {
  tab.type(field, option)
  tab.click(role(:option, option))
  tab.press("tab")
}

pub fn set_price(tab: BrowserTab, name: Str, typed: Str) {
  tab.click("Edit coupon {name}")
  tab.type("Price", typed)
  tab.click("Save")
}

// Leaves the form open, on an alternative to the sample family's electric car.
pub fn enter_hybrid(tab: BrowserTab) {
  tab.click("Add a coupon")
  tab.type("Name", "Hybrid")
  for trip in ["Ana's commute", "School run", "Visiting Grandma"] {
    pick(tab, "Lines it changes", trip)
  }

  tab.type("How much of them", "100")
  tab.type("Swap that for", "Hybrid car")
  tab.type("Price", "15000")
  pick(tab, "Its alternatives", "Switch to an electric car")
}
