// Names that are typed into a form's pickers, and left there without being picked.
import test_tabs { BrowserTab, css, role }
import ../opening { open_with, stored }
import ../samples/families { sample_household }

with test_tabs

// Leaves the form open.
fn add_laptop(typed: Str) -> BrowserTab {
  tab = open_with(sample_household())
  tab.click("Add a purchase")
  tab.type("Emission factor", "New laptop")
  tab.type("Each time", "1")
  tab.type("Who shares it", typed)
  tab
}

fn is_refused(tab: BrowserTab, field: Str) -> Bool {
  tab.texts(css("form [role=alert]")).any(it => it.contains("“{field}”"))
}

test "a person's whole name counts as picked" {
  set_time_limit(120s)
  tab = add_laptop("ben")
  if each(false, true) { tab.press("tab") }
  tab.click("Save")
  expect tab.texts(css(".sharing")).last() == "Just Ben"
  tab.click(role(:tab, "People"))
  expect tab.texts(css(".person .now strong"))[1] == "4.0 t + ?"
}

test "part of a name, or nobody's, stops the saving" {
  set_time_limit(120s)
  tab = add_laptop(each("Be", "Bob"))
  tab.click("Save")
  expect is_refused(tab, "Who shares it") and stored(tab) == sample_household()
}

test "a line's whole name counts in a coupon's preview, and when it's saved" {
  tab = open_with(sample_household())
  tab.click("Edit coupon Work from home twice a week")
  tab.type("Lines it changes", "School run")
  expect tab.texts(css(".preview .saving")) == ["Saves 311 kg (143–479)"]
  tab.click("Save")
  expect tab.texts(css(".coupon .saving"))[0] == "Saves 311 kg (143–479)"
}

test "an alternative's whole name makes a choice" {
  tab = open_with(sample_household())
  tab.click("Edit coupon Insulate the attic")
  tab.type("Its alternatives", "Fit a heat pump")
  tab.click("Save")
  expect tab.is_checked("Clip on Insulate the attic")
  tab.click("Clip on Fit a heat pump")
  expect not tab.is_checked("Clip on Insulate the attic")
}

test "sharing a trip goes by a typed name too" {
  set_time_limit(120s)
  tab = open_with(sample_household())
  tab.click("Add a trip")
  tab.type("Name", "Ana's commute")
  tab.type("Each time", "44")
  tab.type("Who shares it", "Be")
  tab.press("tab")
  tab.click("Share that trip")
  expect is_refused(tab, "Who shares it") and stored(tab) == sample_household()
  tab.type("Who shares it", "Ben")
  tab.press("tab")
  tab.click("Share that trip")
  expect tab.texts(css(".sharing"))[0] == "Ana and Ben, counted once"
}
