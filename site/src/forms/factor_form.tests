import test_tabs { BrowserTab, css, role }
import ../testing/reading { subtotal }
import ../testing/saves { open_small }

with test_tabs

fn open_factors() -> BrowserTab {
  tab = open_small()
  tab.click(role(:tab, "Factors"))
  tab
}

test "editing a factor changes the table and every line that uses it" {
  tab = open_factors()
  tab.type("Search factors", "gas")
  tab.click("Edit factor Gas")
  tab.type("High", "1.125")
  tab.click("Save")
  expect tab.texts(css("tbody td")) == ["Gas", "Fuel bills", "0.2", "1.125", "kWh"]
  expect subtotal(tab) == ["11,250 + ?", "4,800–17,700"]
}

test "a factor needs a name and both of its ends, in order" {
  tab = open_factors()
  tab.click("Add a factor")
  tab.click("Save")
  expect tab.is_visible("Give the factor a name.")
  tab.type("Factor's name", "Ferry")
  tab.type("Low", "0.3")
  tab.click("Save")
  expect tab.is_visible("Give both a low and a high value.")
  tab.type("High", "0.2")
  tab.click("Save")
  expect tab.is_visible("The low value can't be above the high one.")
  tab.type("High", "0.4")
  tab.type("For each", "seat-km")
  tab.click("Save")
  expect tab.texts(css("tbody td"))[20..] == ["Ferry", "Trips", "0.3", "0.4", "seat-km"]
}

test "an end that isn't a number from zero up can't be saved" {
  tab = open_factors()
  tab.click("Edit factor Gas")
  tab.type("Low", each("-1", "lots", ""))
  tab.click("Save")
  tab.click("Cancel")
  expect subtotal(tab) == ["6,000 + ?", "4,800–7,200"]
}

test "deleting a factor makes its lines unknown" {
  tab = open_factors()
  tab.click("Edit factor Gas")
  expect tab.is_visible("If you delete it, Heating will be unknown.")
  tab.click("Delete")
  expect tab.texts(css(".item .figure")) == ["2,500", "800", "unknown", "unknown"]
  expect tab.is_visible("With no factor, the totals leave out: Heating and Logs.")
}
