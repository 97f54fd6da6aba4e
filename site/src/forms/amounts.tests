// What a line's number means, as its form goes from one factor or unit to another.
import test_tabs { BrowserTab, css, open_tab, role }
import ../opening { open_with, stored }
import ../samples/families { blank_household, sample_household }
import ./miles { lines, no_factor, open_line, unit_field, with_own_factor }

with test_tabs

fn choose(tab: BrowserTab, field: Str, options: [Str]) {
  for option in options { tab.type(field, option) }
}

fn expect_refusal(tab: BrowserTab, was: Str) {
  before = stored(tab)
  expect tab.value("Each time") == "" and tab.has_text(css(".misfit"), "The amount was {was},")
  tab.click("Save")
  expect tab.count(css("dialog")) == 1 and stored(tab) == before
}

test "m³ of gas aren't taken for kWh" {
  set_time_limit(120s)
  tab = open_with(blank_household())
  tab.click("Add a fuel bill")
  tab.type("Name", "Gas")
  tab.type("Measured in", "m³")
  tab.type("Each time", "1,200")
  tab.click("Save")
  open_line(tab, "Gas")
  tab.type("Emission factor", "Natural gas")
  expect_refusal(tab, "1,200 m³")
  tab.type("Each time", "13,000")
  expect tab.count(css(".misfit")) == 0
  tab.click("Save")
  expect lines(tab) == ["2,795", "13,000 kWh · Natural gas", "2,470–3,120"]
}

test "a number comes back with a factor that fits it" {
  tab = open_with(sample_household())
  open_line(tab, "Heating and hot water")
  tab.type("Emission factor", "Heating oil")
  expect_refusal(tab, "14,000 kWh")
  tab.type("Emission factor", "Natural gas")
  expect tab.value("Each time") == "14000"
  tab.click("Save")
  expect lines(tab)[12..14] == ["3,010", "14,000 kWh · Natural gas"]
}

test "a line in km isn't turned into miles by a factor per mile" {
  set_time_limit(120s)
  tab = open_with(with_own_factor(sample_household()))
  open_line(tab, "Ana's commute")
  choose(tab, "Emission factor", ["Our van", "Petrol car"])
  tab.click("Save")
  expect lines(tab)[..2] == ["2,130", "44 km × 220 · Petrol car"]
  open_line(tab, "Ana's commute")
  tab.type("Emission factor", "Our van")
  expect_refusal(tab, "44 km")
  tab.type("Each time", "27.34")
  tab.click("Save")
  expect lines(tab)[..3] == ["2,105", "27.34 miles × 220 · Our van", "1,804–2,406"]
}

test "passing miles on the way to seat-km leaves a number in km" {
  set_time_limit(120s)
  tab = open_with(blank_household())
  tab.click("Add a trip")
  tab.type("Name", "Ferry")
  tab.type("Each time", "1000")
  choose(tab, "Measured in", ["miles", "seat-km"])
  tab.click("Save")
  open_line(tab, "Ferry")
  tab.type("Emission factor", "Train")
  tab.click("Save")
  expect lines(tab) == ["35", "1,000 km × 1 seat · Train", "10–60"]
}

test "a number that's typed for a factor per mile stays in miles" {
  tab = open_with(with_own_factor())
  tab.click("Add a trip")
  tab.type("Name", "Errand")
  tab.type("Emission factor", "Our van")
  tab.type("Each time", "100")
  tab.type("Emission factor", "Petrol car")
  tab.click("Save")
  expect lines(tab) == ["35", "100 miles · Petrol car", "27–44"]
}

test "litres stay litres when their factor is taken off, or another tab deletes it" {
  set_time_limit(120s)
  tab = open_with(blank_household())
  tab.click("Add a fuel bill")
  tab.type("Name", "Oil")
  tab.type("Emission factor", "Heating oil")
  tab.type("Each time", "500")
  tab.type("Emission factor", "Natural gas")
  if each(false, true) {
    tab.type("Emission factor", no_factor)
  } else {
    other = open_tab("/")
    other.click(role(:tab, "Factors"))
    other.click("Edit factor Natural gas")
    other.click("Delete")
  }

  expect tab.value("Each time") == "500"
  tab.click("Save")
  expect lines(tab) == ["unknown", "500 litres · no factor"]
}
