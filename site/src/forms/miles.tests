// Distances in miles, from the line's form to the receipt.
import test_tabs { BrowserTab, becomes_true, css, open_tab }
import ../samples/families { blank_household }
import ../testing/editing { delete_factor, no_factor, open_line, unit_field }
import ../testing/households { with_own_factor }
import ../testing/reading { lines, new_total, subtotal }
import ../testing/saves { open_with, stored }

with test_tabs

// Leaves the form open.
fn enter_miles(tab: BrowserTab, name: Str, factor: Str, miles: Str) {
  tab.click("Add a trip")
  tab.type("Name", name)
  tab.type("Emission factor", factor)
  tab.type("Each time", miles)
  tab.type(unit_field, "miles")
}

fn with_commute() -> BrowserTab {
  tab = open_with(blank_household())
  enter_miles(tab, "Commute", "Petrol car", "25")
  tab.type("Times a year", "200")
  tab.click("Save")
  tab
}

const commute: List<Text> = ["1,770", "25 miles × 200 · Petrol car", "1,367–2,173"]

test "a commute's preview shows how its miles are turned into km" {
  tab = open_with(blank_household())
  enter_miles(tab, "Commute", "Petrol car", "25")
  tab.type("Times a year", "200")
  expect tab.texts(css(".preview"))
    == ["5,000 miles × 1.609344 km per mile × 0.17–0.27 kg per km 1,367–2,173 kg a year"]
}

test "a commute in miles is kept as it was entered, after a reload or from a file" {
  tab = with_commute()
  expect lines(tab) == commute
  if each(true, false) {
    tab.reload()
  } else {
    tab.click("Save to a file")
    tab.click("Start a blank receipt")
    tab.click("Clear it")
    tab.add_file("ours.json", "application/json", tab.downloads()[0].body)
    tab.type(css("input[type=file]"), "ours.json")
  }

  expect lines(tab) == commute
  before = stored(tab)
  open_line(tab, "Commute")
  expect tab.value("Each time") == "25" and tab.value(unit_field) == "mile"
  tab.click("Save")
  expect stored(tab) == before
}

test "changing the unit keeps the number, and is undone in one step" {
  tab = with_commute()
  open_line(tab, "Commute")
  tab.type(unit_field, "km")
  tab.click("Save")
  expect lines(tab) == ["1,100", "25 km × 200 · Petrol car", "850–1,350"]
  tab.click("Undo last change")
  expect lines(tab) == commute
}

test "the next line starts in km again" {
  tab = with_commute()
  tab.click("Add a trip")
  expect tab.value("Measured in") == "km"
  for factor in ["Bus", "Petrol car", "Short flight", "Train"] {
    tab.type("Emission factor", factor)
    expect tab.value(unit_field) == "km"
  }
}

test "a flight in miles counts its seats, and is suggested the train" {
  tab = open_with(blank_household())
  enter_miles(tab, "Holiday", "Short flight", "1,250")
  tab.type("Seats", "4")
  expect tab.texts(css(".preview"))
    == ["5,000 seat-miles × 1.609344 km per mile × 0.13–0.28 kg per seat-km 1,046–2,254 kg a year"]
  tab.click("Save")
  expect lines(tab) == ["1,650", "1,250 miles × 4 seats · Short flight", "1,046–2,254"]
  tab.click("Go by train")
  expect tab.value("Each seat-km becomes") == "1"
  tab.click("Save")
  expect tab.texts(css(".coupon .saving")) == ["Saves 1,368 kg (563–2,173)"]
  expect new_total(tab) == ["282", "80–483"]
}

test "one coupon covers trips in miles and in km, and the best plan counts both" {
  tab = open_tab("/")
  open_line(tab, "Visiting Grandma")
  tab.type("Each time", "625")
  tab.type(unit_field, "miles")
  tab.click("Save")
  expect lines(tab)[6..9] == ["1,328", "625 miles × 6 · Petrol car", "1,025–1,630"]
  expect subtotal(tab)[0] == "17,781 + ?"
  before = stored(tab)
  tab.click("Edit coupon Switch to an electric car")
  expect tab.value("Each km becomes") == "1"
  tab.click("Save")
  expect tab.count(css("dialog")) == 0 and stored(tab) == before
  expect tab.texts(css(".terms"))[1]
    == "Ana's commute, School run and Visiting Grandma → Electric car"
  expect tab.texts(css(".coupon .saving"))[1] == "Saves 2,189 kg (988–3,390)"
  expect new_total(tab)[0] == "14,288 + ?"

  tab.type("Budget", "26,500")
  tab.click("Find the best plan")
  expect becomes_true(60s, () => not tab.is_visible("Comparing plans…"))
  expect tab.texts(css(".plan .name")) == [
    "Work from home twice a week",
    "Switch to an electric car",
    "Beans for half the beef",
    "Go by train",
  ]
  expect tab.texts(css(".plan .figure, .plan .ends"))[..3] == ["25,400", "5,433 kg", "2,678–8,187"]
}

test "an unknown line in miles stays in miles with a factor per km, and without it again" {
  tab = open_with(blank_household())
  tab.click("Add a trip")
  tab.type("Name", "Van")
  tab.type("Measured in", "miles")
  tab.type("Each time", "10,000")
  tab.click("Save")
  unknown: List<Text> = ["unknown", "10,000 miles · no factor"]
  expect lines(tab) == unknown
  open_line(tab, "Van")
  tab.type("Emission factor", "Diesel car")
  tab.click("Save")
  expect lines(tab) == ["3,460", "10,000 miles · Diesel car", "2,735–4,185"]
  delete_factor(tab, "Diesel car")
  expect lines(tab) == unknown
  open_line(tab, "Van")
  expect tab.value("Measured in") == "mile"
  tab.click("Save")
  expect lines(tab) == unknown
}

test "an amount's limits are on the number that's typed" {
  set_time_limit(120s)
  tab = open_with(blank_household())
  enter_miles(tab, "Far", "Petrol car", "1")
  for typed in ["1,000,000.01", "2.345"] {
    tab.type("Each time", typed)
    tab.click("Save")
    expect tab.count(css("input:invalid")) == 1 and stored(tab) == blank_household()
  }

  expect tab.is_visible("“Each time” takes at most 2 decimal places.")
  tab.type("Each time", "1,000,000")
  tab.click("Save")
  expect lines(tab) == ["354,056", "1,000,000 miles · Petrol car", "273,588–434,523"]
  open_line(tab, "Far")
  tab.type("Each time", "1")
  tab.click("Save")
  expect lines(tab)[1] == "1 mile · Petrol car"
}

test "a factor per mile isn't converted, and a bill offers no miles" {
  tab = open_with(with_own_factor())
  enter_miles(tab, "Van", "Petrol car", "100")
  tab.type("Emission factor", "Our van")
  expect not tab.is_visible(unit_field)
  tab.click("Save")
  expect lines(tab) == ["35", "100 miles · Our van", "30–40"]
  tab.click("Add a fuel bill")
  tab.type("Emission factor", "Natural gas")
  expect tab.count(css("form select")) == 1 and tab.texts(css("form .input > span")) == ["kWh"]
}

test "a line stays in miles if another tab deletes its factor while the form is open" {
  tab = open_with(blank_household())
  tab.click("Add a purchase")
  tab.type("Name", "Tickets")
  tab.type("Emission factor", "Train")
  tab.type(unit_field, "miles")
  tab.type("Each time", "80")
  tab.type("Seats", "2")
  delete_factor(open_tab("/"), "Train")
  tab.click("Save")
  expect lines(tab) == ["unknown", "80 miles × 2 seats · no factor"]
}

test "an unknown line in miles stays in miles with a new factor, per mile or per km" {
  set_time_limit(120s)
  tab = open_with(blank_household())
  enter_miles(tab, "Van", "Petrol car", "1000")
  tab.type("Emission factor", no_factor)
  tab.click("New factor")
  expect tab.value("For each") == "mile"
  (per, figure, range) = each(("mile", "1,000", "1,000–1,000"), ("km", "1,609", "1,609–1,610"))
  tab.type("For each", per)
  tab.type("Low", "1")
  tab.type("High", "1")
  tab.press("enter")
  tab.click("Save")
  expect lines(tab) == [figure, "1,000 miles · Van", range]
}
