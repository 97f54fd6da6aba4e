// Distances in miles, from the line's form to the receipt.
import test_tabs { BrowserTab, css, open_tab, role }
import ../opening { open_with, stored }
import ../rules/household { Factor, Household }
import ../samples/families { blank_household }

with test_tabs

const unit_field = "Unit of distance"
const no_factor = "None yet, so list it as unknown"

// It has no lines, and a factor of its own that's per mile.
fn with_own_factor() -> Household {
  var home = blank_household()
  home.factors["own"] = Factor {
    name: "Our van",
    category: :trips,
    unit: :mile,
    low: 0.3,
    high: 0.4,
  }

  home
}

// Leaves the form open.
fn enter_miles(tab: BrowserTab, name: Str, factor: Str, miles: Str) {
  tab.click("Add a trip")
  tab.type("Name", name)
  tab.type("Emission factor", factor)
  expect tab.value(unit_field) == "km"
  tab.type("Each time", miles)
  tab.type(unit_field, "miles")
}

fn open_line(tab: BrowserTab, name: Str) { tab.click(css(".item .name", text: name)) }

// Each line's figure, working and range.
fn lines(tab: BrowserTab) -> List<Text> { tab.texts(css(".item .figure, .working, .item .ends")) }

fn with_commute() -> BrowserTab {
  tab = open_with(blank_household())
  enter_miles(tab, "Commute", "Petrol car", "25")
  tab.type("Times a year", "200")
  expect tab.texts(css(".preview"))
    == ["5,000 miles × 1.609344 km per mile × 0.17–0.27 kg per km 1,367–2,173 kg a year"]
  tab.click("Save")
  tab
}

const commute: List<Text> = ["1,770", "25 miles × 200 · Petrol car", "1,367–2,173"]

test "a commute in miles is kept as it was entered, after a reload or from a file" {
  tab = with_commute()
  expect lines(tab) == commute
  if each(true, false) {
    tab.reload()
  } else {
    tab.click("Save to a file")
    tab.click("Start a blank receipt")
    tab.click("Clear it")
    tab.add_file("ours.json", "application/json", tab.downloads()[0].body)
    tab.type(css("input[type=file]"), "ours.json")
  }

  expect lines(tab) == commute
  before = stored(tab)
  open_line(tab, "Commute")
  expect tab.value("Each time") == "25" and tab.value(unit_field) == "mile"
  tab.click("Save")
  expect stored(tab) == before
}

test "changing the unit keeps the number, and is undone in one step" {
  tab = with_commute()
  open_line(tab, "Commute")
  tab.type(unit_field, "km")
  tab.click("Save")
  expect lines(tab) == ["1,100", "25 km × 200 · Petrol car", "850–1,350"]
  tab.click("Undo last change")
  expect lines(tab) == commute
}

test "the next line starts in km again" {
  tab = with_commute()
  tab.click("Add a trip")
  expect tab.value("Measured in") == "km"
  tab.type("Emission factor", "Bus")
  expect tab.value(unit_field) == "km"
}

test "a flight in miles counts its seats" {
  tab = open_with(blank_household())
  enter_miles(tab, "Holiday", "Short flight", "1,250")
  tab.type("Seats", "4")
  expect tab.texts(css(".preview"))
    == ["5,000 seat-miles × 1.609344 km per mile × 0.13–0.28 kg per seat-km 1,046–2,254 kg a year"]
  tab.click("Save")
  expect lines(tab) == ["1,650", "1,250 miles × 4 seats · Short flight", "1,046–2,254"]
}

test "an unknown line in miles stays in miles with a factor per km, and without it again" {
  tab = open_with(blank_household())
  tab.click("Add a trip")
  tab.type("Name", "Van")
  tab.type("Measured in", "miles")
  tab.type("Each time", "10,000")
  tab.click("Save")
  unknown: List<Text> = ["unknown", "10,000 miles · no factor"]
  expect lines(tab) == unknown
  open_line(tab, "Van")
  tab.type("Emission factor", "Diesel car")
  tab.click("Save")
  expect lines(tab) == ["3,460", "10,000 miles · Diesel car", "2,735–4,185"]
  tab.click(role(:tab, "Factors"))
  tab.click("Edit factor Diesel car")
  tab.click("Delete")
  expect lines(tab) == unknown
  open_line(tab, "Van")
  expect tab.value("Measured in") == "mile"
  tab.click("Save")
  expect lines(tab) == unknown
}

test "an amount's limits are on the number that's typed" {
  set_time_limit(120s)
  tab = open_with(blank_household())
  enter_miles(tab, "Far", "Petrol car", "1")
  for typed in ["1,000,000.01", "2.345"] {
    tab.type("Each time", typed)
    tab.click("Save")
    expect tab.count(css("input:invalid")) == 1 and stored(tab) == blank_household()
  }

  expect tab.is_visible("“Each time” takes at most 2 decimal places.")
  tab.type("Each time", "1,000,000")
  tab.click("Save")
  expect lines(tab) == ["354,056", "1,000,000 miles · Petrol car", "273,588–434,523"]
  open_line(tab, "Far")
  tab.type("Each time", "1")
  tab.click("Save")
  expect lines(tab)[1] == "1 mile · Petrol car"
}

test "a factor per mile isn't converted, and a bill offers no miles" {
  tab = open_with(with_own_factor())
  enter_miles(tab, "Van", "Petrol car", "100")
  tab.type("Emission factor", "Our van")
  expect not tab.is_visible(unit_field)
  tab.click("Save")
  expect lines(tab) == ["35", "100 miles · Our van", "30–40"]
  tab.click("Add a fuel bill")
  tab.type("Emission factor", "Natural gas")
  expect tab.count(css("form select")) == 1 and tab.texts(css("form .input > span")) == ["kWh"]
}

test "a line stays in miles if another tab deletes its factor while the form is open" {
  tab = open_with(blank_household())
  tab.click("Add a purchase")
  tab.type("Name", "Tickets")
  tab.type("Emission factor", "Train")
  tab.type(unit_field, "miles")
  tab.type("Each time", "80")
  tab.type("Seats", "2")
  other = open_tab("/")
  other.click(role(:tab, "Factors"))
  other.click("Edit factor Train")
  other.click("Delete")
  tab.click("Save")
  expect lines(tab) == ["unknown", "80 miles × 2 seats · no factor"]
}

test "an unknown line in miles stays in miles with a new factor, per mile or per km" {
  set_time_limit(120s)
  tab = open_with(blank_household())
  enter_miles(tab, "Van", "Petrol car", "1000")
  tab.type("Emission factor", no_factor)
  tab.click("New factor")
  expect tab.value("For each") == "mile"
  (per, figure, range) = each(("mile", "1,000", "1,000–1,000"), ("km", "1,609", "1,609–1,610"))
  tab.type("For each", per)
  tab.type("Low", "1")
  tab.type("High", "1")
  tab.press("enter")
  tab.click("Save")
  expect lines(tab) == [figure, "1,000 miles · Van", range]
}

type Step = car | train | own | gas | unknown | km | miles | seat_km | reopen

test "in any run of choices, a distance only changes its unit when it's told to" (
  steps: [Step; 8],
) {
  set_time_limit(120s)
  tab = open_with(with_own_factor())
  enter_miles(tab, "Trip", "Petrol car", "1000")
  var factor = "Petrol car", is_in_miles = true
  for step in steps {
    match step {
      :car => factor = "Petrol car"
      :train => factor = "Train"
      :own => (factor, is_in_miles) = ("Our van", true)
      :gas => factor = "Natural gas"
      :unknown => factor = no_factor
      :seat_km => if factor == no_factor { tab.type("Measured in", "seat-km") }
      :km | :miles => {
        if factor is "Our van" | "Natural gas" { continue }
        tab.type(if tab.is_visible(unit_field) { unit_field } else { "Measured in" }, step.name)
        is_in_miles = step == :miles
      }
      :reopen => {
        if factor == "Natural gas" { continue }
        tab.click("Save")
        expect lines(tab)[1].starts_with(if is_in_miles { "1,000 miles" } else { "1,000 km" })
        open_line(tab, "Trip")
      }
    }

    if step is :car | :train | :own | :gas | :unknown { tab.type("Emission factor", factor) }
  }

  tab.type("Emission factor", "Petrol car")
  tab.click("Save")
  expect lines(tab)[0] == (if is_in_miles { "354" } else { "220" })
}
