import test_tabs { BrowserTab, css, open_tab }
import ../samples/families { blank_household, sample_household }
import ../testing/editing { delete_factor, open_line, pick, unit_field }
import ../testing/reading { subtotal }
import ../testing/saves { open_small, open_with, stored }

with test_tabs

test "a car trip for three people is added once" {
  tab = open_small()
  tab.click("Add a trip")
  tab.type("Name", "Seaside")
  tab.type("Emission factor", "Petrol car")
  tab.type("Each time", "250")
  tab.type("Times a year", "4")
  for name in ["Ann", "Bo", "Cy"] { pick(tab, "Who shares it", name) }
  expect tab.texts(css(".preview")) == ["1,000 km × 0.2–0.3 kg per km 200–300 kg a year"]
  tab.double_click("Save")
  expect tab.texts(css(".item .name")) == ["Commute", "Holiday", "Seaside", "Heating", "Logs"]
  expect subtotal(tab) == ["6,250 + ?", "5,000–7,500"]
}

test "seats count on a plane, and stop counting if the trip is changed to a car" {
  tab = open_small()
  open_line(tab, "Holiday")
  tab.type("Seats", "3")
  tab.click("Save")
  expect tab.texts(css(".item .figure"))[1] == "1,200"
  open_line(tab, "Holiday")
  tab.type("Emission factor", "Petrol car")
  tab.click("Save")
  expect tab.texts(css(".item .figure"))[1] == "500"
  expect tab.is_visible("Ann and Bo, counted once")
}

test "a half-filled form says what's missing, and leaves nothing behind" {
  tab = open_small()
  tab.click("Add a purchase")
  tab.click("Save")
  expect tab.is_visible("Fill in each number. A rough guess will do.")
  tab.type("Each time", "2")
  tab.click("Save")
  expect tab.is_visible("Give it a name.")
  tab.press("escape")
  expect tab.count(css(".item")) == 4
  tab.click("Add a purchase")
  expect tab.value("Each time") == ""
}

test "a line with no factor is listed as unknown" {
  tab = open_small()
  tab.click("Add a purchase")
  tab.type("Name", "Piano")
  tab.type("Each time", "1")
  tab.click("Save")
  expect tab.texts(css(".aisle[data-category=purchases] .figure")) == ["unknown", "unknown"]
  expect tab.is_visible("With no factor, the totals leave out: Logs and Piano.")
}

test "an unknown line can be given a new factor without leaving its form" {
  tab = open_small()
  open_line(tab, "Logs")
  tab.click("New factor")
  tab.press("escape")
  tab.click("New factor")
  tab.type("Low", "0.1")
  tab.type("High", "1.5")
  tab.press("enter")
  tab.click("Save")
  expect subtotal(tab) == ["6,240", "4,830–7,650"]
  expect tab.count(css(".unknowns, .caveat")) == 0
}

test "undoing a line's deletion puts it back on its coupons" {
  tab = open_small()
  open_line(tab, "Commute")
  tab.click("Delete")
  expect subtotal(tab) == ["3,500 + ?", "2,800–4,200"]
  expect tab.texts(css(".terms"))[0] == "Its lines are no longer on the receipt."
  tab.click("Undo")
  expect tab.texts(css(".terms"))[0] == "Commute"
}

test "if another tab deletes the factor while the form is open, the line is saved as unknown" {
  tab = open_small()
  open_line(tab, "Heating")
  delete_factor(open_tab("/"), "Gas")
  tab.type("Each time", "900")
  tab.click("Save")
  expect tab.texts(css(".item .working"))[2] == "900 kWh × 12 · no factor"
}

test "someone who enters a trip that's already there can share it instead" {
  tab = open_small()
  tab.click("Add a trip")
  tab.type("Emission factor", "Petrol car")
  tab.type("Each time", "50")
  pick(tab, "Who shares it", "Cy")
  expect not tab.is_visible("Share that trip")
  tab.type("Times a year", "200")
  tab.click("Share that trip")
  expect tab.texts(css(".sharing"))[0] == "Ann and Cy, counted once"
  expect subtotal(tab) == ["6,000 + ?", "4,800–7,200"]
}

test "someone who shares a flight brings their seat with them" {
  tab = open_small()
  tab.click("Add a trip")
  tab.type("Emission factor", "Plane")
  tab.type("Each time", "2000")
  pick(tab, "Who shares it", "Cy")
  tab.click("Share that trip")
  expect tab.texts(css(".item .working"))[1] == "2,000 km × 3 seats · Plane"
  expect subtotal(tab) == ["6,400 + ?", "5,000–7,800"]
}

test "sharing a trip that has no factor keeps the copy's" {
  tab = open_tab("/")
  tab.click("Add a trip")
  tab.type("Name", "Seaside")
  tab.type("Each time", "250")
  pick(tab, "Who shares it", "Ana")
  tab.click("Save")
  tab.click("Add a trip")
  tab.type("Name", "Seaside")
  tab.type("Emission factor", "Petrol car")
  tab.type("Each time", "300")
  tab.type("Times a year", "5")
  pick(tab, "Who shares it", "Ben")
  tab.click("Share that trip")
  expect subtotal(tab)[0] == "17,390 + ?"
  expect tab.texts(css(".item")).filter(it => it.contains("Seaside"))
    == ["Seaside 330 300 km × 5 · Petrol car 255–405 Ana and Ben, counted once"]
}

test "a third person on a flight with two seats is pointed out, and adds nothing unasked" {
  tab = open_small()
  expect not tab.is_visible("More people than seats")
  open_line(tab, "Holiday")
  pick(tab, "Who shares it", "Cy")
  expect tab.is_visible("More people share this than it has seats.")
  expect not tab.is_visible("Share that trip")
  tab.click("Save")
  expect tab.is_visible("More people than seats")
  expect subtotal(tab) == ["6,000 + ?", "4,800–7,200"]
}

test "a trip that looks like another is only added once someone says that it's different" {
  tab = open_small()
  tab.click("Add a trip")
  tab.type("Name", "holiday")
  tab.type("Each time", "2000")
  tab.press("enter")
  expect tab.is_visible("Say whether it's the same trip.")
  tab.click("It's a different trip")
  tab.click("Save")
  expect tab.count(css(".item")) == 5
}

// Leaves the form open, on a trip that has been edited into a copy of one of the sample family's.
fn edit_into_a_copy() -> BrowserTab {
  tab = open_tab("/")
  tab.click("Add a trip")
  tab.type("Name", "Gran")
  tab.type("Emission factor", "Petrol car")
  tab.type("Each time", "460")
  tab.click("Save")
  tab.click(css(".aisle[data-category=trips] li:last-child .name"))
  tab.type("Name", "Visiting Grandma")
  tab.type("Times a year", "6")
  tab
}

test "a trip that's edited into a copy of another isn't saved, and sharing leaves just one" {
  tab = edit_into_a_copy()
  tab.click("Save")
  expect tab.is_visible("Say whether it's the same trip.")
  tab.click("Share that trip")
  expect subtotal(tab)[0] == "17,060 + ?" and tab.count(css(".item")) == 12
  tab.click("Undo")
  expect tab.texts(css(".item .name"))[4] == "Gran"
}

test "a copy that was called different saves again unasked, and can still be shared" {
  tab = edit_into_a_copy()
  tab.click("It's a different trip")
  tab.click("Save")
  expect subtotal(tab)[0] == "17,668 + ?"
  tab.click(css(".aisle[data-category=trips] li:last-child .name"))
  expect tab.is_visible("Share that trip")
  pick(tab, "Who shares it", "Ben")
  tab.click("Save")
  expect tab.is_visible("Just Ben")
}

test "saying that a trip differs from one doesn't answer for another" {
  tab = open_small()
  tab.click("Add a trip")
  tab.type("Name", "Holiday")
  tab.type("Each time", "10")
  tab.click("It's a different trip")
  tab.type("Name", "Commute")
  expect not tab.is_checked("It's a different trip")
  tab.click("Save")
  expect tab.is_visible("Say whether it's the same trip.")
}

test "a trip that looks like two others is asked about both" {
  tab = open_small()
  tab.click("Add a trip")
  tab.type("Name", "Holiday")
  tab.type("Emission factor", "Petrol car")
  tab.type("Each time", "50")
  tab.type("Times a year", "200")
  expect tab.texts(css(".twin > span"))
    == ["“Commute” 50 km × 200 · Petrol car", "“Holiday” 2,000 km × 2 seats · Plane"]
  pick(tab, "Who shares it", "Cy")
  tab.click(css(".twin:last-child button"))
  expect tab.texts(css(".sharing")) == ["Just Ann", "Everyone, counted once", "Just Bo"]
}

test "a flight that's entered again as a purchase is asked about too" {
  tab = open_small()
  tab.click("Add a purchase")
  tab.type("Name", "Plane tickets")
  tab.type("Emission factor", "Plane")
  tab.type("Each time", "2000")
  tab.type("Seats", "2")
  tab.click("Save")
  expect subtotal(tab) == ["6,000 + ?", "4,800–7,200"]
  expect tab.is_visible("Say whether it's the same trip.")
}

test "if two tabs enter one trip at the same time, the second is asked" {
  tabs = [open_small(), open_tab("/")]
  for tab in tabs {
    tab.click("Add a trip")
    tab.type("Name", "Seaside")
    tab.type("Each time", "250")
  }

  for tab in tabs { tab.click("Save") }
  expect tabs[1].is_visible("Say whether it's the same trip.")
  expect tabs[0].count(css(".item")) == 5
}

// Leaves the form open, on a trip that's made as often as the sample's "Visiting Grandma", of 460
// km.
fn add_trip_to_nan(distance: Str, unit: Str) -> BrowserTab {
  tab = open_with(sample_household())
  tab.click("Add a trip")
  tab.type("Name", "Trip to Nan")
  tab.type("Emission factor", "Petrol car")
  tab.type("Each time", distance)
  tab.type(unit_field, unit)
  tab.type("Times a year", "6")
  tab
}

test "a trip that one of us enters in whole miles is asked about, and counts once if it's shared" {
  tab = add_trip_to_nan("286", "miles")
  expect tab.texts(css(".twin > span")) == ["“Visiting Grandma” 460 km × 6 · Petrol car"]
  tab.click("Save")
  expect tab.is_visible("Say whether it's the same trip.") and stored(tab) == sample_household()
  tab.click("Share that trip")
  expect tab.count(css("dialog")) == 0 and subtotal(tab)[0] == "17,060 + ?"
}

test "miles and km look alike within half a mile, and km and km only if they're equal" {
  set_time_limit(120s)
  (distance, unit, is_asked) = each(
    ("285.33", "miles", false),
    ("285.34", "miles", true),
    ("286.33", "miles", true),
    ("286.34", "miles", false),
    ("460.5", "km", false),
  )
  tab = add_trip_to_nan(distance, unit)
  tab.click("Save")
  expect tab.is_visible("Share that trip") == is_asked
  expect stored(tab).lines.size == (if is_asked { 12 } else { 13 })
}

test "the half mile holds for a very short trip too" {
  set_time_limit(120s)
  (miles, is_asked) = each(("1", true), ("1.12", true), ("1.13", false))
  tab = open_with(blank_household())
  for (name, distance, unit) in [("Shop", "1", "km"), ("Gym", miles, "miles")] {
    tab.click("Add a trip")
    tab.type("Name", name)
    tab.type("Emission factor", "Petrol car")
    tab.type("Each time", distance)
    tab.type(unit_field, unit)
    tab.type("Times a year", "52")
    tab.click("Save")
  }

  if is_asked {
    expect tab.texts(css(".twin > span")) == ["“Shop” 1 km × 52 · Petrol car"]
    expect tab.is_visible("Say whether it's the same trip.") and stored(tab).lines.size == 1
  } else {
    expect tab.count(css("dialog")) == 0 and subtotal(tab) == ["32", "24–40"]
  }
}
