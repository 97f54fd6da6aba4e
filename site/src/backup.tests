import test_tabs { css }
import ./rules/fixtures { small_household }
import ./samples/families { sample_household }
import ./testing/reading { new_total, subtotal }
import ./testing/saves { open_small, stored }

with test_tabs

test "a downloaded receipt opens as it was" {
  tab = open_small()
  tab.click("Clip on Drive less")
  tab.click("Save to a file")
  tab.click("Start a blank receipt")
  tab.click("Clear it")
  tab.add_file("ours.json", "application/json", tab.downloads()[0].body)
  tab.type(css("input[type=file]"), "ours.json")
  expect new_total(tab) == ["5,000 + ?", "4,000–6,000"]
  tab.click("Undo")
  expect tab.count(css(".item")) == 0
}

test "a file that isn't a receipt changes nothing" {
  tab = open_small()
  tab.add_file("other.json", "application/json", each("", `{}`, "hello").bytes)
  tab.type(css("input[type=file]"), "other.json")
  expect tab.is_visible("That isn't a receipt from this page, so nothing has changed.")
  expect subtotal(tab) == ["6,000 + ?", "4,800–7,200"]
}

test "a file with too many decimal places in any of its numbers is refused with the limit" {
  tab = open_small()
  for (number, reason) in [
    (`"low":0.040`, "factors.electric.low must have at most 3 digits after the point"),
    (`"high":0.250`, "factors.gas.high must have at most 3 digits after the point"),
    (`"amount":50.00`, "lines.commute.amount must have at most 2 digits after the point"),
    (`"ratio":1.00`, "coupons.switch.swap.ratio must have at most 2 digits after the point"),
    (`"times_a_year":200`, "lines.commute.times_a_year must be a whole number"),
    (`"seats":2`, "lines.holiday.seats must be a whole number"),
    (`"percent":40`, "coupons.less.percent must be a whole number"),
  ] {
    longer = if number.has('.') { "{number}5" } else { "{number}.5" }
    tab.add_file(
      "ours.json",
      "application/json",
      json.encode(small_household()).replace(number, longer).bytes,
    )
    tab.type(css("input[type=file]"), "ours.json")
    expect tab.is_visible("In that file, {reason}. Nothing has changed.")
  }

  expect stored(tab) == small_household()
}

test "a file doesn't take the place of a family's own receipt without a yes" {
  tab = open_small()
  tab.add_file("theirs.json", "application/json", json.encode(sample_household()).bytes)
  tab.type(css("input[type=file]"), "theirs.json")
  tab.reload()
  expect subtotal(tab) == ["6,000 + ?", "4,800–7,200"]
  tab.type(css("input[type=file]"), "theirs.json")
  tab.click("Replace it")
  expect subtotal(tab)[0] == "17,060 + ?"
}

test "opening the receipt that's already there offers no Undo of some earlier change" {
  tab = open_small()
  tab.click("Clip on Drive less")
  tab.click("Save to a file")
  tab.add_file("ours.json", "application/json", tab.downloads()[0].body)
  tab.type(css("input[type=file]"), "ours.json")
  tab.click("Replace it")
  expect tab.is_visible("Opened ours.json.") and not tab.is_visible("Undo")
}

test "a file with two alternatives clipped is refused, with the reason" {
  tab = open_small()
  text =
    json.encode(small_household()).replace(`"is_clipped":false`, `"is_clipped":true,"choice":7`)
  tab.add_file("ours.json", "application/json", text.bytes)
  tab.type(css("input[type=file]"), "ours.json")
  expect tab.is_visible(
    "In that file, two coupons that are alternatives are both clipped. Nothing has changed."
  )
  expect stored(tab) == small_household()
}
