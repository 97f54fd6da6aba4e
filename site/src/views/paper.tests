import test_tabs { css, open_tab, role }
import ../rules/fixtures { small_household }
import ../testing/editing { delete_factor, set_price }
import ../testing/reading { new_total, styles, subtotal }
import ../testing/saves { open_small, open_with }

with test_tabs

test "the receipt shows each line's working, middle and range" {
  tab = open_small()
  expect tab.texts(css(".item .name")) == ["Commute", "Holiday", "Heating", "Logs"]
  expect tab.texts(css(".item .working")) == [
    "50 km × 200 · Petrol car",
    "2,000 km × 2 seats · Plane",
    "1,000 kWh × 12 · Gas",
    "300 kg · no factor",
  ]
  expect tab.texts(css(".item .figure")) == ["2,500", "800", "2,700", "unknown"]
  expect tab.texts(css(".item .ends")) == ["2,000–3,000", "400–1,200", "2,400–3,000"]
  expect tab.texts(css(".sharing")) == ["Just Ann", "Ann and Bo, counted once", "Just Bo"]
}

test "a total that leaves out an unknown line says so" {
  tab = open_small()
  expect tab.texts(css(".aisle h3 .figure")) == ["3,300", "2,700 + ?"]
  expect subtotal(tab) == ["6,000 + ?", "4,800–7,200"]
  expect tab.texts(css(".unknowns p")) == ["With no factor, the totals leave out: Logs."]
}

test "if every line is unknown, there's no number at all" {
  var home = small_household()
  home.factors.clear()
  tab = open_with(home)
  expect tab.texts(css(".aisle h3 .figure")) == ["unknown", "unknown"]
  expect subtotal(tab) == ["unknown"]
}

test "a line's bar is hatched from its low to its high, on the scale of the largest" {
  tab = open_small()
  holiday = ".aisle[data-category=trips] li:last-child"
  expect styles(tab, "{holiday} .certain") == ["left: 0%", "width: 13.3%"]
  expect styles(tab, "{holiday} .possible") == ["left: 13.3%", "width: 26.6%"]
  expect styles(tab, "{holiday} .tick") == ["left: 26.6%", "width: 0%"]
}

test "the clipped coupons' total price never takes an unknown one as free" {
  tab = open_tab("/")
  total = css(".total-price .figure, .unpriced")
  expect tab.texts(total) == ["26,500"] and new_total(tab) == ["14,076 + ?", "9,016–19,135"]
  set_price(tab, "Fit a heat pump", "")
  expect tab.texts(total) == ["26,500"]
  tab.click("Clip on Fit a heat pump")
  expect tab.texts(total) == ["26,500 + ?", "Unknown, not free: Fit a heat pump."]
  tab.click("Clip on Switch to an electric car")
  tab.click("Clip on Insulate the attic")
  expect tab.texts(total)[0] == "0 + ?"
  tab.click("Clip on Work from home twice a week")
  expect tab.texts(total)[0] == "unknown"
}

test "all six of the sample's coupons are credited once, and make two sets" {
  tab = open_tab("/")
  for name in ["Fit a heat pump", "Beans for half the beef", "Go by train"] {
    tab.click("Clip on {name}")
  }

  expect tab.texts(css(".discount .figure"))
    == ["−252", "−1,681", "−176", "−1,559", "−896", "−1,496", "−875"]
  expect tab.texts(css(".discount .name")).last() == "Overlap, counted once"
  expect new_total(tab) == ["10,125 + ?", "5,703–14,547"]
  expect tab.texts(css(".total-price .figure")) == ["36,900"]
  expect tab.texts(css(".set .saving"))
    == ["Saves 2,533 kg (1,417–3,649)", "Saves 2,010 kg (1,160–2,861)"]
}

test "deleting a swap's factor marks the coupon beside it, their set and the new total" {
  tab = open_tab("/")
  delete_factor(tab, "Electric car")
  tab.click(role(:tab, "Coupons"))
  expect tab.texts(css(".discount .figure")) == ["−852 + ?", "unknown", "−452"]
  expect new_total(tab) == ["15,757 + ?", "10,535–20,979"]
  expect tab.has_text(css(".caveat"), "1 line and 1 swap")
  expect tab.texts(css(".set .saving")) == ["Saves 852 kg + ? (658–1,046)"]
}
