import test_tabs { css, open_tab }
import ../rules/fixtures { small_household }
import ../testing/editing { enter_hybrid, pick, set_price }
import ../testing/reading { new_total }
import ../testing/saves { open_small, open_with, save_elsewhere, stored }

with test_tabs

test "a new coupon shows what it would add, and is clipped on when it's saved" {
  tab = open_small()
  tab.click("Clip on Drive less")
  tab.click("Add a coupon")
  tab.type("Name", "Stay home")
  pick(tab, "Lines it changes", "Commute")
  pick(tab, "Lines it changes", "Holiday")
  tab.type("How much of them", "50")
  expect tab.texts(css(".preview p"))
    == ["Saves 1,150 kg (800–1,500)", "That's with your other coupons. Saves 1,650 kg alone."]
  tab.click("Save")
  expect new_total(tab) == ["3,850 + ?", "3,200–4,500"]
}

test "a coupon needs a line and a name, and a swap needs lines in one unit" {
  tab = open_small()
  tab.click("Add a coupon")
  tab.click("Save")
  expect tab.is_visible("Choose at least one line for it to change.")
  pick(tab, "Lines it changes", "Commute")
  pick(tab, "Lines it changes", "Heating")
  tab.click("Save")
  expect tab.is_visible("Give it a name.")
  tab.type("Name", "All electric")
  tab.type("Swap that for", "Electric car")
  tab.click("Save")
  expect tab.is_visible("To be swapped together, lines have to be measured in the same unit.")
  tab.click("Cancel")
  expect tab.count(css(".coupon")) == 3
}

test "deleting a coupon gives its overlap back to the other" {
  tab = open_small()
  tab.click("Clip on Drive less")
  tab.click("Clip on Switch cars")
  tab.click("Edit coupon Switch cars")
  tab.click("Delete")
  expect tab.texts(css(".discount .figure")) == ["−1,000"]
}

test "a card shows a price, that it's free, or that its price is unknown" {
  tab = open_small()
  set_price(tab, "Drive less", "0")
  set_price(tab, "Switch cars", "1,000,000")
  tab.reload()
  tab.click("Edit coupon Drive less")
  tab.click("Save")
  expect tab.texts(css(".coupon .price")) == ["Free", "Costs 1,000,000", "Price unknown"]
}

test "a price that breaks its limits isn't saved" {
  tab = open_small()
  set_price(tab, "Drive less", each("-1", "1000001", "2.5", "lots"))
  expect tab.is_visible("Price") and stored(tab) == small_household()
}

test "a suggested coupon starts with no price, even one that the sample family had priced" {
  tab = open_tab("/")
  tab.click("Edit coupon Go by train")
  expect tab.value("Price") == "400"
  tab.click("Delete")
  tab.click("Go by train")
  expect tab.value("Price") == ""
}

test "two cars are compared as alternatives, and clipping one unclips the other in one step" {
  tab = open_tab("/")
  enter_hybrid(tab)
  expect tab.texts(css(".preview .saving")) == ["Saves 759 kg (−109 to 1,628)"]
  tab.click("Save")
  cars = css(".coupon:nth-child(2) .saving, .coupon:last-child .saving")
  savings: List<Text> = ["Saves 1,681 kg (759–2,604)", "Saves 759 kg (−109 to 1,628)"]
  expect stored(tab).coupon_names(stored(tab).clipped())
    == ["Work from home twice a week", "Insulate the attic", "Hybrid"]
  expect tab.texts(cars) == savings and new_total(tab)[0] == "14,998 + ?"
  expect tab.texts(css(".alternatives"))
    == ["Either/or with Hybrid", "Either/or with Switch to an electric car"]
  expect tab.texts(css(".place .saving"))[0] == savings[0]
  expect tab.texts(css(".verdict strong")) == ["“Switch to an electric car”"]

  tab.click("Clip on Switch to an electric car")
  expect not tab.is_checked("Clip on Hybrid")
  expect tab.texts(cars) == savings and new_total(tab)[0] == "14,076 + ?"
  tab.click("Undo last change")
  expect tab.is_checked("Clip on Hybrid") and new_total(tab)[0] == "14,998 + ?"
  tab.click("Undo last change")
  expect tab.count(css(".alternatives")) == 0 and new_total(tab)[0] == "14,076 + ?"
}

test "a coupon joins the whole of a choice, and can be parted from it again" {
  var home = small_household()
  home.save_coupon("less", copy home.coupons["less"], ["switch"])
  tab = open_with(home)
  tab.click("Edit coupon Insulate")
  pick(tab, "Its alternatives", "Drive less")
  expect tab.is_visible("That choice also has Switch cars.")
  tab.click("Save")
  expect tab.texts(css(".alternatives"))[2] == "Either/or with Drive less and Switch cars"

  tab.click("Edit coupon Drive less")
  for _ in 0..2 { tab.press_in("Its alternatives", "backspace") }
  tab.click("Save")
  expect tab.texts(css(".alternatives"))
    == ["Either/or with Insulate", "Either/or with Switch cars"]
}

test "a form says when another tab has added to its choice, before it parts them" {
  var home = small_household()
  home.coupons["less"].choice = 1
  home.coupons["switch"].choice = 1
  tab = open_with(home)
  tab.click("Edit coupon Drive less")
  home.coupons["attic"].choice = 1
  save_elsewhere(tab, home, is_heard: false)
  tab.click("Save")
  expect tab.is_visible("Save anyway") and stored(tab) == home
}
