import json
import test_tabs { BrowserTab, becomes_true, css, open_tab, wait }
import ../opening { add_hybrid, new_total, open_with, pick, set_price, stored }
import ../samples/families { sample_household }
import ../rules/household { Household }

with test_tabs

const remote = "Work from home twice a week"
const car = "Switch to an electric car"
const attic = "Insulate the attic"
const pump = "Fit a heat pump"
const beans = "Beans for half the beef"
const train = "Go by train"

fn plan(tab: BrowserTab) -> List<Text> {
  expect becomes_true(60s, () => not tab.is_visible("Comparing plans…"))
  tab.texts(css(".plan .name"))
}

fn plan_for(tab: BrowserTab, budget: Str) -> List<Text> {
  tab.type("Budget", budget)
  tab.click("Find the best plan")
  plan(tab)
}

// Its price, and its saving with that one's range.
fn figures(tab: BrowserTab) -> List<Text> { tab.texts(css(".plan .figure, .plan .ends"))[..3] }

fn gaps(tab: BrowserTab) -> List<Text> { tab.texts(css(".gaps p")) }

test "the sample family's money does more without the electric car" {
  tab = open_tab("/")
  expect tab.value("Budget") == "" and plan(tab) == []
  expect plan_for(tab, "26,500") == [remote, attic, pump, beans, train]
  expect figures(tab) == ["11,900", "5,254 kg", "2,850–7,658"] and gaps(tab) == []
  expect tab.has_text(css(".plan"), "It goes by single figures")
  expect stored(tab) == Household { ..sample_household(), budget: 26_500 }
  expect plan_for(tab, "0") == [remote, beans]
  tab.reload()
  expect plan(tab) == [remote, beans] and figures(tab) == ["0", "1,748 kg", "1,074–2,422"]
  expect plan_for(tab, "") == [] and stored(tab) == sample_household()
}

test "a plan may spend the whole budget, and is clipped in one step" {
  tab = open_tab("/")
  expect plan_for(tab, "10399") == [remote, attic, beans, train]
  expect figures(tab) == ["1,900", "3,695 kg", "2,089–5,302"]
  expect plan_for(tab, "10400") == [remote, pump, beans, train]
  expect tab.texts(css(".plan dd"))
    == ["10,400", "of your 10,400", "5,078 kg", "2,586–7,570", "11,983 kg + ?", "7,310–16,655"]

  // Clipping starts no new search.
  always(() => not tab.is_visible("Comparing plans…"), () => tab.click("Clip this plan"))
  expect tab.texts(css(".discount .name")) == [remote, pump, beans, train]
  expect new_total(tab) == ["11,983 + ?", "7,310–16,655"] and tab.is_visible(css(".plan .badge"))
  tab.click("Undo last change")
  expect new_total(tab)[0] == "14,076 + ?" and not tab.is_visible(css(".plan .badge"))
}

test "no earlier answer is shown while a new one is worked out" {
  tab = open_with(Household { ..sample_household(), budget: 26_500 })
  expect plan(tab).size == 5
  tab.type("Budget", "0")
  tab.press("enter")
  expect tab.texts(css(".plan .answer")) == ["Comparing plans…"]
}

test "a coupon with no price is left out, and named" {
  tab = open_tab("/")
  set_price(tab, pump, "")
  expect plan_for(tab, "10400") == [remote, attic, beans, train] and figures(tab)[0] == "1,900"
  expect gaps(tab)
    == ["This only goes by what's known.", "Left out for having no price: Fit a heat pump."]
}

test "a coupon with an unknown saving is named if it's within the budget" {
  tab = open_tab("/")
  tab.click("Add a coupon")
  tab.type("Name", "Burn less wood")
  pick(tab, "Lines it changes", "Firewood")
  tab.type("How much of them", "50")
  tab.type("Price", "0")
  tab.click("Save")
  expect plan_for(tab, "10400") == [remote, pump, beans, train]
  expect figures(tab) == ["10,400", "5,078 kg", "2,586–7,570"]
  expect gaps(tab) == [
    "This only goes by what's known.",
    "Some or all of the saving is unknown for: Burn less wood.",
  ]
  set_price(tab, "Burn less wood", "20000")
  expect plan(tab) == [remote, pump, beans, train] and gaps(tab) == []
}

test "an incomplete saving counts for its known part, and is marked" {
  var home = sample_household()
  home.coupons["attic"].lines.push("logs")
  tab = open_with(home)
  expect plan_for(tab, "1900") == [remote, attic, beans, train]
  expect figures(tab) == ["1,900", "3,695 kg + ?", "2,089–5,302"]
  expect gaps(tab)[1] == "Some or all of the saving is unknown for: Insulate the attic."
}

test "a plan has only one of two cars" {
  tab = open_tab("/")
  add_hybrid(tab)
  expect plan_for(tab, "27000") == [remote, attic, pump, beans, train, "Hybrid"]
  expect figures(tab) == ["26,900", "6,014 kg", "2,742–9,285"]
  expect plan_for(tab, "60000") == [remote, car, attic, pump, beans, train]
  expect figures(tab) == ["36,900", "6,936 kg", "3,610–10,262"]
  tab.click("Clip this plan")
  expect tab.is_checked("Clip on {car}") and not tab.is_checked("Clip on Hybrid")
}

test "a budget that breaks its limits is refused with them, until it's mended or undone" {
  limits = "“Budget” takes a whole number from 0 to 1,000,000."
  tab = open_with(Household { ..sample_household(), budget: 400 })
  expect plan_for(tab, "0") == [remote, beans]
  expect plan_for(tab, each("-1", "1000001", "400.5", "lots")) == [remote, beans]
  expect tab.is_visible(limits) and stored(tab).budget == 0
  if each(true, false) { _ = plan_for(tab, "400") } else { tab.click("Undo last change") }
  expect plan(tab) == [remote, beans, train]
  expect tab.value("Budget") == "400" and not tab.is_visible(limits)
}

test "a tab that slept through another's change doesn't clip a plan that's out of date" {
  var home = Household { ..sample_household(), budget: 10_400 }
  tab = open_with(home)
  expect plan(tab) == [remote, pump, beans, train]
  home.coupons["heat_pump"].price = 12_000
  tab.store(:local, "household", json.encode(home), is_heard: false)
  tab.click("Clip this plan")
  expect tab.is_visible("Another tab has changed the receipt, so look at the plan again.")
  expect stored(tab) == home and plan(tab) == [remote, attic, beans, train]
}
