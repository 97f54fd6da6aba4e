import test_tabs { BrowserTab, becomes_true, css, open_tab, role }
import ../samples/families { sample_household }
import ../rules/household { Coupon, CouponId, Household, Swap }
import ../testing/editing { enter_hybrid, pick, set_price }
import ../testing/households { commute_and_heating }
import ../testing/reading { new_total }
import ../testing/saves { open_with, save_elsewhere, stored }

with test_tabs

const remote = "Work from home twice a week"
const car = "Switch to an electric car"
const attic = "Insulate the attic"
const pump = "Fit a heat pump"
const beans = "Beans for half the beef"
const train = "Go by train"

fn plan(tab: BrowserTab) -> List<Text> {
  expect becomes_true(60s, () => not tab.is_visible("Comparing plans…"))
  tab.texts(css(".plan .name"))
}

fn plan_for(tab: BrowserTab, budget: Str) -> List<Text> {
  tab.type("Budget", budget)
  tab.click("Find the best plan")
  plan(tab)
}

// Its price, and its saving with that one's range.
fn figures(tab: BrowserTab) -> List<Text> { tab.texts(css(".plan .figure, .plan .ends"))[..3] }

fn gaps(tab: BrowserTab) -> List<Text> { tab.texts(css(".gaps p")) }

test "the sample family's money does more without the electric car" {
  tab = open_tab("/")
  expect tab.value("Budget") == "" and plan(tab) == []
  expect plan_for(tab, "26,500") == [remote, attic, pump, beans, train]
  expect figures(tab) == ["11,900", "5,254 kg", "2,850–7,658"] and gaps(tab) == []
  expect tab.has_text(css(".plan"), "It goes by single figures")
  expect stored(tab) == Household { ..sample_household(), budget: 26_500 }
  expect plan_for(tab, "0") == [remote, beans]
  tab.reload()
  expect plan(tab) == [remote, beans] and figures(tab) == ["0", "1,748 kg", "1,074–2,422"]
  expect plan_for(tab, "") == [] and stored(tab) == sample_household()
}

test "a plan may spend the whole budget, and is clipped in one step" {
  tab = open_tab("/")
  expect plan_for(tab, "10399") == [remote, attic, beans, train]
  expect figures(tab) == ["1,900", "3,695 kg", "2,089–5,302"]
  expect plan_for(tab, "10400") == [remote, pump, beans, train]
  expect tab.texts(css(".plan dd"))
    == ["10,400", "of your 10,400", "5,078 kg", "2,586–7,570", "11,983 kg + ?", "7,310–16,655"]

  // Clipping starts no new search.
  always(() => not tab.is_visible("Comparing plans…"), () => tab.click("Clip this plan"))
  expect tab.texts(css(".discount .name")) == [remote, pump, beans, train]
  expect new_total(tab) == ["11,983 + ?", "7,310–16,655"] and tab.is_visible(css(".plan .badge"))
  tab.click("Undo last change")
  expect new_total(tab)[0] == "14,076 + ?" and not tab.is_visible(css(".plan .badge"))
}

test "no earlier answer is shown while a new one is worked out" {
  tab = open_with(Household { ..sample_household(), budget: 26_500 })
  expect plan(tab).size == 5
  tab.type("Budget", "0")
  tab.press("enter")
  expect tab.texts(css(".plan .answer")) == ["Comparing plans…"]
}

test "a coupon with no price is left out, and named" {
  tab = open_tab("/")
  set_price(tab, pump, "")
  expect plan_for(tab, "10400") == [remote, attic, beans, train] and figures(tab)[0] == "1,900"
  expect gaps(tab)
    == ["This only goes by what's known.", "Left out for having no price: Fit a heat pump."]
}

test "a coupon with an unknown saving is named if it's within the budget" {
  tab = open_tab("/")
  tab.click("Add a coupon")
  tab.type("Name", "Burn less wood")
  pick(tab, "Lines it changes", "Firewood")
  tab.type("How much of them", "50")
  tab.type("Price", "0")
  tab.click("Save")
  expect plan_for(tab, "10400") == [remote, pump, beans, train]
  expect figures(tab) == ["10,400", "5,078 kg", "2,586–7,570"]
  expect gaps(tab) == [
    "This only goes by what's known.",
    "Some or all of the saving is unknown for: Burn less wood.",
  ]
  set_price(tab, "Burn less wood", "20000")
  expect plan(tab) == [remote, pump, beans, train] and gaps(tab) == []
}

test "an incomplete saving counts for its known part, and is marked" {
  var home = sample_household()
  home.coupons["attic"].lines.push("logs")
  tab = open_with(home)
  expect plan_for(tab, "1900") == [remote, attic, beans, train]
  expect figures(tab) == ["1,900", "3,695 kg + ?", "2,089–5,302"]
  expect gaps(tab)[1] == "Some or all of the saving is unknown for: Insulate the attic."
}

test "a plan has only one of two cars" {
  tab = open_tab("/")
  enter_hybrid(tab)
  tab.click("Save")
  expect plan_for(tab, "27000") == [remote, attic, pump, beans, train, "Hybrid"]
  expect figures(tab) == ["26,900", "6,014 kg", "2,742–9,285"]
  expect plan_for(tab, "60000") == [remote, car, attic, pump, beans, train]
  expect figures(tab) == ["36,900", "6,936 kg", "3,610–10,262"]
  tab.click("Clip this plan")
  expect tab.is_checked("Clip on {car}") and not tab.is_checked("Clip on Hybrid")
}

test "a budget that breaks its limits is refused with them, until it's mended or undone" {
  limits = "“Budget” takes a whole number from 0 to 1,000,000."
  tab = open_with(Household { ..sample_household(), budget: 400 })
  expect plan_for(tab, "0") == [remote, beans]
  expect plan_for(tab, each("-1", "1000001", "400.5", "lots")) == [remote, beans]
  expect tab.is_visible(limits) and stored(tab).budget == 0
  if each(true, false) { _ = plan_for(tab, "400") } else { tab.click("Undo last change") }
  expect plan(tab) == [remote, beans, train]
  expect tab.value("Budget") == "400" and not tab.is_visible(limits)
}

test "a tab that slept through another's change doesn't clip a plan that's out of date" {
  var home = Household { ..sample_household(), budget: 10_400 }
  tab = open_with(home)
  expect plan(tab) == [remote, pump, beans, train]
  home.coupons["heat_pump"].price = 12_000
  save_elsewhere(tab, home, is_heard: false)
  tab.click("Clip this plan")
  expect tab.is_visible("Another tab has changed the receipt, so look at the plan again.")
  expect stored(tab) == home and plan(tab) == [remote, attic, beans, train]
}

test "a plan's coupons are worked out together, so it can beat the two that save most alone" {
  var home = commute_and_heating()
  swap = Swap { from: :km, to: "bicycle" }
  home.coupons["a"] = Coupon { name: "Work from home", lines: ["commute"], percent: 90, price: 100 }
  home.coupons["b"] = Coupon { name: "Cycle", lines: ["commute"], percent: 100, swap, price: 900 }
  home.coupons["c"] = Coupon { name: "Insulate", lines: ["heating"], percent: 10, price: 900 }
  tab = open_with(home)
  expect plan_for(tab, "99") == []
  expect tab.texts(css(".plan .answer")) == ["No plan within this budget saves anything."]
  expect plan_for(tab, "1000") == ["Work from home", "Insulate"]
  expect figures(tab) == ["1,000", "2,281 kg", "1,796–2,766"]
  expect plan_for(tab, "2000").size == 3 and figures(tab)[1] == "2,490 kg"
  tab.click("Edit coupon Cycle")
  pick(tab, "Its alternatives", "Work from home")
  tab.click("Save")
  expect plan(tab) == ["Cycle", "Insulate"] and figures(tab) == ["1,800", "2,391 kg", "1,766–3,016"]
}

test "ties go to the cheaper plan, then to fewer coupons, and then to the earlier one" {
  var home = commute_and_heating()
  home.coupons["a"] = Coupon {
    name: "Work from home",
    lines: ["commute"],
    percent: 100,
    price: 100,
  }

  home.coupons["b"] = Coupon { name: "Cycle", lines: ["commute"], percent: 100, price: 50 }
  tab = open_with(home)
  expect plan_for(tab, "1000") == ["Cycle"] and figures(tab)[1] == "2,200 kg"
  set_price(tab, "Work from home", "0")
  set_price(tab, "Cycle", "0")
  expect plan(tab) == ["Work from home"]

  // Another tab opens a file that differs only in its order.
  free = stored(tab)
  turned = Household {
    ..free,
    coupons: Map.of(free.coupons.keys().reversed(), id => (id, free.coupons[id])),
  }

  save_elsewhere(tab, turned)
  expect plan(tab) == ["Cycle"]
}

test "16 priced coupons are compared, and the page declines if more are within the budget" {
  set_time_limit(120s)
  var home = commute_and_heating()
  home.remove_line("commute")
  for percent in 1..=16 {
    name = "{percent}%"
    home.coupons[CouponId(name)] = Coupon {
      name,
      lines: ["heating"],
      percent,
      price: 100 * percent,
    }
  }

  tab = open_with(home)
  expect plan_for(tab, "5000") == ["5%", "14%", "15%", "16%"]
  expect figures(tab) == ["5,000", "1,254 kg", "1,108–1,400"]
  tab.click(pump)
  tab.type("Price", "5001")
  tab.click("Save")
  expect plan(tab) == ["5%", "14%", "15%", "16%"]
  expect plan_for(tab, "5001") == []
  expect tab.has_text(css(".plan .answer"), "More than 16 coupons are within this budget")
}

test "the longest search ends, and its answer fits a phone" {
  set_time_limit(120s)
  var home = Household { ..sample_household(), coupons: Map(), budget: 1_000_000 }
  for at in 0..16 {
    name = "{at}".pad_end(60, 'W')
    home.coupons[CouponId(name)] = Coupon {
      name,
      lines: home.lines.keys(),
      percent: 37 - at,
      price: 62_500,
    }
  }

  tab = open_with(home)
  tab.resize(320, 640)
  tab.click(role(:tab, "Coupons"))
  expect plan(tab).size == 16 and figures(tab)[0] == "1,000,000"
  expect not tab.overflows_horizontally(css("html"))
}
