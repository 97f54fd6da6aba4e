import test_tabs { css, open_blank_tab, open_tab, role }
import ./rules/fixtures { in_miles, small_household }
import ./rules/household { Coupon, Line, LineId, Swap }
import ./testing/reading { new_total, styles }
import ./testing/saves { open_with }

with test_tabs

test "on a phone, the receipt is a tab of its own, and every tab fits" {
  set_time_limit(120s)
  tab = open_blank_tab()
  tab.resize(360, 740)
  tab.visit("/")
  expect tab.is_visible("Add a trip")
  for topic in ["Coupons", "People", "Factors", "Receipt"] {
    tab.click(role(:tab, topic))
    expect tab.is_visible("Add a trip") == (topic == "Receipt")
    expect not tab.overflows_horizontally(css("html"))
  }

  tab.resize(1300, 800)
  expect tab.is_visible("Add a trip") and tab.is_visible("Add a coupon")
}

test "the largest figures that the forms take are still added up and drawn" {
  var home = small_household()
  holiday = Line { ..home.lines["holiday"], amount: 1_000_000, times_a_year: 2000, seats: 99 }
  home.lines.clear()
  is_in_miles = each(false, true)
  home.lines["holiday"] = if is_in_miles { in_miles(holiday) } else { holiday }
  home.factors["plane"].high = 100_000
  home.factors["plane"].low = 0
  home.coupons["switch"] = Coupon {
    name: "More",
    lines: ["holiday"],
    percent: 100,
    swap: Swap { from: :seat_km, to: "plane", ratio: 100 },
  }

  tab = open_with(home)
  tab.click("Clip on More")
  if is_in_miles {
    expect new_total(tab) == ["1,593,250,560,000,000,000", "0–3,186,501,120,000,000,000"]
  } else {
    expect new_total(tab) == ["990,000,000,000,000,000", "0–1,980,000,000,000,000,000"]
  }
}

test "a coupon on 200 of the largest lines is still drawn" {
  set_time_limit(120s)
  var home = small_household()
  holiday = Line { ..home.lines["holiday"], amount: 1_000_000, times_a_year: 2000, seats: 99 }
  home.lines = Map.of(List.filled_by(200, at => at), at => (LineId("{at}"), holiday))
  home.factors["plane"].high = 100_000
  home.factors["plane"].low = 0
  home.coupons["switch"] = Coupon {
    name: "More",
    lines: home.lines.keys(),
    percent: 100,
    swap: Swap { from: :seat_km, to: "plane", ratio: 100 },
    is_clipped: true,
  }

  tab = open_with(home)
  expect new_total(tab) == ["198,000,000,000,000,000,000", "0–396,000,000,000,000,000,000"]
  expect styles(tab, ".place:last-child .adds .possible") == ["left: 0%", "width: 100%"]
}

test "random use never breaks the page" {
  set_time_limit(120s)
  open_tab("/").run_random_steps(120)
}
