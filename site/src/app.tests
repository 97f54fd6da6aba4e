import test_tabs { css, open_blank_tab, open_tab, role }

with test_tabs

test "on a phone, the receipt is a tab of its own, and every tab fits" {
  set_time_limit(120s)
  tab = open_blank_tab()
  tab.resize(360, 740)
  tab.visit("/")
  expect tab.is_visible("Add a trip")
  for topic in ["Coupons", "People", "Factors", "Receipt"] {
    tab.click(role(:tab, topic))
    expect tab.is_visible("Add a trip") == (topic == "Receipt")
    expect not tab.overflows_horizontally(css("html"))
  }

  tab.resize(1300, 800)
  expect tab.is_visible("Add a trip") and tab.is_visible("Add a coupon")
}

test "random use never breaks the page" {
  set_time_limit(120s)
  open_tab("/").run_random_steps(120)
}
