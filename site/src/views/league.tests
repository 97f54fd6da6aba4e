import test_tabs { BrowserTab, css, open_tab }
import ../rules/fixtures { small_household }
import ../rules/household { Coupon, Household, Line, Percent, Swap }
import ../testing/households { commute_and_heating }
import ../testing/reading { new_total, styles }
import ../testing/saves { open_small, open_with }

with test_tabs

test "the order follows what each change adds, and not what it would save alone" {
  tab = open_small()
  expect tab.texts(css(".place .name")) == ["Switch cars", "Drive less", "Insulate"]
  tab.click("Clip on Switch cars")
  expect tab.texts(css(".place .name")) == ["Switch cars", "Insulate", "Drive less"]

  // The scale ends at 2,600 kg, and driving less adds 200 where alone it would save 1,000.
  expect styles(tab, ".place:last-child .adds .tick") == ["left: 7.6%", "width: 0%"]
  expect styles(tab, ".place:last-child .alone .tick") == ["left: 38.4%", "width: 0%"]
}

test "the verdict is plain only if every other range is lower" {
  var home = small_household()
  home.remove_line("logs")
  expect open_with(home).texts(css(".verdict")) == ["“Switch cars” matters most."]
  home.coupons["less"].percent = 50
  expect open_with(home).has_text(css(".verdict"), "though “Drive less” can't be ruled out")
}

test "an unknown saving comes last, even after a loss, and is never ruled out" {
  var home = small_household()
  home.coupons["attic"].lines = ["logs"]
  home.factors["electric"].high = 0.5
  home.factors["electric"].low = 0.4
  tab = open_with(home)
  expect tab.texts(css(".place .worth strong"))
    == ["Saves 1,000 kg", "Emits 2,000 kg more", "Saving unknown"]
  expect tab.has_text(css(".verdict"), "though “Insulate” can't be ruled out")

  // The scale runs from −3,000 to 1,200 kg, and the loss is drawn to the left of zero.
  expect styles(tab, ".place:nth-child(2) .adds .possible") == ["left: 0%", "width: 47.6%"]
  expect styles(tab, ".place:nth-child(2) .adds .certain") == ["left: 47.6%", "width: 23.8%"]
}

test "a swap doesn't matter most outright while one of its lines is unknown" {
  var home = small_household()
  home.remove_line("logs")
  home.lines["bike"] = home.lines["commute"]
  home.lines["bike"].factor = none
  home.coupons["switch"].lines.push("bike")
  expect open_with(home).texts(css(".verdict"))
    == ["“Switch cars” looks like it matters most, though “Drive less” can't be ruled out."]
}

test "using less can matter most outright, since an unknown line only adds to it" {
  var home = small_household()
  home.remove_coupon("switch")
  home.coupons["attic"].percent = 60
  expect open_with(home).texts(css(".verdict")) == ["“Insulate” matters most."]
}

test "there's no verdict if nothing is known to save anything" {
  var home = small_household()
  if each(true, false) { home.factors.clear() } else { home.lines.clear() }
  expect open_with(home).count(css(".verdict")) == 0
}

// The first two coupons each take nearly all of the commute, so neither adds much to the other.
fn commuters() -> Household {
  var home = commute_and_heating()
  home.coupons["remote"] = Coupon { name: "Work from home", lines: ["commute"], percent: 90 }
  home.coupons["cycle"] = Coupon {
    name: "Cycle",
    lines: ["commute"],
    percent: 100,
    swap: Swap { from: :km, to: "bicycle" },
  }

  home.coupons["attic"] = Coupon { name: "Insulate", lines: ["heating"], percent: 10 }
  for _, edit coupon in home.coupons { coupon.is_clipped = true }
  home
}

test "two coupons that overlap can matter most together, though each adds little" {
  tab = open_with(commuters())
  expect tab.texts(css(".verdict")) == ["“Work from home” and “Cycle” matter most together."]
  expect tab.texts(css(".place .name")) == ["Insulate", "Cycle", "Work from home"]
  expect tab.texts(css(".discount .figure")) == ["−99", "−209", "−301", "−1,881"]
  expect new_total(tab)[0] == "2,720"
}

fn sets(tab: BrowserTab) -> List<Text> { tab.texts(css(".set .name, .set .saving")) }

test "a set is listed with its saving for as long as its coupons are clipped" {
  tab = open_with(commuters())
  expect sets(tab) == ["Work from home and Cycle", "Saves 2,189 kg (1,680–2,698)"]
  expect tab.is_visible("Coupons that overlap")

  // The scale ends at the set's 2,698 kg, which is past any one coupon's.
  expect styles(tab, ".set .tick") == ["left: 81.1%", "width: 0%"]

  tab.click("Clip on Work from home")
  expect sets(tab) == [] and not tab.is_visible("Coupons that overlap")
  expect tab.texts(css(".verdict")) == ["“Cycle” matters most."]
  expect tab.texts(css(".place .worth strong"))[0] == "Saves 2,090 kg"
}

test "the sample family's set holds the top coupon, which keeps the verdict" {
  tab = open_tab("/")
  expect sets(tab)
    == ["Work from home twice a week and Switch to an electric car", "Saves 2,533 kg (1,417–3,649)"]
  expect tab.texts(css(".verdict")) == [
    "“Switch to an electric car” looks like it matters most, though “Fit a heat pump” can't be ruled out.",
  ]
}

// The new coupon makes a second set with "Insulate".
fn with_thermostat(percent: Percent) -> Household {
  var home = commuters()
  home.coupons["cooler"] = Coupon { ..home.coupons["attic"], name: "Turn it down", percent }
  home
}

test "the largest set comes first, and an unknown one last, even after a loss" {
  var home = with_thermostat(80)
  expect sets(open_with(home)) == [
    "Insulate and Turn it down", "Saves 2,468 kg (2,181–2,756)",
    "Work from home and Cycle", "Saves 2,189 kg (1,680–2,698)",
  ]

  home.remove_factor("petrol_car")
  home.coupons["cooler"].swap = Swap { from: :kwh, to: "gas", ratio: 2 }
  expect sets(open_with(home)) == [
    "Insulate and Turn it down", "Emits 1,866 kg more (1,649–2,084)",
    "Work from home and Cycle", "Saving unknown",
  ]
}

test "equal sets go in the coupons' order" {
  var home = with_thermostat(100)
  home.lines["heating"] = home.lines["commute"]
  home.coupons["cycle"].swap = none
  expect sets(open_with(home)) == [
    "Work from home and Cycle", "Saves 2,200 kg (1,700–2,700)",
    "Insulate and Turn it down", "Saves 2,200 kg (1,700–2,700)",
  ]
}

fn verdict_on(home: Household) -> List<Text> { open_with(home).texts(css(".verdict")) }

test "a set and a coupon whose ranges meet are each other's rivals" {
  var home = commuters()
  home.coupons["attic"].percent = 60
  expect open_with(home).texts(css(".verdict, .place:first-child .saving")) == [
    "“Work from home” and “Cycle” look like they matter most together, though “Insulate” can't be ruled out.",
    "Saves 1,806 kg (1,596–2,016)",
  ]

  home.coupons["attic"].percent = 80
  expect open_with(home).texts(css(".verdict, .place:first-child .saving")) == [
    "“Insulate” looks like it matters most, though “Work from home” and “Cycle” together can't be ruled out.",
    "Saves 2,408 kg (2,128–2,688)",
  ]
}

test "a set matters most even if none of its coupons adds anything" {
  var home = commuters()
  home.remove_coupon("attic")
  home.coupons["remote"].percent = 100
  home.coupons["cycle"].swap = none
  tab = open_with(home)
  expect tab.texts(css(".place .worth strong")) == ["Saves 0 kg", "Saves 0 kg"]
  expect sets(tab) == ["Work from home and Cycle", "Saves 2,200 kg (1,700–2,700)"]
  expect tab.texts(css(".verdict")) == ["“Work from home” and “Cycle” matter most together."]
}

test "a set whose saving is incomplete beats nothing outright, even if it only uses less" {
  var home = commuters()
  home.lines["errands"] = Line { name: "Errands", category: :trips, unit: :km, amount: 1000 }
  home.coupons["cycle"].lines.push("errands")
  hedged = "“Work from home” and “Cycle” look like they matter most together, though “Insulate” can't be ruled out."
  expect sets(open_with(home)) == ["Work from home and Cycle", "Saves 2,189 kg + ? (1,680–2,698)"]
  expect verdict_on(home) == [hedged]
  home.coupons["cycle"].swap = none
  expect verdict_on(home) == [hedged]
}

test "only the largest set can take the verdict, but a smaller one is still a rival" {
  var home = with_thermostat(60)
  home.coupons["attic"].percent = 80
  expect verdict_on(home) == [
    "“Insulate” looks like it matters most, though “Work from home” and “Cycle” together can't be ruled out.",
  ]
}
