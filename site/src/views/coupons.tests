import test_tabs { BrowserTab, css, open_tab }
import ../rules/fixtures { small_household }
import ../rules/household { Factor, Percent, ThreePlaces }
import ../testing/editing { pick }
import ../testing/reading { new_total, subtotal }
import ../testing/saves { open_small, open_with }

with test_tabs

fn discounts(tab: BrowserTab) -> List<Text> { tab.texts(css(".discount .name, .discount .figure")) }

test "a coupon says what it does, and to which lines" {
  tab = open_small()
  expect tab.texts(css(".stub")) == ["40% less", "100% swap", "10% less"]
  expect tab.texts(css(".terms")) == ["Commute", "Commute → Electric car", "Heating and Logs"]
}

test "clipping one coupon changes what another on the same line is worth" {
  tab = open_small()
  expect tab.texts(css(".coupon .worth strong"))
    == ["Saves 1,000 kg", "Saves 2,000 kg", "Saves 270 kg + ?"]
  expect new_total(tab) == []

  tab.click("Clip on Switch cars")
  expect tab.texts(css(".coupon:first-child .worth p"))
    == ["Saves 200 kg (160–240)", "That's with your other coupons. Saves 1,000 kg alone."]
  expect discounts(tab) == ["Switch cars", "−2,000"]
  expect new_total(tab) == ["4,000 + ?", "3,200–4,800"]
}

test "the coupons and their overlap add up to the new total, in either order" {
  tab = open_small()
  for name in each(["Drive less", "Switch cars"], ["Switch cars", "Drive less"]) {
    tab.click("Clip on {name}")
  }

  expect subtotal(tab) == ["6,000 + ?", "4,800–7,200"]
  expect discounts(tab)
    == ["Drive less", "−200", "Switch cars", "−1,200", "Overlap, counted once", "−800"]
  expect tab.texts(css(".discount .ends")) == ["160–240", "840–1,560"]
  expect tab.texts(css(".after > span")) == ["with coupons", "300 (240–360)"]
  expect new_total(tab) == ["3,800 + ?", "3,040–4,560"]
}

test "a suggested swap adds less once another swap takes some of the same meals" {
  tab = open_tab("/")
  tab.click("Meat-free Mondays")
  tab.click("Save")
  expect tab.texts(css(".coupon .saving"))[6] == "Saves 373 kg (82–664)"
  tab.click("Clip on Beans for half the beef")
  expect tab.texts(css(".coupon .saving"))[4] == "Saves 771 kg (357–1,184)"
  expect tab.texts(css(".coupon .saving"))[6] == "Saves 248 kg (13–483)"
  expect new_total(tab) == ["12,932 + ?", "8,364–17,500"]
}

test "a coupon stays clipped after a reload, until it's taken off" {
  tab = open_small()
  tab.click("Clip on Insulate")
  tab.reload()
  expect discounts(tab) == ["Insulate", "−270 + ?"]
  tab.click("Clip on Insulate")
  expect discounts(tab) == []
}

test "a swap to something dirtier adds to the total" {
  var home = small_household()
  home.factors["electric"].high = 0.96
  tab = open_with(home)
  tab.click("Clip on Switch cars")
  expect tab.texts(css(".clipped .worth")) == ["Emits 2,500 kg more (−2,600 to 7,600)"]
  tab.click("Clip on Drive less")
  expect tab.texts(css(".discount .figure")) == ["−2,000", "+1,500", "+1,000"]
  expect new_total(tab) == ["6,500 + ?", "3,040–9,960"]
}

test "the range beside extra emissions is of those, and the receipt's is still of a saving" {
  tab = open_tab("/")
  tab.click("Add a coupon")
  tab.type("Name", "More beef")
  pick(tab, "Lines it changes", "Other dinners")
  tab.type("Swap that for", "Beef or lamb meal")
  more = "Emits 1,268 kg more (313–2,223)"
  expect tab.texts(css(".preview .saving")) == [more]
  tab.click("Save")
  expect tab.texts(css(".coupon:last-child .saving, .place:last-child .saving")) == [more, more]
  expect tab.texts(css(".discount", showing: "More beef"))
    == ["More beef +1,268 saves −2,223 to −313"]
}

test "extra emissions that could be a saving run from that up to their worst" {
  tab = open_tab("/")
  tab.click("Edit coupon Fit a heat pump")
  tab.type("Each kWh becomes", "1")
  tab.click("Save")
  expect tab.texts(css(".coupon .saving"))[3] == "Emits 1,012 kg more (−1,071 to 3,094)"
}

test "a swap to something with no factor takes nothing off" {
  var home = small_household()
  home.remove_factor("electric")
  tab = open_with(home)
  tab.click("Clip on Switch cars")
  expect discounts(tab) == ["Switch cars", "unknown"]
  expect tab.is_visible("It lacks a factor for Commute, so nothing is taken off there.")
  expect new_total(tab) == subtotal(tab)
}

test "a total with a swap that can't be worked out doesn't pass for complete" {
  var home = small_household()
  home.remove_line("logs")
  home.remove_factor("electric")
  tab = open_with(home)
  tab.click("Clip on Switch cars")
  tab.click("Clip on Drive less")
  expect subtotal(tab) == ["6,000", "4,800–7,200"]
  expect new_total(tab) == ["5,000 + ?", "4,000–6,000"]
  expect discounts(tab) == ["Drive less", "−1,000 + ?", "Switch cars", "unknown"]
  expect tab.texts(css(".after > span")) == ["with coupons", "1,500 + ? (1,200–1,800)"]
  expect tab.texts(css(".unknowns p, .caveat")) == [
    "The new total could go either way, for lack of a factor for: Switch cars.",
    "+ ? is 1 swap with no emission factor: unknown, not zero.",
  ]
  tab.click("Clip on Switch cars")
  expect new_total(tab) == ["5,000", "4,000–6,000"] and tab.count(css(".unknowns, .caveat")) == 0
}

test "38% of a third of a laptop is 22.572 to 50.16 kg, which is printed outward" {
  tab = open_tab("/")
  tab.click("Start a blank receipt")
  tab.click("Add a purchase")
  tab.type("Emission factor", "New laptop")
  tab.type("Each time", "0.33")
  tab.click("Save")
  tab.click("Keep gadgets twice as long")
  tab.type("How much of them", "38")
  tab.click("Save")
  expect tab.texts(css(".discount .ends")) == ["22–51"]
  expect new_total(tab) == ["59", "36–82"]
}

// Each single figure that's on show, and then the ends of the range that's beside it. A discount is
// left out, since its range is labelled as a saving.
fn printed_numbers(tab: BrowserTab) -> List<F64> {
  beside = css(".saving, .after, :is(.item, .subtotal, .new-total, .headline) :is(.figure, .ends)")
  var printed = tab.texts(beside).join(" ").replace(",", "").replace("−", "-").replace("<1", "0.4")
  for mark in ["–", "(", ")"] { printed = printed.replace(mark, " ") }
  printed.words().list().filter_map(it => it.to_float())
}

test "every single figure is within the range beside it, however clean or dirty a swap is" (
  base: u8,
  spread: u8,
  percent: Percent,
  are_clipped: (Bool, Bool),
) {
  set_time_limit(120s)
  var home = small_household()
  low = ThreePlaces.units(2 * Int(base))
  high = low + ThreePlaces.units(4 * Int(spread))
  home.factors["electric"] = Factor { ..home.factors["electric"], low, high }
  home.coupons["switch"].percent = percent
  home.set_clipped("switch", are_clipped.0)
  home.set_clipped("less", are_clipped.1)
  numbers = printed_numbers(open_with(home))
  expect numbers.size >= 3 * 13 and numbers.size % 3 == 0
  for at in 0..numbers.size by 3 { expect numbers[at + 1] <= numbers[at] <= numbers[at + 2] }
}
