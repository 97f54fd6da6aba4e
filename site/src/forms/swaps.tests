// A swap in a coupon's form: which unit it's per, and its ratio for each pair of units.
import test_tabs { BrowserTab, css }
import ../rules/fixtures { small_household }
import ../rules/household { Line, Swap, Unit }
import ../samples/families { sample_household }
import ../testing/editing { open_line, pick }
import ../testing/households { with_own_factor }
import ../testing/saves { open_small, open_with, save_elsewhere, stored }

with test_tabs

// Leaves the form open, on a swap of some of four lines, which each have the number 1,000.
fn start_swap(names: [Str], to: Str) -> BrowserTab {
  var home = with_own_factor()
  unknown = Line { name: "Unknown", category: :trips, unit: :mile, amount: 1000 }
  home.lines["a"] = unknown
  home.lines["b"] = Line { ..unknown, name: "Per mile", factor: "own" }
  home.lines["c"] = Line { ..unknown, name: "Miles", factor: "petrol_car", converted_to: :km }
  home.lines["d"] = Line { ..unknown, name: "Metric", factor: "petrol_car", unit: :km }
  tab = open_with(home)
  tab.click("Add a coupon")
  tab.type("Name", "Swap")
  for name in names { pick(tab, "Lines it changes", name) }
  tab.type("How much of them", "100")
  tab.type("Swap that for", to)
  tab
}

test "a swap on an unknown line in miles is per km, and works once that has a factor" {
  set_time_limit(120s)
  (names, saved) = each(("Unknown", "241 kg (112–371)"), ("Unknown Metric", "396 kg (182–611)"))
  tab = start_swap(names.words().list(), "Electric car")
  expect tab.value("Each km becomes") == "1"
  tab.click("Save")
  open_line(tab, "Unknown")
  tab.type("Emission factor", "Diesel car")
  tab.click("Save")
  expect tab.texts(css(".coupon .saving")) == ["Saves {saved}"]
}

test "a swap is still per mile if that's what its factors are" {
  set_time_limit(120s)
  expect start_swap(["Unknown"], "Our van").value("Each mile becomes") == "1"
  tab = start_swap(["Unknown", "Per mile"], "Electric car")
  tab.type("Each mile becomes", "2")
  tab.click("Save")
  expect tab.texts(css(".coupon .saving")) == ["Saves 220 kg + ? (100–340)"]
}

test "one ratio can't serve a factor per mile and a factor per km" {
  tab = start_swap(["Per mile", "Miles"], "Electric car")
  tab.click("Save")
  expect tab.is_visible("To be swapped together, lines need factors that are per the same unit.")
}

test "a swap to another unit asks for its ratio, and then keeps it" {
  tab = open_small()
  tab.click("Edit coupon Switch cars")
  tab.type("Swap that for", "Plane")
  tab.click("Save")
  expect tab.is_visible("Say how much of the new thing it takes.")
  tab.type("Each km becomes", "2")
  tab.click("Save")
  tab.click("Edit coupon Switch cars")
  tab.click("Save")
  expect tab.texts(css(".coupon .worth"))[1] == "Emits 1,500 kg more (−1,000 to 4,000)"
  expect not tab.is_checked("Clip on Switch cars")
}

test "saving a swap whose factor was deleted doesn't turn it into using none at all" {
  var home = small_household()
  home.remove_factor("electric")
  tab = open_with(home)
  tab.click("Edit coupon Switch cars")
  tab.click("Save")
  expect tab.is_visible("Its factor has been deleted, so choose another.")
}

test "a swap from a car to the bus asks how many seats, and can emit more than the car" {
  set_time_limit(120s)
  tab = open_with(sample_household())
  tab.click("Add a coupon")
  tab.type("Name", "Take the bus")
  pick(tab, "Lines it changes", "School run")
  tab.type("How much of them", "100")
  tab.type("Swap that for", "Bus")
  expect tab.value("Each km becomes") == ""
  expect tab.is_visible("One seat-km for each person who was in the car.")
  tab.click("Save")
  expect tab.is_visible("Say how much of the new thing it takes.")
  expect stored(tab) == sample_household()
  tab.type("Each km becomes", "3")
  tab.click("Save")
  card = css(".coupon:last-child .worth p")
  expect tab.texts(card)
    == ["Saves 0 kg (0–0)", "That's with your other coupons. Emits 148 kg more alone."]
  tab.click("Clip on Switch to an electric car")
  expect tab.texts(card) == ["Emits 148 kg more (−206 to 502)"]
}

const per_kwh = "Each kWh becomes"

fn heat_pump_saving(tab: BrowserTab) -> Text { tab.texts(css(".coupon .saving"))[3] }

test "a ratio comes back after a look at another factor, or at another line" {
  set_time_limit(120s)
  tab = open_with(sample_household())
  tab.click("Edit coupon Fit a heat pump")
  if each(true, false) {
    tab.type("Swap that for", "Heating oil")
    expect tab.value(per_kwh) == ""
    tab.type("Swap that for", "Grid electricity")
  } else {
    pick(tab, "Lines it changes", "School run")
    tab.press_in("Lines it changes", "backspace")
  }

  expect tab.value(per_kwh) == "0.28"
  tab.click("Save")
  expect tab.count(css("dialog")) == 0 and stored(tab) == sample_household()
  expect heat_pump_saving(tab) == "Saves 1,559 kg (761–2,357)"
}

test "each pair of units keeps the ratio that was typed for it" {
  tab = open_with(sample_household())
  tab.click("Edit coupon Fit a heat pump")
  typed = [("Grid electricity", "0.3"), ("Heating oil", "0.1")]
  for (factor, ratio) in typed {
    tab.type("Swap that for", factor)
    tab.type(per_kwh, ratio)
  }

  for (factor, ratio) in typed {
    tab.type("Swap that for", factor)
    expect tab.value(per_kwh) == ratio
  }
}

test "replacing a deleted factor asks for the ratio, whichever factors are passed on the way" {
  set_time_limit(120s)
  var home = sample_household()
  home.remove_factor("grid_power")
  tab = open_with(home)
  tab.click("Edit coupon Fit a heat pump")
  if each(false, true) {
    for passed in ["Nothing, we'll just use less", "Natural gas", "Heating oil"] {
      tab.type("Swap that for", passed)
    }
  }

  tab.type("Swap that for", "Solar electricity")
  expect tab.value(per_kwh) == ""
  tab.click("Save")
  expect tab.is_visible("Say how much of the new thing it takes.") and stored(tab) == home
  tab.type(per_kwh, "0.28")
  tab.click("Save")
  expect heat_pump_saving(tab) == "Saves 2,409 kg (2,027–2,790)"
}

test "a factor that another tab deletes while it's chosen leaves no guess for the next" {
  var home = sample_household()
  tab = open_with(home)
  tab.click("Edit coupon Insulate the attic")
  tab.type("Swap that for", "Grid electricity")
  expect tab.value(per_kwh) == "1"
  home.remove_factor("grid_power")
  save_elsewhere(tab, home)
  tab.type("Swap that for", "Solar electricity")
  expect tab.value(per_kwh) == ""
}

test "a ratio isn't saved for another unit, if the line has changed while the tab slept" {
  var home = sample_household()
  tab = open_with(home)
  tab.click("Edit coupon Fit a heat pump")
  home.lines["heating"].unit = :litre
  home.lines["heating"].factor = "heating_oil"
  save_elsewhere(tab, home, is_heard: false)
  tab.click("Save")
  expect stored(tab) == home and tab.is_visible("Say how much of the new thing it takes.")
}

table Source | title: Str | unit: Unit {
  commute    | "Commute"  | :km
  heating    | "Heating"  | :kwh
}

table Target | title: Str                     | unit: Unit? {
  nothing    | "Nothing, we'll just use less" | none
  petrol     | "Petrol car"                   | :km
  plane      | "Plane"                        | :seat_km
  gas        | "Gas"                          | :kwh
}

type Step = move_to(Source) | swap_for(Target) | type_another | erase

test "in any run of choices, a pair of units has the ratio that it was last given" (
  is_deleted: Bool,
  steps: [Step; 6],
) {
  set_time_limit(120s)
  var home = small_household()
  home.coupons["switch"].swap = Swap { from: :km, to: "electric", ratio: 2 }
  var given = Map<(Unit, Unit), Int?>()
  if is_deleted { home.remove_factor("electric") } else { given[(:km, :km)] = 2 }
  tab = open_with(home)
  tab.click("Edit coupon Switch cars")

  var from = Unit.km, to: Unit? = if is_deleted { none } else { :km }, ratio: Int? = none
  for at, step in steps[..] + [Step.swap_for(:petrol)] {
    match step {
      :move_to(source) => {
        tab.press_in("Lines it changes", "backspace")
        pick(tab, "Lines it changes", source.title)
        from = source.unit
      }
      :swap_for(target) => {
        tab.type("Swap that for", target.title)
        to = target.unit
      }
      :type_another | :erase => if to is some(unit) {
        given[(from, unit)] = if step == :erase { none } else { at + 3 }
        tab.type("Each {from.one} becomes", if step == :erase { "" } else { "{at + 3}" })
      }
    }

    unit = to else continue
    usual: Int? = if from == unit and not is_deleted { 1 } else { none }
    ratio = given.get((from, unit)) else usual
    expect tab.value("Each {from.one} becomes") == (ratio.map(it => "{it}") else "")
  }

  tab.click("Save")
  if ratio is some(whole) {
    swap = stored(tab).coupons["switch"].swap else panic("it's a swap")
    expect (swap.from, swap.to, swap.ratio.units) == (from, "petrol", 100 * whole)
  } else {
    expect tab.count(css("dialog")) == 1 and stored(tab) == home
  }
}
