// What a line's number means, as its form goes from one factor or unit to another.
import test_tabs { BrowserTab, css, open_tab }
import ../rules/household { Unit }
import ../samples/families { blank_household, sample_household }
import ../testing/editing { delete_factor, no_factor, open_line, unit_field }
import ../testing/households { with_own_factor }
import ../testing/reading { lines }
import ../testing/saves { open_with, stored }

with test_tabs

fn choose(tab: BrowserTab, field: Str, options: [Str]) {
  for option in options { tab.type(field, option) }
}

fn expect_refusal(tab: BrowserTab, was: Str) {
  before = stored(tab)
  expect tab.value("Each time") == "" and tab.has_text(css(".misfit"), "The amount was {was},")
  tab.click("Save")
  expect tab.count(css("dialog")) == 1 and stored(tab) == before
}

test "m³ of gas aren't taken for kWh" {
  set_time_limit(120s)
  tab = open_with(blank_household())
  tab.click("Add a fuel bill")
  tab.type("Name", "Gas")
  tab.type("Measured in", "m³")
  tab.type("Each time", "1,200")
  tab.click("Save")
  open_line(tab, "Gas")
  tab.type("Emission factor", "Natural gas")
  expect_refusal(tab, "1,200 m³")
  tab.type("Each time", "13,000")
  expect tab.count(css(".misfit")) == 0
  tab.click("Save")
  expect lines(tab) == ["2,795", "13,000 kWh · Natural gas", "2,470–3,120"]
}

test "a number comes back with a factor that fits it" {
  tab = open_with(sample_household())
  open_line(tab, "Heating and hot water")
  tab.type("Emission factor", "Heating oil")
  expect_refusal(tab, "14,000 kWh")
  tab.type("Emission factor", "Natural gas")
  expect tab.value("Each time") == "14000"
  tab.click("Save")
  expect lines(tab)[12..14] == ["3,010", "14,000 kWh · Natural gas"]
}

test "a line in km isn't turned into miles by a factor per mile" {
  set_time_limit(120s)
  tab = open_with(with_own_factor(sample_household()))
  open_line(tab, "Ana's commute")
  choose(tab, "Emission factor", ["Our van", "Petrol car"])
  tab.click("Save")
  expect lines(tab)[..2] == ["2,130", "44 km × 220 · Petrol car"]
  open_line(tab, "Ana's commute")
  tab.type("Emission factor", "Our van")
  expect_refusal(tab, "44 km")
  tab.type("Each time", "27.34")
  tab.click("Save")
  expect lines(tab)[..3] == ["2,105", "27.34 miles × 220 · Our van", "1,804–2,406"]
}

test "passing miles on the way to seat-km leaves a number in km" {
  set_time_limit(120s)
  tab = open_with(blank_household())
  tab.click("Add a trip")
  tab.type("Name", "Ferry")
  tab.type("Each time", "1000")
  choose(tab, "Measured in", ["miles", "seat-km"])
  tab.click("Save")
  open_line(tab, "Ferry")
  tab.type("Emission factor", "Train")
  tab.click("Save")
  expect lines(tab) == ["35", "1,000 km × 1 seat · Train", "10–60"]
}

test "a number that's typed for a factor per mile stays in miles" {
  tab = open_with(with_own_factor())
  tab.click("Add a trip")
  tab.type("Name", "Errand")
  tab.type("Emission factor", "Our van")
  tab.type("Each time", "100")
  tab.type("Emission factor", "Petrol car")
  tab.click("Save")
  expect lines(tab) == ["35", "100 miles · Petrol car", "27–44"]
}

test "litres stay litres when their factor is taken off, or another tab deletes it" {
  set_time_limit(120s)
  tab = open_with(blank_household())
  tab.click("Add a fuel bill")
  tab.type("Name", "Oil")
  tab.type("Emission factor", "Heating oil")
  tab.type("Each time", "500")
  tab.type("Emission factor", "Natural gas")
  if each(false, true) {
    tab.type("Emission factor", no_factor)
  } else {
    delete_factor(open_tab("/"), "Natural gas")
  }

  expect tab.value("Each time") == "500"
  tab.click("Save")
  expect lines(tab) == ["unknown", "500 litres · no factor"]
}

test "seats that were typed are kept when their factor is taken off" {
  tab = open_with(sample_household())
  open_line(tab, "Visiting Grandma")
  (unit, working) = each(("km", "460 km"), ("miles", "460 miles"))
  tab.type(unit_field, unit)
  tab.type("Emission factor", "Train")
  tab.type("Seats", "4")
  tab.type("Emission factor", no_factor)
  tab.click("Save")
  expect lines(tab)[7] == "{working} × 4 seats × 6 · no factor"
}

test "a number that's held back outlasts a unit of distance, and text that isn't a number" {
  set_time_limit(120s)
  tab = open_with(sample_household())
  open_line(tab, "Heating and hot water")
  tab.type("Emission factor", "Train")
  tab.type(unit_field, "miles")
  tab.type("Seats", "2")
  expect_refusal(tab, "14,000 kWh")
  tab.type("Each time", "lots")
  tab.type("Emission factor", "Natural gas")
  tab.click("Save")
  expect tab.count(css("dialog")) == 0 and stored(tab) == sample_household()
}

test "litres that were typed are held back from a factor per kWh, and then come back" {
  set_time_limit(120s)
  tab = open_with(sample_household())
  open_line(tab, "Heating and hot water")
  tab.type("Emission factor", "Heating oil")
  tab.type("Each time", "1,400")
  tab.type("Emission factor", "Natural gas")
  expect_refusal(tab, "1,400 litres")
  tab.type("Emission factor", "Heating oil")
  tab.click("Save")
  expect lines(tab)[12..15] == ["4,270", "1,400 litres · Heating oil", "3,920–4,620"]
}

test "a number that replaces an item is in the unit of distance that was chosen for it" {
  set_time_limit(120s)
  tab = open_with(sample_household())
  tab.click("Add a purchase")
  tab.type("Name", "Rail tickets")
  tab.type("Each time", "1")
  tab.type("Emission factor", "Train")
  expect tab.has_text(css(".misfit"), "The amount was 1 item,")
  tab.type(unit_field, "miles")
  tab.type("Each time", "100")
  tab.type("Seats", "2")
  tab.click("Save")
  expect tab.texts(css(".item", showing: "Rail tickets"))
    == ["Rail tickets 11 100 miles × 2 seats · Train 3–20 More people than seats"]
}

test "a line that's by the seat comes back to its miles after a look at km" {
  set_time_limit(120s)
  tab = open_with(sample_household())
  open_line(tab, "Summer holiday")
  tab.type(unit_field, "miles")
  tab.type("Emission factor", no_factor)
  choose(tab, "Measured in", ["km", "seat-km"])
  expect tab.texts(css(".preview")) == ["8,800 seat-miles × no factor Unknown"]
  tab.type("Emission factor", "Short flight")
  tab.click("Save")
  expect lines(tab)[9..12] == ["2,903", "2,200 miles × 4 seats · Short flight", "1,841–3,966"]
}

test "what's typed stays as it was typed, unless a factor holds it back" {
  set_time_limit(120s)
  tab = open_with(sample_household())
  open_line(tab, "Heating and hot water")
  tab.type("Emission factor", "Petrol car")
  typed = each("1,400.50", "lots")
  tab.type("Each time", typed)
  expect tab.is_focused("Each time") and tab.value("Each time") == typed
  tab.type(unit_field, "miles")
  tab.type("Emission factor", "Train")
  tab.type("Seats", "2")
  expect tab.value("Each time") == typed
  choose(tab, "Emission factor", ["Natural gas", "Train"])
  expect tab.value("Each time") == (if typed == "lots" { "" } else { "1400.5" })
}

table FactorOption | title: Str    | per: Unit? {
  unknown          | no_factor     | none
  car              | "Petrol car"  | :km
  train            | "Train"       | :seat_km
  van              | "Our van"     | :mile
  gas              | "Natural gas" | :kwh
}

table UnitOption | unit: Unit {
  km             | :km
  miles          | :mile
  seat_km        | :seat_km
  kwh            | :kwh
}

type Step =
  | choose_factor(FactorOption)
  | measure_in(UnitOption)
  | switch_distance
  | type_another
  | reopen
  | look_at_factor(FactorOption)
  | look_at_measure(UnitOption)
  | look_at_distance

// What the family has told the form, by the rules in README.md. Looking tells it nothing.
data Told {
  factor: FactorOption,
  number: Int,
  // A number of seat-km is in km.
  unit: Unit,
  is_by_seat: Bool,
  // What seat-km under "Measured in" would give.
  seat_distance: Unit,
}

fn Told.fits(self) -> Bool {
  match @factor {
    :unknown => true
    :car | :train => @unit is :km | :mile
    :van => @unit == :mile
    :gas => @unit == :kwh
  }
}

fn Told.type_or_save(edit self, shown: Unit) {
  @unit = shown
  @seat_distance = if shown == :mile { :mile } else { :km }
  if @factor != :unknown { @is_by_seat = @factor == :train }
}

// The unit that's beside the number's field.
fn shown_unit(tab: BrowserTab) -> Unit {
  if tab.is_visible(unit_field) {
    return if tab.value(unit_field) == "km" { :km } else { :mile }
  }

  shown = tab.texts(css("form .input > span"))
  Unit.all.first_where(it => shown == [it.many]) else panic("a number has a unit")
}

fn switch_distance(tab: BrowserTab) {
  tab.type(unit_field, if tab.value(unit_field) == "km" { "miles" } else { "km" })
}

fn take_step(tab: BrowserTab, edit told: Told, step: Step) {
  match step {
    :choose_factor(factor) => {
      tab.type("Emission factor", factor.title)
      told.factor = factor
    }
    :measure_in(option) => {
      if told.factor != :unknown { take_step(tab, edit told, :choose_factor(:unknown)) }
      tab.type("Measured in", option.unit.many)
      told.is_by_seat = option == :seat_km
      told.unit = if told.is_by_seat { told.seat_distance } else { option.unit }
    }
    :switch_distance => if tab.is_visible(unit_field) {
      switch_distance(tab)
      if told.fits() {
        told.unit = if told.unit == :km { :mile } else { :km }
      }

      if told.is_by_seat { told.seat_distance = told.unit }
    }
    :type_another => {
      told.number += 1
      told.type_or_save(shown_unit(tab))
      tab.type("Each time", "{told.number}")
    }
    :reopen => save_and_reopen(tab, edit told)
    :look_at_factor(factor) => choose(tab, "Emission factor", [factor.title, told.factor.title])
    :look_at_measure(option) => if told.factor == :unknown {
      chosen = if told.is_by_seat { Unit.seat_km } else { told.unit }
      choose(tab, "Measured in", [option.unit.many, chosen.many])
    }
    :look_at_distance => if tab.is_visible(unit_field) {
      for _ in 0..2 { switch_distance(tab) }
    }
  }
}

fn save_and_reopen(tab: BrowserTab, edit told: Told) {
  if not told.fits() { return expect_refusal(tab, "{told.number} {told.unit.many}") }
  tab.click("Save")
  told.type_or_save(told.unit)
  line = stored(tab).lines.values()[0]
  expect line.amount.units == 100 * told.number
  expect (if line.unit == :seat_km { :km } else { line.unit }) == told.unit
  expect (line.counted_unit() == :seat_km) == told.is_by_seat
  expect stored(tab).factor_of(line)?.unit == told.factor.per
  open_line(tab, "Trip")
}

test "in any run of choices, a number is only shown or saved in the unit that it was given" (
  first: FactorOption,
  is_in_miles: Bool,
  steps: [Step; 8],
) {
  set_time_limit(120s)
  tab = open_with(with_own_factor())
  tab.click("Add a trip")
  tab.type("Name", "Trip")
  tab.type("Emission factor", first.title)
  if is_in_miles and tab.is_visible(unit_field) { switch_distance(tab) }
  var told = Told { factor: first, number: 1, unit: :km, is_by_seat: false, seat_distance: :km }
  take_step(tab, edit told, :type_another)
  for step in steps {
    take_step(tab, edit told, step)
    expect tab.value("Each time") == (if told.fits() { "{told.number}" } else { "" })
    if told.fits() { expect shown_unit(tab) == told.unit }
  }

  save_and_reopen(tab, edit told)
}
