// How figures are printed. A middle is rounded to the nearest, and a range is rounded outward, so
// that rounding never makes anything look more certain than it is.
import ./rules/cost { Cost }
import ./rules/estimate { Estimate }
import ./rules/household { Factor, Line, Price, TwoPlaces, Unit }
import ./rules/measure { Measure }
import ./rules/range { Range, Weight, parts_per_kg }

const tonne: Weight = 1000 * parts_per_kg

// Whole kilograms, with no unit. Only nothing at all prints as 0.
pub fn kg(weight: Weight) -> Text {
  if 0 < weight.abs() < parts_per_kg / 2 { return "{minus_if(weight < 0)}<1" }
  rounded_kg(weight, :half_up)
}

pub fn kg_range(range: Range) -> Text {
  (low, high) = (rounded_kg(range.low, :floor), rounded_kg(range.high, :ceiling))
  if range.low < 0 { "{low} to {high}" } else { "{low}–{high}" }
}

// A saving as a receipt shows it, which is as something taken off.
pub fn discount(saved: Weight) -> Text {
  sign = if saved > 0 { "−" } else if saved < 0 { "+" } else { "" }
  "{sign}{kg(saved.abs())}"
}

pub fn kg_estimate(estimate: Estimate) -> Text { marked(estimate, range => kg(range.middle)) }

pub fn saving(estimate: Estimate) -> Text {
  if estimate is :unknown { return "Saving unknown" }
  marked(estimate, saved => {
    weight = kg(saved.middle.abs())
    if saved.middle < 0 { "Emits {weight} kg more" } else { "Saves {weight} kg" }
  })
}

// The range that goes beside `saving`. With "Emits … more", that's of the extra emissions.
pub fn saving_range(saved: Range) -> Text {
  if saved.middle >= 0 { return kg_range(saved) }
  kg_range(Range { low: -saved.high, middle: -saved.middle, high: -saved.low })
}

// A headline figure, with its unit.
pub fn headline(estimate: Estimate) -> Text {
  marked(estimate, range => {
    if is_heavy(range) { "{tonnes(range.middle, :half_up)} t" } else { "{kg(range.middle)} kg" }
  })
}

pub fn headline_range(range: Range) -> Text {
  if not is_heavy(range) { return "{kg_range(range)} kg" }
  "{tonnes(range.low, :floor)} to {tonnes(range.high, :ceiling)} t"
}

// Prints an estimate's number, along with a sign of whatever that leaves out.
pub fn marked(estimate: Estimate, print: fn(Range) -> Text) -> Text {
  match estimate {
    :known(range) => print(range)
    :partly_known(range) => "{print(range)} + ?"
    :unknown => "unknown"
  }
}

pub fn price_tag(price: Price?) -> Text {
  known = price else return "Price unknown"
  if known == 0 { "Free" } else { "Costs {known.with_commas()}" }
}

pub fn money(cost: Cost) -> Text {
  match cost {
    :known(total) => total.with_commas()
    :partly_known(total) => "{total.with_commas()} + ?"
    :unknown => "unknown"
  }
}

pub fn quantity(amount: TwoPlaces, unit: Unit) -> Text { "{number(amount)} {noun(amount, unit)}" }

fn noun(amount: TwoPlaces, unit: Unit) -> Str {
  if amount == 1 { unit.one } else { unit.many }
}

// Such as "1,500 km × 4 seats × 2".
pub fn line_amount(line: Line) -> Text {
  measure = Measure.of(line)
  each_time = if measure.is_by_seat() {
    "{quantity(line.amount, measure.unit)} × {line.seats.with_noun("seat", "seats")}"
  } else {
    quantity(line.amount * line.seats, measure.unit)
  }

  if line.times_a_year == 1 { each_time } else { "{each_time} × {line.times_a_year.with_commas()}" }
}

// Such as "12,000 seat-km", or "5,000 seat-miles".
pub fn yearly_amount(line: Line) -> Text {
  (amount, measure) = (line.in_a_year(), Measure.of(line))
  "{number(amount)} {if measure.is_by_seat() { "seat-" } else { "" }}{noun(amount, measure.unit)}"
}

pub fn factor_range(factor: Factor) -> Text {
  "{number(factor.low)}–{number(factor.high)} kg per {factor.unit.one}"
}

// Such as "Ann, Bo and Cy".
pub fn listed(names: [Text]) -> Text {
  if names.size <= 1 { return names.join("") }
  "{names[..names.size - 1].join(", ")} and {names[names.size - 1]}"
}

// A decimal with commas, and without zeros at its end.
pub fn number<D: Decimal>(value: D) -> Text {
  text = value.text()
  (whole, fraction) = text.cut('.')
  var places = fraction else ""
  while places.strip_suffix("0") is some(shorter) { places = shorter }
  if places.is_empty() { grouped(whole) } else { "{grouped(whole)}.{places}" }
}

fn is_heavy(range: Range) -> Bool { range.middle.abs() >= tonne }

fn rounded_kg(weight: Weight, rounding: Round) -> Text {
  whole = divide(weight, parts_per_kg, rounding)
  "{minus_if(whole < 0)}{grouped("{whole.abs()}")}"
}

fn tonnes(weight: Weight, rounding: Round) -> Text {
  tenths = divide(weight, tonne / 10, rounding)
  "{minus_if(tenths < 0)}{grouped("{tenths.abs() / 10}")}.{tenths.abs() % 10}"
}

fn divide(weight: Weight, step: Weight, rounding: Round) -> i128 {
  weight.div_round(step, rounding) else panic("a step is above zero")
}

fn minus_if(is_negative: Bool) -> Str {
  if is_negative { "−" } else { "" }
}

fn grouped(digits: Str) -> Text {
  if digits.size <= 3 { return digits }
  "{grouped(digits[..digits.size - 3])},{digits[digits.size - 3..]}"
}
