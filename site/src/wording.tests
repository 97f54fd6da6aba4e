import ./rules/fixtures { grams_between, small_household }

fn grams(count: Int) -> Weight { count * (parts_per_kg / 1000) }

expect [0, 1, 499, 500, 1_234_567_400].map(it => kg(grams(it)))
  == ["0", "<1", "<1", "1", "1,234,567"]

expect [2000, 0, -2000].map(it => discount(grams(it))) == ["−2", "0", "+2"]

test "a range is rounded outward" {
  expect kg_range(grams_between(1900, 2100)) == "1–3"
  expect kg_range(grams_between(-1100, 2000)) == "−2 to 2"
  expect headline_range(grams_between(1_290_000, 2_010_000)) == "1.2 to 2.1 t"
  expect headline_range(grams_between(-10_000, 3_000_000)) == "−0.1 to 3.0 t"
  expect headline_range(grams_between(20_000, 40_000)) == "20–40 kg"
}

test "a figure says when it's incomplete" {
  expect headline(:known(grams_between(1_000_000, 2_100_000))) == "1.6 t"
  expect headline(:partly_known(grams_between(20_000, 40_000))) == "30 kg + ?"
  expect headline(:unknown) == "unknown"
}

test "a small loss isn't headlined as nothing" {
  expect headline(:known(grams_between(-400, -200))) == "−<1 kg"
}

test "a weight keeps its sign and its size, and only nothing prints as 0" (count: i32) {
  weight = i128(count) * each(1, parts_per_kg / 1000, parts_per_kg / 2)
  expect (kg(weight) == "0") == (weight == 0)
  if weight > 0 { expect kg(-weight) == "−{kg(weight)}" }
}

test "amounts and factors" {
  home = small_household()
  expect home.lines.values().map(line_amount)
    == ["50 km × 200", "2,000 km × 2 seats", "1,000 kWh × 12", "300 kg"]
  expect factor_range(home.factors["gas"]) == "0.2–0.25 kg per kWh"
  expect quantity(1, :item) == "1 item" and quantity(10.5, :litre) == "10.5 litres"
}

expect listed([]) == "" and listed(["Ann"]) == "Ann"
expect listed(["Ann", "Bo", "Cy"]) == "Ann, Bo and Cy"

// Reads a printed range's ends back, as weights, along with what its last digit is worth.
fn read_back(printed: Str) -> (Weight, Weight, Weight) {
  step = if printed.ends_with(" t") { tonne / 10 } else { i128(parts_per_kg) }
  plain = printed.replace("–", " ").replace("−", "-").replace(",", "").replace(".", "")
  [low, high] =
    plain.words().list().filter_map(it => it.to_int()) else panic("a range has two ends")
  (low * step, high * step, step)
}

test "a printed range is the narrowest that holds its ends, even one part past a round number" (
  a: i32,
  b: i32,
) {
  unit = i128(parts_per_kg) * each(1, 100)
  (low, high) = (min(a, b) * unit + each(-1, 0, 1), (max(a, b) * unit + unit) + each(-1, 0, 1))
  range = Range { low, middle: (low + high) / 2, high }
  for printed in [kg_range(range), headline_range(range)] {
    (from, to, step) = read_back(printed)
    expect from <= low < from + step and to - step < high <= to
  }
}

test "a distance is given as it was entered" {
  home = small_household()
  drive = Line { ..home.lines["commute"], unit: :mile, converted_to: :km }
  flight = Line { ..home.lines["holiday"], unit: :mile, converted_to: :seat_km }
  expect [drive, flight, Line { ..flight, amount: 1 }].map(line_amount)
    == ["50 miles × 200", "2,000 miles × 2 seats", "1 mile × 2 seats"]
  expect [drive, home.lines["holiday"], flight, Line { ..flight, amount: 0.5 }].map(yearly_amount)
    == ["10,000 miles", "4,000 seat-km", "4,000 seat-miles", "1 seat-mile"]
}
