// A small household whose figures are easy to work out by hand.
import ./household { Coupon, CouponId, Factor, FactorId, Household, Line, LineId, PersonId, Swap }
import ./range { Range, parts_per_kg }

pub fn grams_between(low: Int, high: Int) -> Range {
  gram = i128(parts_per_kg / 1000)
  Range { low: low * gram, middle: (low + high) * gram / 2, high: high * gram }
}

pub fn kg_between(low: Int, high: Int) -> Range { grams_between(1000 * low, 1000 * high) }

// A line in km or seat-km, with the same number in miles.
pub fn in_miles(line: Line) -> Line { Line { ..line, unit: :mile, converted_to: line.unit } }

pub fn small_household() -> Household {
  var home = Household {
    name: "The Lees",
    people: Map(),
    factors: Map(),
    lines: Map(),
    coupons: Map(),
  }

  home.people["ann"] = "Ann"
  home.people["bo"] = "Bo"
  home.people["cy"] = "Cy"

  home.factors["petrol"] = Factor {
    name: "Petrol car",
    category: :trips,
    unit: :km,
    low: 0.2,
    high: 0.3,
  }

  home.factors["electric"] = Factor {
    name: "Electric car",
    category: :trips,
    unit: :km,
    low: 0.04,
    high: 0.06,
  }

  home.factors["plane"] = Factor {
    name: "Plane",
    category: :trips,
    unit: :seat_km,
    low: 0.1,
    high: 0.3,
  }

  home.factors["gas"] = Factor { name: "Gas", category: :bills, unit: :kwh, low: 0.2, high: 0.25 }

  // 2,000 to 3,000 kg.
  home.lines["commute"] = Line {
    name: "Commute",
    category: :trips,
    unit: :km,
    factor: "petrol",
    amount: 50,
    times_a_year: 200,
    people: ["ann"],
  }

  // 400 to 1,200 kg.
  home.lines["holiday"] = Line {
    name: "Holiday",
    category: :trips,
    unit: :seat_km,
    factor: "plane",
    amount: 2000,
    seats: 2,
    people: ["ann", "bo"],
  }

  // 2,400 to 3,000 kg.
  home.lines["heating"] = Line {
    name: "Heating",
    category: :bills,
    unit: :kwh,
    factor: "gas",
    amount: 1000,
    times_a_year: 12,
  }

  home.lines["logs"] = Line {
    name: "Logs",
    category: :bills,
    unit: :kg,
    amount: 300,
    people: ["bo"],
  }

  home.coupons["less"] = Coupon { name: "Drive less", lines: ["commute"], percent: 40 }
  home.coupons["switch"] = Coupon {
    name: "Switch cars",
    lines: ["commute"],
    percent: 100,
    swap: Swap { from: :km, to: "electric" },
  }

  home.coupons["attic"] = Coupon { name: "Insulate", lines: ["heating", "logs"], percent: 10 }
  home
}
