// The two households that someone can start from.
import ../rules/household {
  Amount, Coupon, CouponId, Household, Line, LineId, Percent, PersonId, Ratio, Seats, Swap, Times,
}
import ./factors { Sample, sample_factors }

pub fn blank_household() -> Household {
  Household {
    name: "Our household",
    people: Map(),
    factors: sample_factors(),
    lines: Map(),
    coupons: Map(),
  }
}

// The first visit shows this family, who have a shared trip, an unknown line and coupons that
// overlap.
pub fn sample_household() -> Household {
  Household {
    name: "The Sample family",
    people: Map.of(["Ana", "Ben", "Mia", "Theo"], name => (PersonId(name), Text(name))),
    factors: sample_factors(),
    lines: sample_lines(),
    coupons: sample_coupons(),
  }
}

fn sample_lines() -> Map<LineId, Line> {
  var lines = Map<LineId, Line>()
  lines["commute"] = line("Ana's commute", :petrol_car, 44, times: 220, people: ["Ana"])
  lines["school"] = line("School run", :petrol_car, 12, times: 190, people: ["Ben", "Mia", "Theo"])
  lines["grandma"] = line("Visiting Grandma", :petrol_car, 460, times: 6)
  lines["holiday"] = line("Summer holiday", :short_flight, 2200, seats: 4)
  lines["heating"] = line("Heating and hot water", :gas, 14_000)
  lines["power"] = line("Electricity", :grid_power, 320, times: 12)
  lines["logs"] = Line { name: "Firewood", category: :bills, unit: :kg, amount: 400 }
  lines["beef"] = line("Beef dinners", :beef_meal, 4, times: 80)
  lines["dinners"] = line("Other dinners", :chicken_meal, 4, times: 285)
  lines["lunches"] = line("Breakfasts and lunches", :vegetarian_meal, 8, times: 365)
  lines["clothes"] = line("Clothes and shoes", :new_clothes, 60)
  lines["phone"] = line("Mia's phone", :new_phone, 1, people: ["Mia"])
  lines
}

fn sample_coupons() -> Map<CouponId, Coupon> {
  driving: List<LineId> = ["commute", "school", "grandma"]
  var coupons = Map<CouponId, Coupon>()
  coupons["home"] = cut("Work from home two days a week", ["commute"], 40)
  coupons["car"] = swap("Switch to an electric car", driving, 100, :electric_car)
  coupons["attic"] = cut("Insulate the attic", ["heating"], 15)
  coupons["pump"] = swap("Fit a heat pump", ["heating"], 100, :grid_power, ratio: 0.28)
  coupons["beans"] = swap("Beans for half the beef", ["beef"], 50, :plant_meal)
  coupons["train"] = swap("Take the train on holiday", ["holiday"], 100, :train)
  coupons["cycle"] = swap("Cycle to school in good weather", ["school"], 60, :bicycle, ratio: 3)
  coupons["thrift"] = swap("Buy half our clothes used", ["clothes"], 50, :used_clothes)
  for id in ["home", "car", "attic"] { coupons[CouponId(id)].is_clipped = true }
  coupons
}

fn line(
  name: Str,
  sample: Sample,
  amount: Amount,
  times: Times = 1,
  seats: Seats = 1,
  people: List<PersonId> = [],
) -> Line {
  Line {
    name,
    category: sample.category,
    unit: sample.unit,
    factor: sample.id(),
    amount,
    times_a_year: times,
    seats,
    people,
  }
}

fn cut(name: Str, lines: List<LineId>, percent: Percent) -> Coupon {
  Coupon { name, lines, percent }
}

fn swap(name: Str, lines: List<LineId>, percent: Percent, to: Sample, ratio: Ratio = 1) -> Coupon {
  Coupon { name, lines, percent, swap: Swap { from: to.unit, to: to.id(), ratio } }
}
