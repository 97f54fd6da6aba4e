// The two households that someone can start from.
import ../rules/household {
  Amount, Coupon, CouponId, Household, Line, LineId, PersonId, Price, Seats, Times,
}
import ./factors { Sample, sample_factors }
import ./ideas { Idea }

pub fn blank_household() -> Household {
  Household {
    name: "Our household",
    people: Map(),
    factors: sample_factors(),
    lines: Map(),
    coupons: Map(),
  }
}

// The first visit shows this family, who have a shared trip, an unknown line and coupons that
// overlap.
pub fn sample_household() -> Household {
  var home = Household {
    ..blank_household(),
    name: "The Sample family",
    people: Map.of(["Ana", "Ben", "Mia", "Theo"], name => (PersonId(name), Text(name))),
    lines: sample_lines(),
  }

  home.coupons = sample_coupons(home)
  home
}

fn sample_lines() -> Map<LineId, Line> {
  var lines = Map<LineId, Line>()
  lines["commute"] = line("Ana's commute", :petrol_car, 44, times: 220, people: ["Ana"])
  lines["school"] = line("School run", :petrol_car, 12, times: 190, people: ["Ben", "Mia", "Theo"])
  lines["grandma"] = line("Visiting Grandma", :petrol_car, 460, times: 6)
  lines["holiday"] = line("Summer holiday", :short_flight, 2200, seats: 4)
  lines["heating"] = line("Heating and hot water", :gas, 14_000)
  lines["power"] = line("Electricity", :grid_power, 320, times: 12)
  lines["logs"] = Line { name: "Firewood", category: :bills, unit: :kg, amount: 400 }
  lines["beef"] = line("Beef dinners", :beef_meal, 4, times: 80)
  lines["dinners"] = line("Other dinners", :chicken_meal, 4, times: 285)
  lines["lunches"] = line("Breakfasts and lunches", :vegetarian_meal, 8, times: 365)
  lines["clothes"] = line("Clothes and shoes", :new_clothes, 60)
  lines["phone"] = line("Mia's phone", :new_phone, 1, people: ["Mia"])
  lines
}

fn sample_coupons(home: Household) -> Map<CouponId, Coupon> {
  var coupons = Map<CouponId, Coupon>()
  coupons["remote"] = Coupon {
    name: "Work from home twice a week",
    lines: ["commute"],
    percent: 40,
    is_clipped: true,
    price: 0,
  }

  prices: List<(Idea, Price)> = [
    (:electric_car, 25_000), (:attic, 1500), (:heat_pump, 10_000), (:beans, 0), (:train, 400),
  ]
  for (idea, price) in prices {
    is_clipped = idea is :electric_car | :attic
    coupons[idea.id()] = Coupon { ..idea.coupon(home), is_clipped, price }
  }

  coupons
}

fn line(
  name: Str,
  sample: Sample,
  amount: Amount,
  times: Times = 1,
  seats: Seats = 1,
  people: List<PersonId> = [],
) -> Line {
  Line {
    name,
    category: sample.category,
    unit: sample.unit,
    factor: sample.id(),
    amount,
    times_a_year: times,
    seats,
    people,
  }
}
