// Looks up a household's factors and coupons, to give changes.stet the plain numbers that it needs.
import ./changes { Activity, Replacement, Step }
import ./household { Coupon, CouponId, Factor, FactorId, Household, Line, LineId }
import ./pricing { Rate }

// It's none if the line has no factor.
pub fn activity(home: Household, id: LineId, line: Line) -> Activity? {
  rate = rate_of(try line.factor, try home.factor_of(line))
  Activity { rate, quantity: 10 * line.in_a_year().units, steps: steps_for(home, id, line) }
}

// Whether there are factors for both sides of what a coupon does to a line.
pub fn can_work_out(home: Household, coupon: Coupon, line: Line) -> Bool {
  home.factor_of(line) is not none
    and (coupon.swap is none or replacement(home, coupon, line) is not none)
}

fn steps_for(home: Household, id: LineId, line: Line) -> List<Step> {
  var steps = home.coupons.filter_map((coupon_id, coupon) => {
    if coupon.lines.has(id) { step(home, coupon_id, coupon, line) } else { none }
  })

  steps.sort_by(turn)
  steps
}

fn step(home: Household, coupon_id: CouponId, coupon: Coupon, line: Line) -> Step? {
  // A swap to something unknown is left out, and never priced as a swap to nothing at all.
  claim if result is some(found) { (found.instead is none) == (coupon.swap is none) }

  if not can_work_out(home, coupon, line) { return none }
  Step { coupon_id, percent: coupon.percent, instead: replacement(home, coupon, line) }
}

// Using less comes first, and then swaps from the smallest share to the largest. So the bus takes
// its third of the driving, and the new car does the rest. Of two equal swaps, the cleaner is
// first.
fn turn(it: Step) -> (Bool, Int, Int) {
  instead = it.instead else return (false, it.percent, 0)
  (true, it.percent, instead.hundredths * (instead.rate.low + instead.rate.high))
}

fn replacement(home: Household, coupon: Coupon, line: Line) -> Replacement? {
  swap = try coupon.swap
  if swap.from != line.unit { return none }
  Replacement {
    rate: rate_of(swap.to, try home.factors.get(swap.to)),
    hundredths: swap.ratio.units,
  }
}

fn rate_of(factor_id: FactorId, factor: Factor) -> Rate {
  Rate { factor_id, low: factor.low.units, high: factor.high.units }
}
