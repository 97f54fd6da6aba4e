// Looks up a household's factors and coupons, to give changes.stet the plain numbers that it needs.
import ./changes { Activity, Replacement, Step }
import ./household { Coupon, CouponId, Factor, FactorId, Household, Line, LineId, ticks_per_unit }
import ./weighing { Rate }

// It's none if the line has no factor.
pub fn activity(home: Household, id: LineId, line: Line) -> Activity? {
  claim (result is none) == (home.factor_of(line) is none)
  claim if result is some(found) { is_year_of(found, home, id, line) }

  // Miles are never counted as that many km, and a factor per mile takes them as they are.
  claim if result is some(found) and line.unit == :mile and home.factor_of(line) is some(factor) {
    as_typed = line.amount.units * line.times_a_year * line.seats * ticks_per_unit
    if factor.unit == :mile {
      100 * found.quantity == as_typed
    } else {
      100 * found.quantity > as_typed
    }
  }

  rate = rate_of(try line.factor, try home.factor_of(line))
  quantity = line.ticks_each_time() * line.times_a_year * line.seats
  Activity { rate, quantity, steps: steps_for(home, id, line) }
}

// One distance has the same factor, yearly amount and coupons, in miles or in km.
pub proof fn miles_count_as_km(home: Household, id: LineId, metric: Line, miles: Line) {
  require metric.unit is :km | :seat_km
  require miles == Line { ..metric, unit: :mile, converted_to: metric.unit, amount: miles.amount }
  require miles.amount.units * 1_609_344 == metric.amount.units * 1_000_000

  spec a = activity(home, id, metric)
  spec b = activity(home, id, miles)
  claim a?.rate == b?.rate and a?.quantity == b?.quantity
  claim every coupon: Coupon {
    can_work_out(home, coupon, metric) == can_work_out(home, coupon, miles)
  }
}

// An activity for each line that has a factor.
pub fn known_year(home: Household) -> List<Activity> {
  claim every it in result {
    every id: CouponId { it.steps.count(found => found.coupon_id == id) <= 1 }
  }

  home.lines.entry_list().filter_map(it => activity(home, it.key, it.value))
}

// An activity has its line's amount and factor, and a step for each of its coupons, in turn.
pub spec fn is_year_of(it: Activity, home: Household, id: LineId, line: Line) -> Bool {
  opaque

  line.factor == it.rate.factor_id
    and is_listed(it.rate, home)
    and it.quantity * (100_000_000 / ticks_per_unit) == line.exact_year()
    and are_steps_of(it.steps, home, id, line)
    and every at in 1..it.steps.size { may_precede(it.steps[at - 1], it.steps[at]) }
}

pub proof fn step_is_known(it: Activity, home: Household, id: LineId, line: Line, found: Step) {
  require is_year_of(it, home, id, line) and it.steps.has(found)
  claim home.coupons.get(found.coupon_id) is some(coupon)
    and coupon.lines.has(id)
    and can_work_out(home, coupon, line)
}

spec fn is_listed(rate: Rate, home: Household) -> Bool {
  factor = home.factors.get(rate.factor_id) else return false
  rate.low == factor.low.units and rate.high == factor.high.units
}

spec fn are_steps_of(steps: [Step], home: Household, id: LineId, line: Line) -> Bool {
  steps.all(it => follows_its_coupon(it, home)) and every coupon_id, coupon in home.coupons {
    applies = coupon.lines.has(id) and can_work_out(home, coupon, line)
    steps.count(it => it.coupon_id == coupon_id) == (if applies { 1 } else { 0 })
  }
}

spec fn follows_its_coupon(it: Step, home: Household) -> Bool {
  coupon = home.coupons.get(it.coupon_id) else return false
  if it.percent != coupon.percent { return false }
  swap = coupon.swap else return it.instead is none
  instead = it.instead else return false
  instead.rate.factor_id == swap.to
    and is_listed(instead.rate, home)
    and instead.hundredths == swap.ratio.units
}

spec fn may_precede(first: Step, second: Step) -> Bool {
  a = first.instead else return true
  b = second.instead else return false
  if first.percent != second.percent { return first.percent < second.percent }
  a.hundredths * (a.rate.low + a.rate.high) <= b.hundredths * (b.rate.low + b.rate.high)
}

// Whether there are factors for both sides of what a coupon does to a line.
pub fn can_work_out(home: Household, coupon: Coupon, line: Line) -> Bool {
  claim result
    == (home.factor_of(line) is not none
      and if coupon.swap is some(swap) {
        swap.from == line.counted_unit() and home.factors.has(swap.to)
      })

  home.factor_of(line) is not none
    and (coupon.swap is none or replacement(home, coupon, line) is not none)
}

// The coupons in `made` that do something to this line that can't be worked out. Its figure with
// coupons leaves those out.
pub fn unknown_changes(
  home: Household,
  made: [CouponId],
  id: LineId,
  line: Line,
) -> List<CouponId> {
  claim are_unknown_changes(result, home, made, id, line)
  claim result.is_empty() == made.all(key => not is_unknown_on(home, key, id, line))

  made.filter(key => {
    home.coupons.get(key) is some(it) and it.lines.has(id) and not can_work_out(home, it, line)
  })
}

pub spec fn are_unknown_changes(
  found: [CouponId],
  home: Household,
  made: [CouponId],
  id: LineId,
  line: Line,
) -> Bool {
  every key: CouponId {
    found.has(key) == (made.has(key) and is_unknown_on(home, key, id, line))
  }
}

pub spec fn is_unknown_on(home: Household, key: CouponId, id: LineId, line: Line) -> Bool {
  coupon = home.coupons.get(key) else return false
  coupon.lines.has(id) and not can_work_out(home, coupon, line)
}

fn steps_for(home: Household, id: LineId, line: Line) -> List<Step> {
  claim are_steps_of(result, home, id, line)
  claim every at in 1..result.size { may_precede(result[at - 1], result[at]) }

  var steps = List<Step>()
  for coupon_id, coupon in home.coupons {
    invariant every other, it in home.coupons {
      applies = not _rest.has(other) and it.lines.has(id) and can_work_out(home, it, line)
      steps.count(found => found.coupon_id == other) == (if applies { 1 } else { 0 })
    }

    if coupon.lines.has(id) and step(home, coupon_id, coupon, line) is some(found) {
      steps.push(found)
    }
  }

  steps.sort_by(turn)
  steps
}

fn step(home: Household, coupon_id: CouponId, coupon: Coupon, line: Line) -> Step? {
  // A swap to something unknown is left out, and never weighed as a swap to nothing at all.
  claim if result is some(found) { (found.instead is none) == (coupon.swap is none) }
  claim (result is not none) == can_work_out(home, coupon, line)

  if not can_work_out(home, coupon, line) { return none }
  Step { coupon_id, percent: coupon.percent, instead: replacement(home, coupon, line) }
}

// Using less comes first, and then swaps from the smallest share to the largest. So the bus takes
// its third of the driving, and the new car does the rest. Of two equal swaps, the cleaner is
// first.
fn turn(it: Step) -> (Bool, Int, Int) {
  instead = it.instead else return (false, it.percent, 0)
  (true, it.percent, instead.hundredths * (instead.rate.low + instead.rate.high))
}

fn replacement(home: Household, coupon: Coupon, line: Line) -> Replacement? {
  swap = try coupon.swap
  if swap.from != line.counted_unit() { return none }
  Replacement {
    rate: rate_of(swap.to, try home.factors.get(swap.to)),
    hundredths: swap.ratio.units,
  }
}

fn rate_of(factor_id: FactorId, factor: Factor) -> Rate {
  Rate { factor_id, low: factor.low.units, high: factor.high.units }
}
