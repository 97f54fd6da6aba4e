// Works out what a set of coupons does when they're all made together.
//
// Each coupon takes its share of what the ones before it have left of an activity, so a kilometre
// or a meal goes to one coupon at most. Savings are never added to each other. Each one is the
// difference between two whole years.
//
// A percentage needs two more decimal places each time that it's taken, so amounts are whole
// numbers of any size, in units so small that no share has a remainder. Only a finished figure is
// rounded.
import big { Integer }
import ./household { CouponId, Percent, Ticks, ticks_per_unit }
import ./range { Range, divided, nothing, parts_per_kg }
import ./truth {
  credited, fractions, in_its_place, is_credit, is_saving, is_total, most_steps, per_unit,
  true_saving, true_weight, true_year, twice_saved,
}
import ./weighing { Portion, Rate, Truth, none_is_negative, weigh, weight_range }

part proofs/changes
part proofs/exactness

// The parts that a tick weighs at a hundredth of a gram for each unit. That's the step to count in,
// since a quantity is in ticks, a ratio in hundredths and a rate in grams.
const tick_weight = parts_per_kg / (ticks_per_unit * 100 * 1000)

// What a swap uses instead: `hundredths` of a unit for each unit that's given up.
pub data Replacement { rate: Rate, hundredths: Int } where hundredths >= 0

// What one coupon does to one activity. With nothing `instead`, its share simply isn't used.
pub data Step { coupon_id: CouponId, percent: Percent, instead: Replacement? = none }

// A year of one line, with every coupon that could change it, in the order that they'd be applied.
pub data Activity { rate: Rate, quantity: Ticks, steps: List<Step> = [] }

pub spec fn Activity.lowest(self) -> Int { @quantity * 100 * tick_weight * @rate.low }
pub spec fn Activity.highest(self) -> Int { @quantity * 100 * tick_weight * @rate.high }

// The year's total, once the coupons whose ids are in `made` have been made.
pub fn footprint(activities: [Activity], made: [CouponId]) -> Range {
  claim is_total(result, activities, made)

  // However many coupons pile up, they can't save more than there was.
  claim 0 <= result.low <= result.middle <= result.high
  claim if made.is_empty() {
    result.low == activities.sum(it => it.lowest())
      and result.high == activities.sum(it => it.highest())
      and 2 * result.middle == result.low + result.high
  }

  if not activities.any(it => it.is_touched_by(made)) {
    total = as_entered(activities)
    proof entered_is_total(total, activities, made)
    return total
  }

  proof year_is_exact(activities, made)
  scale = scale_for(activities)
  weight_range(year_with(activities, made, scale)).rounded(scale, :up)
}

// With no share to take there are no fractions, so this is the quick way.
fn as_entered(activities: [Activity]) -> Range {
  claim result.low == activities.sum(it => it.lowest())
  claim result.high == activities.sum(it => it.highest())
  claim 2 * result.middle == result.low + result.high
  claim 0 <= result.low <= result.high

  var total = nothing
  for activity in activities {
    half = i128(activity.quantity) * (50 * tick_weight)
    (low, high) = (half * activity.rate.low, half * activity.rate.high)
    total = total.plus(Range { low: 2 * low, middle: low + high, high: 2 * high })
  }

  total
}

fn Activity.is_touched_by(self, ids: [CouponId]) -> Bool {
  @steps.any(step => ids.has(step.coupon_id))
}

// What's saved by going from one set of coupons to another. It's negative if emissions go up.
pub fn saving(activities: [Activity], from: [CouponId], to: [CouponId]) -> Range {
  claim is_saving(result, activities, from, to)

  scale = scale_for(activities)
  changed = from.filter(id => not to.has(id)) + to.filter(id => not from.has(id))

  // The other activities are the same in both years.
  touched = activities.filter(it => it.is_touched_by(changed))
  portions = difference(year_with(touched, from, scale), year_with(touched, to, scale))
  prove every truth: Truth {
    weigh(portions, truth) == true_saving(activities, from, to, truth)
  } by {
    year_is_exact(activities, from)
    year_is_exact(activities, to)
    untouched_cancel_out(activities, scale.value(), from, to, changed, truth)
  }

  weight_range(portions).rounded(scale, :down)
}

// A total's middle is rounded up and a saving's down, so the receipt's sum is still exact.
pub proof fn middles_add_up(
  now: Range,
  saved: Range,
  planned: Range,
  activities: [Activity],
  made: [CouponId],
) {
  require is_total(now, activities, []) and is_total(planned, activities, made)
  require is_saving(saved, activities, [], made)
  claim planned.middle == now.middle - saved.middle

  scale = fractions(activities)
  whole = activities.sum(it => it.quantity * 50 * tick_weight * (it.rate.low + it.rate.high))
  middle_is_whole(activities)
  roundings_cancel(whole, twice_saved(activities, [], made), 2 * scale)
}

// What one coupon saves once all the others in `made` have been made.
pub fn added_by(activities: [Activity], made: [CouponId], coupon_id: CouponId) -> Range {
  claim is_credit(result, activities, made, coupon_id)

  if made.has(coupon_id) {
    saving(activities, without(made, coupon_id), made)
  } else {
    saving(activities, made, made + [coupon_id])
  }
}

pub proof fn idle_coupon_adds_nothing(activities: [Activity], made: [CouponId], id: CouponId) {
  require every it in activities {
    every step in it.steps { step.coupon_id != id }
  }

  claim credited(activities, made, id) == 0

  others = made.filter(other => other != id)
  year_is_exact(activities, others)
  year_is_exact(activities, made)
  prove activities.filter(it => it.is_touched_by([id])).is_empty()
  untouched_cancel_out(activities, fractions(activities), others, made, [id], :all_low)
  untouched_cancel_out(activities, fractions(activities), others, made, [id], :all_high)
}

// No saving is claimed twice. This leaves out a swap to something dirtier, since the coupons beside
// it also take away some of its cost, and that was never on the receipt.
pub proof fn credits_fit_the_saving(together: Range, activities: [Activity], made: [CouponId]) {
  require are_distinct(made) and is_saving(together, activities, [], made)
  claim if activities.all(it => none_is_dirtier(it.rate, it.steps, made)) {
    made.sum(id => credited(activities, made, id)) <= together.middle
  }

  credits_are_what_is_lost(activities, made, made)
  claims_fit_their_shares(activities, made, made)
  middle_is_by_shares(activities, [], made)
}

pub spec fn are_distinct(ids: [CouponId]) -> Bool {
  every later in 0..ids.size {
    every earlier in 0..later { ids[earlier] != ids[later] }
  }
}

pub spec fn none_is_dirtier(rate: Rate, steps: [Step], made: [CouponId]) -> Bool {
  every step in steps { not made.has(step.coupon_id) or step.gain(rate) >= 0 }
}

// Twice the middle of what a step saves on each tick that it takes.
pub spec fn Step.gain(self, rate: Rate) -> Int {
  given_up = 100 * (rate.low + rate.high)
  instead = @instead else return given_up
  given_up - instead.hundredths * (instead.rate.low + instead.rate.high)
}

fn scale_for(activities: [Activity]) -> Integer {
  claim result.value() == fractions(activities)

  var depth = 0
  for activity in activities { depth = max(depth, activity.steps.size) }

  var scale = Integer.from_int(1)
  for _ in 0..depth { scale = scale.mul_int(100) }
  scale
}

fn year_with(activities: [Activity], made: [CouponId], scale: Integer) -> List<Portion> {
  proved require scale.value() > 0
  claim none_is_negative(result)
  claim every truth: Truth {
    weigh(result, truth) == all_applied(activities, scale.value(), made, truth)
  }

  var portions = List<Portion>()
  for activity in activities {
    whole = scale.mul_int(tick_weight).mul_int(activity.quantity)
    portions += apply(activity.rate, whole, activity.steps, made)
  }

  portions
}

// What `left` of an activity has turned into after these steps.
fn apply(rate: Rate, left: Integer, steps: [Step], made: [CouponId]) -> List<Portion> {
  proved require left.value() >= 0
  claim none_is_negative(result)
  claim every truth: Truth {
    weigh(result, truth) == applied(rate, left.value(), steps, made, truth)
  }

  step = steps.first() else return [Portion { rate, amount: left.mul_int(100) }]
  if not made.has(step.coupon_id) { return apply(rate, left, steps[1..], made) }

  share = percent_of(left, step.percent)
  rest = apply(rate, left.sub(share), steps[1..], made)
  instead = step.instead else return rest
  rest + [Portion { rate: instead.rate, amount: share.mul_int(instead.hundredths) }]
}

fn percent_of(amount: Integer, percent: Percent) -> Integer {
  proved require amount.value() >= 0
  claim result.value() == amount.value() * percent / 100
  claim 0 <= result.value() <= amount.value()

  division =
    amount.mul_int(percent).div_rem_floor(Integer.from_int(100)) else panic("100 isn't zero")
  division.quotient
}

fn difference(before: [Portion], after: [Portion]) -> List<Portion> {
  claim every truth: Truth {
    weigh(result, truth) == weigh(before, truth) - weigh(after, truth)
  }

  before + after.map(portion => Portion { ..portion, amount: portion.amount.neg() })
}

fn without(ids: [CouponId], id: CouponId) -> List<CouponId> { ids.filter(other => other != id) }
