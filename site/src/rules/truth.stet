// What a year really weighs, taking amounts and percentages as exact. The page's figures are proved
// against these definitions, which never divide until they say how a figure is rounded.
import ./changes { Activity, Step }
import ./household { CouponId }
import ./range { Range, divided, parts_per_kg }
import ./weighing { Rate, Truth }

// An activity's quantity is in ticks. This file has its own count of them, to check the code's.
const ticks_in_a_unit = 1_562_500

// What a tick weighs, at a hundredth of a gram for each unit.
pub const parts_per_tick = parts_per_kg / 1000 / 100 / ticks_in_a_unit

// The grams that one unit comes to after these steps, times 100 and another 100 for each step.
pub spec fn per_unit(rate: Rate, steps: [Step], made: [CouponId], truth: Truth) -> Int {
  step = steps.first() else return 100 * truth.grams(rate)
  percent = if made.has(step.coupon_id) { step.percent } else { 0 }
  (100 - percent) * per_unit(rate, steps[1..], made, truth)
    + percent * Int(100).power(steps.size - 1) * in_its_place(step, truth)
}

// The grams that take the place of one unit, times 100.
pub spec fn in_its_place(step: Step, truth: Truth) -> Int {
  instead = step.instead else return 0
  instead.hundredths * truth.grams(instead.rate)
}

pub spec fn most_steps(activities: [Activity]) -> Int {
  claim result >= 0 and every it in activities { it.steps.size <= result }

  last = activities.last() else return 0
  max(most_steps(activities[..activities.size - 1]), last.steps.size)
}

// A true weight is a whole number of fractions, with this many to a part.
pub spec fn fractions(activities: [Activity]) -> Int {
  claim result > 0

  Int(100).power(most_steps(activities))
}

pub spec fn true_year(activities: [Activity], made: [CouponId], truth: Truth) -> Int {
  activities.sum(it => true_weight(it, most_steps(activities), made, truth))
}

// One activity's parts, times 100 to the power of `depth`.
pub spec fn true_weight(it: Activity, depth: Int, made: [CouponId], truth: Truth) -> Int {
  units = it.quantity * parts_per_tick * Int(100).power(depth - it.steps.size)
  units * per_unit(it.rate, it.steps, made, truth)
}

pub spec fn true_saving(
  activities: [Activity],
  from: [CouponId],
  to: [CouponId],
  truth: Truth,
) -> Int {
  true_year(activities, from, truth) - true_year(activities, to, truth)
}

// A total holds the true figure, and runs from every factor at its low to every factor at its high.
pub spec fn is_total(range: Range, activities: [Activity], made: [CouponId]) -> Bool {
  opaque

  scale = fractions(activities)
  (low, high) = (true_year(activities, made, :all_low), true_year(activities, made, :all_high))
  range.low == divided(low, scale, :down)
    and range.high == divided(high, scale, :up)
    and range.middle == divided(low + high, 2 * scale, :up)
    and every truth: Truth {
      range.low * scale <= true_year(activities, made, truth) <= range.high * scale
    }
}

// A saving holds the true figure, and runs from the worst case to the best. Its middle is the
// saving with each factor at its own middle.
pub spec fn is_saving(
  range: Range,
  activities: [Activity],
  from: [CouponId],
  to: [CouponId],
) -> Bool {
  opaque

  scale = fractions(activities)
  range.middle == divided(twice_saved(activities, from, to), 2 * scale, :down)
    and any worst: Truth {
      range.low == divided(true_saving(activities, from, to, worst), scale, :down)
    }
    and any best: Truth {
      range.high == divided(true_saving(activities, from, to, best), scale, :up)
    }
    and every truth: Truth {
      range.low * scale <= true_saving(activities, from, to, truth) <= range.high * scale
    }
}

// A coupon is credited with the year without it less the year with it, whether or not it's made.
pub spec fn is_credit(
  range: Range,
  activities: [Activity],
  made: [CouponId],
  id: CouponId,
) -> Bool {
  if made.has(id) {
    is_saving(range, activities, made.filter(other => other != id), made)
  } else {
    is_saving(range, activities, made, made + [id])
  }
}

// The single figure for what a coupon that's made adds to the others.
pub spec fn credited(activities: [Activity], made: [CouponId], id: CouponId) -> Int {
  others = made.filter(other => other != id)
  divided(twice_saved(activities, others, made), 2 * fractions(activities), :down)
}

pub spec fn twice_saved(activities: [Activity], from: [CouponId], to: [CouponId]) -> Int {
  true_saving(activities, from, to, :all_low) + true_saving(activities, from, to, :all_high)
}
