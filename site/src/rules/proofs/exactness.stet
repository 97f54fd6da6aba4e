// Why the code's shares are the true ones: it starts with a factor of 100 for each step, so none of
// its divisions leaves a remainder.
part of changes

// What `apply` comes to, dividing as it does.
spec fn applied(rate: Rate, left: Int, steps: [Step], made: [CouponId], truth: Truth) -> Int {
  step = steps.first() else return left * 100 * truth.grams(rate)
  if not made.has(step.coupon_id) { return applied(rate, left, steps[1..], made, truth) }

  share = left * step.percent / 100
  applied(rate, left - share, steps[1..], made, truth) + share * in_its_place(step, truth)
}

spec fn Activity.whole(self, scale: Int) -> Int { scale * tick_weight * @quantity }

spec fn all_applied(activities: [Activity], scale: Int, made: [CouponId], truth: Truth) -> Int {
  activities.sum(it => applied(it.rate, it.whole(scale), it.steps, made, truth))
}

proof fn no_share_is_cut(
  rate: Rate,
  units: Int,
  left: Int,
  steps: [Step],
  made: [CouponId],
  truth: Truth,
) {
  require left == units * Int(100).power(steps.size)
  claim applied(rate, left, steps, made, truth) == units * per_unit(rate, steps, made, truth)

  step = steps.first() else return
  percent = if made.has(step.coupon_id) { step.percent } else { 0 }
  hundredth = units * Int(100).power(steps.size - 1)

  // What's left is a multiple of 100, so this division is exact.
  prove left * percent / 100 == hundredth * percent
  no_share_is_cut(
    rate,
    units * (100 - percent),
    left - hundredth * percent,
    steps[1..],
    made,
    truth,
  )
}

proof fn activity_is_exact(it: Activity, depth: Int, made: [CouponId], truth: Truth) {
  require it.steps.size <= depth
  claim applied(it.rate, it.whole(Int(100).power(depth)), it.steps, made, truth)
    == true_weight(it, depth, made, truth)

  power_of_sum(100, depth - it.steps.size, it.steps.size)
  units = it.quantity * tick_weight * Int(100).power(depth - it.steps.size)
  no_share_is_cut(it.rate, units, it.whole(Int(100).power(depth)), it.steps, made, truth)
}

proof fn year_is_exact(activities: [Activity], made: [CouponId]) {
  claim every truth: Truth {
    all_applied(activities, fractions(activities), made, truth)
      == true_year(activities, made, truth)
  } by {
    prove every it in activities {
      applied(it.rate, it.whole(fractions(activities)), it.steps, made, truth)
        == true_weight(it, most_steps(activities), made, truth)
    } by {
      activity_is_exact(it, most_steps(activities), made, truth)
    }
  }
}

proof fn same_steps_weigh_the_same(
  rate: Rate,
  left: Int,
  steps: [Step],
  from: [CouponId],
  to: [CouponId],
  truth: Truth,
) {
  require every step in steps { from.has(step.coupon_id) == to.has(step.coupon_id) }
  claim applied(rate, left, steps, from, truth) == applied(rate, left, steps, to, truth)

  step = steps.first() else return
  same_steps_weigh_the_same(rate, left, steps[1..], from, to, truth)
  same_steps_weigh_the_same(rate, left - left * step.percent / 100, steps[1..], from, to, truth)
}

proof fn untouched_cancel_out(
  activities: [Activity],
  scale: Int,
  from: [CouponId],
  to: [CouponId],
  changed: [CouponId],
  truth: Truth,
) {
  require every id: CouponId { changed.has(id) or from.has(id) == to.has(id) }

  spec touched = activities.filter(it => it.is_touched_by(changed))
  claim all_applied(touched, scale, from, truth) - all_applied(touched, scale, to, truth)
    == all_applied(activities, scale, from, truth) - all_applied(activities, scale, to, truth)

  last = activities.last() else return
  untouched_cancel_out(activities[..activities.size - 1], scale, from, to, changed, truth)
  if not last.is_touched_by(changed) {
    same_steps_weigh_the_same(last.rate, last.whole(scale), last.steps, from, to, truth)
  }
}

proof fn no_step_is_taken(rate: Rate, left: Int, steps: [Step], made: [CouponId], truth: Truth) {
  require every step in steps { not made.has(step.coupon_id) }
  claim applied(rate, left, steps, made, truth) == left * 100 * truth.grams(rate)

  if steps.size > 0 { no_step_is_taken(rate, left, steps[1..], made, truth) }
}

proof fn untouched_are_as_entered(
  activities: [Activity],
  scale: Int,
  made: [CouponId],
  truth: Truth,
) {
  require not activities.any(it => it.is_touched_by(made))

  spec entered = activities.sum(it => it.quantity * 100 * tick_weight * truth.grams(it.rate))
  claim all_applied(activities, scale, made, truth) == entered * scale

  last = activities.last() else return
  untouched_are_as_entered(activities[..activities.size - 1], scale, made, truth)
  no_step_is_taken(last.rate, last.whole(scale), last.steps, made, truth)
}

proof fn entered_is_total(range: Range, activities: [Activity], made: [CouponId]) {
  require not activities.any(it => it.is_touched_by(made))
  require range.low == activities.sum(it => it.lowest())
  require range.high == activities.sum(it => it.highest())
  require 2 * range.middle == range.low + range.high
  claim is_total(range, activities, made)

  scale = fractions(activities)
  year_is_exact(activities, made)
  untouched_are_as_entered(activities, scale, made, :all_low)
  untouched_are_as_entered(activities, scale, made, :all_high)
  prove true_year(activities, made, :all_low) == range.low * scale
  prove true_year(activities, made, :all_high) == range.high * scale
  prove every truth: Truth {
    range.low * scale <= true_year(activities, made, truth) <= range.high * scale
  } by {
    untouched_are_as_entered(activities, scale, made, truth)
    prove every it in activities {
      it.lowest() <= it.quantity * 100 * tick_weight * truth.grams(it.rate) <= it.highest()
    }

    prove range.low
      <= activities.sum(it => it.quantity * 100 * tick_weight * truth.grams(it.rate))
      <= range.high
  }
}

proof fn middle_is_whole(activities: [Activity]) {
  spec whole = activities.sum(it => it.quantity * 50 * tick_weight * (it.rate.low + it.rate.high))
  claim true_year(activities, [], :all_low) + true_year(activities, [], :all_high)
    == whole * (2 * fractions(activities))

  year_is_exact(activities, [])
  untouched_are_as_entered(activities, fractions(activities), [], :all_low)
  untouched_are_as_entered(activities, fractions(activities), [], :all_high)
  prove true_year(activities, [], :all_low)
    == activities.sum(it => it.lowest()) * fractions(activities)
  prove true_year(activities, [], :all_high)
    == activities.sum(it => it.highest()) * fractions(activities)
  prove 2 * whole == activities.sum(it => it.lowest()) + activities.sum(it => it.highest())
}

proof fn roundings_cancel(whole: Int, taken: Int, scale: Int) {
  require scale > 0
  claim divided(whole * scale, scale, :up) == whole
  claim divided(whole * scale - taken, scale, :up) == whole - divided(taken, scale, :down)
}
