// Why the search's running figures are the true ones.
part of search

// What a plan saves on a line, times 100 to the power of `depth`.
spec fn saved_on(cuts: [Cut], plan: [CouponId], depth: Int) -> Int {
  claim if plan.is_empty() { result == 0 }

  cut = cuts.first() else return 0
  if not plan.has(cut.id) { return saved_on(cuts[1..], plan, depth) }
  cut.percent * cut.whole.value() * Int(100).power(depth - 1)
    + (100 - cut.percent) * saved_on(cuts[1..], plan, depth - 1)
}

spec fn saved_by(lines: [List<Cut>], plan: [CouponId], depth: Int) -> Int {
  opaque

  lines.sum(cuts => saved_on(cuts, plan, depth))
}

spec fn has_each_once(cuts: [Cut]) -> Bool {
  every id: CouponId { cuts.count(it => it.id == id) <= 1 }
}

proof fn no_more_cuts_than_coupons(cuts: [Cut], ids: [CouponId]) {
  require has_each_once(cuts)
  claim cuts.count(it => ids.has(it.id)) <= ids.size

  first = ids.first() else return
  no_more_cuts_than_coupons(cuts, ids[1..])
  prove cuts.count(it => ids.has(it.id))
    <= cuts.count(it => it.id == first) + cuts.count(it => ids[1..].has(it.id))
}

spec fn share(cuts: [Cut], id: CouponId) -> Int {
  cut = cuts.first() else return 0
  if cut.id == id { cut.whole.value() * cut.percent } else { share(cuts[1..], id) }
}

spec fn begins_with(left: [Cut], cut: Cut, whole: Int) -> Bool {
  left.size > 0
    and left[0].id == cut.id
    and left[0].percent == cut.percent
    and left[0].whole.value() == whole
}

spec fn is_shrunk(left: [Cut], cuts: [Cut], percent_left: Int, others: [CouponId]) -> Bool {
  decreases cuts.size

  cut = cuts.first() else return left.is_empty()
  if not others.has(cut.id) { return is_shrunk(left, cuts[1..], percent_left, others) }
  begins_with(left, cut, cut.whole.value() * percent_left)
    and is_shrunk(left[1..], cuts[1..], percent_left, others)
}

spec fn is_after(left: [Cut], cuts: [Cut], id: CouponId, added: Int, others: [CouponId]) -> Bool {
  decreases cuts.size

  cut = cuts.first() else return left.is_empty()
  if cut.id == id { return is_shrunk(left, cuts[1..], 100 - cut.percent, others) }
  if not others.has(cut.id) { return is_after(left, cuts[1..], id, added, others) }
  begins_with(left, cut, cut.whole.value() * 100 - added)
    and is_after(left[1..], cuts[1..], id, added, others)
}

// `plan` has the coupon `id` and the `rest`, which are among the `others`.
spec fn splits_into(plan: [CouponId], id: CouponId, rest: [CouponId], others: [CouponId]) -> Bool {
  not others.has(id)
    and rest.all(it => others.has(it))
    and every it: CouponId { plan.has(it) == (it == id or rest.has(it)) }
}

proof fn shrinking_scales_the_saving(
  left: [Cut],
  cuts: [Cut],
  percent_left: Int,
  id: CouponId,
  others: [CouponId],
  plan: [CouponId],
  rest: [CouponId],
  depth: Int,
) {
  require is_shrunk(left, cuts, percent_left, others) and splits_into(plan, id, rest, others)
  require cuts.count(it => it.id == id) == 0
  claim saved_on(left, rest, depth) == percent_left * saved_on(cuts, plan, depth)
  decreases cuts.size

  cut = cuts.first() else return
  later = if others.has(cut.id) { left[1..] } else { left }
  deeper = if rest.has(cut.id) { depth - 1 } else { depth }
  shrinking_scales_the_saving(later, cuts[1..], percent_left, id, others, plan, rest, deeper)
}

proof fn taking_splits_a_line(
  left: [Cut],
  cuts: [Cut],
  id: CouponId,
  others: [CouponId],
  plan: [CouponId],
  rest: [CouponId],
  depth: Int,
) {
  require is_after(left, cuts, id, share(cuts, id), others) and splits_into(plan, id, rest, others)
  require cuts.count(it => it.id == id) <= 1 and cuts.count(it => others.has(it.id)) < depth
  claim saved_on(cuts, plan, depth)
    == share(cuts, id) * Int(100).power(depth - 1) + saved_on(left, rest, depth - 1)
  decreases cuts.size

  cut = cuts.first() else return
  if cut.id == id {
    shrinking_scales_the_saving(
      left,
      cuts[1..],
      100 - cut.percent,
      id,
      others,
      plan,
      rest,
      depth - 1,
    )
  } else if rest.has(cut.id) {
    taking_splits_a_line(left[1..], cuts[1..], id, others, plan, rest, depth - 1)
    prove Int(100).power(depth - 1) == 100 * Int(100).power(depth - 2)
  } else {
    later = if others.has(cut.id) { left[1..] } else { left }
    taking_splits_a_line(later, cuts[1..], id, others, plan, rest, depth)
  }
}

// A plan that has the coupon `id` saves what that has `added`, and what the rest save of what's
// left.
spec fn is_left_by(
  id: CouponId,
  others: [CouponId],
  lines: [List<Cut>],
  added: Int,
  left: [List<Cut>],
  depth: Int,
) -> Bool {
  opaque

  every plan: List<CouponId> {
    every rest: List<CouponId> {
      if splits_into(plan, id, rest, others) {
        saved_by(lines, plan, depth) == added + saved_by(left, rest, depth - 1)
      }
    }
  }
}

proof fn taking_splits_the_saving(
  lines: [List<Cut>],
  left: [List<Cut>],
  id: CouponId,
  others: [CouponId],
  depth: Int,
) {
  require others.size < depth and lines.all(cuts => has_each_once(cuts)) and left.size == lines.size
  require every at, cuts in lines { is_after(left[at], cuts, id, share(cuts, id), others) }

  spec added = lines.sum(it => share(it, id)) * Int(100).power(depth - 1)
  claim is_left_by(id, others, lines, added, left, depth)

  cuts = lines.last() else return
  at = lines.size - 1
  taking_splits_the_saving(lines[..at], left[..at], id, others, depth)
  no_more_cuts_than_coupons(cuts, others)
  prove every plan: List<CouponId> {
    every rest: List<CouponId> {
      if splits_into(plan, id, rest, others) {
        saved_by(lines, plan, depth) == added + saved_by(left, rest, depth - 1)
      }
    }
  } by {
    taking_splits_a_line(left[at], cuts, id, others, plan, rest, depth)
  }
}

spec fn are_cuts_of(cuts: [Cut], rate: Rate, quantity: Int, steps: [Step]) -> Bool {
  cuts.size == steps.size and every at, step in steps {
    cuts[at].id == step.coupon_id
      and cuts[at].percent == step.percent
      and cuts[at].whole.value() == step.gain(rate) * quantity
  }
}

// Twice the middle of what a plan saves on one unit, on the scale of `per_unit`.
spec fn unit_saving(rate: Rate, steps: [Step], plan: [CouponId]) -> Int {
  step = steps.first() else return 0
  percent = if plan.has(step.coupon_id) { step.percent } else { 0 }
  percent * step.gain(rate) * Int(100).power(steps.size - 1)
    + (100 - percent) * unit_saving(rate, steps[1..], plan)
}

proof fn unit_saving_is_true(rate: Rate, steps: [Step], plan: [CouponId]) {
  claim per_unit(rate, steps, plan, :all_low) + per_unit(rate, steps, plan, :all_high)
    == 100 * (rate.low + rate.high) * Int(100).power(steps.size) - unit_saving(rate, steps, plan)
  claim if plan.is_empty() { unit_saving(rate, steps, plan) == 0 }

  if steps.size > 0 {
    unit_saving_is_true(rate, steps[1..], plan)
    prove Int(100).power(steps.size) == 100 * Int(100).power(steps.size - 1)
  }
}

proof fn cuts_follow_steps(
  cuts: [Cut],
  rate: Rate,
  quantity: Int,
  steps: [Step],
  plan: [CouponId],
  depth: Int,
) {
  require are_cuts_of(cuts, rate, quantity, steps) and cuts.count(it => plan.has(it.id)) <= depth
  claim saved_on(cuts, plan, depth) * Int(100).power(steps.size)
    == quantity * unit_saving(rate, steps, plan) * Int(100).power(depth)

  step = steps.first() else return
  prove Int(100).power(steps.size) == 100 * Int(100).power(steps.size - 1)
  if plan.has(step.coupon_id) {
    cuts_follow_steps(cuts[1..], rate, quantity, steps[1..], plan, depth - 1)
  } else {
    cuts_follow_steps(cuts[1..], rate, quantity, steps[1..], plan, depth)
  }
}

spec fn line_saving(it: Activity, steps: Int, plan: [CouponId]) -> Int {
  true_weight(it, steps, [], :all_low)
    + true_weight(it, steps, [], :all_high)
    - true_weight(it, steps, plan, :all_low)
    - true_weight(it, steps, plan, :all_high)
}

proof fn line_is_true(cuts: [Cut], it: Activity, steps: Int, plan: [CouponId], depth: Int) {
  require are_cuts_of(cuts, it.rate, it.quantity, it.steps) and it.steps.size <= steps
  require cuts.count(cut => plan.has(cut.id)) <= depth
  claim line_saving(it, steps, plan) * Int(100).power(depth)
    == saved_on(cuts, plan, depth) * parts_per_tick * Int(100).power(steps)

  unit_saving_is_true(it.rate, it.steps, [])
  unit_saving_is_true(it.rate, it.steps, plan)
  cuts_follow_steps(cuts, it.rate, it.quantity, it.steps, plan, depth)
  power_of_sum(100, steps - it.steps.size, it.steps.size)
}

spec fn are_lines_of(lines: [List<Cut>], year: [Activity]) -> Bool {
  lines.size == year.size and every at, it in year {
    are_cuts_of(lines[at], it.rate, it.quantity, it.steps) and has_each_once(lines[at])
  }
}

proof fn year_is_true(
  year: [Activity],
  lines: [List<Cut>],
  steps: Int,
  candidates: [CouponId],
  plan: [CouponId],
) {
  require are_lines_of(lines, year) and year.all(it => it.steps.size <= steps)
  require plan.all(id => candidates.has(id))
  claim year.sum(it => line_saving(it, steps, plan)) * Int(100).power(candidates.size)
    == saved_by(lines, plan, candidates.size) * parts_per_tick * Int(100).power(steps)

  it = year.last() else return
  (at, depth) = (year.size - 1, candidates.size)
  year_is_true(year[..at], lines[..at], steps, candidates, plan)
  no_more_cuts_than_coupons(lines[at], candidates)
  line_is_true(lines[at], it, steps, plan, depth)
  prove saved_by(lines, plan, depth)
    == saved_by(lines[..at], plan, depth) + saved_on(lines[at], plan, depth)
}

// The search's figures are the true ones on another scale, so they put two plans in the same order.
proof fn cuts_rank_truly(
  year: [Activity],
  lines: [List<Cut>],
  candidates: [CouponId],
  a: [CouponId],
  b: [CouponId],
) {
  require are_lines_of(lines, year)
    and a.all(id => candidates.has(id))
    and b.all(id => candidates.has(id))

  spec lead = saved_by(lines, a, candidates.size) - saved_by(lines, b, candidates.size)
  spec true_lead = twice_saved(year, [], a) - twice_saved(year, [], b)
  claim (lead > 0) == (true_lead > 0) and (lead == 0) == (true_lead == 0)

  year_is_true(year, lines, most_steps(year), candidates, a)
  year_is_true(year, lines, most_steps(year), candidates, b)
  prove twice_saved(year, [], a) == year.sum(it => line_saving(it, most_steps(year), a))
  prove twice_saved(year, [], b) == year.sum(it => line_saving(it, most_steps(year), b))
  prove true_lead * Int(100).power(candidates.size) == lead * parts_per_tick * fractions(year)
  prove Int(100).power(candidates.size) > 0
}
