// Why the sets' savings add up: no activity is changed both by a set and by a coupon outside it.
part of sets

proof fn rest_is_closed(
  whole: [CouponId],
  taken: [CouponId],
  rest: [CouponId],
  home: Household,
  made: [CouponId],
) {
  require is_closed(whole, home, made)
    and is_closed(taken, home, made)
    and whole.all(id => made.has(id))
  require every id: CouponId { rest.has(id) == (whole.has(id) and not taken.has(id)) }
  claim is_closed(rest, home, made)
}

proof fn closed_among_fewer(home: Household, made: [CouponId], fewer: [CouponId]) {
  require fewer.all(id => made.has(id))
  claim every group: List<CouponId> {
    if is_closed(group, home, made) { is_closed(group, home, fewer) }
  }
}

proof fn same_steps_cost_the_same(
  rate: Rate,
  steps: [Step],
  from: [CouponId],
  to: [CouponId],
  truth: Truth,
) {
  require every step in steps { from.has(step.coupon_id) == to.has(step.coupon_id) }
  claim per_unit(rate, steps, from, truth) == per_unit(rate, steps, to, truth)

  if steps.size > 0 { same_steps_cost_the_same(rate, steps[1..], from, to, truth) }
}

proof fn savings_add(
  ids: [CouponId],
  others: [CouponId],
  both: [CouponId],
  home: Household,
  year: [Activity],
  made: [CouponId],
  truth: Truth,
) {
  require year.all(it => steps_share_a_line(home, it))
  require is_closed(ids, home, made) and are_apart(ids, others)
  require every id in made { both.has(id) == (ids.has(id) or others.has(id)) }
  claim saved_by(both, year, made, truth)
    == saved_by(ids, year, made, truth) + saved_by(others, year, made, truth)

  without_ids = made.filter(id => not ids.has(id))
  without_others = made.filter(id => not others.has(id))
  without_both = made.filter(id => not both.has(id))
  depth = most_steps(year)
  prove every it in year {
    true_weight(it, depth, without_both, truth) + true_weight(it, depth, made, truth)
      == true_weight(it, depth, without_ids, truth) + true_weight(it, depth, without_others, truth)
  } by {
    if it.steps.any(step => ids.has(step.coupon_id)) {
      same_steps_cost_the_same(it.rate, it.steps, without_both, without_ids, truth)
      same_steps_cost_the_same(it.rate, it.steps, without_others, made, truth)
    } else {
      same_steps_cost_the_same(it.rate, it.steps, without_both, without_others, truth)
      same_steps_cost_the_same(it.rate, it.steps, without_ids, made, truth)
    }
  }
}

proof fn lone_savings_add(
  lone: [CouponId],
  home: Household,
  year: [Activity],
  made: [CouponId],
  truth: Truth,
) {
  require year.all(it => steps_share_a_line(home, it))
  require are_distinct(lone) and lone.all(id => is_closed([id], home, made))
  claim lone.sum(id => saved_by([id], year, made, truth)) == saved_by(lone, year, made, truth)

  if lone.last() is some(last) {
    earlier = lone[..lone.size - 1]
    lone_savings_add(earlier, home, year, made, truth)
    savings_add([last], earlier, lone, home, year, made, truth)
  }
}

proof fn set_savings_add(
  sets: [List<CouponId>],
  rest: [CouponId],
  whole: [CouponId],
  home: Household,
  year: [Activity],
  made: [CouponId],
  truth: Truth,
) {
  require year.all(it => steps_share_a_line(home, it))
  require are_all_apart(sets)
    and sets.all(ids => is_closed(ids, home, made) and are_apart(ids, rest))
  require every id in made {
    whole.has(id) == (rest.has(id) or sets.any(ids => ids.has(id)))
  }

  claim sets.sum(ids => saved_by(ids, year, made, truth)) + saved_by(rest, year, made, truth)
    == saved_by(whole, year, made, truth)

  if sets.last() is some(last) {
    others = whole.filter(id => not last.has(id))
    set_savings_add(sets[..sets.size - 1], rest, others, home, year, made, truth)
    savings_add(last, others, whole, home, year, made, truth)
  } else {
    prove made.filter(id => not rest.has(id)) == made.filter(id => not whole.has(id))
  }
}
