// Why the search misses no plan: each one either has the first candidate or lacks it.
part of search

spec fn fits(plan: [CouponId], home: Household, candidates: [CouponId], money: Int) -> Bool {
  is_plan(home, plan, money) and plan.all(id => candidates.has(id))
}

// It's a plan, with its own price and saving.
spec fn is_sound(
  it: Found,
  home: Household,
  lines: [List<Cut>],
  candidates: [CouponId],
  money: Int,
  depth: Int,
) -> Bool {
  fits(it.ids, home, candidates, money)
    and it.price == price_of(home, it.ids)
    and it.saved.value() == saved_by(lines, it.ids, depth)
}

spec fn withstands(
  it: Found,
  plan: [CouponId],
  home: Household,
  lines: [List<Cut>],
  candidates: [CouponId],
  money: Int,
  depth: Int,
) -> Bool {
  lead = it.saved.value() - saved_by(lines, plan, depth)
  not fits(plan, home, candidates, money) or is_no_worse(home, it.ids, plan, lead, candidates)
}

proof fn skipping_is_covered(
  it: Found,
  home: Household,
  lines: [List<Cut>],
  candidates: [CouponId],
  money: Int,
  depth: Int,
) {
  require candidates.size > 0 and are_distinct(candidates)
  require is_sound(it, home, lines, candidates[1..], money, depth)
  require every plan: List<CouponId> {
    withstands(it, plan, home, lines, candidates[1..], money, depth)
  }

  claim is_sound(it, home, lines, candidates, money, depth) and not it.ids.has(candidates[0])
  claim every plan: List<CouponId> {
    plan.has(candidates[0]) or withstands(it, plan, home, lines, candidates, money, depth)
  }
}

proof fn one_comes_off(plan: [CouponId], first: CouponId, home: Household) {
  require are_distinct(plan)

  spec rest = plan.filter(id => id != first)
  claim are_distinct(rest)
  claim plan.size == rest.size + (if plan.has(first) { 1 } else { 0 })
  claim price_of(home, plan)
    == price_of(home, rest) + (if plan.has(first) { price_of(home, [first]) } else { 0 })

  if plan.size > 0 { one_comes_off(plan[..plan.size - 1], first, home) }
}

// Two plans that both have `first` are in the order of what else they have.
proof fn the_rest_settle_a_tie(
  a: [CouponId],
  a_rest: [CouponId],
  b: [CouponId],
  b_rest: [CouponId],
  home: Household,
  first: CouponId,
  order: [CouponId],
) {
  require every id in order {
    a.has(id) == a_rest.has(id)
      and b.has(id) == b_rest.has(id)
      and if home.are_alternatives(first, id) { not a.has(id) and not b.has(id) }
  }

  claim is_earlier(a, b, order)
    == is_earlier(a_rest, b_rest, order.filter(id => not home.are_alternatives(first, id)))

  if order.size > 0 {
    the_rest_settle_a_tie(a, a_rest, b, b_rest, home, first, order[1..])
  }
}

proof fn taking_is_covered(
  taken: Found,
  rest: Found,
  home: Household,
  lines: [List<Cut>],
  left: [List<Cut>],
  candidates: [CouponId],
  others: [CouponId],
  money: Int,
  price: Int,
  depth: Int,
) {
  require candidates.size > 0 and are_distinct(candidates)

  spec first = candidates[0]

  require home.coupons.get(first)?.price == price
  require others == candidates[1..].filter(id => not home.are_alternatives(first, id))
  require taken.ids == [first] + rest.ids and taken.price == price + rest.price
  require is_left_by(first, others, lines, taken.saved.value() - rest.saved.value(), left, depth)
  require is_sound(rest, home, left, others, money - price, depth - 1)
  require every plan: List<CouponId> {
    withstands(rest, plan, home, left, others, money - price, depth - 1)
  }

  claim is_sound(taken, home, lines, candidates, money, depth) and taken.ids.has(first)
  claim every plan: List<CouponId> {
    if plan.has(first) and fits(plan, home, candidates, money) {
      withstands(taken, plan, home, lines, candidates, money, depth)
    }
  } by {
    fewer = plan.filter(id => id != first)
    one_comes_off(plan, first, home)
    prove splits_into(plan, first, fewer, others)
    prove fits(fewer, home, others, money - price)
    prove withstands(rest, fewer, home, left, others, money - price, depth - 1)
    prove taken.saved.value() - saved_by(lines, plan, depth)
      == rest.saved.value() - saved_by(left, fewer, depth - 1)
    the_rest_settle_a_tie(taken.ids, rest.ids, plan, fewer, home, first, candidates[1..])
  }

  prove splits_into(taken.ids, first, rest.ids, others)
  prove price_of(home, [first]) == price
  prove price_of(home, taken.ids) == price + price_of(home, rest.ids)
  prove is_plan(home, taken.ids, money)
}
