// Finds the coupons that overlap. Two or more that share a line, directly or through others, are a
// set.
import ./changes { Activity, Step, are_distinct }
import ./household { CouponId, Household, LineId }
import ./truth { most_steps, per_unit, true_saving, true_weight }
import ./weighing { Rate, Truth }

part proofs/sets

// The sets are in the order of their first coupons, and each keeps the order of `made`.
pub fn sets_among(home: Household, made: [CouponId]) -> List<List<CouponId>> {
  claim are_the_sets(result, home, made)

  var sets = List<List<CouponId>>(), left: List<CouponId> = made
  while left.first() is some(first) {
    invariant left.all(id => made.has(id)) and is_closed(left, home, made)
    invariant every ids in sets { is_set(ids, home, made) and are_apart(ids, left) }
    invariant are_all_apart(sets)
    invariant every id in made {
      left.has(id) or sets.any(ids => ids.has(id)) or is_closed([id], home, made)
    }

    others = left.filter(id => id != first)
    apart = out_of_reach(home, [first], others)
    linked = left.filter(id => not apart.has(id))
    prove linked.has(first) and linked[0] == first
    prove is_closed(linked, home, made)
    proof rest_is_closed(left, linked, apart, home, made)
    proof closed_among_fewer(home, made, others)
    prove if linked.size > 1 { is_set(linked, home, made) } else { linked == [first] }
    if linked.size > 1 { sets.push(linked) }
    left = apart
  }

  sets
}

// No coupon is in two sets, and one that's in none shares no line.
pub spec fn are_the_sets(sets: [List<CouponId>], home: Household, made: [CouponId]) -> Bool {
  opaque

  sets.all(ids => is_set(ids, home, made))
    and are_all_apart(sets)
    and every id in made { sets.any(ids => ids.has(id)) or is_closed([id], home, made) }
}

// A set has just the coupons that shared lines lead to from its first.
spec fn is_set(ids: [CouponId], home: Household, made: [CouponId]) -> Bool {
  opaque

  ids.size > 1
    and ids.all(id => made.has(id))
    and is_closed(ids, home, made)
    and every group: List<CouponId> {
      if group.has(ids[0]) and is_closed(group, home, made) { ids.all(id => group.has(id)) }
    }
}

// Whether they share no line with any other coupon that's made.
spec fn is_closed(ids: [CouponId], home: Household, made: [CouponId]) -> Bool {
  every id in ids {
    every other in made { ids.has(other) or not share_a_line(home, id, other) }
  }
}

spec fn are_apart(ids: [CouponId], others: [CouponId]) -> Bool { ids.all(id => not others.has(id)) }

spec fn are_all_apart(sets: [List<CouponId>]) -> Bool {
  every later in 0..sets.size {
    every earlier in 0..later { are_apart(sets[earlier], sets[later]) }
  }
}

// The sets and the coupons in no set save just what they all do together, whatever the factors are.
pub spec fn add_up(sets: [List<CouponId>], year: [Activity], made: [CouponId]) -> Bool {
  opaque

  lone = made.filter(id => not sets.any(ids => ids.has(id)))
  every truth: Truth {
    sets.sum(ids => saved_by(ids, year, made, truth))
        + lone.sum(id => saved_by([id], year, made, truth))
      == true_saving(year, [], made, truth)
  }
}

spec fn saved_by(ids: [CouponId], year: [Activity], made: [CouponId], truth: Truth) -> Int {
  opaque

  true_saving(year, made.filter(id => not ids.has(id)), made, truth)
}

pub spec fn steps_share_a_line(home: Household, it: Activity) -> Bool {
  every step in it.steps {
    every other in it.steps { share_a_line(home, step.coupon_id, other.coupon_id) }
  }
}

pub proof fn sets_add_up(
  sets: [List<CouponId>],
  home: Household,
  year: [Activity],
  made: [CouponId],
) {
  require are_distinct(made) and are_the_sets(sets, home, made)
  require year.all(it => steps_share_a_line(home, it))
  claim add_up(sets, year, made)

  lone = made.filter(id => not sets.any(ids => ids.has(id)))
  prove every truth: Truth {
    sets.sum(ids => saved_by(ids, year, made, truth))
        + lone.sum(id => saved_by([id], year, made, truth))
      == true_saving(year, [], made, truth)
  } by {
    lone_savings_add(lone, home, year, made, truth)
    set_savings_add(sets, lone, made, home, year, made, truth)
    prove made.filter(id => not made.has(id)) == []
  }
}

// Those of `others` that no chain of shared lines joins to any of `reached`.
fn out_of_reach(home: Household, reached: [CouponId], others: [CouponId]) -> List<CouponId> {
  claim every id in result {
    others.has(id)
      and reached.all(it => not share_a_line(home, it, id))
      and others.all(it => result.has(it) or not share_a_line(home, it, id))
  }

  claim every group: List<CouponId> {
    if reached.all(id => group.has(id)) and is_closed(group, home, others) {
      others.all(id => result.has(id) or group.has(id))
    }
  }

  next = others.filter(id => reached.any(it => share_a_line(home, it, id)))
  if next.is_empty() { return others }
  out_of_reach(home, next, others.filter(id => not next.has(id)))
}

// A file may name a line that isn't on the receipt, and that joins nothing.
fn share_a_line(home: Household, a: CouponId, b: CouponId) -> Bool {
  claim result
    == any line_id, _ in home.lines { is_on(home, a, line_id) and is_on(home, b, line_id) }

  one = home.coupons.get(a) else return false
  other = home.coupons.get(b) else return false
  one.lines.any(id => other.lines.has(id) and home.lines.has(id))
}

spec fn is_on(home: Household, id: CouponId, line_id: LineId) -> Bool {
  home.coupons.get(id) is some(coupon) and coupon.lines.has(line_id)
}
