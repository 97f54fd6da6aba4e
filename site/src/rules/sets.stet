// Finds the coupons that overlap. Two or more that share a line, directly or through others, are a
// set.
import ./household { CouponId, Household }

// The sets are in the order of their first coupons, and each keeps the order of `made`.
pub fn sets_among(home: Household, made: [CouponId]) -> List<List<CouponId>> {
  var sets = List<List<CouponId>>(), left: List<CouponId> = made
  while left.first() is some(first) {
    apart = out_of_reach(home, [first], left[1..])
    linked = left.filter(id => not apart.has(id))
    if linked.size > 1 { sets.push(linked) }
    left = apart
  }

  sets
}

// Those of `others` that no chain of shared lines joins to any of `reached`.
fn out_of_reach(home: Household, reached: [CouponId], others: [CouponId]) -> List<CouponId> {
  next = others.filter(id => reached.any(it => share_a_line(home, it, id)))
  if next.is_empty() { return others }
  out_of_reach(home, next, others.filter(id => not next.has(id)))
}

// A file may name a line that isn't on the receipt, and that joins nothing.
fn share_a_line(home: Household, a: CouponId, b: CouponId) -> Bool {
  one = home.coupons.get(a) else return false
  other = home.coupons.get(b) else return false
  one.lines.any(id => other.lines.has(id) and home.lines.has(id))
}
