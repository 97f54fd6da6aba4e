// The best plan that a family can afford.
import ./activities { known_year }
import ./changes { are_distinct }
import ./cost { Cost }
import ./estimate { Estimate }
import ./household { CouponId, Household, Price }
import ./receipt { Receipt }
import ./search { best_among }
import ./truth { twice_saved }

// The search takes twice as long for each coupon more.
pub const most_candidates = 16

// Priced coupons, at most one from each choice, whose prices add up to no more than the budget.
pub spec fn is_plan(home: Household, ids: [CouponId], budget: Int) -> Bool {
  opaque

  are_distinct(ids)
    and ids.all(id => home.coupons.get(id)?.price is not none)
    and home.are_compatible(ids)
    and price_of(home, ids) <= budget
}

pub spec fn price_of(home: Household, ids: [CouponId]) -> Int {
  claim result >= 0 and every id in ids { (home.coupons.get(id)?.price else 0) <= result }

  ids.sum(id => home.coupons.get(id)?.price else 0)
}

// `lead` is what the plan `a` saves over `b`. Ties go to the cheaper, then to the one with fewer
// coupons, and then to the earlier.
pub spec fn is_no_worse(
  home: Household,
  a: [CouponId],
  b: [CouponId],
  lead: Int,
  order: [CouponId],
) -> Bool {
  if lead != 0 { return lead > 0 }
  if price_of(home, a) != price_of(home, b) { return price_of(home, a) < price_of(home, b) }
  if a.size != b.size { a.size < b.size } else { is_earlier(a, b, order) }
}

// Whether `a` has the earliest coupon that only one of them has, if there is one.
pub spec fn is_earlier(a: [CouponId], b: [CouponId], order: [CouponId]) -> Bool {
  id = order.first() else return true
  if a.has(id) != b.has(id) { a.has(id) } else { is_earlier(a, b, order[1..]) }
}

// The coupons that have a price within the budget.
pub fn affordable(home: Household, budget: Price) -> List<CouponId> {
  claim are_distinct(result)
  claim every id: CouponId {
    result.has(id) == (home.coupons.get(id)?.price is some(price) and price <= budget)
  }

  home.coupons.filter((_, it) => it.price is some(price) and price <= budget).keys()
}

// It's empty if no plan saves anything, and none if there are too many plans to try.
pub fn best_plan(home: Household, budget: Price) -> List<CouponId>? {
  spec year = known_year(home)
  claim (result is none) == (affordable(home, budget).size > 16)
  claim if result is some(best) { is_plan(home, best, budget) }
  claim every other: List<CouponId> {
    if result is some(best) and is_plan(home, other, budget) {
      lead = twice_saved(year, [], best) - twice_saved(year, [], other)
      is_no_worse(home, best, other, lead, affordable(home, budget))
    }
  }

  candidates = affordable(home, budget)
  if candidates.size > most_candidates { return none }
  best_among(home, known_year(home), candidates, budget)
}

// The best plan, its figures, and the coupons whose unknowns could change the answer.
pub data Advice {
  ids: List<CouponId>,
  cost: Cost,
  saved: Estimate,
  planned: Estimate,
  unpriced: List<CouponId>,
  incomplete: List<CouponId>,
}

// It's none if there are too many plans to try.
pub fn advise(home: Household, budget: Price) -> Advice? {
  claim result?.ids == best_plan(home, budget)

  // Its figures are the receipt's, once just its coupons have been clipped.
  claim if result is some(it) {
    clipped = home.with_only(it.ids)
    shown = Receipt(clipped)
    (it.cost, it.saved, it.planned) == (shown.cost(), shown.saved(), shown.planned)
  }

  claim if result is some(it) {
    every id, coupon in home.coupons { it.unpriced.has(id) == (coupon.price is none) }
  }

  ids = try best_plan(home, budget)
  receipt = Receipt(home.with_only(ids))
  candidates = affordable(home, budget)
  Advice {
    ids,
    cost: receipt.cost(),
    saved: receipt.saved(),
    planned: receipt.planned,
    unpriced: home.coupons.filter((_, it) => it.price is none).keys(),
    incomplete: receipt.offers
      .filter(it => candidates.has(it.id) and it.alone is not :known(_))
      .map(it => it.id),
  }
}
