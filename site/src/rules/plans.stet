// The best plan that a family can afford.
import ./activities { known_year }
import ./household { CouponId, Household, Price }
import ./search { best_among }

// The search takes twice as long for each coupon more.
pub const most_candidates = 16

// The coupons that have a price within the budget.
pub fn affordable(home: Household, budget: Price) -> List<CouponId> {
  home.coupons.filter((_, it) => it.price is some(price) and price <= budget).keys()
}

// It's empty if no plan saves anything, and none if there are too many plans to try.
pub fn best_plan(home: Household, budget: Price) -> List<CouponId>? {
  candidates = affordable(home, budget)
  if candidates.size > most_candidates { return none }
  best_among(home, known_year(home), candidates, budget)
}
