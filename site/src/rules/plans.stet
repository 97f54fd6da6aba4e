// The best plan that a family can afford.
import ./activities { known_year }
import ./cost { Cost }
import ./estimate { Estimate }
import ./household { CouponId, Household, Price }
import ./receipt { Receipt }
import ./search { best_among }

// The search takes twice as long for each coupon more.
pub const most_candidates = 16

// The coupons that have a price within the budget.
pub fn affordable(home: Household, budget: Price) -> List<CouponId> {
  home.coupons.filter((_, it) => it.price is some(price) and price <= budget).keys()
}

// It's empty if no plan saves anything, and none if there are too many plans to try.
pub fn best_plan(home: Household, budget: Price) -> List<CouponId>? {
  candidates = affordable(home, budget)
  if candidates.size > most_candidates { return none }
  best_among(home, known_year(home), candidates, budget)
}

// The best plan, its figures, and the coupons whose unknowns could change the answer.
pub data Advice {
  ids: List<CouponId>,
  cost: Cost,
  saved: Estimate,
  planned: Estimate,
  unpriced: List<CouponId>,
  incomplete: List<CouponId>,
}

// It's none if there are too many plans to try.
pub fn advise(home: Household, budget: Price) -> Advice? {
  ids = try best_plan(home, budget)
  receipt = Receipt(home.with_only(ids))
  candidates = affordable(home, budget)
  Advice {
    ids,
    cost: receipt.cost(),
    saved: receipt.saved(),
    planned: receipt.planned,
    unpriced: home.coupons.filter((_, it) => it.price is none).keys(),
    incomplete: receipt.offers
      .filter(it => candidates.has(it.id) and it.alone is not :known(_))
      .map(it => it.id),
  }
}
