// Which change matters most.
import ./estimate { Estimate }
import ./range { Weight }
import ./receipt { CouponSet, Offer }

pub fn ranked(offers: [Offer]) -> List<Offer> {
  claim is_permutation(result, offers)
  claim every later in 0..result.size {
    every earlier in 0..later { is_no_less(result[earlier].adds, result[later].adds) }
  }

  offers.sorted_by(it => place(it.adds))
}

pub fn ranked_sets(sets: [CouponSet]) -> List<CouponSet> {
  claim is_permutation(result, sets)
  claim every later in 0..result.size {
    every earlier in 0..later { is_no_less(result[earlier].saves, result[later].saves) }
  }

  sets.sorted_by(it => place(it.saves))
}

// The largest saving comes first. One that's unknown comes last, and not among the zeros.
fn place(saving: Estimate) -> (Bool, Weight) {
  if saving.range() is some(saved) { (false, -saved.middle) } else { (true, 0) }
}

spec fn is_no_less(saving: Estimate, other: Estimate) -> Bool {
  less = other.range() else return true
  saving.range() is some(more) and more.middle >= less.middle
}

// A rival is one that may turn out to save more than the best.
pub data Verdict { best: Offer, rival: Offer? }

// It's none if no coupon is known to save anything.
pub fn verdict(offers: [Offer]) -> Verdict? {
  claim (result is none) == offers.all(it => it.adds.counted().middle <= 0)
  claim if result is some(found) {
    offers.has(found.best) and offers.all(it => is_no_less(found.best.adds, it.adds))
  }

  // The page only says "matters most" outright if no other change could turn out to save as much.
  claim if result is some(found) and found.rival is none {
    every it in offers {
      it == found.best or (it.adds is :known(other) and other.high < found.best.adds.counted().low)
    }
  }

  claim if result is some(found) and found.rival is none and offers.size > 1 {
    found.best.adds is :known(_) or found.best.coupon.swap is none
  }

  order = ranked(offers)
  best = try order.first()
  saved = try best.adds.range()
  if saved.middle <= 0 { return none }

  // Using less of something unknown can only save more, but swapping it may cost.
  is_low_sure = best.adds is :known(_) or best.coupon.swap is none
  rival = copy order[1..].first_where(
    offer => not (is_low_sure and offer.adds is :known(other) and other.high < saved.low)
  )
  Verdict { best, rival }
}
