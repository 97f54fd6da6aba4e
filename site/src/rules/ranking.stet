// Which change matters most.
import ./receipt { Offer }

// The largest saving comes first. One that's unknown comes last, and not among the zeros.
pub fn ranked(offers: [Offer]) -> List<Offer> {
  claim is_permutation(result, offers)

  offers.sorted_by(offer => {
    if offer.adds.range() is some(saved) { (false, -saved.middle) } else { (true, i128(0)) }
  })
}

// A rival is one that may turn out to save more than the best.
pub data Verdict { best: Offer, rival: Offer? }

// It's none if no coupon is known to save anything.
pub fn verdict(offers: [Offer]) -> Verdict? {
  order = ranked(offers)
  best = try order.first()
  saved = try best.adds.range()
  if saved.middle <= 0 { return none }

  rival = copy order[1..].first_where(
    offer => not (offer.adds is :known(other) and other.high < saved.low)
  )
  Verdict { best, rival }
}
