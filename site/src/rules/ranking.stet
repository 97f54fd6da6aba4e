// Which change matters most.
import ./estimate { Estimate }
import ./household { CouponId }
import ./range { Weight }
import ./receipt { CouponSet, Offer }

pub fn ranked(offers: [Offer]) -> List<Offer> {
  claim is_permutation(result, offers)
  claim every later in 0..result.size {
    every earlier in 0..later { is_no_less(result[earlier].adds, result[later].adds) }
  }

  offers.sorted_by(it => place(it.adds))
}

pub fn ranked_sets(sets: [CouponSet]) -> List<CouponSet> {
  claim is_permutation(result, sets)
  claim every later in 0..result.size {
    every earlier in 0..later { is_no_less(result[earlier].saves, result[later].saves) }
  }

  sets.sorted_by(it => place(it.saves))
}

// The largest saving comes first. One that's unknown comes last, and not among the zeros.
fn place(saving: Estimate) -> (Bool, Weight) {
  if saving.range() is some(saved) { (false, -saved.middle) } else { (true, 0) }
}

spec fn is_no_less(saving: Estimate, other: Estimate) -> Bool {
  less = other.range() else return true
  saving.range() is some(more) and more.middle >= less.middle
}

// One coupon and what it adds, or a set and what it saves.
pub data Contender { ids: List<CouponId>, saves: Estimate, is_low_sure: Bool }

// Using less of something unknown can only save more, but swapping it may cost.
fn of_coupon(offer: Offer) -> Contender {
  is_low_sure = offer.adds is :known(_) or offer.coupon.swap is none
  Contender { ids: [offer.id], saves: offer.adds, is_low_sure }
}

fn of_set(set: CouponSet) -> Contender {
  Contender { ids: set.ids, saves: set.saves, is_low_sure: set.saves is :known(_) }
}

fn Contender.is_apart_from(self, other: Contender) -> Bool { @ids.all(id => not other.ids.has(id)) }

fn Contender.beats_outright(self, other: Contender) -> Bool {
  @is_low_sure
    and @saves.range() is some(own)
    and other.saves is :known(less)
    and less.high < own.low
}

// A rival is one that may turn out to save more than the best.
pub data Verdict { best: Contender, rival: Contender? }

// It's none if no coupon or set is known to save anything.
pub fn verdict(offers: [Offer], sets: [CouponSet]) -> Verdict? {
  spec is_idle = offers.all(it => it.adds.counted().middle <= 0)
  claim (result is none)
    == (offers.is_empty() or (is_idle and sets.all(it => it.saves.counted().middle <= 0)))
  claim if result is some(found) { offers.all(it => is_no_less(found.best.saves, it.adds)) }

  // The largest set takes the verdict from the top coupon in just these two ways.
  claim if result is some(found) and ranked(offers).first() is some(top) {
    if ranked_sets(sets).first() is some(largest)
        and largest.saves.counted().middle > 0
        and (is_idle
          or (not largest.ids.has(top.id)
            and largest.saves.counted().middle > top.adds.counted().middle)) {
      found.best.ids == largest.ids and found.best.saves == largest.saves
    } else {
      found.best.ids == [top.id] and found.best.saves == top.adds
    }
  }

  // The page only says "matters most" outright if nothing apart could turn out to save as much.
  claim if result is some(found) and found.rival is none {
    offers.all(it => found.best.ids.has(it.id) or is_ruled_out(it.adds, found.best, offers))
      and sets.all(
        it => it.ids.any(id => found.best.ids.has(id)) or is_ruled_out(it.saves, found.best, offers)
      )
  }

  best = try leader(offers, sets)
  field = (offers.map(of_coupon) + sets.map(of_set)).sorted_by(it => place(it.saves))
  rival = copy field.first_where(it => it.is_apart_from(best) and not best.beats_outright(it))
  Verdict { best, rival }
}

// It's wholly below the best, whose own saving is complete unless that's one coupon to use less.
spec fn is_ruled_out(saving: Estimate, best: Contender, offers: [Offer]) -> Bool {
  saving is :known(other)
    and other.high < best.saves.counted().low
    and (best.saves is :known(_)
      or offers.any(it => best.ids == [it.id] and it.coupon.swap is none))
}

fn leader(offers: [Offer], sets: [CouponSet]) -> Contender? {
  top = of_coupon(try ranked(offers).first())
  if ranked_sets(sets).first() is some(largest) and gain(largest.saves) > gain(top.saves) {
    if gain(top.saves) == 0 or top.is_apart_from(of_set(largest)) { return of_set(largest) }
  }

  if gain(top.saves) > 0 { top } else { none }
}

// The single figure of what's known to be saved, which is nothing for a loss.
fn gain(saving: Estimate) -> Weight { max(saving.range()?.middle else 0, 0) }
