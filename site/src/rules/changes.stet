// Works out what a set of coupons does when they're all made together.
//
// Each coupon takes its share of what the ones before it have left of an activity, so a kilometre
// or a meal goes to one coupon at most. Savings are never added to each other. Each one is the
// difference between two whole years.
import ./household { CouponId, Percent }
import ./pricing { Portion, Rate, price }
import ./range { Range, Weight }

part proofs/changes

pub type Thousandths = Int where it >= 0

// What a swap uses instead: `hundredths` of a unit for each unit that's given up.
pub data Replacement { rate: Rate, hundredths: Int } where hundredths >= 0

// What one coupon does to one activity. With nothing `instead`, its share simply isn't used.
pub data Step { coupon_id: CouponId, percent: Percent, instead: Replacement? = none }

// A year of one line, with every coupon that could change it, in the order that they'd be applied.
pub data Activity { rate: Rate, quantity: Thousandths, steps: List<Step> = [] }

pub spec fn Activity.lowest(self) -> Int { @quantity * 100 * @rate.low }
pub spec fn Activity.highest(self) -> Int { @quantity * 100 * @rate.high }

// The year's total, once the coupons whose ids are in `made` have been made.
pub fn footprint(activities: [Activity], made: [CouponId]) -> Range {
  // However many coupons pile up, they can't save more than there was.
  claim 0 <= result.low <= result.high
  claim result.twice_middle() == unchanged(activities) - all_saved_by(made, activities, made)
  claim if made.is_empty() {
    result.low == activities.sum(it => it.lowest())
      and result.high == activities.sum(it => it.highest())
  }

  price(year_with(activities, made))
}

// What's saved by going from one set of coupons to another. It's negative if emissions go up.
pub fn saving(activities: [Activity], from: [CouponId], to: [CouponId]) -> Range {
  claim result.twice_middle()
    == all_saved_by(to, activities, to) - all_saved_by(from, activities, from)
  claim result.twice_middle()
    == footprint(activities, from).twice_middle() - footprint(activities, to).twice_middle()

  price(year_with(activities, from) + negated(year_with(activities, to)))
}

// What one coupon saves once all the others in `made` have been made.
pub fn added_by(activities: [Activity], made: [CouponId], coupon_id: CouponId) -> Range {
  if made.has(coupon_id) {
    saving(activities, without(made, coupon_id), made)
  } else {
    saving(activities, made, made + [coupon_id])
  }
}

// What some coupons save together, and what each of them adds to the others.
pub data Credits { together: Range, each: List<Range> }

pub fn credits(activities: [Activity], made: [CouponId]) -> Credits {
  proved require are_distinct(made)
  claim result.together == saving(activities, [], made)
  claim result.each.size == made.size
  claim every at, id in made { result.each[at] == added_by(activities, made, id) }

  // No saving is claimed twice. This leaves out a swap to something dirtier, since the coupons
  // beside it also take away some of its cost, and that was never on the receipt.
  claim if activities.all(it => none_is_dirtier(it.rate, it.steps, made)) {
    result.each.sum(credit => credit.twice_middle()) <= result.together.twice_middle()
  }

  proof claims_fit_their_shares(activities, made, made)
  var ranges = List<Range>()
  for at, id in made {
    invariant ranges.sum(credit => credit.twice_middle())
      == made[..at].sum(it => lost_without(it, activities, made))

    ranges.push(added_by(activities, made, id))
  }

  Credits { together: saving(activities, [], made), each: ranges }
}

// The part of the saving that no coupon can claim, because another would have saved it anyway.
pub fn Credits.overlap(self) -> Weight {
  (@together.low + @together.high - @each.sum(credit => credit.low + credit.high)) / 2
}

pub spec fn are_distinct(ids: [CouponId]) -> Bool {
  every later in 0..ids.size {
    every earlier in 0..later { ids[earlier] != ids[later] }
  }
}

pub spec fn none_is_dirtier(rate: Rate, steps: [Step], made: [CouponId]) -> Bool {
  every step in steps { not made.has(step.coupon_id) or step.gain(rate) >= 0 }
}

// Twice the middle of what a step saves on each thousandth of a unit that it takes.
pub spec fn Step.gain(self, rate: Rate) -> Int {
  given_up = 100 * (rate.low + rate.high)
  instead = @instead else return given_up
  given_up - instead.hundredths * (instead.rate.low + instead.rate.high)
}

fn year_with(activities: [Activity], made: [CouponId]) -> List<Portion> {
  claim every portion in result { portion.amount >= 0 }
  claim result.sum(portion => portion.twice_middle())
    == unchanged(activities) - all_saved_by(made, activities, made)
  claim if made.is_empty() {
    result.sum(it => it.lowest()) == activities.sum(it => it.lowest())
      and result.sum(it => it.highest()) == activities.sum(it => it.highest())
  }

  var portions = List<Portion>()
  for activity in activities {
    portions += apply(activity.rate, activity.quantity, activity.steps, made)
  }

  portions
}

// What `left` of an activity has turned into after these steps.
fn apply(rate: Rate, left: Thousandths, steps: [Step], made: [CouponId]) -> List<Portion> {
  claim every portion in result { portion.amount >= 0 }
  claim result.sum(portion => portion.twice_middle())
    == left * 100 * (rate.low + rate.high) - saved_by(made, rate, left, steps, made)
  claim if made.is_empty() {
    result.size == 1 and result[0].rate == rate and result[0].amount == left * 100
  }

  step = steps.first() else return [Portion { rate, amount: i128(left) * 100 }]
  if not made.has(step.coupon_id) { return apply(rate, left, steps[1..], made) }

  share = left * step.percent / 100
  rest = apply(rate, left - share, steps[1..], made)
  instead = step.instead else return rest
  rest + [Portion { rate: instead.rate, amount: i128(share) * instead.hundredths }]
}

fn negated(portions: [Portion]) -> List<Portion> {
  portions.map(portion => Portion { ..portion, amount: -portion.amount })
}

fn without(ids: [CouponId], id: CouponId) -> List<CouponId> { ids.filter(other => other != id) }
