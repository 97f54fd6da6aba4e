// Why no saving is claimed twice: each coupon takes a share of an activity that no other coupon
// has, and what it adds is at most what it saves on that share.
part of changes

// Twice the middle of what the coupons in `owners` save on their own shares.
spec fn saved_by(
  owners: [CouponId],
  rate: Rate,
  left: Int,
  steps: [Step],
  made: [CouponId],
) -> Int {
  claim if owners.is_empty() { result == 0 }

  step = steps.first() else return 0
  if not made.has(step.coupon_id) { return saved_by(owners, rate, left, steps[1..], made) }

  share = left * step.percent / 100
  own = if owners.has(step.coupon_id) { share * step.gain(rate) } else { 0 }
  own + saved_by(owners, rate, left - share, steps[1..], made)
}

spec fn all_saved_by(owners: [CouponId], activities: [Activity], made: [CouponId]) -> Int {
  activities.sum(it => saved_by(owners, it.rate, it.whole(fractions(activities)), it.steps, made))
}

spec fn lost_without(id: CouponId, activities: [Activity], made: [CouponId]) -> Int {
  others = without(made, id)
  all_saved_by(made, activities, made) - all_saved_by(others, activities, others)
}

proof fn shares_make_the_saving(rate: Rate, left: Int, steps: [Step], made: [CouponId]) {
  claim applied(rate, left, steps, made, :all_low) + applied(rate, left, steps, made, :all_high)
    == left * 100 * (rate.low + rate.high) - saved_by(made, rate, left, steps, made)

  step = steps.first() else return
  shares_make_the_saving(rate, left, steps[1..], made)
  shares_make_the_saving(rate, left - left * step.percent / 100, steps[1..], made)
}

proof fn middle_is_by_shares(activities: [Activity], from: [CouponId], to: [CouponId]) {
  claim twice_saved(activities, from, to)
    == all_saved_by(to, activities, to) - all_saved_by(from, activities, from)

  scale = fractions(activities)
  year_is_exact(activities, from)
  year_is_exact(activities, to)
  prove every it in activities {
    whole = it.whole(scale)
    applied(it.rate, whole, it.steps, from, :all_low)
        + applied(it.rate, whole, it.steps, from, :all_high)
        + saved_by(from, it.rate, whole, it.steps, from)
      == applied(it.rate, whole, it.steps, to, :all_low)
        + applied(it.rate, whole, it.steps, to, :all_high)
        + saved_by(to, it.rate, whole, it.steps, to)
  } by {
    shares_make_the_saving(it.rate, it.whole(scale), it.steps, from)
    shares_make_the_saving(it.rate, it.whole(scale), it.steps, to)
  }
}

proof fn credits_are_what_is_lost(activities: [Activity], made: [CouponId], owners: [CouponId]) {
  claim owners.sum(id => credited(activities, made, id)) * (2 * fractions(activities))
    <= owners.sum(id => lost_without(id, activities, made))

  last = owners.last() else return
  credits_are_what_is_lost(activities, made, owners[..owners.size - 1])
  middle_is_by_shares(activities, without(made, last), made)
}

// If one coupon is dropped, the others' shares can only grow. So no more is lost than its own.
proof fn drop_loses_own_share(
  id: CouponId,
  rate: Rate,
  left: Int,
  more: Int,
  steps: [Step],
  made: [CouponId],
  others: [CouponId],
) {
  require 0 <= left <= more and none_is_dirtier(rate, steps, made)
  require every other: CouponId { others.has(other) == (made.has(other) and other != id) }
  claim saved_by(made, rate, left, steps, made) - saved_by(others, rate, more, steps, others)
    <= saved_by([id], rate, left, steps, made)

  step = steps.first() else return
  (share, larger_share) = (left * step.percent / 100, more * step.percent / 100)
  if not made.has(step.coupon_id) {
    drop_loses_own_share(id, rate, left, more, steps[1..], made, others)
  } else if step.coupon_id == id {
    drop_loses_own_share(id, rate, left - share, more, steps[1..], made, others)
  } else {
    drop_loses_own_share(id, rate, left - share, more - larger_share, steps[1..], made, others)
  }
}

proof fn claim_fits_its_share(activities: [Activity], made: [CouponId], id: CouponId) {
  require made.has(id)
  require every activity in activities { none_is_dirtier(activity.rate, activity.steps, made) }
  claim lost_without(id, activities, made) <= all_saved_by([id], activities, made)

  others = without(made, id)
  prove every it in activities {
    saved_by(made, it.rate, it.whole(fractions(activities)), it.steps, made)
        - saved_by(others, it.rate, it.whole(fractions(activities)), it.steps, others)
      <= saved_by([id], it.rate, it.whole(fractions(activities)), it.steps, made)
  } by {
    drop_loses_own_share(
      id,
      it.rate,
      it.whole(fractions(activities)),
      it.whole(fractions(activities)),
      it.steps,
      made,
      others,
    )
  }
}

proof fn shares_are_separate(
  owners: [CouponId],
  rate: Rate,
  left: Int,
  steps: [Step],
  made: [CouponId],
) {
  require owners.size > 0 and not owners[1..].has(owners[0])
  claim saved_by(owners, rate, left, steps, made)
    == saved_by([owners[0]], rate, left, steps, made)
      + saved_by(owners[1..], rate, left, steps, made)

  step = steps.first() else return
  shares_are_separate(owners, rate, left, steps[1..], made)
  shares_are_separate(owners, rate, left - left * step.percent / 100, steps[1..], made)
}

proof fn claims_fit_their_shares(activities: [Activity], made: [CouponId], owners: [CouponId]) {
  spec is_fair = are_distinct(owners)
    and owners.all(id => made.has(id))
    and activities.all(it => none_is_dirtier(it.rate, it.steps, made))
  claim if is_fair {
    owners.sum(id => lost_without(id, activities, made)) <= all_saved_by(owners, activities, made)
  }

  if not is_fair { return }
  first = owners.first() else return
  claim_fits_its_share(activities, made, first)
  claims_fit_their_shares(activities, made, owners[1..])
  prove every it in activities {
    saved_by(owners, it.rate, it.whole(fractions(activities)), it.steps, made)
      == saved_by([first], it.rate, it.whole(fractions(activities)), it.steps, made)
        + saved_by(owners[1..], it.rate, it.whole(fractions(activities)), it.steps, made)
  } by {
    shares_are_separate(owners, it.rate, it.whole(fractions(activities)), it.steps, made)
  }
}
