// Tries every plan, and finds the one whose single figure saves most.
//
// Working out a whole year for each of 65,536 plans would be far too slow. So this keeps what each
// coupon would still add on each line, and brings that up to date as it takes one. Nothing is
// divided or rounded: each time that a percentage is taken, the units get 100 times smaller.
import big { Integer }
import ./changes { Activity, Step, are_distinct }
import ./household { CouponId, Household, Percent }
import ./plans { is_earlier, is_no_worse, is_plan, price_of }
import ./truth { fractions, most_steps, parts_per_tick, per_unit, true_weight, twice_saved }
import ./weighing { Rate, Truth }

part proofs/cuts
part proofs/search

// A coupon that may yet be taken on some line. At 100% it would add `whole` there.
data Cut { id: CouponId, percent: Percent, whole: Integer }

data Found { ids: List<CouponId>, price: Int, saved: Integer }

// The answer keeps the candidates' order.
pub fn best_among(
  home: Household,
  year: [Activity],
  candidates: [CouponId],
  budget: Int,
) -> List<CouponId> {
  proved require budget >= 0 and are_distinct(candidates)
  proved require every it in year {
    every id: CouponId { it.steps.count(step => step.coupon_id == id) <= 1 }
  }

  claim is_plan(home, result, budget) and result.all(id => candidates.has(id))
  claim every plan: List<CouponId> {
    lead = twice_saved(year, [], result) - twice_saved(year, [], plan)
    if is_plan(home, plan, budget) and plan.all(id => candidates.has(id)) {
      is_no_worse(home, result, plan, lead, candidates)
    }
  }

  lines = year.map(cuts_on)
  found = search(home, lines, candidates, budget, candidates.size)
  prove every plan: List<CouponId> {
    lead = twice_saved(year, [], found.ids) - twice_saved(year, [], plan)
    if is_plan(home, plan, budget) and plan.all(id => candidates.has(id)) {
      is_no_worse(home, found.ids, plan, lead, candidates)
    }
  } by {
    cuts_rank_truly(year, lines, candidates, found.ids, plan)
  }

  found.ids
}

fn cuts_on(activity: Activity) -> List<Cut> {
  claim are_cuts_of(result, activity.rate, activity.quantity, activity.steps)
  claim every id: CouponId {
    result.count(it => it.id == id) == activity.steps.count(step => step.coupon_id == id)
  }

  activity.steps.map(step => {
    whole = Integer.from_int(doubled_gain(activity.rate, step)).mul_int(activity.quantity)
    Cut { id: step.coupon_id, percent: step.percent, whole }
  })
}

fn doubled_gain(rate: Rate, step: Step) -> Int {
  claim result == step.gain(rate)

  given_up = 100 * (rate.low + rate.high)
  instead = step.instead else return given_up
  given_up - instead.hundredths * (instead.rate.low + instead.rate.high)
}

// What it saves is in units that are smaller than the lines' by `depth` factors of 100.
fn search(
  home: Household,
  lines: [List<Cut>],
  candidates: [CouponId],
  money: Int,
  depth: Size,
) -> Found {
  proved require money >= 0 and candidates.size <= depth and are_distinct(candidates)
  proved require lines.all(cuts => has_each_once(cuts))
  claim is_sound(result, home, lines, candidates, money, depth)
  claim every plan: List<CouponId> {
    withstands(result, plan, home, lines, candidates, money, depth)
  }

  first = candidates.first() else return Found { ids: [], price: 0, saved: Integer.from_int(0) }

  without = search(home, lines, candidates[1..], money, depth)
  proof skipping_is_covered(without, home, lines, candidates, money, depth)
  price = home.coupons[first].price else return without
  if price > money { return without }

  others = candidates[1..].filter(id => not home.are_alternatives(first, id))
  (added, left) = take_coupon(lines, first, others, depth)
  rest = search(home, left, others, money - price, depth - 1)
  taken = Found {
    ids: [first] + rest.ids[..],
    price: price + rest.price,
    saved: added.add(rest.saved),
  }

  proof taking_is_covered(taken, rest, home, lines, left, candidates, others, money, price, depth)

  // A full tie goes to the plan that has the earlier coupon.
  if without.beats(taken) { without } else { taken }
}

fn Found.beats(self, other: Found) -> Bool {
  order = @saved.compare(other.saved)
  order > 0 or (order == 0 and (@price, @ids.size) < (other.price, other.ids.size))
}

// Returns what a coupon adds, and the cuts that it leaves to the `others`.
fn take_coupon(
  lines: [List<Cut>],
  id: CouponId,
  others: [CouponId],
  depth: Size,
) -> (Integer, List<List<Cut>>) {
  proved require others.size < depth
    and not others.has(id)
    and lines.all(cuts => has_each_once(cuts))
  claim result.1.all(cuts => has_each_once(cuts))
  claim is_left_by(id, others, lines, result.0.value(), result.1, depth)

  var added = Integer.from_int(0), left = List<List<Cut>>()
  for at, cuts in lines {
    invariant added.value() == lines[..at].sum(it => share(it, id))

    own = share_of(cuts, id)
    added = added.add(own)
    left.push(cuts_after(cuts, id, own, others))
  }

  proof taking_splits_the_saving(lines, left, id, others, depth)
  (times_hundreds(added, depth - 1), left)
}

fn times_hundreds(take amount: Integer, count: Size) -> Integer {
  claim result.value() == (old amount).value() * Int(100).power(count)

  if count == 0 { amount } else { times_hundreds(amount, count - 1).mul_int(100) }
}

// What a coupon would add on a line.
fn share_of(cuts: [Cut], id: CouponId) -> Integer {
  claim result.value() == share(cuts, id)

  cut = cuts.first() else return Integer.from_int(0)
  if cut.id == id { cut.whole.mul_int(cut.percent) } else { share_of(cuts[1..], id) }
}

// The cuts that are left to the `others`, once the coupon `id` has been taken and has `added` its
// share. One that's later in turn has less of the line to work on. One that's earlier has as much,
// but takes away from what was added.
fn cuts_after(cuts: [Cut], id: CouponId, added: Integer, others: [CouponId]) -> List<Cut> {
  claim is_after(result, cuts, id, added.value(), others)
  claim every other: CouponId {
    result.count(it => it.id == other) <= cuts.count(it => it.id == other)
  }

  cut = cuts.first() else return []
  if cut.id == id { return shrunk(cuts[1..], 100 - cut.percent, others) }
  rest = cuts_after(cuts[1..], id, added, others)
  if not others.has(cut.id) { return rest }
  [Cut { ..cut, whole: cut.whole.mul_int(100).sub(added) }] + rest
}

fn shrunk(cuts: [Cut], percent_left: Int, others: [CouponId]) -> List<Cut> {
  claim is_shrunk(result, cuts, percent_left, others)
  claim every other: CouponId {
    result.count(it => it.id == other) <= cuts.count(it => it.id == other)
  }

  cut = cuts.first() else return []
  rest = shrunk(cuts[1..], percent_left, others)
  if not others.has(cut.id) { return rest }
  [Cut { ..cut, whole: cut.whole.mul_int(percent_left) }] + rest
}
