// Tries every plan, and finds the one whose single figure saves most.
//
// Working out a whole year for each of 65,536 plans would be far too slow. So this keeps what each
// coupon would still add on each line, and brings that up to date as it takes one. Nothing is
// divided or rounded: each time that a percentage is taken, the units get 100 times smaller.
import big { Integer }
import ./changes { Activity, Step }
import ./household { CouponId, Household, Percent }

// A coupon that may yet be taken on some line. At 100% it would add `whole` there.
data Cut { id: CouponId, percent: Percent, whole: Integer }

data Found { ids: List<CouponId>, price: Int, saved: Integer }

// The candidates have prices, and the answer keeps their order.
pub fn best_among(
  home: Household,
  year: [Activity],
  candidates: [CouponId],
  budget: Int,
) -> List<CouponId> {
  search(home, year.map(cuts_on), candidates, budget, candidates.size).ids
}

fn cuts_on(activity: Activity) -> List<Cut> {
  activity.steps.map(step => {
    whole = Integer.from_int(gain(activity, step)).mul_int(activity.quantity)
    Cut { id: step.coupon_id, percent: step.percent, whole }
  })
}

fn gain(activity: Activity, step: Step) -> Int {
  given_up = 100 * (activity.rate.low + activity.rate.high)
  instead = step.instead else return given_up
  given_up - instead.hundredths * (instead.rate.low + instead.rate.high)
}

// What it saves is in units that are smaller than the lines' by `depth` factors of 100.
fn search(
  home: Household,
  lines: [List<Cut>],
  candidates: [CouponId],
  money: Int,
  depth: Size,
) -> Found {
  first = candidates.first() else return Found { ids: [], price: 0, saved: Integer.from_int(0) }
  without = search(home, lines, candidates[1..], money, depth)
  price = home.coupons[first].price else return without
  if price > money { return without }

  others = candidates[1..].filter(id => not home.are_alternatives(first, id))
  var added = Integer.from_int(0), left = List<List<Cut>>()
  for cuts in lines {
    own = share_of(cuts, first)
    added = added.add(own)
    left.push(cuts_after(cuts, first, own, others))
  }

  rest = search(home, left, others, money - price, depth - 1)
  taken = Found {
    ids: [first] + rest.ids,
    price: price + rest.price,
    saved: added.mul(Integer.from_int(100).pow(depth - 1)).add(rest.saved),
  }

  // A full tie goes to the plan that has the earlier coupon.
  if without.beats(taken) { without } else { taken }
}

fn Found.beats(self, other: Found) -> Bool {
  order = @saved.compare(other.saved)
  order > 0 or (order == 0 and (@price, @ids.size) < (other.price, other.ids.size))
}

// What a coupon would add on a line.
fn share_of(cuts: [Cut], id: CouponId) -> Integer {
  own = cuts.first_where(it => it.id == id) else return Integer.from_int(0)
  own.whole.mul_int(own.percent)
}

// The cuts that are left to the `others`, once the coupon `id` has been taken and has `added` its
// share. One that's later in turn has less of the line to work on. One that's earlier has as much,
// but takes away from what was added.
fn cuts_after(cuts: [Cut], id: CouponId, added: Integer, others: [CouponId]) -> List<Cut> {
  var left = List<Cut>(), taken: Percent? = none
  for cut in cuts {
    if cut.id == id { taken = cut.percent }
    if not others.has(cut.id) { continue }
    whole = if taken is some(percent) {
      cut.whole.mul_int(100 - percent)
    } else {
      cut.whole.mul_int(100).sub(added)
    }

    left.push(Cut { id: cut.id, percent: cut.percent, whole })
  }

  left
}
