import ./fixtures { small_household }
import ./household { Factor }

test "an unknown line in miles is swapped per the saved unit, or the new factor's, or else km" {
  var home = small_household()
  home.factors["van"] = Factor { ..home.factors["petrol"], unit: :mile }
  unknown = Line { name: "Errands", category: :trips, unit: :mile, amount: 10 }
  var coupon = copy home.coupons["switch"]
  cases: List<(Unit?, FactorId, Unit)> = [
    (:km, "van", :km),
    (:mile, "electric", :mile),
    (:kwh, "van", :mile),
    (none, "van", :mile),
    (none, "plane", :km),
  ]
  for (saved, to, from) in cases {
    coupon.swap = saved.map(it => Swap { from: it, to: "electric" })
    var given = GivenSwap.saved_in(coupon, home)
    given.choose(to, home)
    expect given.units([unknown], home) == (from, home.factors[to].unit)
  }
}

test "a coupon that's only opened is read back with the swap that it had, or with none" {
  var home = small_household()
  home.coupons["switch"].swap = Swap { from: :km, to: "plane", ratio: 2.5 }
  for _, coupon in home.coupons {
    expect GivenSwap.saved_in(coupon, home).read(home.lines_of(coupon), home) == coupon.swap
  }
}
