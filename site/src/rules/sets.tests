import ./fixtures { small_household }
import ./household { Coupon, LineId }

// The coupons' ids are their positions.
fn sets_of(lines_of_each: List<List<LineId>>) -> List<Text> {
  var home = Household { ..small_household(), coupons: Map() }
  for at, lines in lines_of_each {
    home.coupons[CouponId("{at}")] = Coupon { name: "", lines, percent: 50 }
  }

  sets_among(home, home.coupons.keys()).map(ids => ids.map(id => Text(id)).join(" "))
}

test "a chain of shared lines makes one set, in the coupons' order" {
  expect sets_of([["commute"], ["heating"], ["holiday", "heating"], ["commute", "holiday"]])
    == ["0 1 2 3"]
}

test "sets go by their first coupons, and a coupon that shares nothing is in none" {
  expect sets_of([["heating"], ["holiday"], ["commute"], ["commute"], ["heating"]])
    == ["0 4", "2 3"]
  expect sets_of([]) == [] and sets_of([[], [], ["commute", "commute"]]) == []
}

test "an unknown line can be shared, but not one that isn't on the receipt" {
  expect sets_of([["gone"], ["gone"], ["logs"], ["logs"]]) == ["2 3"]
}
