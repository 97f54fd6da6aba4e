// What some coupons cost up front. Like a weight, it's marked if any part of it is unknown.
import ./household { Coupon }

pub type Cost = known(Int) | partly_known(Int) | unknown

pub fn Cost.new(coupons: [Coupon]) -> Cost {
  // An unknown price is never taken as free.
  claim (result is :known(_)) == coupons.all(it => it.price is not none)
  claim (result is :unknown) == (coupons.size > 0 and coupons.all(it => it.price is none))
  claim if result is :known(sum) | :partly_known(sum) { sum == coupons.sum(it => it.price else 0) }

  total = coupons.filter_map(it => it.price).sum(price => Int(price))
  if coupons.all(it => it.price is not none) { return :known(total) }
  if coupons.all(it => it.price is none) { :unknown } else { :partly_known(total) }
}
