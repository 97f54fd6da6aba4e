// A sum over portions can be taken one factor at a time.
part of pricing

proof fn take_out_factor(portions: [Portion], rate: Rate, value: fn(Rate) -> Int) {
  spec same = portions.filter(portion => portion.rate == rate)
  spec others = portions.filter(portion => portion.rate != rate)
  claim portions.sum(portion => portion.amount * value(portion.rate))
    == same.sum(portion => portion.amount) * value(rate)
      + others.sum(portion => portion.amount * value(portion.rate))

  if portions.size > 0 { take_out_factor(portions[..portions.size - 1], rate, value) }
}

proof fn product_is_between(amount: Int, low: Int, value: Int, high: Int) {
  require low <= value <= high
  claim if amount >= 0 { amount * low <= amount * value <= amount * high }
  claim if amount < 0 { amount * high <= amount * value <= amount * low }
}

proof fn ends_by_factor(portions: [Portion], rate: Rate) {
  spec net = portions.filter(portion => portion.rate == rate).sum(portion => portion.amount)
  spec others = portions.filter(portion => portion.rate != rate)
  claim if none_is_negative(portions) { net >= 0 and none_is_negative(others) }
  claim portions.sum(it => it.lowest()) == net * rate.low + others.sum(it => it.lowest())
  claim portions.sum(it => it.highest()) == net * rate.high + others.sum(it => it.highest())
  claim portions.sum(it => it.twice_middle())
    == net * (rate.low + rate.high) + others.sum(it => it.twice_middle())

  if portions.size > 0 { ends_by_factor(portions[..portions.size - 1], rate) }
}
