// A sum over portions can be taken one factor at a time.
part of weighing

spec fn net(portions: [Portion], rate: Rate) -> Int {
  portions.sum(portion => if portion.rate == rate { portion.amount.value() } else { 0 })
}

proof fn take_out_factor(portions: [Portion], rate: Rate, truth: Truth) {
  spec others = portions.filter(portion => portion.rate != rate)
  claim weigh(portions, truth) == net(portions, rate) * truth.grams(rate) + weigh(others, truth)

  if portions.size > 0 { take_out_factor(portions[..portions.size - 1], rate, truth) }
}

proof fn ends_by_factor(portions: [Portion], rate: Rate) {
  spec amount = net(portions, rate)
  spec others = portions.filter(portion => portion.rate != rate)
  claim if none_is_negative(portions) { amount >= 0 and none_is_negative(others) }
  claim weigh(portions, :all_low) == amount * rate.low + weigh(others, :all_low)
  claim weigh(portions, :all_high) == amount * rate.high + weigh(others, :all_high)
  claim every truth: Truth {
    own = weigh(portions, truth) - weigh(others, truth)
    if amount >= 0 {
      amount * rate.low <= own <= amount * rate.high
    } else {
      amount * rate.high <= own <= amount * rate.low
    }
  } by {
    take_out_factor(portions, rate, truth)
  }

  take_out_factor(portions, rate, :all_low)
  take_out_factor(portions, rate, :all_high)
}

proof fn extreme_by_factor(portions: [Portion], direction: Direction) {
  require portions.size > 0

  spec rate = portions[0].rate
  spec amount = net(portions, rate)
  spec value = if (amount >= 0) == (direction == :up) { rate.high } else { rate.low }
  spec others = portions.filter(portion => portion.rate != rate)
  claim weigh(portions, extreme(portions, direction))
    == amount * value + weigh(others, extreme(others, direction))

  (whole, rest) = (extreme(portions, direction), extreme(others, direction))
  take_out_factor(portions, rate, whole)
  prove every portion in others { whole.grams(portion.rate) == rest.grams(portion.rate) }
}
