// Turns amounts of things into a range of CO₂e.
import ./household { FactorId }
import ./range { Range }

// An emission factor, in grams for each unit. The id tells apart factors that have the same ends.
pub data Rate { factor_id: FactorId, low: Int, high: Int } where 0 <= low <= high

// Some amount of one thing, in 100,000ths of its unit. In a saving, what's given up is positive and
// what's taken up instead is negative.
pub data Portion { rate: Rate, amount: i128 }

pub spec fn Portion.twice_middle(self) -> Int { @amount * (@rate.low + @rate.high) }

// A factor has one true value, though we don't know which. So its amounts are netted before they're
// priced: 100 km less and then 30 km more is as uncertain as 70 km, and not as 130.
pub fn price(portions: [Portion]) -> Range {
  claim result.low <= result.high
  claim if portions.all(portion => portion.amount >= 0) { result.low >= 0 }
  claim result.twice_middle() == portions.sum(portion => portion.twice_middle())

  first = portions.first() else return Range {}
  same = portions.filter(portion => portion.rate == first.rate)
  others = portions.filter(portion => portion.rate != first.rate)
  proof take_out_factor(portions, first.rate, rate => rate.low + rate.high)
  first.rate.times(same.sum(portion => portion.amount)).plus(price(others))
}

fn Rate.times(self, amount: i128) -> Range {
  if amount >= 0 {
    Range { low: amount * @low, high: amount * @high }
  } else {
    Range { low: amount * @high, high: amount * @low }
  }
}

// Wherever each factor's true value lies between its ends, the true weight is inside the range.
pub proof fn range_holds_the_truth(portions: [Portion], true_value: fn(Rate) -> Int) {
  require every portion in portions {
    portion.rate.low <= true_value(portion.rate) <= portion.rate.high
  }

  spec true_weight = portions.sum(portion => portion.amount * true_value(portion.rate))
  claim price(portions).low <= true_weight <= price(portions).high

  first = portions.first() else return
  take_out_factor(portions, first.rate, true_value)
  net = portions.filter(portion => portion.rate == first.rate).sum(portion => portion.amount)
  product_is_between(net, first.rate.low, true_value(first.rate), first.rate.high)
  range_holds_the_truth(portions.filter(portion => portion.rate != first.rate), true_value)
}

proof fn take_out_factor(portions: [Portion], rate: Rate, value: fn(Rate) -> Int) {
  spec same = portions.filter(portion => portion.rate == rate)
  spec others = portions.filter(portion => portion.rate != rate)
  claim portions.sum(portion => portion.amount * value(portion.rate))
    == same.sum(portion => portion.amount) * value(rate)
      + others.sum(portion => portion.amount * value(portion.rate))

  if portions.size > 0 { take_out_factor(portions[..portions.size - 1], rate, value) }
}

proof fn product_is_between(amount: Int, low: Int, value: Int, high: Int) {
  require low <= value <= high
  claim if amount >= 0 { amount * low <= amount * value <= amount * high }
  claim if amount < 0 { amount * high <= amount * value <= amount * low }
}
