// Turns amounts of things into a range of CO₂e.
import ./household { FactorId }
import ./range { Range }

part proofs/pricing

// An emission factor, in grams for each unit. The id tells apart factors that have the same ends.
pub data Rate { factor_id: FactorId, low: Int, high: Int } where 0 <= low <= high

// Some amount of one thing, in 100,000ths of its unit. In a saving, what's given up is positive and
// what's taken up instead is negative.
pub data Portion { rate: Rate, amount: i128 }

pub spec fn Portion.lowest(self) -> Int { @amount * @rate.low }
pub spec fn Portion.highest(self) -> Int { @amount * @rate.high }
pub spec fn Portion.twice_middle(self) -> Int { @amount * (@rate.low + @rate.high) }

spec fn none_is_negative(portions: [Portion]) -> Bool {
  every portion in portions { portion.amount >= 0 }
}

// A factor has one true value, though we don't know which. So its amounts are netted before they're
// priced: 100 km less and then 30 km more is as uncertain as 70 km, and not as 130.
pub fn price(portions: [Portion]) -> Range {
  claim result.low <= result.high
  claim if none_is_negative(portions) {
    result.low == portions.sum(portion => portion.lowest())
      and result.high == portions.sum(portion => portion.highest())
  }

  claim if none_is_negative(portions) { result.low >= 0 }
  claim result.twice_middle() == portions.sum(portion => portion.twice_middle())

  first = portions.first() else return Range {}
  same = portions.filter(portion => portion.rate == first.rate)
  others = portions.filter(portion => portion.rate != first.rate)
  proof ends_by_factor(portions, first.rate)
  first.rate.times(same.sum(portion => portion.amount)).plus(price(others))
}

fn Rate.times(self, amount: i128) -> Range {
  if amount >= 0 {
    Range { low: amount * @low, high: amount * @high }
  } else {
    Range { low: amount * @high, high: amount * @low }
  }
}

// Wherever each factor's true value lies between its ends, the true weight is inside the range.
pub proof fn range_holds_the_truth(portions: [Portion], true_value: fn(Rate) -> Int) {
  require every portion in portions {
    portion.rate.low <= true_value(portion.rate) <= portion.rate.high
  }

  spec true_weight = portions.sum(portion => portion.amount * true_value(portion.rate))
  claim price(portions).low <= true_weight <= price(portions).high

  first = portions.first() else return
  take_out_factor(portions, first.rate, true_value)
  net = portions.filter(portion => portion.rate == first.rate).sum(portion => portion.amount)
  product_is_between(net, first.rate.low, true_value(first.rate), first.rate.high)
  range_holds_the_truth(portions.filter(portion => portion.rate != first.rate), true_value)
}
