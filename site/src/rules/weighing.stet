// Turns amounts of things into a range of CO₂e.
import big { Integer }
import ./household { FactorId }
import ./range { Direction, ExactRange }

part proofs/weighing

// An emission factor, in grams for each unit. The id tells apart factors that have the same ends.
pub data Rate { factor_id: FactorId, low: Int, high: Int } where 0 <= low <= high

// One way that the factors might really be. With enough `but`s it gives each its own grams. Only
// claims use it.
pub type Truth = all_low | all_high | but(rate: Rate, grams: Int, others: Truth)

pub spec fn Truth.grams(self, rate: Rate) -> Int {
  claim rate.low <= result <= rate.high

  match self {
    :all_low => rate.low
    :all_high => rate.high
    :but(which, value, _) if which == rate and rate.low <= value <= rate.high => value
    :but(_, _, others) => others.grams(rate)
  }
}

// Some amount of one thing. In a saving, what's given up is positive and what's taken up instead is
// negative.
pub data Portion { rate: Rate, amount: Integer }

pub spec fn weigh(portions: [Portion], truth: Truth) -> Int {
  portions.sum(portion => portion.amount.value() * truth.grams(portion.rate))
}

// The factors that make these portions weigh least, or most.
pub spec fn extreme(portions: [Portion], direction: Direction) -> Truth {
  decreases portions.size

  rate = portions.first()?.rate else return :all_low
  value = if (net(portions, rate) >= 0) == (direction == :up) { rate.high } else { rate.low }
  :but(rate, value, extreme(portions.filter(portion => portion.rate != rate), direction))
}

pub spec fn none_is_negative(portions: [Portion]) -> Bool {
  every portion in portions { portion.amount.value() >= 0 }
}

// A factor has one true value, though we don't know which. So its amounts are netted before they're
// weighed: 100 km less and then 30 km more is as uncertain as 70 km, and not as 130.
pub fn weight_range(portions: [Portion]) -> ExactRange {
  claim result.low.value() <= result.high.value()
  claim every truth: Truth {
    result.low.value() <= weigh(portions, truth) <= result.high.value()
  }

  claim result.low.value() == weigh(portions, extreme(portions, :down))
  claim result.high.value() == weigh(portions, extreme(portions, :up))
  claim result.low.value() + result.high.value()
    == weigh(portions, :all_low) + weigh(portions, :all_high)
  claim if none_is_negative(portions) {
    result.low.value() == weigh(portions, :all_low) and result.low.value() >= 0
  }

  zero = Integer.from_int(0)
  first = portions.first() else return ExactRange { low: zero, high: zero }
  others = portions.filter(portion => portion.rate != first.rate)
  proof ends_by_factor(portions, first.rate)
  proof extreme_by_factor(portions, :down)
  proof extreme_by_factor(portions, :up)
  first.rate.times(net_amount(portions, first.rate)).plus(weight_range(others))
}

fn net_amount(portions: [Portion], rate: Rate) -> Integer {
  claim result.value() == net(portions, rate)

  var total = Integer.from_int(0)
  for portion in portions {
    if portion.rate == rate { total = total.add(portion.amount) }
  }

  total
}

fn Rate.times(self, amount: Integer) -> ExactRange {
  if amount.negative {
    ExactRange { low: amount.mul_int(@high), high: amount.mul_int(@low) }
  } else {
    ExactRange { low: amount.mul_int(@low), high: amount.mul_int(@high) }
  }
}
