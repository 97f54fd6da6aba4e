// A weight of CO₂e that's only known to lie between two ends.
import big { Integer }

// A weight is a whole number of very small parts, so sums are exact.
pub type Weight = i128

// A line with one coupon comes to whole micrograms. At 5,040 parts to each, that can be halved and
// then split between up to ten people with nothing left over. Miles need parts 125 times smaller.
pub const parts_per_kg = 125 * 5040 * 1_000_000_000

// Where the page prints a single figure, it's the middle.
pub data Range { low: Weight, middle: Weight, high: Weight }

pub const nothing = Range { low: 0, middle: 0, high: 0 }

pub type Figure = low | middle | high

pub spec fn Range.at(self, figure: Figure) -> Int {
  match figure {
    :low => @low
    :middle => @middle
    :high => @high
  }
}

pub fn Range.plus(self, other: Range) -> Range {
  Range { low: @low + other.low, middle: @middle + other.middle, high: @high + other.high }
}

// A range that's still being worked out, in fractions of a part that are as small as it needs.
pub data ExactRange { low: Integer, high: Integer }

pub fn ExactRange.plus(self, other: ExactRange) -> ExactRange {
  ExactRange { low: @low.add(other.low), high: @high.add(other.high) }
}

pub type Direction = down | up

// Rounds to whole parts, of `scale` fractions each. The ends go outward.
pub fn ExactRange.rounded(self, scale: Integer, middle: Direction) -> Range {
  proved require scale.value() > 0
  claim result.low == divided(@low.value(), scale.value(), :down)
  claim result.high == divided(@high.value(), scale.value(), :up)
  claim result.middle == divided(@low.value() + @high.value(), 2 * scale.value(), middle)

  Range {
    low: divide(@low, scale, :down),
    middle: divide(@low.add(@high), scale.mul_int(2), middle),
    high: divide(@high, scale, :up),
  }
}

pub spec fn divided(exact: Int, scale: Int, direction: Direction) -> Int {
  require scale > 0
  claim if direction == :down { result * scale <= exact < (result + 1) * scale }
  claim if direction == :up { (result - 1) * scale < exact <= result * scale }

  if direction == :down { exact.floor_div(scale) } else { -(-exact).floor_div(scale) }
}

fn divide(exact: Integer, scale: Integer, direction: Direction) -> Weight {
  proved require scale.value() > 0
  claim result == divided(exact.value(), scale.value(), direction)

  division = exact.div_rem_floor(scale) else panic("a scale is above zero")
  whole = division.quotient.to_i128() else panic("the household's limits keep a weight small")
  if direction == :up and not division.remainder.is_zero() { whole + 1 } else { whole }
}
