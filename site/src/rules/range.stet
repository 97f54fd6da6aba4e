// A weight of CO₂e that's only known to lie between two ends.

// A weight is a whole number of very small parts, so sums are exact and only printing rounds them.
pub type Weight = i128

pub const parts_per_kg = 100_000_000

pub data Range { low: Weight = 0, high: Weight = 0 }

pub fn Range.plus(self, other: Range) -> Range {
  Range { low: @low + other.low, high: @high + other.high }
}

// Where the page prints a single figure, it's this one.
pub fn Range.middle(self) -> Weight { (@low + @high) / 2 }

// Claims compare middles by this, since it's never rounded.
pub spec fn Range.twice_middle(self) -> Int { @low + @high }
