// A figure that some lines may be missing from. Every total on the page is one of these, so what's
// unknown goes wherever the number goes.
import ./range { Figure, Range, nothing }

pub type Estimate = known(Range) | partly_known(Range) | unknown

// `range` is the sum of the parts that are known.
pub fn Estimate.new(range: Range, known_parts: Int, unknown_parts: Int) -> Estimate {
  if unknown_parts == 0 { return :known(range) }
  if known_parts == 0 { :unknown } else { :partly_known(range) }
}

pub fn Estimate.sum(parts: [Range?]) -> Estimate {
  claim (result is :known(_)) == parts.all(part => part is not none)
  claim (result is :unknown) == (parts.size > 0 and parts.all(part => part is none))
  claim every figure: Figure {
    result.counted().at(figure) == parts.sum(part => (part else nothing).at(figure))
  }

  var total = nothing
  for part in parts {
    if part is some(range) { total = total.plus(range) }
  }

  Estimate(total, parts.count(part => part is not none), parts.count(part => part is none))
}

pub fn Estimate.incomplete_if(self, has_gap: Bool) -> Estimate {
  claim result.range() == @range()
  claim (result is :known(_)) == (self is :known(_) and not has_gap)

  if has_gap and self is :known(range) { :partly_known(range) } else { self }
}

pub fn Estimate.range(self) -> Range? {
  claim if result is some(range) {
    self == :known(range) or self == :partly_known(range)
  } else {
    self == :unknown
  }

  match self {
    :known(range) | :partly_known(range) => range
    :unknown => none
  }
}

// What it contributes to a sum, which leaves out whatever is unknown.
pub spec fn Estimate.counted(self) -> Range { @range() else nothing }
