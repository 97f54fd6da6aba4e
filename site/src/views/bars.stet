import ../rules/range { Range, Weight }

// The axis that some bars share. It always includes zero.
pub type Scale { from: Weight, to: Weight }

pub fn Scale.new(ranges: [Range]) -> Scale {
  var scale = Scale { from: 0, to: 1 }
  for it in ranges {
    scale = Scale { from: min(scale.from, it.low), to: max(scale.to, it.high) }
  }

  scale
}

fn Scale.percent(self, length: Weight) -> F64 {
  span = @to - @from

  // A length that's too large to multiply has a span that's large enough to divide.
  thousandths = length.checked_mul(1000).map(it => it / span) else length / (span / 1000)
  F64(Int(thousandths)) / 10.0
}

// The bar is solid as far as it's certain, and hatched across its range, with a tick at the middle.
// The same figures are always printed beside it, so screen readers skip it.
pub view RangeBar(weight: Range, scale: Scale, ...span) {
  <span class="bar" aria-hidden="true" ...>
    <Stretch class="certain" from={min(0, weight.high)} to={max(0, weight.low)} scale={scale}/>
    <Stretch class="possible" from={weight.low} to={weight.high} scale={scale}/>
    <Stretch class="tick" from={weight.middle} to={weight.middle} scale={scale}/>
  </span>
}

view Stretch(from: Weight, to: Weight, scale: Scale, ...span) {
  <span
    style.left="{scale.percent(from - scale.from)}%"
    style.width="{scale.percent(to - from)}%"
    ...
  ></span>
}
