// The three headline figures, which stay in sight while coupons are clipped.
import ../rules/estimate { Estimate }
import ../store
import ../wording { headline, headline_range, listed }
import ./bars { RangeBar, Scale }

pub view Summary() {
  live saved = store.totals.saved()
  live scale = Scale([store.totals.now, store.totals.planned, @saved].filter_map(it => it.range()))
  live clipped = store.totals.clipped().size
  live unknown = unknown_things()

  <section class="summary" aria-label="Totals" aria-live="polite">
    <dl>
      <Headline class="now" label="Your year now" total={store.totals.now} scale={@scale}/>
      <Headline
        class="planned"
        label="With {@clipped.with_noun("coupon", "coupons")}"
        total={store.totals.planned}
        scale={@scale}
      />
      <Headline class="saved" label="You'd save" total={@saved} scale={@scale}/>
    </dl>
    if not @unknown.is_empty() {
      <p class="caveat">
        <mark>"+ ?"</mark>
        " is {listed(@unknown)} with no emission factor: unknown, not zero."
      </p>
    }
  </section>
}

// Such as "2 lines" and "1 swap".
fn unknown_things() -> List<Text> {
  (lines, swaps) = (store.totals.unknown_entries().size, store.totals.unknown_swaps().size)
  var things = List<Text>()
  if lines > 0 { things.push(lines.with_noun("line", "lines")) }
  if swaps > 0 { things.push(swaps.with_noun("swap", "swaps")) }
  things
}

view Headline(label: Str, total: Estimate, scale: Scale, ...div) {
  <div class="headline" ...>
    <dt>{label}</dt>
    <dd class="figure">{headline(total)}</dd>
    if total.range() is some(range) {
      <dd class="ends">{headline_range(range)}</dd>
      <dd class="drawing"><RangeBar weight={range} scale={scale}/></dd>
    }
  </div>
}
