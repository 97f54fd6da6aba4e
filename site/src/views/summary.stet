// The three headline figures, which stay in sight while coupons are clipped.
import ../rules/estimate { Estimate }
import ../store
import ../wording { headline, headline_range }
import ./bars { RangeBar, Scale }

pub view Summary() {
  live saved = store.totals.saved()
  live scale = Scale([store.totals.now, store.totals.planned, @saved].filter_map(it => it.range()))
  live clipped = store.totals.clipped().size
  live unknown = store.totals.unknown_entries().size

  <section class="summary" aria-label="Totals" aria-live="polite">
    <dl>
      <Headline class="now" label="Your year now" total={store.totals.now} scale={@scale}/>
      <Headline
        class="planned"
        label="With {@clipped.with_noun("coupon", "coupons")}"
        total={store.totals.planned}
        scale={@scale}
      />
      <Headline class="saved" label="You'd save" total={@saved} scale={@scale}/>
    </dl>
    if @unknown > 0 {
      <p class="caveat">
        <mark>"+ ?"</mark>
        " is {@unknown.with_noun("line", "lines")} with no emission factor: unknown, not zero."
      </p>
    }
  </section>
}

view Headline(label: Str, total: Estimate, scale: Scale, ...div) {
  <div class="headline" ...>
    <dt>{label}</dt>
    <dd class="figure">{headline(total)}</dd>
    if total.range() is some(range) {
      <dd class="ends">{headline_range(range)}</dd>
      <dd class="drawing"><RangeBar weight={range} scale={scale}/></dd>
    }
  </div>
}
