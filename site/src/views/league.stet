// The coupons in order of what they'd save.
import ../rules/household { CouponId }
import ../rules/ranking { ranked, ranked_sets, verdict }
import ../rules/receipt { CouponSet, Offer }
import ../store
import ../wording { listed }
import ./bars { RangeBar, Scale }
import ./worth { Saving, Worth }

pub view Verdict() {
  found = verdict(store.totals.offers, store.totals.sets) else return
  is_set = found.best.ids.size > 1

  <p class="verdict">
    <strong>{quoted(found.best.ids)}</strong>
    if found.rival is some(rival) {
      if is_set { " look like they matter most together" } else { " looks like it matters most" }
      ", though {quoted(rival.ids)}"
      if rival.ids.size > 1 { " together" }
      " can't be ruled out."
    } else if is_set {
      " matter most together."
    } else {
      " matters most."
    }
  </p>
}

fn quoted(ids: [CouponId]) -> Text { listed(store.home.coupon_names(ids).map(name => "“{name}”")) }

pub view League() {
  live offers = ranked(store.totals.offers)
  live sets = ranked_sets(store.totals.sets)
  live savings = @offers.flat_map(it => [it.alone, it.adds]) + @sets.map(it => it.saves)
  live scale = Scale(@savings.filter_map(it => it.range()))

  <section class="sheet">
    <header>
      <h2>"What matters most"</h2>
      <p>
        "The thick bar is what a change adds once your other clipped coupons are made, and the thin one is what it would save alone. Hatching runs from low to high."
      </p>
    </header>
    <ol>
      for offer in @offers { <Place offer={offer} scale={@scale}/> }
    </ol>
    if not @sets.is_empty() {
      <header class="sets">
        <h3>"Coupons that overlap"</h3>
        <p>
          "Clipped coupons that share a line are a set. Its saving takes in what each of them adds above, and their overlap."
        </p>
      </header>
      <ol>
        for set in @sets key set.ids[0] { <SetPlace set={set} scale={@scale}/> }
      </ol>
    }
  </section>
}

view Place(offer: Offer, scale: Scale) {
  <li class="place" data-category={store.home.section_of([offer.id])}>
    <div>
      <p class="title">
        <span class="name">{offer.coupon.name}</span>
        if offer.coupon.is_clipped { <span class="badge success">"clipped"</span> }
      </p>
      if offer.adds.range() is some(adds) { <RangeBar class="adds" weight={adds} scale={scale}/> }
      if offer.alone.range() is some(alone) {
        <RangeBar class="alone" weight={alone} scale={scale}/>
      }
    </div>
    <Worth offer={offer}/>
  </li>
}

view SetPlace(set: CouponSet, scale: Scale) {
  <li class="set" data-category={store.home.section_of(set.ids)}>
    <div>
      <p class="title"><span class="name">{listed(store.home.coupon_names(set.ids))}</span></p>
      if set.saves.range() is some(saves) { <RangeBar class="adds" weight={saves} scale={scale}/> }
    </div>
    <Saving saved={set.saves}/>
  </li>
}
