// The coupons in order of what they'd save.
import ../rules/ranking { ranked, verdict }
import ../rules/receipt { Offer }
import ../store
import ./bars { RangeBar, Scale }
import ./coupons { Worth }

pub view Verdict() {
  found = verdict(store.totals.offers) else return

  <p class="verdict">
    <strong>"“{found.best.coupon.name}”"</strong>
    if found.rival is some(rival) {
      " looks like it matters most, though “{rival.coupon.name}” can't be ruled out."
    } else {
      " matters most."
    }
  </p>
}

pub view League() {
  live offers = ranked(store.totals.offers)
  live scale =
    Scale(@offers.filter_map(it => it.alone.range()) + @offers.filter_map(it => it.adds.range()))

  <section class="sheet">
    <header>
      <h2>"What matters most"</h2>
      <p>
        "The thick bar is what a change adds once your other clipped coupons are made, and the thin one is what it would save alone. Hatching runs from low to high."
      </p>
    </header>
    <ol>
      for offer in @offers { <Place offer={offer} scale={@scale}/> }
    </ol>
  </section>
}

view Place(offer: Offer, scale: Scale) {
  <li class="place" data-category={store.home.lines_of(offer.coupon).first()?.category}>
    <div>
      <p class="title">
        <span class="name">{offer.coupon.name}</span>
        if offer.coupon.is_clipped { <span class="badge success">"clipped"</span> }
      </p>
      if offer.adds.range() is some(adds) { <RangeBar class="adds" weight={adds} scale={scale}/> }
      if offer.alone.range() is some(alone) {
        <RangeBar class="alone" weight={alone} scale={scale}/>
      }
    </div>
    <Worth offer={offer}/>
  </li>
}
