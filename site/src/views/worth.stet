// What a coupon saves, as its card, its form and the ranking all show it.
import ../rules/estimate { Estimate }
import ../rules/receipt { Offer }
import ../wording { listed, saving, saving_range }

pub view Worth(offer: Offer) {
  <div class="worth">
    <Saving saved={offer.adds}/>
    if saving(offer.alone) != saving(offer.adds) {
      <p class="note">"That's with your other coupons. {saving(offer.alone)} alone."</p>
    }
    if not offer.unknown_lines.is_empty() {
      <p class="note warning">
        "It lacks a factor for {listed(offer.unknown_lines)}, so nothing is taken off there."
      </p>
    }
  </div>
}

pub view Saving(saved: Estimate) {
  <p class="saving">
    <strong>{saving(saved)}</strong>
    if saved.range() is some(range) { <span class="ends">" ({saving_range(range)})"</span> }
  </p>
}
