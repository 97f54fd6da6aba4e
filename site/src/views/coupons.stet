// The planned changes, drawn as coupons to clip on to the receipt.
import icons { Icon }
import ../forms/editor
import ../rules/household { Coupon }
import ../rules/receipt { Offer }
import ../samples/ideas { ideas_for }
import ../store
import ../wording { listed, price_tag }
import ./worth { Worth }

pub view CouponBook() {
  <ul class="book" tabindex="-1">
    for offer in store.totals.offers { <CouponCard offer={offer}/> }
  </ul>
  <div class="row">
    <button class="primary" on.click={editor.add_coupon()}>
      <Icon name={icons.plus}/>"Add a coupon"
    </button>
    for idea in ideas_for(store.home) {
      <button class="idea" on.click={editor.edit_coupon(idea.id(), idea.coupon(store.home))}>
        <Icon name={icons.lightbulb}/>{idea.title}
      </button>
    }
  </div>
}

view CouponCard(offer: Offer) {
  live coupon = offer.coupon
  live section = store.home.section_of([offer.id])
  live alternatives = store.home.coupon_names(store.home.alternatives(offer.id))

  <li class="coupon" class.clipped={@coupon.is_clipped} data-category={@section}>
    <p class="stub">
      <strong>"{@coupon.percent}%"</strong>
      if @coupon.swap is none { " less" } else { " swap" }
    </p>
    <div class="face">
      <h3>{@coupon.name}</h3>
      <p class="terms">{terms(@coupon)}</p>
      <Worth offer={offer}/>
      if not @alternatives.is_empty() {
        <p class="note alternatives"><strong>"Either/or"</strong>" with {listed(@alternatives)}"</p>
      }
      <footer>
        <label class="clip">
          <input
            type="checkbox"
            aria-label="Clip on {@coupon.name}"
            checked={@coupon.is_clipped}
            on.change={store.set_clipped(offer.id, checked)}
          />
          "Clip on"
        </label>
        <p class="price" class.unknown={@coupon.price is none}>{price_tag(@coupon.price)}</p>
        <button
          class="ghost small"
          aria-label="Edit coupon {@coupon.name}"
          on.click={editor.edit_coupon(offer.id, @coupon)}
        >
          "Edit"
        </button>
      </footer>
    </div>
    <span class="fastener">
      <Icon name={if @coupon.is_clipped { icons.paperclip } else { icons.scissors }}/>
    </span>
  </li>
}

fn terms(coupon: Coupon) -> Text {
  names = store.home.lines_of(coupon).map(line => line.name)
  if names.is_empty() { return "Its lines are no longer on the receipt." }
  swap = coupon.swap else return listed(names)
  "{listed(names)} → {store.home.factors.get(swap.to)?.name else "a deleted factor"}"
}
