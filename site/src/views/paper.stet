// The receipt itself.
import icons { Icon }
import ../forms/editor
import ../rules/estimate { Estimate }
import ../rules/household { Category }
import ../rules/receipt { Entry }
import ../store
import ../wording { discount, kg, kg_estimate, kg_range, listed, marked, money }
import ./bars { RangeBar, Scale }

pub view Paper() {
  live scale = Scale(store.totals.entries.filter_map(entry => entry.weights?.now))

  <article class="paper light" aria-label="Receipt" tabindex="-1">
    <header>
      <h2>{store.home.name}</h2>
      <p>{store.home.people.values().join(" · ")}</p>
      <p>"One year, in kg of CO₂e"</p>
    </header>
    for category in Category.all { <Aisle category={category} scale={@scale}/> }
    <section>
      <Total class="subtotal" label="Subtotal" total={store.totals.now}/>
    </section>
    if not store.totals.clipped().is_empty() { <Discounts/> }
    <Unknowns/>
    <footer>
      <p>
        "Each single figure is the middle of its range. Figures are rounded, so a column can be off by a few kg."
      </p>
      <div class="barcode"></div>
      <p>"Thank you for counting"</p>
    </footer>
  </article>
}

view Aisle(category: Category, scale: Scale) {
  live entries = store.totals.entries_in(category)

  <section class="aisle" data-category={category}>
    <h3 class="pair">
      <span>{category.title}</span>
      if not @entries.is_empty() {
        <span class="figure">{kg_estimate(store.totals.total_of(category))}</span>
      }
    </h3>
    <ul>
      for entry in @entries { <li><Item entry={entry} scale={scale}/></li> }
    </ul>
    <button class="plain add" on.click={editor.add_line(category)}>
      <Icon name={icons.plus}/>"Add a {category.noun}"
    </button>
  </section>
}

view Item(entry: Entry, scale: Scale) {
  live factor_name = store.home.factor_of(entry.line)?.name else "no factor"

  <button
    class="plain item"
    aria-haspopup="dialog"
    on.click={editor.edit_line(entry.id, entry.line.category)}
  >
    <span class="pair">
      <span class="name">{entry.line.name}<Icon class="pencil" name={icons.pencil}/></span>
      if entry.weights is some(weights) {
        <span class="figure">{kg(weights.now.middle)}</span>
      } else {
        <mark class="figure">"unknown"</mark>
      }
    </span>
    <small class="pair">
      <span class="working">"{wording.line_amount(entry.line)} · {@factor_name}"</span>
      if entry.weights is some(weights) { <span class="ends">{kg_range(weights.now)}</span> }
    </small>
    if sharing_note(entry) is some(note) { <small class="sharing">{note}</small> }
    if store.home.lacks_seats(entry.line) { <small><mark>"More people than seats"</mark></small> }
    if entry.weights is some(weights) {
      <RangeBar class="gauge" weight={weights.now} scale={scale}/>
      planned = entry.with_coupons()
      if planned != :known(weights.now) {
        <small class="pair after">
          <span><Icon name={icons.paperclip}/>"with coupons"</span>
          <span>"{kg_estimate(planned)} ({kg_range(weights.planned)})"</span>
        </small>
      }
    }
  </button>
}

// Everyone shares most bills and meals, so that's only worth saying of a trip.
fn sharing_note(entry: Entry) -> Text? {
  names = store.home.sharers(entry.line).map(id => store.home.people[id])
  if names.size < store.home.people.size {
    return if names.size == 1 { "Just {names[0]}" } else { "{listed(names)}, counted once" }
  }

  if names.size > 1 and entry.line.category == :trips { "Everyone, counted once" } else { none }
}

view Discounts() {
  live overlap = store.totals.overlap()

  <section class="discounts">
    <h3>"Coupons"</h3>
    <small>"Each is what it adds once the others are made."</small>
    <ul>
      for offer in store.totals.clipped() {
        <li class="discount">
          <p class="pair">
            <span class="name">{offer.coupon.name}</span>
            <span class="figure">{marked(offer.adds, saved => discount(saved.middle))}</span>
          </p>
          if offer.adds.range() is some(saved) {
            <small class="pair">
              <span>"saves"</span><span class="ends">{kg_range(saved)}</span>
            </small>
          }
        </li>
      }
      if @overlap != 0 {
        <li class="discount">
          <p class="pair">
            <span class="name">"Overlap, counted once"</span>
            <span class="figure">{discount(@overlap)}</span>
          </p>
          <small>"where coupons work on the same line"</small>
        </li>
      }
    </ul>
  </section>
  <section><Total class="new-total" label="New total" total={store.totals.planned}/></section>
  <TotalPrice/>
}

view TotalPrice() {
  live unpriced = store.totals.clipped().filter(it => it.coupon.price is none)

  <section class="total total-price">
    <p class="pair">
      <span>"Price of coupons"</span><span class="figure">{money(store.totals.cost())}</span>
    </p>
    <small>"What they cost up front, in money."</small>
    if not @unpriced.is_empty() {
      <small class="unpriced">
        <mark>"Unknown, not free:"</mark>" {listed(@unpriced.map(it => it.coupon.name))}."
      </small>
    }
  </section>
}

view Total(label: Str, total: Estimate, ...div) {
  <div class="total" ...>
    <p class="pair"><span>{label}</span><span class="figure">{kg_estimate(total)}</span></p>
    if total.range() is some(range) {
      <small class="pair">
        <span>"low to high"</span><span class="ends">{kg_range(range)}</span>
      </small>
    }
  </div>
}

view Unknowns() {
  live names = store.totals.unknown_entries().map(entry => entry.line.name)
  live swaps = store.totals.unknown_swaps().map(offer => offer.coupon.name)

  if not @names.is_empty() or not @swaps.is_empty() {
    <section class="unknowns">
      <h3><mark>"+ ? Unknown, not zero"</mark></h3>
      if not @names.is_empty() {
        <p>"With no factor, the totals leave out: {listed(@names)}."</p>
      }
      if not @swaps.is_empty() {
        <p>"The new total could go either way, for lack of a factor for: {listed(@swaps)}."</p>
      }
    </section>
  }
}
