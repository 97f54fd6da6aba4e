import unicode
import widgets/combobox { Option }
import ../rules/given_swap { GivenSwap }
import ../rules/household {
  Coupon, CouponId, FactorId, Line, Percent, Price, Ratio, TwoPlaces, Unit,
}
import ../rules/receipt { try_out }
import ../rules/refusal { Refusal }
import ../store
import ../views/worth { Worth }
import ../wording { listed }
import ./form_dialog { FormDialog }
import ./inputs { DecimalField, FactorOptions, Picker, WholeField, picks }

// Edits the coupon that has this id, or else adds it. The fields begin with what's in `start`.
pub view CouponForm(id: CouponId, start: Coupon, on.close) {
  var is_new = not store.home.coupons.has(id)
  var name = start.name
  var percent: Percent = start.percent
  var swap = GivenSwap.saved_in(start, store.home)
  var price: Price? = start.price
  var problem: Text? = none

  live line_picks = picks(
    "Lines it changes",
    store.home.lines.map((key, line) => Option { value: Text(key), label: line.name }),
    start.lines.map(line => Text(line)),
  )
  live alternative_picks = picks(
    "Its alternatives",
    store.home.coupons
      .filter((other, _) => other != id)
      .map((other, coupon) => Option { value: Text(other), label: coupon.name }),
    store.home.alternatives(id).map(other => Text(other)),
  )

  live lines = store.home.lines.filter((line, _) => @line_picks.values.has(Text(line)))
  live alternatives = @alternative_picks.values.map(other => CouponId(other))
  live draft: Coupon? = read_fields() catch _ { none }

  fn read_fields() -> Coupon {
    if @lines.is_empty() { fail Refusal("Choose at least one line for it to change.") }
    Coupon {
      name: unicode.trim(@name),
      lines: @lines.keys(),
      percent: @percent,
      swap: @swap.read(@lines.values(), store.home),
      is_clipped: store.home.coupons.get(id)?.is_clipped else true,
      price: @price,
      // Saving works this out from its alternatives.
      choice: none,
    }
  }

  fn save() {
    @line_picks.check()
    @alternative_picks.check()
    coupon = read_fields()
    if coupon.name.is_empty() { fail Refusal("Give it a name.") }
    store.save_coupon(id, coupon, @alternatives)
    on.close()
  }

  <FormDialog
    subject={:coupon(id)}
    title={if @is_new { "Add a coupon" } else { "Edit coupon" }}
    problem={@problem}
    can_delete={not @is_new}
    on.save={save() catch refusal { @problem = refusal.message }}
    on.delete={store.delete_coupon(id)}
    on.close={on.close()}
  >
    <label>
      "Name" <input autofocus maxlength="60" placeholder="Drive less" value={edit @name}/>
    </label>
    <Picker field={@line_picks} placeholder="Choose from your receipt"/>
    <label>
      "How much of them: {@percent}%"
      <input type="range" aria-label="How much of them" min="1" max="100" value={edit @percent}/>
    </label>
    <SwapFields swap={edit @swap} lines={@lines.values()}/>
    <WholeField
      label="Price"
      hint="What it costs up front, at most 1,000,000. Enter 0 if it's free."
      placeholder="Unknown"
      value={edit @price}
    />
    if @alternative_picks.is_needed {
      <Picker field={@alternative_picks} placeholder="Coupons that you'd do instead, if any"/>
      <RestOfChoice id={id} named={@alternatives}/>
    }
    if @draft is some(coupon) {
      <div class="preview"><Worth offer={try_out(store.home, id, coupon, @alternatives)}/></div>
    }
  </FormDialog>
}

view RestOfChoice(id: CouponId, named: [CouponId]) {
  live brought = store.home.joined_by(id, named).filter(other => not named.has(other))

  if not @brought.is_empty() {
    <p class="muted">"That choice also has {listed(store.home.coupon_names(@brought))}."</p>
  }
}

view SwapFields(edit swap: GivenSwap, lines: [Line]) {
  <label>
    "Swap that for"
    <select value={Text(@swap.to)} on.change={@swap.choose(FactorId(value), store.home)}>
      <option value="">"Nothing, we'll just use less"</option>
      if @swap.is_deleted(store.home) {
        <option value={Text(@swap.to)}>"A deleted factor"</option>
      }
      <FactorOptions first={lines.first()?.category else :trips}/>
    </select>
  </label>
  if @swap.units(lines, store.home) is some(units) {
    <RatioField
      key={units}
      from={units.0}
      to={units.1}
      start={@swap.ratio(units)}
      on.enter={@swap.enter(units, value)}
    />
  }
}

view RatioField(from: Unit, to: Unit, start: Ratio?, on.enter: Ratio?) {
  var ratio = start

  <DecimalField
    label="Each {from.one} becomes"
    places={TwoPlaces.places}
    hint={ratio_hint(from, to)}
    value={edit @ratio}
    on.input={on.enter(@ratio)}
  >
    <span>{to.many}</span>
  </DecimalField>
}

table ratio_hint(from: Unit, to: Unit) -> Str {
  :km      | :seat_km => "One seat-km for each person who was in the car."
  :seat_km | :km      => "If four people would share one car, that's 0.25."
  :kwh     | :kwh     => "Usually 1, but about 0.3 for a heat pump in place of a boiler."
  else                => "How much of the new thing does the same job."
}
