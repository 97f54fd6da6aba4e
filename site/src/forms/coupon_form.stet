import unicode
import widgets/combobox { Option }
import ../rules/household {
  Coupon, CouponId, FactorId, LineId, Percent, Price, Ratio, Swap, TwoPlaces, Unit,
}
import ../rules/receipt { try_out }
import ../store
import ../views/worth { Worth }
import ../wording { listed }
import ./form_dialog { FormDialog }
import ./inputs { DecimalField, FactorOptions, Picker, WholeField, picks }

table Mistake | message: Str {
  no_lines    | "Choose at least one line for it to change."
  mixed_units | "To be swapped together, lines have to be measured in the same unit."
  mixed_rates | "To be swapped together, lines need factors that are per the same unit."
  no_factor   | "Its factor has been deleted, so choose another."
  no_ratio    | "Say how much of the new thing it takes."
}

// Edits the coupon that has this id, or else adds it. The fields begin with what's in `start`.
pub view CouponForm(id: CouponId, start: Coupon, on.close) {
  var is_new = not store.home.coupons.has(id)
  var name = start.name
  var percent: Percent = start.percent
  var swap_to = start.swap.map(swap => Text(swap.to)) else ""
  var has_lost_factor = is_deleted(@swap_to)
  var price: Price? = start.price
  var problem: Text? = none

  // A ratio that was given for one pair of units means nothing for another.
  var ratios = saved_ratios(start)

  live line_picks = picks(
    "Lines it changes",
    store.home.lines.map((key, line) => Option { value: Text(key), label: line.name }),
    start.lines.map(line => Text(line)),
  )
  live alternative_picks = picks(
    "Its alternatives",
    store.home.coupons
      .filter((other, _) => other != id)
      .map((other, coupon) => Option { value: Text(other), label: coupon.name }),
    store.home.alternatives(id).map(other => Text(other)),
  )

  live lines = store.home.lines.filter((line, _) => @line_picks.values.has(Text(line)))
  live replacement = store.home.factors.get(FactorId(@swap_to))
  live units = (swap_unit(), @replacement?.unit)
  live alternatives = @alternative_picks.values.map(other => CouponId(other))
  live draft: Coupon? = read_fields() catch _ { none }

  // The ratio for a deleted factor may have been anything, so 1 would only be a guess.
  fn ratio_for(from: Unit, to: Unit) -> Ratio? {
    if @ratios.get((from, to)) is some(given) { return given }
    if from == to and not @has_lost_factor { 1 } else { none }
  }

  fn choose_factor(chosen: Str) {
    if is_deleted(@swap_to) { @has_lost_factor = true }
    @swap_to = chosen
  }

  // Only unknown lines in miles leave any choice.
  fn swap_unit() -> Unit? {
    first = try @lines.values().first()
    preferred: List<Unit?> = [start.swap?.from, @replacement?.unit, :km]
    preferred.filter_map(it => it).first_where(unit => suits_all(unit)) else first.counted_unit()
  }

  fn suits_all(unit: Unit) -> Bool { @lines.all((_, line) => store.home.suits_swap(line, unit)) }

  fn read_fields() -> Coupon {
    if @lines.is_empty() { fail Mistake.no_lines }
    Coupon {
      name: unicode.trim(@name),
      lines: @lines.keys(),
      percent: @percent,
      swap: if @swap_to.is_empty() { none } else { read_swap() },
      is_clipped: store.home.coupons.get(id)?.is_clipped else true,
      price: @price,
      // Saving works this out from its alternatives.
      choice: none,
    }
  }

  fn read_swap() -> Swap {
    (some(from), some(to)) = @units else fail Mistake.no_factor
    if not suits_all(from) {
      are_all_miles = @lines.all((_, line) => line.unit == :mile)
      fail if are_all_miles { Mistake.mixed_rates } else { Mistake.mixed_units }
    }

    Swap { from, to: FactorId(@swap_to), ratio: ratio_for(from, to) else fail Mistake.no_ratio }
  }

  fn save() {
    if (@line_picks.problem else @alternative_picks.problem) is some(message) {
      return refuse(message)
    }

    coupon = read_fields() catch mistake { return refuse(mistake.message) }
    if coupon.name.is_empty() { return refuse("Give it a name.") }
    store.save_coupon(id, coupon, @alternatives)
    on.close()
  }

  fn refuse(message: Str) { @problem = message }

  <FormDialog
    subject={:coupon(id)}
    title={if @is_new { "Add a coupon" } else { "Edit coupon" }}
    problem={@problem}
    can_delete={not @is_new}
    on.save={save()}
    on.delete={store.delete_coupon(id)}
    on.close={on.close()}
  >
    <label>
      "Name" <input autofocus maxlength="60" placeholder="Drive less" value={edit @name}/>
    </label>
    <Picker field={@line_picks} placeholder="Choose from your receipt"/>
    <label>
      "How much of them: {@percent}%"
      <input type="range" aria-label="How much of them" min="1" max="100" value={edit @percent}/>
    </label>
    <label>
      "Swap that for"
      <select value={@swap_to} on.change={choose_factor(value)}>
        <option value="">"Nothing, we'll just use less"</option>
        if is_deleted(@swap_to) {
          <option value={@swap_to}>"A deleted factor"</option>
        }
        <FactorOptions first={@lines.values().first()?.category else :trips}/>
      </select>
    </label>
    if @units is (some(from), some(to)) {
      <RatioField
        key={(from, to)}
        from={from}
        to={to}
        start={ratio_for(from, to)}
        on.enter={@ratios[(from, to)] = value}
      />
    }
    <WholeField
      label="Price"
      hint="What it costs up front, at most 1,000,000. Enter 0 if it's free."
      placeholder="Unknown"
      value={edit @price}
    />
    if @alternative_picks.is_needed {
      <Picker field={@alternative_picks} placeholder="Coupons that you'd do instead, if any"/>
      <RestOfChoice id={id} named={@alternatives}/>
    }
    if @draft is some(coupon) {
      <div class="preview"><Worth offer={try_out(store.home, id, coupon, @alternatives)}/></div>
    }
  </FormDialog>
}

fn saved_ratios(coupon: Coupon) -> Map<(Unit, Unit), Ratio?> {
  var ratios = Map<(Unit, Unit), Ratio?>()
  if coupon.swap is some(swap) and store.home.factors.get(swap.to) is some(factor) {
    ratios[(swap.from, factor.unit)] = swap.ratio
  }

  ratios
}

fn is_deleted(swap_to: Str) -> Bool {
  not swap_to.is_empty() and not store.home.factors.has(FactorId(swap_to))
}

view RestOfChoice(id: CouponId, named: [CouponId]) {
  live brought = store.home.joined_by(id, named).filter(other => not named.has(other))

  if not @brought.is_empty() {
    <p class="muted">"That choice also has {listed(store.home.coupon_names(@brought))}."</p>
  }
}

view RatioField(from: Unit, to: Unit, start: Ratio?, on.enter: Ratio?) {
  var ratio = start

  <DecimalField
    label="Each {from.one} becomes"
    places={TwoPlaces.places}
    hint={ratio_hint(from, to)}
    value={edit @ratio}
    on.input={on.enter(@ratio)}
  >
    <span>{to.many}</span>
  </DecimalField>
}

table ratio_hint(from: Unit, to: Unit) -> Str {
  :km      | :seat_km => "One seat-km for each person who was in the car."
  :seat_km | :km      => "If four people would share one car, that's 0.25."
  :kwh     | :kwh     => "Usually 1, but about 0.3 for a heat pump in place of a boiler."
  else                => "How much of the new thing does the same job."
}
