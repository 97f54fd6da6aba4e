import browser
import page
import unicode
import widgets/combobox { Option }
import ../rules/activities { activity }
import ../rules/changes { footprint }
import ../rules/household {
  Amount, Category, FactorId, Line, LineId, PersonId, Seats, Times, TwoPlaces, Unit,
}
import ../rules/trips { is_settled, twins_of }
import ../store
import ../wording { factor_range, kg_range, line_amount, yearly_amount }
import ./factor_form { FactorForm }
import ./form_dialog { FormDialog }
import ./inputs { FactorOptions, Picker, drop_trailing_zeros }

// Edits the line that has this id, or else adds it.
pub view LineForm(id: LineId, category: Category, on.close) {
  var original = store.home.lines.get(id)
  var name = @original?.name else ""
  var factor_id = chosen_factor(@original) else ""
  var unit_if_unknown = @original?.counted_unit() else category.usual_unit
  var is_in_miles = @original?.unit == :mile
  var amount: Amount? = @original?.amount
  var times: Times? = @original?.times_a_year else 1
  var seats: Seats? = @original?.seats else 1
  var people = (@original?.people else []).map(person => Text(person))
  var new_factor: FactorId? = none
  var differs_from: List<LineId> = []
  var problem: Text? = none

  live factor = store.home.factors.get(FactorId(@factor_id))
  live unit = @factor?.unit else @unit_if_unknown
  live is_converted = @is_in_miles and @unit is :km | :seat_km
  live measured_in: Unit = if @is_converted and @unit == :km { :mile } else { @unit }
  live draft = read_fields()

  // It's none while a number is missing.
  fn read_fields() -> Line? {
    typed_name = unicode.trim(@name)
    Line {
      name: if typed_name.is_empty() { @factor?.name else "" } else { typed_name },
      category,
      unit: if @is_converted { :mile } else { @unit },
      converted_to: if @is_converted { @unit } else { none },
      factor: @factor.map(_ => FactorId(@factor_id)),
      amount: try @amount,
      times_a_year: try @times,
      seats: if @unit == :seat_km { try @seats } else { 1 },
      people: @people.map(person => PersonId(person)),
    }
  }

  fn save() {
    line = @draft else return refuse("Fill in each number. A rough guess will do.")
    if line.name.is_empty() { return refuse("Give it a name.") }
    if not store.save_line(id, line, @differs_from) {
      // The question may have been scrolled out of view.
      Window.focus("different-trip")
      return refuse("Say whether it's the same trip.")
    }

    on.close()
  }

  fn refuse(message: Str) { @problem = message }

  // The choice outlasts the factor, which another tab may delete at any time.
  fn choose_miles(is_chosen: Bool) {
    @is_in_miles = is_chosen
    @unit_if_unknown = @unit
  }

  fn choose_factor(chosen: Str) {
    @factor_id = chosen
    if @unit == :mile or @is_converted { choose_miles(true) }
  }

  fn choose_unit(chosen: Unit) {
    @unit_if_unknown = chosen
    if chosen is :km | :mile { @is_in_miles = chosen == :mile }
  }

  fn close_factor_form(added: FactorId) {
    if store.home.factors.has(added) { choose_factor(Text(added)) }
    @new_factor = none
  }

  <FormDialog
    subject={:line(id)}
    title="{if @original is none { "Add a" } else { "Edit" }} {category.noun}"
    problem={@problem}
    can_delete={@original is not none}
    on.save={save()}
    on.delete={store.delete_line(id)}
    on.close={on.close()}
  >
    <label>
      "Name" <input autofocus maxlength="60" placeholder={@factor?.name} value={edit @name}/>
    </label>
    <div class="field-row">
      <label>
        "Emission factor"
        <select
          value={if @factor is none { "" } else { @factor_id }}
          on.change={choose_factor(value)}
        >
          <option value="">"None yet, so list it as unknown"</option>
          <FactorOptions first={category}/>
        </select>
      </label>
      <button type="button" on.click={@new_factor = FactorId(page.uuid())}>"New factor"</button>
    </div>
    if @factor is none {
      <label>
        "Measured in"
        <select value={@measured_in} on.change={choose_unit(value)}>
          for choice in Unit.all { <option value={choice.name}>{choice.many}</option> }
        </select>
      </label>
    }
    <AmountFields unit={@unit} amount={edit @amount} seats={edit @seats} times={edit @times}>
      if @unit == :seat_km or @factor?.unit == :km {
        <DistanceUnit
          unit={if @is_in_miles { :mile } else { :km }}
          on.choose={choose_miles(value == :mile)}
        />
      } else {
        <span>{@measured_in.many}</span>
      }
    </AmountFields>
    if not store.home.people.is_empty() {
      <Picker
        label="Who shares it"
        placeholder="Everyone"
        options={store.home.people.map((person, label) => Option { value: Text(person), label })}
        chosen={edit @people}
      />
    }
    if @draft is some(line) {
      <Working id={id} line={line}/>
      if store.home.lacks_seats(line) {
        <p class="alert warning">"More people share this than it has seats."</p>
      }
      <SameTrip id={id} line={line} differs_from={edit @differs_from} on.join={on.close()}/>
    }
  </FormDialog>
  if @new_factor is some(added) {
    <FactorForm
      id={added}
      suggested_name={@name}
      suggested_category={category}
      suggested_unit={@factor?.unit else @measured_in}
      on.close={close_factor_form(added)}
    />
  }
}

fn chosen_factor(original: Line?) -> Text? {
  line = try original
  if store.home.factor_of(line) is none { none } else { Text(try line.factor) }
}

view DistanceUnit(unit: Unit, on.choose: Unit) {
  <select
    class="distance-unit"
    aria-label="Unit of distance"
    value={unit}
    on.change={on.choose(value)}
  >
    for choice in [Unit.km, Unit.mile] { <option value={choice.name}>{choice.many}</option> }
  </select>
}

// Its children go beside the amount, and give that one's unit.
view AmountFields(
  unit: Unit,
  edit amount: Amount?,
  edit seats: Seats?,
  edit times: Times?,
  children: view(),
) {
  <div class="field-row">
    <label>
      "Each time"
      <span class="input">
        <input
          aria-label="Each time"
          inputmode="decimal"
          data-places={TwoPlaces.places}
          value={edit @amount}
          on.mount={await drop_trailing_zeros(element)}
        />
        children()
      </span>
      if unit.is_distance() { <small>"There and back"</small> }
    </label>
    if unit == :seat_km {
      <label>
        "Seats"
        <input aria-label="Seats" inputmode="numeric" data-places="0" value={edit @seats}/>
        <small>"One for each traveller"</small>
      </label>
    }
    <label>
      "Times a year"
      <input aria-label="Times a year" inputmode="numeric" data-places="0" value={edit @times}/>
      <small>"Monthly is 12, weekly 52"</small>
    </label>
  </div>
}

view Working(id: LineId, line: Line) {
  <p class="preview">
    {yearly_amount(line)}
    if store.home.factor_of(line) is some(factor) and activity(store.home, id, line) is some(year) {
      if line.converted_to is not none { " × 1.609344 km per mile" }
      " × {factor_range(factor)} " <strong>"{kg_range(footprint([year], []))} kg a year"</strong>
    } else {
      " × no factor " <strong>"Unknown"</strong>
    }
  </p>
}

view SameTrip(id: LineId, line: Line, edit differs_from: List<LineId>, on.join) {
  live twins = twins_of(store.home, id, line)

  fn join(twin: LineId) {
    store.merge_trips(id, twin, line)
    on.join()
  }

  if @twins.is_empty() { return }

  <div class="alert warning">
    <span>
      "This may be on the receipt already. If it's the same trip, it should only count once."
    </span>
    <ul>
      for twin in @twins {
        other = store.home.lines.get(twin) else continue
        <li class="twin">
          <span>
            "“{other.name}” "
            <small>
              "{line_amount(other)} · {store.home.factor_of(other)?.name else "no factor"}"
            </small>
          </span>
          <button type="button" class="small" on.click={join(twin)}>"Share that trip"</button>
        </li>
      }
    </ul>
    if not is_settled(store.home, id, line) {
      <label>
        <input
          id="different-trip"
          type="checkbox"
          checked={@twins.all(twin => @differs_from.has(twin))}
          on.change={@differs_from = if checked { @twins } else { [] }}
        />
        "It's a different trip"
      </label>
    }
  </div>
}
