import page
import unicode
import widgets/combobox { Option }
import ../rules/activities { activity }
import ../rules/changes { footprint }
import ../rules/given_amount { GivenAmount }
import ../rules/household {
  Amount, Category, FactorId, Line, LineId, PersonId, Seats, Times, TwoPlaces, Unit,
}
import ../rules/measure { Distance }
import ../rules/refusal { Refusal }
import ../rules/trips { is_settled, twins_of }
import ../store
import ../wording { factor_range, kg_range, line_amount, quantity, yearly_amount }
import ./factor_form { FactorForm }
import ./form_dialog { FormDialog }
import ./inputs { DecimalField, FactorOptions, Picker, WholeField, picks }

// Edits the line that has this id, or else adds it.
pub view LineForm(id: LineId, category: Category, on.close) {
  var original = store.home.lines.get(id)
  var name = @original?.name else ""
  var factor_id = chosen_factor(@original) else ""
  var given =
    @original.map(line => GivenAmount.saved_in(line)) else GivenAmount.blank(category.usual_unit)
  var times: Times? = @original?.times_a_year else 1
  var seats: Seats? = @original?.seats else 1
  var new_factor: FactorId? = none
  var differs_from: List<LineId> = []
  var problem: Text? = none

  live factor = store.home.factors.get(FactorId(@factor_id))
  live per = @factor?.unit
  live measure = @given.beside(@per)
  live people = picks(
    "Who shares it",
    store.home.people.map((person, label) => Option { value: Text(person), label }),
    (@original?.people else []).map(person => Text(person)),
  )
  live draft = read_fields()

  // It's none while a number is missing.
  fn read_fields() -> Line? {
    each_time = try @given.each_time(@per)
    typed_name = unicode.trim(@name)
    Line {
      name: if typed_name.is_empty() { @factor?.name else "" } else { typed_name },
      category,
      unit: each_time.unit,
      converted_to: each_time.converted_to,
      factor: @factor.map(_ => FactorId(@factor_id)),
      amount: each_time.amount,
      times_a_year: try @times,
      seats: if @measure.is_by_seat() { try @seats } else { 1 },
      people: @people.values.map(person => PersonId(person)),
    }
  }

  fn save() {
    @people.check()
    line = @draft else fail Refusal("Fill in each number. A rough guess will do.")
    if line.name.is_empty() { fail Refusal("Give it a name.") }
    if not store.save_line(id, line, @differs_from) {
      // The question may have been scrolled out of view.
      Window.focus("different-trip")
      fail Refusal("Say whether it's the same trip.")
    }

    on.close()
  }

  fn share(twin: LineId, line: Line) {
    @people.check()
    store.merge_trips(id, twin, line)
    on.close()
  }

  fn close_factor_form(added: FactorId) {
    if store.home.factors.has(added) { @factor_id = Text(added) }
    @new_factor = none
  }

  <FormDialog
    subject={:line(id)}
    title="{if @original is none { "Add a" } else { "Edit" }} {category.noun}"
    problem={@problem}
    can_delete={@original is not none}
    on.save={save() catch refusal { @problem = refusal.message }}
    on.delete={store.delete_line(id)}
    on.close={on.close()}
  >
    <label>
      "Name" <input autofocus maxlength="60" placeholder={@factor?.name} value={edit @name}/>
    </label>
    <div class="field-row">
      <label>
        "Emission factor"
        <select
          value={if @factor is none { "" } else { @factor_id }}
          on.change={@factor_id = value}
        >
          <option value="">"None yet, so list it as unknown"</option>
          <FactorOptions first={category}/>
        </select>
      </label>
      <button type="button" on.click={@new_factor = FactorId(page.uuid())}>"New factor"</button>
    </div>
    if @factor is none {
      <label>
        "Measured in"
        <select value={@measure.per} on.change={@given.measure_in(value)}>
          for choice in Unit.all { <option value={choice.name}>{choice.many}</option> }
        </select>
      </label>
    }
    <AmountFields per={@per} given={edit @given} seats={edit @seats} times={edit @times}/>
    if @people.is_needed { <Picker field={@people} placeholder="Everyone"/> }
    if @draft is some(line) {
      <Working id={id} line={line}/>
      if store.home.lacks_seats(line) {
        <p class="alert warning">"More people share this than it has seats."</p>
      }
      <SameTrip
        id={id}
        line={line}
        differs_from={edit @differs_from}
        on.share={share(value, line) catch refusal { @problem = refusal.message }}
      />
    }
  </FormDialog>
  if @new_factor is some(added) {
    <FactorForm
      id={added}
      suggested_name={@name}
      suggested_category={category}
      suggested_unit={@measure.per}
      on.close={close_factor_form(added)}
    />
  }
}

fn chosen_factor(original: Line?) -> Text? {
  line = try original
  if store.home.factor_of(line) is none { none } else { Text(try line.factor) }
}

view DistanceUnit(distance: Distance, on.choose: Distance) {
  <select
    class="distance-unit"
    aria-label="Unit of distance"
    value={distance}
    on.change={on.choose(value)}
  >
    for choice in Distance.all { <option value={choice.name}>{choice.unit.many}</option> }
  </select>
}

// `per` is the unit of the chosen factor, if there is one.
view AmountFields(per: Unit?, edit given: GivenAmount, edit seats: Seats?, edit times: Times?) {
  live measure = @given.beside(per)

  if @given.held_back(per) is some(number) {
    <p class="alert warning misfit" role="status">
      "The amount was {quantity(number, @given.measure.unit)}, but this factor is per {@measure.per.one}. Enter it in {@measure.unit.many}, or choose a factor that fits."
    </p>
  }
  <div class="field-row">
    <EachTimeField
      key={@given.field_key(per)}
      start={@given.each_time(per)?.amount}
      is_distance={@measure.unit.is_distance()}
      on.enter={@given.enter(value, per)}
    >
      if @measure.is_by_seat() or per == :km {
        <DistanceUnit distance={@given.distance()} on.choose={@given.choose_distance(value)}/>
      } else {
        <span>{@measure.unit.many}</span>
      }
    </EachTimeField>
    if @measure.is_by_seat() {
      <WholeField
        label="Seats"
        hint="One for each traveller"
        value={edit @seats}
        on.input={@given.count_seats()}
      />
    }
    <WholeField label="Times a year" hint="Monthly is 12, weekly 52" value={edit @times}/>
  </div>
}

// It's filled in once, and from then on only says what's typed.
view EachTimeField(start: Amount?, is_distance: Bool, children: view(), on.enter: Amount?) {
  var typed = start

  <DecimalField
    label="Each time"
    places={TwoPlaces.places}
    hint={if is_distance { "There and back" } else { none }}
    value={edit @typed}
    on.input={on.enter(@typed)}
  >
    children()
  </DecimalField>
}

view Working(id: LineId, line: Line) {
  <p class="preview">
    {yearly_amount(line)}
    if store.home.factor_of(line) is some(factor) and activity(store.home, id, line) is some(year) {
      if line.converted_to is not none { " × 1.609344 km per mile" }
      " × {factor_range(factor)} " <strong>"{kg_range(footprint([year], []))} kg a year"</strong>
    } else {
      " × no factor " <strong>"Unknown"</strong>
    }
  </p>
}

view SameTrip(id: LineId, line: Line, edit differs_from: List<LineId>, on.share: LineId) {
  live twins = twins_of(store.home, id, line)

  if @twins.is_empty() { return }

  <div class="alert warning">
    <span>
      "This may be on the receipt already. If it's the same trip, it should only count once."
    </span>
    <ul>
      for twin in @twins {
        other = store.home.lines.get(twin) else continue
        <li class="twin">
          <span>
            "“{other.name}” "
            <small>
              "{line_amount(other)} · {store.home.factor_of(other)?.name else "no factor"}"
            </small>
          </span>
          <button type="button" class="small" on.click={on.share(twin)}>"Share that trip"</button>
        </li>
      }
    </ul>
    if not is_settled(store.home, id, line) {
      <label>
        <input
          id="different-trip"
          type="checkbox"
          checked={@twins.all(twin => @differs_from.has(twin))}
          on.change={@differs_from = if checked { @twins } else { [] }}
        />
        "It's a different trip"
      </label>
    }
  </div>
}
