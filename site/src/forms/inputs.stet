// Fields that more than one form has.
import browser
import text_search
import unicode
import widgets/combobox { MultiSelect, Option }
import ../rules/household { Category, FactorId }
import ../rules/refusal { Refusal }
import ../store

// What's in a Picker. A form saves its `values`, once it has passed its `check`.
pub helper picks(label: Text, options: List<Option>, start: List<Text>) {
  var picked = start
  var search = ""

  pub live name = label
  pub live chips = @picked.filter_map(id => options.first_where(it => it.value == id))
  pub live suggestions = options.filter(it => text_search.contains(it.label, @leftover))

  // Another tab may take the last option away from under some text, which then has to be cleared.
  pub live is_needed = not options.is_empty() or not @search.is_empty()

  // Text that's left in the field counts as picked if it's the whole name of just one option.
  live leftover = Text(unicode.trim(@search))

  live named = if @leftover.is_empty() {
    []
  } else {
    options.filter(it => unicode.name_key(it.label) == unicode.name_key(@leftover))
  }

  pub live values = if @named is [only] and not @picked.has(only.value) {
    @picked + [only.value]
  } else {
    @picked
  }

  pub fn check() {
    if @leftover.is_empty() or @named.size == 1 { return }
    fail Refusal("Under “{label}”, pick from the list or clear what you typed.")
  }

  pub fn set_search(typed: Str) { @search = typed }
  pub fn set_chips(chosen: [Option]) { @picked = chosen.map(it => it.value) }
}

// Picks several of the options by name.
pub view Picker(field: picks, placeholder: Str) {
  <label>
    {field.name}
    <MultiSelect
      aria-label={field.name}
      placeholder={if field.chips.is_empty() { placeholder } else { "" }}
      chosen={field.chips}
      options={field.suggestions}
      on.search={field.set_search(value)}
      on.change={field.set_chips(value)}
    />
  </label>
}

// A select's options for every factor, with those of one category at the top.
pub view FactorOptions(first: Category) {
  for category in Category.all.sorted_by(it => it != first) {
    factors = store.home.factors.filter((_, factor) => factor.category == category)
    if factors.is_empty() { continue }
    <optgroup label={category.title}>
      for id in factors.keys() { <option value={Text(id)}>{factors[id].name}</option> }
    </optgroup>
  }
}

// A field for a whole number. Its tag ties it to a var, by `value={edit …}`.
pub view WholeField(label: Str, hint: Str, ...NumberInput) {
  <label>{label}<NumberInput label={label} places={0} .../><small>{hint}</small></label>
}

// The same for a Decimal, with its unit as the tag's children.
pub view DecimalField(
  label: Str,
  places: Int,
  hint: Str? = none,
  children: view(),
  ...NumberInput,
) {
  <label>
    {label}
    <span class="input">
      <NumberInput label={label} places={places} on.mount={await drop_trailing_zeros(element)} .../>
      children()
    </span>
    if hint is some(words) { <small>{words}</small> }
  </label>
}

// `places_problem` reads the label and the places back.
view NumberInput(label: Str, places: Int, ...input) {
  <input
    aria-label={label}
    inputmode={if places == 0 { "numeric" } else { "decimal" }}
    data-places={places}
    ...
  />
}

// Stet fills a field with all of its Decimal's places, as in 2200.00, just after it appears.
fn drop_trailing_zeros(field: HTMLInputElement) {
  await next_draw()
  field.value = field.value.without_trailing_zeros()
}

// This is all that Stet says of text that doesn't read as a number of its field's type.
const no_reason = "This isn't valid."

// Words for a field that was refused for having more decimal places than its `data-places`.
pub fn places_problem(field: HTMLInputElement) -> Text? {
  allowed = try field.get_attribute("data-places")?.to_int()
  label = try field.get_attribute("aria-label")
  problem = if allowed == 0 {
    "“{label}” takes a whole number, with no decimal places."
  } else {
    "“{label}” takes at most {allowed} decimal places."
  }

  has_other_reason = field.validation_message != no_reason and field.validation_message != problem
  if has_other_reason or places_in(field.value) <= allowed { none } else { problem }
}

// A reader's decimal mark may be a point or a comma, but not one that groups thousands.
fn places_in(typed: Str) -> Int {
  for mark in [".", ","] {
    (whole, some(fraction)) = typed.trim().cut_text(mark) else continue
    is_grouped = mark == "," and fraction.size == 3 and whole.to_int() is some(1..=999)
    if fraction.bytes.all(it => it.is_digit()) and not is_grouped { return fraction.size }
  }

  0
}
