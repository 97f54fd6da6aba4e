// Fields that more than one form has.
import browser
import text_search
import widgets/combobox { MultiSelect, Option }
import ../rules/household { Category, FactorId }
import ../store

// Picks several of the options by name. `chosen` holds their values.
pub view Picker(label: Str, placeholder: Str, options: [Option], edit chosen: List<Text>) {
  var search = ""

  <label>
    {label}
    <MultiSelect
      aria-label={label}
      placeholder={if @chosen.is_empty() { placeholder } else { "" }}
      chosen={@chosen.filter_map(id => options.first_where(it => it.value == id))}
      options={options.filter(it => text_search.contains(it.label, @search))}
      on.search={@search = value}
      on.change={@chosen = value.map(it => it.value)}
    />
  </label>
}

// A select's options for every factor, with those of one category at the top.
pub view FactorOptions(first: Category) {
  for category in Category.all.sorted_by(it => it != first) {
    factors = store.home.factors.filter((_, factor) => factor.category == category)
    if factors.is_empty() { continue }
    <optgroup label={category.title}>
      for id in factors.keys() { <option value={Text(id)}>{factors[id].name}</option> }
    </optgroup>
  }
}

// Stet fills a field with all of its Decimal's places, as in 2200.00, just after it appears.
pub fn drop_trailing_zeros(field: HTMLInputElement) {
  await next_draw()
  field.value = field.value.without_trailing_zeros()
}

// This is all that Stet says of text that doesn't read as a number of its field's type.
const no_reason = "This isn't valid."

// Words for a field that was refused for having more decimal places than its `data-places`.
pub fn places_problem(field: HTMLInputElement) -> Text? {
  allowed = try field.get_attribute("data-places")?.to_int()
  label = try field.get_attribute("aria-label")
  problem = if allowed == 0 {
    "“{label}” takes a whole number, with no decimal places."
  } else {
    "“{label}” takes at most {allowed} decimal places."
  }

  has_other_reason = field.validation_message != no_reason and field.validation_message != problem
  if has_other_reason or places_in(field.value) <= allowed { none } else { problem }
}

// A reader's decimal mark may be a point or a comma, but not one that groups thousands.
fn places_in(typed: Str) -> Int {
  for mark in [".", ","] {
    (whole, some(fraction)) = typed.trim().cut_text(mark) else continue
    is_grouped = mark == "," and fraction.size == 3 and whole.to_int() is some(1..=999)
    if fraction.bytes.all(it => it.is_digit()) and not is_grouped { return fraction.size }
  }

  0
}
