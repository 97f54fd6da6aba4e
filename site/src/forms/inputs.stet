// Fields that more than one form has.
import text_search
import widgets/combobox { MultiSelect, Option }
import ../rules/household { Category, FactorId }
import ../store

// Picks several of the options by name. `chosen` holds their values.
pub view Picker(label: Str, placeholder: Str, options: [Option], edit chosen: List<Text>) {
  var search = ""

  <label>
    {label}
    <MultiSelect
      aria-label={label}
      placeholder={if @chosen.is_empty() { placeholder } else { "" }}
      chosen={@chosen.filter_map(id => options.first_where(it => it.value == id))}
      options={options.filter(it => text_search.contains(it.label, @search))}
      on.search={@search = value}
      on.change={@chosen = value.map(it => it.value)}
    />
  </label>
}

// A select's options for every factor, with those of one category at the top.
pub view FactorOptions(first: Category) {
  for category in Category.all.sorted_by(it => it != first) {
    factors = store.home.factors.filter((_, factor) => factor.category == category)
    if factors.is_empty() { continue }
    <optgroup label={category.title}>
      for id in factors.keys() { <option value={Text(id)}>{factors[id].name}</option> }
    </optgroup>
  }
}
