import unicode
import ../rules/household { Category, Factor, FactorId, KgPerUnit, ThreePlaces, Unit }
import ../rules/refusal { Refusal }
import ../store
import ../wording { listed }
import ./form_dialog { FormDialog }
import ./inputs { DecimalField }

// Edits the factor that has this id, or else adds it, starting from the suggestions.
pub view FactorForm(
  id: FactorId,
  suggested_name: Str = "",
  suggested_category: Category = :trips,
  suggested_unit: Unit = :km,
  on.close,
) {
  var original = store.home.factors.get(id)
  var name: Text = @original?.name else suggested_name
  var category = @original?.category else suggested_category
  var unit = @original?.unit else suggested_unit
  var low: KgPerUnit? = @original?.low
  var high: KgPerUnit? = @original?.high
  var problem: Text? = none

  live users = store.home.lines.values().filter(line => line.factor == id).map(line => line.name)

  fn save() {
    title = unicode.trim(@name)
    if title.is_empty() { fail Refusal("Give the factor a name.") }
    (some(from), some(to)) = (@low, @high) else fail Refusal("Give both a low and a high value.")
    if from > to { fail Refusal("The low value can't be above the high one.") }

    factor = Factor { name: title, category: @category, unit: @unit, low: from, high: to }
    store.save_factor(id, factor)
    on.close()
  }

  <FormDialog
    subject={:factor(id)}
    title={if @original is none { "Add a factor" } else { "Edit factor" }}
    problem={@problem}
    can_delete={@original is not none}
    on.save={save() catch refusal { @problem = refusal.message }}
    on.delete={store.delete_factor(id)}
    on.close={on.close()}
  >
    <label>"Factor's name" <input autofocus maxlength="60" value={edit @name}/></label>
    // Lines and swaps are entered in a factor's unit, so that can't change under them.
    if @original is none {
      <div class="field-row">
        <label>
          "Section"
          <select value={edit @category}>
            for choice in Category.all { <option value={choice.name}>{choice.title}</option> }
          </select>
        </label>
        <label>
          "For each"
          <select value={edit @unit}>
            for choice in Unit.all { <option value={choice.name}>{choice.one}</option> }
          </select>
        </label>
      </div>
    }
    <div class="field-row">
      <EndField label="Low" unit={@unit} kg={edit @low}/>
      <EndField label="High" unit={@unit} kg={edit @high}/>
    </div>
    if not @users.is_empty() {
      <p class="muted">"If you delete it, {listed(@users)} will be unknown."</p>
    }
  </FormDialog>
}

view EndField(label: Str, unit: Unit, edit kg: KgPerUnit?) {
  <DecimalField label={label} places={ThreePlaces.places} value={edit @kg}>
    <span>"kg CO₂e per {unit.one}"</span>
  </DecimalField>
}
