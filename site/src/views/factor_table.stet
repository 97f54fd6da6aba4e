import fields
import icons { Icon }
import extra/data_table { column }
import ../forms/editor
import ../rules/household { FactorId, ThreePlaces }
import ../store
import ../wording { number }

data FactorRow {
  id: Text,
  name: Text,
  section: Text,
  low: ThreePlaces,
  high: ThreePlaces,
  unit: Text,
}

FactorRow is fields.Fields

pub view FactorTable() {
  live columns = [
    column("name", "Factor"),
    column("section", "Section"),
    column("low", "Low", numeric: true),
    column("high", "High", numeric: true),
    column("unit", "kg CO₂e per"),
  ]
  live rows = store.home.factors.map((id, it) => {
    FactorRow {
      id: Text(id),
      name: it.name,
      section: it.category.title,
      low: it.low,
      high: it.high,
      unit: it.unit.one,
    }
  })

  live table = data_table.table(@rows, row => row.id, @columns, is_paged: false)

  <section class="sheet">
    <header>
      <h2>"Emission factors"</h2>
      <p>
        "These are rough samples, and yours will depend on your car, your grid and your shops. Choose one to change it."
      </p>
    </header>
    <div class="stack">
      <div class="row">
        <data_table.Search table={@table} label="Search factors"/>
        <button class="end" on.click={editor.add_factor()}>
          <Icon name={icons.plus}/>"Add a factor"
        </button>
      </div>
      <data_table.Table table={@table} label="Emission factors" empty="There are no factors left.">
        view cell(row, field) {
          match field {
            "name" => <button
              class="link"
              aria-label="Edit factor {row.name}"
              on.click={editor.edit_factor(FactorId(row.id))}
            >
              {row.name}
            </button>
            "low" => "{number(row.low)}"
            "high" => "{number(row.high)}"
            else => "{@table.cell_text(row, field)}"
          }
        }
      </data_table.Table>
    </div>
  </section>
}
