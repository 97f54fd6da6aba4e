// Which form is open. Something new gets its id as its form opens, so saving twice can't add two.
import page
import ../rules/household { Category, FactorId, LineId }
import ./factor_form { FactorForm }
import ./line_form { LineForm }

type Form = line(LineId, Category) | factor(FactorId)

var open: Form? = none

pub fn add_line(category: Category) { edit_line(LineId(page.uuid()), category) }
pub fn edit_line(id: LineId, category: Category) { @open = :line(id, category) }

pub fn add_factor() { edit_factor(FactorId(page.uuid())) }
pub fn edit_factor(id: FactorId) { @open = :factor(id) }

pub view Editor() {
  form = @open else return

  match form {
    :line(id, category) => <LineForm key={id} id={id} category={category} on.close={@open = none}/>
    :factor(id) => <FactorForm key={id} id={id} on.close={@open = none}/>
  }
}
