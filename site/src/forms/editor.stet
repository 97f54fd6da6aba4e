// Which form is open. Something new gets its id as its form opens, so saving twice can't add two.
import page
import ../rules/household { FactorId }
import ./factor_form { FactorForm }

type Form = factor(FactorId)

var open: Form? = none

pub fn add_factor() { edit_factor(FactorId(page.uuid())) }
pub fn edit_factor(id: FactorId) { @open = :factor(id) }

pub view Editor() {
  form = @open else return

  match form {
    :factor(id) => <FactorForm key={id} id={id} on.close={@open = none}/>
  }
}
