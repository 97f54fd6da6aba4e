// Which form is open. Something new gets its id as its form opens, so saving twice can't add two.
import page
import ../rules/household { Category, Coupon, CouponId, FactorId, LineId }
import ./coupon_form { CouponForm }
import ./factor_form { FactorForm }
import ./line_form { LineForm }

type Form = line(LineId, Category) | coupon(CouponId, Coupon) | factor(FactorId)

var open: Form? = none

pub fn add_line(category: Category) { edit_line(LineId(page.uuid()), category) }
pub fn edit_line(id: LineId, category: Category) { @open = :line(id, category) }

pub fn add_coupon() {
  edit_coupon(CouponId(page.uuid()), Coupon { name: "", lines: [], percent: 25 })
}

pub fn edit_coupon(id: CouponId, start: Coupon) { @open = :coupon(id, start) }

pub fn add_factor() { edit_factor(FactorId(page.uuid())) }
pub fn edit_factor(id: FactorId) { @open = :factor(id) }

pub view Editor() {
  form = @open else return

  match form {
    :line(id, category) => <LineForm key={id} id={id} category={category} on.close={@open = none}/>
    :coupon(id, start) => <CouponForm key={id} id={id} start={start} on.close={@open = none}/>
    :factor(id) => <FactorForm key={id} id={id} on.close={@open = none}/>
  }
}
