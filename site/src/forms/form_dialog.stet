import browser
import widgets/dialog { AlertDialog }
import ../rules/household { CouponId, FactorId, Household, LineId }
import ../store
import ./inputs { places_problem }

// What a form edits.
pub type Subject = line(LineId) | coupon(CouponId) | factor(FactorId)

fn Subject.differs(self, before: Household, after: Household) -> Bool {
  match self {
    :line(id) => before.lines.get(id) != after.lines.get(id)
    :coupon(id) => before.coupons.get(id) != after.coupons.get(id)
      or before.alternatives(id) != after.alternatives(id)
    :factor(id) => before.factors.get(id) != after.factors.get(id)
  }
}

// A stray click outside doesn't close an AlertDialog, so it can't lose a half-filled form.
pub view FormDialog(
  subject: Subject,
  title: Str,
  problem: Str?,
  can_delete: Bool,
  children: view(),
  on.save,
  on.delete,
  on.close,
) {
  var opened_with = store.home
  var field_problem: Text? = none
  live is_outdated = subject.differs(@opened_with, store.home)

  fn save() {
    was_warned = @is_outdated
    store.catch_up()
    if was_warned or not @is_outdated { on.save() }
  }

  fn delete() {
    on.delete()
    on.close()
  }

  // A refused field stops the form before `on.submit`, with an event that doesn't bubble.
  fn explain_refusals(form: HTMLElement) {
    form.on_invalid(event => {
      field = event.target?.as<HTMLInputElement>() else return
      message = places_problem(field) else return
      if @field_problem is none { @field_problem = message }

      // On a phone, the browser's bubble at the field may be all that's in sight.
      field.set_custom_validity(message)
    }, capture: true)
  }

  <AlertDialog class="form-dialog" aria-label={title} on.close={on.close()}>
    <form on.mount={explain_refusals(element)} on.input={@field_problem = none} on.submit={save()}>
      <h2>{title}</h2>
      <div class="fields">children()</div>
      if (@field_problem else problem) is some(message) {
        <p class="alert danger" role="alert">{message}</p>
      }
      if @is_outdated {
        <p class="alert warning" role="alert">
          "This has been changed or deleted since you opened it. Saving puts your version in its place."
        </p>
      }
      <footer>
        if can_delete {
          <button type="button" class="ghost danger delete" on.click={delete()}>"Delete"</button>
        }
        <button type="button" on.click={on.close()}>"Cancel"</button>
        <button class="primary">
          if @is_outdated { "Save anyway" } else { "Save" }
        </button>
      </footer>
    </form>
  </AlertDialog>
}
