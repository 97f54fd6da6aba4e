// The household that's saved in this browser, and its receipt. Every change goes through here, so
// every change can be undone.
import page
import storage
import extra/undo { History }
import widgets/dialog
import widgets/toasts
import ./rules/household {
  Coupon, CouponId, Factor, FactorId, Household, Line, LineId, PersonId, Price,
}
import ./rules/merging { merge }
import ./rules/receipt { Receipt }
import ./rules/trips
import ./samples/families { blank_household, sample_household }

var history = History<Household>.new()

// After another tab has saved, an undo here would erase its work.
live saved = storage.slot("household", sample_household(), on.outside_change: forget_history())

pub live home = @saved.value
pub live totals = Receipt(@home)
pub live is_unreadable = @saved.is_unreadable
pub live can_undo = @history.can_undo()
pub live can_redo = @history.can_redo()

// A tab that was frozen hasn't heard what the others saved meanwhile.
pub fn catch_up() { @saved.read_again() }

pub data Confirmation { title: Text, detail: Text, accept: Text }

// Undo doesn't outlast a reload, so this asks first if there's any work to lose.
pub fn ask_to_replace(other: Household, confirmation: Confirmation, notice: Text) {
  if has_own_work() {
    is_sure = await dialog.confirm(
      confirmation.title,
      detail: confirmation.detail,
      accept: confirmation.accept,
      is_destructive: true,
    )

    if not is_sure { return }
  }

  replace_with(other, notice)
}

fn has_own_work() -> Bool {
  catch_up()
  @home != sample_household() and @home != blank_household()
}

fn replace_with(other: Household, notice: Text) { discard(notice, it => it = copy other) }

pub fn rename_household(name: Text) { change(it => it.name = copy name) }

pub fn add_person(name: Text) { save_person(PersonId(page.uuid()), name) }

pub fn save_person(id: PersonId, name: Text) { change(it => it.people[id] = copy name) }

pub fn delete_person(id: PersonId) {
  name = @home.people.get(id) else return
  discard("Removed {name}.", it => it.remove_person(id))
}

pub fn set_clipped(id: CouponId, is_clipped: Bool) { change(it => it.set_clipped(id, is_clipped)) }

pub fn clip_only(ids: [CouponId]) { change(it => it.clip_only(ids)) }

pub fn set_budget(budget: Price?) { change(it => it.budget = budget) }

pub fn save_coupon(id: CouponId, coupon: Coupon, alternatives: [CouponId]) {
  change(it => it.save_coupon(id, coupon, alternatives))
}

pub fn delete_coupon(id: CouponId) {
  coupon = @home.coupons.get(id) else return
  discard("Deleted “{coupon.name}”.", it => it.remove_coupon(id))
}

// Returns false if it looks like a trip that's there already, other than those in `differs_from`.
pub fn save_line(id: LineId, line: Line, differs_from: [LineId]) -> Bool {
  change(it => { _ = trips.save_line(edit it, id, line, differs_from) })
  @home.lines.get(id) == line
}

pub fn merge_trips(id: LineId, twin: LineId, trip: Line) {
  if @home.lines.has(id) {
    discard("The two trips now count once.", it => merge(edit it, id, twin, trip))
  } else {
    change(it => merge(edit it, id, twin, trip))
  }
}

pub fn delete_line(id: LineId) {
  line = @home.lines.get(id) else return
  discard("Deleted “{line.name}”.", it => it.remove_line(id))
}

pub fn save_factor(id: FactorId, factor: Factor) { change(it => it.factors[id] = copy factor) }

pub fn delete_factor(id: FactorId) {
  factor = @home.factors.get(id) else return
  discard("Deleted “{factor.name}”.", it => it.remove_factor(id))
}

// Returns false if the household is as it was, so that there's nothing to undo.
fn change(make_change: pure fn(edit Household)) -> ignorable Bool {
  offer_undo.stop()
  before = @saved.change(it => {
    earlier = copy it
    make_change(edit it)
    earlier
  })

  if before == @home { return false }
  @history.record(before)
  true
}

// For a change that takes something away, which gets a toast with an Undo button.
fn discard(notice: Text, make_change: pure fn(edit Household)) {
  if change(make_change) { offer_undo(notice) } else { toasts.show(notice) }
}

// Any later change stops this, so the button never undoes something other than what it names.
action offer_undo(notice: Text) {
  restart if running

  if await toasts.show_with_button(notice, "Undo") { undo() }
}

pub fn undo() {
  catch_up()
  var earlier = copy @home
  if @history.undo(edit earlier) { @saved.set(earlier) }
  offer_undo.stop()
}

pub fn redo() {
  catch_up()
  var later = copy @home
  if @history.redo(edit later) { @saved.set(later) }
}

fn forget_history() {
  @history.clear()
  offer_undo.stop()
}
