import test_tabs { BrowserTab, css, open_tab, role }
import ../rules/fixtures { small_household }
import ../rules/household { Household }
import ../testing/editing { Form, open_form, open_line }
import ../testing/saves { open_small, save_elsewhere, stored }

with test_tabs

test "a form says when another tab has changed its line, before it saves over that" {
  (tab, other) = (open_small(), open_tab("/"))
  open_line(tab, "Commute")
  tab.type("Name", "Work")
  open_line(other, "Commute")
  other.type("Each time", "70")
  other.click("Save")
  expect tab.is_visible("Save anyway") and not tab.is_visible(role(:button, "Save"))
  tab.click("Cancel")
  expect tab.texts(css(".item .working"))[0] == "70 km × 200 · Petrol car"
}

fn with_changed(form: Form, is_deleted: Bool) -> Household {
  var home = small_household()
  match (form, is_deleted) {
    (:line, false) => home.lines["holiday"].amount = 70
    (:line, true) => home.remove_line("holiday")
    (:coupon, false) => home.coupons["switch"].percent = 70
    (:coupon, true) => home.remove_coupon("switch")
    (:factor, false) => home.factors["gas"].high = 70
    (:factor, true) => home.remove_factor("gas")
  }

  home
}

test "no form replaces another tab's work unless it's told to, or is held up by any other change" {
  set_time_limit(360s)
  (ours, changed) = (each(Form.all), each(Form.all))
  theirs = with_changed(changed, each(false, true))
  tab = open_small()
  open_form(tab, ours)
  save_elsewhere(tab, theirs, is_heard: each(false, true))
  if tab.is_visible(role(:button, "Save")) { tab.click("Save") }
  expect stored(tab) == theirs
  expect tab.is_visible("Save anyway") == (ours == changed)
  if ours == changed {
    tab.click("Save anyway")

    // A coupon that had been deleted is new again, and so is clipped on.
    var restored = small_household()
    restored.set_clipped("switch", not theirs.coupons.has("switch"))
    expect stored(tab) == restored
  }

  expect tab.count(css("dialog")) == 0
}

test "a form's buttons, and its reason for not saving, are in view without scrolling" {
  set_time_limit(120s)
  (width, height) = each((1280, 800), (360, 640), (740, 360))
  tab = open_tab("/")
  tab.resize(width, height)
  tab.click(role(:tab, "Coupons"))
  tab.click("Edit coupon Switch to an electric car")
  expect tab.is_focused("Name")
  for label in ["Delete", "Cancel", "Save"] { expect is_in_view(tab, role(:button, label)) }
  tab.type("Name", "")
  tab.press("enter")
  expect is_in_view(tab, css("form [role=alert]")) and is_in_view(tab, role(:button, "Save"))

  // The last field can be reached, and isn't under them.
  tab.focus("Its alternatives")
  field = tab.bounding_box("Its alternatives")
  expect is_in_view(tab, "Its alternatives")
  expect field.y + field.height <= tab.bounding_box(css("form [role=alert]")).y
}

test "a refusal over a look-alike trip brings its question into view" {
  set_time_limit(120s)
  tab = open_small()
  tab.resize(360, 640)
  tab.click("Add a trip")
  tab.type("Name", "Holiday")
  tab.type("Each time", "10")
  tab.click("Save")
  question = tab.bounding_box(css("#different-trip"))
  expect question.y + question.height <= tab.bounding_box(css("form [role=alert]")).y
  expect is_in_view(tab, css("#different-trip"))
}

test "on a phone, what an amount was can be read beside the refusal to save without one" {
  set_time_limit(120s)
  tab = open_small()
  tab.resize(360, 640)
  open_line(tab, "Heating")
  tab.type("Emission factor", "Plane")
  tab.click("Save")
  note = tab.bounding_box(css(".misfit"))
  expect note.y + note.height <= tab.bounding_box(css("form [role=alert]")).y
  expect is_in_view(tab, css(".misfit"))
}

fn is_in_view(tab: BrowserTab, target: Str) -> Bool {
  (dialog, it) = (tab.bounding_box(css("dialog")), tab.bounding_box(target))
  dialog.y <= it.y and it.y + it.height <= dialog.y + dialog.height
}
