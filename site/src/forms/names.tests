// Names that are typed into a form's pickers, and left there without being picked.
import test_tabs { BrowserTab, css, role }
import ../rules/fixtures { small_household }
import ../rules/household { Coupon, CouponId, Household, Line, LineId, PersonId }
import ../samples/families { sample_household }
import ../testing/editing { Form, fields_like, open_form, pick }
import ../testing/saves { open_with, save_elsewhere, stored }

with test_tabs

// Leaves the form open.
fn add_laptop(typed: Str) -> BrowserTab {
  tab = open_with(sample_household())
  tab.click("Add a purchase")
  tab.type("Emission factor", "New laptop")
  tab.type("Each time", "1")
  tab.type("Who shares it", typed)
  tab
}

fn is_refused(tab: BrowserTab, field: Str) -> Bool {
  tab.texts(css("form [role=alert]")).any(it => it.contains("“{field}”"))
}

test "a person's whole name counts as picked" {
  set_time_limit(120s)
  tab = add_laptop("ben")
  if each(false, true) { tab.press("tab") }
  tab.click("Save")
  expect tab.texts(css(".sharing")).last() == "Just Ben"
  tab.click(role(:tab, "People"))
  expect tab.texts(css(".person .now strong"))[1] == "4.0 t + ?"
}

test "part of a name, or nobody's, stops the saving" {
  set_time_limit(120s)
  tab = add_laptop(each("Be", "Bob"))
  tab.click("Save")
  expect is_refused(tab, "Who shares it") and stored(tab) == sample_household()
}

test "a line's whole name counts in a coupon's preview, and when it's saved" {
  tab = open_with(sample_household())
  tab.click("Edit coupon Work from home twice a week")
  tab.type("Lines it changes", "School run")
  expect tab.texts(css(".preview .saving")) == ["Saves 311 kg (143–479)"]
  tab.click("Save")
  expect tab.texts(css(".coupon .saving"))[0] == "Saves 311 kg (143–479)"
}

test "an alternative's whole name makes a choice" {
  tab = open_with(sample_household())
  tab.click("Edit coupon Insulate the attic")
  tab.type("Its alternatives", "Fit a heat pump")
  tab.click("Save")
  expect tab.is_checked("Clip on Insulate the attic")
  tab.click("Clip on Fit a heat pump")
  expect not tab.is_checked("Clip on Insulate the attic")
}

test "sharing a trip goes by a typed name too" {
  set_time_limit(120s)
  tab = open_with(sample_household())
  tab.click("Add a trip")
  tab.type("Name", "Ana's commute")
  tab.type("Each time", "44")
  tab.type("Who shares it", "Be")
  tab.press("tab")
  tab.click("Share that trip")
  expect is_refused(tab, "Who shares it") and stored(tab) == sample_household()
  tab.type("Who shares it", "Ben")
  tab.press("tab")
  tab.click("Share that trip")
  expect tab.texts(css(".sharing"))[0] == "Ana and Ben, counted once"
}

test "a name can still be cleared after another tab has removed everyone" {
  tab = add_laptop("Ben")
  var home = sample_household()
  for person in home.people.keys() { home.remove_person(person) }
  save_elsewhere(tab, home)
  tab.click("Save")
  expect tab.is_visible("Under “Who shares it”, pick from the list or clear what you typed.")
  tab.type("Who shares it", "")
  tab.click("Save")
  expect stored(tab).lines.size == 13
}

// Its people, its lines and its coupons all have these names among theirs.
fn with_namesakes() -> Household {
  var home = small_household()
  for at, name in ["Zoë too", "Zoë", "Twin", "TWIN"] {
    home.people[PersonId("{at}")] = name
    home.lines[LineId("{at}")] = Line { ..home.lines["commute"], name }
    home.coupons[CouponId("{at}")] = Coupon { ..home.coupons["attic"], name }
  }

  home
}

// It's none if the form refuses, in words that name the field.
fn saved_with(form: Form, field: Str, picked: [Str], left: Str) -> Household? {
  tab = open_with(with_namesakes())
  open_form(tab, form)
  for name in picked { pick(tab, field, name) }
  tab.type(field, left)
  tab.press("tab")
  tab.click("Save")
  (home, is_open) = (stored(tab), tab.count(css("dialog")) > 0)
  if is_open { expect is_refused(tab, field) and home == with_namesakes() }
  tab.close()
  if is_open { none } else { home }
}

test "whatever is left in any picker is saved as if it were picked, or else is refused" {
  set_time_limit(240s)
  form = each(Form.line, Form.coupon)
  tab = open_with(with_namesakes())
  open_form(tab, form)
  pickers = fields_like(tab, "[role=combobox]")
  expect 0 < pickers.size and pickers.size == tab.count(css("dialog [role=combobox]"))
  tab.close()
  for field in pickers {
    with_zoe = saved_with(form, field, ["Zoë"], "")
    expect with_zoe is not none and with_zoe != with_namesakes()
    for whole in ["Zoë", "  zOË "] { expect saved_with(form, field, [], whole) == with_zoe }
    expect saved_with(form, field, ["Zoë"], "zoë") == with_zoe
    expect saved_with(form, field, [], "  ") == with_namesakes()
    for other in ["Zoë t", "Zoe", "Twin", "Zoë, Zoë too"] {
      expect saved_with(form, field, [], other) is none
    }
  }
}
