import test_tabs { BrowserTab, css, role }
import ../opening { open_small, stored }
import ../rules/fixtures { small_household }

with test_tabs

type Form = line | coupon | factor

// Each is opened on something for which it shows all of its number fields.
fn open_form(form: Form) -> BrowserTab {
  tab = open_small()
  match form {
    :line => tab.click(css(".item .name", text: "Holiday"))
    :coupon => tab.click("Edit coupon Switch cars")
    :factor => {
      tab.click(role(:tab, "Factors"))
      tab.click("Edit factor Gas")
    }
  }

  tab
}

fn refusal(tab: BrowserTab, field: Str, typed: Str) -> List<Text> {
  tab.type(field, typed)
  tab.click("Save")
  expect stored(tab) == small_household()
  tab.texts(css("form [role=alert]"))
}

test "a number with too many decimal places is refused with the limit" {
  expect refusal(open_form(:factor), "Low", "0.18293") == ["Use at most 3 decimal places."]
  expect refusal(open_form(:line), "Each time", "12.345") == ["Use at most 2 decimal places."]
  expect refusal(open_form(:coupon), "Each km becomes", "0.285")
    == ["Use at most 2 decimal places."]
}

// Tabs through the form, so a field that's added later is found too.
fn number_fields(tab: BrowserTab) -> List<Text> {
  var labels = Set<Text>()
  for _ in 0..20 {
    tab.press("tab")
    focused = css("form input[inputmode]:focus")
    if tab.count(focused) > 0 { labels.add(tab.name_of(focused)) }
  }

  expect 0 < labels.size and labels.size == tab.count(css("form input[inputmode]"))
  labels.keys()
}

test "every number field says just how many decimal places it takes" {
  set_time_limit(120s)
  tab = open_form(each(Form.all))
  for field in number_fields(tab) {
    var places = 0, typed = "1.1"
    loop {
      tab.type(field, typed)
      if tab.count(css("input:invalid")) > 0 { break }
      places += 1
      typed += "1"
    }

    limit = if places == 0 {
      "Use a whole number, with no decimal places."
    } else {
      "Use at most {places} decimal places."
    }

    expect refusal(tab, field, typed) == [limit]
    expect tab.is_focused(field)
    tab.type(field, "1")
    expect tab.count(css("form [role=alert]")) == 0
  }
}
