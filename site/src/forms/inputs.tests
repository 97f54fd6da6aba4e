import test_tabs { BrowserTab, css }
import ../rules/fixtures { small_household }
import ../testing/editing { open_factor, open_line }
import ../testing/saves { open_small, stored }

with test_tabs

type Form = line | coupon | factor

// Each is opened on something for which it shows all of its number fields.
fn open_form(form: Form) -> BrowserTab {
  tab = open_small()
  match form {
    :line => open_line(tab, "Holiday")
    :coupon => tab.click("Edit coupon Switch cars")
    :factor => open_factor(tab, "Gas")
  }

  tab
}

test "a number reopens with no zeros after its last decimal place, and is saved as it was" {
  (form, field, shown) = each(
    (Form.line, "Each time", "2000"),
    (Form.coupon, "Each km becomes", "1"),
    (Form.factor, "High", "0.25"),
  )
  tab = open_form(form)
  expect tab.value(field) == shown
  tab.click("Save")
  expect tab.count(css("dialog")) == 0 and stored(tab) == small_household()
}

fn refusal(tab: BrowserTab, field: Str, typed: Str) -> List<Text> {
  tab.type(field, typed)
  tab.click("Save")
  expect stored(tab) == small_household()
  tab.texts(css("form [role=alert]"))
}

test "a number with too many decimal places is refused with the limit" {
  set_time_limit(120s)
  expect refusal(open_form(:factor), "Low", "0.18293") == ["“Low” takes at most 3 decimal places."]
  expect refusal(open_form(:line), "Each time", "12.345")
    == ["“Each time” takes at most 2 decimal places."]
  expect refusal(open_form(:coupon), "Each km becomes", "0.285")
    == ["“Each km becomes” takes at most 2 decimal places."]
}

// Tabs through the form, so a field that's added later is found too.
fn number_fields(tab: BrowserTab) -> List<Text> {
  var labels = Set<Text>()
  for _ in 0..20 {
    tab.press("tab")
    focused = css("form input[inputmode]:focus")
    if tab.count(focused) > 0 { labels.add(tab.name_of(focused)) }
  }

  expect 0 < labels.size and labels.size == tab.count(css("dialog input[inputmode]"))
  labels.keys()
}

test "every number field says just how many decimal places it takes" {
  set_time_limit(120s)
  tab = open_form(each(Form.all))
  for field in number_fields(tab) {
    var places = 0, typed = "1.1"
    loop {
      tab.type(field, typed)
      if tab.count(css("input:invalid")) > 0 { break }
      places += 1
      typed += "1"
    }

    limit = if places == 0 {
      "“{field}” takes a whole number, with no decimal places."
    } else {
      "“{field}” takes at most {places} decimal places."
    }

    expect refusal(tab, field, typed) == [limit]
    expect tab.is_focused(field)
    tab.type(field, "1")
    expect tab.count(css("form [role=alert]")) == 0
  }
}

test "a factor that's too exact at both ends is mended from the first, and then saved" {
  set_time_limit(120s)
  tab = open_form(:factor)
  tab.type("Low", "0.18293")
  expect refusal(tab, "High", "0.21297") == ["“Low” takes at most 3 decimal places."]
  expect refusal(tab, "Low", "0.183") == ["“High” takes at most 3 decimal places."]
  tab.type("High", "0.213")
  tab.press("enter")
  expect stored(tab).factors["gas"].low == 0.183 and stored(tab).factors["gas"].high == 0.213
}

test "a number that's refused for another reason isn't blamed on its decimal places" {
  tab = open_form(:line)
  for typed in ["lots", "-1.5", "1,000,001", "1.5 miles"] {
    expect refusal(tab, "Each time", typed) == []
  }

  expect refusal(tab, "Times a year", "2,500") == []
}

expect ["12", "12.", " 12.340 ", "1,000.5", "1.000,5555", ".285"].map(it => places_in(it))
  == [0, 0, 3, 1, 4, 3]

expect ["0,285", "2,500", "1,000,001", "1.000.001"].map(it => places_in(it)) == [3, 0, 0, 0]
