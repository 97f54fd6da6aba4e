import test_tabs { BrowserTab, css }
import ../rules/fixtures { small_household }
import ../testing/editing { Form, fields_like, open_form }
import ../testing/saves { open_small, stored }

with test_tabs

test "a number reopens with no zeros after its last decimal place, and is saved as it was" {
  (form, field, shown) = each(
    (Form.line, "Each time", "2000"),
    (Form.coupon, "Each km becomes", "1"),
    (Form.factor, "High", "0.25"),
  )
  tab = open_small()
  open_form(tab, form)
  expect tab.value(field) == shown
  tab.click("Save")
  expect tab.count(css("dialog")) == 0 and stored(tab) == small_household()
}

fn refusal(tab: BrowserTab, field: Str, typed: Str) -> List<Text> {
  tab.type(field, typed)
  tab.click("Save")
  expect stored(tab) == small_household()
  tab.texts(css("form [role=alert]"))
}

test "a number with too many decimal places is refused with the limit" {
  set_time_limit(120s)
  (form, field, typed, limit) = each(
    (Form.factor, "Low", "0.18293", "“Low” takes at most 3 decimal places."),
    (Form.line, "Each time", "12.345", "“Each time” takes at most 2 decimal places."),
    (Form.coupon, "Each km becomes", "0.285", "“Each km becomes” takes at most 2 decimal places."),
  )
  tab = open_small()
  open_form(tab, form)
  expect refusal(tab, field, typed) == [limit]
}

test "every number field says just how many decimal places it takes" {
  set_time_limit(120s)
  tab = open_small()
  open_form(tab, each(Form.all))
  fields = fields_like(tab, "input[inputmode]")
  expect 0 < fields.size and fields.size == tab.count(css("dialog input[inputmode]"))
  for field in fields {
    var places = 0, typed = "1.1"
    loop {
      tab.type(field, typed)
      if tab.count(css("input:invalid")) > 0 { break }
      places += 1
      typed += "1"
    }

    limit = if places == 0 {
      "“{field}” takes a whole number, with no decimal places."
    } else {
      "“{field}” takes at most {places} decimal places."
    }

    expect refusal(tab, field, typed) == [limit]
    expect tab.is_focused(field)
    tab.type(field, "1")
    expect tab.count(css("form [role=alert]")) == 0
  }
}

test "a factor that's too exact at both ends is mended from the first, and then saved" {
  set_time_limit(120s)
  tab = open_small()
  open_form(tab, :factor)
  tab.type("Low", "0.18293")
  expect refusal(tab, "High", "0.21297") == ["“Low” takes at most 3 decimal places."]
  expect refusal(tab, "Low", "0.183") == ["“High” takes at most 3 decimal places."]
  tab.type("High", "0.213")
  tab.press("enter")
  expect stored(tab).factors["gas"].low == 0.183 and stored(tab).factors["gas"].high == 0.213
}

test "a number that's refused for another reason isn't blamed on its decimal places" {
  tab = open_small()
  open_form(tab, :line)
  for typed in ["lots", "-1.5", "1,000,001", "1.5 miles"] {
    expect refusal(tab, "Each time", typed) == []
  }

  expect refusal(tab, "Times a year", "2,500") == []
}

expect ["12", "12.", " 12.340 ", "1,000.5", "1.000,5555", ".285"].map(it => places_in(it))
  == [0, 0, 3, 1, 4, 3]

expect ["0,285", "2,500", "1,000,001", "1.000.001"].map(it => places_in(it)) == [3, 0, 0, 0]
