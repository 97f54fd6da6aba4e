import test_tabs { BrowserTab, css, role }
import ../opening { open_small, stored }
import ../rules/fixtures { small_household }

with test_tabs

type Form = line | coupon | factor

// Each is opened on something for which it shows all of its number fields.
fn open_form(form: Form) -> BrowserTab {
  tab = open_small()
  match form {
    :line => tab.click(css(".item .name", text: "Holiday"))
    :coupon => tab.click("Edit coupon Switch cars")
    :factor => {
      tab.click(role(:tab, "Factors"))
      tab.click("Edit factor Gas")
    }
  }

  tab
}

fn refusal(tab: BrowserTab, field: Str, typed: Str) -> List<Text> {
  tab.type(field, typed)
  tab.click("Save")
  expect stored(tab) == small_household()
  tab.texts(css("form [role=alert]"))
}

test "a number with too many decimal places is refused with the limit" {
  expect refusal(open_form(:factor), "Low", "0.18293") == ["Use at most 3 decimal places."]
  expect refusal(open_form(:line), "Each time", "12.345") == ["Use at most 2 decimal places."]
  expect refusal(open_form(:coupon), "Each km becomes", "0.285")
    == ["Use at most 2 decimal places."]
}
