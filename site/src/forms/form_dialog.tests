import test_tabs { css, open_tab }
import ../opening { open_small }

with test_tabs

test "a form says when another tab has changed its line, before it saves over that" {
  (tab, other) = (open_small(), open_tab("/"))
  tab.click(css(".item .name", text: "Commute"))
  tab.type("Name", "Work")
  other.click(css(".item .name", text: "Commute"))
  other.type("Each time", "70")
  other.click("Save")
  expect tab.is_visible("Save anyway") and not tab.is_visible("Save")
  tab.click("Cancel")
  expect tab.texts(css(".item .working"))[0] == "70 km × 200 · Petrol car"
}
