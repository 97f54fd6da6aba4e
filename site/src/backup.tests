import test_tabs { css }
import ./opening { new_total, open_small, subtotal }
import ./samples/families { sample_household }

with test_tabs

test "a downloaded receipt opens as it was" {
  tab = open_small()
  tab.click("Clip on Drive less")
  tab.click("Save to a file")
  tab.click("Start a blank receipt")
  tab.click("Clear it")
  tab.add_file("ours.json", "application/json", tab.downloads()[0].body)
  tab.type(css("input[type=file]"), "ours.json")
  expect new_total(tab) == ["5,000 + ?", "4,000–6,000"]
  tab.click("Undo")
  expect tab.count(css(".item")) == 0
}

test "a file that isn't a receipt changes nothing" {
  tab = open_small()
  tab.add_file("other.json", "application/json", each("", `{}`, "hello").bytes)
  tab.type(css("input[type=file]"), "other.json")
  expect tab.is_visible("That isn't a receipt from this page, so nothing has changed.")
  expect subtotal(tab) == ["6,000 + ?", "4,800–7,200"]
}

test "a file doesn't take the place of a family's own receipt without a yes" {
  tab = open_small()
  tab.add_file("theirs.json", "application/json", json.encode(sample_household()).bytes)
  tab.type(css("input[type=file]"), "theirs.json")
  tab.reload()
  expect subtotal(tab) == ["6,000 + ?", "4,800–7,200"]
  tab.type(css("input[type=file]"), "theirs.json")
  tab.click("Replace it")
  expect subtotal(tab)[0] == "17,060 + ?"
}

test "opening the receipt that's already there offers no Undo of some earlier change" {
  tab = open_small()
  tab.click("Clip on Drive less")
  tab.click("Save to a file")
  tab.add_file("ours.json", "application/json", tab.downloads()[0].body)
  tab.type(css("input[type=file]"), "ours.json")
  tab.click("Replace it")
  expect tab.is_visible("Opened ours.json.") and not tab.is_visible("Undo")
}
