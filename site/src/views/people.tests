import test_tabs { BrowserTab, css, role }
import ../testing/reading { styles, subtotal }
import ../testing/saves { open_small }

with test_tabs

fn open_people() -> BrowserTab {
  tab = open_small()
  tab.click("Clip on Drive less")
  tab.click(role(:tab, "People"))
  tab
}

test "each person has their own lines and a part of the shared ones" {
  tab = open_people()
  expect tab.texts(css(".person .now"))
    == ["Now 3.8 t (3.0 to 4.6 t)", "Now 1.3 t + ? (1.0 to 1.6 t)", "Now 900 kg (800–1,000 kg)"]
  expect tab.texts(css(".person .planned strong")) == ["2.8 t", "1.3 t + ?", "900 kg"]

  // Everyone's bar is on Ann's scale, which ends at 4,600 kg.
  expect styles(tab, ".person:last-child .now .possible") == ["left: 17.3%", "width: 4.3%"]
}

test "people come and go without changing the household's total" {
  tab = open_people()
  tab.type("Someone who lives here", " Di ")
  tab.click("Add person")
  expect tab.is_disabled("Add person")
  tab.click("Remove Ann")
  expect tab.is_visible("Bo · Cy · Di")
  expect tab.texts(css(".person .now strong")) == ["2.5 t + ?", "1.7 t", "1.7 t"]
  expect subtotal(tab) == ["6,000 + ?", "4,800–7,200"]
}

test "names can be changed, but not to nothing" {
  tab = open_people()
  for (field, name) in [
    ("Rename Ann", "Anna"),
    ("Rename Bo", " "),
    ("Name on the receipt", "Flat 4"),
  ] {
    tab.type(field, name)
    tab.press("enter")
  }

  expect tab.is_visible("Anna and Bo, counted once") and tab.is_visible("Flat 4")
  expect tab.value("Rename Bo") == "Bo"
}
