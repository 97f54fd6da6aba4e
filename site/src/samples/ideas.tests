import test_tabs { css, open_tab }
import ../testing/reading { new_total }

test "a swap has one ratio, so its lines are all in one unit" {
  for idea in Idea.all.filter(it => it.to is not none) {
    expect idea.applies_to().all(it => it.unit == idea.applies_to()[0].unit)
  }
}

test "from a blank receipt, a fuel bill brings ideas, and each can be taken once" with test_tabs {
  tab = open_tab("/")
  tab.click("Start a blank receipt")
  expect tab.is_visible("Begin with the receipt") and tab.count(css(".idea")) == 0

  tab.click("Add a fuel bill")
  tab.type("Emission factor", "Heating oil")
  tab.type("Each time", "1000")
  tab.click("Save")
  expect tab.texts(css(".idea"))
    == ["Insulate the attic", "Turn the heating down 1°", "Swap oil for a heat pump"]

  // That's 2,800 kWh, at 0.15 to 0.45 kg each.
  tab.click("Swap oil for a heat pump")
  tab.click("Save")
  expect new_total(tab) == ["840", "420–1,260"]
  expect tab.texts(css(".idea")) == ["Insulate the attic", "Turn the heating down 1°"]
}
