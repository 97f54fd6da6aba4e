// The example in README.md, step by step.
import test_tabs { becomes_true, css, open_tab }
import ./testing/reading { lines, new_total, subtotal }

test "the example gives the figures that README.md says it does" with test_tabs {
  set_time_limit(120s)
  tab = open_tab("/")
  tab.click("Start a blank receipt")

  tab.click("Add a trip")
  tab.type("Name", "Commute")
  tab.type("Emission factor", "Petrol car")
  tab.type("Each time", "50")
  tab.type("Times a year", "200")
  tab.click("Save")
  expect lines(tab) == ["2,200", "50 km × 200 · Petrol car", "1,700–2,700"]

  tab.click("Add a fuel bill")
  tab.type("Name", "Heating")
  tab.type("Emission factor", "Natural gas")
  tab.type("Each time", "14000")
  tab.click("Save")
  expect subtotal(tab) == ["5,210", "4,360–6,060"]

  tab.click("Drive less")
  tab.type("Price", "0")
  tab.click("Save")
  expect tab.texts(css(".coupon .saving")) == ["Saves 440 kg (340–540)"]

  tab.click("Switch to an electric car")
  tab.type("Price", "25000")
  tab.click("Save")
  expect tab.texts(css(".coupon:last-child .worth p"))
    == ["Saves 1,240 kg (560–1,920)", "That's with your other coupons. Saves 1,550 kg alone."]
  expect tab.texts(css(".discount .figure")) == ["−130", "−1,240", "−310"]
  expect new_total(tab) == ["3,530", "2,900–4,160"]

  tab.click("Insulate the attic")
  tab.type("Price", "1500")
  tab.click("Save")
  expect tab.texts(css(".verdict")) == ["“Switch to an electric car” matters most."]

  tab.type("Budget", "2000")
  tab.click("Find the best plan")
  expect becomes_true(60s, () => not tab.is_visible("Comparing plans…"))
  expect tab.texts(css(".plan .name")) == ["Drive less", "Insulate the attic"]
  expect tab.texts(css(".plan .figure, .plan .ends"))[..3] == ["1,500", "892 kg", "739–1,044"]
}
