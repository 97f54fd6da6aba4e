import test_tabs { css }
import ../testing/reading { styles }
import ../testing/saves { open_small }

test "the headlines give the year now, the year as planned and the saving" with test_tabs {
  tab = open_small()
  tab.click("Clip on Drive less")
  tab.click("Clip on Switch cars")
  expect tab.texts(css(".headline dt")) == ["Your year now", "With 2 coupons", "You'd save"]
  expect tab.texts(css(".headline .figure")) == ["6.0 t + ?", "3.8 t + ?", "2.2 t"]
  expect tab.texts(css(".headline .ends")) == ["4.8 to 7.2 t", "3.0 to 4.6 t", "1.6 to 2.8 t"]
  expect styles(tab, ".headline.planned .possible") == ["left: 42.2%", "width: 21.1%"]
  expect tab.texts(css(".caveat")) == ["+ ? is 1 line with no emission factor: unknown, not zero."]
}
