// For page tests: what the page shows.
import test_tabs { BrowserTab, css }

// Each line's figure, working and range.
pub fn lines(tab: BrowserTab) -> List<Text> {
  tab.texts(css(".item .figure, .working, .item .ends"))
}

pub fn subtotal(tab: BrowserTab) -> List<Text> {
  tab.texts(css(".subtotal .figure, .subtotal .ends"))
}

pub fn new_total(tab: BrowserTab) -> List<Text> {
  tab.texts(css(".new-total .figure, .new-total .ends"))
}

// An element's inline styles, sorted, since a browser gives them in the order that they last
// changed.
pub fn styles(tab: BrowserTab, selector: Str) -> List<Text> {
  style = tab.attribute(css(selector), "style") else ""
  style.split(';').list().map(it => Text(it.trim())).filter(it => not it.is_empty()).sorted()
}
