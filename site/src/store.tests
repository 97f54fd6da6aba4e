import test_tabs { css, open_tab, role }
import ./testing/reading { new_total, subtotal }
import ./testing/saves { open_small, open_with, save_elsewhere, stored }

with test_tabs

test "a change can be undone and redone, by the buttons or the keys" {
  tab = open_small()
  expect tab.is_disabled("Undo last change")
  tab.click("Clip on Drive less")
  tab.click("Undo last change")
  expect not tab.is_checked("Clip on Drive less")
  tab.click("Redo")
  expect new_total(tab) == ["5,000 + ?", "4,000–6,000"]
  tab.press("ctrl+z")
  expect new_total(tab) == []
  tab.press("ctrl+shift+z")
  expect tab.is_checked("Clip on Drive less")
}

test "a family's own receipt isn't cleared without a yes" {
  tab = open_small()
  tab.click("Start a blank receipt")
  tab.click("Cancel")
  expect tab.count(css(".item")) == 4
}

test "looking at the sample family doesn't drop the people who have been entered" {
  tab = open_tab("/")
  tab.click("Start a blank receipt")
  tab.click(role(:tab, "People"))
  tab.type("Someone who lives here", "Di")
  tab.click("Add person")
  tab.click(role(:tab, "Coupons"))
  tab.click("Or look at the sample family")
  tab.reload()
  expect tab.texts(css(".paper header p"))[0] == "Di"
  tab.click("Or look at the sample family")
  tab.click("Replace it")
  expect tab.is_visible("The Sample family")
}

test "a blank receipt can be taken back from its toast" {
  tab = open_small()
  tab.click("Start a blank receipt")
  tab.click("Clear it")
  expect subtotal(tab) == ["0", "0–0"] and tab.count(css(".item, .coupon")) == 0
  tab.click("Undo")
  expect subtotal(tab) == ["6,000 + ?", "4,800–7,200"]
}

test "a toast's Undo goes once its change is no longer the latest" {
  tab = open_small()
  tab.click("Clip on Drive less")
  tab.click("Start a blank receipt")
  tab.click("Clear it")
  expect tab.is_visible("Started a blank receipt.")
  tab.press("ctrl+z")
  expect not tab.is_visible("Started a blank receipt.")
}

test "two tabs keep each other's changes, and neither can undo the other's" {
  first = open_small()
  second = open_tab("/")
  first.click("Clip on Drive less")
  second.click("Clip on Switch cars")
  expect new_total(first) == ["3,800 + ?", "3,040–4,560"] and new_total(second) == new_total(first)
  expect first.is_disabled("Undo last change")
}

test "a tab that slept through another's change doesn't erase it by undoing" {
  tab = open_small()
  tab.click("Clip on Drive less")
  theirs = Household { ..stored(tab), name: "Flat 4" }
  save_elsewhere(tab, theirs, is_heard: false)
  tab.click("Undo last change")
  expect stored(tab) == theirs and tab.is_visible("Flat 4")
}

test "if what was saved can't be read, the page says so" {
  tab = open_small()
  tab.store(:local, "household", "damaged")
  tab.reload()
  expect tab.has_text(css(".alert"), "can't be read") and tab.is_visible("The Sample family")
}

test "when the browser's storage is full, changes still show and can be undone" {
  tab = open_small()
  tab.set_storage_full(true)
  tab.click("Clip on Drive less")
  tab.click("Clip on Switch cars")
  expect new_total(tab) == ["3,800 + ?", "3,040–4,560"]
  tab.click("Undo last change")
  expect new_total(tab) == ["5,000 + ?", "4,000–6,000"]
}

type Step = rename | start_blank | undo | redo | undo_by_toast | save_elsewhere(is_heard: Bool)

// What should be saved, and what Undo and Redo should bring back.
data Timeline { now: Household, past: List<Household> = [], future: List<Household> = [] }

fn Timeline.go_on(edit self, next: Household) {
  if next != @now { self = Timeline { now: next, past: @past + [@now] } }
}

fn Timeline.go_back(edit self) { @future.push(replace(edit @now, @past.pop() else return)) }
fn Timeline.go_forward(edit self) { @past.push(replace(edit @now, @future.pop() else return)) }

test "in any run of changes, nothing is lost but by its own Undo or after a yes" (
  steps: [Step; 8],
) {
  set_time_limit(120s)
  var expected = Timeline { now: blank_household() }
  var toast_restores: Household? = none
  tab = open_with(expected.now)
  tab.click(role(:tab, "People"))
  for at, step in steps {
    renamed = Household { ..expected.now, name: "Name {at}" }
    match step {
      :rename => {
        tab.type("Name on the receipt", renamed.name)
        tab.press("enter")
        expected.go_on(renamed)
      }
      :start_blank => {
        tab.click("Start a blank receipt")
        if expected.now != blank_household() { tab.click("Clear it") }
        toast_restores = expected.now
        expected.go_on(blank_household())
      }
      :undo => {
        if tab.is_enabled("Undo last change") { tab.click("Undo last change") }
        expected.go_back()
      }
      :redo => {
        if tab.is_enabled("Redo") { tab.click("Redo") }
        expected.go_forward()
      }
      :undo_by_toast => {
        if not tab.is_visible("Undo") { continue }
        tab.click("Undo")
        expect expected.past.is_empty() or expected.past.last() == toast_restores
        expected.go_back()
      }
      :save_elsewhere(is_heard) => {
        save_elsewhere(tab, renamed, is_heard: is_heard)
        expected = Timeline { now: renamed }
      }
    }

    expect stored(tab) == expected.now
  }
}
