// A click on a further hold, or on "Tick the best", leaves it where it was on the screen.
import test_tabs { BrowserTab, css, wait }
import ../helpers { box_of, further_holds, hold_shows, open_evening, phone, ticked, toggle }

with test_tabs

fn row_at(position: Int) -> Text { css(".further-holds li:nth-child({position + 1})") }

// Clicks where the pointer is, which never scrolls anything into view.
fn click_here(tab: BrowserTab) {
  tab.pointer_down()
  tab.pointer_up()
  wait(100ms)
}

fn stays_put(tab: BrowserTab, target: Str) -> Bool {
  tab.hover(target)
  before = tab.bounding_box(target)
  click_here(tab)
  tab.bounding_box(target) == before
}

test "a second click on the spot where Tick the best was unticks nothing" {
  tab = open_evening(1, screen: (1400, 900))
  expect stays_put(tab, "Tick the best")
  click_here(tab)
  expect ticked(tab).size == 2 and hold_shows(tab) == ["1,478", "0"]
}

test "on a phone, each row stays where it was clicked" {
  tab = open_evening(1, screen: phone)
  expect stays_put(tab, row_at(0))
  expect stays_put(tab, row_at(1))
  expect ticked(tab).size == 2
}

test "a row stays put though its tick adds lines to the cards" {
  tab = open_evening(53, ["Go", "Hold"], screen: (1400, 900))
  expect stays_put(tab, row_at(0)) and ticked(tab).size == 1
  expect stays_put(tab, row_at(0)) and ticked(tab).is_empty()
}

// Unticking shortens the list, the cards and the trace, and so the page.
test "a row stays put when a tall window is scrolled to the end of the page" {
  tab = open_evening(5, screen: (1400, 1300))
  toggle(tab, "Os 4809 → Os 7109")
  tab.scroll_by(row_at(0), 0, 300)
  wait(1s)
  expect tab.bounding_box(css(".page")).y < 0.0
  expect stays_put(tab, row_at(0)) and ticked(tab).is_empty()
}

test "a row stays put when only its top edge is on the screen" {
  tab = open_evening(1, screen: phone)

  // Pointing would scroll the row into view, so the window is only cut short afterward.
  tab.point_at(row_at(1), 200.0, 6.0)
  before = tab.bounding_box(row_at(1))
  tab.resize(390, before.y.to_int_clamped(0, 9999) + 12)
  expect tab.bounding_box(row_at(1)) == before
  click_here(tab)
  expect tab.bounding_box(row_at(1)) == before
  expect ticked(tab) == ["Os 4806 → Ex 576"]
  expect tab.is_focused(box_of(tab, "Os 4806 → Ex 576"))
}

test "every row of a long list stays put, as ticks add and remove rows below it" {
  set_time_limit(120s)
  tab = open_evening(5, screen: each((1400, 900), (800, 1200), phone))
  var position = 0
  while position < further_holds(tab).size {
    expect stays_put(tab, row_at(position))
    position += 1
  }

  expect position >= 4 and ticked(tab).size == position
  for row in reverse 0..position { expect stays_put(tab, row_at(row)) }

  expect ticked(tab).is_empty()
  expect stays_put(tab, "Tick the best") and ticked(tab).size == 2
}

test "a double click on Go doesn't tick the row that the next question puts in its place" {
  tab = open_evening(2, screen: (1400, 900))
  button = tab.bounding_box("Go")
  tab.double_click("Go")
  wait(3s)
  expect tab.bounding_box(css(".further-holds ol")).overlaps(button)
  expect ticked(tab).is_empty() and tab.count(css(".desk-log .stamp")) == 1
}
