import json
import random
import test_tabs { BrowserTab, css, open_blank_tab, wait }
import ./rules/demand { connections }
import ./rules/evening { EveningNumber }
import ./rules/helpers { Pick, Turn, finished_shift, turns_of }
import ./rules/running { Connection }
import ./rules/shift { Choice, Shift }
import ./rules/timetable { Minute, clock_text, timetable }

// One way through the first evening, with three holds and one last train missed.
pub const mixed_shift = ["Hold", "Go", "Hold", "Go", "Go", "Hold", "Go", "Go"]

pub const phone = (390, 800)

// Opens the page, starts an evening, and presses these buttons. A fresh page is on evening 1.
pub fn open_evening(
  number: EveningNumber,
  buttons: [Str] = [],
  screen: (Int, Int)? = none,
) -> BrowserTab {
  tab = open_blank_tab()
  if screen is some((width, height)) { tab.resize(width, height) }
  tab.visit("/")
  if number != 1 { start_evening(tab, number) }
  press_each(tab, buttons)
  tab
}

// Presses each button in turn, and gives the clock time to run on after each. To answer out of
// turn, put the ticket first, as in "Ex 573 → Os 5307: Go".
pub fn press_each(tab: BrowserTab, buttons: [Str]) {
  for entry in buttons {
    (first, second) = entry.cut_text(": ")
    if second is not none { open_ticket(tab, first) }
    tab.click(second else first)
    wait(3s)
  }
}

pub fn press_until_over(tab: BrowserTab, button: Str) {
  while tab.is_visible(css("#question")) { press_each(tab, [button]) }
}

pub fn press_keys(tab: BrowserTab, keys: [Str]) {
  for key in keys {
    tab.press(key)
    wait(3s)
  }
}

pub fn start_evening(tab: BrowserTab, number: EveningNumber) {
  tab.click("Evenings")
  tab.type("Or a number, 1 to 9999", "{number}")
  press_each(tab, ["Start"])
}

// A mix of orders, half of them given out of turn. Page tests take a dozen of these, since a
// hundred generated ones would take over a minute.
fn sample_picks(number: EveningNumber) -> List<Pick> {
  var rng = random.new(number), picks = List<Pick>()
  for _ in 0..connections.size {
    position = if rng.below(2) == 0 { 0 } else { rng.below(256) }
    picks.push(Pick { position: u8(position), choice: Choice.all[rng.below(2)] })
  }

  picks
}

pub fn sample_turns(number: EveningNumber) -> List<Turn> { turns_of(number, sample_picks(number)) }

pub fn sample_shift(number: EveningNumber) -> Shift { finished_shift(number, sample_picks(number)) }

// Puts a shift on the desk, as if another tab had saved it.
pub fn load(tab: BrowserTab, shift: Shift) {
  orders = json.encode(shift.orders())
  tab.store(:local, "shift", "\{\"evening\":{shift.evening.number},\"orders\":{orders}}")
}

pub fn ticket_name(connection: Connection) -> Text {
  "{timetable[connection.feeder].train.name()} → {timetable[connection.onward].train.name()}"
}

pub fn open_ticket(tab: BrowserTab, name: Str) { tab.click(css(".ticket strong", text: name)) }

// The names of the queue's tickets, from the top down.
pub fn queue(tab: BrowserTab) -> List<Text> { tab.texts(css(".ticket strong")) }

// The name of the ticket that's open.
pub fn open_name(tab: BrowserTab) -> Text { text_of(tab, ".ticket[aria-current] strong") }

// The names of the rows that can be ticked, from the top down.
pub fn further_holds(tab: BrowserTab) -> List<Text> { tab.texts(css(".further-holds li strong")) }

pub fn box_of(tab: BrowserTab, name: Str) -> Text {
  row = further_holds(tab).find(name) else panic("the list has no such row")
  css(".further-holds li:nth-child({row + 1}) input")
}

pub fn toggle(tab: BrowserTab, name: Str) { tab.click(box_of(tab, name)) }

pub fn ticked(tab: BrowserTab) -> List<Text> {
  further_holds(tab).filter(name => tab.is_checked(box_of(tab, name)))
}

pub fn best_line(tab: BrowserTab) -> Text { text_of(tab, ".best-chain p") }

// The Hold card's minutes, and its stranded.
pub fn hold_shows(tab: BrowserTab) -> List<Text> { tab.texts(css(".choice.hold .figures dd")) }

// The desk log's orders, with the earliest first.
pub fn logged(tab: BrowserTab) -> List<Text> {
  (times, entries) = (tab.texts(css(".desk-log time")), tab.texts(css(".desk-log li > span")))
  List
    .filled_by(times.size, i => "{times[i]} {entries[i]}")
    .filter(line => not line.contains("min late"))
    .reversed()
}

// One column of the report's table of orders, counting from 1.
pub fn order_column(tab: BrowserTab, position: Int) -> List<Text> {
  tab.texts(css(".orders tbody td:nth-child({position})"))
}

pub fn text_of(tab: BrowserTab, selector: Str) -> Text { tab.texts(css(selector)).join(" | ") }

pub fn rows_of(tab: BrowserTab, selector: Str, columns: Size) -> List<Text> {
  cells = tab.texts(css("{selector} tbody td"))
  List.filled_by(cells.size / columns, row => cells[row * columns..][..columns].join(" | "))
}

// Whether every match is wholly within the screen's width, with nothing to scroll sideways.
pub fn fits(tab: BrowserTab, selector: Str, width: Int) -> Bool {
  boxes = tab.bounding_boxes(css(selector))
  not boxes.is_empty()
    and boxes.all(box => box.width > 0.0 and box.x >= 0.0 and box.x + box.width <= F64(width))
    and not tab.overflows_horizontally(css("html, .orders .framed"))
}

// Reads a line of a train graph back into times, given the minutes that the plot spans.
pub fn times_drawn(tab: BrowserTab, selector: Str, start: Minute, end: Minute, right: F64) -> Text {
  var times = List<Text>()
  points = tab.attribute(css(selector), "points") else panic("it has no points")
  for point in points.words() {
    x = point.cut(',').0.to_float() else panic("that isn't a number")
    minutes = ((x - 104.0) / (right - 104.0) * F64(end - start)).round()
    times.push(clock_text(start + minutes.to_int_clamped(-999, 999)))
  }

  times.join(" ")
}

// The width of a bar, as a whole percentage.
pub fn width_of(tab: BrowserTab, selector: Str) -> Int {
  style = tab.attribute(css(selector), "style") else panic("it has no style")
  rounded(style.cut('%').0.cut(':').1 else panic("it has no width"))
}

// An attribute of a drawing, to the nearest whole number.
pub fn number_of(tab: BrowserTab, target: Str, attribute: Str) -> Int {
  rounded(tab.attribute(target, attribute) else panic("it has no such attribute"))
}

fn rounded(number: Str) -> Int {
  (number.trim().to_float() else panic("that isn't a number")).round().to_int_clamped(0, 9999)
}
