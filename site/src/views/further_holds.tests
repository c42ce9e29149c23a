import test_tabs { BrowserTab, css, open_tab, wait }
import ../helpers {
  best_line, box_of, further_holds, hold_shows, load, logged, open_evening, open_name, open_ticket,
  phone, press_each, press_keys, queue, rows_of, start_evening, text_of, ticked, ticket_name,
  times_drawn, toggle,
}
import ../rules/dilemma { weigh }
import ../rules/helpers as rule_helpers { Pick, turns_of }
import ../rules/trace { follow }
import ../rules/timetable { at }

with test_tabs

test "the cards weigh the hold with whatever is ticked, and a tick gives no order" {
  tab = open_evening(1)
  expect further_holds(tab) == ["Os 4807 → Os 7107", "Os 4806 → Ex 576"]
  expect tab.texts(css(".further-holds small"))
    == ["Dubová · 10 changing · 5 min short", "Jasenec · 4 changing · 1 min short"]
  for (row, minutes, button) in [
    ("Os 4807 → Os 7107", "1,718", "Hold all 2"),
    ("Os 4806 → Ex 576", "1,478", "Hold all 3"),
    ("Os 4807 → Os 7107", "1,916", "Hold all 2"),
    ("Os 4806 → Ex 576", "2,156", "Hold"),
  ] {
    toggle(tab, row)
    expect tab.texts(css(".choice .minutes")) == [minutes, "1,740"]
    expect tab.texts(css(".choice button")) == [button, "Go"]
    expect text_of(tab, ".total-minutes") == "4,341" and logged(tab).is_empty()
    expect queue(tab) == ["Ex 573 → Os 4807", "Ex 573 → Os 5307"]
  }
}

test "a click on a row's name ticks it, as one on its box does" {
  tab = open_evening(1)
  tab.click(css(".further-holds strong", text: "Os 4806 → Ex 576"))
  expect ticked(tab) == ["Os 4806 → Ex 576"] and hold_shows(tab) == ["1,916", "0"]
}

test "the notes, the balance and the trace take in the ticked holds" {
  tab = open_evening(1)
  alone = rows_of(tab, ".trace", 4)
  toggle(tab, "Os 4807 → Os 7107")
  toggle(tab, "Os 4806 → Ex 576")
  expect text_of(tab, ".choice.hold .notes") == "Threatens no other connection."
  expect text_of(tab, ".balance") == "On balance, holding saves 262 passenger minutes."
  expect rows_of(tab, ".trace", 4)
    == alone + [
      "Os 7107 reaches Černá Skála | 19:08 | 19:12 +4 | on time",
      "Ex 576 leaves Jasenec | 19:01 | 19:02 +1 | on time",
      "Os 7108 reaches Dubová | 19:36 | 19:37 +1 | on time",
    ]
}

test "a tick can add rows below it, or save one" {
  tab = open_evening(5)
  toggle(tab, "Os 4809 → Os 7109")
  expect further_holds(tab) == [
    "Os 4809 → Os 7109",
    "Os 4808 → Ex 578",
    "Os 7110 → Os 4811",
    "Os 4811 → Os 7111",
    "Os 4810 → Ex 580",
    "Os 7112 → Os 4813",
  ]
  expect text_of(tab, ".further-holds .badge") == "Last train"
  expect tab.is_visible(css(".further-holds li:nth-child(4) .badge"))
  expect hold_shows(tab) == ["6,813", "7"]
  before = further_holds(tab)
  toggle(tab, "Os 7110 → Os 4811")
  expect further_holds(tab) == before[..5] and hold_shows(tab) == ["6,793", "7"]
}

test "a ticked hold can keep a connection that's in the queue, whose people Go then counts" {
  tab = open_evening(53, ["Go", "Hold"])
  expect open_name(tab) == "Ex 575 → Os 5309"
  expect tab.texts(css(".choice .minutes")) == ["1,475", "960"]
  expect further_holds(tab) == ["Os 5308 → Ex 578"] and queue(tab).has("Os 4808 → Ex 578")
  toggle(tab, "Os 5308 → Ex 578")
  expect tab.texts(css(".choice .minutes")) == ["1,587", "1,680"]
  expect tab.is_visible("Also keeps Os 4808 → Ex 578.")
  expect text_of(tab, ".balance") == "On balance, holding saves 93 passenger minutes."
}

test "Hold gives the ticked holds too, and one Undo takes them back after a reload" {
  tab = open_evening(1)
  toggle(tab, "Os 4807 → Os 7107")
  press_each(tab, ["Hold all 2"])
  expect logged(tab)
    == ["18:03 Hold Os 4807 waits for Ex 573.", "18:03 Hold Os 7107 waits for Os 4807."]
  expect text_of(tab, ".total-minutes") == "4,319"
  expect queue(tab) == ["Ex 573 → Os 5307", "Os 4806 → Ex 576"]
  expect not tab.is_visible(css(".further-holds"))

  tab.reload()
  tab.click("Undo")
  expect logged(tab).is_empty() and text_of(tab, ".total-minutes") == "4,341"
  expect open_name(tab) == "Ex 573 → Os 4807"
  expect ticked(tab) == ["Os 4807 → Os 7107"]

  open_ticket(tab, "Ex 573 → Os 5307")
  open_ticket(tab, "Ex 573 → Os 4807")
  expect further_holds(tab).size == 2 and ticked(tab).is_empty()
}

test "a chain is given before the next delay is heard, though that would save a connection" {
  tab = open_evening(5, ["Go"])
  toggle(tab, "Os 5308 → Ex 578")
  expect hold_shows(tab) == ["4,240", "0"]
  press_each(tab, ["Hold all 2"])
  expect logged(tab)[1..]
    == ["19:07 Hold Os 5309 waits for Ex 576.", "19:07 Hold Ex 578 waits for Os 5308."]
  expect text_of(tab, ".clock") == "20:03" and text_of(tab, ".total-minutes") == "17,766"
  expect queue(tab).size == 5 and queue(tab)[4] == "Os 5310 → Ex 580"
}

test "Go ignores the ticks" {
  tab = open_evening(10, ["Go"])
  expect further_holds(tab) == ["Os 5304 → Ex 574"] and hold_shows(tab) == ["3,817", "0"]
  toggle(tab, "Os 5304 → Ex 574")
  expect hold_shows(tab) == ["5,362", "0"]
  press_each(tab, ["Go"])
  expect tab.texts(css(".desk-log .stamp")) == ["Go", "Go"]
  expect text_of(tab, ".clock") == "19:03" and text_of(tab, ".total-minutes") == "9,268"
  tab.click("Undo")
  expect further_holds(tab).size == 1 and ticked(tab).is_empty()
}

test "H gives the chain while a tick box has the focus" {
  tab = open_evening(1)
  tab.press_in(box_of(tab, "Os 4806 → Ex 576"), "space")
  tab.press("h")
  wait(1s)
  tab.press("g")
  expect tab.texts(css(".desk-log .stamp")) == ["Go", "Hold", "Hold"]
}

test "the ticks stay if the open connection is opened again" {
  tab = open_evening(1)
  toggle(tab, "Os 4806 → Ex 576")
  open_ticket(tab, "Ex 573 → Os 4807")
  expect ticked(tab) == ["Os 4806 → Ex 576"]
}

type Interruption = reload | new_evening | order_in_other_tab

test "the ticks are cleared even where the same question is open afterward" {
  tab = open_evening(1)
  toggle(tab, "Os 4806 → Ex 576")
  match each(Interruption.reload, Interruption.new_evening, Interruption.order_in_other_tab) {
    :reload => tab.reload()
    :new_evening => start_evening(tab, 1)
    :order_in_other_tab => {
      other = open_tab("/")
      press_each(other, ["Ex 573 → Os 5307: Go"])
    }
  }

  expect further_holds(tab).size == 2 and ticked(tab).is_empty()
}

test "an order clears the ticks, though the next question lists the same connection" {
  tab = open_evening(2)
  toggle(tab, "Os 4805 → Os 7105")
  press_each(tab, ["Go"])
  expect further_holds(tab).has("Os 4805 → Os 7105") and ticked(tab).is_empty()
}

// Os 4811 reaches Dubová at 20:52. Os 7111 is due out at 20:46, and holding its coaches' earlier
// trip makes that 20:55.
test "a row's minutes short follow the ticks above it" {
  tab = open_evening(5)
  expect tab.texts(css(".further-holds small"))[2] == "Dubová · 7 changing · 10 min short"
  toggle(tab, "Os 4809 → Os 7109")
  expect tab.texts(css(".further-holds small"))[3] == "Dubová · 7 changing · 1 min short"
}

// Os 7110's people are 2 minutes short of Os 4811 at Dubová.
test "the train graph draws a ticked hold" {
  tab = open_evening(5)
  for (row, last_leg) in [
    ("Os 4809 → Os 7109", "20:53 21:05"), ("Os 7110 → Os 4811", "20:55 21:07"),
  ] {
    toggle(tab, row)
    expect times_drawn(tab, "[data-train='Os 4811'] .later", at(18, 50), at(21, 5), 502.0)
      == "20:16 20:26 20:27 20:37 20:42 20:52 {last_leg}"
  }
}

test "the best chain's line is the same whatever is ticked" {
  tab = open_evening(1)
  line = "At best, with 2 further holds, holding saves 262 passenger minutes."
  expect best_line(tab) == line
  toggle(tab, "Os 4806 → Ex 576")
  expect best_line(tab) == line
  tab.click("Tick the best")
  expect best_line(tab) == line and hold_shows(tab) == ["1,478", "0"]
}

test "the best has no tick that it doesn't need, and a row that goes loses its tick" {
  tab = open_evening(5)
  rows: List<Text> = [
    "Os 4809 → Os 7109", "Os 4808 → Ex 578", "Os 4811 → Os 7111", "Os 4810 → Ex 580",
  ]
  expect further_holds(tab) == rows and hold_shows(tab) == ["6,306", "7"]
  expect best_line(tab)
    == "At best, with 2 further holds, holding costs 5,556 passenger minutes more."
  tab.click("Tick the best")
  best: List<Text> = ["Os 4811 → Os 7111", "Os 7112 → Os 4813"]
  expect further_holds(tab) == rows + ["Os 7112 → Os 4813"]
  expect ticked(tab) == best and hold_shows(tab) == ["6,696", "0"]
  toggle(tab, "Os 4810 → Ex 580")
  expect ticked(tab).size == 3 and hold_shows(tab) == ["6,696", "0"]
  tab.click("Tick the best")
  expect ticked(tab) == best

  toggle(tab, "Os 4811 → Os 7111")
  expect further_holds(tab) == rows
  toggle(tab, "Os 4811 → Os 7111")
  expect further_holds(tab) == rows + ["Os 7112 → Os 4813"]
  expect ticked(tab) == ["Os 4811 → Os 7111"] and hold_shows(tab) == ["6,764", "0"]
}

test "where no further hold does better, there's no button and B does nothing" {
  tab = open_evening(10, ["Go"])
  expect best_line(tab) == "No further hold does better." and not tab.is_visible("Tick the best")
  tab.press("b")
  expect ticked(tab).is_empty()
  toggle(tab, "Os 5304 → Ex 574")
  tab.press("b")
  expect ticked(tab) == ["Os 5304 → Ex 574"]
}

// Ex 578 isn't reported late until 19:34.
test "the best chain goes by the delays heard so far" {
  tab = open_evening(5)
  press_keys(tab, ["g", "b"])
  expect best_line(tab)
    == "At best, with 1 further hold, holding costs 2,533 passenger minutes more."
  expect further_holds(tab) == ["Os 5308 → Ex 578", "Os 5310 → Ex 580"]
  expect ticked(tab) == ["Os 5310 → Ex 580"]
}

fn row_at(position: Int) -> Text { css(".further-holds li:nth-child({position + 1})") }

// Clicks where the pointer is, which never scrolls anything into view.
fn click_here(tab: BrowserTab) {
  tab.pointer_down()
  tab.pointer_up()
  wait(100ms)
}

fn stays_put(tab: BrowserTab, target: Str) -> Bool {
  tab.hover(target)
  before = tab.bounding_box(target)
  click_here(tab)
  tab.bounding_box(target) == before
}

test "a second click on the spot where Tick the best was unticks nothing" {
  tab = open_evening(1, screen: (1400, 900))
  expect stays_put(tab, "Tick the best")
  click_here(tab)
  expect ticked(tab).size == 2 and hold_shows(tab) == ["1,478", "0"]
}

test "on a phone, each row stays where it was clicked" {
  tab = open_evening(1, screen: phone)
  expect stays_put(tab, row_at(0))
  expect stays_put(tab, row_at(1))
  expect ticked(tab).size == 2
}

test "a row stays put though its tick adds lines to the cards" {
  tab = open_evening(53, ["Go", "Hold"], screen: (1400, 900))
  expect stays_put(tab, row_at(0)) and ticked(tab).size == 1
  expect stays_put(tab, row_at(0)) and ticked(tab).is_empty()
}

// Unticking shortens the list, the cards and the trace, and so the page.
test "a row stays put when a tall window is scrolled to the end of the page" {
  tab = open_evening(5, screen: (1400, 1300))
  toggle(tab, "Os 4809 → Os 7109")
  tab.scroll_by(row_at(0), 0, 300)
  wait(1s)
  expect tab.bounding_box(css(".page")).y < 0.0
  expect stays_put(tab, row_at(0)) and ticked(tab).is_empty()
}

test "a row stays put when only its top edge is on the screen" {
  tab = open_evening(1, screen: phone)

  // Pointing would scroll the row into view, so the window is only cut short afterward.
  tab.point_at(row_at(1), 200.0, 6.0)
  before = tab.bounding_box(row_at(1))
  tab.resize(390, before.y.to_int_clamped(0, 9999) + 12)
  expect tab.bounding_box(row_at(1)) == before
  click_here(tab)
  expect tab.bounding_box(row_at(1)) == before
  expect ticked(tab) == ["Os 4806 → Ex 576"]
  expect tab.is_focused(box_of(tab, "Os 4806 → Ex 576"))
}

test "every row of a long list stays put, as ticks add and remove rows below it" {
  set_time_limit(120s)
  tab = open_evening(5, screen: each((1400, 900), (800, 1200), phone))
  var position = 0
  while position < further_holds(tab).size {
    expect stays_put(tab, row_at(position))
    position += 1
  }

  expect position >= 4 and ticked(tab).size == position
  for row in reverse 0..position { expect stays_put(tab, row_at(row)) }

  expect ticked(tab).is_empty()
  expect stays_put(tab, "Tick the best") and ticked(tab).size == 2
}

test "a double click on Go doesn't tick the row that the next question puts in its place" {
  tab = open_evening(2, screen: (1400, 900))
  button = tab.bounding_box("Go")
  tab.double_click("Go")
  wait(3s)
  expect tab.bounding_box(css(".further-holds ol")).overlaps(button)
  expect ticked(tab).is_empty() and tab.count(css(".desk-log .stamp")) == 1
}

// The claims vouch for the figures, so this checks that they reach the screen. Evening 3 has the
// longest lists.
test "the page shows and gives the chain that was ticked, at every turn of a shift" {
  set_time_limit(120s)
  tab = open_evening(1)
  pick = Pick { position: 0, choice: :hold, ticks: each(0xffff, 0x5555) }
  turns = turns_of(each(2, 3, 12), List.filled(40, pick))
  load(tab, turns[0].before)
  for turn in turns {
    names = turn.order.further.map(ticket_name)
    for name in names { toggle(tab, name) }

    dilemma = weigh(turn.before, turn.order.connection, ticks: turn.order.further)
    loss = dilemma.loss(:hold)
    expect further_holds(tab) == dilemma.rows.map(row => ticket_name(row.connection))
    expect ticked(tab) == names
    expect hold_shows(tab) == [loss.minutes.with_commas(), "{loss.stranded}"]
    expect tab.count(css(".trace .event")) == follow(dilemma).size
    tab.press("h")
    wait(600ms)
    expect tab.count(css(".desk-log .stamp, .orders .stamp")) == turn.after.log.size
    expect queue(tab) == turn.after.queue.map(ticket_name)
    expect text_of(tab, ".total-minutes") == turn.after.loss().minutes.with_commas()
  }
}
