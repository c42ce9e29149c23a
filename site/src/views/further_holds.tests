// The list and its ticks. That a click moves nothing is tested in further_holds_pointer.tests, and
// giving, undoing and clearing the ticks in desk.tests.
import test_tabs { css, wait }
import ../helpers {
  further_holds, hold_shows, load, logged, open_evening, open_name, queue, rows_of, text_of, ticked,
  ticket_name, toggle,
}
import ../rules/dilemma { weigh }
import ../rules/helpers as rule_helpers { Pick, turns_of }
import ../rules/trace { follow }

with test_tabs

test "the cards weigh the hold with whatever is ticked, and a tick gives no order" {
  tab = open_evening(1)
  expect further_holds(tab) == ["Os 4807 → Os 7107", "Os 4806 → Ex 576"]
  expect tab.texts(css(".further-holds small"))
    == ["Dubová · 10 changing · 5 min short", "Jasenec · 4 changing · 1 min short"]
  for (row, minutes, button) in [
    ("Os 4807 → Os 7107", "1,718", "Hold all 2"),
    ("Os 4806 → Ex 576", "1,478", "Hold all 3"),
    ("Os 4807 → Os 7107", "1,916", "Hold all 2"),
    ("Os 4806 → Ex 576", "2,156", "Hold"),
  ] {
    toggle(tab, row)
    expect tab.texts(css(".choice .minutes")) == [minutes, "1,740"]
    expect tab.texts(css(".choice button")) == [button, "Go"]
    expect text_of(tab, ".total-minutes") == "4,341" and logged(tab).is_empty()
    expect queue(tab) == ["Ex 573 → Os 4807", "Ex 573 → Os 5307"]
  }
}

test "a click on a row's name ticks it, as one on its box does" {
  tab = open_evening(1)
  tab.click(css(".further-holds strong", text: "Os 4806 → Ex 576"))
  expect ticked(tab) == ["Os 4806 → Ex 576"] and hold_shows(tab) == ["1,916", "0"]
}

test "the notes, the balance and the trace take in the ticked holds" {
  tab = open_evening(1)
  alone = rows_of(tab, ".trace", 4)
  toggle(tab, "Os 4807 → Os 7107")
  toggle(tab, "Os 4806 → Ex 576")
  expect text_of(tab, ".choice.hold .notes") == "Threatens no other connection."
  expect text_of(tab, ".balance") == "On balance, holding saves 262 passenger minutes."
  expect rows_of(tab, ".trace", 4)
    == alone + [
      "Os 7107 reaches Černá Skála | 19:08 | 19:12 +4 | on time",
      "Ex 576 leaves Jasenec | 19:01 | 19:02 +1 | on time",
      "Os 7108 reaches Dubová | 19:36 | 19:37 +1 | on time",
    ]
}

test "a tick can add rows below it, or save one" {
  tab = open_evening(5)
  toggle(tab, "Os 4809 → Os 7109")
  expect further_holds(tab) == [
    "Os 4809 → Os 7109",
    "Os 4808 → Ex 578",
    "Os 7110 → Os 4811",
    "Os 4811 → Os 7111",
    "Os 4810 → Ex 580",
    "Os 7112 → Os 4813",
  ]
  expect text_of(tab, ".further-holds .badge") == "Last train"
  expect tab.is_visible(css(".further-holds li:nth-child(4) .badge"))
  expect hold_shows(tab) == ["6,813", "7"]
  before = further_holds(tab)
  toggle(tab, "Os 7110 → Os 4811")
  expect further_holds(tab) == before[..5] and hold_shows(tab) == ["6,793", "7"]
}

test "a ticked hold can keep a connection that's in the queue, whose people Go then counts" {
  tab = open_evening(53, ["Go", "Hold"])
  expect open_name(tab) == "Ex 575 → Os 5309"
  expect tab.texts(css(".choice .minutes")) == ["1,475", "960"]
  expect further_holds(tab) == ["Os 5308 → Ex 578"] and queue(tab).has("Os 4808 → Ex 578")
  toggle(tab, "Os 5308 → Ex 578")
  expect tab.texts(css(".choice .minutes")) == ["1,587", "1,680"]
  expect tab.is_visible("Also keeps Os 4808 → Ex 578.")
  expect text_of(tab, ".balance") == "On balance, holding saves 93 passenger minutes."
}

// Os 4811 reaches Dubová at 20:52. Os 7111 is due out at 20:46, and holding its coaches' earlier
// trip makes that 20:55.
test "a row's minutes short follow the ticks above it" {
  tab = open_evening(5)
  expect tab.texts(css(".further-holds small"))[2] == "Dubová · 7 changing · 10 min short"
  toggle(tab, "Os 4809 → Os 7109")
  expect tab.texts(css(".further-holds small"))[3] == "Dubová · 7 changing · 1 min short"
}

// The claims vouch for the figures, so this checks that they reach the screen. Evening 3 has the
// longest lists.
test "the page shows and gives the chain that was ticked, at every turn of a shift" {
  set_time_limit(120s)
  tab = open_evening(1)
  pick = Pick { position: 0, choice: :hold, ticks: each(0xffff, 0x5555) }
  turns = turns_of(each(2, 3, 12), List.filled(40, pick))
  load(tab, turns[0].before)
  for turn in turns {
    names = turn.order.ticks.map(ticket_name)
    for name in names { toggle(tab, name) }

    dilemma = weigh(turn.before, turn.order.connection, ticks: turn.order.ticks)
    loss = dilemma.loss(:hold)
    expect further_holds(tab) == dilemma.rows.map(row => ticket_name(row.connection))
    expect ticked(tab) == names
    expect hold_shows(tab) == [loss.minutes.with_commas(), "{loss.stranded}"]
    expect tab.count(css(".trace .event")) == follow(dilemma).size
    tab.press("h")
    wait(600ms)
    expect tab.count(css(".desk-log .stamp, .orders .stamp")) == turn.after.log.size
    expect queue(tab) == turn.after.queue.map(ticket_name)
    expect text_of(tab, ".total-minutes") == turn.after.loss().minutes.with_commas()
  }
}
