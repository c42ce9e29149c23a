import test_tabs { BrowserTab, css }
import ../helpers {
  best_line, fits, hold_shows, load, mixed_shift, open_evening, order_column, press_keys, queue,
  rows_of, sample_shift, text_of,
}
import ../rules/evening { Evening }
import ../rules/shift { always }

with test_tabs

test "the shift ends with a list of the orders, and what each one cost" {
  tab = open_evening(1, mixed_shift)

  // The three holds' minutes are each stop's passengers times the lateness there.
  first_hold = (253 + 716 + 347).with_commas()
  second_hold = 12 * 5 + 23 * 4 + 10 * 1
  third_hold = 14 * 4 + 18 * 3 + 8 * 1 + 31 * 2
  expect rows_of(tab, ".orders", 8) == [
    "Ex 573 → Os 4807 at Jasenec | 18:03 | Hold | 29 | Kept, leaving 10 min late at 18:15 | Hold | {first_hold} | 0",
    "Ex 573 → Os 5307 at Jasenec | 18:07 | Go | 8 | Missed, took Os 5309 at 19:09 | Go | {8 * 60} | 0",
    "Os 4807 → Os 7107 at Dubová | 18:44 | Hold | 10 | Kept, leaving 5 min late at 18:51 | Hold | {second_hold} | 0",
    "Os 4806 → Ex 576 at Jasenec | 18:59 | Go | 4 | Missed, took Ex 578 at 20:10 | Hold | {4 * 67} | 0",
    "Ex 578 → Os 4811 at Jasenec | 20:03 | Go | 21 | Missed, took Os 4813 at 21:05 | Hold | 1,260 | 0",
    "Ex 578 → Os 5311 at Jasenec | 20:07 | Hold | 8 | Kept, leaving 4 min late at 20:13 | Hold | {third_hold} | 0",
    "Ex 579 → Os 4813 at Jasenec | 21:03 | Go | 32 | Missed, took Os 4815 at 22:05 | Go | 1,920 | 0",
    "Ex 579 → Os 5313 at Jasenec | 21:07 | Go | 5 | Missed, with no later train | Hold | 0 | 5",
  ]
}

test "an evening worked in chains has a row and a charge in the report for each hold" {
  tab = open_evening(1)
  press_keys(tab, ["b", "h", "g"])
  expect queue(tab)[0] == "Ex 578 → Os 4811" and hold_shows(tab) == ["792", "3"]
  press_keys(tab, ["b"])
  expect hold_shows(tab) == ["842", "0"]
  press_keys(tab, ["h", "h", "g"])
  expect best_line(tab)
    == "At best, with 1 further hold, holding costs 1,411 passenger minutes more, but strands 5 fewer."
  press_keys(tab, ["b", "h"])
  expect tab.texts(css(".report .figure")) == ["12,378", "0", "10"]
  expect order_column(tab, 2).join(" ")
    == "18:03 18:03 18:03 18:07 20:03 20:03 20:07 21:03 21:07 21:07"
  expect order_column(tab, 7).join(" ") == "1,316 162 0 480 792 50 180 1,920 931 480"
}

// Whether each order has a tick beside its "Best plan".
fn agreements(tab: BrowserTab) -> List<Bool> {
  List.filled_by(
    order_column(tab, 6).size,
    row => tab.count(css(".orders tbody tr:nth-child({row + 1}) .agrees")) == 1,
  )
}

test "a connection that the best plan never threatens needs no order, and gets no tick" {
  tab = open_evening(1, ["Hold"; 10])
  expect text_of(tab, ".verdict")
    == "With hindsight, other orders would have saved 664 passenger minutes."
  expect rows_of(tab, ".orders", 8)[9..] == [
    "Os 4812 → Ex 582 at Jasenec | 21:59 | Hold | 6 | Kept, leaving 10 min late at 22:11 | No order needed | 640 | 0",
  ]
  expect not agreements(tab)[9]
}

// Os 4813 waits for Ex 580, which is long enough for the people off Ex 579 too.
test "an order that differs from the best plan gets no tick, though it cost nothing" {
  tab = open_evening(66, ["Go", "Hold", "Go", "Go", "Go", "Hold", "Hold"])
  expect tab.texts(css(".comparison .minutes"))[..2] == ["12,848 min", "12,848 min"]
  expect text_of(tab, ".verdict") == "Even with hindsight, no better plan was found. Výborně!"
  expect rows_of(tab, ".orders", 8)[4]
    == "Ex 579 → Os 4813 at Jasenec | 21:03 | Go | 7 | Kept, leaving 6 min late at 21:11 | Hold | 0 | 0"
  expect agreements(tab) == [true, true, true, true, false, true, true]
}

test "the orders are sorted by their minutes as numbers, either way up" {
  tab = open_evening(1, ["Go"; 6])
  expect text_of(tab, ".verdict") == "Other orders would have stranded fewer people."
  tab.click("Minutes lost")
  expect order_column(tab, 7) == ["0", "480", "480", "1,260", "1,740", "1,920"]
  tab.click("Minutes lost")
  rows = rows_of(tab, ".orders", 8)
  expect [rows[0], rows[5]] == [
    "Ex 579 → Os 4813 at Jasenec | 21:03 | Go | 32 | Missed, took Os 4815 at 22:05 | Go | 1,920 | 0",
    "Ex 579 → Os 5313 at Jasenec | 21:07 | Go | 5 | Missed, with no later train | Hold | 0 | 5",
  ]
}

test "each order's row says what came of it, and has its stranded apart from its minutes" {
  set_time_limit(120s)
  shift = sample_shift(each(1..=12))
  tab = open_evening(1)
  load(tab, shift)
  (outcomes, minutes, stranded) = (order_column(tab, 5), order_column(tab, 7), order_column(tab, 8))
  expect outcomes.size == shift.log.size
  ledger = Ledger(shift)
  for row, order in shift.orders() {
    // A train that was let go may still be late enough, or be held for someone else.
    expect outcomes[row].starts_with("Kept") == shift.plan.keeps(order.connection)
    if outcomes[row] == "Missed, with no later train" {
      expect stranded[row] == "{shift.evening.people_on(order.connection)}" and minutes[row] == "0"
    } else {
      expect stranded[row] == "0"
      expect minutes[row] == ledger.charges[row].minutes.with_commas()
    }
  }

  total = stranded.sum(cell => cell.to_int() else panic("that isn't a number"))
  expect tab.texts(css(".report .figure"))[1] == "{total}"
  expect text_of(tab, ".total-stranded") == "{total}"
  expect (text_of(tab, "#headline") == "Everyone got home.") == (total == 0)
}

test "each order's row says what the best plan does with its connection" {
  set_time_limit(120s)
  shift = sample_shift(each(1..=6))
  tab = open_evening(1)
  load(tab, shift)
  best = BestPlan(shift.evening)
  for row, shown in order_column(tab, 6) {
    connection = shift.log[row].connection
    expect (shown == "Hold") == best.holds.has(connection)
    expect (shown == "Go") == best.plan.breaks(connection)
  }
}

test "each order's best plan, minutes and stranded can be read without scrolling sideways" {
  tab = open_evening(1)
  load(tab, always(:go, Evening(1)))
  for width in [320, 769, 820, 1024, 1100] {
    tab.resize(width, 900)
    expect fits(tab, ".orders td:nth-child(n + 6)", width)
    (best, minutes, stranded) = (order_column(tab, 6), order_column(tab, 7), order_column(tab, 8))
    expect [best[0], minutes[0], stranded[0]] == ["Hold", "1,740", "0"]
    expect [best[5], minutes[5], stranded[5]] == ["Hold", "0", "5"]
  }

  tab.resize(1400, 900)
  expect fits(tab, ".orders td", 1400)
  expect text_of(tab, ".orders th")
    == "Connection | Given at | Order | Changing | What happened | Best plan | Minutes lost | Stranded"
}
