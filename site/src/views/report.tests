import test_tabs { BrowserTab, css }
import ../helpers {
  load, mixed_shift, number_of, open_evening, order_column, press_until_over, rows_of, sample_shift,
  text_of, times_drawn, width_of,
}
import ../rules/evening { Evening }
import ../rules/timetable { at }

with test_tabs

test "the shift ends with a list of the orders, and what each one cost" {
  tab = open_evening(1, mixed_shift)
  expect text_of(tab, "#headline") == "5 passengers didn't get home."

  // The three holds' minutes are each stop's passengers times the lateness there.
  first_hold = (253 + 716 + 347).with_commas()
  second_hold = 12 * 5 + 23 * 4 + 10 * 1
  third_hold = 14 * 4 + 18 * 3 + 8 * 1 + 31 * 2
  expect rows_of(tab, ".orders", 8) == [
    "Ex 573 → Os 4807 at Jasenec | 18:03 | Hold | 29 | Kept, leaving 10 min late at 18:15 | Hold | {first_hold} | 0",
    "Ex 573 → Os 5307 at Jasenec | 18:07 | Go | 8 | Missed, took Os 5309 at 19:09 | Go | {8 * 60} | 0",
    "Os 4807 → Os 7107 at Dubová | 18:44 | Hold | 10 | Kept, leaving 5 min late at 18:51 | Hold | {second_hold} | 0",
    "Os 4806 → Ex 576 at Jasenec | 18:59 | Go | 4 | Missed, took Ex 578 at 20:10 | Hold | {4 * 67} | 0",
    "Ex 578 → Os 4811 at Jasenec | 20:03 | Go | 21 | Missed, took Os 4813 at 21:05 | Hold | 1,260 | 0",
    "Ex 578 → Os 5311 at Jasenec | 20:07 | Hold | 8 | Kept, leaving 4 min late at 20:13 | Hold | {third_hold} | 0",
    "Ex 579 → Os 4813 at Jasenec | 21:03 | Go | 32 | Missed, took Os 4815 at 22:05 | Go | 1,920 | 0",
    "Ex 579 → Os 5313 at Jasenec | 21:07 | Go | 5 | Missed, with no later train | Hold | 0 | 5",
  ]

  on_expresses = 19 * 15 + 153 * 12 + 17 * 10 + 104 * 7 + 15 * 24 + 128 * 21
  total = on_expresses + 1316 + 480 + 162 + 268 + 1260 + 180 + 1920
  expect tab.texts(css(".report .figure")) == [total.with_commas(), "5", "8"]
  expect tab.texts(css(".report .note"))[0].starts_with("{on_expresses.with_commas()} of them")
  expect tab.texts(css(".report .note"))[2] == "3 to hold, 5 to go"

  // The longest bar is for always holding, which loses 13,042 minutes.
  expect width_of(tab, ".own .unavoidable") == 47 and width_of(tab, ".own .avoidable") == 43
}

test "the report's comparison shows what the same buttons would really give" {
  tab = open_evening(1)
  (button, row) = each(("Hold", 2), ("Go", 3))
  press_until_over(tab, button)
  minutes = tab.texts(css(".comparison .minutes"))
  expect minutes[0] == minutes[row] and minutes[0] == "{text_of(tab, ".total-minutes")} min"
  expect minutes[3] == "{(6067 + (29 + 8 + 21 + 8 + 32) * 60).with_commas()} min"
  expect tab.texts(css(".comparison .stranded"))[1..] == ["0 stranded", "0 stranded", "5 stranded"]
}

test "the best plan can be matched from the desk" {
  tab = open_evening(1, [
    "Hold", "Go", "Hold", "Hold", "Hold", "Hold", "Hold", "Go", "Hold", "Hold",
  ])
  expect text_of(tab, "#headline") == "Everyone got home."
  expect text_of(tab, ".verdict") == "Even with hindsight, no better plan was found. Výborně!"
  expect tab.count(css(".agrees")) == 10
}

test "the report's graph draws each line as it ran" {
  tab = open_evening(1, mixed_shift)
  tab.click("Mountain line")
  (start, end) = (at(16, 30), at(23, 10))
  expect times_drawn(tab, "[data-train='Os 7107'] .later", start, end, 1282.0)
    == "18:51 19:00 19:01 19:12"
  expect times_drawn(tab, "[data-train='Os 7107'] .earlier", start, end, 1282.0)
    == "18:46 18:55 18:56 19:08"
  expect tab.count(css(".trip")) == 8 and tab.count(css(".lost-time")) == 2

  // The cursor follows the replay, and 19:50 is halfway from 104 to 1282.
  tab.type("Time of the replay", "{at(19, 50)}")
  expect number_of(tab, css(".now"), "x1") == 693
}

test "the verdict says how many minutes better orders would have saved" {
  // This is the best plan but for the second order, which costs 483 minutes in place of 480.
  tab = open_evening(1, [
    "Hold", "Hold", "Hold", "Hold", "Hold", "Hold", "Hold", "Go", "Hold", "Hold",
  ])
  expect text_of(tab, ".verdict")
    == "With hindsight, other orders would have saved 3 passenger minutes."
}

test "the whole report uses a best plan that's no worse than always holding" {
  tab = open_evening(7117, ["Hold"; 9] + ["Go", "Go", "Hold", "Hold"])
  expect tab.texts(css(".comparison .minutes"))[..3] == ["15,058 min", "14,906 min", "15,036 min"]
  expect tab.texts(css(".comparison .stranded"))[..3].all(cell => cell == "0 stranded")
  expect text_of(tab, ".verdict")
    == "With hindsight, other orders would have saved 152 passenger minutes."
  expect text_of(tab, ".lateness .best-plan")
    == "2,218 65.2% | 1,144 33.6% | 38 1.1% | 3 0.1% | 0 0.0% | 4.4 min"
}

test "the very best orders match the best plan" {
  (number, orders, minutes) = each(
    (7117, "Hold Hold Hold Hold Hold Hold Hold Hold Hold Go Hold Hold", "14,906 min"),
    (2833, "Hold Hold Hold Hold Go Go Hold Go Go Go Go", "21,297 min"),
    (1625, "Go Go Go Go Go Go Hold Hold", "19,461 min"),
  )
  tab = open_evening(number, orders.words().list())
  expect tab.texts(css(".comparison .minutes"))[..2] == [minutes, minutes]
  expect text_of(tab, ".verdict") == "Even with hindsight, no better plan was found. Výborně!"
}

test "each order's row says what came of it, and has its stranded apart from its minutes" {
  set_time_limit(120s)
  shift = sample_shift(each(1..=12))
  tab = open_evening(1)
  load(tab, shift)
  (outcomes, minutes, stranded) = (order_column(tab, 5), order_column(tab, 7), order_column(tab, 8))
  expect outcomes.size == shift.log.size
  ledger = Ledger(shift)
  for row, order in shift.orders() {
    // A train that was let go may still be late enough, or be held for someone else.
    expect outcomes[row].starts_with("Kept") == shift.plan.keeps(order.connection)
    if outcomes[row] == "Missed, with no later train" {
      expect stranded[row] == "{shift.evening.people_on(order.connection)}" and minutes[row] == "0"
    } else {
      expect stranded[row] == "0"
      expect minutes[row] == ledger.charges[row].minutes.with_commas()
    }
  }

  total = stranded.sum(cell => cell.to_int() else panic("that isn't a number"))
  expect tab.texts(css(".report .figure"))[1] == "{total}"
  expect text_of(tab, ".total-stranded") == "{total}"
  expect (text_of(tab, "#headline") == "Everyone got home.") == (total == 0)
}

// Whether every match is wholly within the screen's width, with nothing to scroll sideways.
fn fits(tab: BrowserTab, selector: Str, width: Int) -> Bool {
  boxes = tab.bounding_boxes(css(selector))
  not boxes.is_empty()
    and boxes.all(box => box.width > 0.0 and box.x >= 0.0 and box.x + box.width <= F64(width))
    and not tab.overflows_horizontally(css("html, .orders .framed"))
}

test "each order's best plan, minutes and stranded can be read without scrolling sideways" {
  tab = open_evening(1)
  load(tab, review.always(:go, Evening(1)))
  for width in [320, 769, 820, 1024, 1100] {
    tab.resize(width, 900)
    expect fits(tab, ".orders td:nth-child(n + 6)", width)
    (best, minutes, stranded) = (order_column(tab, 6), order_column(tab, 7), order_column(tab, 8))
    expect [best[0], minutes[0], stranded[0]] == ["Hold", "1,740", "0"]
    expect [best[5], minutes[5], stranded[5]] == ["Hold", "0", "5"]
  }

  tab.resize(1400, 900)
  expect fits(tab, ".orders td", 1400)
  expect text_of(tab, ".orders th")
    == "Connection | Given at | Order | Changing | What happened | Best plan | Minutes lost | Stranded"
}

// Evening 3 has the most orders, and these two shifts between them have the longest phrases.
test "no table of the report needs scrolling sideways, at any width from 320" {
  set_time_limit(120s)
  tab = open_evening(1)
  load(tab, each(review.always(:hold, Evening(3)), sample_shift(3)))

  // Layouts change at multiples of 16 pixels, and each is tightest just above one.
  for step in 20..=90 {
    width = if step == 20 { 320 } else { step * 16 + 1 }
    tab.resize(width, 900)
    expect fits(tab, ".report td", width)
    expect not tab.overflows_horizontally(css(".report .framed:has(table), .report td"))
    expect tab.count(css(".orders td")) >= 6 * tab.count(css(".orders .stamp"))
  }
}

test "the report sets the shift beside the best plan, in both counts" {
  set_time_limit(120s)
  shift = sample_shift(each(1..=6))
  tab = open_evening(1)
  load(tab, shift)
  holds = review.best_holds(shift.evening)
  losses = [shift.loss(), review.loss_with(shift.evening, holds)]
  expect tab.texts(css(".comparison .minutes"))[..2]
    == losses.map(loss => "{loss.minutes.with_commas()} min")
  expect tab.texts(css(".comparison .stranded"))[..2]
    == losses.map(loss => "{loss.stranded} stranded")
  best_plan = review.plan_for(shift.evening, holds)
  for row, advice in order_column(tab, 6) {
    connection = shift.log[row].order.connection
    expect (advice == "Hold") == holds.has(connection)
    expect (advice == "Go") == best_plan.breaks(connection)
  }
}

expect verdict(Loss { minutes: 5000 }, Loss { minutes: 3766 })
  .ends_with("saved 1,234 passenger minutes.")
