import test_tabs { css }
import ../helpers { fits, load, mixed_shift, open_evening, sample_shift, text_of }
import ../rules/evening { Evening }
import ../rules/shift { always }

with test_tabs

// The orders' own minutes are worked out in order_list.tests.
test "the report adds the orders' minutes to the expresses' own, and has the stranded apart" {
  tab = open_evening(1, mixed_shift)
  expect text_of(tab, "#headline") == "5 passengers didn't get home."

  on_expresses = 19 * 15 + 153 * 12 + 17 * 10 + 104 * 7 + 15 * 24 + 128 * 21
  total = on_expresses + 1316 + 480 + 162 + 268 + 1260 + 180 + 1920
  expect tab.texts(css(".report .figure")) == [total.with_commas(), "5", "8"]
  expect tab.texts(css(".report .note"))[0].starts_with("{on_expresses.with_commas()} of them")
  expect tab.texts(css(".report .note"))[2] == "3 to hold, 5 to go"
}

test "the best plan can be matched from the desk" {
  tab = open_evening(1, [
    "Hold", "Go", "Hold", "Hold", "Hold", "Hold", "Hold", "Go", "Hold", "Hold",
  ])
  expect text_of(tab, "#headline") == "Everyone got home."
  expect text_of(tab, ".verdict") == "Even with hindsight, no better plan was found. Výborně!"
  expect tab.count(css(".agrees")) == 10
}

test "the verdict says how many minutes better orders would have saved" {
  // This is the best plan but for the second order, which costs 483 minutes in place of 480.
  tab = open_evening(1, [
    "Hold", "Hold", "Hold", "Hold", "Hold", "Hold", "Hold", "Go", "Hold", "Hold",
  ])
  expect text_of(tab, ".verdict")
    == "With hindsight, other orders would have saved 3 passenger minutes."
}

test "the whole report uses a best plan that's no worse than always holding" {
  tab = open_evening(7117, ["Hold"; 9] + ["Go", "Go", "Hold", "Hold"])
  expect tab.texts(css(".comparison .minutes"))[..3] == ["15,058 min", "14,906 min", "15,036 min"]
  expect tab.texts(css(".comparison .stranded"))[..3].all(cell => cell == "0 stranded")
  expect text_of(tab, ".verdict")
    == "With hindsight, other orders would have saved 152 passenger minutes."
  expect text_of(tab, ".lateness .best-plan")
    == "2,218 65.2% | 1,144 33.6% | 38 1.1% | 3 0.1% | 0 0.0% | 4.4 min"
}

test "the very best orders match the best plan" {
  (number, orders, minutes) = each(
    (7117, "Hold Hold Hold Hold Hold Hold Hold Hold Hold Go Hold Hold", "14,906 min"),
    (2833, "Hold Hold Hold Hold Go Go Hold Go Go Go Go", "21,297 min"),
    (1625, "Go Go Go Go Go Go Hold Hold", "19,461 min"),
  )
  tab = open_evening(number, orders.words().list())
  expect tab.texts(css(".comparison .minutes"))[..2] == [minutes, minutes]
  expect text_of(tab, ".verdict") == "Even with hindsight, no better plan was found. Výborně!"
}

// Evening 3 has the most orders, and these two shifts between them have the longest phrases.
test "no table of the report needs scrolling sideways, at any width from 320" {
  set_time_limit(120s)
  tab = open_evening(1)
  load(tab, each(always(:hold, Evening(3)), sample_shift(3)))

  // Layouts change at multiples of 16 pixels, and each is tightest just above one.
  for step in 20..=90 {
    width = if step == 20 { 320 } else { step * 16 + 1 }
    tab.resize(width, 900)
    expect fits(tab, ".report td", width)
    expect not tab.overflows_horizontally(css(".report .framed:has(table), .report td"))
    expect tab.count(css(".orders td")) >= 6 * tab.count(css(".orders .stamp"))
  }
}

expect verdict(Loss { minutes: 5000 }, Loss { minutes: 3766 })
  .ends_with("saved 1,234 passenger minutes.")
