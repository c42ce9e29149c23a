import test_tabs { css }
import ../helpers {
  load, mixed_shift, open_evening, press_until_over, sample_shift, text_of, width_of,
}
import ../rules/best_plan { BestPlan }

with test_tabs

// The longest bar is for always holding, which loses 13,042 minutes.
test "a bar has the expresses' own minutes apart from the orders'" {
  tab = open_evening(1, mixed_shift)
  expect width_of(tab, ".own .unavoidable") == 47 and width_of(tab, ".own .avoidable") == 43
}

test "the report's comparison shows what the same buttons would really give" {
  tab = open_evening(1)
  (button, row) = each(("Hold", 2), ("Go", 3))
  press_until_over(tab, button)
  minutes = tab.texts(css(".comparison .minutes"))
  expect minutes[0] == minutes[row] and minutes[0] == "{text_of(tab, ".total-minutes")} min"
  expect minutes[3] == "{(6067 + (29 + 8 + 21 + 8 + 32) * 60).with_commas()} min"
  expect tab.texts(css(".comparison .stranded"))[1..] == ["0 stranded", "0 stranded", "5 stranded"]
}

test "the report sets the shift beside the best plan, in both counts" {
  set_time_limit(120s)
  shift = sample_shift(each(1..=6))
  tab = open_evening(1)
  load(tab, shift)
  losses = [shift.loss(), BestPlan(shift.evening).loss]
  expect tab.texts(css(".comparison .minutes"))[..2]
    == losses.map(loss => "{loss.minutes.with_commas()} min")
  expect tab.texts(css(".comparison .stranded"))[..2]
    == losses.map(loss => "{loss.stranded} stranded")
}
