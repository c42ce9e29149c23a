import test_tabs { css }
import ../helpers { mixed_shift, number_of, open_evening, times_drawn }
import ../rules/timetable { at }

with test_tabs

test "the report's graph draws each line as it ran" {
  tab = open_evening(1, mixed_shift)
  tab.click("Mountain line")
  (start, end) = (at(16, 30), at(23, 10))
  expect times_drawn(tab, "[data-train='Os 7107'] .later", start, end, 1282.0)
    == "18:51 19:00 19:01 19:12"
  expect times_drawn(tab, "[data-train='Os 7107'] .earlier", start, end, 1282.0)
    == "18:46 18:55 18:56 19:08"
  expect tab.count(css(".trip")) == 8 and tab.count(css(".lost-time")) == 2

  // The cursor follows the replay, and 19:50 is halfway from 104 to 1282.
  tab.type("Time of the replay", "{at(19, 50)}")
  expect number_of(tab, css(".now"), "x1") == 693
}
