import test_tabs { css }
import ../helpers { open_evening, press_each }

with test_tabs

test "the totals are called a forecast until the shift is over" {
  tab = open_evening(1)
  expect tab.texts(css(".masthead dt")) == ["Time", "Minutes lost, forecast", "Stranded, forecast"]
  press_each(tab, ["Go"; 6])
  expect tab.texts(css(".masthead dt")) == ["Time", "Minutes lost", "Stranded"]
}
