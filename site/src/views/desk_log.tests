import test_tabs { css, wait }
import ../helpers { open_evening, press_each }

with test_tabs

test "the log has the reports heard so far and the orders, with the latest first" {
  tab = open_evening(1)
  expect tab.texts(css(".desk-log li > span")) == ["Ex 573 is 15 min late: a signal failure."]
  press_each(tab, ["Go", "Hold"])
  expect tab.texts(css(".desk-log time")) == ["19:34", "18:07", "18:03", "17:31"]
  expect tab.texts(css(".desk-log li > span"))[..3] == [
    "Ex 578 is 10 min late: a slow freight train ahead.",
    "Hold Os 5307 waits for Ex 573.",
    "Go Os 4807 won't wait for Ex 573.",
  ]
}

test "a report isn't in the log until the running clock has reached it" {
  tab = open_evening(1, ["Go"])
  tab.click("Go")
  wait(500ms)
  expect tab.texts(css(".desk-log time")) == ["18:07", "18:03", "17:31"]
  wait(3s)
  expect tab.texts(css(".desk-log time"))[0] == "19:34"
}
