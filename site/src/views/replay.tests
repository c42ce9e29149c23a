import test_tabs { wait }
import ../helpers { mixed_shift, open_evening, text_of }
import ../rules/timetable { at }

with test_tabs

test "a finished shift can be replayed, paused and wound to any minute" {
  tab = open_evening(1, mixed_shift)
  tab.type("Time of the replay", "{at(18, 30)}")
  expect text_of(tab, ".clock") == "18:30"
  expect text_of(tab, ".marker[data-train='Os 4806']") == "4806 +9"
  tab.click("Replay")
  wait(750ms)
  tab.click("Pause")
  wait(3s)
  expect text_of(tab, ".clock") == "18:40"
  tab.click("Replay")
  wait(20s)
  expect text_of(tab, ".clock") == "23:05"
  tab.click("Replay")
  expect text_of(tab, ".clock") == "16:30"
}
