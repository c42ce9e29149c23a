import test_tabs { wait }
import ./helpers { open_evening, text_of }

with test_tabs

test "the clock runs on to the next decision, unless motion is reduced" {
  tab = open_evening(1, ["Go"])
  tab.click("Go")
  wait(1s)
  expect "18:07" < text_of(tab, ".clock") < "20:03"
  wait(2s)
  expect text_of(tab, ".clock") == "20:03"
  tab.set_reduced_motion(true)
  tab.click("Go")
  expect text_of(tab, ".clock") == "20:07"
}
