import test_tabs { css }
import ../helpers { open_evening }

with test_tabs

test "Help explains chains, and lists their key" {
  tab = open_evening(1)
  tab.click("Help")
  expect tab.has_text(css(".help"), "one Undo takes back a whole chain")
  expect tab.has_text(css(".help"), "Tick the best further holds")
}

test "Help explains the panel of how late people were" {
  tab = open_evening(1)
  tab.click("Help")
  expect tab.has_text(css(".help"), "How late people were")
}
