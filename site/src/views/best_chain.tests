import test_tabs
import ../helpers { best_line, further_holds, hold_shows, open_evening, press_keys, ticked, toggle }

with test_tabs

test "the best chain's line is the same whatever is ticked" {
  tab = open_evening(1)
  line = "At best, with 2 further holds, holding saves 262 passenger minutes."
  expect best_line(tab) == line
  toggle(tab, "Os 4806 → Ex 576")
  expect best_line(tab) == line
  tab.click("Tick the best")
  expect best_line(tab) == line and hold_shows(tab) == ["1,478", "0"]
}

test "the best has no tick that it doesn't need, and a row that goes loses its tick" {
  tab = open_evening(5)
  rows: List<Text> = [
    "Os 4809 → Os 7109", "Os 4808 → Ex 578", "Os 4811 → Os 7111", "Os 4810 → Ex 580",
  ]
  expect further_holds(tab) == rows and hold_shows(tab) == ["6,306", "7"]
  expect best_line(tab)
    == "At best, with 2 further holds, holding costs 5,556 passenger minutes more."
  tab.click("Tick the best")
  best: List<Text> = ["Os 4811 → Os 7111", "Os 7112 → Os 4813"]
  expect further_holds(tab) == rows + ["Os 7112 → Os 4813"]
  expect ticked(tab) == best and hold_shows(tab) == ["6,696", "0"]
  toggle(tab, "Os 4810 → Ex 580")
  expect ticked(tab).size == 3 and hold_shows(tab) == ["6,696", "0"]
  tab.click("Tick the best")
  expect ticked(tab) == best

  toggle(tab, "Os 4811 → Os 7111")
  expect further_holds(tab) == rows
  toggle(tab, "Os 4811 → Os 7111")
  expect further_holds(tab) == rows + ["Os 7112 → Os 4813"]
  expect ticked(tab) == ["Os 4811 → Os 7111"] and hold_shows(tab) == ["6,764", "0"]
}

test "where no further hold does better, there's no button and B does nothing" {
  tab = open_evening(10, ["Go"])
  expect best_line(tab) == "No further hold does better." and not tab.is_visible("Tick the best")
  tab.press("b")
  expect ticked(tab).is_empty()
  toggle(tab, "Os 5304 → Ex 574")
  tab.press("b")
  expect ticked(tab) == ["Os 5304 → Ex 574"]
}

// Ex 578 isn't reported late until 19:34.
test "the best chain goes by the delays heard so far" {
  tab = open_evening(5)
  press_keys(tab, ["g", "b"])
  expect best_line(tab)
    == "At best, with 1 further hold, holding costs 2,533 passenger minutes more."
  expect further_holds(tab) == ["Os 5308 → Ex 578", "Os 5310 → Ex 580"]
  expect ticked(tab) == ["Os 5310 → Ex 580"]
}
