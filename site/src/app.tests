import test_tabs { css, open_tab }
import ./helpers { open_evening, press_each, text_of }

with test_tabs

test "the first screen asks about the most urgent connection" {
  tab = open_evening(1)
  expect text_of(tab, ".clock") == "18:03"
  expect text_of(tab, "#question") == "Does the 18:05 to Kamenný Brod wait?"
  expect text_of(tab, ".situation")
    == "Ex 573 from Praha is 15 minutes late because of a signal "
      + "failure, and reaches Jasenec at 18:11. It has 29 passengers for Os 4807, who need 4 minutes "
      + "to change."
  expect tab.texts(css(".ticket small"))
    == ["Jasenec · 29 changing · 10 min short", "Jasenec · 8 changing · 6 min short"]
}

test "on a phone, nothing sticks out and each new question comes into view" {
  set_time_limit(120s)
  tab = open_evening(1, screen: (360, 640))
  while tab.is_visible(css("#question")) {
    expect not tab.overflows_horizontally(css("html"))
    expect 0.0 <= tab.bounding_box(css("#question")).y < 640.0
    press_each(tab, ["Go"])
  }

  expect not tab.overflows_horizontally(css("html"))
}

test "no sequence of clicks and keys breaks the page" {
  set_time_limit(120s)
  open_tab("/").run_random_steps(150)
}
