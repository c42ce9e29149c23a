import test_tabs { BrowserTab, css, open_tab }
import ./helpers { hold_shows, open_evening, press_each, text_of, ticked }

with test_tabs

test "the first screen asks about the most urgent connection" {
  tab = open_evening(1)
  expect text_of(tab, ".clock") == "18:03"
  expect text_of(tab, "#question") == "Does the 18:05 to Kamenný Brod wait?"
  expect text_of(tab, ".situation")
    == "Ex 573 from Praha is 15 minutes late because of a signal "
      + "failure, and reaches Jasenec at 18:11. It has 29 passengers for Os 4807, who need 4 minutes "
      + "to change."
  expect tab.texts(css(".ticket small"))
    == ["Jasenec · 29 changing · 10 min short", "Jasenec · 8 changing · 6 min short"]
}

test "the example in README.md runs as shown" {
  tab = open_evening(1)
  expect text_of(tab, ".masthead p").ends_with("An ordinary Tuesday")
  expect asked(tab) == "Does the 18:05 to Kamenný Brod wait? | 2,156 | 0 | 1,740 | 0"
  press_each(tab, ["Tick the best"])
  expect ticked(tab).size == 2 and hold_shows(tab) == ["1,478", "0"]
  press_each(tab, ["Hold all 3"])
  expect asked(tab) == "Does the 18:09 to Lázně Vřesná wait? | 483 | 0 | 480 | 0"
  press_each(tab, ["Go"])
  expect asked(tab) == "Does the 20:05 to Kamenný Brod wait? | 792 | 3 | 1,260 | 0"
  press_each(tab, ["Tick the best"])
  expect hold_shows(tab) == ["842", "0"]
  press_each(tab, ["Hold all 2"])
  expect asked(tab).starts_with("Does the 20:09 ")
  press_each(tab, ["Hold"])
  expect asked(tab).starts_with("Does the 21:05 ")
  press_each(tab, ["Go"])
  expect asked(tab) == "Does the last train to Lázně Vřesná wait? | 931 | 6 | 0 | 5"
  press_each(tab, ["Tick the best", "Hold all 2"])
  expect text_of(tab, "#headline") == "Everyone got home."
  expect tab.texts(css(".comparison .minutes"))[..2] == ["12,378 min", "12,378 min"]
}

// The question, and then the minutes and the stranded of Hold and of Go.
fn asked(tab: BrowserTab) -> Text { text_of(tab, "#question, .choice .figures dd") }

test "on a phone, nothing sticks out and each new question comes into view" {
  set_time_limit(120s)
  tab = open_evening(1, screen: (360, 640))
  while tab.is_visible(css("#question")) {
    expect not tab.overflows_horizontally(css("html"))
    expect 0.0 <= tab.bounding_box(css("#question")).y < 640.0
    press_each(tab, ["Go"])
  }

  expect not tab.overflows_horizontally(css("html"))
}

test "no sequence of clicks and keys breaks the page" {
  set_time_limit(120s)
  open_tab("/").run_random_steps(150)
}
