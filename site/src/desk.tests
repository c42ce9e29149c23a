import test_tabs { css, open_blank_tab, open_tab, role, wait }
import ./helpers {
  mixed_shift, open_evening, press_each, press_until_over, queue, start_evening, text_of,
}

with test_tabs

const first_question = "Does the 18:05 to Kamenný Brod wait?"

test "Undo takes back a hold, with its knock-ons and its minutes" {
  tab = open_evening(1)
  expect tab.is_disabled("Undo")
  press_each(tab, ["Hold", "Undo"])
  expect text_of(tab, "#question") == first_question
  expect queue(tab).size == 2 and text_of(tab, ".total-minutes") == "4,341"
  expect tab.is_disabled("Undo")
}

test "Undo stays on the evening that's being worked" {
  tab = open_evening(2, ["Hold", "Go", "Undo"])
  expect tab.has_text(css(".masthead"), "Friday, going home")
  expect tab.texts(css(".desk-log .stamp")) == ["Hold"]
}

test "Undo reopens a connection that was answered out of turn" {
  tab = open_evening(1, ["Ex 573 → Os 5307: Go", "Undo"])
  expect text_of(tab, "#question") == "Does the 18:09 to Lázně Vřesná wait?"
}

test "Undo stops a clock that's still running on" {
  tab = open_evening(1, ["Go"])
  tab.click("Go")
  wait(600ms)
  tab.click("Undo")
  wait(100ms)
  expect text_of(tab, ".clock") == "18:07"
}

test "Undo leads from a paused replay back to the desk" {
  tab = open_evening(1, ["Go"; 6])
  tab.type("Time of the replay", "1100")
  tab.click("Undo")
  expect text_of(tab, ".clock") == "21:07" and tab.is_visible("Hold")
}

test "a shift survives a reload, and a second tab follows it" {
  tab = open_evening(1, ["Hold"])
  tab.reload()
  expect queue(tab).size == 3
  other = open_tab("/")
  press_each(other, ["Go"])
  expect text_of(tab, "#question") == "Does the 18:46 to Černá Skála wait?"
}

test "a shift that was saved before there were chains opens as it was, and is undone hold by hold" {
  tab = open_blank_tab()
  tab.store(
    :local,
    "shift",
    `{"evening":1,"orders":[{"connection":{"feeder":2,"onward":28},"choice":"hold"},`
      + `{"connection":{"feeder":39,"onward":46},"choice":"hold"}]}`,
  )
  tab.visit("/")
  expect text_of(tab, ".total-minutes") == "4,319"
  tab.click("Undo")
  expect text_of(tab, ".total-minutes") == "4,757"
  expect text_of(tab, "#question") == "Does the 18:46 to Černá Skála wait?"
}

test "a damaged save gives a fresh shift" {
  tab = open_blank_tab()
  tab.store(
    :local,
    "shift",
    each(
      "not json",
      `{"evening":0,"orders":[]}`,
      `{"evening":1,"orders":[{"connection":{"feeder":3,"onward":99999},"choice":"hold"}]}`,
    ),
  )
  tab.visit("/")
  expect text_of(tab, "#question") == first_question and tab.is_disabled("Undo")
}

test "orders are still taken when the browser's storage is full" {
  tab = open_evening(1)
  tab.set_storage_full(true)
  press_each(tab, ["Hold"])
  expect queue(tab).size == 3
}

test "choosing an evening warns about a shift under way, and Cancel keeps it" {
  tab = open_evening(1, ["Hold", "Evenings"])
  expect tab.is_visible("Starting an evening clears the orders of the shift you're on.")
  tab.click("Cancel")
  expect queue(tab).size == 3
  press_each(tab, ["Evenings", "Friday, going home"])
  expect not tab.is_visible(role(:dialog))
  expect text_of(tab, ".clock") == "17:03" and tab.is_disabled("Undo")
}

test "choosing an evening warns about a finished shift, and Cancel keeps its report" {
  tab = open_evening(1, mixed_shift)
  report = text_of(tab, "main")
  tab.click("Evenings")
  expect tab.texts(css("dialog .warning"))
    == ["Starting an evening clears the report of the shift you've finished."]
  tab.click("Cancel")
  expect tab.is_visible(css("#headline")) and text_of(tab, "main") == report
}

test "there's no warning before any order is given" {
  tab = open_evening(1)
  tab.click("Evenings")
  expect tab.is_visible(role(:dialog)) and tab.count(css("dialog .warning")) == 0
}

test "each written evening is started by its title" {
  (title, story) =
    each(("An ordinary Tuesday", 1), ("Friday, going home", 2), ("The first frost", 3))
  tab = open_evening(4, ["Evenings", title])
  expect tab.has_text(css(".masthead"), title)
  opening = text_of(tab, "main")
  start_evening(tab, story)
  expect text_of(tab, "main") == opening
}

test "an evening is started by its number, if there is such an evening" {
  tab = open_evening(1)
  tab.click("Evenings")
  field = "Or a number, 1 to 9999"
  for wrong in ["", "0", "10000", "x"] {
    tab.type(field, "5")
    tab.type(field, wrong)
    expect tab.is_disabled("Start")
  }

  tab.type(field, "9999")
  tab.click("Start")
  expect tab.has_text(css(".masthead"), "Evening no. 9999")
  press_until_over(tab, "Go")
  tab.click("Next evening")
  expect text_of(tab, "#question") == first_question
}

test "a random evening has a number, and can be worked again" {
  tab = open_evening(1)
  press_each(tab, ["Evenings", "A random evening"])
  expect tab.has_text(css(".masthead"), "Evening no. ")
  opening = text_of(tab, ".situation")
  press_until_over(tab, "Hold")
  tab.click("Work it again")
  expect text_of(tab, ".situation") == opening
}

test "the log has the reports heard so far and the orders, with the latest first" {
  tab = open_evening(1)
  expect tab.texts(css(".desk-log li > span")) == ["Ex 573 is 15 min late: a signal failure."]
  press_each(tab, ["Go", "Hold"])
  expect tab.texts(css(".desk-log time")) == ["19:34", "18:07", "18:03", "17:31"]
  expect tab.texts(css(".desk-log li > span"))[..3] == [
    "Ex 578 is 10 min late: a slow freight train ahead.",
    "Hold Os 5307 waits for Ex 573.",
    "Go Os 4807 won't wait for Ex 573.",
  ]
}

test "a report isn't in the log until the running clock has reached it" {
  tab = open_evening(1, ["Go"])
  tab.click("Go")
  wait(500ms)
  expect tab.texts(css(".desk-log time")) == ["18:07", "18:03", "17:31"]
  wait(3s)
  expect tab.texts(css(".desk-log time"))[0] == "19:34"
}

test "the totals are called a forecast until the shift is over" {
  tab = open_evening(1)
  expect tab.texts(css(".masthead dt")) == ["Time", "Minutes lost, forecast", "Stranded, forecast"]
  press_each(tab, ["Go"; 6])
  expect tab.texts(css(".masthead dt")) == ["Time", "Minutes lost", "Stranded"]
}

test "a shift can be worked from the keyboard" {
  tab = open_evening(1)
  tab.press("n")
  expect text_of(tab, "#question") == "Does the 18:09 to Lázně Vřesná wait?"
  tab.press("n")
  tab.press("h")
  wait(1s)
  expect queue(tab).size == 3
  tab.press("u")
  for _ in 0..6 {
    tab.press("g")
    wait(1s)
  }

  expect tab.is_focused(css("#headline"))
  for key in ["h", "g", "n"] { tab.press(key) }

  expect tab.texts(css(".orders .stamp")) == ["Go"; 6]
}

test "keys give no orders from behind a dialog" {
  tab = open_evening(1)
  tab.press(each("?", "e"))
  expect tab.is_visible(role(:dialog))
  tab.press("g")
  tab.press("escape")
  expect not tab.is_visible(role(:dialog)) and tab.is_disabled("Undo")
}

test "no sequence of clicks and keys breaks the page" {
  set_time_limit(120s)
  open_tab("/").run_random_steps(150)
}

test "a double click gives one order" {
  tab = open_evening(1)
  tab.double_click("Go")
  wait(3s)
  expect queue(tab) == ["Ex 573 → Os 5307"]
}

test "a double click on an evening doesn't answer its first question" {
  tab = open_evening(1)
  tab.click("Evenings")
  tab.click("Friday, going home")
  tab.press("g")
  expect tab.is_disabled("Undo")
  wait(1s)
  tab.press("g")
  expect not tab.is_disabled("Undo")
}

test "a key that's held down gives one order" {
  tab = open_evening(1)
  tab.key_down("g")
  wait(1s)
  tab.key_repeat("g")
  expect tab.count(css(".desk-log .stamp")) == 1
}
