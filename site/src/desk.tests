import test_tabs { css, open_blank_tab, open_tab, wait }
import ./helpers { open_evening, press_each, queue, text_of }

with test_tabs

const first_question = "Does the 18:05 to Kamenný Brod wait?"

test "Undo takes back a hold, with its knock-ons and its minutes" {
  tab = open_evening(1)
  expect tab.is_disabled("Undo")
  press_each(tab, ["Hold", "Undo"])
  expect text_of(tab, "#question") == first_question
  expect queue(tab).size == 2 and text_of(tab, ".total-minutes") == "4,341"
  expect tab.is_disabled("Undo")
}

test "Undo stays on the evening that's being worked" {
  tab = open_evening(2, ["Hold", "Go", "Undo"])
  expect tab.has_text(css(".masthead"), "Friday, going home")
  expect tab.texts(css(".desk-log .stamp")) == ["Hold"]
}

test "Undo reopens a connection that was answered out of turn" {
  tab = open_evening(1, ["Ex 573 → Os 5307: Go", "Undo"])
  expect text_of(tab, "#question") == "Does the 18:09 to Lázně Vřesná wait?"
}

test "Undo stops a clock that's still running on" {
  tab = open_evening(1, ["Go"])
  tab.click("Go")
  wait(600ms)
  tab.click("Undo")
  wait(100ms)
  expect text_of(tab, ".clock") == "18:07"
}

test "Undo leads from a paused replay back to the desk" {
  tab = open_evening(1, ["Go"; 6])
  tab.type("Time of the replay", "1100")
  tab.click("Undo")
  expect text_of(tab, ".clock") == "21:07" and tab.is_visible("Hold")
}

test "a shift survives a reload, and a second tab follows it" {
  tab = open_evening(1, ["Hold"])
  tab.reload()
  expect queue(tab).size == 3
  other = open_tab("/")
  press_each(other, ["Go"])
  expect text_of(tab, "#question") == "Does the 18:46 to Černá Skála wait?"
}

test "a shift that was saved before there were chains opens as it was, and is undone hold by hold" {
  tab = open_blank_tab()
  tab.store(
    :local,
    "shift",
    `{"evening":1,"orders":[{"connection":{"feeder":2,"onward":28},"choice":"hold"},`
      + `{"connection":{"feeder":39,"onward":46},"choice":"hold"}]}`,
  )
  tab.visit("/")
  expect text_of(tab, ".total-minutes") == "4,319"
  tab.click("Undo")
  expect text_of(tab, ".total-minutes") == "4,757"
  expect text_of(tab, "#question") == "Does the 18:46 to Černá Skála wait?"
}

test "a damaged save gives a fresh shift" {
  tab = open_blank_tab()
  tab.store(
    :local,
    "shift",
    each(
      "not json",
      `{"evening":0,"orders":[]}`,
      `{"evening":1,"orders":[{"connection":{"feeder":3,"onward":99999},"choice":"hold"}]}`,
    ),
  )
  tab.visit("/")
  expect text_of(tab, "#question") == first_question and tab.is_disabled("Undo")
}

test "orders are still taken when the browser's storage is full" {
  tab = open_evening(1)
  tab.set_storage_full(true)
  press_each(tab, ["Hold"])
  expect queue(tab).size == 3
}

test "a double click gives one order" {
  tab = open_evening(1)
  tab.double_click("Go")
  wait(3s)
  expect queue(tab) == ["Ex 573 → Os 5307"]
}

test "a double click on an evening doesn't answer its first question" {
  tab = open_evening(1)
  tab.click("Evenings")
  tab.click("Friday, going home")
  tab.press("g")
  expect tab.is_disabled("Undo")
  wait(1s)
  tab.press("g")
  expect not tab.is_disabled("Undo")
}
