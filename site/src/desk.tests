import test_tabs { css, open_blank_tab, open_tab, wait }
import ./helpers {
  further_holds, hold_shows, logged, open_evening, open_name, open_ticket, press_each, press_keys,
  queue, start_evening, text_of, ticked, toggle,
}

with test_tabs

const first_question = "Does the 18:05 to Kamenný Brod wait?"

test "Undo takes back a hold, with its knock-ons and its minutes" {
  tab = open_evening(1)
  expect tab.is_disabled("Undo")
  press_each(tab, ["Hold", "Undo"])
  expect text_of(tab, "#question") == first_question
  expect queue(tab).size == 2 and text_of(tab, ".total-minutes") == "4,341"
  expect tab.is_disabled("Undo")
}

test "Undo stays on the evening that's being worked" {
  tab = open_evening(2, ["Hold", "Go", "Undo"])
  expect tab.has_text(css(".masthead"), "Friday, going home")
  expect tab.texts(css(".desk-log .stamp")) == ["Hold"]
}

test "Undo reopens a connection that was answered out of turn" {
  tab = open_evening(1, ["Ex 573 → Os 5307: Go", "Undo"])
  expect text_of(tab, "#question") == "Does the 18:09 to Lázně Vřesná wait?"
}

test "Undo stops a clock that's still running on" {
  tab = open_evening(1, ["Go"])
  tab.click("Go")
  wait(600ms)
  tab.click("Undo")
  wait(100ms)
  expect text_of(tab, ".clock") == "18:07"
}

test "Undo leads from a paused replay back to the desk" {
  tab = open_evening(1, ["Go"; 6])
  tab.type("Time of the replay", "1100")
  tab.click("Undo")
  expect text_of(tab, ".clock") == "21:07" and tab.is_visible("Hold")
}

test "Hold gives the ticked holds too, and one Undo takes them back after a reload" {
  tab = open_evening(1)
  toggle(tab, "Os 4807 → Os 7107")
  press_each(tab, ["Hold all 2"])
  expect logged(tab)
    == ["18:03 Hold Os 4807 waits for Ex 573.", "18:03 Hold Os 7107 waits for Os 4807."]
  expect text_of(tab, ".total-minutes") == "4,319"
  expect queue(tab) == ["Ex 573 → Os 5307", "Os 4806 → Ex 576"]
  expect not tab.is_visible(css(".further-holds"))

  tab.reload()
  tab.click("Undo")
  expect logged(tab).is_empty() and text_of(tab, ".total-minutes") == "4,341"
  expect open_name(tab) == "Ex 573 → Os 4807"
  expect ticked(tab) == ["Os 4807 → Os 7107"]

  open_ticket(tab, "Ex 573 → Os 5307")
  open_ticket(tab, "Ex 573 → Os 4807")
  expect further_holds(tab).size == 2 and ticked(tab).is_empty()
}

test "a chain is given before the next delay is heard, though that would save a connection" {
  tab = open_evening(5, ["Go"])
  toggle(tab, "Os 5308 → Ex 578")
  expect hold_shows(tab) == ["4,240", "0"]
  press_each(tab, ["Hold all 2"])
  expect logged(tab)[1..]
    == ["19:07 Hold Os 5309 waits for Ex 576.", "19:07 Hold Ex 578 waits for Os 5308."]
  expect text_of(tab, ".clock") == "20:03" and text_of(tab, ".total-minutes") == "17,766"
  expect queue(tab).size == 5 and queue(tab)[4] == "Os 5310 → Ex 580"
}

test "Go ignores the ticks" {
  tab = open_evening(10, ["Go"])
  expect further_holds(tab) == ["Os 5304 → Ex 574"] and hold_shows(tab) == ["3,817", "0"]
  toggle(tab, "Os 5304 → Ex 574")
  expect hold_shows(tab) == ["5,362", "0"]
  press_each(tab, ["Go"])
  expect tab.texts(css(".desk-log .stamp")) == ["Go", "Go"]
  expect text_of(tab, ".clock") == "19:03" and text_of(tab, ".total-minutes") == "9,268"
  tab.click("Undo")
  expect further_holds(tab).size == 1 and ticked(tab).is_empty()
}

test "the ticks stay if the open connection is opened again" {
  tab = open_evening(1)
  toggle(tab, "Os 4806 → Ex 576")
  open_ticket(tab, "Ex 573 → Os 4807")
  expect ticked(tab) == ["Os 4806 → Ex 576"]
}

type Interruption = reload | new_evening | order_in_other_tab

test "the ticks are cleared even where the same question is open afterward" {
  tab = open_evening(1)
  toggle(tab, "Os 4806 → Ex 576")
  match each(Interruption.reload, Interruption.new_evening, Interruption.order_in_other_tab) {
    :reload => tab.reload()
    :new_evening => start_evening(tab, 1)
    :order_in_other_tab => {
      other = open_tab("/")
      press_each(other, ["Ex 573 → Os 5307: Go"])
    }
  }

  expect further_holds(tab).size == 2 and ticked(tab).is_empty()
}

test "an order clears the ticks, though the next question lists the same connection" {
  tab = open_evening(2)
  toggle(tab, "Os 4805 → Os 7105")
  press_each(tab, ["Go"])
  expect further_holds(tab).has("Os 4805 → Os 7105") and ticked(tab).is_empty()
}

test "a shift survives a reload, and a second tab follows it" {
  tab = open_evening(1, ["Hold"])
  tab.reload()
  expect queue(tab).size == 3
  other = open_tab("/")
  press_each(other, ["Go"])
  expect text_of(tab, "#question") == "Does the 18:46 to Černá Skála wait?"
}

// A chain of three holds, a Go, and a Go that was pressed with a row ticked.
const saved_with_chains = `{"evening":1,"orders":[`
  + `{"connection":{"feeder":2,"onward":28},"choice":"hold",`
  + `"further":[{"feeder":39,"onward":46},{"feeder":42,"onward":50}]},`
  + `{"connection":{"feeder":2,"onward":31},"choice":"go","further":[]},`
  + `{"connection":{"feeder":54,"onward":76},"choice":"go","further":[{"feeder":87,"onward":94}]}]}`

test "a chain is saved as one order" {
  tab = open_evening(1)
  press_keys(tab, ["b", "h", "g", "b", "g"])
  expect tab.stored(:local, "shift") == saved_with_chains
}

test "a saved shift opens with its chains, and only a hold's ticks come back with Undo" {
  tab = open_blank_tab()
  tab.store(:local, "shift", saved_with_chains)
  tab.visit("/")
  expect logged(tab) == [
    "18:03 Hold Os 4807 waits for Ex 573.",
    "18:03 Hold Os 7107 waits for Os 4807.",
    "18:03 Hold Ex 576 waits for Os 4806.",
    "18:07 Go Os 5307 won't wait for Ex 573.",
    "20:03 Go Os 4811 won't wait for Ex 578.",
  ]
  expect text_of(tab, ".total-minutes") == "6,717"
  tab.click("Undo")
  expect further_holds(tab) == ["Os 4811 → Os 7111"] and ticked(tab).is_empty()
  press_each(tab, ["Undo", "Undo"])
  expect logged(tab).is_empty() and ticked(tab) == ["Os 4807 → Os 7107", "Os 4806 → Ex 576"]
}

test "a shift that was saved before there were chains opens as it was, and is undone hold by hold" {
  tab = open_blank_tab()
  tab.store(
    :local,
    "shift",
    `{"evening":1,"orders":[{"connection":{"feeder":2,"onward":28},"choice":"hold"},`
      + `{"connection":{"feeder":39,"onward":46},"choice":"hold"}]}`,
  )
  tab.visit("/")
  expect text_of(tab, ".total-minutes") == "4,319"
  tab.click("Undo")
  expect text_of(tab, ".total-minutes") == "4,757"
  expect text_of(tab, "#question") == "Does the 18:46 to Černá Skála wait?"
}

test "a damaged save gives a fresh shift" {
  tab = open_blank_tab()
  tab.store(
    :local,
    "shift",
    each(
      "not json",
      `{"evening":0,"orders":[]}`,
      `{"evening":1,"orders":[{"connection":{"feeder":3,"onward":99999},"choice":"hold"}]}`,
    ),
  )
  tab.visit("/")
  expect text_of(tab, "#question") == first_question and tab.is_disabled("Undo")
}

test "orders are still taken when the browser's storage is full" {
  tab = open_evening(1)
  tab.set_storage_full(true)
  press_each(tab, ["Hold"])
  expect queue(tab).size == 3
}

test "a double click gives one order" {
  tab = open_evening(1)
  tab.double_click("Go")
  wait(3s)
  expect queue(tab) == ["Ex 573 → Os 5307"]
}

test "a double click on an evening doesn't answer its first question" {
  tab = open_evening(1)
  tab.click("Evenings")
  tab.click("Friday, going home")
  tab.press("g")
  expect tab.is_disabled("Undo")
  wait(1s)
  tab.press("g")
  expect not tab.is_disabled("Undo")
}
