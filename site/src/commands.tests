import test_tabs { css, role, wait }
import ./helpers { box_of, open_evening, queue, text_of }

with test_tabs

test "a shift can be worked from the keyboard" {
  tab = open_evening(1)
  tab.press("n")
  expect text_of(tab, "#question") == "Does the 18:09 to Lázně Vřesná wait?"
  tab.press("n")
  tab.press("h")
  wait(1s)
  expect queue(tab).size == 3
  tab.press("u")
  for _ in 0..6 {
    tab.press("g")
    wait(1s)
  }

  expect tab.is_focused(css("#headline"))
  for key in ["h", "g", "n"] { tab.press(key) }

  expect tab.texts(css(".orders .stamp")) == ["Go"; 6]
}

test "H gives the chain while a tick box has the focus" {
  tab = open_evening(1)
  tab.press_in(box_of(tab, "Os 4806 → Ex 576"), "space")
  tab.press("h")
  wait(1s)
  tab.press("g")
  expect tab.texts(css(".desk-log .stamp")) == ["Go", "Hold", "Hold"]
}

test "keys give no orders from behind a dialog" {
  tab = open_evening(1)
  tab.press(each("?", "e"))
  expect tab.is_visible(role(:dialog))
  tab.press("g")
  tab.press("escape")
  expect not tab.is_visible(role(:dialog)) and tab.is_disabled("Undo")
}

test "a key that's held down gives one order" {
  tab = open_evening(1)
  tab.key_down("g")
  wait(1s)
  tab.key_repeat("g")
  expect tab.count(css(".desk-log .stamp")) == 1
}
