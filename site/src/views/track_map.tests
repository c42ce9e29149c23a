import test_tabs { BrowserTab, css, wait }
import ../helpers {
  mixed_shift, open_evening, open_ticket, phone, press_each, start_evening, text_of,
}
import ../rules/timetable { at }

with test_tabs

test "the map shows where each train is, and which single tracks are occupied" {
  tab = open_evening(1, ["Hold", "Go"])
  expect text_of(tab, ".clock") == "18:44"

  // Os 4807 left Mlýnce at 18:37 and is due in Dubová at 18:47. They're at 800 and 920 on the map.
  held = ".marker[data-train='Os 4807']"
  expect text_of(tab, held) == "4807 +7"
  expect tab.attribute(css(held), "transform") == "translate(884.0 88)"
  expect tab.attribute(css(".marker[data-train='Os 7107']"), "transform") == "translate(920.0 130)"
  expect tab.count(css(".marker.in-question")) == 2

  // Both river trains and both spa trains are under way, and the mountain train is waiting.
  expect tab.count(css(".track.occupied")) == 4
}

test "the map doesn't show a hold until it has been ordered" {
  tab = open_evening(1)
  expect text_of(tab, ".marker[data-train='Os 4807']") == "Os 4807"
  press_each(tab, ["Hold"])
  expect text_of(tab, ".marker[data-train='Os 4807']") == "4807 +10"
}

test "two trains that meet are drawn on the two sides of the loop" {
  tab = open_evening(1, mixed_shift)
  tab.type("Time of the replay", "{at(17, 27)}")
  expect tab.attribute(css(".marker[data-train='Os 4805']"), "transform") == "translate(800.0 97)"
  expect tab.attribute(css(".marker[data-train='Os 4804']"), "transform") == "translate(800.0 79)"
}

fn shows(tab: BrowserTab, station: Str) -> Bool {
  map = tab.bounding_box(css("#track-map"))
  name = tab.bounding_box(css(".place", text: station))
  map.x <= name.x and name.x + name.width <= map.x + map.width
}

test "on a phone, the map shows each question's station" {
  tab = open_evening(1, screen: phone)
  expect shows(tab, "Jasenec") and not shows(tab, "Dubová")
  press_each(tab, ["Hold", "Go"])
  expect shows(tab, "Dubová") and not shows(tab, "Jasenec")
  open_ticket(tab, "Os 4806 → Ex 576")
  expect shows(tab, "Jasenec")
}

test "it shows the station on a screen that only becomes narrow after the page has opened" {
  tab = open_evening(1)
  tab.resize(390, 800)
  wait(100ms)
  expect shows(tab, "Jasenec")
}

test "the map stays where it's scrolled by hand, until there's a new question" {
  tab = open_evening(1, screen: phone)
  tab.scroll_by(css("#track-map"), 600, 0)
  tab.press("b")

  // A phone's height changes whenever its address bar slides away.
  tab.resize(390, 860)
  wait(1s)
  expect shows(tab, "Brno") and not shows(tab, "Jasenec")

  // This asks about the very same connection.
  start_evening(tab, 1)
  expect shows(tab, "Jasenec")
}
