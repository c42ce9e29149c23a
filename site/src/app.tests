import test_tabs { css, wait }
import ./helpers {
  number_of, open_evening, open_name, open_ticket, press_each, queue, rows_of, text_of, times_drawn,
  width_of,
}
import ./rules/timetable { at }

with test_tabs

test "the first screen asks about the most urgent connection" {
  tab = open_evening(1)
  expect text_of(tab, ".clock") == "18:03"
  expect text_of(tab, "#question") == "Does the 18:05 to Kamenný Brod wait?"
  expect text_of(tab, ".situation")
    == "Ex 573 from Praha is 15 minutes late because of a signal "
      + "failure, and reaches Jasenec at 18:11. It has 29 passengers for Os 4807, who need 4 minutes "
      + "to change."
  expect tab.texts(css(".ticket small"))
    == ["Jasenec · 29 changing · 10 min short", "Jasenec · 8 changing · 6 min short"]
}

// Held, Os 4807 is 10, 10, 7 and 6 minutes late at its four stops. The train that it meets loses 9
// minutes, and its own next trip is 1 minute late at the first stop.
test "each choice shows who pays, and how much" {
  tab = open_evening(1)
  expect tab.texts(css(".choice .leaves"))
    == ["Leaves at 18:15, 10 min late", "Leaves at 18:05, on time"]
  expect tab.texts(css(".choice.hold .who")) == [
    "29 changing from Ex 573",
    "14 with a connection farther on",
    "91 more riding Os 4807",
    "43 on other trains",
  ]
  expect tab.texts(css(".choice.hold .cost")) == [
    "{9 * 10 + 10 * 10 + 3 * 7 + 7 * 6} min",
    "{(10 + 4) * 60} min",
    "{18 * 10 + 20 * 10 + 18 * 7 + 35 * 6} min",
    "{38 * 9 + 5 * 1} min",
  ]
  expect tab.texts(css(".choice.go .cost")) == ["1,740 min", "0 min", "0 min", "0 min"]
  expect tab.texts(css(".choice .minutes")) == ["2,156", "1,740"]
  expect tab.texts(css(".choice .notes")) == [
    "Threatens the 18:46 to Černá Skála and the 19:01 to Praha. "
      + "Counted as missed, unless you hold again.",
    "Those changing wait at Jasenec for Os 4809, at 19:05.",
  ]
  expect text_of(tab, ".balance") == "On balance, holding costs 416 passenger minutes more."

  // Both bars are on the scale of the heavier side, which is 2,156 minutes.
  expect width_of(tab, ".choice.hold .bar .group-loses_connection") == 39
  expect width_of(tab, ".choice.go .bar .group-changing") == 81
}

test "a hold puts the connections that it threatens in the queue" {
  tab = open_evening(1)
  expect text_of(tab, ".total-minutes") == "4,341"
  press_each(tab, ["Hold"])
  expect text_of(tab, ".total-minutes") == (4341 + 416).with_commas()
  expect queue(tab) == ["Ex 573 → Os 5307", "Os 4807 → Os 7107", "Os 4806 → Ex 576"]
  expect text_of(tab, "#queue-title") == "Threatened connections · 3"
  expect tab.texts(css(".ticket .badge")) == ["Knock-on", "Knock-on"]
}

test "any connection in the queue can be opened, and answered out of turn" {
  tab = open_evening(1, ["Hold"])
  open_ticket(tab, "Os 4806 → Ex 576")
  expect tab.has_text(css(".situation"), "9 minutes late because you held Os 4807 at Jasenec")
  press_each(tab, ["Go"])
  expect queue(tab) == ["Ex 573 → Os 5307", "Os 4807 → Os 7107"]
  expect text_of(tab, "#question") == "Does the 18:09 to Lázně Vřesná wait?"
}

test "people who would lose the last train are counted apart from the minutes" {
  tab = open_evening(1, ["Go", "Go", "Go", "Go", "Go"])
  expect text_of(tab, "#question") == "Does the last train to Lázně Vřesná wait?"
  expect text_of(tab, ".ticket small") == "Jasenec · 5 changing · 15 min short"
  expect text_of(tab, ".ticket .badge") == "Last train"
  expect text_of(tab, ".choice.go .stranded") == "5" and text_of(tab, ".choice.go .minutes") == "0"
  expect tab.texts(css(".choice.go .cost"))[0] == "5 stranded"
  expect text_of(tab, ".choice.go .notes") == "There's no later train to Lázně Vřesná tonight."
  expect text_of(tab, ".total-stranded") == "5"

  // Holding would make the opposing train miss the last express, which has six people for it.
  expect text_of(tab, ".choice.hold .stranded") == "6"
  expect tab.has_text(css(".choice.hold .notes"), "Threatens the last train to Praha.")
  expect text_of(tab, ".balance")
    == "On balance, holding costs 1,038 passenger minutes more, and strands 1 more."
}

test "the trace follows both choices through the stops, the meeting and the next trip" {
  tab = open_evening(1)
  expect rows_of(tab, ".trace", 4) == [
    "Os 4807 leaves Jasenec | 18:05 | 18:15 +10 | on time",
    "Lipnička | 18:15 | 18:25 +10 | on time",
    "Mlýnce | 18:26 | 18:36 +10 | on time",
    "Meets Os 4806, which leaves Mlýnce | 18:28 | 18:37 +9 | on time",
    "Dubová | 18:40 | 18:47 +7 | on time",
    "Kamenný Brod | 18:54 | 19:00 +6 | on time",
    "Next trip: Os 4808 sets out | 19:02 | 19:04 +2 | on time",
    "Meets Os 4809, which leaves Mlýnce | 19:29 | on time | on time",
    "Jasenec | 19:49 | on time | on time",
    "Os 4806 reaches Jasenec | 18:49 | 18:58 +9 | on time",
  ]
}

test "the train graph draws both choices for each train that they change" {
  tab = open_evening(1)
  (start, end) = (at(17, 50), at(20, 5))
  expect times_drawn(tab, "[data-train='Os 4807'] .later", start, end, 502.0)
    == "18:15 18:25 18:26 18:36 18:37 18:47 18:48 19:00"
  expect times_drawn(tab, "[data-train='Os 4807'] .earlier", start, end, 502.0)
    == "18:05 18:15 18:16 18:26 18:29 18:40 18:41 18:54"
  expect times_drawn(tab, "[data-train='Os 4806'] .later", start, end, 502.0)
    == "18:02 18:15 18:16 18:27 18:37 18:47 18:48 18:58"
  expect tab.count(css(".lost-time")) == 3
  expect text_of(tab, ".feeder text") == "Ex 573 arrives 18:11"

  // The plot begins at 104, and has 398 units for its 135 minutes.
  expect number_of(tab, css(".feeder circle"), "cx") == 166
  expect tab.texts(css(".train-graph .time")) == ["18:00", "18:30", "19:00", "19:30", "20:00"]
  expect number_of(tab, css(".train-graph .time", text: "19:00"), "x") == 310

  // Jasenec is at the top, and the stations are 10, 20, 31 and 44 minutes down a plot of 272.
  points = tab.attribute(css("[data-train='Os 4807'] .later"), "points") else ""
  expect points.words().list().map(point => point.cut(',').1 else "")
    == ["44.0", "105.8", "105.8", "167.6", "167.6", "235.6", "235.6", "316.0"]
}

test "a double click gives one order" {
  tab = open_evening(1)
  tab.double_click("Go")
  wait(3s)
  expect queue(tab) == ["Ex 573 → Os 5307"]
}

test "on a phone, nothing sticks out and each new question comes into view" {
  set_time_limit(120s)
  tab = open_evening(1, screen: (360, 640))
  while tab.is_visible(css("#question")) {
    expect not tab.overflows_horizontally(css("html"))
    expect 0.0 <= tab.bounding_box(css("#question")).y < 640.0
    press_each(tab, ["Go"])
  }

  expect not tab.overflows_horizontally(css("html"))
}

// Os 4811 reaches Dubová 5 minutes late, so Os 7111 would leave 3 late and win one back.
test "the balance never nets stranded people against minutes" {
  tab = open_evening(1, ["Go", "Go", "Hold", "Go"])
  expect text_of(tab, "#question") == "Does the last train to Černá Skála wait?"
  expect tab.texts(css(".choice .stranded")) == ["0", "3"]
  expect text_of(tab, ".balance")
    == "On balance, holding costs 50 passenger minutes more, but strands 3 fewer."
}

test "a train that's held for one express is late under both choices for the next" {
  tab = open_evening(2)
  open_ticket(tab, "Ex 572 → Os 4805")
  expect tab.has_text(css(".choice.hold .notes"), "Also keeps Ex 571 → Os 4805.")
  open_ticket(tab, "Ex 571 → Os 4805")
  press_each(tab, ["Hold"])

  // The expresses come in at 17:10 and 17:18.
  expect open_name(tab) == "Ex 572 → Os 4805"
  expect tab.has_text(css(".ticket[aria-current]"), "· 8 min short")
  expect rows_of(tab, ".trace", 4)[0] == "Os 4805 leaves Jasenec | 17:05 | 17:22 +17 | 17:14 +9"
}
