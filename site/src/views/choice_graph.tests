import test_tabs { css }
import ../helpers { number_of, open_evening, text_of, times_drawn, toggle }
import ../rules/timetable { at }

with test_tabs

test "the train graph draws both choices for each train that they change" {
  tab = open_evening(1)
  (start, end) = (at(17, 50), at(20, 5))
  expect times_drawn(tab, "[data-train='Os 4807'] .later", start, end, 502.0)
    == "18:15 18:25 18:26 18:36 18:37 18:47 18:48 19:00"
  expect times_drawn(tab, "[data-train='Os 4807'] .earlier", start, end, 502.0)
    == "18:05 18:15 18:16 18:26 18:29 18:40 18:41 18:54"
  expect times_drawn(tab, "[data-train='Os 4806'] .later", start, end, 502.0)
    == "18:02 18:15 18:16 18:27 18:37 18:47 18:48 18:58"
  expect tab.count(css(".lost-time")) == 3
  expect text_of(tab, ".feeder text") == "Ex 573 arrives 18:11"

  // The plot begins at 104, and has 398 units for its 135 minutes.
  expect number_of(tab, css(".feeder circle"), "cx") == 166
  expect tab.texts(css(".train-graph .time")) == ["18:00", "18:30", "19:00", "19:30", "20:00"]
  expect number_of(tab, css(".train-graph .time", text: "19:00"), "x") == 310

  // Jasenec is at the top, and the stations are 10, 20, 31 and 44 minutes down a plot of 272.
  points = tab.attribute(css("[data-train='Os 4807'] .later"), "points") else ""
  expect points.words().list().map(point => point.cut(',').1 else "")
    == ["44.0", "105.8", "105.8", "167.6", "167.6", "235.6", "235.6", "316.0"]
}

// Os 7110's people are 2 minutes short of Os 4811 at Dubová.
test "the train graph draws a ticked hold" {
  tab = open_evening(5)
  for (row, last_leg) in [
    ("Os 4809 → Os 7109", "20:53 21:05"), ("Os 7110 → Os 4811", "20:55 21:07"),
  ] {
    toggle(tab, row)
    expect times_drawn(tab, "[data-train='Os 4811'] .later", at(18, 50), at(21, 5), 502.0)
      == "20:16 20:26 20:27 20:37 20:42 20:52 {last_leg}"
  }
}
