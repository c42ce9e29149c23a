import test_tabs { css, open_tab }
import ../helpers { press_each, text_of }

with test_tabs

// Holding Os 4809 makes 6 people miss the last train to Černá Skála. Another 6, 5 and 2 miss the
// 19:46, the 20:01 and the 21:01, and lose an hour each.
test "a group's line shows its stranded beside its minutes" {
  tab = open_tab("/")
  press_each(tab, ["Evenings", "Friday, going home", "Go", "Go", "Go", "Go"])
  expect tab.texts(css(".choice.hold .who"))[1] == "19 with a connection farther on"
  expect tab.texts(css(".choice.hold .cost"))[1] == "6 stranded, {(6 + 5 + 2) * 60} min"
  expect tab.texts(css(".choice .stranded")) == ["6", "0"]
}

// The hold on Os 4807 is still being felt two hours later, so the 20:05 leaves 4 minutes late.
test "the Go card names the time at which the next train really leaves" {
  tab = open_tab("/")
  press_each(tab, ["Evenings", "The first frost", "Go", "Go", "Hold", "Go", "Go", "Go"])
  expect text_of(tab, ".choice.go .notes")
    == "Those changing wait at Jasenec for Os 4811, at 20:09."
}

// Held for Ex 572, Os 4805 is 17, 17, 14 and 13 minutes late at its four stops.
test "people off another late train are shown with their whole delay, on both cards" {
  tab = open_tab("/")
  press_each(tab, ["Evenings", "Friday, going home"])
  tab.click(css(".ticket strong", text: "Ex 572 → Os 4805"))
  expect tab.texts(css(".choice.hold .who"))[2] == "36 off another late train"
  expect tab.texts(css(".choice.hold .cost"))[2] == "{8 * 17 + 5 * 17 + 9 * 14 + 14 * 13} min"
  expect tab.texts(css(".choice.go .cost"))[2] == "{(36 * 60).with_commas()} min"
  expect tab.texts(css(".choice .minutes")) == ["4,360", ((14 + 36) * 60).with_commas()]
}
