import test_tabs { css, open_tab }
import ../helpers { press_each, text_of }

with test_tabs

// Holding Os 4809 makes 6 people miss the last train to Černá Skála. Another 6, 5 and 2 miss the
// 19:46, the 20:01 and the 21:01, and lose an hour each.
test "a group's line shows its stranded beside its minutes" {
  tab = open_tab("/")
  press_each(tab, ["Evenings", "Friday, going home", "Go", "Go", "Go", "Go"])
  expect tab.texts(css(".choice.hold .who"))[1] == "19 with a connection farther on"
  expect tab.texts(css(".choice.hold .cost"))[1] == "6 stranded, {(6 + 5 + 2) * 60} min"
  expect tab.texts(css(".choice .stranded")) == ["6", "0"]
}

// The hold on Os 4807 is still being felt two hours later, so the 20:05 leaves 4 minutes late.
test "the Go card names the time at which the next train really leaves" {
  tab = open_tab("/")
  press_each(tab, ["Evenings", "The first frost", "Go", "Go", "Hold", "Go", "Go", "Go"])
  expect text_of(tab, ".choice.go .notes")
    == "Those changing wait at Jasenec for Os 4811, at 20:09."
}

// Held for Ex 572, Os 4805 is 17, 17, 14 and 13 minutes late at its four stops.
test "people off another late train are shown with their whole delay, on both cards" {
  tab = open_tab("/")
  press_each(tab, ["Evenings", "Friday, going home"])
  tab.click(css(".ticket strong", text: "Ex 572 → Os 4805"))
  expect tab.texts(css(".choice.hold .who"))[2] == "36 off another late train"
  expect tab.texts(css(".choice.hold .cost"))[2] == "{8 * 17 + 5 * 17 + 9 * 14 + 14 * 13} min"
  expect tab.texts(css(".choice.go .cost"))[2] == "{(36 * 60).with_commas()} min"
  expect tab.texts(css(".choice .minutes")) == ["4,360", ((14 + 36) * 60).with_commas()]
}

// Ex 580 is told not to wait for Os 5310, but then waits for Os 4810, which saves both. Holding
// Os 5311 would make Os 5310 too late again, and there'd be no second order to give.
test "the Hold card doesn't offer another hold for a connection that has had its order" {
  tab = open_tab("/")
  tab.click("Evenings")
  tab.type("Or a number, 1 to 9999", "5")
  press_each(tab, ["Start"])
  for (ticket, button) in [
    ("Ex 576 → Os 5309", "Hold"),
    ("Os 5308 → Ex 578", "Go"),
    ("Os 5310 → Ex 580", "Go"),
    ("Ex 576 → Os 4809", "Hold"),
    ("Ex 577 → Os 5311", "Hold"),
    ("Os 4809 → Os 7109", "Go"),
    ("Os 4810 → Ex 580", "Hold"),
  ] {
    tab.click(css(".ticket strong", text: ticket))
    press_each(tab, [button])
  }

  tab.click(css(".ticket strong", text: "Ex 578 → Os 5311"))
  expect text_of(tab, ".choice.hold .notes")
    == "Loses Os 5310 → Ex 580, where your order to go stands."
  press_each(tab, ["Hold"])
  expect not tab.texts(css(".ticket strong")).has("Os 5310 → Ex 580")
}
