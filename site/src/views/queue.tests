import test_tabs { css }
import ../helpers {
  load, open_evening, open_ticket, press_each, press_until_over, queue, rows_of, sample_turns,
  text_of, ticket_name,
}

with test_tabs

test "a hold puts the connections that it threatens in the queue" {
  tab = open_evening(1)
  expect text_of(tab, ".total-minutes") == "4,341"
  press_each(tab, ["Hold"])
  expect text_of(tab, ".total-minutes") == (4341 + 416).with_commas()
  expect queue(tab) == ["Ex 573 → Os 5307", "Os 4807 → Os 7107", "Os 4806 → Ex 576"]
  expect text_of(tab, "#queue-title") == "Threatened connections · 3"
  expect tab.texts(css(".ticket .badge")) == ["Knock-on", "Knock-on"]
}

test "any connection in the queue can be opened, and answered out of turn" {
  tab = open_evening(1, ["Hold"])
  open_ticket(tab, "Os 4806 → Ex 576")
  expect tab.has_text(css(".situation"), "9 minutes late because you held Os 4807 at Jasenec")
  press_each(tab, ["Go"])
  expect queue(tab) == ["Ex 573 → Os 5307", "Os 4807 → Os 7107"]
  expect text_of(tab, "#question") == "Does the 18:09 to Lázně Vřesná wait?"
}

// These are the last trains of the day, as the published timetable has them.
const last_trains: List<Text> = ["Os 4815", "Os 5313", "Os 7111", "Ex 582"]

test "the desk shows the whole queue and both totals, at every turn of a shift" {
  set_time_limit(120s)
  tab = open_evening(1)
  for turn in sample_turns(each(1..=12)) {
    shift = turn.before
    load(tab, shift)
    onward = shift.queue.map(connection => timetable[connection.onward])
    expect queue(tab) == shift.queue.map(ticket_name)
    expect tab.texts(css(".ticket time")) == onward.map(leg => clock_text(leg.departs))
    expect tab.count(css(".ticket .danger"))
      == onward.count(leg => last_trains.has(leg.train.name()))

    // Only expresses have delays of their own.
    expect tab.count(css(".ticket .warning"))
      == shift.queue.count(connection => timetable[connection.feeder].train.line != :main)
    expect text_of(tab, ".total-stranded") == "{shift.loss().stranded}"
    expect text_of(tab, ".total-minutes") == shift.loss().minutes.with_commas()
  }
}

// On evening 2038, the last express is told not to wait for Os 4812, but then waits for Os 5312,
// which saves both. Holding Os 4813 for Ex 580 would make Os 4812 too late again, with 4 people on
// it who have no other way home.
const let_go_and_saved = [
  "Go",
  "Go",
  "Ex 579 → Os 5313: Hold",
  "Ex 579 → Os 4813: Hold",
  "Os 4812 → Ex 582: Go",
  "Os 5312 → Ex 582: Hold",
  "Ex 580 → Os 5313: Hold",
]

test "a connection that was let go, saved and then threatened again comes back to the queue" {
  tab = open_evening(2038, let_go_and_saved)
  open_ticket(tab, "Ex 580 → Os 4813")
  expect text_of(tab, ".choice.hold .stranded") == "4"
  press_each(tab, ["Hold"])
  expect queue(tab).has("Os 4812 → Ex 582")
  press_until_over(tab, "Hold")
  expect text_of(tab, "#headline") == "Everyone got home."
}

test "if it's let go again, both orders are listed and its people are stranded once" {
  tab = open_evening(2038, let_go_and_saved)
  press_each(tab, ["Ex 580 → Os 4813: Hold", "Go"])
  tab.reload()
  expect tab.texts(css(".desk-log li > span"))
      .count(entry => entry == "Go Ex 582 won't wait for Os 4812.")
    == 2
  press_each(tab, ["Hold"])
  expect text_of(tab, "#headline") == "4 passengers didn't get home."
  expect rows_of(tab, ".orders", 8).filter(row => row.starts_with("Os 4812 → Ex 582")) == [
    "Os 4812 → Ex 582 at Jasenec | 21:03 | Go | 4 | Saved, and then threatened again | Hold | 0 | 0",
    "Os 4812 → Ex 582 at Jasenec | 21:59 | Go | 4 | Missed, with no later train | Hold | 0 | 4",
  ]
}
