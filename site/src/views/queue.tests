import test_tabs { css, open_tab }
import ../helpers { load, sample_turns, text_of, ticket_name }

with test_tabs

// These are the last trains of the day, as the published timetable has them.
const last_trains: List<Text> = ["Os 4815", "Os 5313", "Os 7111", "Ex 582"]

test "the desk shows the whole queue and both totals, at every turn of a shift" {
  set_time_limit(120s)
  tab = open_tab("/")
  for turn in sample_turns(each(1..=12)) {
    shift = turn.before
    load(tab, shift)
    onward = shift.queue.map(connection => timetable[connection.onward])
    expect tab.texts(css(".ticket strong")) == shift.queue.map(ticket_name)
    expect tab.texts(css(".ticket time")) == onward.map(leg => clock_text(leg.departs))
    expect tab.count(css(".ticket .danger"))
      == onward.count(leg => last_trains.has(leg.train.name()))

    // Only expresses have delays of their own.
    expect tab.count(css(".ticket .warning"))
      == shift.queue.count(connection => timetable[connection.feeder].train.line != :main)
    expect text_of(tab, ".total-stranded") == "{shift.loss().stranded}"
    expect text_of(tab, ".total-minutes") == shift.loss().minutes.with_commas()
  }
}
