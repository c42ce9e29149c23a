import test_tabs { BrowserTab, css }
import ../helpers {
  load, open_evening, open_ticket, press_each, queue, text_of, ticket_name, toggle,
}
import ../rules/chain { best_ticks }
import ../rules/dilemma { weigh }
import ../rules/evening { EveningNumber }
import ../rules/helpers as rule_helpers { Pick, turns_of }
import ../rules/running { Connection }

with test_tabs

test "each late express is put down to its own trouble" {
  tab = open_evening(2)
  expect tab.has_text(css(".situation"), "is 14 minutes late because of a door that wouldn't close")
  open_ticket(tab, "Ex 572 → Os 4805")
  expect tab.has_text(css(".situation"), "is 19 minutes late because of a late connection")
}

test "a train that was held itself is put down to that hold" {
  tab = open_evening(1, ["Hold"])
  open_ticket(tab, "Os 4807 → Os 7107")
  expect text_of(tab, ".situation")
    == "Os 4807 from Jasenec is 7 minutes late because you held it at Jasenec, and reaches Dubová "
      + "at 18:47. It has 10 passengers for Os 7107, who need 4 minutes to change."
}

// Os 4811 reaches Dubová 5 minutes late, so Os 7111 would leave 3 late and win one back.
test "the balance never nets stranded people against minutes" {
  tab = open_evening(1, ["Go", "Go", "Hold", "Go"])
  expect text_of(tab, "#question") == "Does the last train to Černá Skála wait?"
  expect tab.texts(css(".choice .stranded")) == ["0", "3"]
  expect text_of(tab, ".balance")
    == "On balance, holding costs 50 passenger minutes more, but strands 3 fewer."
}

const hold_in_queue =
  "Os 5312 → Ex 582 is in the queue, where a hold of 1 min would also get its 4 home."

test "a chain that gets queued people home says what their own hold would take" {
  tab = open_evening(651, ["Hold", "Go", "Go", "Hold"])
  effect = "holding costs 4,658 passenger minutes more, but strands 4 fewer."
  expect text_of(tab, ".best-chain p") == "At best, with 1 further hold, {effect} {hold_in_queue}"
  expect text_of(tab, ".balance")
    == "On balance, holding costs 3,398 passenger minutes more, and strands 6 more."
  tab.hover("Tick the best")
  button = tab.bounding_box("Tick the best")
  tab.click("Tick the best")
  expect tab.bounding_box("Tick the best") == button
  expect text_of(tab, ".balance") == "On balance, {effect} {hold_in_queue}"
}

test "a connection that was let go isn't said to be in the queue" {
  tab = open_evening(651, ["Hold", "Go", "Go", "Hold"])
  press_each(tab, ["Os 5312 → Ex 582: Go"])
  expect text_of(tab, ".best-chain p")
    == "At best, with 1 further hold, holding costs 4,658 passenger minutes more, but strands 4 fewer."
}

test "another connection to the same departure gets no sentence" {
  tab = open_evening(1, ["Hold"; 9])
  expect queue(tab).size == 2
  expect text_of(tab, ".balance")
    == "On balance, holding costs 640 passenger minutes more, but strands 12 fewer."
}

// What a line has to go on to say about this holding, going by each party's fate.
fn sentences_due(shift: Shift, question: Connection, ticks: [Connection]) -> List<Text> {
  hold = weigh(shift, question, ticks: ticks).hold
  shift.queue.filter_map(queued => {
    home = shift.evening.parties
      .filter(party => party.change == queued)
      .filter(party => party.fate(shift.plan) is :stranded and party.fate(hold) is not :stranded)
      .sum(party => party.size)
    short = shift.plan.runs[queued.feeder].arrives + 4 - shift.plan.runs[queued.onward].departs
    if home == 0 or queued.onward == question.onward { return none }
    "{ticket_name(queued)} is in the queue, where a hold of {short} min would also get its {home} home."
  })
}

fn sentences_added(tab: BrowserTab, line: Str) -> Text {
  text_of(tab, line).cut_text(". ").1 else ""
}

// Orders out of turn leave earlier connections open, whose holds reach the last trains.
test "both lines name every queued hold for people whom their holding gets home, and no other" (
  number: EveningNumber,
  picks: List<Pick>,
) {
  set_time_limit(120s)
  tab = open_evening(1)
  for turn in turns_of(number, picks) {
    (shift, question) = (turn.before, turn.order.connection)
    if shift.loss().stranded == 0 or shift.queue.size < 2 { continue }
    load(tab, shift)
    open_ticket(tab, ticket_name(question))
    for hold in turn.order.ticks { toggle(tab, ticket_name(hold)) }

    best = best_ticks(shift, question)
    expect sentences_added(tab, ".balance")
      == sentences_due(shift, question, turn.order.ticks).join(" ")
    expect sentences_added(tab, ".best-chain p")
      == if best.is_empty() { "" } else { sentences_due(shift, question, best).join(" ") }
  }
}

// Ex 582 is already held for Os 4812, so whatever makes that train later keeps it longer.
test "a hold with no ticks can get queued people home too" {
  picks = "0g 0g 0g 0g 1h 1h 0h 2h 3h 3g 0h 2g 2h 0g 0h 1h".words()
    .list()
    .map(word => Pick { position: word[0] - '0', choice: if word[1] == 'h' { :hold } else { :go } })
  tab = open_evening(1)
  load(tab, turns_of(3, picks)[picks.size].before)
  expect not tab.is_visible(css(".further-holds"))
  expect sentences_added(tab, ".balance")
    == "Os 5312 → Ex 582 is in the queue, where a hold of 5 min would also get its 6 home."
}
