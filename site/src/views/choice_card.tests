import test_tabs { BrowserTab, css }
import ../helpers {
  load, open_evening, open_name, open_ticket, press_each, queue, sample_turns, text_of, ticket_name,
  width_of,
}
import ../rules/dilemma { weigh }
import ../rules/running { Run }

with test_tabs

// Held, Os 4807 is 10, 10, 7 and 6 minutes late at its four stops. The train that it meets loses 9
// minutes, and its own next trip is 1 minute late at the first stop.
test "each choice shows who pays, and how much" {
  tab = open_evening(1)
  expect tab.texts(css(".choice .leaves"))
    == ["Leaves at 18:15, 10 min late", "Leaves at 18:05, on time"]
  expect tab.texts(css(".choice.hold .who")) == [
    "29 changing from Ex 573",
    "14 with a connection farther on",
    "91 more riding Os 4807",
    "43 on other trains",
  ]
  expect tab.texts(css(".choice.hold .cost")) == [
    "{9 * 10 + 10 * 10 + 3 * 7 + 7 * 6} min",
    "{(10 + 4) * 60} min",
    "{18 * 10 + 20 * 10 + 18 * 7 + 35 * 6} min",
    "{38 * 9 + 5 * 1} min",
  ]
  expect tab.texts(css(".choice.go .cost")) == ["1,740 min", "0 min", "0 min", "0 min"]
  expect tab.texts(css(".choice .minutes")) == ["2,156", "1,740"]
  expect tab.texts(css(".choice .notes")) == [
    "Threatens the 18:46 to Černá Skála and the 19:01 to Praha. "
      + "Counted as missed, unless you hold again.",
    "Those changing wait at Jasenec for Os 4809, at 19:05.",
  ]
  expect text_of(tab, ".balance") == "On balance, holding costs 416 passenger minutes more."

  // Both bars are on the scale of the heavier side, which is 2,156 minutes.
  expect width_of(tab, ".choice.hold .bar .group-loses_connection") == 39
  expect width_of(tab, ".choice.go .bar .group-changing") == 81
}

test "people who would lose the last train are counted apart from the minutes" {
  tab = open_evening(1, ["Go", "Go", "Go", "Go", "Go"])
  expect text_of(tab, "#question") == "Does the last train to Lázně Vřesná wait?"
  expect text_of(tab, ".ticket small") == "Jasenec · 5 changing · 15 min short"
  expect text_of(tab, ".ticket .badge") == "Last train"
  expect text_of(tab, ".choice.go .stranded") == "5" and text_of(tab, ".choice.go .minutes") == "0"
  expect tab.texts(css(".choice.go .cost"))[0] == "5 stranded"
  expect text_of(tab, ".choice.go .notes") == "There's no later train to Lázně Vřesná tonight."
  expect text_of(tab, ".total-stranded") == "5"

  // Holding would make the opposing train miss the last express, which has six people for it.
  expect text_of(tab, ".choice.hold .stranded") == "6"
  expect tab.has_text(css(".choice.hold .notes"), "Threatens the last train to Praha.")
  expect text_of(tab, ".balance")
    == "On balance, holding costs 1,038 passenger minutes more, and strands 1 more."
}

// Holding Os 4809 makes 6 people miss the last train to Černá Skála. Another 6, 5 and 2 miss the
// 19:46, the 20:01 and the 21:01, and lose an hour each.
test "a group's line shows its stranded beside its minutes" {
  tab = open_evening(2, ["Go", "Go", "Go", "Go"])
  expect tab.texts(css(".choice.hold .who"))[1] == "19 with a connection farther on"
  expect tab.texts(css(".choice.hold .cost"))[1] == "6 stranded, {(6 + 5 + 2) * 60} min"
  expect tab.texts(css(".choice .stranded")) == ["6", "0"]
}

// The hold on Os 4807 is still being felt two hours later, so the 20:05 leaves 4 minutes late.
test "the Go card names the time at which the next train really leaves" {
  tab = open_evening(3, ["Go", "Go", "Hold", "Go", "Go", "Go"])
  expect text_of(tab, ".choice.go .notes")
    == "Those changing wait at Jasenec for Os 4811, at 20:09."
}

// Held for Ex 572, Os 4805 is 17, 17, 14 and 13 minutes late at its four stops.
test "people off another late train are shown with their whole delay, on both cards" {
  tab = open_evening(2)
  open_ticket(tab, "Ex 572 → Os 4805")
  expect tab.texts(css(".choice.hold .who"))[2] == "36 off another late train"
  expect tab.texts(css(".choice.hold .cost"))[2] == "{8 * 17 + 5 * 17 + 9 * 14 + 14 * 13} min"
  expect tab.texts(css(".choice.go .cost"))[2] == "{(36 * 60).with_commas()} min"
  expect tab.texts(css(".choice .minutes")) == ["4,360", ((14 + 36) * 60).with_commas()]
}

// Ex 580 is told not to wait for Os 5310, but then waits for Os 4810, which saves both. Holding
// Os 5311 would make Os 5310 too late again.
test "the Hold card says that it threatens a connection that was let go, and has been saved since" {
  tab = open_evening(5, [
    "Ex 576 → Os 5309: Hold",
    "Os 5308 → Ex 578: Go",
    "Os 5310 → Ex 580: Go",
    "Ex 576 → Os 4809: Hold",
    "Ex 577 → Os 5311: Hold",
    "Os 4809 → Os 7109: Go",
    "Os 4810 → Ex 580: Hold",
  ])
  open_ticket(tab, "Ex 578 → Os 5311")
  expect text_of(tab, ".choice.hold .notes")
    == "Threatens the 21:01 to Praha. Counted as missed, unless you hold again."
  press_each(tab, ["Hold"])
  expect queue(tab).has("Os 5310 → Ex 580")
}

// Both expresses are late for the last train to Lázně Vřesná, and Ex 580 comes in a minute later.
test "both cards count those off another train whom this departure strands either way" {
  tab = open_evening(384, ["Go", "Go"])
  expect open_name(tab) == "Ex 579 → Os 5313"
  expect tab.texts(css(".choice .minutes")) == ["134", "0"]
  expect tab.texts(css(".choice .stranded")) == ["17", "34"]
  expect costs_for(tab, "17 off Ex 580") == ["17 stranded", "17 stranded"]
  expect still_short(tab) == ["Still 1 min short for 17 off Ex 580."]
  expect text_of(tab, ".balance")
    == "On balance, holding costs 134 passenger minutes more, but strands 17 fewer."

  open_ticket(tab, "Ex 580 → Os 5313")
  expect tab.texts(css(".choice .minutes")) == ["264", "0"]
  expect tab.texts(css(".choice .stranded")) == ["0", "34"]
  expect costs_for(tab, "17 off another late train")[1] == "17 stranded"
  expect still_short(tab).is_empty()
}

test "they're still counted once their own connection has been let go" {
  tab = open_evening(384, ["Go", "Go", "Ex 580 → Os 5313: Go"])
  expect open_name(tab) == "Ex 579 → Os 5313"
  expect tab.texts(css(".choice .stranded")) == ["17", "34"]
  expect costs_for(tab, "17 off Ex 580") == ["17 stranded", "17 stranded"]
  expect still_short(tab) == ["Still 1 min short for 17 off Ex 580."]
}

// The 34 who missed Os 5313 are only in the total at the top.
test "people who are stranded either way at another departure are on neither card" {
  tab = open_evening(384, ["Go"; 4])
  expect open_name(tab) == "Ex 581 → Os 4815"
  expect tab.texts(css(".choice .stranded")) == ["13", "23"]
  expect still_short(tab) == ["Still 9 min short for 13 off Ex 582."]
  expect text_of(tab, ".total-stranded") == "{34 + 23}"
}

test "those stranded either way are on a line apart from those whom the hold strands farther on" {
  tab = open_evening(46, ["Go"; 6])
  expect open_name(tab) == "Ex 579 → Os 5313"
  expect tab.texts(css(".choice .minutes")) == ["1,231", "0"]
  expect tab.texts(css(".choice .stranded")) == ["25", "32"]
  expect costs_for(tab, "7 with a connection farther on") == ["7 stranded", "0 min"]
  expect costs_for(tab, "18 off Ex 580") == ["18 stranded", "18 stranded"]
  expect still_short(tab) == ["Still 3 min short for 18 off Ex 580."]
}

test "the Hold card says who would still miss the train, though there's a later train" {
  tab = open_evening(2)
  expect tab.texts(css(".choice .minutes")) == ["1,313", "2,160"]
  expect tab.texts(css(".choice .stranded")) == ["0", "0"]
  expect still_short(tab) == ["Still 8 min short for 14 off Ex 572."]
}

test "it says so too of a connection that was let go, and has a later train" {
  tab = open_evening(4, ["Go", "Go"])
  expect open_name(tab) == "Ex 575 → Os 4809"
  press_each(tab, ["Go"])
  expect open_name(tab) == "Ex 576 → Os 4809"
  expect tab.texts(css(".choice .minutes")) == ["2,441", "1,020"]
  expect tab.texts(css(".choice .stranded")) == ["0", "0"]
  expect still_short(tab) == ["Still 5 min short for 39 off Ex 575."]
}

fn still_short(tab: BrowserTab) -> List<Text> { tab.texts(css(".choice.hold .still-short")) }

// What the line with this name says on the Hold card, and then on the Go card.
fn costs_for(tab: BrowserTab, who: Str) -> List<Text> {
  [".choice.hold", ".choice.go"].map(card => {
    line = tab.texts(css("{card} .who")).find(who) else panic("the card has no such line")
    tab.texts(css("{card} .cost"))[line]
  })
}

// The claims on `weigh` vouch for the figures, so this checks that they reach the screen.
test "both cards show what was weighed, at every turn of a shift" {
  set_time_limit(120s)
  tab = open_evening(1)
  for turn in sample_turns(each(1..=12)) {
    load(tab, turn.before)
    open_ticket(tab, ticket_name(turn.order.connection))
    dilemma = weigh(turn.before, turn.order.connection)
    expect_card(tab, ".choice.hold", dilemma.stakes.map(stake => stake.hold))
    expect_card(tab, ".choice.go", dilemma.stakes.map(stake => stake.go))
    expect tab.texts(css(".choice.go .who")).map(who => who.cut(' ').0.to_int())
      == dilemma.stakes.map(stake => some(stake.people))
    expect tab.texts(css(".choice .leaves"))
      == [dilemma.hold, dilemma.go].map(plan => leaving_text(plan.runs[dilemma.connection.onward]))
    expect tab.is_visible("Threatens no other connection.") == notes.threatened(dilemma).is_empty()
    expect still_short(tab).size == notes.still_missed(dilemma).size
    note = text_of(tab, ".choice.go .notes")
    if next_departure(turn.before.plan, dilemma.connection) is some(next) {
      run = turn.before.plan.runs[next]
      expect note.ends_with(" for {run.leg.train.name()}, at {clock_text(run.departs)}.")
    } else {
      expect note.starts_with("There's no later train")
    }
  }
}

fn expect_card(tab: BrowserTab, card: Str, lines: [Loss]) {
  stranded = lines.sum(line => line.stranded)
  expect text_of(tab, "{card} .stranded") == "{stranded}"
  expect text_of(tab, "{card} .minutes") == lines.sum(line => line.minutes).with_commas()
  expect tab.texts(css("{card} .cost")) == lines.map(cost_text)
  expect tab.count(css("{card} .figures .alarming")) == min(stranded, 1)
  expect tab.count(css("{card} .unharmed")) == lines.count(line => line == Loss {})
}

fn cost_text(loss: Loss) -> Text {
  match (loss.stranded, loss.minutes) {
    (0, minutes) => "{minutes.with_commas()} min"
    (stranded, 0) => "{stranded} stranded"
    (stranded, minutes) => "{stranded} stranded, {minutes.with_commas()} min"
  }
}

fn leaving_text(run: Run) -> Text {
  late = run.departs - run.leg.departs
  "Leaves at {clock_text(run.departs)}, {if late == 0 { "on time" } else { "{late} min late" }}"
}
