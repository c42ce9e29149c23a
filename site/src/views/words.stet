// Phrases that several views share.
import ../rules/dilemma { Dilemma }
import ../rules/evening { Evening }
import ../rules/network { Station }
import ../rules/notes
import ../rules/passengers { Loss }
import ../rules/running { Connection }
import ../rules/shift { Choice, Shift }
import ../rules/timetable { LegId, timetable }

pub fn train_name(leg: LegId) -> Text { timetable[leg].train.name() }

pub fn station_of(connection: Connection) -> Station { timetable[connection.onward].from() }

pub fn connection_name(connection: Connection) -> Text {
  "{train_name(connection.feeder)} → {train_name(connection.onward)}"
}

pub fn particulars(connection: Connection, evening: Evening, minutes_short: Int) -> Text {
  people = evening.people_on(connection)
  "{station_of(connection).title} · {people} changing · {minutes_short} min short"
}

pub fn passenger_count(count: Int) -> Text { count.with_noun("passenger", "passengers") }

pub fn minutes(count: Int) -> Text { count.with_noun("minute", "minutes") }

pub fn choice_name(choice: Choice) -> Str {
  if choice == :hold { "Hold" } else { "Go" }
}

// What holding does, and which of the people whom it gets home could have their own hold instead.
pub fn summing_up(dilemma: Dilemma, shift: Shift) -> Text {
  var text = effect_of_holding(dilemma.loss(:hold), dilemma.loss(:go))
  for queued in notes.rescued_from(dilemma, shift.queue) {
    (short, people) = (shift.plan.minutes_short(queued), shift.evening.people_on(queued))
    text.add(" {connection_name(queued)} is in the queue, ")
    text.add("where a hold of {short} min would also get its {people} home.")
  }

  text
}

// The difference that holding makes, without turning stranded people into minutes.
fn effect_of_holding(hold: Loss, go: Loss) -> Text {
  extra_minutes = hold.minutes - go.minutes
  extra_stranded = hold.stranded - go.stranded
  amount = extra_minutes.abs().with_noun("passenger minute", "passenger minutes")
  time = if extra_minutes > 0 {
    "costs {amount} more"
  } else if extra_minutes < 0 {
    "saves {amount}"
  } else {
    "costs the same in minutes"
  }

  if extra_stranded == 0 { return "holding {time}." }
  link = if extra_minutes != 0 and (extra_minutes > 0) != (extra_stranded > 0) {
    "but"
  } else {
    "and"
  }

  "holding {time}, {link} strands {extra_stranded.abs()} "
    + (if extra_stranded > 0 { "more." } else { "fewer." })
}

pub fn listed(items: [Text]) -> Text {
  if items.size < 2 { return items.join("") }
  "{items[..items.size - 1].join(", ")} and {items[items.size - 1]}"
}

expect listed(["a"]) == "a" and listed(["a", "b", "c"]) == "a, b and c"
