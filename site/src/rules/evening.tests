import ./demand { connections }
import ./helpers { connection }
import ./passengers { Loss, total_loss }
import ./running { forecast }

test "on a punctual evening, every connection is kept and nobody loses a minute" (
  number: EveningNumber,
) {
  plan = forecast(timetable, [], [])
  expect connections.all(change => plan.keeps(change))
  expect total_loss(Evening(number).parties, plan) == Loss {}
}

test "someone travels on every connection, and gets off its onward train" (number: EveningNumber) {
  evening = Evening(number)
  expect connections.all(change => evening.people_on(change) > 0)
  for party in evening.parties {
    change = party.change else continue
    expect timetable[party.last_leg].train == timetable[change.onward].train
    expect party.last_leg >= change.onward
  }
}

test "connections are with the next train, and not with one an hour later" {
  expect connections.has(connection("Ex 571", :jasenec, "Os 4805"))
  expect not connections.has(connection("Ex 571", :jasenec, "Os 4807"))
  expect connections.has(connection("Os 4805", :dubova, "Os 7105"))
}

test "each full hour advertises the same eight connections" {
  expect connections.filter(change => at(18, 5) <= timetable[change.onward].departs < at(19, 5))
    == [
      connection("Ex 573", :jasenec, "Os 4807"),
      connection("Ex 574", :jasenec, "Os 4807"),
      connection("Ex 573", :jasenec, "Os 5307"),
      connection("Ex 574", :jasenec, "Os 5307"),
      connection("Os 7106", :dubova, "Os 4807"),
      connection("Os 4807", :dubova, "Os 7107"),
      connection("Os 4806", :jasenec, "Ex 576"),
      connection("Os 5306", :jasenec, "Ex 576"),
    ]

  // The first hour and the fifth each lack one mountain train, and the sixth has only the 22:05.
  expect connections.size == 7 + 3 * 8 + 7 + 2
}

test "evenings differ, but a number always gives the same one" {
  expect Evening(77) == Evening(77)
  expect Evening(77).reports != Evening(78).reports
  expect Evening(77).title() == "Evening no. 77"
  expect Evening(3).title() == "The first frost"
}
