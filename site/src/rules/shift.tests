import ./evening { EveningNumber }
import ./helpers { Pick, Turn, connection, late, turns_of }
import ./timetable { at }

const first_connection = connection("Ex 573", :jasenec, "Os 4807")

test "a shift opens just before the first threatened train is due to leave" {
  shift = Shift(Evening(1))
  expect shift.now() == at(18, 3)
  expect shift.reports().size == 1
  expect shift.queue == [first_connection, connection("Ex 573", :jasenec, "Os 5307")]
}

test "a hold brings newly threatened connections into the queue" {
  shift = replay(Evening(1), [Order { connection: first_connection, choice: :hold }])
  expect shift.queue == [
    connection("Ex 573", :jasenec, "Os 5307"),
    connection("Os 4807", :dubova, "Os 7107"),
    connection("Os 4806", :jasenec, "Ex 576"),
  ]
}

const to_mountain_train = connection("Os 4807", :dubova, "Os 7107")
const to_express = connection("Os 4806", :jasenec, "Ex 576")

test "a chain is logged at one time, with the hold in question first and then down the list" {
  order = Order {
    connection: first_connection,
    choice: :hold,
    ticks: [to_express, to_mountain_train],
  }

  shift = replay(Evening(1), [order])
  expect shift.holds() == [first_connection, to_mountain_train, to_express]
  expect shift.log.map(entry => entry.time) == [at(18, 3); 3]
  expect shift.queue == [connection("Ex 573", :jasenec, "Os 5307")]
  expect shift.orders() == [Order { ..order, ticks: [to_mountain_train, to_express] }]
}

test "go ignores the ticks, and a hold ignores any that has no row" {
  (choice, tick) =
    each((Choice.go, to_express), (Choice.hold, connection("Ex 573", :jasenec, "Os 5307")))
  order = Order { connection: first_connection, choice }
  expect replay(Evening(1), [Order { ..order, ticks: [tick] }]) == replay(Evening(1), [order])
}

test "go threatens nothing else" {
  shift = replay(Evening(1), [Order { connection: first_connection, choice: :go }])
  expect shift.queue == [connection("Ex 573", :jasenec, "Os 5307")]
}

test "a second order for the same connection is ignored" {
  go = Order { connection: first_connection, choice: :go }
  expect replay(Evening(1), [go, Order { ..go, choice: :hold }]).orders() == [go]
}

test "holding for the later of two expresses keeps the other's connection too" {
  var shift = Shift(Evening(2))
  from_praha = connection("Ex 571", :jasenec, "Os 4805")
  expect shift.queue.has(from_praha)
  expect shift.give(Order { connection: connection("Ex 572", :jasenec, "Os 4805"), choice: :hold })
  expect not shift.queue.has(from_praha) and shift.plan.keeps(from_praha)
}

test "reports are heard by their time, however they're listed" {
  reports = [late("Ex 579", 24), late("Ex 573", 15)].map(delay => Report { delay, trouble: :deer })
  shift = Shift(Evening.of(99, [], reports))
  expect shift.reports() == [reports[1]] and shift.queue[0] == first_connection
}

test "a shift with no delays is over at once" {
  shift = Shift(Evening.of(99, Evening(1).parties, []))
  expect shift.is_over() and shift.loss() == Loss {} and shift.now() == at(23, 5)
}

test "a dispatcher who always holds strands nobody" (number: EveningNumber) {
  expect always(:hold, Evening(number)).loss().stranded == 0
}

test "orders in any sequence never turn the clock back, or change a departure that has happened" (
  number: EveningNumber,
  picks: List<Pick>,
) {
  turns = turns_of(number, picks)
  expect not turns.is_empty()
  for Turn { before, after, .. } in turns {
    expect after.now() >= before.now()
    expect after.reports().all(report => report.time() <= after.now())
    expect after.queue.all(open => timetable[open.onward].departs > after.now())
    expect after.holds().all(hold => after.plan.keeps(hold))
    for id, run in before.plan.runs {
      if run.departs <= before.now() { expect after.plan.runs[id].departs == run.departs }
    }
  }
}

// A reload and Undo both rely on this, since only the orders are saved.
test "replaying a shift's orders gives the same shift" (number: EveningNumber, picks: List<Pick>) {
  for turn in turns_of(number, picks) {
    expect replay(Evening(number), turn.after.orders()) == turn.after
  }
}
