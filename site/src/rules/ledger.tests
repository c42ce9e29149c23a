import ./evening { Evening, EveningNumber, Report }
import ./helpers {
  Pick, connection, evening_of_two_holds, finished_shift, from_express, late, loss_with, reaching,
  to_last_mountain_train, turns_of,
}
import ./running { forecast }
import ./shift { Order, replay }
import ./timetable { timetable }

test "each loss is charged to the order that caused it" {
  hold = Order { connection: from_express, choice: :hold }
  go = Order { connection: to_last_mountain_train, choice: :go }
  ledger = Ledger(replay(evening_of_two_holds(), [hold, go]))
  expect ledger.charges == [Loss { minutes: 150 }, Loss { stranded: 7 }]
  expect ledger.express_minutes == 2000
}

test "the orders' charges and the expresses' minutes add up to the whole loss" (
  number: EveningNumber,
  picks: List<Pick>,
) {
  shift = finished_shift(number, picks)
  ledger = Ledger(shift)
  charges = ledger.charges
  expect charges.all(charge => charge.minutes >= 0)
  expect charges.sum(charge => charge.minutes) + ledger.express_minutes == shift.loss().minutes
  expect charges.sum(charge => charge.stranded) == shift.loss().stranded
}

// The sums would still agree if a hold's minutes were put down to the expresses.
test "no minute that an order cost is put down to the expresses" (
  number: EveningNumber,
  picks: List<Pick>,
) {
  shift = finished_shift(number, picks)
  unheld = forecast(timetable, shift.evening.reports.map(report => report.delay), [])
  on_own_train = shift.evening.parties.filter(
    party => not (party.change is some(change) and shift.plan.breaks(change))
  )
  expect Ledger(shift).express_minutes
    == on_own_train.sum(party => party.size * unheld.runs[party.last_leg].late_arriving())
}

test "a hold on an express that's already late is only charged with what it adds" {
  change = connection("Os 4810", :jasenec, "Ex 580")
  reports = [
    Report { delay: late("Os 4810", 25), trouble: :deer },
    Report { delay: late("Ex 580", 10), trouble: :doors },
  ]
  parties: List<Party> = [Party { size: 100, last_leg: reaching("Ex 580", :praha) }]
  evening = Evening.of(99, parties, reports)

  // It would have left at 21:10 and reached Praha 7 minutes late. Held, it leaves at 21:18.
  ledger = Ledger(replay(evening, [Order { connection: change, choice: :hold }]))
  expect ledger.charges == [Loss { minutes: 800 }] and ledger.express_minutes == 700
}

// The 17:05 waits 9 minutes for the first express, and then 8 more for the second.
test "two holds on one train are each charged with what they add" {
  reports = [late("Ex 571", 14), late("Ex 572", 19)].map(delay => Report { delay, trouble: :deer })
  parties: List<Party> = [Party { size: 100, last_leg: reaching("Os 4805", :lipnicka) }]
  orders: List<Order> = [
    Order { connection: connection("Ex 571", :jasenec, "Os 4805"), choice: :hold },
    Order { connection: connection("Ex 572", :jasenec, "Os 4805"), choice: :hold },
  ]
  expect Ledger(replay(Evening.of(99, parties, reports), orders)).charges
    == [Loss { minutes: 900 }, Loss { minutes: 800 }]
}

// The hold on the 18:05 makes the 19:05 leave 13 minutes late, and its own hold makes that 14.
test "a hold isn't charged with the delay that an earlier one had spread to its train" {
  reports = [late("Ex 573", 31), late("Ex 576", 16)].map(delay => Report { delay, trouble: :deer })
  parties: List<Party> = [Party { size: 100, last_leg: reaching("Os 4809", :lipnicka) }]
  orders: List<Order> = [
    Order { connection: connection("Ex 573", :jasenec, "Os 4807"), choice: :hold },
    Order { connection: connection("Ex 573", :jasenec, "Os 5307"), choice: :go },
    Order { connection: connection("Ex 576", :jasenec, "Os 4809"), choice: :hold },
  ]
  expect Ledger(replay(Evening.of(99, parties, reports), orders)).charges
    == [Loss { minutes: 1300 }, Loss {}, Loss { minutes: 100 }]
}

// With nobody changing trains, an order can only cost what the evening's total goes up by.
test "each order is charged with what it added to the evening's total" (
  number: EveningNumber,
  picks: List<Pick>,
) {
  turns = turns_of(number, picks)
  drawn = Evening(number)
  evening = Evening.of(number, drawn.parties.filter(party => party.change is none), drawn.reports)
  var holds = List<Connection>(), added = List<Loss>()
  for turn in turns {
    if turn.order.choice == :go {
      added.push(Loss {})
      continue
    }

    for hold in [turn.order.connection] + turn.order.ticks {
      added.push(loss_with(evening, holds + [hold]).minus(loss_with(evening, holds)))
      holds.push(hold)
    }
  }

  expect Ledger(replay(evening, turns.map(turn => turn.order))).charges == added
}
