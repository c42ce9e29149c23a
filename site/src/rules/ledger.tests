import ./evening { Evening, EveningNumber, Report }
import ./helpers { Pick, connection, finished_shift, late, reaching }
import ./running { forecast }
import ./shift { Choice, Order, replay }
import ./timetable { timetable }

test "the orders' charges and the expresses' minutes add up to the whole loss" (
  number: EveningNumber,
  choices: List<Choice>,
) {
  var shift = Shift(Evening(number))
  while not shift.is_over() {
    _ = shift.give(Order {
      connection: shift.queue[0],
      choice: choices.get(shift.log.size) else :hold,
    })
  }

  ledger = Ledger(shift)
  charges = ledger.charges
  expect charges.all(charge => charge.minutes >= 0)
  expect charges.sum(charge => charge.minutes) + ledger.express_minutes == shift.loss().minutes
  expect charges.sum(charge => charge.stranded) == shift.loss().stranded
}

// The sums would still agree if a hold's minutes were put down to the expresses.
test "no minute that an order cost is put down to the expresses" (
  number: EveningNumber,
  picks: List<Pick>,
) {
  shift = finished_shift(number, picks)
  unheld = forecast(timetable, shift.evening.reports.map(report => report.delay), [])
  on_own_train = shift.evening.parties.filter(
    party => not (party.change is some(change) and shift.plan.breaks(change))
  )
  expect Ledger(shift).express_minutes
    == on_own_train.sum(party => party.size * unheld.runs[party.last_leg].late_arriving())
}

test "a hold on an express that's already late is only charged with what it adds" {
  change = connection("Os 4810", :jasenec, "Ex 580")
  reports = [
    Report { delay: late("Os 4810", 25), trouble: :deer },
    Report { delay: late("Ex 580", 10), trouble: :doors },
  ]
  parties: List<Party> = [Party { size: 100, last_leg: reaching("Ex 580", :praha) }]
  evening = Evening.of(99, parties, reports)

  // It would have left at 21:10 and reached Praha 7 minutes late. Held, it leaves at 21:18.
  ledger = Ledger(replay(evening, [Order { connection: change, choice: :hold }]))
  expect ledger.charges == [Loss { minutes: 800 }] and ledger.express_minutes == 700
}
