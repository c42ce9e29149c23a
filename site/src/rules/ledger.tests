import ./evening { Evening, EveningNumber }
import ./shift { Choice, Order }

test "the orders' charges and the expresses' minutes add up to the whole loss" (
  number: EveningNumber,
  choices: List<Choice>,
) {
  var shift = Shift(Evening(number))
  while not shift.is_over() {
    _ = shift.give(Order {
      connection: shift.queue[0],
      choice: choices.get(shift.log.size) else :hold,
    })
  }

  ledger = Ledger(shift)
  charges = shift.orders().map(order => ledger.charged_to(order.connection))
  expect charges.all(charge => charge.minutes >= 0)
  expect charges.sum(charge => charge.minutes) + ledger.express_minutes == shift.loss().minutes
  expect charges.sum(charge => charge.stranded) == shift.loss().stranded
}
