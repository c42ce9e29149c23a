import ./dilemma { weigh }
import ./evening { Evening, EveningNumber }
import ./helpers { Pick, Turn, connection, turns_of, wait_in }
import ./shift { Shift }

test "a hold for the later express also saves the earlier one's connection" {
  dilemma = weigh(Shift(Evening(2)), connection("Ex 572", :jasenec, "Os 4805"))
  expect also_saved(dilemma) == [connection("Ex 571", :jasenec, "Os 4805")]
  expect dilemma.stakes.any(stake => stake.group == :gains_connection)
}

test "the connections that a hold is said to threaten are just the ones that join the queue" (
  number: EveningNumber,
  picks: List<Pick>,
) {
  for Turn { before, order, after } in turns_of(number, picks) {
    if after.reports_heard > before.reports_heard { continue }
    joined = after.queue.filter(other => not before.queue.has(other))
    expect joined
      == if order.choice == :hold {
        threatened(weigh(before, order.connection, ticks: order.ticks))
      } else {
        []
      }
  }
}

test "a hold for those who are still short would keep the train just that much longer" (
  number: EveningNumber,
  picks: List<Pick>,
) {
  for Turn { before, order, .. } in turns_of(number, picks) {
    dilemma = weigh(before, order.connection, ticks: order.ticks)
    for missed in still_missed(dilemma) {
      expect wait_in(weigh(before, missed)) == wait_in(dilemma) + dilemma.hold.minutes_short(missed)
    }
  }
}
