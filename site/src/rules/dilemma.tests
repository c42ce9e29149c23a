import ./evening { EveningNumber }
import ./helpers { Pick, Turn, turns_of }
import ./passengers { total_loss }

test "the two sides differ by just what the order does to the whole evening" (
  number: EveningNumber,
  picks: List<Pick>,
) {
  for Turn { before, order, after } in turns_of(number, picks) {
    dilemma = weigh(before, order.connection, ticks: order.ticks)
    held = total_loss(before.evening.parties, dilemma.hold)
    expect held.plus(dilemma.loss(:go)) == before.loss().plus(dilemma.loss(:hold))

    // What's shown is what happens, unless another delay is reported.
    if after.reports_heard == before.reports_heard {
      expect after.plan == (if order.choice == :hold { dilemma.hold } else { dilemma.go })
    }
  }
}
