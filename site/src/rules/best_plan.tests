import ./evening { EveningNumber }
import ./helpers { evening_of_two_holds, from_express, loss_with, to_last_mountain_train }
import ./shift { Order, always }

test "the search sees that one hold can call for another" {
  evening = evening_of_two_holds()
  best = BestPlan(evening)
  expect best.holds == [from_express, to_last_mountain_train]
  expect best.loss == Loss { minutes: 2000 + 150 + 70 }
  expect always(:go, evening).loss() == Loss { minutes: 2000 + 600 }
}

fn least_loss_of_all(shift: Shift) -> (Int, Int) {
  next = shift.queue.first() else return shift.loss().rank()
  var held = copy shift, gone = copy shift
  _ = held.give(Order { connection: next, choice: :hold })
  _ = gone.give(Order { connection: next, choice: :go })
  min(least_loss_of_all(held), least_loss_of_all(gone))
}

test "the search does as well as trying every sequence of orders" {
  set_time_limit(120s)
  evening = Evening(each(1, 2, 4, 5))
  expect BestPlan(evening).loss.rank() == least_loss_of_all(Shift(evening))
}

// The best plan strands nobody on any of these evenings.
fn least_minutes(number: EveningNumber) -> Int {
  loss = BestPlan(Evening(number)).loss
  if loss.stranded > 0 { panic("the best plan strands people") }
  loss.minutes
}

test least_minutes {
  1    => 12_378
  2    => 23_817
  3    => 36_514
  951  => 22_240
  1226 => 21_618
  1652 => 17_867
  1664 => 20_821
  2789 => 31_166  // This one takes the longest search.
}

// So the best plan isn't better than any dispatcher could do, either.
test "answering each question as the best plan does gives just its loss" (number: EveningNumber) {
  set_time_limit(120s)
  evening = Evening(number)
  BestPlan { holds, loss, .. } = BestPlan(evening)
  var shift = Shift(evening)
  while not shift.is_over() {
    connection = copy shift.queue[0]
    expect shift.give(Order { connection, choice: if holds.has(connection) { :hold } else { :go } })
  }

  expect shift.loss() == loss and loss == loss_with(evening, holds)
}
