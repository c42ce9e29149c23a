import ./evening { Evening, EveningNumber }
import ./helpers { Pick, connection, turns_of }
import ./running { forecast }
import ./shift { Order }
import ./timetable { timetable }

const first_question = connection("Ex 573", :jasenec, "Os 4807")

// The rows that the first question of evening 5 can have, from the top down.
const to_7109 = connection("Os 4809", :dubova, "Os 7109")
const to_578 = connection("Os 4808", :jasenec, "Ex 578")
const to_4811 = connection("Os 7110", :dubova, "Os 4811")
const to_7111 = connection("Os 4811", :dubova, "Os 7111")
const to_580 = connection("Os 4810", :jasenec, "Ex 580")
const to_4813 = connection("Os 7112", :dubova, "Os 4813")

fn on_evening_5(ticks: [Connection]) -> Chain {
  shift = Shift(Evening(5))
  Chain(shift, shift.queue[0], ticks)
}

fn listed(chain: Chain) -> List<Connection> { chain.rows.map(row => row.connection) }

test "a ticked row stays in the list, and is as short as it was" {
  chain = Chain(Shift(Evening(1)), first_question, each([], connections))
  expect chain.rows == [
    Row { connection: connection("Os 4807", :dubova, "Os 7107"), minutes_short: 5 },
    Row { connection: connection("Os 4806", :jasenec, "Ex 576"), minutes_short: 1 },
  ]
}

test "a tick can add rows below it, or remove them" {
  expect listed(on_evening_5([])) == [to_7109, to_578, to_7111, to_580]
  expect listed(on_evening_5([to_7109])) == [to_7109, to_578, to_4811, to_7111, to_580, to_4813]
  expect listed(on_evening_5([to_7109, to_4811])) == [to_7109, to_578, to_4811, to_7111, to_580]
}

test "ticks are taken from the top down, and one with no row is dropped" {
  expect on_evening_5([to_4813, to_4811, to_7109, to_7109]).ticked == [to_7109, to_4811]
  expect on_evening_5([to_4813, first_question]) == on_evening_5([])
}

test "a connection that's in the queue, or was let go, isn't listed" {
  var shift = Shift(Evening(53))
  expect shift.give(Order { connection: shift.queue[0], choice: :go })
  expect shift.give(Order { connection: shift.queue[0], choice: :hold })
  queued = connection("Os 4808", :jasenec, "Ex 578")
  expect shift.queue.has(queued)
  if each(false, true) { expect shift.give(Order { connection: queued, choice: :go }) }
  expect listed(Chain(shift, connection("Ex 575", :jasenec, "Os 5309"), [queued]))
    == [connection("Os 5308", :jasenec, "Ex 578")]
}

// A slow model, which ticks or skips each row from `position` down, as the dispatcher could.
fn tickings(
  shift: Shift,
  question: Connection,
  ticks: [Connection],
  position: Int,
) -> List<List<Connection>> {
  rows = Chain(shift, question, ticks).rows
  row = rows.get(position) else return [ticks]
  tickings(shift, question, ticks, position + 1)
    + tickings(shift, question, ticks + [row.connection], position + 1)
}

fn best_by_model(shift: Shift, question: Connection) -> List<Connection> {
  delays = shift.reports().map(report => report.delay)
  ranked = tickings(shift, question, [], 0).map(ticks => {
    loss = total_loss(
      shift.evening.parties,
      forecast(timetable, delays, ticks + [question] + shift.holds()),
    )
    (
      (loss.stranded, loss.minutes, ticks.size, connections.map(other => not ticks.has(other))),
      ticks,
    )
  })

  ranked.sorted_by(pair => pair.0)[0].1
}

test "the best chain is the best that going through the list by hand can find" (
  number: EveningNumber,
  picks: List<Pick>,
) {
  set_time_limit(120s)
  for turn in turns_of(number, picks) {
    (shift, question) = (turn.before, turn.order.connection)
    expect best_ticks(shift, question) == best_by_model(shift, question)

    // Full ties are rare, so this checks the order that would settle one.
    expect every_way(shift, question).map(way => way.ticked)
      == tickings(shift, question, [], 0).reversed()
  }
}

test "where no tick makes any difference, the best has none" {
  shift = Shift(Evening.of(99, [], Evening(5).reports))
  expect not Chain(shift, shift.queue[0], []).rows.is_empty()
  expect best_ticks(shift, shift.queue[0]).is_empty()
}
