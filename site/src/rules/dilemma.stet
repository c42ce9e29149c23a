// Weighs holding a train against letting it go, as a pair of plans for the rest of the evening.
// stakes.stet works out the cards' lines from those, and notes.stet the lists under them.
import ./chain { Chain, Row }
import ./passengers { Loss }
import ./running { Connection, Plan }
import ./shift { Choice, Order, Shift, is_missed }
import ./stakes { Stake, stakes_among }
import ./timetable { timetable }

// `hold` has the hold in question together with the `ticked` ones. Both plans take it that no more
// delays are reported, and that no other train is held.
pub type Dilemma {
  pub readonly connection: Connection,
  pub readonly rows: List<Row>,
  pub readonly ticked: List<Connection>,
  pub readonly hold: Plan,
  pub readonly go: Plan,
  pub readonly stakes: List<Stake>,
}
  claim @hold.runs.size == timetable.size and @go.runs.size == timetable.size
  claim @hold.differs_only_by_waits(@go)

pub fn weigh(shift: Shift, connection: Connection, ticks: [Connection] = []) -> Dilemma {
  spec weighed = Chain(shift, connection, ticks)
  claim result.connection == connection and result.go == shift.plan
  claim result.rows == weighed.rows and result.ticked == weighed.ticked
  claim result.hold == shift.plan_with(shift.holds() + [connection] + result.ticked)
  claim not is_missed(connection, result.hold)

  // The lines are for these two plans and everyone who travels, so `stakes_among`'s claims hold.
  claim stakes_among(shift.evening.parties, connection, result.hold, result.go) returns _
  claim result.stakes == stakes_among(shift.evening.parties, connection, result.hold, result.go)

  chain = Chain(shift, connection, ticks)
  hold = chain.plan
  go = shift.plan
  stakes = stakes_among(shift.evening.parties, connection, hold, go)
  Dilemma { connection, rows: chain.rows, ticked: chain.ticked, hold, go, stakes }
}

pub fn Dilemma.plan(self, choice: Choice) -> read Plan {
  if choice == :hold { @hold } else { @go }
}

// A card's two figures are the sums of its lines.
pub fn Dilemma.loss(self, choice: Choice) -> Loss {
  spec lines = @stakes.map(stake => if choice == :hold { stake.hold } else { stake.go })
  claim result.minutes == lines.sum(line => line.minutes)
  claim result.stranded == lines.sum(line => line.stranded)

  Loss {
    minutes: @stakes.sum(stake => stake.loss(choice).minutes),
    stranded: @stakes.sum(stake => stake.loss(choice).stranded),
  }
}

// The order that a card's button gives.
pub fn Dilemma.order(self, choice: Choice) -> Order {
  Order { connection: @connection, choice, ticks: @ticked }
}

// This is the harm that ordering a chain could do: the evening isn't the one on the card, or a
// train is held that the dispatcher didn't tick.
pub proof fn hold_gives_what_was_weighed(
  shift: Shift,
  connection: Connection,
  ticks: [Connection],
) {
  claim if weigh(shift, connection, ticks: ticks) returns dilemma
      and dilemma.order(:hold) returns order
      and Chain(shift, order.connection, order.ticks) returns given {
    order.connection == connection
      and order.choice == :hold
      and given.ticked == dilemma.ticked
      and given.plan == dilemma.hold
      and (every hold in given.ticked { ticks.has(hold) })
  }
}
