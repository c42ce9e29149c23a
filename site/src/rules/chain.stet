// The further holds that can be given together with the hold in question.
import ./demand { connections }
import ./running { Connection, Plan }
import ./shift { Shift }

// A connection that's threatened by the hold in question, together with the ticked rows above it.
pub data Row { connection: Connection, minutes_short: Int }

pub type Chain {
  pub readonly rows: List<Row>,
  // The rows that are ticked, from the top down.
  pub readonly ticked: List<Connection>,
  // How the evening runs with the hold in question and all of those.
  pub readonly plan: Plan,
}

// The ticks can be in any order, and one that has no row is dropped.
pub fn Chain.new(shift: Shift, question: Connection, ticks: [Connection]) -> Chain {
  var rows = List<Row>(), ticked = List<Connection>()
  var plan = shift.plan_holding(question, ticked)
  for connection in connections {
    if not is_threatened(connection, shift, plan) { continue }
    rows.push(Row { connection, minutes_short: plan.minutes_short(connection) })
    if ticks.has(connection) {
      ticked.push(connection)
      plan = shift.plan_holding(question, ticked)
    }
  }

  Chain { rows, ticked, plan }
}

fn is_threatened(connection: Connection, shift: Shift, plan: Plan) -> Bool {
  shift.plan.keeps(connection) and plan.breaks(connection)
}
