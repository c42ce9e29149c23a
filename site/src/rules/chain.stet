// The further holds that can be given together with the hold in question.
import ./demand { connection_is_listed_once, connections }
import ./passengers { rank_of, total_loss }
import ./running { Connection, Plan }
import ./shift { Shift, is_missed }

part proofs/chain

// A connection that's threatened by the hold in question, together with the ticked rows above it.
pub data Row { connection: Connection, minutes_short: Int }

pub type Chain {
  pub readonly rows: List<Row>,
  // The rows that are ticked, from the top down.
  pub readonly ticked: List<Connection>,
  // How the evening runs with the hold in question and all of those.
  pub readonly plan: Plan,
}

// A connection is listed when it's safe now, and would be missed under the hold in question
// together with the ticked rows `above` it.
spec fn is_listed(
  connection: Connection,
  shift: Shift,
  question: Connection,
  above: [Connection],
) -> Bool {
  shift.plan.leaves_time(connection.feeder, connection.onward)
    and is_missed(connection, shift.plan_holding(question, above))
}

// Of the first `count` connections in the queue's order, those that are listed and have a tick.
spec fn ticked_among(
  count: Int,
  shift: Shift,
  question: Connection,
  ticks: [Connection],
) -> [Connection] {
  claim result.size <= max(0, count) and result.size <= connections.size
  claim every hold in result { connections[..count].has(hold) }

  if count <= 0 or count > connections.size { return [] }
  above = ticked_among(count - 1, shift, question, ticks)
  last = connections[count - 1]
  if is_listed(last, shift, question, above) and ticks.has(last) { above + [last] } else { above }
}

// The rows that those connections get, ticked or not.
spec fn rows_among(count: Int, shift: Shift, question: Connection, ticks: [Connection]) -> [Row] {
  if count <= 0 or count > connections.size { return [] }
  rows = rows_among(count - 1, shift, question, ticks)
  above = ticked_among(count - 1, shift, question, ticks)
  last = connections[count - 1]
  if not is_listed(last, shift, question, above) { return rows }
  rows + [
    Row {
      connection: last,
      minutes_short: shift.plan_holding(question, above).minutes_short(last),
    },
  ]
}

// The ticks can be in any order, and one that has no row is dropped.
pub fn Chain.new(shift: Shift, question: Connection, ticks: [Connection]) -> Chain {
  claim result.rows == rows_among(connections.size, shift, question, ticks)
  claim result.ticked == ticked_among(connections.size, shift, question, ticks)
  claim shift.plan_holding(question, result.ticked) returns _
  claim result.plan == shift.plan_holding(question, result.ticked)

  // Nothing is held without a tick, and nothing is offered that's in the queue or was let go.
  claim every hold in result.ticked { ticks.has(hold) and connections.has(hold) }
  claim every row in result.rows {
    not is_missed(row.connection, shift.plan) and not shift.queue.has(row.connection)
  }

  // The ticks that are kept give the same chain again, which Hold and Undo rely on.
  claim result.ticked == ticked_among(connections.size, shift, question, result.ticked)

  // No connection is held twice.
  claim every i, hold in result.ticked {
    hold != question and not shift.holds().has(hold) and not result.ticked[..i].has(hold)
  }

  var rows = List<Row>(), ticked = List<Connection>()
  var plan = shift.plan_holding(question, ticked)
  for done, connection in connections {
    invariant rows == rows_among(done, shift, question, ticks)
    invariant ticked == ticked_among(done, shift, question, ticks)
    invariant ticked == ticked_among(done, shift, question, ticked)
    invariant plan == shift.plan_holding(question, ticked)
    invariant every hold in shift.holds() + [question] + ticked { not is_missed(hold, plan) }
    invariant every i, hold in ticked {
      hold != question and not shift.holds().has(hold) and not ticked[..i].has(hold)
    }

    proof connection_is_listed_once(done)
    if not is_threatened(connection, shift, plan) { continue }
    rows.push(Row { connection, minutes_short: plan.minutes_short(connection) })
    if ticks.has(connection) {
      spec above = ticked
      ticked.push(connection)
      proof later_ticks_change_nothing(done, shift, question, above, ticked)
      plan = shift.plan_holding(question, ticked)
    }
  }

  Chain { rows, ticked, plan }
}

fn is_threatened(connection: Connection, shift: Shift, plan: Plan) -> Bool {
  shift.plan.keeps(connection) and plan.breaks(connection)
}

// One way of ticking the list.
data Way { ticked: List<Connection>, plan: Plan }

// Lower is better: the evening's two totals, and then the number of ticks.
spec fn rank_of_ticks(ticked: [Connection], shift: Shift, question: Connection) -> (Int, Int, Int) {
  (stranded, minutes) = rank_of(shift.evening.parties, shift.plan_holding(question, ticked))
  (stranded, minutes, ticked.size)
}

// The best way of ticking. The whole evening's loss decides, since a tick can change who's counted
// on the cards.
pub fn best_ticks(shift: Shift, question: Connection) -> List<Connection> {
  // No way of ticking does better.
  claim every ticks: List<Connection> {
    rank_of_ticks(result, shift, question)
      <= rank_of_ticks(ticked_among(connections.size, shift, question, ticks), shift, question)
  }

  // Each of these ticks has a row once they're all set, so none is dropped.
  claim ticked_among(connections.size, shift, question, result) == result

  ways = every_way(shift, question)
  best = ways.min_by(way => way.rank(shift)) else panic("ticking nothing is a way")
  best.ticked
}

fn Way.rank(self, shift: Shift) -> (Int, Int, Int) {
  loss = total_loss(shift.evening.parties, @plan)
  (loss.stranded, loss.minutes, @ticked.size)
}

spec fn Way.is_way_through(self, count: Int, shift: Shift, question: Connection) -> Bool {
  @ticked == ticked_among(count, shift, question, @ticked)
    and shift.plan_holding(question, @ticked) returns _
    and @plan == shift.plan_holding(question, @ticked)
}

// Of any two ways, the one that ticks the first row where they differ comes first. Delays die away
// down the line, so there are few enough to try them all.
fn every_way(shift: Shift, question: Connection) -> List<Way> {
  claim every way in result { way.is_way_through(connections.size, shift, question) }
  claim every ticks: List<Connection> {
    any way in result {
      way.ticked == ticked_among(connections.size, shift, question, ticks)
    }
  }

  var ways: List<Way> = [Way { ticked: [], plan: shift.plan_holding(question, []) }]
  for position in 0..connections.size {
    invariant every ticks: List<Connection> {
      any way in ways { way.ticked == ticked_among(position, shift, question, ticks) }
    }

    ways = branch_at(position, ways, shift, question)
  }

  ways
}

// Each way that lists the connection at this position becomes two, with and without its tick.
fn branch_at(position: Size, ways: [Way], shift: Shift, question: Connection) -> List<Way> {
  proved require position < connections.size
  proved require every way in ways { way.is_way_through(position, shift, question) }
  claim every way in result { way.is_way_through(position + 1, shift, question) }
  claim every way in ways {
    any next in result { next.ticked == way.ticked }
  }

  claim every way in ways {
    if is_listed(connections[position], shift, question, way.ticked) {
      any next in result { next.ticked == way.ticked + [connections[position]] }
    }
  }

  connection = connections[position]
  proof connection_is_listed_once(position)
  var branches = List<Way>()
  for way in ways {
    invariant every branch in branches { branch.is_way_through(position + 1, shift, question) }

    if is_threatened(connection, shift, way.plan) {
      ticked = way.ticked + [connection]
      proof later_ticks_change_nothing(position, shift, question, way.ticked, ticked)
      prove ticked == ticked_among(position + 1, shift, question, ticked)
      branches.push(Way { plan: shift.plan_holding(question, ticked), ticked })
    }

    prove way.is_way_through(position + 1, shift, question)
    branches.push(way)
  }

  branches
}
