// The further holds that can be given together with the hold in question.
import ./demand { connections }
import ./passengers { total_loss }
import ./running { Connection, Plan }
import ./shift { Shift }

// A connection that's threatened by the hold in question, together with the ticked rows above it.
pub data Row { connection: Connection, minutes_short: Int }

pub type Chain {
  pub readonly rows: List<Row>,
  // The rows that are ticked, from the top down.
  pub readonly ticked: List<Connection>,
  // How the evening runs with the hold in question and all of those.
  pub readonly plan: Plan,
}

// The ticks can be in any order, and one that has no row is dropped.
pub fn Chain.new(shift: Shift, question: Connection, ticks: [Connection]) -> Chain {
  var rows = List<Row>(), ticked = List<Connection>()
  var plan = shift.plan_holding(question, ticked)
  for connection in connections {
    if not is_threatened(connection, shift, plan) { continue }
    rows.push(Row { connection, minutes_short: plan.minutes_short(connection) })
    if ticks.has(connection) {
      ticked.push(connection)
      plan = shift.plan_holding(question, ticked)
    }
  }

  Chain { rows, ticked, plan }
}

fn is_threatened(connection: Connection, shift: Shift, plan: Plan) -> Bool {
  shift.plan.keeps(connection) and plan.breaks(connection)
}

// One way of ticking the list.
data Way { ticked: List<Connection>, plan: Plan }

// The best way of ticking. The whole evening's loss decides, since a tick can change who's counted
// on the cards.
pub fn best_ticks(shift: Shift, question: Connection) -> List<Connection> {
  ways = every_way(shift, question)
  best = ways.min_by(way => way.rank(shift)) else panic("ticking nothing is a way")
  best.ticked
}

fn Way.rank(self, shift: Shift) -> (Int, Int, Int) {
  loss = total_loss(shift.evening.parties, @plan)
  (loss.stranded, loss.minutes, @ticked.size)
}

// Of any two ways, the one that ticks the first row where they differ comes first. Delays die away
// down the line, so there are few enough to try them all.
fn every_way(shift: Shift, question: Connection) -> List<Way> {
  var ways: List<Way> = [Way { ticked: [], plan: shift.plan_holding(question, []) }]
  for connection in connections {
    var longer = List<Way>()
    for way in take ways {
      if is_threatened(connection, shift, way.plan) {
        ticked = way.ticked + [connection]
        longer.push(Way { plan: shift.plan_holding(question, ticked), ticked })
      }

      longer.push(way)
    }

    ways = longer
  }

  ways
}
