// Looks back at a finished shift, and at what other orders would have cost.
import ./demand { connections }
import ./evening { Evening }
import ./passengers { Loss, total_loss }
import ./running { Connection, Plan, forecast }
import ./shift { Choice, Order, Shift }
import ./timetable { timetable }

// How many half-made plans the search keeps at a time.
const search_width = 32

pub fn plan_for(evening: Evening, holds: [Connection]) -> Plan {
  forecast(timetable, evening.reports.map(report => report.delay), holds)
}

pub fn loss_with(evening: Evening, holds: [Connection]) -> Loss {
  total_loss(evening.parties, plan_for(evening, holds))
}

// This is the harm that a search could do: the report calls a plan the best, and a dispatcher's
// orders strand fewer, or strand as few and lose fewer minutes.
pub proof fn no_orders_beat_the_best(shift: Shift) {
  claim if shift.is_over()
      and shift.loss() returns own
      and best_holds(shift.evening) returns holds
      and loss_with(shift.evening, holds) returns best {
    (best.stranded, best.minutes) <= (own.stranded, own.minutes)
  }
}

// The shift of a dispatcher who gives the same answer every time.
pub fn always(choice: Choice, take evening: Evening) -> Shift {
  var shift = Shift(evening)
  while not shift.is_over() { _ = shift.give(Order { connection: shift.queue[0], choice }) }

  shift
}

data Candidate { holds: List<Connection>, plan: Plan }

// Searches for good holds, knowing every delay in advance. It goes through the connections in order
// and keeps only the most promising plans, so it can miss the very best.
pub fn best_holds(evening: Evening) -> List<Connection> {
  var candidates: List<Candidate> = [Candidate { holds: [], plan: plan_for(evening, []) }]
  for connection in connections {
    holding = candidates.filter(candidate => candidate.plan.breaks(connection)).map(candidate => {
      holds = candidate.holds + [connection]
      Candidate { plan: plan_for(evening, holds), holds }
    })

    if holding.is_empty() { continue }
    candidates = most_promising(candidates + holding, evening, connection)
  }

  best = candidates.min_by(candidate => total_loss(evening.parties, candidate.plan).rank())
    else panic("the search always keeps a plan")
  best.holds
}

// People whose connection is still to be decided are left out, since a later hold may save them.
fn most_promising(
  candidates: [Candidate],
  evening: Evening,
  latest: Connection,
) -> List<Candidate> {
  settled = evening.parties.filter(party => if party.change is some(change) {
    (change.onward, change.feeder) <= (latest.onward, latest.feeder)
  } else {
    true
  })

  var ranked = candidates.map(candidate => (total_loss(settled, candidate.plan).rank(), candidate))
  ranked.sort_by(pair => pair.0)
  ranked.truncate(search_width)
  ranked.map(pair => pair.1)
}
