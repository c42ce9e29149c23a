// Looks back at a finished shift, and at what other orders would have cost.
import ./demand { connections }
import ./evening { Evening }
import ./outlook { Outlook }
import ./passengers { Loss, total_loss }
import ./running { Connection, Plan, forecast }
import ./shift { Choice, Order, Shift }
import ./timetable { LegId, timetable }

pub fn plan_for(evening: Evening, holds: [Connection]) -> Plan {
  forecast(timetable, evening.reports.map(report => report.delay), holds)
}

pub fn loss_with(evening: Evening, holds: [Connection]) -> Loss {
  total_loss(evening.parties, plan_for(evening, holds))
}

// This is the harm that a search could do: the report calls a plan the best, and a dispatcher's
// orders strand fewer, or strand as few and lose fewer minutes.
pub proof fn no_orders_beat_the_best(shift: Shift) {
  claim if shift.is_over()
      and shift.loss() returns own
      and best_holds(shift.evening) returns holds
      and loss_with(shift.evening, holds) returns best {
    (best.stranded, best.minutes) <= (own.stranded, own.minutes)
  }
}

// The shift of a dispatcher who gives the same answer every time.
pub fn always(choice: Choice, take evening: Evening) -> Shift {
  var shift = Shift(evening)
  while not shift.is_over() { _ = shift.give(Order { connection: shift.queue[0], choice }) }

  shift
}

// A half-made plan, whose holds are for the departures that the search has come to so far.
data Candidate { holds: List<Connection>, plan: Plan, loss: Loss }

fn Candidate.new(evening: Evening, take holds: List<Connection>) -> Candidate {
  plan = plan_for(evening, holds)
  Candidate { holds, loss: total_loss(evening.parties, plan), plan }
}

// Lower is better. The number of holds settles a tie, so that no train waits for nothing.
fn Candidate.rank(self) -> (Int, Int, Int) { (@loss.stranded, @loss.minutes, @holds.size) }

// The very best holds, knowing every delay in advance. An evening can have a million plans, but
// delays die away, so most half-made ones have the same outlook as a better one and are dropped.
pub fn best_holds(evening: Evening) -> List<Connection> {
  var candidates: List<Candidate> = [Candidate(evening, [])]
  for next in 0..timetable.size {
    if not connections.any(connection => connection.onward == next) { continue }
    candidates = best_of_each_outlook(candidates, next)
      .flat_map(candidate => candidate.branches(next, evening))
  }

  best =
    candidates.min_by(candidate => candidate.rank()) else panic("the search always keeps a plan")
  best.holds
}

// Any later holds would add the same loss to two candidates with the same outlook.
fn best_of_each_outlook(candidates: [Candidate], next: LegId) -> List<Candidate> {
  var best = Map<Outlook, Candidate>()
  for candidate in candidates {
    outlook = Outlook(candidate.plan, next)
    if best.get(outlook) is some(kept) and kept.rank() <= candidate.rank() { continue }
    best[outlook] = candidate
  }

  best.values()
}

// The next train can go, or wait for any late one. It's then held for each that comes in by then.
fn Candidate.branches(self, next: LegId, evening: Evening) -> List<Candidate> {
  missed = connections.filter(connection => connection.onward == next and @plan.breaks(connection))
  var branches: List<Candidate> = [self]
  for last in missed {
    holds = missed.filter(other => @plan.minutes_short(other) <= @plan.minutes_short(last))
    branches.push(Candidate(evening, @holds + holds))
  }

  branches
}
