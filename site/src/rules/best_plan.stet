// Searches for the best plan of an evening, knowing every delay in advance.
//
// The search goes through the departures in order, with a list of half-made plans. Each branches
// wherever its next train could go or wait. An evening can have a million plans, but delays die
// away, so most half-made ones have the same outlook as a better one, and are dropped.
//
// The proof that this never drops the best uses two words:
// - One plan *leads* another, at some departure, if their trains and passengers stand alike there
//   and it has lost no more minutes so far. Whatever the other goes on to do, it can do as well.
// - The half-made plans *cover* the evening, at some departure, if every possible plan is led by
//   one of them. That holds at the start and each step keeps it, so at the end they include a best.
import ./demand { connections }
import ./evening { Evening }
import ./outlook { Outlook, is_possible }
import ./passengers { Loss, rank_of, total_loss }
import ./running { Connection, Plan, forecast, more_holds_explain }
import ./shift { Choice, Shift, is_explained_once_over }
import ./timetable { LegId, timetable }

part proofs/best_plan

pub type BestPlan {
  pub readonly holds: List<Connection>,
  pub readonly plan: Plan,
  pub readonly loss: Loss,
}

pub fn BestPlan.new(evening: Evening) -> BestPlan {
  // The plan is the one that those holds give, and the loss is that plan's.
  claim every hold in result.holds { connections.has(hold) }
  claim result.plan == plan_for(evening, result.holds)
  claim (result.loss.stranded, result.loss.minutes) == rank_of(evening.parties, result.plan)

  // No way of running the evening does better, whichever connections it holds.
  claim every rival: Plan {
    if is_possible(rival, evening) {
      rank_of(evening.parties, result.plan) <= rank_of(evening.parties, rival)
    }
  }

  var candidates: List<Candidate> = [Candidate(evening, [])]
  proof start_covers(candidates, evening)
  for next in 0..timetable.size {
    invariant are_half_made(candidates, next, evening) and cover(candidates, next, evening)

    if connections.any(connection => connection.onward == next) {
      candidates = branches_of(best_of_each_outlook(candidates, next, evening), next, evening)
    } else {
      proof going_covers(candidates, next, evening)
    }
  }

  best =
    candidates.min_by(candidate => candidate.rank()) else panic("the search always keeps a plan")
  proof end_covers(candidates, best, evening)
  BestPlan { holds: best.holds, plan: best.plan, loss: best.loss }
}

// It's none where the connection is kept without any order of its own.
pub fn BestPlan.choice_for(self, connection: Connection) -> Choice? {
  if @holds.has(connection) { return :hold }
  if @plan.breaks(connection) { :go } else { none }
}

// This is the harm that a search could do: the report calls a plan the best, and a dispatcher's
// orders strand fewer, or strand as few and lose fewer minutes.
pub proof fn no_orders_beat_the_best(shift: Shift) {
  claim if shift.is_over() and shift.loss() returns own and BestPlan(shift.evening) returns best {
    (best.loss.stranded, best.loss.minutes) <= (own.stranded, own.minutes)
  }

  if shift.is_over() { is_explained_once_over(shift) }
}

fn plan_for(evening: Evening, holds: [Connection]) -> Plan {
  forecast(timetable, evening.reports.map(report => report.delay), holds)
}

// A half-made plan, whose holds are for the departures that the search has come to so far.
data Candidate { holds: List<Connection>, plan: Plan, loss: Loss }

fn Candidate.new(evening: Evening, take holds: List<Connection>) -> Candidate {
  proved require every hold in holds { connections.has(hold) }
  claim result.holds == old holds and result.is_for(evening)

  plan = plan_for(evening, holds)
  proof more_holds_explain(
    plan,
    timetable,
    evening.reports.map(report => report.delay),
    holds,
    connections,
  )
  Candidate { holds, loss: total_loss(evening.parties, plan), plan }
}

// Lower is better. A tie goes to the one with fewer holds.
fn Candidate.rank(self) -> ((Int, Int), Int) { (@loss.rank(), @holds.size) }

// Any later holds would add the same loss to two candidates with the same outlook.
fn best_of_each_outlook(candidates: [Candidate], next: LegId, evening: Evening) -> List<Candidate> {
  proved require next < timetable.size
    and are_half_made(candidates, next, evening)
    and cover(candidates, next, evening)
  claim are_half_made(result, next, evening) and cover(result, next, evening)

  var best = Map<Outlook, Candidate>()
  for done, candidate in candidates {
    invariant every outlook, kept in best {
      kept.is_half_made(next, evening) and outlook.is_of(kept.plan, next)
    }

    invariant every seen in candidates[..done] {
      any _, kept in best { leads(kept.plan, seen.plan, next, evening) }
    }

    outlook = Outlook(candidate.plan, next)
    prove leads(candidate.plan, candidate.plan, next, evening)
    if best.get(outlook) is some(kept) {
      proof better_one_leads(outlook, kept, candidate, next, evening)
      if kept.rank() <= candidate.rank() { continue }
      prove every seen in candidates {
        if leads(kept.plan, seen.plan, next, evening) {
          leads(candidate.plan, seen.plan, next, evening)
        }
      }
    }

    best[outlook] = candidate
  }

  proof leaders_cover(best.values(), candidates, next, evening)
  best.values()
}

fn branches_of(candidates: [Candidate], next: LegId, evening: Evening) -> List<Candidate> {
  proved require next < timetable.size
    and are_half_made(candidates, next, evening)
    and cover(candidates, next, evening)
  claim are_half_made(result, next + 1, evening) and cover(result, next + 1, evening)

  var branches = List<Candidate>()
  for done, candidate in candidates {
    invariant every rival: Plan {
      if is_possible(rival, evening)
          and (any seen in candidates[..done] { leads(seen.plan, rival, next, evening) }) {
        any branch in branches { leads(branch.plan, rival, next + 1, evening) }
      }
    }

    branches.append(candidate.branches(next, evening))
  }

  branches
}

// The next train can go, or wait for any late one. It's then held for each that comes in by then.
fn Candidate.branches(self, next: LegId, evening: Evening) -> List<Candidate> {
  proved require next < timetable.size and @is_half_made(next, evening)
  claim are_half_made(result, next + 1, evening)
  claim every rival: Plan {
    if is_possible(rival, evening) and leads(@plan, rival, next, evening) {
      any branch in result { leads(branch.plan, rival, next + 1, evening) }
    }
  }

  missed = connections.filter(connection => connection.onward == next and @plan.breaks(connection))
  var branches: List<Candidate> = [self]
  for done, last in missed {
    invariant are_half_made(branches, next + 1, evening)
      and branches.size == done + 1
      and branches[0] == self
    invariant every i in 0..done { branches[i + 1].waits_for(missed[i], self) }

    holds = missed.filter(other => @plan.minutes_short(other) <= @plan.minutes_short(last))
    branches.push(Candidate(evening, @holds + holds))
  }

  prove every rival: Plan {
    if is_possible(rival, evening) and leads(@plan, rival, next, evening) {
      any branch in branches { leads(branch.plan, rival, next + 1, evening) }
    }
  } by {
    if missed.find_where(last => rival.runs[next].cause == :held(last.feeder)) is some(i) {
      holding_leads(self, branches[i + 1], missed[i], rival, evening)
    } else {
      going_leads(self, rival, next, evening)
    }
  }

  branches
}
