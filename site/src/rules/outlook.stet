// All that the rest of an evening depends on, once the legs before some `next` one are settled.
import ./demand { connections }
import ./passengers { next_departure }
import ./running { Connection, Plan, change_minutes }
import ./timetable { LegId, Minute, timetable }

// Where the people who make one change have got to. A ride is `over` once its train's whole trip
// is settled.
type Progress = to_board | riding(boarded: LegId) | over

// A settled leg that comes in late enough for a later one to wait for its train or its people.
// Once it has left, it no longer matters when, so `departs` is never before the next leg is due.
data UnderWay { leg: LegId, departs: Minute, arrives: Minute }

pub type Outlook { under_way: List<UnderWay>, changes: List<Progress> }

// For each leg, the last one of its train.
const trip_ends: List<LegId> =
  timetable.map(leg => leg.train.legs().max() else panic("a train has legs"))

pub fn Outlook.new(plan: Plan, next: LegId) -> Outlook {
  now = timetable[next].departs
  var under_way = List<UnderWay>()
  for leg, run in plan.runs[..next] {
    if run.arrives + change_minutes > now {
      under_way.push(UnderWay { leg, departs: max(now, run.departs), arrives: run.arrives })
    }
  }

  Outlook { under_way, changes: connections.map(change => progress_of(change, plan, next)) }
}

fn progress_of(change: Connection, plan: Plan, next: LegId) -> Progress {
  boarded = if plan.keeps(change) {
    change.onward
  } else {
    next_departure(plan, change) else return :to_board
  }

  if plan.runs[boarded].departs >= timetable[next].departs { return :to_board }
  if trip_ends[boarded] >= next { :riding(boarded) } else { :over }
}
