// All that the rest of an evening depends on, once the legs before some `next` one are settled.
import ./demand { connections, is_advertised }
import ./evening { Evening }
import ./passengers {
  Party, all_minutes, all_stranded, boards, can_board, has_way_on, minutes_lost_by, next_departure,
  stranded_in,
}
import ./running { Connection, Plan, change_minutes }
import ./timetable { LegId, Minute, timetable, timetable_is_in_order }

part proofs/outlook

// Whether some holds for advertised connections would make the evening run like this.
pub spec fn is_possible(plan: Plan, evening: Evening) -> Bool {
  plan.is_explained_by(timetable, evening.reports.map(report => report.delay), connections)
    and (every party in evening.parties { party.fate(plan) returns _ })
}

// Where the people who make one change have got to. A ride is `over` once its train's whole trip
// is settled.
type Progress = to_board | riding(boarded: LegId) | over

// A settled leg that comes in late enough for a later one to wait for its train or its people.
// If it left before the next leg is due, it doesn't matter when, so `departs` is the minute before.
data UnderWay { leg: LegId, departs: Minute, arrives: Minute }

pub type Outlook { under_way: List<UnderWay>, changes: List<Progress> }

// For each leg, the last one of its train.
const trip_ends: List<LegId> =
  timetable.map(leg => leg.train.legs().max() else panic("a train has legs"))

pub fn Outlook.new(plan: Plan, next: LegId) -> Outlook {
  claim result.is_of(plan, next)

  now = timetable[next].departs
  var under_way = List<UnderWay>()
  for leg, run in plan.runs[..next] {
    if run.arrives + change_minutes > now {
      under_way.push(UnderWay { leg, departs: max(now - 1, run.departs), arrives: run.arrives })
    }
  }

  Outlook { under_way, changes: connections.map(change => progress_of(change, plan, next)) }
}

fn progress_of(change: Connection, plan: Plan, next: LegId) -> Progress {
  claim result.is_of(change, plan, next)

  boarded = if plan.keeps(change) {
    change.onward
  } else {
    next_departure(plan, change) else return :to_board
  }

  if plan.runs[boarded].departs >= timetable[next].departs { return :to_board }
  if trip_ends[boarded] >= next { :riding(boarded) } else { :over }
}
