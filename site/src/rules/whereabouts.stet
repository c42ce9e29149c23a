// Where each train is at a given moment.
import ./running { Plan }
import ./timetable { Leg }

// Coaches that haven't run yet today come to the platform this long before they're due out.
const boarding_minutes = 10

// `progress` goes from 0 to 1 along the leg. It's none while the train stands at the leg's start.
pub data Sighting { leg: Leg, progress: F64?, minutes_late: Int }

// `time` is in minutes since midnight, with a fraction so that trains can move smoothly.
pub fn sightings(plan: Plan, time: F64) -> List<Sighting> {
  var found = List<Sighting>()
  for id, run in plan.runs {
    (departs, arrives) = (F64(run.departs), F64(run.arrives))
    if time >= arrives { continue }
    if time >= departs {
      progress = (time - departs) / (arrives - departs)
      found.push(Sighting { leg: run.leg, progress, minutes_late: run.late_arriving() })
      continue
    }

    before = plan.runs[..id].last_where(other => other.leg.train.shares_unit(run.leg.train))
    if time >= F64(before?.arrives else (run.leg.departs - boarding_minutes)) {
      found.push(Sighting { leg: run.leg, progress: none, minutes_late: run.late_leaving() })
    }
  }

  found
}
