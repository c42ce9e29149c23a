// Works out when every train really runs, from the timetable, the delays and the holds.
import json { Json }
import ./timetable { Leg, LegId, Minute, Train }

// The least time that each of these takes, in minutes.
pub const stop_minutes = 1
pub const turnaround_minutes = 4
pub const change_minutes = 4
pub const clearing_minutes = 1

// Time that a train loses on one leg, for a reason outside the dispatcher's control.
pub data Delay { leg: LegId, minutes: Size }

// A change of trains, from the leg that brings people in to the leg that takes them on.
pub data Connection { feeder: LegId, onward: LegId } where feeder < onward
pub Connection is Json

// What decided a train's departure time. Each case but the first names the leg that it waited for.
pub type Cause = timetable | late_running(LegId) | single_track(LegId) | held(LegId)

// A leg, with the times at which it really runs.
pub data Run { leg: Leg, departs: Minute, arrives: Minute, cause: Cause }

pub fn Run.late_leaving(self) -> Int { @departs - @leg.departs }
pub fn Run.late_arriving(self) -> Int { @arrives - @leg.arrives() }

// The whole evening's running. Other files can only get one from `forecast`.
pub type Plan { pub readonly runs: List<Run> }
  // No train leaves before its published time.
  claim every run in @runs { run.departs >= run.leg.departs }
  // No train arrives early, or runs faster than the track allows.
  claim every run in @runs {
    run.arrives >= run.leg.arrives() and run.arrives >= run.departs + run.leg.section.fastest
  }
  // A train has left a single-track section before the next one enters it, from either end.
  claim every later in 0..@runs.size {
    every earlier in 0..later {
      if share_track(@runs[earlier].leg, @runs[later].leg) {
        @runs[earlier].arrives < @runs[later].departs
      }
    }
  }
  // Coaches have arrived before they leave again, whether on this trip or the next.
  claim every later in 0..@runs.size {
    every earlier in 0..later {
      if share_unit(@runs[earlier].leg, @runs[later].leg) {
        @runs[earlier].arrives < @runs[later].departs
      }
    }
  }
  // They have their 4 minutes to turn round between one trip and the next.
  claim every later in 0..@runs.size {
    every earlier in 0..later {
      if is_other_trip(@runs[earlier].leg.train, @runs[later].leg.train) {
        @runs[earlier].arrives + 4 <= @runs[later].departs
      }
    }
  }

spec fn is_other_trip(a: Train, b: Train) -> Bool {
  a != b and a.line == b.line and a.unit == b.unit
}

fn share_track(a: Leg, b: Leg) -> Bool {
  claim result == (a.section == b.section and a.section.line is :river | :spa | :mountain)

  a.section == b.section and a.section.is_single_track()
}

fn share_unit(a: Leg, b: Leg) -> Bool {
  claim result == (a.train == b.train or is_other_trip(a.train, b.train))

  a.train.shares_unit(b.train)
}

// This is the harm that the single-track rule is there to prevent: there's no minute in which two
// trains are heading for each other on a branch line.
pub proof fn no_head_on_meeting(plan: Plan, a: LegId, b: LegId, time: Int) {
  require a < plan.runs.size and b < plan.runs.size
  require plan.runs[a].leg.section == plan.runs[b].leg.section
  require plan.runs[a].leg.section.line != :main
  require plan.runs[a].leg.train.direction != plan.runs[b].leg.train.direction
  require plan.runs[a].departs <= time <= plan.runs[a].arrives
  claim time < plan.runs[b].departs or time > plan.runs[b].arrives
}

// Whether people who come in on one leg have the 4 minutes that they need to board another.
// The claims use this in place of the three functions below, so that a slip in those is caught.
pub spec fn Plan.leaves_time(self, feeder: Int, onward: Int) -> Bool {
  0 <= feeder < @runs.size
    and 0 <= onward < @runs.size
    and @runs[onward].departs - @runs[feeder].arrives >= 4
}

// When people who come in on this leg can be aboard another train.
pub fn Plan.ready_after(self, feeder: LegId) -> Minute {
  claim every id, run in @runs { (run.departs >= result) == @leaves_time(feeder, id) }

  @runs[feeder].arrives + change_minutes
}

pub fn Plan.keeps(self, connection: Connection) -> Bool {
  claim result == @leaves_time(connection.feeder, connection.onward)

  @runs[connection.onward].departs >= @ready_after(connection.feeder)
}

// Whether the onward train will have left before the passengers can reach it.
pub fn Plan.breaks(self, connection: Connection) -> Bool {
  claim result
    == (connection.onward < @runs.size and not @leaves_time(connection.feeder, connection.onward))

  connection.onward < @runs.size and not @keeps(connection)
}

// How much longer the onward train would have to wait for the passengers.
pub fn Plan.minutes_short(self, connection: Connection) -> Int {
  claim @runs[connection.onward].departs + result == @runs[connection.feeder].arrives + 4

  @ready_after(connection.feeder) - @runs[connection.onward].departs
}

// Trains use each section in their published order, so a meeting stays at its published station.
// A leg then only ever waits for legs that are listed before it, and one pass settles them all.
pub fn forecast(legs: [Leg], delays: [Delay], holds: [Connection]) -> Plan {
  claim result.runs.size == legs.size
  claim every id in 0..legs.size { result.runs[id].leg == legs[id] }

  // Every delay makes its train at least that much later than published.
  claim every delay in delays {
    if delay.leg < legs.size { result.runs[delay.leg].is_late_by(delay.minutes) }
  }

  // A train loses no other time on the way, and wins back all that it can.
  claim every id in 0..legs.size { result.runs[id].arrives_after(minutes_lost_on(id, delays)) }

  // A train that's held does wait until the passengers have changed.
  claim every hold in holds {
    if hold.onward < legs.size { result.leaves_time(hold.feeder, hold.onward) }
  }

  // No train waits without a reason, or a minute longer than that reason needs.
  claim every id in 0..legs.size {
    is_justified(result.runs[..id], legs[id], holds, result.runs[id].departs, result.runs[id].cause)
  }

  var runs = List<Run>()
  for id, leg in legs {
    // A run never changes once it's settled, so every hold so far is still obeyed.
    invariant every hold in holds {
      if hold.onward < id {
        runs[hold.onward].departs >= runs[hold.feeder].arrives + change_minutes
      }
    }

    Departure { time, cause } = earliest_departure(runs, leg, holds)
    lost = delays.sum(delay => if delay.leg == id { delay.minutes } else { 0 })

    // The proof is much quicker with this step.
    prove lost == minutes_lost_on(id, delays)
    arrives = max(leg.arrives(), time + leg.section.fastest) + lost
    runs.push(Run { leg, departs: time, arrives, cause })
  }

  Plan { runs }
}

pub spec fn Run.is_late_by(self, least: Int) -> Bool {
  @arrives >= @leg.departs + @leg.section.minutes + least
}

// A train that leaves at the same time in both plans also arrives at the same time.
pub spec fn Plan.differs_only_by_waits(self, other: Plan) -> Bool {
  @runs.size == other.runs.size
    and (every id, run in @runs {
      run.departs != other.runs[id].departs or run.arrives == other.runs[id].arrives
    })
}

// Whether the plan runs these legs with these delays, and waits for no other connections than
// these.
pub spec fn Plan.is_explained_by(self, legs: [Leg], delays: [Delay], holds: [Connection]) -> Bool {
  @runs.size == legs.size
    and (every id, run in @runs {
      run.leg == legs[id]
        and run.arrives_after(minutes_lost_on(id, delays))
        and is_justified(@runs[..id], legs[id], holds, run.departs, run.cause)
    })
}

pub proof fn more_holds_explain(
  plan: Plan,
  legs: [Leg],
  delays: [Delay],
  holds: [Connection],
  more: [Connection],
) {
  require plan.is_explained_by(legs, delays, holds) and every hold in holds { more.has(hold) }
  claim plan.is_explained_by(legs, delays, more)
}

spec fn minutes_lost_on(leg: Int, delays: [Delay]) -> Int {
  delays.filter(delay => delay.leg == leg).sum(delay => delay.minutes)
}

// But for the lost minutes, it would be on time, or else have run as fast as the track allows.
spec fn Run.arrives_after(self, lost: Int) -> Bool {
  @arrives - lost == max(@leg.departs + @leg.section.minutes, @departs + @leg.section.fastest)
}

spec fn is_justified(
  earlier: [Run],
  leg: Leg,
  holds: [Connection],
  time: Int,
  cause: Cause,
) -> Bool {
  match cause {
    :timetable => time == leg.departs
    :late_running(id) => id < earlier.size
      and share_unit(earlier[id].leg, leg)
      and time == earlier[id].arrives + pause_between(earlier[id].leg, leg)
    :single_track(id) => id < earlier.size
      and share_track(earlier[id].leg, leg)
      and time == earlier[id].arrives + clearing_minutes
    :held(id) => id < earlier.size
      and time == earlier[id].arrives + change_minutes
      and (any hold in holds { hold.feeder == id and hold.onward == earlier.size })
  }
}

data Departure { time: Minute, cause: Cause }

fn Departure.wait_until(edit self, time: Minute, cause: Cause) {
  if time > @time { self = Departure { time, cause } }
}

// `earlier` has the runs of all the legs that are listed before this one.
fn earliest_departure(earlier: [Run], leg: Leg, holds: [Connection]) -> Departure {
  claim result.time >= leg.departs
  claim is_justified(earlier, leg, holds, result.time, result.cause)
  claim if earlier.find_last_where(run => share_unit(run.leg, leg)) is some(id) {
    result.time >= earlier[id].arrives + pause_between(earlier[id].leg, leg)
  }

  claim if earlier.find_last_where(run => share_track(run.leg, leg)) is some(id) {
    result.time > earlier[id].arrives
  }

  claim every hold in holds {
    if hold.onward == earlier.size { result.time >= earlier[hold.feeder].arrives + change_minutes }
  }

  var departure = Departure { time: leg.departs, cause: :timetable }
  if earlier.find_last_where(run => share_unit(run.leg, leg)) is some(id) {
    ready = earlier[id].arrives + pause_between(earlier[id].leg, leg)
    departure.wait_until(ready, :late_running(id))
  }

  if earlier.find_last_where(run => share_track(run.leg, leg)) is some(id) {
    departure.wait_until(earlier[id].arrives + clearing_minutes, :single_track(id))
  }

  for hold in holds {
    if hold.onward == earlier.size {
      departure.wait_until(earlier[hold.feeder].arrives + change_minutes, :held(hold.feeder))
    }
  }

  departure
}

fn pause_between(before: Leg, after: Leg) -> Int {
  claim result == (if before.train == after.train { 1 } else { 4 })

  if before.train == after.train { stop_minutes } else { turnaround_minutes }
}

// The hold that made this leg late, found by following each wait back to the one before it.
pub fn Plan.hold_behind(self, leg: LegId) -> Connection? {
  claim if result is some(hold) {
    hold.onward < @runs.size and @runs[hold.onward].cause == :held(hold.feeder)
  }

  match @runs[leg].cause {
    :timetable => none
    :held(feeder) => Connection { feeder, onward: leg }
    :late_running(earlier) | :single_track(earlier) => @hold_behind(earlier)
  }
}
