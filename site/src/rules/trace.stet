// Follows a held train down the line, to find the places where the two choices part.
import ./dilemma { Dilemma }
import ./network { Station }
import ./running { Plan, Run }
import ./timetable { LegId, Minute, Train, timetable }

// Two trains meet if the timetable sends one into a section this soon after the other has left it.
const meeting_minutes = 5

// A `meeting` stands for the opposing train's departure.
pub type StepKind =
  | departure
  | stop
  | meeting
  | next_trip
  | next_trip_end
  | other_arrival
  | other_departure

pub data Step { kind: StepKind, leg: LegId }

fn Step.is_departure(self) -> Bool {
  @kind is :departure | :meeting | :next_trip | :other_departure
}

pub fn Step.station(self) -> Station {
  if @is_departure() { timetable[@leg].from() } else { timetable[@leg].to() }
}

pub fn Step.published(self) -> Minute {
  if @is_departure() { timetable[@leg].departs } else { timetable[@leg].arrives() }
}

pub fn Step.time(self, plan: Plan) -> Minute {
  if @is_departure() { plan.runs[@leg].departs } else { plan.runs[@leg].arrives }
}

// The opposing leg that's timetabled to wait for this one to clear the single track.
pub fn meeting_after(id: LegId) -> LegId? {
  leg = timetable[id]
  if not leg.section.is_single_track() { return none }
  timetable.find_where(
    other => other.section == leg.section
      and other.train.direction != leg.train.direction
      and not other.train.shares_unit(leg.train)
      and 0 <= other.departs - leg.arrives() <= meeting_minutes
  )
}

spec fn has_same_times(a: Run, b: Run) -> Bool { a.departs == b.departs and a.arrives == b.arrives }

// Whether the train has a row whose times under Hold and Go aren't the same.
spec fn shows_change_to(train: Train, steps: [Step], dilemma: Dilemma) -> Bool {
  any step in steps {
    step.leg < timetable.size
      and timetable[step.leg].train == train
      and step.time(dilemma.hold) != step.time(dilemma.go)
  }
}

// The rest of the train's trip, its next trip, and every other train that the hold makes later.
pub fn follow(dilemma: Dilemma) -> List<Step> {
  // Every train whose times the hold changes has a row that shows a change.
  claim every id, leg in timetable {
    has_same_times(dilemma.hold.runs[id], dilemma.go.runs[id])
      or shows_change_to(leg.train, result, dilemma)
  }

  first = dilemma.connection.onward
  train = timetable[first].train
  var steps: List<Step> = [Step { kind: :departure, leg: first }]
  for leg in train.legs() {
    if leg < first { continue }
    steps.push(Step { kind: :stop, leg })
    if meeting_after(leg) is some(opposing) { steps.push(Step { kind: :meeting, leg: opposing }) }
  }

  var followed: List<Train> = [train]
  if train.next_trip() is some(next) {
    steps.append(next_trip_steps(next, dilemma))
    followed.push(next)
  }

  steps + other_train_steps(dilemma, followed, steps)
}

// A trip that sets out on time under both choices needs no more than its first step.
fn next_trip_steps(train: Train, dilemma: Dilemma) -> List<Step> {
  legs = train.legs()
  var steps: List<Step> = [Step { kind: :next_trip, leg: legs[0] }]
  if legs.all(leg => not arrives_later(leg, dilemma)) { return steps }
  for leg in legs {
    if meeting_after(leg) is some(opposing) { steps.push(Step { kind: :meeting, leg: opposing }) }
  }

  steps + [Step { kind: :next_trip_end, leg: legs[legs.size - 1] }]
}

// Each train that isn't `followed` is shown at the last station that the hold makes it reach later.
// If neither that nor an `earlier` step shows a train's change, it's shown where it first waits.
fn other_train_steps(dilemma: Dilemma, followed: [Train], earlier: [Step]) -> List<Step> {
  claim every id, leg in timetable {
    has_same_times(dilemma.hold.runs[id], dilemma.go.runs[id])
      or shows_change_to(leg.train, earlier, dilemma)
      or shows_change_to(leg.train, result, dilemma)
  }

  shown = earlier
    .filter(step => step.time(dilemma.hold) != step.time(dilemma.go))
    .map(step => timetable[step.leg].train)
  var steps = Map<Train, Step>()
  for id, leg in timetable {
    invariant every train, step in steps {
      step.leg < timetable.size
        and timetable[step.leg].train == train
        and step.time(dilemma.hold) != step.time(dilemma.go)
    }

    invariant every done in 0..id {
      has_same_times(dilemma.hold.runs[done], dilemma.go.runs[done])
        or shown.has(timetable[done].train)
        or steps.has(timetable[done].train)
    }

    if arrives_later(id, dilemma) and not followed.has(leg.train) {
      steps[leg.train] = Step { kind: :other_arrival, leg: id }
    } else if leaves_later(id, dilemma) and not shown.has(leg.train) and not steps.has(leg.train) {
      steps[leg.train] = Step { kind: :other_departure, leg: id }
    }
  }

  steps.values().sorted_by(step => step.leg)
}

fn arrives_later(leg: LegId, dilemma: Dilemma) -> Bool {
  dilemma.hold.runs[leg].arrives != dilemma.go.runs[leg].arrives
}

fn leaves_later(leg: LegId, dilemma: Dilemma) -> Bool {
  dilemma.hold.runs[leg].departs != dilemma.go.runs[leg].departs
}
