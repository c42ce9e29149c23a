// Follows a held train down the line, to find the places where the two choices part.
import ./dilemma { Dilemma }
import ./network { Station }
import ./running { Plan, Run }
import ./timetable { LegId, Minute, Train, timetable }

// Two trains meet if the timetable sends one into a section this soon after the other has left it.
const meeting_minutes = 5

// A `meeting` stands for the opposing train's departure, and `other_train` for an arrival.
pub type StepKind = departure | stop | meeting | next_trip | next_trip_end | other_train

pub data Step { kind: StepKind, leg: LegId }

fn Step.is_departure(self) -> Bool { @kind is :departure | :meeting | :next_trip }

pub fn Step.station(self) -> Station {
  if @is_departure() { timetable[@leg].from() } else { timetable[@leg].to() }
}

pub fn Step.published(self) -> Minute {
  if @is_departure() { timetable[@leg].departs } else { timetable[@leg].arrives() }
}

pub fn Step.time(self, plan: Plan) -> Minute {
  if @is_departure() { plan.runs[@leg].departs } else { plan.runs[@leg].arrives }
}

// The opposing leg that's timetabled to wait for this one to clear the single track.
pub fn meeting_after(id: LegId) -> LegId? {
  leg = timetable[id]
  if not leg.section.is_single_track() { return none }
  timetable.find_where(
    other => other.section == leg.section
      and other.train.direction != leg.train.direction
      and not other.train.shares_unit(leg.train)
      and 0 <= other.departs - leg.arrives() <= meeting_minutes
  )
}

spec fn has_same_times(a: Run, b: Run) -> Bool { a.departs == b.departs and a.arrives == b.arrives }

spec fn has_step_for(train: Train, steps: [Step]) -> Bool {
  any step in steps {
    step.leg < timetable.size and timetable[step.leg].train == train
  }
}

// The rest of the train's trip, its next trip, and every other train that the hold makes later.
pub fn follow(dilemma: Dilemma) -> List<Step> {
  // Every train whose times the hold changes is in the trace.
  claim every id, leg in timetable {
    has_same_times(dilemma.hold.runs[id], dilemma.go.runs[id]) or has_step_for(leg.train, result)
  }

  first = dilemma.connection.onward
  train = timetable[first].train
  var steps: List<Step> = [Step { kind: :departure, leg: first }]
  for leg in train.legs() {
    if leg < first { continue }
    steps.push(Step { kind: :stop, leg })
    if meeting_after(leg) is some(opposing) { steps.push(Step { kind: :meeting, leg: opposing }) }
  }

  var followed: List<Train> = [train]
  if train.next_trip() is some(next) {
    steps.append(next_trip_steps(next, dilemma))
    followed.push(next)
  }

  steps + other_train_steps(dilemma, followed)
}

// A trip that sets out on time under both choices needs no more than its first step.
fn next_trip_steps(train: Train, dilemma: Dilemma) -> List<Step> {
  legs = train.legs()
  var steps: List<Step> = [Step { kind: :next_trip, leg: legs[0] }]
  if legs.all(leg => not is_affected(leg, dilemma)) { return steps }
  for leg in legs {
    if meeting_after(leg) is some(opposing) { steps.push(Step { kind: :meeting, leg: opposing }) }
  }

  steps + [Step { kind: :next_trip_end, leg: legs[legs.size - 1] }]
}

// Each other train is shown at the last station where the hold still makes it later.
fn other_train_steps(dilemma: Dilemma, followed: [Train]) -> List<Step> {
  var last_affected = Map<Train, LegId>()
  for id, leg in timetable {
    if is_affected(id, dilemma) and not followed.has(leg.train) { last_affected[leg.train] = id }
  }

  last_affected.values().sorted().map(leg => Step { kind: :other_train, leg })
}

fn is_affected(leg: LegId, dilemma: Dilemma) -> Bool {
  dilemma.hold.runs[leg].arrives != dilemma.go.runs[leg].arrives
}
