// Follows a held train down the line, to find the places where the two choices part.
import ./dilemma { Dilemma }
import ./network { Station }
import ./running { Plan, Run }
import ./timetable { LegId, Minute, Train, timetable }

// Two trains meet if the timetable sends one into a section this soon after the other has left it.
const meeting_minutes = 5

// A `meeting` stands for the opposing train's departure.
pub type StepKind =
  | departure
  | stop
  | meeting
  | next_trip
  | next_trip_end
  | other_arrival
  | other_departure

pub data Step { kind: StepKind, leg: LegId }

fn Step.is_departure(self) -> Bool {
  @kind is :departure | :meeting | :next_trip | :other_departure
}

fn Step.train(self) -> Train { timetable[@leg].train }

pub fn Step.station(self) -> Station {
  if @is_departure() { timetable[@leg].from() } else { timetable[@leg].to() }
}

pub fn Step.published(self) -> Minute {
  if @is_departure() { timetable[@leg].departs } else { timetable[@leg].arrives() }
}

pub fn Step.time(self, plan: Plan) -> Minute {
  if @is_departure() { plan.runs[@leg].departs } else { plan.runs[@leg].arrives }
}

fn Step.differs(self, dilemma: Dilemma) -> Bool { @time(dilemma.hold) != @time(dilemma.go) }

// The opposing leg that's timetabled to wait for this one to clear the single track.
pub fn meeting_after(id: LegId) -> LegId? {
  leg = timetable[id]
  if not leg.section.is_single_track() { return none }
  timetable.find_where(
    other => other.section == leg.section
      and other.train.direction != leg.train.direction
      and not other.train.shares_unit(leg.train)
      and 0 <= other.departs - leg.arrives() <= meeting_minutes
  )
}

spec fn has_same_times(a: Run, b: Run) -> Bool { a.departs == b.departs and a.arrives == b.arrives }

// Whether the train has a row whose times under Hold and Go aren't the same.
spec fn shows_change_to(train: Train, steps: [Step], dilemma: Dilemma) -> Bool {
  any step in steps {
    step.leg < timetable.size
      and timetable[step.leg].train == train
      and step.time(dilemma.hold) != step.time(dilemma.go)
  }
}

spec fn shows_setting_out(train: Train, steps: [Step]) -> Bool {
  any step in steps {
    step.kind == :next_trip and step.leg < timetable.size and timetable[step.leg].train == train
  }
}

spec fn are_changed_legs_of(train: Train, legs: [LegId], dilemma: Dilemma) -> Bool {
  legs.size > 0
    and (every leg in legs {
      leg < timetable.size
        and timetable[leg].train == train
        and not has_same_times(dilemma.hold.runs[leg], dilemma.go.runs[leg])
    })
}

// The rest of the train's trip, its next trip, and every other train whose times the hold changes.
pub fn follow(dilemma: Dilemma) -> List<Step> {
  // Every train whose times the hold changes has a row that shows a change.
  claim every id, leg in timetable {
    has_same_times(dilemma.hold.runs[id], dilemma.go.runs[id])
      or shows_change_to(leg.train, result, dilemma)
  }

  // The next trip has a row, even if it's the same under both choices.
  claim if timetable[dilemma.connection.onward].train.next_trip() is some(next) {
    shows_setting_out(next, result)
  }

  first = dilemma.connection.onward
  train = timetable[first].train
  var steps: List<Step> = [Step { kind: :departure, leg: first }]
  for leg in train.legs() {
    if leg < first { continue }
    steps.push(Step { kind: :stop, leg })
    if meeting_after(leg) is some(opposing) { steps.push(Step { kind: :meeting, leg: opposing }) }
  }

  if train.next_trip() is some(next) { steps.append(next_trip_steps(next, dilemma)) }
  steps + other_train_steps(steps, dilemma)
}

// A trip whose arrivals are all the same under both choices needs no more than its first step.
fn next_trip_steps(train: Train, dilemma: Dilemma) -> List<Step> {
  claim shows_setting_out(train, result)

  legs = train.legs()
  var steps: List<Step> = [Step { kind: :next_trip, leg: legs[0] }]
  if legs.all(leg => not arrival_differs(leg, dilemma)) { return steps }
  for leg in legs {
    if meeting_after(leg) is some(opposing) { steps.push(Step { kind: :meeting, leg: opposing }) }
  }

  steps + [Step { kind: :next_trip_end, leg: legs[legs.size - 1] }]
}

// The rows that go under those of the held train and its next trip, which are the `own` steps.
fn other_train_steps(own: [Step], dilemma: Dilemma) -> List<Step> {
  claim every id, leg in timetable {
    has_same_times(dilemma.hold.runs[id], dilemma.go.runs[id])
      or shows_change_to(leg.train, own, dilemma)
      or shows_change_to(leg.train, result, dilemma)
  }

  var changed = Map<Train, List<LegId>>()
  for id, leg in timetable {
    invariant every train, legs in changed { are_changed_legs_of(train, legs, dilemma) }
    invariant every done in 0..id {
      has_same_times(dilemma.hold.runs[done], dilemma.go.runs[done])
        or changed.has(timetable[done].train)
    }

    if departure_differs(id, dilemma) or arrival_differs(id, dilemma) {
      changed.get_or_insert(leg.train, []).push(id)
    }
  }

  var steps = List<Step>()
  for train, legs in changed {
    invariant every other, _ in changed {
      _rest.has(other)
        or shows_change_to(other, own, dilemma)
        or shows_change_to(other, steps, dilemma)
    }

    if extra_step(train, legs, own, dilemma) is some(step) { steps.push(step) }
  }

  steps.sorted_by(step => step.leg)
}

// The one row, if any, that a train with these changed legs gains under the `own` steps.
fn extra_step(train: Train, legs: [LegId], own: [Step], dilemma: Dilemma) -> Step? {
  proved require are_changed_legs_of(train, legs, dilemma)
  claim shows_change_to(train, if result is some(step) { [step] } else { own }, dilemma)

  rows = own.filter(step => step.train() == train)

  // A train that's at most met on the way is shown at its last changed arrival.
  is_followed = rows.any(row => row.kind != :meeting)
  if not is_followed and legs.last_where(leg => arrival_differs(leg, dilemma)) is some(leg) {
    return Step { kind: :other_arrival, leg }
  }

  // Any train that still has no row to show a change is shown at its first changed departure.
  if rows.any(row => row.differs(dilemma)) { return none }
  leg = try legs.first_where(leg => departure_differs(leg, dilemma))
  Step { kind: :other_departure, leg }
}

fn arrival_differs(leg: LegId, dilemma: Dilemma) -> Bool {
  dilemma.hold.runs[leg].arrives != dilemma.go.runs[leg].arrives
}

fn departure_differs(leg: LegId, dilemma: Dilemma) -> Bool {
  dilemma.hold.runs[leg].departs != dilemma.go.runs[leg].departs
}
