import ./dilemma { weigh }
import ./evening { EveningNumber }
import ./helpers { Pick, leaving, reaching, turns_of }

test "trains meet at Mlýnce and Březiny, and nowhere else" {
  expect meeting_after(reaching("Os 4805", :mlynce)) == leaving("Os 4804", :mlynce)
  expect meeting_after(reaching("Os 4804", :mlynce)) == leaving("Os 4805", :mlynce)
  for id, leg in timetable {
    expect (meeting_after(id) is not none) == (leg.to() is :mlynce | :breziny)
  }
}

test "every train that a hold makes later has a row where Hold and Go differ" (
  number: EveningNumber,
  picks: List<Pick>,
) {
  for turn in turns_of(number, picks) {
    dilemma = weigh(turn.before, turn.order.connection, ticks: turn.order.ticks)
    traced = follow(dilemma)
      .filter(step => step.time(dilemma.hold) != step.time(dilemma.go))
      .map(step => timetable[step.leg].train)
    for id, run in dilemma.hold.runs {
      go = dilemma.go.runs[id]
      if run.departs > go.departs or run.arrives > go.arrives { expect traced.has(run.leg.train) }
    }
  }
}

test "the trace has every later stop, and each meeting that the hold puts back on either trip" (
  number: EveningNumber,
  picks: List<Pick>,
) {
  for turn in turns_of(number, picks) {
    dilemma = weigh(turn.before, turn.order.connection, ticks: turn.order.ticks)
    (steps, held) = (follow(dilemma), timetable[dilemma.connection.onward])
    expect steps.filter(step => step.kind == :stop).map(step => timetable[step.leg])
      == timetable.filter(leg => leg.train == held.train and leg.departs >= held.departs)
    for id, run in dilemma.hold.runs {
      :single_track(awaited) = run.cause else continue
      train = timetable[awaited].train
      if run.departs > dilemma.go.runs[id].departs
          and (train == held.train or train == held.train.next_trip()) {
        expect steps.has(Step { kind: :meeting, leg: id })
      }
    }
  }
}

test "a train whose other rows show no change gets one, for its first changed departure" (
  number: EveningNumber,
  picks: List<Pick>,
) {
  for turn in turns_of(number, picks) {
    dilemma = weigh(turn.before, turn.order.connection, ticks: turn.order.ticks)
    steps = follow(dilemma)
    for step in steps.filter(step => step.kind == :other_departure) {
      train = timetable[step.leg].train
      own = steps.filter(other => timetable[other.leg].train == train)
      expect own.filter(other => other.time(dilemma.hold) != other.time(dilemma.go)) == [step]
      expect train.legs().all(id => dilemma.hold.runs[id].arrives == dilemma.go.runs[id].arrives)
      expect step.leg == train.legs()
        .first_where(id => dilemma.hold.runs[id].departs > dilemma.go.runs[id].departs)
    }
  }
}
