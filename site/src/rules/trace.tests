import ./dilemma { weigh }
import ./evening { Evening, EveningNumber }
import ./helpers { leaving, reaching }
import ./shift { Shift }

test "trains meet at Mlýnce and Březiny, and nowhere else" {
  expect meeting_after(reaching("Os 4805", :mlynce)) == leaving("Os 4804", :mlynce)
  expect meeting_after(reaching("Os 4804", :mlynce)) == leaving("Os 4805", :mlynce)
  for id, leg in timetable {
    expect (meeting_after(id) is not none) == (leg.to() is :mlynce | :breziny)
  }
}

test "every train that a hold makes later is in the trace" (number: EveningNumber) {
  shift = Shift(Evening(number))
  dilemma = weigh(shift, shift.queue[0])
  traced = follow(dilemma).map(step => timetable[step.leg].train)
  for id, run in dilemma.hold.runs {
    if run.arrives > dilemma.go.runs[id].arrives { expect traced.has(run.leg.train) }
  }
}
