// The question that's open on the desk, and its two answers.
import ../desk
import ../rules/dilemma { Dilemma }
import ../rules/running { change_minutes }
import ../rules/timetable { LegId, clock_text, is_last_of_day, timetable }
import ./choice_card { ChoiceCard }
import ./choice_graph { ChoiceGraph }
import ./further_holds { FurtherHolds }
import ./trace_table { TraceTable }
import ./words { minutes, passenger_count, station_of, summing_up, train_name }
import ../rules/shift { Shift }

pub view Decision(dilemma: Dilemma) {
  live onward = timetable[dilemma.connection.onward]

  <section class="decision" aria-labelledby="question">
    <header aria-live="polite">
      <h2 id="question">
        if is_last_of_day(dilemma.connection.onward) {
          "Does the last train to {@onward.train.terminus().title} wait?"
        } else {
          "Does the {clock_text(@onward.departs)} to {@onward.train.terminus().title} wait?"
        }
      </h2>
      <Situation dilemma={dilemma}/>
    </header>
    // All that a tick changes comes after the list, so that a click never moves what was clicked.
    if not dilemma.rows.is_empty() { <FurtherHolds dilemma={dilemma}/> }
    <div class="weighing">
      <div class="choices">
        <ChoiceCard dilemma={dilemma} choice={:hold}/>
        <ChoiceCard dilemma={dilemma} choice={:go}/>
      </div>
      <p class="balance">"On balance, {summing_up(dilemma, desk.shift)}"</p>
      <div class="consequences">
        <TraceTable dilemma={dilemma}/>
        <ChoiceGraph dilemma={dilemma}/>
      </div>
    </div>
  </section>
}

view Situation(dilemma: Dilemma) {
  live feeder = dilemma.go.runs[dilemma.connection.feeder]
  live people = desk.shift.evening.people_on(dilemma.connection)

  <p class="situation">
    <b>{@feeder.leg.train.name()}</b>
    " from {@feeder.leg.train.origin().title} is "
    <b>"{minutes(@feeder.late_arriving())} late"</b>
    " {why_late(desk.shift, dilemma.connection.feeder)}, and reaches"
    " {station_of(dilemma.connection).title} at {clock_text(@feeder.arrives)}. It has "
    <b>{passenger_count(@people)}</b>
    " for {train_name(dilemma.connection.onward)}, who need {minutes(change_minutes)} to change."
  </p>
}

fn why_late(shift: Shift, feeder: LegId) -> Text {
  if shift.plan.hold_behind(feeder) is some(hold) {
    held = hold.onward
    train = if timetable[held].train == timetable[feeder].train { "it" } else { train_name(held) }
    return "because you held {train} at {timetable[held].from().title}"
  }

  report = shift.reports().first_where(report => report.delay.leg == feeder)
    else panic("a train is only late after a hold or a report")
  "because of {report.trouble.text}"
}
