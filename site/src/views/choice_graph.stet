// Hold and go on one train graph, from just before the departure to the end of the next trip.
import ../rules/dilemma { Dilemma }
import ../rules/timetable { clock_text, timetable }
import ./graph_frame { Frame }
import ./train_graph { TrainGraph }
import ./words { station_of }

const minutes_before = 15
const minutes_after = 120

pub view ChoiceGraph(dilemma: Dilemma) {
  live onward = timetable[dilemma.connection.onward]
  live tracks = if @onward.section.is_single_track() { "single" } else { "double" }
  live frame = Frame {
    line: @onward.train.line,
    start: @onward.departs - minutes_before,
    end: @onward.departs + minutes_after,
    width: 520.0,
    height: 350.0,
  }

  <section class="choice-graph" aria-labelledby="graph-title">
    <h3 id="graph-title" class="caption">"Train graph · {@frame.line.title}, {@tracks} track"</h3>
    <figure class="framed">
      <TrainGraph
        frame={@frame}
        earlier={dilemma.go}
        later={dilemma.hold}
        label="The trains of the {@frame.line.title}, under both choices"
      >
        <FeederMark frame={@frame} dilemma={dilemma}/>
      </TrainGraph>
      <figcaption class="legend">
        <span class="hold">"Hold"</span>
        <span class="go">"Go"</span>
        <span>"The same either way"</span>
      </figcaption>
    </figure>
  </section>
}

// Marks the late train's arrival, and the minutes that its passengers need to change.
view FeederMark(frame: Frame, dilemma: Dilemma) {
  live feeder = dilemma.go.runs[dilemma.connection.feeder]
  live x = frame.x(@feeder.arrives)
  live y = frame.y(station_of(dilemma.connection))

  // The label goes on the side that the onward train doesn't leave by.
  live is_above = timetable[dilemma.connection.onward].train.direction == :down
  live ready_x = frame.x(dilemma.go.ready_after(dilemma.connection.feeder))

  <g class="feeder">
    <path d="M {@x} {@y + (if @is_above { -20.0 } else { 22.0 })} V {@y} H {@ready_x}"/>
    <circle cx={@x} cy={@y} r="3.5"/>
    <text x={@x + 5.0} y={@y + (if @is_above { -12.0 } else { 21.0 })}>
      "{@feeder.leg.train.name()} arrives {clock_text(@feeder.arrives)}"
    </text>
  </g>
}
