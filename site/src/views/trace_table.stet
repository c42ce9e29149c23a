// Both choices, traced stop by stop down the line.
import fields
import extra/data_table
import ../rules/dilemma { Dilemma }
import ../rules/timetable { Minute, clock_text }
import ../rules/trace { Step, StepKind, follow }
import ./words { train_name }

data Row { kind: StepKind, event: Text, published: Minute, hold: Minute, go: Minute }
Row is fields.Fields

pub view TraceTable(dilemma: Dilemma) {
  live rows = follow(dilemma).map(step => row_for(step, dilemma))
  live columns = [
    data_table.column("event", "Where", sortable: false),
    data_table.column("published", "Due", sortable: false, cell_class: "due"),
    data_table.column("hold", "Hold", sortable: false, cell_class: "hold"),
    data_table.column("go", "Go", sortable: false, cell_class: "go"),
  ]

  // One page holds every row. With `is_paged: false`, only those in view would be drawn.
  live query = data_table.Query { page_size: @rows.size }
  live table = data_table.table(@rows, row => "{row.event} {row.published}", @columns, @query)

  <section class="trace" aria-labelledby="trace-title">
    <h3 id="trace-title" class="caption">"Down the line"</h3>
    <data_table.Table
      table={@table}
      label="Both choices, stop by stop"
      cards={false}
      class="framed"
    >
      view cell(row, field) {
        match field {
          "event" => <span class="event step-{row.kind.name}">{row.event}</span>
          "published" => "{clock_text(row.published)}"
          "hold" => <Time time={row.hold} published={row.published}/>
          else => <Time time={row.go} published={row.published}/>
        }
      }
    </data_table.Table>
  </section>
}

view Time(time: Minute, published: Minute) {
  if time == published {
    <span class="punctual">"on time"</span>
  } else {
    <span class="late">
      <span class="wide-only">"{clock_text(time)} "</span><b>"+{time - published}"</b>
    </span>
  }
}

fn row_for(step: Step, dilemma: Dilemma) -> Row {
  Row {
    kind: step.kind,
    event: describe(step),
    published: step.published(),
    hold: step.time(dilemma.hold),
    go: step.time(dilemma.go),
  }
}

fn describe(step: Step) -> Text {
  (train, station) = (train_name(step.leg), step.station().title)
  match step.kind {
    :departure | :other_departure => "{train} leaves {station}"
    :stop => station
    :meeting => "Meets {train}, which leaves {station}"
    :next_trip => "Next trip: {train} sets out"
    :next_trip_end => station
    :other_arrival => "{train} reaches {station}"
  }
}
