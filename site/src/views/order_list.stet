// Every order of the shift, with what came of it.
import fields
import extra/data_table
import ../desk
import ../rules/best_plan { BestPlan }
import ../rules/ledger { Ledger }
import ../rules/passengers { next_departure }
import ../rules/shift { Choice, Shift }
import ../rules/timetable { clock_text }
import ./words { choice_name, connection_name, station_of, train_name }

data Row {
  position: Int,
  connection: Text,
  station: Text,
  time: Text,
  choice: Choice,
  people: Int,
  outcome: Text,
  best: Choice?,
  minutes: Int,
  stranded: Int,
}

Row is fields.Fields

pub view OrderList(ledger: Ledger, best: BestPlan) {
  var query = data_table.Query {}

  live rows = List.filled_by(desk.shift.log.size, position => {
    entry = desk.shift.log[position]
    connection = entry.connection
    Row {
      position,
      connection: connection_name(connection),
      station: station_of(connection).title,
      time: clock_text(entry.time),
      choice: entry.choice,
      people: desk.evening.people_on(connection),
      outcome: outcome(position, desk.shift),
      best: best.choice_for(connection),
      minutes: ledger.charges[position].minutes,
      stranded: ledger.charges[position].stranded,
    }
  })

  live columns = [
    data_table.column("connection", "Connection"),
    data_table.column("time", "Given at"),
    data_table.column("choice", "Order"),
    data_table.column("people", "Changing"),
    data_table.column("outcome", "What happened", sortable: false),
    data_table.column("best", "Best plan", sortable: false),
    data_table.column("minutes", "Minutes lost"),
    data_table.column("stranded", "Stranded"),
  ]

  // The list is never split into pages.
  live one_page = data_table.Query { ..@query, page_size: max(1, @rows.size) }
  live table =
    data_table.table(@rows, row => "{row.position}", @columns, @one_page, on.query: @query = value)

  <section class="orders" aria-labelledby="orders-title">
    <h3 id="orders-title" class="caption">"Your orders"</h3>
    <data_table.Table table={@table} label="Orders" empty="No order was needed." class="framed">
      view cell(row, field) {
        match field {
          "connection" => <span>
            <span class="trains">{row.connection}</span>" at {row.station}"
          </span>
          "choice" => <span class="stamp {row.choice.name}">{choice_name(row.choice)}</span>
          "best" => <span class.agrees={row.best == row.choice}>{advice(row.best)}</span>
          "minutes" => "{row.minutes.with_commas()}"
          "stranded" => <span class.alarming={row.stranded > 0}>"{row.stranded}"</span>
          else => "{@table.cell_text(row, field)}"
        }
      }
    </data_table.Table>
    <small>
      "A hold is charged with the delay that it added to your earlier orders, and a go with the "
      "people that it left behind."
    </small>
  </section>
}

fn advice(best: Choice?) -> Str {
  if best is some(choice) { choice_name(choice) } else { "No order needed" }
}

fn outcome(position: Size, shift: Shift) -> Text {
  connection = shift.log[position].connection
  if shift.last_order_for(connection) != position { return "Saved, and then threatened again" }
  plan = shift.plan
  run = plan.runs[connection.onward]
  if plan.keeps(connection) {
    return "Kept, leaving {run.late_leaving()} min late at {clock_text(run.departs)}"
  }

  next = next_departure(plan, connection) else return "Missed, with no later train"
  "Missed, took {train_name(next)} at {clock_text(plan.runs[next].departs)}"
}
