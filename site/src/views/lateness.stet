// How late the evening's passengers were, under the dispatcher's orders and under the best plan.
import fields
import extra/data_table
import ../desk
import ../rules/punctuality { Band, Punctuality, Tenths }
import ../rules/running { Plan }
import ./words { passenger_count }

// The last row has no band, since it's for the average.
data Row { label: Text, band: Band? }
Row is fields.Fields

table label_of(band: Band) -> Str {
  :on_time       => "On time"
  :slightly_late => "6 to 15 min"
  :late          => "16 to 59 min"
  :an_hour_late  => "60 min or more"
  :stranded      => "Stranded"
}

pub view Lateness(best_plan: Plan) {
  live own = Punctuality(desk.evening.parties, desk.shift.plan)
  live best = Punctuality(desk.evening.parties, best_plan)
  live rows = Band.all.map(band => Row { label: label_of(band), band })
    + [Row { label: "Average delay", band: none }]
  live columns = [
    data_table.column("label", "Arrival", sortable: false),
    data_table.column("own", "Your orders", has_data: false),
    data_table.column("best", "Best plan found", has_data: false),
  ]
  live table = data_table.table(@rows, row => row.label, @columns)

  <section class="lateness" aria-labelledby="lateness-title">
    <h3 id="lateness-title" class="caption">"How late people were"</h3>
    <p>"{passenger_count(@own.travelled)} travelled."</p>
    <data_table.Table table={@table} label="Lateness" cards={false} class="framed">
      view cell(row, field) {
        match field {
          "own" => <div class="own-plan"><Figures tally={@own} band={row.band}/></div>
          "best" => <div class="best-plan"><Figures tally={@best} band={row.band}/></div>
          else => "{row.label}"
        }
      }
    </data_table.Table>
    <small>
      "On time is up to 5 minutes late."
      if @own.people(:stranded) > 0 or @best.people(:stranded) > 0 {
        " The stranded never arrived, so the average is for those who got home."
      }
    </small>
  </section>
}

view Figures(tally: Punctuality, band: Band?) {
  if band is some(shown) {
    (people, share) = (tally.people(shown), tally.share(shown))
    <div class="band band-{shown.name}" class.alarming={shown == :stranded and people > 0}>
      <span class="people">{people.with_commas()}</span>
      " "
      <span class="share">"{one_decimal(share)}%"</span>
      <span class="bar" aria-hidden="true"><i style.width="{F64(share) / 10.0}%"></i></span>
    </div>
  } else {
    <b class="average">"{one_decimal(tally.average_delay())} min"</b>
  }
}

fn one_decimal(tenths: Tenths) -> Text { "{tenths / 10}.{tenths % 10}" }
