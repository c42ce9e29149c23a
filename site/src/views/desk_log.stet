// The reports that have come in and the orders that have gone out, with the latest first.
import ../clock
import ../desk
import ../rules/shift { Choice, Shift }
import ../rules/timetable { Minute, clock_text }
import ./words { choice_name, train_name }

// `choice` is none for a report. The same order can be given twice, so its text won't do as a key.
data Entry { key id: Text, time: Minute, choice: Choice?, text: Text }

pub view DeskLog() {
  live entries = entries_of(desk.shift)

  <section class="desk-log" aria-labelledby="log-title">
    <h2 id="log-title" class="caption">"Desk log"</h2>
    <ol>
      // A report appears as the running clock passes its time.
      for entry in @entries if entry.choice is not none or entry.time <= clock.minute {
        <li>
          <time>{clock_text(entry.time)}</time>
          <span>
            if entry.choice is some(choice) {
              <span class="stamp {choice.name}">{choice_name(choice)}</span>
              " "
            }
            {entry.text}
          </span>
        </li>
      }
    </ol>
    if desk.shift.log.is_empty() {
      <p class="welcome">
        "The clock has stopped for your first order. See what each choice does down the line, and "
        "press " <b>"Hold"</b> " or " <b>"Go"</b> ". Get everyone home tonight, and lose as few "
        "passenger minutes as you can."
      </p>
    }
  </section>
}

fn entries_of(shift: Shift) -> List<Entry> {
  reports = shift.reports().map(report => Entry {
    id: "report {report.delay.leg}",
    time: report.time(),
    choice: none,
    text: "{train_name(report.delay.leg)} is {report.delay.minutes} min late: {report.trouble.text}.",
  })

  orders = List.filled_by(shift.log.size, row => {
    entry = shift.log[row]
    connection = entry.connection
    link = if entry.choice == :hold { "waits for" } else { "won't wait for" }
    Entry {
      id: "order {row}",
      time: entry.time,
      choice: entry.choice,
      text: "{train_name(connection.onward)} {link} {train_name(connection.feeder)}.",
    }
  })

  (reports + orders).sorted_by(entry => entry.time).reversed()
}
