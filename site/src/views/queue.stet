// The threatened connections that are waiting for an order.
import icons { Icon }
import ../desk
import ../rules/running { Connection }
import ../rules/timetable { clock_text, is_last_of_day, timetable }
import ./words { connection_name, particulars }

pub view Queue() {
  <section class="queue" aria-labelledby="queue-title">
    <h2 id="queue-title" class="caption">"Threatened connections · {desk.shift.queue.size}"</h2>
    <ol>
      for connection in desk.shift.queue key (connection.feeder, connection.onward) {
        <li><Ticket connection={connection}/></li>
      }
    </ol>
  </section>
}

view Ticket(connection: Connection) {
  <button
    class="plain ticket"
    aria-current={if desk.open_connection == connection { "true" }}
    on.click={desk.pick(connection)}
  >
    <time>{clock_text(timetable[connection.onward].departs)}</time>
    <strong>{connection_name(connection)}</strong>
    <small>
      {particulars(connection, desk.evening, desk.shift.plan.minutes_short(connection))}
    </small>
    <span class="flags">
      if is_last_of_day(connection.onward) {
        <span class="badge danger"><Icon name={icons.moon}/>"Last train"</span>
      }
      if desk.shift.plan.hold_behind(connection.feeder) is not none {
        <span class="badge warning"><Icon name={icons.corner_down_right}/>"Knock-on"</span>
      }
    </span>
  </button>
}
