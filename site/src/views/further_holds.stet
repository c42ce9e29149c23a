// The connections that the hold threatens, which can be ticked to be held with it.
import icons { Icon }
import ../desk
import ../rules/chain { Row }
import ../rules/dilemma { Dilemma }
import ../rules/timetable { is_last_of_day }
import ./words { connection_name, particulars }

pub view FurtherHolds(dilemma: Dilemma) {
  <section class="further-holds" aria-labelledby="further-title">
    <h3 id="further-title" class="caption">"Further holds"</h3>
    <ol class="framed">
      for row in dilemma.rows key (row.connection.feeder, row.connection.onward) {
        <li><FurtherHold row={row} is_ticked={dilemma.ticked.has(row.connection)}/></li>
      }
    </ol>
  </section>
}

view FurtherHold(row: Row, is_ticked: Bool) {
  <label class="hold">
    <input type="checkbox" checked={is_ticked} on.change={desk.set_tick(row.connection, checked)}/>
    <span class="about">
      <strong>{connection_name(row.connection)}</strong>
      <small>{particulars(row.connection, desk.evening, row.minutes_short)}</small>
      if is_last_of_day(row.connection.onward) {
        <span class="badge danger"><Icon name={icons.moon}/>"Last train"</span>
      }
    </span>
  </label>
}
