// The connections that the hold threatens, which can be ticked to be held with it.
import browser
import icons { Icon }
import ../desk
import ../rules/chain { Row }
import ../rules/dilemma { Dilemma }
import ../rules/timetable { is_last_of_day }
import ./best_chain { BestChain }
import ./words { connection_name, particulars }

pub view FurtherHolds(dilemma: Dilemma) {
  <section class="further-holds" aria-labelledby="further-title">
    <h3 id="further-title" class="caption">"Further holds"</h3>
    if desk.best is some(best) { <BestChain best={best}/> }
    <ol class="framed">
      for row in dilemma.rows key (row.connection.feeder, row.connection.onward) {
        <li><FurtherHold row={row} is_ticked={dilemma.ticked.has(row.connection)}/></li>
      }
    </ol>
  </section>
}

view FurtherHold(row: Row, is_ticked: Bool) {
  var box: Element? = none

  // Left to itself, a label scrolls its box into view, which moves a row at the screen's edge.
  fn click_label() {
    desk.set_tick(row.connection, not is_ticked)
    if @box is some(input) { input.focus(prevent_scroll: true) }
  }

  <label class="hold" role="presentation" on.click.prevent={click_label()}>
    <input
      type="checkbox"
      checked={is_ticked}
      on.mount={@box = element}
      on.click={event.stop_propagation()}
      on.change={desk.set_tick(row.connection, checked)}
    />
    <span class="about">
      <strong>{connection_name(row.connection)}</strong>
      <small>{particulars(row.connection, desk.evening, row.minutes_short)}</small>
      if is_last_of_day(row.connection.onward) {
        <span class="badge danger"><Icon name={icons.moon}/>"Last train"</span>
      }
    </span>
  </label>
}
