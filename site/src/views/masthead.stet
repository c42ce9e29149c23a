// The top of the desk: the clock, the evening's two running totals, and the given buttons.
import ../clock
import ../desk
import ../rules/timetable { clock_text }

pub view Masthead(children: view()) {
  live loss = desk.shift.loss()
  live caveat = if desk.shift.is_over() { "" } else { ", forecast" }

  <header class="masthead">
    <hgroup>
      <h1>"Hold the Connection"</h1>
      <p>"Dispatcher at Jasenec junction · {desk.shift.evening.title()}"</p>
    </hgroup>
    <dl>
      <div><dt>"Time"</dt><dd class="clock">{clock_text(clock.minute)}</dd></div>
      <div>
        <dt>"Minutes lost" <span class="wide-only">{@caveat}</span></dt>
        <dd class="total-minutes">{@loss.minutes.with_commas()}</dd>
      </div>
      <div class.alarming={@loss.stranded > 0}>
        <dt>"Stranded" <span class="wide-only">{@caveat}</span></dt>
        <dd class="total-stranded">"{@loss.stranded}"</dd>
      </div>
    </dl>
    <div class="tools">children()</div>
  </header>
}
