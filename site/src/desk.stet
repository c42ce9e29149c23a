// The page's state: the shift that's being worked, and the connection that's open on the desk.
import ./rules/dilemma { weigh }
import ./rules/evening { Evening }
import ./rules/running { Connection }
import ./rules/shift { Order, replay }

// An order brings up the next question under the same buttons, so they rest for long enough that a
// double click can't answer both.
const rest_after_order = 500ms

var orders: List<Order> = []
var picked: Connection? = none
var moving_clock: F64? = none

pub live evening = Evening(1)
pub live shift = replay(@evening, @orders)

// The most urgent connection is open, unless the dispatcher has picked another from the queue.
pub live open_connection = if @picked is some(connection) and @shift.queue.has(connection) {
  @picked
} else {
  @shift.queue.first()
}

pub live dilemma = @open_connection.map(connection => weigh(@shift, connection))

// The time that the clock and the map show, in minutes since midnight.
pub live clock = @moving_clock else F64(@shift.now())
pub live minute = @clock.floor().to_int() else panic("the clock is a number")

pub fn pick(connection: Connection) { @picked = connection }

pub action give(order: Order) {
  skip if running

  from = @clock
  @orders = @shift.orders() + [order]
  @picked = none
  run_clock(from)
  await sleep(rest_after_order)
}

// Winds the clock on to the shift's time, so that the trains are seen to move.
action run_clock(from: F64) {
  restart if running

  to = F64(@shift.now())
  milliseconds = min((to - from).abs() * 60.0, 2000.0)
  if not Window.matches_media("(prefers-reduced-motion: reduce)") {
    @moving_clock = from
    start = await Window.next_frame()
    loop {
      elapsed = (await Window.next_frame()) - start
      if elapsed >= milliseconds { break }
      @moving_clock = from + (to - from) * ease(elapsed / milliseconds)
    }
  }

  @moving_clock = none
}

fn ease(part: F64) -> F64 { part * part * (3.0 - 2.0 * part) }
