// The page's state: the shift that's being worked, and the connection that's open on the desk.
import ./clock
import ./rules/dilemma { weigh }
import ./rules/evening { Evening }
import ./rules/running { Connection }
import ./rules/shift { Order, replay }

// An order brings up the next question under the same buttons, so they rest for long enough that a
// double click can't answer both.
const rest_after_order = 500ms

var orders: List<Order> = []
var picked: Connection? = none

pub live evening = Evening(1)
pub live shift = replay(@evening, @orders)

// The most urgent connection is open, unless the dispatcher has picked another from the queue.
pub live open_connection = if @picked is some(connection) and @shift.queue.has(connection) {
  @picked
} else {
  @shift.queue.first()
}

pub live dilemma = @open_connection.map(connection => weigh(@shift, connection))

pub fn pick(connection: Connection) { @picked = connection }

pub action give(order: Order) {
  skip if running

  from = clock.time
  @orders = @shift.orders() + [order]
  @picked = none
  clock.catch_up(from)
  await sleep(rest_after_order)
}
