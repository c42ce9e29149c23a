// The page's state: the shift that's being worked, and the connection that's open on the desk.
import json { Json }
import storage
import ./clock
import ./rules/dilemma { weigh }
import ./rules/evening { Evening, EveningNumber }
import ./rules/running { Connection }
import ./rules/shift { Order, replay }

// Everything else is worked out from this, so a saved shift can't break the railway's rules.
data Saved { evening: EveningNumber = 1, orders: List<Order> = [] }
Saved is Json

live saved = storage.slot("shift", Saved {}, on.outside_change: clock.reset())
var picked: Connection? = none

live number = @saved.value.evening
pub live evening = Evening(@number)
pub live shift = replay(@evening, @saved.value.orders)

// The most urgent connection is open, unless the dispatcher has picked another from the queue.
pub live open_connection = if @picked is some(connection) and @shift.queue.has(connection) {
  @picked
} else {
  @shift.queue.first()
}

pub live dilemma = @open_connection.map(connection => weigh(@shift, connection))

pub fn pick(connection: Connection) { @picked = connection }

// A new question can appear right under the pointer, so the desk takes no order for long enough
// that the second half of a double click can't answer it.
pub action rest() {
  restart if running

  await sleep(500ms)
}

pub fn give(order: Order) {
  if rest.running { return }
  from = clock.time
  @saved.set(Saved { evening: @number, orders: @shift.orders() + [order] })
  @picked = none
  clock.catch_up(from)
  Window.scroll_into_view("question")
  rest()
}

// Takes back the latest order, and opens its connection again.
pub fn undo() {
  var orders = @shift.orders()
  last = orders.pop() else return
  @saved.set(Saved { evening: @number, orders })
  @picked = last.connection
  clock.reset()
}

pub fn start(evening_number: EveningNumber) {
  @saved.set(Saved { evening: evening_number })
  @picked = none
  clock.reset()
  rest()
}
