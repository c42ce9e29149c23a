// The page's state: the shift that's being worked, and the connection that's open on the desk.
import json { Json }
import storage
import ./clock
import ./rules/chain { Chain, best_ticks }
import ./rules/dilemma { weigh }
import ./rules/evening { Evening, EveningNumber }
import ./rules/running { Connection }
import ./rules/shift { Order, replay }

// Everything else is worked out from this, so a saved shift can't break the railway's rules.
data Saved { evening: EveningNumber = 1, orders: List<Order> = [] }
Saved is Json

live saved = storage.slot("shift", Saved {}, on.outside_change: follow_other_tab())
var picked: Connection? = none
var ticks: List<Connection> = []

// A new evening may open with the connection that was open already, and that's a new question too.
pub var evenings_started = 0

live number = @saved.value.evening
pub live evening = Evening(@number)
pub live shift = replay(@evening, @saved.value.orders)

// The most urgent connection is open, unless the dispatcher has picked another from the queue.
pub live open_connection = if @picked is some(connection) and @shift.queue.has(connection) {
  @picked
} else {
  @shift.queue.first()
}

pub live dilemma = @open_connection.map(connection => weigh(@shift, connection, ticks: @ticks))

// This doesn't read the ticks, so ticking never waits for the search.
pub live best = @open_connection.map(
  connection => weigh(@shift, connection, ticks: best_ticks(@shift, connection))
)

pub fn pick(connection: Connection) {
  if connection != @open_connection { @ticks = [] }
  @picked = connection
}

// A row that this takes off the list loses its tick.
pub fn set_tick(connection: Connection, is_ticked: Bool) {
  question = @open_connection else return
  var wanted = @ticks.filter(other => other != connection)
  if is_ticked { wanted.push(connection) }
  @ticks = Chain(@shift, question, wanted).ticked
}

// Where the best has no ticks there's no button, so its key does nothing either.
pub fn tick_best() {
  if @best is some(best) and not best.ticked.is_empty() { @ticks = best.ticked }
}

fn follow_other_tab() {
  @ticks = []
  clock.reset()
}

// A new question can appear right under the pointer, so the desk takes no order for long enough
// that the second half of a double click can't answer it.
pub action rest() {
  restart if running

  await sleep(500ms)
}

pub fn give(order: Order) {
  if rest.running { return }
  from = clock.time
  @saved.set(Saved { evening: @number, orders: @shift.orders() + [order] })
  @picked = none
  @ticks = []
  clock.catch_up(from)
  Window.scroll_into_view("question")
  rest()
}

// Takes back the latest order with its further holds, and opens its question as it was.
pub fn undo() {
  var orders = @shift.orders()
  last = orders.pop() else return
  @saved.set(Saved { evening: @number, orders })
  @picked = last.connection
  @ticks = last.ticks
  clock.reset()
}

pub fn start(evening_number: EveningNumber) {
  @saved.set(Saved { evening: evening_number })
  @evenings_started += 1
  @picked = none
  @ticks = []
  clock.reset()
  rest()
}
