// A shift at the desk: the clock, the queue of threatened connections and the orders given so far.
import json { Json }
import ./chain { Chain }
import ./demand { connections, connections_are_in_order, leaves_no_later }
import ./evening { Evening, Report }
import ./passengers { Loss, all_minutes, all_stranded, total_loss }
import ./running { Connection, Delay, Plan, forecast, more_holds_explain }
import ./timetable { Minute, timetable }

// The clock stops for an order this many minutes before the train is due to leave.
const notice_minutes = 2

pub type Choice = hold | go

// What the dispatcher asks for: a choice, and the further holds that were ticked at the time.
// `give` decides which of those ticks count.
pub data Order { connection: Connection, choice: Choice, ticks: List<Connection> = [] }
pub Order is Json { ticks as "further" }

// What was ordered for one connection. A chain is an entry for the hold in question, and then one
// with `is_further` for each hold that was given with it.
pub data LoggedOrder {
  connection: Connection,
  choice: Choice,
  time: Minute,
  is_further: Bool = false,
}

pub type Shift {
  pub readonly evening: Evening,
  pub readonly log: List<LoggedOrder>,
  pub readonly reports_heard: Size,
  // How the evening runs if there are no more delays and no more holds.
  pub readonly plan: Plan,
  pub readonly queue: List<Connection>,
}
  // The shift doesn't end while there's a delay still to be reported.
  claim @reports_heard <= @evening.reports.size
  claim if @queue.is_empty() { @reports_heard == @evening.reports.size }
  // The clock never passes a report that hasn't been heard.
  claim if @queue.first() is some(next) {
    every report in @evening.reports[@reports_heard..] { deadline(next) < report.time() }
  }
  // The plan comes from the published timetable, the delays heard and the holds ordered, alone.
  claim forecast(timetable, delays_in(@evening.reports[..@reports_heard]), holds_in(@log)) returns _
  claim @plan == forecast(timetable, delays_in(@evening.reports[..@reports_heard]), holds_in(@log))
  claim @plan.runs.size == timetable.size
  claim every id in 0..timetable.size { @plan.runs[id].leg == timetable[id] }
  // No delay that has been heard is forgotten.
  claim every report in @evening.reports[..@reports_heard] {
    if report.delay.leg < timetable.size {
      @plan.runs[report.delay.leg].is_late_by(report.delay.minutes)
    }
  }
  // Every hold that was ordered is obeyed, and no train is held without that order.
  claim every entry in @log {
    if entry.choice == :hold { not is_missed(entry.connection, @plan) }
  }
  claim every id, run in @plan.runs {
    if run.cause is :held(feeder) { is_ordered_to_wait(id, feeder, @log) }
  }
  // Everything in the queue will be missed, and nothing else will be without an order.
  claim every open in @queue { connections.has(open) and is_missed(open, @plan) }
  claim every connection in connections {
    if is_missed(connection, @plan) { @queue.has(connection) or has_order(connection, @log) }
  }
  // Each is listed once, and the most urgent comes first.
  claim @queue == connections.filter(connection => @queue.has(connection))
  claim every open in @queue { leaves_no_later(@queue[0], open) }
  // Orders are only for advertised connections, and a hold is never followed by another order.
  claim every entry in @log { connections.has(entry.connection) }
  claim every later in 0..@log.size {
    every earlier in 0..later {
      @log[earlier].connection != @log[later].connection or @log[earlier].choice == :go
    }
  }

pub spec fn is_missed(connection: Connection, plan: Plan) -> Bool {
  connection.onward < plan.runs.size and not plan.leaves_time(connection.feeder, connection.onward)
}

pub spec fn has_order(connection: Connection, log: [LoggedOrder]) -> Bool {
  any entry in log { entry.connection == connection }
}

pub spec fn is_ordered_to_wait(onward: Int, feeder: Int, log: [LoggedOrder]) -> Bool {
  any entry in log {
    entry.choice == :hold
      and entry.connection.onward == onward
      and entry.connection.feeder == feeder
  }
}

// This is the harm that the queue is there to prevent: a connection is missed, or a train is held,
// and nobody was asked.
pub proof fn nothing_is_left_open(shift: Shift, connection: Connection) {
  claim if shift.is_over() and connections.has(connection) and is_missed(connection, shift.plan) {
    has_order(connection, shift.log)
  }

  claim if connection.onward < timetable.size
      and shift.plan.runs[connection.onward].cause == :held(connection.feeder) {
    has_order(connection, shift.log)
  }
}

fn open_connections(plan: Plan, answered: [Connection]) -> List<Connection> {
  claim result == connections.filter(
    connection => is_missed(connection, plan) and not answered.has(connection)
  )
  claim every open in result { leaves_no_later(result[0], open) }

  proof connections_are_in_order()
  connections.filter(connection => plan.breaks(connection) and not answered.has(connection))
}

// A finished shift has heard every delay, and its trains waited only for advertised connections.
pub proof fn is_explained_once_over(shift: Shift) {
  require shift.is_over()
  claim shift.plan.is_explained_by(
    timetable,
    shift.evening.reports.map(report => report.delay),
    connections,
  )

  spec delays = delays_in(shift.evening.reports[..shift.reports_heard])
  more_holds_explain(shift.plan, timetable, delays, holds_in(shift.log), connections)
}

pub fn Shift.new(take evening: Evening) -> Shift {
  claim result.evening == old evening and result.log.is_empty()

  run_until_order_is_due(evening, [], [], 0)
}

// The shift after these orders. Any that doesn't answer a connection in the queue is left out.
pub fn replay(take evening: Evening, orders: [Order]) -> Shift {
  var shift = Shift(evening)
  for order in orders { _ = shift.give(order) }

  shift
}

// The shift of a dispatcher who gives the same answer every time.
pub fn always(choice: Choice, take evening: Evening) -> Shift {
  var shift = Shift(evening)
  while not shift.is_over() { _ = shift.give(Order { connection: shift.queue[0], choice }) }

  shift
}

// Returns false, and changes nothing, if the connection isn't waiting for an order.
pub fn Shift.give(edit self, order: Order) -> Bool {
  spec chain = Chain(old self, order.connection, order.ticks)
  claim result == (old @queue).has(order.connection)
  claim if not result { identical(self, old self) }

  // The log gains this order and then, for a hold, its ticked holds, all at the time on the clock.
  claim if result {
    @log[..old @log.size] == old @log
      and are_entries_for(
        @log[old @log.size..],
        order,
        if order.choice == :hold { chain.ticked } else { [] },
        old @now(),
      )
  }

  claim @evening == old @evening and @reports_heard >= old @reports_heard

  // What the order's card showed is what happens, unless another delay is reported.
  claim if result and @reports_heard == old @reports_heard and order.choice == :hold {
    @plan == chain.plan
  }

  claim if result and @reports_heard == old @reports_heard and order.choice == :go {
    @plan == old @plan
  }

  // Any connection that was safe, and now isn't, joins the queue.
  claim every other in connections {
    if is_missed(other, @plan) and not is_missed(other, old @plan) { @queue.has(other) }
  }

  // Nothing else joins it, and only an order or being saved takes a connection off it.
  claim every other in connections {
    if result and is_missed(other, @plan) and is_missed(other, old @plan) {
      @queue.has(other) == ((old @queue).has(other) and other != order.connection)
    }
  }

  if not @queue.has(order.connection) { return false }
  further = if order.choice == :hold {
    Chain(self, order.connection, order.ticks).ticked
  } else {
    []
  }

  log = @log + entries_for(order, further, @now())
  prove holds_in(log)
    == if order.choice == :hold {
      holds_in(@log) + [order.connection] + chain.ticked
    } else {
      holds_in(@log)
    }

  self = run_until_order_is_due(@evening, log, @still_let_go() + [order.connection], @reports_heard)

  true
}

// The connections whose order to go still stands. Such an order lapses once something else saves
// its connection, so the dispatcher is asked again if that's threatened afresh.
fn Shift.still_let_go(self) -> List<Connection> {
  claim every connection in result { is_missed(connection, @plan) and has_order(connection, @log) }
  claim every entry in @log { entry.choice == :go or not result.has(entry.connection) }

  connections.filter(connection => @plan.breaks(connection) and not @queue.has(connection))
}

spec fn are_entries_for(
  entries: [LoggedOrder],
  order: Order,
  further: [Connection],
  time: Minute,
) -> Bool {
  entries.size == 1 + further.size
    and entries[0] == LoggedOrder { connection: order.connection, choice: order.choice, time }
    and (every i, connection in further {
      entries[i + 1] == LoggedOrder { connection, choice: :hold, time, is_further: true }
    })
}

fn entries_for(order: Order, further: [Connection], time: Minute) -> List<LoggedOrder> {
  claim are_entries_for(result, order, further, time)

  var entries: List<LoggedOrder> = [
    LoggedOrder { connection: order.connection, choice: order.choice, time },
  ]
  for connection in further {
    entries.push(LoggedOrder { connection, choice: :hold, time, is_further: true })
  }

  entries
}

// Lets reports come in, one at a time, until a train needs an order before the next report.
// The `answered` connections stay out of the queue.
fn run_until_order_is_due(
  take evening: Evening,
  take log: List<LoggedOrder>,
  answered: [Connection],
  heard: Size,
) -> Shift {
  require heard <= evening.reports.size
  proved require every entry in log { connections.has(entry.connection) }
  proved require every later in 0..log.size {
    every earlier in 0..later {
      log[earlier].connection != log[later].connection or log[earlier].choice == :go
    }
  }

  proved require every connection in answered { has_order(connection, log) }

  claim result.log == log and result.evening == evening and result.reports_heard >= heard
  claim every connection in connections {
    result.queue.has(connection)
      == (is_missed(connection, result.plan) and not answered.has(connection))
  }

  holds = holds_in(log)
  var reports_heard = heard
  loop {
    plan = forecast(timetable, delays_in(evening.reports[..reports_heard]), holds)
    queue = open_connections(plan, answered)
    if reports_heard == evening.reports.size
        or (queue.size > 0 and deadline(queue[0]) < evening.reports[reports_heard].time()) {
      return Shift { evening, log, reports_heard, plan, queue }
    }

    reports_heard += 1
  }
}

fn deadline(connection: Connection) -> Minute {
  // An order is asked for while the train is still in the station.
  claim result < timetable[connection.onward].departs

  timetable[connection.onward].departs - notice_minutes
}

fn holds_in(log: [LoggedOrder]) -> List<Connection> {
  claim every entry in log {
    if entry.choice == :hold { result.has(entry.connection) }
  }

  claim every hold in result { is_ordered_to_wait(hold.onward, hold.feeder, log) }

  log.filter(entry => entry.choice == :hold).map(entry => entry.connection)
}

fn delays_in(reports: [Report]) -> List<Delay> {
  claim result.size == reports.size
  claim every i, report in reports { result[i] == report.delay }

  reports.map(report => report.delay)
}

pub fn Shift.is_over(self) -> Bool { @queue.is_empty() }

// The time on the clock, which is when the last train arrives once the shift is over.
pub fn Shift.now(self) -> Minute {
  // No train leaves while it's waiting for an order.
  claim every open in @queue { result < @plan.runs[open.onward].departs }

  // Every delay that has been reported by now is in the plan.
  claim every i, report in @evening.reports { i < @reports_heard or result < report.time() }

  if @queue.first() is some(next) { return deadline(next) }
  @plan.runs.map(run => run.arrives).max() else panic("the timetable has trains")
}

// The orders that would give this log again, for saving and for Undo. A chain is one of them.
pub fn Shift.orders(self) -> List<Order> {
  // Each begins at an entry that isn't a further hold, and no entry is lost or moved.
  claim result.map(order => (order.connection, order.choice))
    == @log.filter(entry => not entry.is_further).map(entry => (entry.connection, entry.choice))
  claim result.flat_map(order => [order.connection] + order.ticks)
    == @log.map(entry => entry.connection)

  var orders = List<Order>()
  for done, entry in @log {
    invariant orders.flat_map(order => [order.connection] + order.ticks)
      == @log[..done].map(seen => seen.connection)

    if entry.is_further {
      orders[orders.size - 1].ticks.push(entry.connection)
    } else {
      orders.push(Order { connection: entry.connection, choice: entry.choice })
    }
  }

  orders
}

pub fn Shift.holds(self) -> List<Connection> { holds_in(@log) }
pub fn Shift.reports(self) -> [Report] { @evening.reports[..@reports_heard] }

// Where the log has the order that settled a connection. Any earlier one was to go, and has lapsed.
pub fn Shift.last_order_for(self, connection: Connection) -> Size? {
  claim (result is not none) == has_order(connection, @log)
  claim if result is some(row) {
    @log[row].connection == connection and not has_order(connection, @log[row + 1..])
  }

  @log.find_last_where(entry => entry.connection == connection)
}

pub fn Shift.loss(self) -> Loss {
  claim every party in @evening.parties { party.fate(@plan) returns _ }
  claim result.stranded == all_stranded(@evening.parties, @plan)
  claim result.minutes == all_minutes(@evening.parties, @plan)

  total_loss(@evening.parties, @plan)
}

// How the evening would run if only the first `count` orders had been given.
pub fn Shift.plan_after(self, count: Size) -> Plan {
  require count <= @log.size
  claim if count == 0 { result == @plan_with([]) }
  claim if count == @log.size { result == @plan }

  // Those orders' holds are obeyed, and no later one is.
  claim every entry in @log[..count] {
    if entry.choice == :hold { not is_missed(entry.connection, result) }
  }

  claim every id, run in result.runs {
    if run.cause is :held(feeder) { is_ordered_to_wait(id, feeder, @log[..count]) }
  }

  @plan_with(holds_in(@log[..count]))
}

// How the evening would run with these holds in place of the dispatcher's, on what's known so far.
pub fn Shift.plan_with(self, holds: [Connection]) -> Plan {
  claim result == forecast(timetable, delays_in(@evening.reports[..@reports_heard]), holds)

  forecast(timetable, delays_in(@reports()), holds)
}

// How the evening would run if this connection and these further ones were held as well.
pub fn Shift.plan_holding(self, question: Connection, further: [Connection]) -> Plan {
  claim result == @plan_with(@holds() + [question] + further)
  claim every hold in @holds() + [question] + further { not is_missed(hold, result) }
  claim result.differs_only_by_waits(@plan)

  @plan_with(@holds() + [question] + further)
}
