import ./chain { Chain }
import ./dilemma { Dilemma }
import ./evening { Evening, EveningNumber, Report }
import ./network { Station }
import ./passengers { Loss, Party, total_loss }
import ./running { Connection, Delay, forecast }
import ./shift { Choice, Order, Shift }
import ./timetable { LegId, timetable }

// The leg on which the named train leaves a station.
pub fn leaving(train: Str, station: Station) -> LegId {
  timetable.find_where(leg => leg.train.name() == train and leg.from() == station)
    else panic("no such departure")
}

// The leg on which the named train reaches a station.
pub fn reaching(train: Str, station: Station) -> LegId {
  timetable.find_where(leg => leg.train.name() == train and leg.to() == station)
    else panic("no such arrival")
}

pub fn connection(feeder: Str, station: Station, onward: Str) -> Connection {
  Connection { feeder: reaching(feeder, station), onward: leaving(onward, station) }
}

// An express that reaches the junction late.
pub fn late(express: Str, minutes: Size) -> Delay {
  Delay { leg: reaching(express, :jasenec), minutes }
}

pub const from_express = connection("Ex 577", :jasenec, "Os 4811")
pub const to_last_mountain_train = connection("Os 4811", :dubova, "Os 7111")

// Holding Os 4811 for 15 minutes helps ten people, and strands seven unless Os 7111 waits 10 too.
pub fn evening_of_two_holds() -> Evening {
  parties: List<Party> = [
    Party { size: 100, last_leg: reaching("Ex 577", :jasenec) },
    Party { size: 10, last_leg: reaching("Os 4811", :lipnicka), change: from_express },
    Party { size: 7, last_leg: reaching("Os 7111", :hute), change: to_last_mountain_train },
  ]

  Evening.of(99, parties, [Report { delay: late("Ex 577", 20), trouble: :deer }])
}

// What the evening loses with just these holds, once every delay is in.
pub fn loss_with(evening: Evening, holds: [Connection]) -> Loss {
  delays = evening.reports.map(report => report.delay)
  total_loss(evening.parties, forecast(timetable, delays, holds))
}

// How much later the train leaves if it's held.
pub fn wait_in(dilemma: Dilemma) -> Int {
  onward = dilemma.connection.onward
  dilemma.hold.runs[onward].departs - dilemma.go.runs[onward].departs
}

// Which connection in the queue to answer, and how. Each bit of `ticks` ticks one row of its list.
pub data Pick { position: u8, choice: Choice, ticks: u16 = 0 }

// Goes down the list as the dispatcher would, and ticks the rows whose bits are set.
fn tick_rows(shift: Shift, question: Connection, bits: u16) -> List<Connection> {
  var ticks = List<Connection>(), rows = Chain(shift, question, []).rows, position = 0
  while position < rows.size {
    if (bits >> position) & 1 == 1 {
      ticks.push(rows[position].connection)
      rows = Chain(shift, question, ticks).rows
    }

    position += 1
  }

  ticks
}

// An order, with the shift as it stood before it and after it.
pub data Turn { before: Shift, order: Order, after: Shift }

// Works a whole shift. Once the picks run out, it holds the most urgent train each time.
pub fn turns_of(number: EveningNumber, picks: [Pick]) -> List<Turn> {
  var shift = Shift(Evening(number)), turns = List<Turn>()
  while not shift.is_over() {
    pick = picks.get(turns.size) else Pick { position: 0, choice: :hold }
    before = copy shift
    question = before.queue[Int(pick.position) % before.queue.size]
    ticks = tick_rows(before, question, pick.ticks)
    order = Order { connection: question, choice: pick.choice, ticks }

    if not shift.give(order) { panic("an order for a connection in the queue was refused") }
    turns.push(Turn { before, order, after: shift })
  }

  turns
}

pub fn finished_shift(number: EveningNumber, picks: [Pick]) -> Shift {
  turns_of(number, picks).last()?.after else panic("every evening needs an order")
}
