// The made-up passenger counts, and the connections that the timetable promises.
import random { Rng }
import ./network { Direction, Line, Station }
import ./passengers { Party }
import ./running { Connection, change_minutes }
import ./timetable { Leg, LegId, timetable }

// A train that leaves later than this after an arrival isn't advertised as its connection.
const longest_connection = 30

// A change that people make every hour, and how many make it at an ordinary time of the evening.
data Flow { station: Station, from: (Line, Direction), to: (Line, Direction), people: Int }

const flows: List<Flow> = [
  Flow { station: :jasenec, from: (:main, :down), to: (:river, :down), people: 31 },
  Flow { station: :jasenec, from: (:main, :down), to: (:spa, :down), people: 20 },
  Flow { station: :jasenec, from: (:main, :up), to: (:river, :down), people: 20 },
  Flow { station: :jasenec, from: (:main, :up), to: (:spa, :down), people: 17 },
  Flow { station: :jasenec, from: (:river, :up), to: (:main, :up), people: 10 },
  Flow { station: :jasenec, from: (:spa, :up), to: (:main, :up), people: 9 },
  Flow { station: :dubova, from: (:river, :down), to: (:mountain, :down), people: 7 },
  Flow { station: :dubova, from: (:mountain, :up), to: (:river, :down), people: 4 },
]

// How many get off at a station without having changed trains, at an ordinary time of the evening.
table getting_off(station: Station, line: Line, direction: Direction) -> Int {
  :praha or :brno                | _     | _     => 150
  :jasenec                       | :main | _     => 15
  :jasenec                       | _     | _     => 30
  :kamenny_brod or :lazne_vresna | _     | _     => 22
  :mlynce or :breziny            | _     | :down => 16
  :cerna_skala                   | _     | _     => 12
  _                              | _     | :down => 9
  _                              | _     | :up   => 5
}

// How busy the trains are in each hour, as a percentage of the ordinary.
table busyness(hour: Int) -> Int {
  18   => 110
  19   => 95
  20   => 80
  21   => 65
  22   => 55
  else => 125
}

fn service_of(leg: Leg) -> (Line, Direction) { (leg.train.line, leg.train.direction) }

// Each connection with its usual number of passengers, in the order that the onward trains leave.
const changes: List<(Connection, Int)> = find_changes()

pub const connections: List<Connection> = changes.map(change => change.0)

pub spec fn leaves_no_later(a: Connection, b: Connection) -> Bool {
  a.onward < timetable.size
    and b.onward < timetable.size
    and timetable[a.onward].departs <= timetable[b.onward].departs
}

// The build works this out, since a proof can't run `find_changes`.
const are_connections_in_order: Bool = are_in_order(connections)

pub proof fn connections_are_in_order() {
  claim every later in 0..connections.size {
    every earlier in 0..=later { leaves_no_later(connections[earlier], connections[later]) }
  }

  prove are_connections_in_order
}

fn are_in_order(list: [Connection]) -> Bool {
  claim if result {
    every later in 0..list.size {
      every earlier in 0..=later { leaves_no_later(list[earlier], list[later]) }
    }
  }

  if list.any(connection => connection.onward >= timetable.size) { return false }
  for i in 1..list.size {
    if timetable[list[i - 1].onward].departs > timetable[list[i].onward].departs { return false }
  }

  true
}

// The build works this out too.
const are_connections_distinct: Bool = are_distinct(connections)

pub proof fn connection_is_listed_once(position: Size) {
  require position < connections.size
  claim not connections[..position].has(connections[position])

  prove are_connections_distinct
}

fn are_distinct(list: [Connection]) -> Bool {
  claim if result {
    every i, connection in list { not list[..i].has(connection) }
  }

  for i, connection in list {
    if list[..i].has(connection) { return false }
  }

  true
}

fn find_changes() -> List<(Connection, Int)> {
  var found = List<(Connection, Int)>()
  for onward, leaving in timetable {
    for feeder, arriving in timetable[..onward] {
      wait = leaving.departs - arriving.arrives()
      if arriving.to() != leaving.from() or wait < change_minutes or wait > longest_connection {
        continue
      }

      flow = flows.first_where(
        flow => flow.station == leaving.from()
          and flow.from == service_of(arriving)
          and flow.to == service_of(leaving)
      ) else continue
      found.push((Connection { feeder, onward }, flow.people))
    }
  }

  found
}

// Whether the party makes no change, or one that the timetable promises, to the train that takes
// it the rest of the way.
pub fn is_advertised(party: Party) -> Bool {
  change = party.change else return true
  connections.has(change) and is_ride(change.onward, party.last_leg)
}

fn is_ride(first: LegId, last: LegId) -> Bool {
  first <= last < timetable.size and timetable[first].train == timetable[last].train
}

// Everyone who travels in one evening.
pub fn draw_parties(edit rng: Rng) -> List<Party> {
  claim result.all(is_advertised)

  var parties = List<Party>()
  for id, leg in timetable {
    usual = getting_off(leg.to(), leg.train.line, leg.train.direction)
    parties.push(Party { size: vary(usual, leg, 30, edit rng), last_leg: id })
  }

  for (change, usual) in changes {
    people = vary(usual, timetable[change.onward], 65, edit rng)
    parties.append(by_destination(people, change, edit rng))
  }

  parties
}

// The usual number for the hour, give or take `spread` percent, and never fewer than two.
fn vary(usual: Int, leg: Leg, spread: Int, edit rng: Rng) -> Size {
  percent = 100 - spread + rng.below(2 * spread + 1)
  max(2, usual * busyness(leg.departs / 60) * percent / 10_000)
}

// Sends each of the people who make a change to one of the onward train's later stops.
fn by_destination(people: Size, change: Connection, edit rng: Rng) -> List<Party> {
  claim every party in result {
    party.change == change and is_ride(change.onward, party.last_leg)
  }

  stops: List<LegId> = timetable[change.onward].train.legs().filter(id => id >= change.onward)
  var parties = stops.map(last_leg => Party { size: 0, last_leg, change })
  for _ in 0..people { parties[rng.below(stops.size)].size += 1 }

  parties.filter(party => party.size > 0)
}
