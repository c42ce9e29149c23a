import ./network { Station }
import ./running { Connection, Delay }
import ./timetable { LegId, timetable }

// The leg on which the named train leaves a station.
pub fn leaving(train: Str, station: Station) -> LegId {
  timetable.find_where(leg => leg.train.name() == train and leg.from() == station)
    else panic("no such departure")
}

// The leg on which the named train reaches a station.
pub fn reaching(train: Str, station: Station) -> LegId {
  timetable.find_where(leg => leg.train.name() == train and leg.to() == station)
    else panic("no such arrival")
}

pub fn connection(feeder: Str, station: Station, onward: Str) -> Connection {
  Connection { feeder: reaching(feeder, station), onward: leaving(onward, station) }
}

// An express that reaches the junction late.
pub fn late(express: Str, minutes: Size) -> Delay {
  Delay { leg: reaching(express, :jasenec), minutes }
}
