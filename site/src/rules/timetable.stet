// The published timetable for the evening. It repeats every hour, until each line closes.
import ./network { Direction, Line, Section, Station }

// Minutes since midnight.
pub type Minute = Int

pub fn at(hour: Int, minute: Int) -> Minute { hour * 60 + minute }

pub fn clock_text(time: Minute) -> Text {
  "{time.floor_div(60).floor_mod(24).zero_pad(2)}:{time.floor_mod(60).zero_pad(2)}"
}

// One trip from end to end of a line. `hour` is the hour in which it sets out, and `unit` says
// which of the line's sets of coaches works it.
pub data Train { line: Line, direction: Direction, hour: Int, unit: Int }

// As on Czech railways, one direction has the odd numbers and the other has the even ones.
pub fn Train.number(self) -> Int {
  series = match @line {
    :main => 570
    :river => 4800
    :spa => 5300
    :mountain => 7100
  }

  series + 2 * (@hour - 15) + (if @direction == :down { 1 } else { 0 })
}

// "Os" is short for osobní vlak, which is a stopping train.
pub fn Train.name(self) -> Text { "{if @line == :main { "Ex" } else { "Os" }} {@number()}" }

pub fn Train.origin(self) -> Station { @line.stations(@direction)[0] }

pub fn Train.terminus(self) -> Station {
  @line.stations(@direction).last() else panic("a line has stations")
}

pub fn Train.shares_unit(self, other: Train) -> Bool { @line == other.line and @unit == other.unit }

// A train's published run through one section.
pub data Leg { train: Train, section: Section, departs: Minute }

// A leg's position in the timetable.
pub type LegId = Size

pub fn Leg.arrives(self) -> Minute { @departs + @section.minutes }

pub fn Leg.from(self) -> Station {
  if @train.direction == :down { @section.near } else { @section.far }
}

pub fn Leg.to(self) -> Station {
  if @train.direction == :down { @section.far } else { @section.near }
}

// A service runs in every hour from `first` to `last`. It leaves each of its stations at the given
// minutes after the start of that hour.
data Service { line: Line, direction: Direction, first: Int, last: Int, minutes: List<Int> }

const services: List<Service> = [
  Service { line: :main, direction: :down, first: 15, last: 20, minutes: [52, 118] },
  Service { line: :main, direction: :up, first: 16, last: 21, minutes: [7, 61] },
  Service { line: :river, direction: :down, first: 17, last: 22, minutes: [5, 16, 29, 41] },
  Service { line: :river, direction: :up, first: 17, last: 22, minutes: [2, 16, 28, 39] },
  Service { line: :spa, direction: :down, first: 17, last: 21, minutes: [9, 19, 32, 44] },
  Service { line: :spa, direction: :up, first: 17, last: 21, minutes: [5, 18, 31, 43] },
  Service { line: :mountain, direction: :down, first: 17, last: 20, minutes: [46, 56] },
  Service { line: :mountain, direction: :up, first: 18, last: 21, minutes: [14, 27] },
]

// Every leg of the evening, in order of departure.
pub const timetable: List<Leg> = services.flat_map(legs_of).sorted_by(leg => leg.departs)

pub proof fn timetable_is_in_order() {
  claim every later in 0..timetable.size {
    every earlier in 0..=later { timetable[earlier].departs <= timetable[later].departs }
  }
}

fn legs_of(service: Service) -> List<Leg> {
  var legs = List<Leg>()
  for hour in service.first..=service.last {
    train = Train {
      line: service.line,
      direction: service.direction,
      hour,
      unit: service.unit(hour),
    }

    for i, section in service.line.sections(service.direction) {
      legs.push(Leg { train, section, departs: at(hour, service.minutes[i]) })
    }
  }

  legs
}

// The river and spa lines have two sets of coaches that take turns, the mountain line has one, and
// each express has its own.
fn Service.unit(self, hour: Int) -> Int {
  turn = if @direction == :down { 0 } else { 1 }
  match @line {
    :main => hour * 2 + turn
    :river | :spa => (hour + turn) % 2
    :mountain => 0
  }
}

pub fn Train.legs(self) -> List<LegId> {
  claim every id in result { id < timetable.size and timetable[id].train == self }

  var ids = List<LegId>()
  for id, leg in timetable {
    if leg.train == self { ids.push(id) }
  }

  ids
}

// The trip that the same coaches work after this one.
pub fn Train.next_trip(self) -> Train? {
  last = try @legs().last()
  timetable[last + 1..].first_where(leg => leg.train.shares_unit(self))?.train
}

// Whether no later train leaves the same station in the same direction today.
pub fn is_last_of_day(id: LegId) -> Bool {
  not timetable[id + 1..].any(later => later.goes_same_way(timetable[id]))
}

pub fn Leg.goes_same_way(self, other: Leg) -> Bool {
  // To a passenger, that means leaving the same station for the same next stop.
  claim result == (@from() == other.from() and @to() == other.to())

  @section == other.section and @train.direction == other.train.direction
}
