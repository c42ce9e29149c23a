import ./evening { EveningNumber }
import ./helpers { Pick, connection, finished_shift, late, reaching }
import ./running { forecast }
import ./timetable { timetable }

fn band_after(minutes: Size) -> Band {
  party = Party { size: 3, last_leg: reaching("Ex 571", :jasenec) }
  tally = Punctuality([party], forecast(timetable, [late("Ex 571", minutes)], []))
  Band.all.first_where(band => tally.people(band) == 3) else panic("they're in no band")
}

test band_after {
  0   => :on_time
  5   => :on_time
  6   => :slightly_late
  15  => :slightly_late
  16  => :late
  59  => :late
  60  => :an_hour_late
  200 => :an_hour_late
}

test divide {
  0, 7         => 0
  1, 21        => 0
  1, 20        => 1
  1, 4         => 3
  29_892, 3580 => 83
  29_893, 3580 => 84
}

test "the stranded are in no band of the delayed, and don't bring the average down" {
  last_train = connection("Ex 579", :jasenec, "Os 5313")
  parties: List<Party> = [
    Party { size: 10, last_leg: reaching("Ex 579", :jasenec) },
    Party { size: 20, last_leg: reaching("Ex 571", :jasenec) },
    Party { size: 50, last_leg: reaching("Os 5313", :breziny), change: last_train },
  ]

  tally = Punctuality(parties, forecast(timetable, [late("Ex 579", 24), late("Ex 571", 3)], []))
  expect tally.travelled == 80 and tally.counts == [20, 0, 10, 0, 50]
  expect Band.all.map(band => tally.share(band)) == [250, 0, 125, 0, 625]

  // That's 240 minutes and 60, among 30 people.
  expect tally.average_delay() == 100
}

test "any shift agrees with a list of every passenger" (number: EveningNumber, picks: [Pick]) {
  shift = finished_shift(number, picks)
  var lateness = List<Int>(), stranded = 0
  for party in shift.evening.parties {
    match party.fate(shift.plan) {
      :arrives(_, minutes_late) => lateness.grow_by(party.size, minutes_late)
      :stranded => stranded += party.size
    }
  }

  tally = Punctuality(shift.evening.parties, shift.plan)
  expect tally.counts == [
    lateness.count(minutes => minutes <= 5),
    lateness.count(minutes => 6 <= minutes <= 15),
    lateness.count(minutes => 16 <= minutes <= 59),
    lateness.count(minutes => minutes >= 60),
    stranded,
  ]
  expect tally.travelled == lateness.size + stranded
  expect tally.minutes == shift.loss().minutes and stranded == shift.loss().stranded
  expect (tally.average_delay() * lateness.size - 10 * lateness.sum()).abs() * 2 <= lateness.size
}
