import ./helpers { connection, late, leaving, reaching }
import ./network { Station }
import ./timetable { at, clock_text, timetable }

fn Plan.leaves(self, train: Str, station: Station) -> Text {
  clock_text(@runs[leaving(train, station)].departs)
}

test "with no delays, everything runs to the timetable" {
  plan = forecast(timetable, [], [])
  expect plan.runs.all(run => run.late_leaving() == 0 and run.late_arriving() == 0)
}

test "a late express delays no branch train unless one is held" {
  plan = forecast(timetable, [late("Ex 571", 20)], [])
  expect plan.leaves("Ex 571", :jasenec) == "17:17"
  expect plan.runs.all(run => run.leg.train.name() == "Ex 571" or run.late_arriving() == 0)
  expect not plan.keeps(connection("Ex 571", :jasenec, "Os 4805"))
}

test "four minutes are just enough to change" {
  change = connection("Ex 571", :jasenec, "Os 4805")
  expect forecast(timetable, [late("Ex 571", 5)], []).keeps(change)
  expect not forecast(timetable, [late("Ex 571", 6)], []).keeps(change)
}

test "a hold spreads to the opposing train and to the next trip" {
  plan = forecast(timetable, [late("Ex 571", 20)], [connection("Ex 571", :jasenec, "Os 4805")])
  expect plan.leaves("Os 4805", :jasenec) == "17:20"

  // It reaches Mlýnce at 17:41, where the opposing train has been waiting since 17:27.
  expect plan.leaves("Os 4804", :mlynce) == "17:42"
  expect plan.runs[leaving("Os 4804", :mlynce)].cause == :single_track(reaching("Os 4805", :mlynce))

  // It wins back two minutes at Mlýnce and one on each of the last two sections.
  expect plan.runs[reaching("Os 4805", :kamenny_brod)].arrives == at(18, 5)
  expect plan.leaves("Os 4806", :kamenny_brod) == "18:09"
}

// A second opinion, which moves the trains a minute at a time and shares no code with `forecast`.
fn departures_by_the_minute(delays: [Delay], holds: [Connection]) -> List<Int> {
  var departures = List.filled(timetable.size, -1), arrivals = List.filled(timetable.size, 99_999)
  var now = at(15, 0)
  while departures.has(-1) {
    for id, leg in timetable {
      if departures[id] != -1 or now < leg.departs or must_wait(id, now, arrivals, holds) {
        continue
      }

      departures[id] = now
      arrivals[id] = max(now + leg.section.fastest, leg.departs + leg.section.minutes)
      for delay in delays {
        if delay.leg == id { arrivals[id] += delay.minutes }
      }
    }

    now += 1
  }

  departures
}

fn must_wait(id: Int, now: Int, arrivals: [Int], holds: [Connection]) -> Bool {
  leg = timetable[id]
  for other_id, other in timetable {
    if other.departs >= leg.departs { break }
    since = now - arrivals[other_id]
    if since >= 4 { continue }
    if other.section == leg.section and leg.section.line != :main and since < 1 { return true }
    if other.train == leg.train and since < 1 { return true }
    if other.train != leg.train and other.train.shares_unit(leg.train) { return true }
  }

  holds.any(hold => hold.onward == id and now < arrivals[hold.feeder] + 4)
}

type Lateness = Size where it <= 90

test "the forecast agrees with trains that are moved minute by minute" (
  lost: List<(u8, Lateness)>,
  held: List<u8>,
) {
  delays = lost.map(((id, minutes)) => Delay { leg: Int(id) * 7 % timetable.size, minutes })
  holds = held.filter_map(id => change_from(Int(id) * 7 % timetable.size))
  expected = departures_by_the_minute(delays, holds)
  expect forecast(timetable, delays, holds).runs.map(run => run.departs) == expected
}

test "two delays on one leg add up, in either order" {
  delays = [late("Ex 571", 20), late("Ex 573", 3), late("Ex 571", 7)]
  plan = forecast(timetable, delays, [])
  expect plan.runs[reaching("Ex 571", :jasenec)].arrives == at(16, 56) + 27
  expect plan == forecast(timetable, delays.reversed(), [])
}

fn change_from(feeder: LegId) -> Connection? {
  arrival = timetable[feeder]
  onward = try timetable.find_where(
    leg => leg.from() == arrival.to()
      and leg.train.line != arrival.train.line
      and leg.departs > arrival.arrives()
  )
  Connection { feeder, onward }
}
