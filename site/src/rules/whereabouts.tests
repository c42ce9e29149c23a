import ./helpers { connection, late }
import ./running { forecast }
import ./timetable { at, timetable }

test "the opposing train stands at the loop while the held one is on the single track" {
  plan = forecast(timetable, [late("Ex 571", 20)], [connection("Ex 571", :jasenec, "Os 4805")])
  on_river = sightings(plan, F64(at(17, 36))).filter(seen => seen.leg.train.line == :river)
  expect on_river.map(
    seen => (seen.leg.train.name(), seen.leg.from(), seen.progress, seen.minutes_late)
  ) == [("Os 4805", :lipnicka, some(0.5), 15), ("Os 4804", :mlynce, none, 14)]
}

test "no set of coaches is ever in two places" {
  plan = forecast(timetable, [late("Ex 571", 70)], [connection("Ex 571", :jasenec, "Os 4805")])
  for time in at(16, 0)..at(24, 0) {
    seen = sightings(plan, F64(time))
    expect seen.all(one => seen.count(other => other.leg.train.shares_unit(one.leg.train)) == 1)
  }
}
