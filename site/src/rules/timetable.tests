import ./helpers { leaving }

expect clock_text(at(17, 5)) == "17:05"
expect clock_text(at(24, 12)) == "00:12"

test "a river train calls at every station" {
  train = timetable[leaving("Os 4805", :jasenec)].train
  calls = train.legs().map(id => "{timetable[id].to().title} {clock_text(timetable[id].arrives())}")
  expect calls == ["Lipnička 17:15", "Mlýnce 17:26", "Dubová 17:40", "Kamenný Brod 17:54"]
}

test "coaches always set out from the station where they last arrived" {
  for id, leg in timetable {
    before = timetable[..id].last_where(other => other.train.shares_unit(leg.train)) else continue
    expect before.to() == leg.from() and before.arrives() < leg.departs
  }
}

fn next_trip(name: Str, station: Station) -> Text? {
  timetable[leaving(name, station)].train.next_trip()?.name()
}

test "a branch train turns round for its next trip, and an express has none" {
  expect next_trip("Os 4805", :jasenec) == "Os 4806"
  expect next_trip("Os 4806", :kamenny_brod) == "Os 4809"
  expect next_trip("Os 4815", :jasenec) is none
  expect next_trip("Ex 571", :praha) is none
}

test "the lines close at different times" {
  expect is_last_of_day(leaving("Os 7111", :dubova))
  expect is_last_of_day(leaving("Os 5313", :jasenec))
  expect not is_last_of_day(leaving("Os 4813", :jasenec))
  expect is_last_of_day(leaving("Os 4815", :jasenec))
}
