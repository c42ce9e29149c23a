import ./helpers { connection, late, reaching }
import ./running { Delay, forecast }
import ./timetable { timetable }

fn changing(size: Size, express: Str, train: Str) -> Party {
  Party { size, last_leg: reaching(train, :breziny), change: connection(express, :jasenec, train) }
}

test "people who miss a connection take the next train, an hour later" {
  plan = forecast(timetable, [late("Ex 571", 20)], [])
  party = changing(7, "Ex 571", "Os 5305")
  expect party.fate(plan) == :arrives(reaching("Os 5307", :breziny), 60)
  expect total_loss([party], plan) == Loss { minutes: 420 }
}

test "if the express is over an hour late, they miss the next train too" {
  plan = forecast(timetable, [late("Ex 571", 70)], [])
  expect total_loss([changing(1, "Ex 571", "Os 5305")], plan) == Loss { minutes: 120 }
}

test "a hold trades their hour for a few minutes from everyone" {
  plan = forecast(timetable, [late("Ex 571", 20)], [connection("Ex 571", :jasenec, "Os 5305")])
  aboard = Party { size: 30, last_leg: reaching("Os 5305", :olsany) }

  // It leaves 11 minutes late, and wins one back between Olšany and Březiny.
  expect total_loss([changing(7, "Ex 571", "Os 5305"), aboard], plan)
    == Loss { minutes: 7 * 10 + 30 * 11 }
}

test "people who miss the last train are stranded, and add no minutes" {
  plan = forecast(timetable, [late("Ex 579", 20)], [])
  getting_off = Party { size: 10, last_leg: reaching("Ex 579", :jasenec) }
  expect total_loss([changing(7, "Ex 579", "Os 5313"), getting_off], plan)
    == Loss { minutes: 200, stranded: 7 }
}

test "people are stranded too if they miss their own train and then the last" {
  plan = forecast(timetable, [late("Ex 577", 70)], [])
  expect total_loss([changing(7, "Ex 577", "Os 5311")], plan) == Loss { stranded: 7 }
}

test "an earlier train that's running late gets people home after the last has gone" {
  plan = forecast(
    timetable,
    [late("Ex 580", 90), Delay { leg: reaching("Os 4812", :jasenec), minutes: 20 }],
    [],
  )
  party = Party {
    size: 5,
    last_leg: reaching("Ex 582", :praha),
    change: connection("Os 4812", :jasenec, "Ex 582"),
  }

  // It leaves at 22:30 and arrives at 23:32, where theirs was due at 23:05.
  expect party.fate(plan) == :arrives(reaching("Ex 580", :praha), 27)
}

expect Loss { minutes: 9000 }.rank() < Loss { stranded: 1 }.rank()
expect Loss { minutes: 5 }.rank() < Loss { minutes: 6 }.rank()
