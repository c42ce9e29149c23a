import ./dilemma { weigh }
import ./evening { Evening, Report }
import ./helpers { connection, from_express, late, reaching, to_last_mountain_train, wait_in }
import ./notes
import ./shift { Order, Shift }

// The express is due at 19:56 and comes at 20:16, so a hold makes the 20:05 leave at 20:20.
fn evening_with_bystanders() -> Evening {
  parties: List<Party> = [
    Party { size: 100, last_leg: reaching("Ex 577", :brno) },
    Party { size: 10, last_leg: reaching("Os 4811", :lipnicka), change: from_express },
    Party { size: 3, last_leg: reaching("Os 4811", :mlynce) },
    Party { size: 5, last_leg: reaching("Os 4810", :jasenec) },
    Party { size: 7, last_leg: reaching("Os 7111", :hute), change: to_last_mountain_train },
  ]

  Evening.of(99, parties, [Report { delay: late("Ex 577", 20), trouble: :deer }])
}

test "each group's loss is worked out for both choices" {
  dilemma = weigh(Shift(evening_with_bystanders()), from_express)
  expect wait_in(dilemma) == 15
  expect dilemma.stakes == [
    Stake { group: :changing, people: 10, hold: Loss { minutes: 150 }, go: Loss { minutes: 600 } },
    Stake { group: :loses_connection, people: 7, hold: Loss { stranded: 7 }, go: Loss {} },
    Stake { group: :aboard, people: 3, hold: Loss { minutes: 45 }, go: Loss {} },
    Stake { group: :other_trains, people: 5, hold: Loss { minutes: 70 }, go: Loss {} },
  ]
  expect dilemma.loss(:hold) == Loss { minutes: 265, stranded: 7 }
  expect dilemma.loss(:go) == Loss { minutes: 600 }
  expect notes.threatened(dilemma)
    == [to_last_mountain_train, connection("Os 4810", :jasenec, "Ex 580")]
}

// Os 4811 reaches Dubová at 20:52, so the last mountain train leaves 10 minutes late.
test "a ticked hold gets its people home, and they're counted with the delay that it costs them" {
  dilemma = weigh(Shift(evening_with_bystanders()), from_express, ticks: [to_last_mountain_train])
  expect wait_in(dilemma) == 15
  expect dilemma.loss(:hold) == Loss { minutes: 265 + 7 * 10 }
  expect dilemma.loss(:go) == Loss { minutes: 600 }

  // Its coaches then get back to Dubová at 21:42, a minute after Os 4813 has left.
  expect notes.threatened(dilemma)
    == [connection("Os 4810", :jasenec, "Ex 580"), connection("Os 7112", :dubova, "Os 4813")]
}

// They missed the 19:05, so they're on the 20:05 when it's held for 15 minutes.
test "people who missed an earlier train are among those riding the held one" {
  missed = connection("Ex 575", :jasenec, "Os 4809")
  parties: List<Party> = [
    Party { size: 4, last_leg: reaching("Os 4809", :lipnicka), change: missed },
  ]
  reports = [late("Ex 575", 20), late("Ex 577", 20)].map(delay => Report { delay, trouble: :deer })
  var shift = Shift(Evening.of(99, parties, reports))
  while shift.queue[0] != from_express {
    _ = shift.give(Order { connection: shift.queue[0], choice: :go })
  }

  expect weigh(shift, from_express).stakes
    == [Stake { group: :aboard, people: 4, hold: Loss { minutes: 4 * 15 }, go: Loss {} }]
}
