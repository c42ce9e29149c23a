// Lemmas that add a card's lines up to its totals.
part of stakes

proof fn extra_is_the_rest(members: [Party], hold: Plan, go: Plan) {
  spec either_way =
    members.sum(party => min(minutes_lost_by(party, hold), minutes_lost_by(party, go)))
  claim members.sum(party => max(0, extra_minutes(party, hold, go)))
    == members.sum(party => minutes_lost_by(party, hold)) - either_way
  claim members.sum(party => max(0, extra_minutes(party, go, hold)))
    == members.sum(party => minutes_lost_by(party, go)) - either_way
}

proof fn line_differs_by_extra(stake: Stake, members: [Party], hold: Plan, go: Plan) {
  require stake.is_true_of(members, hold, go)
  claim stake.hold.minutes - stake.go.minutes
    == members.sum(party => extra_minutes(party, hold, go))
}

// If each line is the sum for its own group, then together they're the sum for all of their groups.
proof fn lines_add_up(
  stakes: [Stake],
  parties: [Party],
  group: fn(Party) -> Group,
  line: fn(Stake) -> Int,
  cost: fn(Party) -> Int,
) {
  require are_distinct(stakes)
  require every stake in stakes {
    line(stake) == parties.filter(party => group(party) == stake.group).sum(cost)
  }

  claim stakes.sum(line)
    == parties.sum(party => if stakes.any(stake => stake.group == group(party)) {
      cost(party)
    } else {
      0
    })

  if stakes.size > 0 {
    lines_add_up(stakes[..stakes.size - 1], parties, group, line, cost)
  }
}

proof fn cards_add_up(
  stakes: [Stake],
  affected: [Party],
  connection: Connection,
  hold: Plan,
  go: Plan,
) {
  require are_lines_for(stakes, affected, connection, hold, go)
  claim stakes.sum(stake => stake.hold.stranded) == affected.sum(party => stranded_in(party, hold))
  claim stakes.sum(stake => stake.go.stranded) == affected.sum(party => stranded_in(party, go))
  claim stakes.sum(stake => stake.hold.minutes - stake.go.minutes)
    == affected.sum(party => extra_minutes(party, hold, go))

  lines_add_up(
    stakes,
    affected,
    party => group_of(party, connection, hold, go),
    stake => stake.hold.stranded,
    party => stranded_in(party, hold),
  )
  lines_add_up(
    stakes,
    affected,
    party => group_of(party, connection, hold, go),
    stake => stake.go.stranded,
    party => stranded_in(party, go),
  )
  prove every stake in stakes {
    stake.hold.minutes - stake.go.minutes
      == affected
        .filter(party => group_of(party, connection, hold, go) == stake.group)
        .sum(party => extra_minutes(party, hold, go))
  } by {
    line_differs_by_extra(
      stake,
      affected.filter(party => group_of(party, connection, hold, go) == stake.group),
      hold,
      go,
    )
  }

  lines_add_up(
    stakes,
    affected,
    party => group_of(party, connection, hold, go),
    stake => stake.hold.minutes - stake.go.minutes,
    party => extra_minutes(party, hold, go),
  )
}
