// The lines of the two cards: who is affected by an order, and what they lose under each choice.
// The spec functions that the claims use are at the end.
import ./passengers {
  Loss, Party, is_stranded, minutes_lost_by, next_departure, stranded_in, total_loss,
}
import ./running { Connection, Plan }
import ./shift { Choice, is_missed }
import ./timetable { timetable }

part proofs/stakes

// The ways in which an order can reach someone. Each passenger is in the first that fits.
// The `stranded_either_way` are changing to the same departure, off another train.
pub type Group =
  | changing
  | loses_connection
  | gains_connection
  | stranded_either_way
  | aboard
  | other_trains

// What one group of passengers loses under each choice.
pub data Stake { group: Group, people: Int, hold: Loss, go: Loss }

pub fn Stake.loss(self, choice: Choice) -> Loss {
  if choice == :hold { @hold } else { @go }
}

// One line for each group that has anyone in it.
pub fn stakes_among(parties: [Party], connection: Connection, hold: Plan, go: Plan) -> List<Stake> {
  claim are_lines_for(
    result,
    parties.filter(party => is_affected(party, connection, hold, go)),
    connection,
    hold,
    go,
  )
  claim count_the_stranded(result, parties, connection, hold, go)
  claim hide_nothing(result, parties, hold, go)

  // Those who are stranded either way are in both cards' stranded, and add no minutes to either.
  claim every stake in result {
    if stake.group == :stranded_either_way { stake.is_all_stranded() }
  }

  affected = affected_among(parties, connection, hold, go)
  stakes = stakes_by_group(affected, connection, hold, go)
  proof cards_add_up(stakes, affected, connection, hold, go)

  // The stranded whom a card has to count are just those among the affected.
  prove every party in parties {
    if is_affected(party, connection, hold, go) {
      stranded_on_card(party, connection, hold, go) == stranded_in(party, hold)
        and stranded_on_card(party, connection, go, hold) == stranded_in(party, go)
    } else {
      stranded_on_card(party, connection, hold, go) == 0
        and stranded_on_card(party, connection, go, hold) == 0
    }
  }

  stakes
}

fn affected_among(parties: [Party], connection: Connection, hold: Plan, go: Plan) -> List<Party> {
  claim result == parties.filter(party => is_affected(party, connection, hold, go))

  parties.filter(
    party => party.change == connection
      or party.loss_under(hold) != party.loss_under(go)
      or (party.change is some(change) and strands_either_way(change, connection, hold, go))
  )
}

// Whether it's another connection to the same departure, whose people can't get home either way.
pub fn strands_either_way(other: Connection, connection: Connection, hold: Plan, go: Plan) -> Bool {
  other != connection
    and other.onward == connection.onward
    and next_departure(hold, other) is none
    and next_departure(go, other) is none
}

fn stakes_by_group(affected: [Party], connection: Connection, hold: Plan, go: Plan) -> List<Stake> {
  claim are_lines_for(result, affected, connection, hold, go)
  claim every stake in result {
    if stake.group == :stranded_either_way { stake.is_all_stranded() }
  }

  var stakes = List<Stake>()
  for done, group in Group.all {
    // So far there's a true line for each of the first `done` groups that has anyone in it.
    invariant every stake in stakes { Int(stake.group) < done }
    invariant every party in affected {
      if Int(group_of(party, connection, hold, go)) < done {
        any stake in stakes { stake.group == group_of(party, connection, hold, go) }
      }
    }

    invariant every stake in stakes {
      stake.is_true_of(
        affected.filter(party => group_of(party, connection, hold, go) == stake.group),
        hold,
        go,
      )
    }

    members = affected.filter(party => group_of(party, connection, hold, go) == group)
    if not members.is_empty() { stakes.push(stake_of(group, members, hold, go)) }
  }

  stakes
}

// People off a late train are shown with their whole delay. Bystanders are only shown with what
// this order adds, since they may be late already because of an earlier one.
fn stake_of(group: Group, members: [Party], hold: Plan, go: Plan) -> Stake {
  claim result.group == group and result.is_true_of(members, hold, go)
  claim if group == :stranded_either_way
      and members.all(party => is_stranded_either_way(party, hold, go)) {
    result.is_all_stranded()
  }

  lost_either_way = if group is :changing | :gains_connection | :stranded_either_way {
    0
  } else {
    members.sum(party => min(party.loss_under(hold).minutes, party.loss_under(go).minutes))
  }

  // The proof is much quicker with this step.
  prove group is :changing | :gains_connection | :stranded_either_way
    or lost_either_way
      == members.sum(party => min(minutes_lost_by(party, hold), minutes_lost_by(party, go)))
  proof extra_is_the_rest(members, hold, go)
  discount = Loss { minutes: lost_either_way }
  Stake {
    group,
    people: members.sum(party => party.size),
    hold: total_loss(members, hold).minus(discount),
    go: total_loss(members, go).minus(discount),
  }
}

fn group_of(party: Party, connection: Connection, hold: Plan, go: Plan) -> Group {
  claim (result == :changing) == (party.change == connection)
  claim (result == :gains_connection)
    == (party.change is some(change)
      and change != connection
      and is_missed(change, go)
      and not is_missed(change, hold))
  claim (result == :loses_connection)
    == (party.change is some(change)
      and change != connection
      and is_missed(change, hold)
      and not is_missed(change, go))
  claim (result == :stranded_either_way)
    == (party.change != connection
      and is_changing_to(party, connection)
      and is_stranded_either_way(party, hold, go))

  if party.change is some(change) {
    if change == connection { return :changing }
    if hold.breaks(change) and go.keeps(change) { return :loses_connection }
    if go.breaks(change) and hold.keeps(change) { return :gains_connection }
    if strands_either_way(change, connection, hold, go) { return :stranded_either_way }
  }

  held_train = timetable[connection.onward].train
  is_aboard = party.fate(hold) is :arrives(leg, _) and timetable[leg].train == held_train
  if is_aboard { :aboard } else { :other_trains }
}

// Whether they're changing to the departure in question, off any train.
pub spec fn is_changing_to(party: Party, connection: Connection) -> Bool {
  party.change is some(change) and change.onward == connection.onward
}

spec fn is_stranded_either_way(party: Party, hold: Plan, go: Plan) -> Bool {
  is_stranded(party, hold) and is_stranded(party, go)
}

// Those who fare the same either way would only add the same amount to both sides, so they're left
// out, unless this departure strands them.
spec fn is_affected(party: Party, connection: Connection, hold: Plan, go: Plan) -> Bool {
  party.change == connection
    or (is_changing_to(party, connection) and is_stranded_either_way(party, hold, go))
    or stranded_in(party, hold) != stranded_in(party, go)
    or minutes_lost_by(party, hold) != minutes_lost_by(party, go)
}

// What a card's line has to say about the people on it. People off a late train are shown with
// their whole delay, and bystanders with what the choice adds. The stranded add no minutes.
spec fn Stake.is_true_of(self, members: [Party], hold: Plan, go: Plan) -> Bool {
  is_whole = @group is :changing | :gains_connection | :stranded_either_way
  @people == members.sum(party => party.size)
    and @hold.stranded == members.sum(party => stranded_in(party, hold))
    and @go.stranded == members.sum(party => stranded_in(party, go))
    and if is_whole {
      @hold.minutes == members.sum(party => minutes_lost_by(party, hold))
        and @go.minutes == members.sum(party => minutes_lost_by(party, go))
    } else {
      @hold.minutes == members.sum(party => max(0, extra_minutes(party, hold, go)))
        and @go.minutes == members.sum(party => max(0, extra_minutes(party, go, hold)))
    }
}

spec fn Stake.is_all_stranded(self) -> Bool {
  @hold.stranded == @people and @go.stranded == @people and @hold.minutes == 0 and @go.minutes == 0
}

spec fn extra_minutes(party: Party, chosen: Plan, other: Plan) -> Int {
  minutes_lost_by(party, chosen) - minutes_lost_by(party, other)
}

spec fn are_distinct(stakes: [Stake]) -> Bool {
  every later in 0..stakes.size {
    every earlier in 0..later { stakes[earlier].group != stakes[later].group }
  }
}

// Each of these people is on just one line, and every line is true.
spec fn are_lines_for(
  stakes: [Stake],
  affected: [Party],
  connection: Connection,
  hold: Plan,
  go: Plan,
) -> Bool {
  (every party in affected {
    any stake in stakes { stake.group == group_of(party, connection, hold, go) }
  })
    and are_distinct(stakes)
    and (every stake in stakes {
      stake.is_true_of(
        affected.filter(party => group_of(party, connection, hold, go) == stake.group),
        hold,
        go,
      )
    })
}

// A card counts the stranded among all who are changing to this departure, and anyone else whom
// the other choice would get home.
spec fn stranded_on_card(party: Party, connection: Connection, chosen: Plan, other: Plan) -> Int {
  if is_changing_to(party, connection) or stranded_in(party, other) == 0 {
    stranded_in(party, chosen)
  } else {
    0
  }
}

spec fn count_the_stranded(
  stakes: [Stake],
  parties: [Party],
  connection: Connection,
  hold: Plan,
  go: Plan,
) -> Bool {
  stakes.sum(stake => stake.hold.stranded)
      == parties.sum(party => stranded_on_card(party, connection, hold, go))
    and stakes.sum(stake => stake.go.stranded)
      == parties.sum(party => stranded_on_card(party, connection, go, hold))
}

// The cards differ by just what the order does to everyone who travels, in both counts.
spec fn hide_nothing(stakes: [Stake], parties: [Party], hold: Plan, go: Plan) -> Bool {
  stakes.sum(stake => stake.hold.stranded - stake.go.stranded)
      == parties.sum(party => stranded_in(party, hold) - stranded_in(party, go))
    and stakes.sum(stake => stake.hold.minutes - stake.go.minutes)
      == parties.sum(party => extra_minutes(party, hold, go))
}
