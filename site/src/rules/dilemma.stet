// Weighs holding a train against letting it go.
import ./demand { connections }
import ./passengers { Loss, Party, total_loss }
import ./running { Connection, Plan }
import ./shift { Choice, Shift }
import ./timetable { timetable }

// The ways in which an order can reach someone. Each passenger is in the first that fits.
pub type Group = changing | loses_connection | gains_connection | aboard | other_trains

// What one group of passengers loses under each choice.
pub data Stake { group: Group, people: Int, hold: Loss, go: Loss }

pub fn Stake.loss(self, choice: Choice) -> Loss {
  if choice == :hold { @hold } else { @go }
}

// Both plans take it that no more delays are reported, and that no other train is held.
pub data Dilemma { connection: Connection, hold: Plan, go: Plan, stakes: List<Stake> }

pub fn weigh(shift: Shift, connection: Connection) -> Dilemma {
  hold = shift.plan_with(shift.holds() + [connection])
  go = shift.plan

  // Those who fare the same either way would only add the same amount to both sides.
  affected = shift.evening.parties.filter(
    party => party.change == connection
      or party.loss(party.fate(hold)) != party.loss(party.fate(go))
  )

  var stakes = List<Stake>()
  for group in Group.all {
    members = affected.filter(party => group_of(party, connection, hold, go) == group)
    if not members.is_empty() { stakes.push(stake_of(group, members, hold, go)) }
  }

  Dilemma { connection, hold, go, stakes }
}

// People off a late train are shown with their whole delay. Bystanders are only shown with what
// this order adds, since they may be late already because of an earlier one.
fn stake_of(group: Group, members: [Party], hold: Plan, go: Plan) -> Stake {
  lost_either_way = if group is :changing | :gains_connection {
    0
  } else {
    members.sum(
      party => min(party.loss(party.fate(hold)).minutes, party.loss(party.fate(go)).minutes)
    )
  }

  discount = Loss { minutes: lost_either_way }
  Stake {
    group,
    people: members.sum(party => party.size),
    hold: total_loss(members, hold).minus(discount),
    go: total_loss(members, go).minus(discount),
  }
}

fn group_of(party: Party, connection: Connection, hold: Plan, go: Plan) -> Group {
  if party.change is some(change) {
    if change == connection { return :changing }
    if hold.breaks(change) and go.keeps(change) { return :loses_connection }
    if go.breaks(change) and hold.keeps(change) { return :gains_connection }
  }

  held_train = timetable[connection.onward].train
  is_aboard = party.fate(hold) is :arrives(leg, _) and timetable[leg].train == held_train
  if is_aboard { :aboard } else { :other_trains }
}

pub fn Dilemma.loss(self, choice: Choice) -> Loss {
  Loss {
    minutes: @stakes.sum(stake => stake.loss(choice).minutes),
    stranded: @stakes.sum(stake => stake.loss(choice).stranded),
  }
}

// How much later the train leaves if it's held.
pub fn Dilemma.wait(self) -> Int {
  @hold.runs[@connection.onward].departs - @go.runs[@connection.onward].departs
}

// The connections that are safe now, and that the hold would put at risk.
pub fn Dilemma.threatened(self) -> List<Connection> {
  connections.filter(other => @go.keeps(other) and @hold.breaks(other))
}

// The other connections that the hold would save.
pub fn Dilemma.also_saved(self) -> List<Connection> {
  connections.filter(other => other != @connection and @go.breaks(other) and @hold.keeps(other))
}

pub fn Dilemma.plan(self, choice: Choice) -> read Plan {
  if choice == :hold { @hold } else { @go }
}
