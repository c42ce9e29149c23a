// Charges the evening's losses to the orders that caused them.
import ./passengers { Loss, Party, minutes_lost_by, stranded_in }
import ./running { Connection, Plan }
import ./shift { Shift, is_missed, nothing_is_left_open }

// The charges and `express_minutes` add up to the shift's whole loss.
pub type Ledger {
  // One for each order in the shift's log.
  pub readonly charges: List<Loss>,
  // What was lost to the expresses' own delays, with no order to blame.
  pub readonly express_minutes: Int,
}

// The stranded are charged to the connection that they missed, and to nothing else.
spec fn stranded_by(connection: Connection, party: Party, plan: Plan) -> Int {
  if party.change == connection { stranded_in(party, plan) } else { 0 }
}

// A stranded party has missed its connection and loses no minutes, so it adds nothing here.
spec fn minutes_by(connection: Connection, party: Party, plan: Plan, without_holds: Plan) -> Int {
  if party.change is some(change) and is_missed(change, plan) {
    return if change == connection { minutes_lost_by(party, plan) } else { 0 }
  }

  leg = party.last_leg
  if leg >= min(plan.runs.size, without_holds.runs.size) or plan.hold_behind(leg) != connection {
    return 0
  }

  party.size * (plan.runs[leg].arrives - without_holds.runs[leg].arrives)
}

// An order that has lapsed is charged with nothing.
spec fn is_charge_for(charge: Loss, row: Int, parties: [Party], shift: Shift) -> Bool {
  connection = shift.log[row].order.connection
  if shift.last_order_for(connection) != row { return charge == Loss {} }
  charge.stranded == parties.sum(party => stranded_by(connection, party, shift.plan))
    and charge.minutes
      == parties.sum(party => minutes_by(connection, party, shift.plan, shift.plan_with([])))
}

// The minutes that a party loses on the train that it meant to take, if it does take that.
spec fn minutes_aboard(party: Party, shift: Shift, plan: Plan) -> Int {
  if party.change is some(change) and is_missed(change, shift.plan) { return 0 }
  run = plan.runs.get(party.last_leg) else return 0
  party.size * (run.arrives - run.leg.arrives())
}

// What an order adds to those minutes, on top of the orders that were given before it.
spec fn delay_added_by(row: Int, shift: Shift) -> Int {
  shift.evening.parties.sum(party => minutes_aboard(party, shift, shift.plan_after(row + 1)))
    - shift.evening.parties.sum(party => minutes_aboard(party, shift, shift.plan_after(row)))
}

pub fn Ledger.new(shift: Shift) -> Ledger {
  spec parties = shift.evening.parties
  claim result.charges.size == shift.log.size
  claim every row, charge in result.charges { is_charge_for(charge, row, parties, shift) }

  // A hold is charged with just the delay that it added.
  claim every row, entry in shift.log {
    if entry.order.choice == :hold { result.charges[row].minutes == delay_added_by(row, shift) }
  }

  // Nobody is lost from the report, or counted twice.
  claim if shift.is_over() {
    result.charges.sum(charge => charge.stranded)
        == parties.sum(party => stranded_in(party, shift.plan))
      and result.charges.sum(charge => charge.minutes) + result.express_minutes
        == parties.sum(party => minutes_lost_by(party, shift.plan))
  }

  without_holds = shift.plan_with([])
  var charges = List.filled(shift.log.size, Loss {}), express_minutes = 0
  for done, party in shift.evening.parties {
    invariant charges.size == shift.log.size
    invariant every row, charge in charges { is_charge_for(charge, row, parties[..done], shift) }
    invariant if shift.is_over() {
      charges.sum(charge => charge.stranded)
        == parties[..done].sum(party => stranded_in(party, shift.plan))
    }

    invariant if shift.is_over() {
      charges.sum(charge => charge.minutes) + express_minutes
        == parties[..done].sum(party => minutes_lost_by(party, shift.plan))
    }

    loss = party.loss_under(shift.plan)
    var charged = Loss {}
    if blame(party, loss, shift.plan, without_holds) is some((connection, share)) {
      proof nothing_is_left_open(shift, connection)
      if shift.last_order_for(connection) is some(row) { charges[row] = charges[row].plus(share) }
      charged = share
    }

    express_minutes += loss.minutes - charged.minutes
  }

  Ledger { charges, express_minutes }
}

// People who miss a connection are charged to it. Anyone else is charged to the hold that made
// their train late, for the minutes that it wouldn't have lost anyway.
fn blame(party: Party, loss: Loss, plan: Plan, without_holds: Plan) -> (Connection, Loss)? {
  if party.change is some(change) and plan.breaks(change) { return (change, loss) }
  hold = try plan.hold_behind(party.last_leg)
  added = plan.runs[party.last_leg].arrives - without_holds.runs[party.last_leg].arrives
  (hold, Loss { minutes: party.size * added })
}
