// Charges the evening's losses to the orders that caused them.
import ./passengers { Loss, Party, minutes_lost_by, stranded_in }
import ./running { Connection, Plan }
import ./shift { Shift, has_order, is_missed, nothing_is_left_open }

part proofs/ledger

type Charges = Map<Connection, Loss>

// The charges and `express_minutes` add up to the shift's whole loss.
pub type Ledger {
  charges: Charges,
  // What was lost to the expresses' own delays, with no order to blame.
  pub readonly express_minutes: Int,
}

spec fn charge_in(charges: Charges, connection: Connection) -> Loss {
  charges.get(connection) else Loss {}
}

// The stranded are charged to the connection that they missed, and to nothing else.
spec fn stranded_by(connection: Connection, party: Party, plan: Plan) -> Int {
  if party.change == connection { stranded_in(party, plan) } else { 0 }
}

// A stranded party has missed its connection and loses no minutes, so it adds nothing here.
spec fn minutes_by(connection: Connection, party: Party, plan: Plan, without_holds: Plan) -> Int {
  if party.change is some(change) and is_missed(change, plan) {
    return if change == connection { minutes_lost_by(party, plan) } else { 0 }
  }

  leg = party.last_leg
  if leg >= min(plan.runs.size, without_holds.runs.size) or plan.hold_behind(leg) != connection {
    return 0
  }

  party.size * (plan.runs[leg].arrives - without_holds.runs[leg].arrives)
}

// The sums of the two columns in the report's list of orders.
spec fn stranded_listed(charges: Charges, shift: Shift) -> Int {
  shift.log.sum(entry => charge_in(charges, entry.order.connection).stranded)
}

spec fn minutes_listed(charges: Charges, shift: Shift) -> Int {
  shift.log.sum(entry => charge_in(charges, entry.order.connection).minutes)
}

pub fn Ledger.new(shift: Shift) -> Ledger {
  spec parties = shift.evening.parties
  claim every connection: Connection {
    charge_in(result.charges, connection).stranded
      == parties.sum(party => stranded_by(connection, party, shift.plan))
  }

  claim every connection: Connection {
    charge_in(result.charges, connection).minutes
      == parties.sum(party => minutes_by(connection, party, shift.plan, shift.plan_with([])))
  }

  // Nobody is lost from the report, or counted twice.
  claim if shift.is_over() {
    stranded_listed(result.charges, shift) == parties.sum(party => stranded_in(party, shift.plan))
      and minutes_listed(result.charges, shift) + result.express_minutes
        == parties.sum(party => minutes_lost_by(party, shift.plan))
  }

  without_holds = shift.plan_with([])
  var charges = Charges(), express_minutes = 0
  for done, party in shift.evening.parties {
    invariant every connection: Connection {
      charge_in(charges, connection).stranded
        == parties[..done].sum(party => stranded_by(connection, party, shift.plan))
    }

    invariant every connection: Connection {
      charge_in(charges, connection).minutes
        == parties[..done].sum(party => minutes_by(connection, party, shift.plan, without_holds))
    }

    invariant if shift.is_over() {
      stranded_listed(charges, shift)
        == parties[..done].sum(party => stranded_in(party, shift.plan))
    }

    invariant if shift.is_over() {
      minutes_listed(charges, shift) + express_minutes
        == parties[..done].sum(party => minutes_lost_by(party, shift.plan))
    }

    loss = party.loss_under(shift.plan)
    var charged = Loss {}
    if charge(party, loss, shift.plan, without_holds) is some((connection, share)) {
      spec before = charges
      charges[connection] = share.plus(charges.get(connection) else Loss {})
      proof nothing_is_left_open(shift, connection)
      prove if shift.is_over() { has_order(connection, shift.log) }
      proof one_row_changes(shift, connection, before, charges)
      charged = share
    }

    express_minutes += loss.minutes - charged.minutes
  }

  Ledger { charges, express_minutes }
}

// People who miss a connection are charged to it. Anyone else is charged to the hold that made
// their train late, for the minutes that it wouldn't have lost anyway.
fn charge(party: Party, loss: Loss, plan: Plan, without_holds: Plan) -> (Connection, Loss)? {
  if party.change is some(change) and plan.breaks(change) { return (change, loss) }
  hold = try plan.hold_behind(party.last_leg)
  added = plan.runs[party.last_leg].arrives - without_holds.runs[party.last_leg].arrives
  (hold, Loss { minutes: party.size * added })
}

pub fn Ledger.charged_to(self, connection: Connection) -> Loss {
  claim result == charge_in(@charges, connection)

  @charges.get(connection) else Loss {}
}
