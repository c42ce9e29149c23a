// Charges the evening's losses to the orders that caused them.
import ./passengers { Loss, Party }
import ./running { Connection, Plan }
import ./shift { Shift }

// The charges and `express_minutes` add up to the shift's whole loss.
pub type Ledger {
  charges: Map<Connection, Loss>,
  // What was lost to the expresses' own delays, with no order to blame.
  pub readonly express_minutes: Int,
}

pub fn Ledger.new(shift: Shift) -> Ledger {
  without_holds = shift.plan_with([])
  var charges = Map<Connection, Loss>(), express_minutes = 0
  for party in shift.evening.parties {
    loss = party.loss_under(shift.plan)
    var charged = Loss {}
    if charge(party, loss, shift.plan, without_holds) is some((connection, share)) {
      charges[connection] = share.plus(charges.get(connection) else Loss {})
      charged = share
    }

    express_minutes += loss.minutes - charged.minutes
  }

  Ledger { charges, express_minutes }
}

// People who miss a connection are charged to it. Anyone else is charged to the hold that made
// their train late, for the minutes that it wouldn't have lost anyway.
fn charge(party: Party, loss: Loss, plan: Plan, without_holds: Plan) -> (Connection, Loss)? {
  if party.change is some(change) and plan.breaks(change) { return (change, loss) }
  hold = try plan.hold_behind(party.last_leg)
  added = plan.runs[party.last_leg].arrives - without_holds.runs[party.last_leg].arrives
  (hold, Loss { minutes: party.size * added })
}

pub fn Ledger.charged_to(self, connection: Connection) -> Loss {
  @charges.get(connection) else Loss {}
}
