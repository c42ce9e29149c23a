// Charges the evening's losses to the orders that caused them.
import ./passengers { Loss, Party, all_minutes, all_stranded }
import ./running { Connection, Plan }
import ./shift { Shift, is_missed, nothing_is_left_open }

// The charges and `express_minutes` add up to the shift's whole loss.
pub type Ledger {
  // One for each order in the shift's log.
  pub readonly charges: List<Loss>,
  // What was lost to the expresses' own delays, with no order to blame.
  pub readonly express_minutes: Int,
}

// The minutes that a party loses on the train that it meant to take, if it does take that.
spec fn minutes_aboard(party: Party, shift: Shift, plan: Plan) -> Int {
  if party.change is some(change) and is_missed(change, shift.plan) { return 0 }
  run = plan.runs.get(party.last_leg) else return 0
  party.size * (run.arrives - run.leg.arrives())
}

// What an order adds to those minutes, on top of the orders that were given before it.
spec fn delay_added_by(row: Int, shift: Shift) -> Int {
  shift.evening.parties.sum(party => minutes_aboard(party, shift, shift.plan_after(row + 1)))
    - shift.evening.parties.sum(party => minutes_aboard(party, shift, shift.plan_after(row)))
}

// People who miss a connection are put down to its last order, and to no other.
spec fn is_left_behind_by(row: Int, party: Party, shift: Shift) -> Bool {
  party.change is some(change)
    and is_missed(change, shift.plan)
    and shift.last_order_for(change) == row
}

spec fn is_charge_for(charge: Loss, row: Int, parties: [Party], shift: Shift) -> Bool {
  left_behind = parties.filter(party => is_left_behind_by(row, party, shift))
  charge.stranded == all_stranded(left_behind, shift.plan)
    and charge.minutes == delay_added_by(row, shift) + all_minutes(left_behind, shift.plan)
}

pub fn Ledger.new(shift: Shift) -> Ledger {
  spec parties = shift.evening.parties
  claim result.charges.size == shift.log.size
  claim every row, charge in result.charges { is_charge_for(charge, row, parties, shift) }

  // A hold is charged with just the delay that it added.
  claim every row, entry in shift.log {
    if entry.choice == :hold { result.charges[row].minutes == delay_added_by(row, shift) }
  }

  // The expresses' own minutes are those that would have been lost with no holds at all.
  claim result.express_minutes
    == parties.sum(party => minutes_aboard(party, shift, shift.plan_with([])))

  // Nobody is lost from the report, or counted twice.
  claim if shift.is_over() {
    result.charges.sum(charge => charge.stranded) == all_stranded(parties, shift.plan)
      and result.charges.sum(charge => charge.minutes) + result.express_minutes
        == all_minutes(parties, shift.plan)
  }

  // First, each order gets the delay that it added, which is none for a go.
  express_minutes = delay_under(shift.plan_after(0), shift)
  var charges = List<Loss>(), delay_so_far = express_minutes
  for row in 0..shift.log.size {
    invariant charges.size == row
    invariant delay_so_far
      == parties.sum(party => minutes_aboard(party, shift, shift.plan_after(row)))
    invariant charges.sum(charge => charge.minutes) + express_minutes == delay_so_far
    invariant every i, charge in charges {
      charge.stranded == 0 and charge.minutes == delay_added_by(i, shift)
    }

    delay = delay_under(shift.plan_after(row + 1), shift)
    charges.push(Loss { minutes: delay - delay_so_far })
    delay_so_far = delay
  }

  prove delay_so_far == parties.sum(party => minutes_aboard(party, shift, shift.plan))

  // Then those who miss a connection are added, with all that they lose.
  for done, party in shift.evening.parties {
    invariant charges.size == shift.log.size
    invariant every row, charge in charges { is_charge_for(charge, row, parties[..done], shift) }
    invariant if shift.is_over() {
      charges.sum(charge => charge.stranded) == all_stranded(parties[..done], shift.plan)
    }

    invariant if shift.is_over() {
      charges.sum(charge => charge.minutes) + express_minutes - delay_so_far
        == all_minutes(parties[..done], shift.plan)
          - parties[..done].sum(party => minutes_aboard(party, shift, shift.plan))
    }

    loss = party.loss_under(shift.plan)
    if missed_by(party, shift.plan) is some(change) {
      proof nothing_is_left_open(shift, change)
      if shift.last_order_for(change) is some(row) { charges[row] = charges[row].plus(loss) }
    }
  }

  Ledger { charges, express_minutes }
}

// What a plan's late running costs those who, in the end, take the trains that they meant to.
fn delay_under(plan: Plan, shift: Shift) -> Int {
  claim result == shift.evening.parties.sum(party => minutes_aboard(party, shift, plan))

  shift.evening.parties
    .filter(party => missed_by(party, shift.plan) is none)
    .sum(party => party.size * plan.runs[party.last_leg].late_arriving())
}

fn missed_by(party: Party, plan: Plan) -> Connection? {
  change = try party.change
  if plan.breaks(change) { change } else { none }
}
