// Sorts an evening's passengers by how late they were.
import ./passengers { Fate, Party, all_minutes, all_stranded }
import ./running { Plan }

// The stranded have no lateness, so they're never in a band with the delayed.
pub type Band = on_time | slightly_late | late | an_hour_late | stranded

// A figure with one decimal, as a whole number of tenths.
pub type Tenths = Int

pub data Punctuality {
  travelled: Int = 0,
  // How many people are in each band, in the order of `Band.all`.
  counts: [Int; 5] = [0; 5],
  minutes: Int = 0,
}

table band_of(fate: Fate) -> Band {
  :stranded            => :stranded
  :arrives(_, 0..=5)   => :on_time
  :arrives(_, 6..=15)  => :slightly_late
  :arrives(_, 16..=59) => :late
  :arrives(_, _)       => :an_hour_late
}

// How many of a party get home, and are late by a number of minutes in this range.
spec fn arriving(party: Party, plan: Plan, least: Int, most: Int?) -> Int {
  :arrives(_, minutes_late) = party.fate(plan) else return 0
  if minutes_late < least or (most is some(limit) and minutes_late > limit) {
    0
  } else {
    party.size
  }
}

pub fn Punctuality.new(parties: [Party], plan: Plan) -> Punctuality {
  claim result.people(:on_time) == parties.sum(party => arriving(party, plan, 0, 5))
  claim result.people(:slightly_late) == parties.sum(party => arriving(party, plan, 6, 15))
  claim result.people(:late) == parties.sum(party => arriving(party, plan, 16, 59))
  claim result.people(:an_hour_late) == parties.sum(party => arriving(party, plan, 60, none))

  // Nobody is left out, or counted twice.
  claim result.travelled == parties.sum(party => party.size)
  claim result.counts.sum() == result.travelled

  // These are the two sums that `total_loss` gives the rest of the report.
  claim result.people(:stranded) == all_stranded(parties, plan)
  claim result.minutes == all_minutes(parties, plan)

  var tally = Punctuality {}
  for done, party in parties {
    invariant tally.people(:late) == parties[..done].sum(other => arriving(other, plan, 16, 59))
    invariant tally.people(:an_hour_late)
      == parties[..done].sum(other => arriving(other, plan, 60, none))

    // The proof is much quicker with this one.
    invariant tally.minutes == all_minutes(parties[..done], plan)

    tally.travelled += party.size
    tally.counts[Int(band_of(party.fate(plan)))] += party.size
    tally.minutes += party.loss_under(plan).minutes
  }

  tally
}

pub fn Punctuality.people(self, band: Band) -> Int { @counts[Int(band)] }

// As a percentage of all who travelled.
pub fn Punctuality.share(self, band: Band) -> Tenths {
  claim is_rounded(result, 100 * @people(band), @travelled)

  divide(100 * @people(band), @travelled)
}

// In minutes for each passenger who got home. The stranded would otherwise count as punctual.
pub fn Punctuality.average_delay(self) -> Tenths {
  claim is_rounded(result, @minutes, @travelled - @people(:stranded))

  divide(@minutes, @travelled - @people(:stranded))
}

// Whether it's the nearest tenth to `amount / people`, or the higher of two that are as near.
spec fn is_rounded(tenths: Int, amount: Int, people: Int) -> Bool {
  (2 * tenths - 1) * people <= 20 * amount < (2 * tenths + 1) * people
}

// This keeps to whole numbers, since a float holds 8.35 as a little less, and would round it down.
fn divide(amount: Int, people: Int) -> Tenths {
  require people > 0

  (20 * amount + people).floor_div(2 * people)
}
