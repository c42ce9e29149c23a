// What a plan does to the people who travel on it.
import ./running { Connection, Plan }
import ./timetable { LegId }

// People who get off at the end of the same leg, and who all make the same change or none.
pub data Party { size: Size, last_leg: LegId, change: Connection? = none }

// `leg` is the one on which they really arrive. A stranded party has no number of minutes, so it
// can't be added to the delayed by mistake.
pub type Fate = arrives(leg: LegId, minutes_late: Int) | stranded

// The two costs of a plan. There's no rate of exchange between them.
pub data Loss { minutes: Int = 0, stranded: Int = 0 }

pub fn Loss.plus(self, other: Loss) -> Loss {
  Loss { minutes: @minutes + other.minutes, stranded: @stranded + other.stranded }
}

pub fn Loss.minus(self, other: Loss) -> Loss {
  Loss { minutes: @minutes - other.minutes, stranded: @stranded - other.stranded }
}

// Lower is better. Getting people home comes first, and minutes only break a tie.
pub fn Loss.rank(self) -> (Int, Int) { (@stranded, @minutes) }

// Whether this leg leaves the right way once the passengers are ready for it.
pub spec fn can_board(plan: Plan, change: Connection, leg: Int) -> Bool {
  change.onward < plan.runs.size
    and plan.leaves_time(change.feeder, leg)
    and plan.runs[leg].leg.goes_same_way(plan.runs[change.onward].leg)
}

// Whether any train at all will still take them.
pub spec fn has_way_on(plan: Plan, change: Connection) -> Bool {
  any leg in 0..plan.runs.size { can_board(plan, change, leg) }
}

// Whether it's the first train that will. Of two that leave together, it's the one listed first.
spec fn is_first_way_on(plan: Plan, change: Connection, leg: Int) -> Bool {
  can_board(plan, change, leg)
    and (every other, run in plan.runs {
      if can_board(plan, change, other) {
        plan.runs[leg].departs < run.departs
          or (plan.runs[leg].departs == run.departs and leg <= other)
      }
    })
}

// Whether this is the leg on which they leave the station where they change.
pub spec fn boards(plan: Plan, change: Connection, leg: Int) -> Bool {
  if plan.leaves_time(change.feeder, change.onward) {
    leg == change.onward
  } else {
    is_first_way_on(plan, change, leg)
  }
}

pub fn Party.fate(self, plan: Plan) -> Fate {
  // A party is stranded exactly when it has to change and the last service has gone.
  claim (result is :stranded) == (@change is some(change) and not has_way_on(plan, change))

  // Nobody whose train waited for them is stranded, or moved to another train.
  claim if @change is some(change) and plan.keeps(change) {
    result is :arrives(leg, _) and leg == @last_leg
  }

  // Nor is anyone who has no change to make.
  claim if @change is none { result is :arrives(leg, _) and leg == @last_leg }

  // People who miss their train take the first one that they can, as far as they meant to go.
  claim if @change is some(change) and plan.breaks(change) and result is :arrives(leg, _) {
    plan.runs[leg].leg.section == plan.runs[@last_leg].leg.section
      and (any boarded, run in plan.runs {
        is_first_way_on(plan, change, boarded) and run.leg.train == plan.runs[leg].leg.train
      })
  }

  // Lateness is measured against the published arrival of the train that they meant to take.
  claim if result is :arrives(leg, minutes_late) {
    minutes_late == max(0, plan.runs[leg].arrives - plan.runs[@last_leg].leg.arrives())
  }

  planned = plan.runs[@last_leg].leg
  var leg = @last_leg
  if @change is some(change) and not plan.keeps(change) {
    boarded = next_departure(plan, change) else return :stranded
    train = plan.runs[boarded].leg.train
    stops = plan.runs[boarded..].find_where(
      run => run.leg.section == planned.section and run.leg.train == train
    ) else panic("every train runs the whole of its line")
    leg = boarded + stops
  }

  :arrives(leg, max(0, plan.runs[leg].arrives - planned.arrives()))
}

// The first train that people can catch after they've missed this connection.
pub fn next_departure(plan: Plan, missed: Connection) -> LegId? {
  claim (result is none) == not has_way_on(plan, missed)
  claim if result is some(leg) { is_first_way_on(plan, missed, leg) }

  wanted = plan.runs[missed.onward].leg
  ready = plan.ready_after(missed.feeder)
  var first: LegId? = none
  for id, run in plan.runs {
    if run.departs < ready or not run.leg.goes_same_way(wanted) { continue }
    if first is some(found) and plan.runs[found].departs <= run.departs { continue }
    first = id
  }

  first
}

fn Party.loss(self, fate: Fate) -> Loss {
  // Nobody is counted both as stranded and as delayed.
  claim result.minutes == 0 or result.stranded == 0

  match fate {
    :arrives(_, minutes_late) => Loss { minutes: @size * minutes_late }
    :stranded => Loss { stranded: @size }
  }
}

pub spec fn is_stranded(party: Party, plan: Plan) -> Bool {
  party.change is some(change) and not has_way_on(plan, change)
}

pub spec fn stranded_in(party: Party, plan: Plan) -> Int {
  if party.change is some(change) and not has_way_on(plan, change) { party.size } else { 0 }
}

pub spec fn minutes_lost_by(party: Party, plan: Plan) -> Int {
  if party.fate(plan) is :arrives(_, minutes_late) { party.size * minutes_late } else { 0 }
}

// What the plan costs one party.
pub fn Party.loss_under(self, plan: Plan) -> Loss {
  claim result.stranded == stranded_in(self, plan)
  claim result.minutes == minutes_lost_by(self, plan)
  claim @fate(plan) returns _

  // Nobody is counted both as stranded and as delayed.
  claim result.minutes >= 0 and (result.minutes == 0 or result.stranded == 0)

  @loss(@fate(plan))
}

// A plan's two totals, which every claim about a whole evening goes by.
pub spec fn all_stranded(parties: [Party], plan: Plan) -> Int {
  parties.sum(party => stranded_in(party, plan))
}

pub spec fn all_minutes(parties: [Party], plan: Plan) -> Int {
  parties.sum(party => minutes_lost_by(party, plan))
}

// Lower is better: the stranded, and then the minutes.
pub spec fn rank_of(parties: [Party], plan: Plan) -> (Int, Int) {
  (all_stranded(parties, plan), all_minutes(parties, plan))
}

pub fn total_loss(parties: [Party], plan: Plan) -> Loss {
  // Everyone who loses the last service is in one count, and only the others are in the minutes.
  claim result.stranded == all_stranded(parties, plan)
  claim result.minutes == all_minutes(parties, plan)
  claim if parties.all(party => is_stranded(party, plan)) { result.minutes == 0 }
  claim every party in parties { party.fate(plan) returns _ }

  var total = Loss {}
  for party in parties { total = total.plus(party.loss_under(plan)) }

  total
}
