// Why two plans with the same outlook fare alike from then on.
part of outlook

pub spec fn Outlook.is_of(self, plan: Plan, next: Int) -> Bool {
  (every one in @under_way {
    one.leg < next
      and one.leg < plan.runs.size
      and one.departs == max(due(next) - 1, plan.runs[one.leg].departs)
      and one.arrives == plan.runs[one.leg].arrives
  })
    and (every leg, run in plan.runs {
      leg >= next or run.arrives + 4 <= due(next) or any one in @under_way { one.leg == leg }
    })
    and @changes.size == connections.size
    and (every i, change in connections { @changes[i].is_of(change, plan, next) })
}

spec fn Progress.is_of(self, change: Connection, plan: Plan, next: Int) -> Bool {
  match self {
    :to_board => not has_left(change, plan, next)
    :riding(leg) => has_left(change, plan, next) and boards(plan, change, leg)
    :over => has_left(change, plan, next)
      and any leg in 0..timetable.size { boards(plan, change, leg) and is_trip_over(leg, next) }
  }
}

spec fn is_trip_over(leg: Int, next: Int) -> Bool {
  0 <= leg < timetable.size
    and every id, other in timetable { id < next or other.train != timetable[leg].train }
}

// When this leg is due to leave. Past the end of the timetable, it's when the last one was.
spec fn due(next: Int) -> Int {
  if 0 <= next < timetable.size {
    timetable[next].departs
  } else {
    timetable[timetable.size - 1].departs
  }
}

spec fn is_timetabled(plan: Plan) -> Bool {
  plan.runs.size == timetable.size and every id, run in plan.runs { run.leg == timetable[id] }
}

// Whether the first `count` legs have the same times, apart from what's over by `now`.
spec fn look_alike(a: Plan, b: Plan, count: Int, now: Int) -> Bool {
  count <= a.runs.size and count <= b.runs.size and every id in 0..count {
    max(now - 1, a.runs[id].departs) == max(now - 1, b.runs[id].departs)
      and max(now, a.runs[id].arrives + 4) == max(now, b.runs[id].arrives + 4)
  }
}

spec fn has_left(change: Connection, plan: Plan, next: Int) -> Bool {
  any leg, run in plan.runs { boards(plan, change, leg) and run.departs < due(next) }
}

spec fn is_aboard(party: Party, plan: Plan, next: Int) -> Bool {
  if party.change is some(change) { has_left(change, plan, next) }
}

spec fn last_leg(party: Party, plan: Plan) -> Int {
  if party.fate(plan) is :arrives(leg, _) { leg } else { timetable.size }
}

spec fn is_home(party: Party, plan: Plan, next: Int) -> Bool {
  is_aboard(party, plan, next) and last_leg(party, plan) < next
}

// The party has got as far in both plans, and if it's on a train, that's the same one.
spec fn is_level_for(party: Party, a: Plan, b: Plan, next: Int) -> Bool {
  is_aboard(party, a, next) == is_aboard(party, b, next)
    and (not is_aboard(party, a, next)
      or max(next - 1, last_leg(party, a)) == max(next - 1, last_leg(party, b)))
}

pub spec fn are_level(a: Plan, b: Plan, next: Int, evening: Evening) -> Bool {
  look_alike(a, b, next, due(next))
    and (every party in evening.parties { is_level_for(party, a, b, next) })
}

spec fn minutes_once_home(party: Party, plan: Plan, next: Int) -> Int {
  if is_home(party, plan, next) { minutes_lost_by(party, plan) } else { 0 }
}

// The minutes lost by those whose journeys are settled.
pub spec fn lost_so_far(plan: Plan, next: Int, evening: Evening) -> Int {
  evening.parties.sum(party => minutes_once_home(party, plan, next))
}

spec fn travels_on(party: Party, plan: Plan) -> Bool {
  is_timetabled(plan) and is_advertised(party) and party.fate(plan) returns _
}

// People get off the train that they board, after it has left.
proof fn stays_aboard(party: Party, change: Connection, plan: Plan, leg: Int) {
  require travels_on(party, plan) and party.change == change and boards(plan, change, leg)
  claim 0 <= leg <= last_leg(party, plan) < timetable.size
  claim timetable[last_leg(party, plan)].train == timetable[leg].train
  claim plan.runs[leg].departs <= plan.runs[last_leg(party, plan)].arrives
}

proof fn gets_off_alike(party: Party, change: Connection, a: Plan, b: Plan, leg: Int) {
  require travels_on(party, a) and travels_on(party, b) and party.change == change
  require boards(a, change, leg) and boards(b, change, leg)
  claim last_leg(party, a) == last_leg(party, b)
}

proof fn loses_alike(party: Party, a: Plan, b: Plan) {
  require travels_on(party, a) and travels_on(party, b)
  require last_leg(party, a) == last_leg(party, b) and 0 <= last_leg(party, a) < timetable.size
  require a.runs[last_leg(party, a)].arrives == b.runs[last_leg(party, a)].arrives
  claim minutes_lost_by(party, a) == minutes_lost_by(party, b)
}

proof fn boards_if_it_can(party: Party, change: Connection, plan: Plan) {
  require travels_on(party, plan) and party.change == change
  claim has_way_on(plan, change) == any leg in 0..timetable.size { boards(plan, change, leg) }

  if plan.leaves_time(change.feeder, change.onward) {
    prove boards(plan, change, change.onward)
  } else if next_departure(plan, change) is some(leg) {
    prove boards(plan, change, leg)
  }
}

// People who are still to board in both plans take the same train, if the first `count` legs settle
// that.
proof fn boards_alike(
  party: Party,
  change: Connection,
  a: Plan,
  b: Plan,
  next: Int,
  count: Int,
  leg: Int,
) {
  require travels_on(party, a) and travels_on(party, b) and party.change == change
  require 0 <= count <= timetable.size and look_alike(a, b, count, due(next))
  require not has_left(change, a, next) and not has_left(change, b, next)
  require 0 <= leg < timetable.size and boards(a, change, leg)
  require count == timetable.size or a.runs[leg].departs < due(count)
  claim boards(b, change, leg) and b.runs[leg].departs == a.runs[leg].departs
  claim last_leg(party, a) == last_leg(party, b)
  claim if last_leg(party, a) < count { minutes_lost_by(party, a) == minutes_lost_by(party, b) }

  timetable_is_in_order()
  boards_if_it_can(party, change, b)
  prove every id in count..timetable.size {
    a.runs[id].departs >= due(count) and b.runs[id].departs >= due(count)
  }

  prove a.runs[leg].departs >= due(next)
  prove leg < count and change.feeder < count and change.onward < count
  prove max(due(next), a.runs[change.feeder].arrives + 4)
    == max(due(next), b.runs[change.feeder].arrives + 4)
  prove max(due(next) - 1, a.runs[change.onward].departs)
    == max(due(next) - 1, b.runs[change.onward].departs)
  prove b.runs[leg].departs == a.runs[leg].departs
  prove a.leaves_time(change.feeder, change.onward) == b.leaves_time(change.feeder, change.onward)
  if not a.leaves_time(change.feeder, change.onward) {
    prove can_board(b, change, leg)

    prove every other in 0..count {
      if can_board(b, change, other) {
        can_board(a, change, other) and a.runs[other].departs == b.runs[other].departs
      }
    }
  }

  gets_off_alike(party, change, a, b, leg)
  stays_aboard(party, change, a, leg)
  if last_leg(party, a) < count { loses_alike(party, a, b) }
}

proof fn party_stays_level(party: Party, a: Plan, b: Plan, next: Int) {
  require travels_on(party, a) and travels_on(party, b) and 0 <= next < timetable.size
  require look_alike(a, b, next + 1, due(next)) and a.runs[next].arrives == b.runs[next].arrives
  require is_level_for(party, a, b, next)
  claim is_level_for(party, a, b, next + 1)
  claim minutes_once_home(party, a, next + 1) - minutes_once_home(party, a, next)
    == minutes_once_home(party, b, next + 1) - minutes_once_home(party, b, next)

  timetable_is_in_order()
  if is_aboard(party, a, next) {
    prove is_aboard(party, a, next + 1) and is_aboard(party, b, next + 1)
    if last_leg(party, a) == next { loses_alike(party, a, b) }
  } else if party.change is some(change) {
    prove every leg, run in a.runs {
      if boards(a, change, leg) and run.departs < due(next + 1) {
        has_left(change, b, next + 1)
          and last_leg(party, a) == last_leg(party, b)
          and (last_leg(party, a) > next or minutes_lost_by(party, a) == minutes_lost_by(party, b))
      }
    } by {
      boards_alike(party, change, a, b, next, next + 1, leg)
    }

    prove every leg, run in b.runs {
      if boards(b, change, leg) and run.departs < due(next + 1) { has_left(change, a, next + 1) }
    } by {
      boards_alike(party, change, b, a, next, next + 1, leg)
    }
  }
}

// Level plans in which the next train leaves at the same time stay level, and lose the same.
pub proof fn stay_level(a: Plan, b: Plan, next: Int, evening: Evening) {
  require is_possible(a, evening) and is_possible(b, evening) and 0 <= next < timetable.size
  require are_level(a, b, next, evening) and a.runs[next].departs == b.runs[next].departs
  claim are_level(a, b, next + 1, evening)
  claim lost_so_far(a, next + 1, evening) - lost_so_far(a, next, evening)
    == lost_so_far(b, next + 1, evening) - lost_so_far(b, next, evening)

  timetable_is_in_order()
  prove due(next) <= due(next + 1)
  prove a.runs[next].arrives == b.runs[next].arrives
  prove look_alike(a, b, next + 1, due(next))
  prove every party in evening.parties { travels_on(party, a) and travels_on(party, b) }
  prove every party in evening.parties {
    is_level_for(party, a, b, next + 1)
      and minutes_once_home(party, a, next + 1) - minutes_once_home(party, a, next)
        == minutes_once_home(party, b, next + 1) - minutes_once_home(party, b, next)
  } by {
    party_stays_level(party, a, b, next)
  }
}

proof fn party_ends_alike(party: Party, a: Plan, b: Plan) {
  spec end = timetable.size

  require travels_on(party, a) and travels_on(party, b)
  require look_alike(a, b, end, due(end)) and is_level_for(party, a, b, end)

  claim stranded_in(party, a) == stranded_in(party, b)
  claim minutes_lost_by(party, a) - minutes_once_home(party, a, end)
    == minutes_lost_by(party, b) - minutes_once_home(party, b, end)

  if party.change is some(change) {
    boards_if_it_can(party, change, a)
    if not has_left(change, a, end) {
      prove every leg in 0..end {
        if boards(a, change, leg) {
          boards(b, change, leg) and minutes_lost_by(party, a) == minutes_lost_by(party, b)
        }
      } by {
        boards_alike(party, change, a, b, end, end, leg)
      }

      prove every leg in 0..end {
        if boards(b, change, leg) { boards(a, change, leg) }
      } by {
        boards_alike(party, change, b, a, end, end, leg)
      }
    }
  }
}

// Plans that are level at the end differ only by what has been lost so far.
pub proof fn end_alike(a: Plan, b: Plan, evening: Evening) {
  spec end = timetable.size

  require is_possible(a, evening) and is_possible(b, evening) and are_level(a, b, end, evening)

  claim all_stranded(evening.parties, a) == all_stranded(evening.parties, b)
  claim all_minutes(evening.parties, a) - lost_so_far(a, end, evening)
    == all_minutes(evening.parties, b) - lost_so_far(b, end, evening)

  prove every party in evening.parties {
    stranded_in(party, a) == stranded_in(party, b)
      and minutes_lost_by(party, a) - minutes_once_home(party, a, end)
        == minutes_lost_by(party, b) - minutes_once_home(party, b, end)
  } by {
    party_ends_alike(party, a, b)
  }
}

pub proof fn start_level(a: Plan, b: Plan, evening: Evening) {
  require is_possible(a, evening) and is_possible(b, evening)
  claim are_level(a, b, 0, evening) and lost_so_far(a, 0, evening) == lost_so_far(b, 0, evening)

  timetable_is_in_order()
  prove every id in 0..timetable.size {
    a.runs[id].departs >= due(0) and b.runs[id].departs >= due(0)
  }

  prove every party in evening.parties { is_level_for(party, a, b, 0) }
}

// Whatever the next train waits for in one plan, it waits for in a level one, unless it's a hold.
pub proof fn waits_as_long(a: Plan, b: Plan, next: Int, evening: Evening) {
  require is_possible(a, evening) and is_possible(b, evening) and 0 <= next < timetable.size
  require are_level(a, b, next, evening)
  require if a.runs[next].cause is :held(feeder) { b.leaves_time(feeder, next) }
  claim a.runs[next].departs <= b.runs[next].departs
}

proof fn same_progress_is_level(
  party: Party,
  change: Connection,
  progress: Progress,
  a: Plan,
  b: Plan,
  next: Int,
) {
  require travels_on(party, a) and travels_on(party, b) and party.change == change
  require progress.is_of(change, a, next) and progress.is_of(change, b, next)
  claim is_level_for(party, a, b, next)

  match progress {
    :to_board => {}
    :riding(leg) => gets_off_alike(party, change, a, b, leg)
    :over => {
      prove every leg in 0..timetable.size {
        if boards(a, change, leg) and is_trip_over(leg, next) { last_leg(party, a) < next }
      } by {
        stays_aboard(party, change, a, leg)
      }

      prove every leg in 0..timetable.size {
        if boards(b, change, leg) and is_trip_over(leg, next) { last_leg(party, b) < next }
      } by {
        stays_aboard(party, change, b, leg)
      }
    }
  }
}

pub proof fn same_outlook_is_level(
  outlook: Outlook,
  a: Plan,
  b: Plan,
  next: Int,
  evening: Evening,
) {
  require is_possible(a, evening) and is_possible(b, evening) and 0 <= next < timetable.size
  require outlook.is_of(a, next) and outlook.is_of(b, next)
  claim are_level(a, b, next, evening)

  prove every party in evening.parties { travels_on(party, a) and travels_on(party, b) }
  prove every party in evening.parties { is_level_for(party, a, b, next) } by {
    if party.change is some(change) and connections.find(change) is some(i) {
      same_progress_is_level(party, change, outlook.changes[i], a, b, next)
    }
  }
}
