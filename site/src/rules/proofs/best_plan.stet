// Why the search loses no plan: at each leg, some candidate leads every possible one.
part of best_plan

import ../outlook {
  are_level, end_alike, lost_so_far, same_outlook_is_level, start_level, stay_level, waits_as_long,
}

spec fn Candidate.is_for(self, evening: Evening) -> Bool {
  @plan == plan_for(evening, @holds)
    and (@loss.stranded, @loss.minutes) == rank_of(evening.parties, @plan)
    and is_possible(@plan, evening)
    and @plan.runs.size == timetable.size
    and (every hold in @holds {
      connections.has(hold)
        and (hold.onward >= timetable.size or @plan.leaves_time(hold.feeder, hold.onward))
    })
    and (every id, run in @plan.runs {
      if run.cause is :held(feeder) {
        any hold in @holds { hold.feeder == feeder and hold.onward == id }
      }
    })
}

spec fn Candidate.is_half_made(self, next: Int, evening: Evening) -> Bool {
  @is_for(evening) and every hold in @holds { hold.onward < next }
}

spec fn are_half_made(candidates: [Candidate], next: Int, evening: Evening) -> Bool {
  every candidate in candidates { candidate.is_half_made(next, evening) }
}

// Whether it adds a hold for `last` to its parent's, and others only if they need no longer.
spec fn Candidate.waits_for(self, last: Connection, parent: Candidate) -> Bool {
  @holds.has(last)
    and (every hold in parent.holds { @holds.has(hold) })
    and (every hold in @holds {
      parent.holds.has(hold)
        or (hold.onward == last.onward
          and hold.onward < parent.plan.runs.size
          and parent.plan.runs[hold.feeder].arrives <= parent.plan.runs[last.feeder].arrives)
    })
}

// Whether it stands as its rival does before the `next` leg, and has lost no more so far.
spec fn leads(plan: Plan, rival: Plan, next: Int, evening: Evening) -> Bool {
  are_level(plan, rival, next, evening)
    and lost_so_far(plan, next, evening) <= lost_so_far(rival, next, evening)
}

// Whether every possible plan is led by one of these.
spec fn cover(candidates: [Candidate], next: Int, evening: Evening) -> Bool {
  every rival: Plan {
    if is_possible(rival, evening) {
      any candidate in candidates { leads(candidate.plan, rival, next, evening) }
    }
  }
}

proof fn leads_on(a: Plan, b: Plan, c: Plan, next: Int, evening: Evening) {
  require leads(a, b, next, evening) and leads(b, c, next, evening)
  claim leads(a, c, next, evening)
}

// Level candidates stay level, and lose the same, for as long as they have the same holds.
proof fn run_alike(a: Candidate, b: Candidate, from: Int, to: Int, evening: Evening) {
  require a.is_for(evening) and b.is_for(evening) and 0 <= from <= to <= timetable.size
  require are_level(a.plan, b.plan, from, evening)
  require every hold in a.holds {
    if from <= hold.onward < to { b.holds.has(hold) }
  }

  require every hold in b.holds {
    if from <= hold.onward < to { a.holds.has(hold) }
  }

  claim are_level(a.plan, b.plan, to, evening)
  claim lost_so_far(a.plan, to, evening) - lost_so_far(a.plan, from, evening)
    == lost_so_far(b.plan, to, evening) - lost_so_far(b.plan, from, evening)
  claim every id in from..to { a.plan.runs[id].arrives == b.plan.runs[id].arrives }

  if from < to {
    run_alike(a, b, from, to - 1, evening)
    waits_as_long(a.plan, b.plan, to - 1, evening)
    waits_as_long(b.plan, a.plan, to - 1, evening)
    stay_level(a.plan, b.plan, to - 1, evening)
  }
}

proof fn better_one_leads(
  outlook: Outlook,
  a: Candidate,
  b: Candidate,
  next: Int,
  evening: Evening,
) {
  require a.is_half_made(next, evening)
    and b.is_half_made(next, evening)
    and 0 <= next < timetable.size
  require outlook.is_of(a.plan, next) and outlook.is_of(b.plan, next)
  claim a.loss.stranded == b.loss.stranded
  claim if a.loss.minutes <= b.loss.minutes { leads(a.plan, b.plan, next, evening) }
  claim if b.loss.minutes <= a.loss.minutes { leads(b.plan, a.plan, next, evening) }

  same_outlook_is_level(outlook, a.plan, b.plan, next, evening)
  run_alike(a, b, next, timetable.size, evening)
  end_alike(a.plan, b.plan, evening)
}

proof fn leaders_cover(leaders: [Candidate], candidates: [Candidate], next: Int, evening: Evening) {
  require cover(candidates, next, evening)
  require every seen in candidates {
    any kept in leaders { leads(kept.plan, seen.plan, next, evening) }
  }

  claim cover(leaders, next, evening)

  prove every rival: Plan {
    if is_possible(rival, evening) {
      any kept in leaders { leads(kept.plan, rival, next, evening) }
    }
  } by {
    if candidates.find_where(seen => leads(seen.plan, rival, next, evening)) is some(i)
        and leaders.find_where(kept => leads(kept.plan, candidates[i].plan, next, evening))
          is some(j) {
      leads_on(leaders[j].plan, candidates[i].plan, rival, next, evening)
    }
  }
}

proof fn going_leads(candidate: Candidate, rival: Plan, next: Int, evening: Evening) {
  require candidate.is_half_made(next, evening)
    and is_possible(rival, evening)
    and 0 <= next < timetable.size
  require leads(candidate.plan, rival, next, evening)
  require every hold in connections {
    if hold.onward == next and rival.runs[next].cause == :held(hold.feeder) {
      candidate.plan.leaves_time(hold.feeder, next)
    }
  }

  claim leads(candidate.plan, rival, next + 1, evening)

  waits_as_long(candidate.plan, rival, next, evening)
  waits_as_long(rival, candidate.plan, next, evening)
  stay_level(candidate.plan, rival, next, evening)
}

proof fn holding_leads(
  parent: Candidate,
  branch: Candidate,
  last: Connection,
  rival: Plan,
  evening: Evening,
) {
  spec next = last.onward

  require parent.is_half_made(next, evening) and branch.is_for(evening) and next < timetable.size
  require is_possible(rival, evening) and leads(parent.plan, rival, next, evening)
  require branch.waits_for(last, parent) and rival.runs[next].cause == :held(last.feeder)

  claim leads(branch.plan, rival, next + 1, evening)

  start_level(branch.plan, parent.plan, evening)
  run_alike(branch, parent, 0, next, evening)
  leads_on(branch.plan, parent.plan, rival, next, evening)
  prove rival.leaves_time(last.feeder, next)
  waits_as_long(branch.plan, rival, next, evening)
  waits_as_long(rival, branch.plan, next, evening)
  stay_level(branch.plan, rival, next, evening)
}

proof fn start_covers(candidates: [Candidate], evening: Evening) {
  require candidates.size > 0 and candidates[0].is_for(evening)
  claim cover(candidates, 0, evening)

  prove every rival: Plan {
    if is_possible(rival, evening) { leads(candidates[0].plan, rival, 0, evening) }
  } by {
    start_level(candidates[0].plan, rival, evening)
  }
}

proof fn going_covers(candidates: [Candidate], next: Int, evening: Evening) {
  require are_half_made(candidates, next, evening)
    and cover(candidates, next, evening)
    and 0 <= next < timetable.size
  require every hold in connections { hold.onward != next }
  claim are_half_made(candidates, next + 1, evening) and cover(candidates, next + 1, evening)

  prove every rival: Plan {
    if is_possible(rival, evening) {
      any candidate in candidates { leads(candidate.plan, rival, next + 1, evening) }
    }
  } by {
    if candidates.find_where(candidate => leads(candidate.plan, rival, next, evening)) is some(i) {
      going_leads(candidates[i], rival, next, evening)
    }
  }
}

proof fn end_covers(candidates: [Candidate], best: Candidate, evening: Evening) {
  spec end = timetable.size

  require are_half_made(candidates, end, evening) and cover(candidates, end, evening)
  require every other in candidates {
    (best.loss.stranded, best.loss.minutes) <= (other.loss.stranded, other.loss.minutes)
  }

  claim every rival: Plan {
    if is_possible(rival, evening) {
      (best.loss.stranded, best.loss.minutes) <= rank_of(evening.parties, rival)
    }
  } by {
    if candidates.find_where(candidate => leads(candidate.plan, rival, end, evening)) is some(i) {
      end_alike(candidates[i].plan, rival, evening)
    }
  }
}
