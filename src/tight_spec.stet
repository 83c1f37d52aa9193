// When a train's own "Tight plan" may be blamed, going by the day with no delays and not by the
// rules of attribution. None of this is run.
import ./blame { Blame, Share }
import ./blame_spec { is_tight, ready_on_time }
import ./extra_break_spec { is_due, is_own_plan, is_traced, is_usual, usual_rest, with_no_delays }
import ./plan { Plan }
import ./replay { Trip }
import ./replay_spec { after_break, before_break, is_by_the_rules, spell_start, trips_are_apart }
import ./roster { Role, Roster, Rule, works_both }

// The member on `last` left sooner on that train, or on an earlier one, than with no delays.
pub spec fn started_earlier(roster: Roster, last: Int, plan: Plan, trips: [Trip]) -> Bool {
  any train, trip in trips {
    (train == last or works_both(roster, train, last))
      and with_no_delays(plan).get(train) is some(undelayed)
      and trip.departs < undelayed.departs
  }
}

// The timetable leaves the member too little time since their last train, for a changeover or a
// break that they need with no delays too, or that they need after starting earlier.
pub spec fn is_booked_short(role: Role, train: Int, plan: Plan, trips: [Trip]) -> Bool {
  opaque

  roster = plan.rosters.of(role)
  job = roster.jobs.get(train) else return false
  last = job.previous else return true
  if not (last < train < plan.trains.size) { return false }
  gap = plan.trains[train].departs - plan.trains[last].arrives
  gap < 0 or any rule in roster.rules {
    gap < rule.rest
      and (is_due(rule, roster, with_no_delays(plan), last, train)
        or started_earlier(roster, last, plan, trips))
  }
}

// Extra breaks apart, a train's own plan is only blamed for someone whom it gave too little time.
pub spec fn is_fair_to_plan(blame: Blame, train: Int, plan: Plan, trips: [Trip]) -> Bool {
  if is_tight(blame, train) and blame.cause is :member(role, _) {
    is_booked_short(role, train, plan, trips)
  }
}

// An extra break only goes to the train's own plan if it's needed with no delays too, or if that
// plan is all that the train has lost time to. `so_far` has its shares before the break.
pub spec fn is_fair_break(blame: Blame, so_far: [Share], train: Int, plan: Plan) -> Bool {
  opaque

  if not (blame.is_extra_break and is_own_plan(blame.origin, train) and blame.link is none) {
    return true
  }

  :member(role, :rest(position)) = blame.cause else return false
  roster = plan.rosters.of(role)
  rule = roster.rules.get(position) else return false
  job = roster.jobs.get(train) else return false
  last = job.previous else return false
  is_due(rule, roster, with_no_delays(plan), last, train)
    or every share in so_far { is_own_plan(share.blame.origin, train) }
}

pub proof fn traced_is_fair(
  blame: Blame,
  so_far: [Share],
  plan: Plan,
  trips: [Trip],
  earlier: [List<Share>],
) {
  require if blame.is_extra_break { is_traced(blame, so_far, plan, trips, earlier) }
  claim is_fair_break(blame, so_far, earlier.size, plan)
}

proof fn usual_rest_is_a_rule(
  plan: Plan,
  trips: [Trip],
  role: Role,
  last: Int,
  train: Int,
  count: Int,
) {
  spec rest = usual_rest(plan, trips, role, last, train, count)
  claim rest == 0 or any rule in plan.rosters.of(role).rules {
    rule.rest == rest and is_usual(rule, plan.rosters.of(role), last, train, plan, trips)
  }

  decreases max(count, 0)

  if count > 0 {
    usual_rest_is_a_rule(plan, trips, role, last, train, count - 1)
  }
}

// The trips are the replay's, and no train arrives early with no delays.
pub spec fn is_replayed(plan: Plan, trips: [Trip]) -> Bool {
  opaque

  trips.size == plan.trains.size
    and with_no_delays(plan).size == trips.size
    and (every train, trip in trips { is_by_the_rules(plan, trips[..train], trip) })
    and every train, trip in with_no_delays(plan) { trip.arrives >= plan.trains[train].arrives }
}

proof fn spell_is_theirs(plan: Plan, role: Role, times: [Trip], rest: Int, last: Int) {
  spec roster = plan.rosters.of(role)
  spec after = after_break(roster, times, rest, last)

  require times.size == plan.trains.size and 0 <= last < times.size

  claim 0 <= after <= last and roster.jobs[after].member == roster.jobs[last].member
  claim spell_start(roster, times, rest, last) == times[after].departs
  claim before_break(roster, times, rest, last) == roster.jobs[after].previous
  claim every train in after + 1..=last {
    if roster.jobs[train].member == roster.jobs[last].member {
      roster.jobs[train].previous is some(before)
        and times[train].departs - times[before].arrives < rest
    }
  }

  decreases last

  if roster.jobs[last].previous is some(before) { spell_is_theirs(plan, role, times, rest, before) }
}

proof fn usual_is_needed(rule: Rule, role: Role, last: Int, train: Int, plan: Plan, trips: [Trip]) {
  spec roster = plan.rosters.of(role)
  spec undelayed = with_no_delays(plan)

  require is_replayed(plan, trips) and 0 <= last < train < trips.size
  require is_usual(rule, roster, last, train, plan, trips)

  claim is_due(rule, roster, undelayed, last, train) or started_earlier(roster, last, plan, trips)

  spell_is_theirs(plan, role, trips, rule.rest, last)
  spell_is_theirs(plan, role, undelayed, rule.rest, last)
  first = after_break(roster, trips, rule.rest, last)
  after = after_break(roster, undelayed, rule.rest, last)
  if after < first { trips_are_apart(plan, trips, role, after, first) }
  prove if not is_due(rule, roster, undelayed, last, train) {
    trips[after].departs < undelayed[after].departs
  }
}

pub proof fn unready_is_booked_short(role: Role, train: Int, plan: Plan, trips: [Trip]) {
  spec roster = plan.rosters.of(role)

  require is_replayed(plan, trips) and 0 <= train < trips.size

  claim if roster.jobs[train].previous is some(last) {
    if ready_on_time(plan, trips, role, last, train) > plan.trains[train].departs {
      is_booked_short(role, train, plan, trips)
    }
  } else {
    is_booked_short(role, train, plan, trips)
  }

  last = roster.jobs[train].previous else return
  usual_rest_is_a_rule(plan, trips, role, last, train, roster.rules.size)
  prove every rule in roster.rules {
    if is_usual(rule, roster, last, train, plan, trips) {
      is_due(rule, roster, with_no_delays(plan), last, train)
        or started_earlier(roster, last, plan, trips)
    }
  } by {
    usual_is_needed(rule, role, last, train, plan, trips)
  }
}
