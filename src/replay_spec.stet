// When a train may leave, in the words that the replay is proved against. None of this is run.
// `earlier` has the trips of all the trains before the one in question.
import ./plan { Plan }
import ./replay { Trip }
import ./roster { Role, Roster }
import ./timetable { Train }
import ./waiting { Cause, Hold, Need }

// When the member on `last` set off after their latest break of `rest` minutes or more.
pub spec fn spell_start(roster: Roster, earlier: [Trip], rest: Int, last: Int) -> Int {
  decreases max(last, 0)

  if not (0 <= last < earlier.size and last < roster.jobs.size) { return 0 }
  if roster.jobs[last].previous is some(before)
      and before < last
      and earlier[last].departs - earlier[before].arrives < rest {
    return spell_start(roster, earlier, rest, before)
  }

  earlier[last].departs
}

// The train that the member on `last` worked just before that break, unless they've had none.
pub spec fn before_break(roster: Roster, earlier: [Trip], rest: Int, last: Int) -> Size? {
  decreases max(last, 0)

  if not (0 <= last < earlier.size and last < roster.jobs.size) { return none }
  before = roster.jobs[last].previous else return none
  if before < last and earlier[last].departs - earlier[before].arrives < rest {
    return before_break(roster, earlier, rest, before)
  }

  before
}

// The train that they worked just after it, or else their first.
pub spec fn after_break(roster: Roster, earlier: [Trip], rest: Int, last: Int) -> Int {
  decreases max(last, 0)

  if not (0 <= last < earlier.size and last < roster.jobs.size) { return last }
  before = roster.jobs[last].previous else return last
  if before < last and earlier[last].departs - earlier[before].arrives < rest {
    return after_break(roster, earlier, rest, before)
  }

  last
}

// Whether the train's member in this roster still has that need at `minute`.
pub spec fn is_needed(
  need: Need,
  train: Train,
  roster: Roster,
  earlier: [Trip],
  minute: Int,
) -> Bool {
  job = roster.jobs.get(earlier.size) else return false
  last = job.previous
    else return need is :start
      and roster.members.get(job.member) is some(member)
      and minute < member.starts

  last < earlier.size and match need {
    :start => false
    :arrival => minute < earlier[last].arrives
    :rest(position) => roster.rules.get(position) is some(rule)
      and minute - earlier[last].arrives < rule.rest
      and minute + (train.arrives - train.departs) - spell_start(roster, earlier, rule.rest, last)
        > rule.max_work
  }
}

pub spec fn is_delayed_by(position: Int, train: Train, minute: Int) -> Bool {
  train.delays.get(position) is some(delay)
    and delay.stage is :start
    and minute < train.departs + delay.minutes
}

pub spec fn is_stopped_by(cause: Cause, plan: Plan, earlier: [Trip], minute: Int) -> Bool {
  train = plan.trains.get(earlier.size) else return false
  match cause {
    :delay(position) => is_delayed_by(position, train, minute)
    :member(role, need) => is_needed(need, train, plan.rosters.of(role), earlier, minute)
  }
}

// The trip is the one that the rules give the next train.
pub spec fn is_by_the_rules(plan: Plan, earlier: [Trip], trip: Trip) -> Bool {
  train = plan.trains.get(earlier.size) else return false

  // It leaves no sooner than it's due, when nothing stops it, and gains no time on the way.
  trip.departs >= train.departs
    and (every cause: Cause { not is_stopped_by(cause, plan, earlier, trip.departs) })
    and trip.arrives - trip.departs
      == train.arrives
        - train.departs
        + train.delays.sum(delay => if delay.stage is :route { delay.minutes } else { 0 })
    // Its waits run end to end from when it was due, and add up to its lateness.
    and trip.waits.sum(wait => wait.until - wait.from) == trip.departs - train.departs
    and (every i, wait in trip.waits {
      wait.from < wait.until
        and wait.from == if i == 0 { train.departs } else { trip.waits[i - 1].until }
    })
    // It was stopped in every minute of each wait, by what the wait names.
    and every wait in trip.waits {
      every minute in wait.from..wait.until { is_stopped_by(wait.cause, plan, earlier, minute) }
    }
}

// The order in which things are waited for: the train's own delays, and then its vehicle, its
// driver and its conductor. For each member, the rules come in their order, and then the arrival.
pub spec fn goes_before(one: Cause, other: Cause) -> Bool {
  match (one, other) {
    (:delay(position), :delay(later)) => position < later
    (:delay(_), :member(_, _)) => true
    (:member(_, _), :delay(_)) => false
    (:member(role, need), :member(other_role, other_need)) => if role != other_role {
      role is :vehicle or other_role is :conductor
    } else if need is :rest(position) {
      if other_need is :rest(later) { position < later } else { true }
    } else {
      need is :arrival and other_need is :start
    }
  }
}

pub spec fn are_in_order(holds: [Hold]) -> Bool {
  every later in 0..holds.size {
    every sooner in 0..later { goes_before(holds[sooner].cause, holds[later].cause) }
  }
}

// Each wait is for the first of the things that stopped the train as it began, and lasts until that
// stops it no more.
pub spec fn waits_in_turn(plan: Plan, earlier: [Trip], trip: Trip) -> Bool {
  every wait in trip.waits {
    not is_stopped_by(wait.cause, plan, earlier, wait.until) and every cause: Cause {
      if goes_before(cause, wait.cause) { not is_stopped_by(cause, plan, earlier, wait.from) }
    }
  }
}

// Waiting for a member's last train is enough to be clear of all their earlier ones.
pub proof fn trips_are_apart(plan: Plan, trips: [Trip], role: Role, sooner: Int, later: Int) {
  require 0 <= sooner < later < trips.size and trips.size == plan.trains.size
  require every train, trip in trips { is_by_the_rules(plan, trips[..train], trip) }
  require plan.rosters.of(role).jobs[sooner].member == plan.rosters.of(role).jobs[later].member
  claim trips[sooner].arrives <= trips[later].departs
  decreases later

  roster = plan.rosters.of(role)
  prove not is_stopped_by(:member(role, :arrival), plan, trips[..later], trips[later].departs)
  if roster.jobs[later].previous is some(last) and last > sooner {
    trips_are_apart(plan, trips, role, sooner, last)
  }
}
