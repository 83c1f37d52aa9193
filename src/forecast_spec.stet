// Why a forecast has the same times as a replay. None of this is run. `earlier` has the trips of
// all the trains before the one in question.
import ./blame_spec { lost_on_route }
import ./plan { Plan }
import ./replay { Trip }
import ./replay_spec { is_by_the_rules, is_needed, is_stopped_by, spell_start }
import ./roster { Role, Roster, works_both }
import ./timetable { Train }
import ./waiting { Need }

// Whether the train's member in this roster has any need at `minute`.
pub spec fn is_unready(train: Train, roster: Roster, earlier: [Trip], minute: Int) -> Bool {
  job = roster.jobs.get(earlier.size) else return false
  last = job.previous
    else return roster.members.get(job.member) is some(member) and minute < member.starts
  if last >= earlier.size { return false }
  minute < earlier[last].arrives or any rule in roster.rules {
    minute - earlier[last].arrives < rule.rest
      and minute + (train.arrives - train.departs) - spell_start(roster, earlier, rule.rest, last)
        > rule.max_work
  }
}

pub spec fn is_held_at_start(train: Train, minute: Int) -> Bool {
  any delay in train.delays {
    delay.stage is :start and minute < train.departs + delay.minutes
  }
}

pub spec fn is_kept(
  train: Train,
  vehicles: Roster,
  drivers: Roster,
  conductors: Roster,
  earlier: [Trip],
  minute: Int,
) -> Bool {
  is_held_at_start(train, minute)
    or is_unready(train, vehicles, earlier, minute)
    or is_unready(train, drivers, earlier, minute)
    or is_unready(train, conductors, earlier, minute)
}

// The train leaves in the first minute that nothing keeps it.
pub spec fn is_timed(
  trip: Trip,
  train: Train,
  vehicles: Roster,
  drivers: Roster,
  conductors: Roster,
  earlier: [Trip],
) -> Bool {
  opaque

  trip.departs >= train.departs
    and trip.arrives - trip.departs == train.arrives - train.departs + lost_on_route(train.delays)
    and not is_kept(train, vehicles, drivers, conductors, earlier, trip.departs)
    and every minute in train.departs..trip.departs {
      is_kept(train, vehicles, drivers, conductors, earlier, minute)
    }
}

pub spec fn are_timed(
  trips: [Trip],
  trains: [Train],
  vehicles: Roster,
  drivers: Roster,
  conductors: Roster,
) -> Bool {
  trips.size <= trains.size and every train, trip in trips {
    is_timed(trip, trains[train], vehicles, drivers, conductors, trips[..train])
  }
}

pub spec fn has_same_times(one: Trip, other: Trip) -> Bool {
  one.departs == other.departs and one.arrives == other.arrives
}

// Each job's previous train is an earlier one of the same member's.
pub spec fn is_linked(roster: Roster) -> Bool {
  every train, job in roster.jobs {
    if job.previous is some(before) { works_both(roster, before, train) }
  }
}

// The trains so far that the member has in `one` were the same jobs in `other`, at the same times.
pub spec fn has_same_day(
  member: Int,
  one: Roster,
  other: Roster,
  earlier: [Trip],
  other_earlier: [Trip],
) -> Bool {
  earlier.size <= min(other_earlier.size, min(one.jobs.size, other.jobs.size))
    and every train, trip in earlier {
      if one.jobs[train].member == member {
        one.jobs[train] == other.jobs[train] and has_same_times(trip, other_earlier[train])
      }
    }
}

// The next train has the same member in both rosters, whose day so far has been the same.
pub spec fn comes_alike(
  one: Roster,
  other: Roster,
  earlier: [Trip],
  other_earlier: [Trip],
) -> Bool {
  is_linked(one)
    and one.members == other.members
    and one.rules == other.rules
    and earlier.size == other_earlier.size
    and earlier.size < min(one.jobs.size, other.jobs.size)
    and one.jobs[earlier.size] == other.jobs[earlier.size]
    and has_same_day(one.jobs[earlier.size].member, one, other, earlier, other_earlier)
}

proof fn spells_are_alike(
  one: Roster,
  other: Roster,
  earlier: [Trip],
  other_earlier: [Trip],
  rest: Int,
  last: Int,
) {
  require is_linked(one) and 0 <= last < earlier.size and last < one.jobs.size
  require has_same_day(one.jobs[last].member, one, other, earlier, other_earlier)
  claim spell_start(one, earlier, rest, last) == spell_start(other, other_earlier, rest, last)
  decreases last

  if one.jobs[last].previous is some(before) {
    spells_are_alike(one, other, earlier, other_earlier, rest, before)
  }
}

pub proof fn is_ready_alike(
  train: Train,
  one: Roster,
  other: Roster,
  earlier: [Trip],
  other_earlier: [Trip],
) {
  require comes_alike(one, other, earlier, other_earlier)
  claim every minute: Int {
    is_unready(train, one, earlier, minute) == is_unready(train, other, other_earlier, minute)
  }

  last = one.jobs[earlier.size].previous else return
  prove every rest: Int {
    spell_start(one, earlier, rest, last) == spell_start(other, other_earlier, rest, last)
  } by {
    spells_are_alike(one, other, earlier, other_earlier, rest, last)
  }
}

proof fn unready_has_a_need(train: Train, roster: Roster, earlier: [Trip], minute: Int) {
  require every need: Need { not is_needed(need, train, roster, earlier, minute) }
  claim not is_unready(train, roster, earlier, minute)

  prove not is_needed(:start, train, roster, earlier, minute)
  prove not is_needed(:arrival, train, roster, earlier, minute)
  prove every position in 0..roster.rules.size {
    not is_needed(:rest(position), train, roster, earlier, minute)
  }
}

proof fn waits_cover(plan: Plan, earlier: [Trip], trip: Trip, count: Int) {
  require is_by_the_rules(plan, earlier, trip) and 0 <= count <= trip.waits.size

  spec train = plan.trains[earlier.size]
  spec end = train.departs + trip.waits[..count].sum(wait => wait.until - wait.from)
  claim count == 0 or end == trip.waits[count - 1].until
  claim every minute in train.departs..end {
    is_kept(
      train, plan.rosters.vehicles, plan.rosters.drivers, plan.rosters.conductors, earlier, minute,
    )
  }

  decreases count

  if count == 0 { return }
  waits_cover(plan, earlier, trip, count - 1)
}

pub proof fn replay_is_timed(plan: Plan, earlier: [Trip], trip: Trip) {
  require is_by_the_rules(plan, earlier, trip)

  spec train = plan.trains[earlier.size]
  claim is_timed(
    trip, train, plan.rosters.vehicles, plan.rosters.drivers, plan.rosters.conductors, earlier,
  )

  waits_cover(plan, earlier, trip, trip.waits.size)
  prove every position in 0..train.delays.size {
    not is_stopped_by(:delay(position), plan, earlier, trip.departs)
  }

  prove every role: Role {
    not is_unready(train, plan.rosters.of(role), earlier, trip.departs)
  } by {
    prove every need: Need {
      not is_needed(need, train, plan.rosters.of(role), earlier, trip.departs)
    } by {
      prove not is_stopped_by(:member(role, need), plan, earlier, trip.departs)
    }

    unready_has_a_need(train, plan.rosters.of(role), earlier, trip.departs)
  }
}

// A train keeps the times that it had in a replay, if nothing has changed for those who work it.
pub proof fn times_are_kept(
  trip: Trip,
  drivers: Roster,
  conductors: Roster,
  earlier: [Trip],
  plan: Plan,
  replayed: [Trip],
) {
  spec train = earlier.size
  spec before = plan.rosters

  require train < replayed.size and is_by_the_rules(plan, replayed[..train], replayed[train])
  require has_same_times(trip, replayed[train])
  require comes_alike(before.vehicles, before.vehicles, earlier, replayed[..train])
  require comes_alike(drivers, before.drivers, earlier, replayed[..train])
  require comes_alike(conductors, before.conductors, earlier, replayed[..train])

  claim is_timed(trip, plan.trains[train], before.vehicles, drivers, conductors, earlier)

  replay_is_timed(plan, replayed[..train], replayed[train])
  is_ready_alike(plan.trains[train], before.vehicles, before.vehicles, earlier, replayed[..train])
  is_ready_alike(plan.trains[train], drivers, before.drivers, earlier, replayed[..train])
  is_ready_alike(plan.trains[train], conductors, before.conductors, earlier, replayed[..train])
}

// The first `count` trips of a forecast have the times that a replay gives them.
pub proof fn forecast_is_right(trips: [Trip], plan: Plan, replayed: [Trip], count: Int) {
  spec rosters = plan.rosters

  require 0 <= count <= trips.size and trips.size == replayed.size
  require are_timed(trips, plan.trains.value, rosters.vehicles, rosters.drivers, rosters.conductors)
  require every train, trip in replayed { is_by_the_rules(plan, replayed[..train], trip) }

  claim every train in 0..count { has_same_times(trips[train], replayed[train]) }
  claim trips[..count].sum(trip => trip.arrives) == replayed[..count].sum(trip => trip.arrives)

  decreases count

  if count == 0 { return }
  train = count - 1
  forecast_is_right(trips, plan, replayed, train)
  times_are_kept(
    replayed[train],
    rosters.drivers,
    rosters.conductors,
    trips[..train],
    plan,
    replayed,
  )
}

pub proof fn rosters_are_linked(plan: Plan) {
  claim is_linked(plan.rosters.vehicles) and plan.rosters.vehicles.jobs.size == plan.trains.size
  claim is_linked(plan.rosters.drivers) and plan.rosters.drivers.jobs.size == plan.trains.size
  claim is_linked(plan.rosters.conductors) and plan.rosters.conductors.jobs.size == plan.trains.size
}
