// Why a spare can't change the trains before the one that they take over. None of this is run.
import ./plan { Plan }
import ./replay { Trip }
import ./replay_spec { is_by_the_rules, is_needed, is_stopped_by, waits_in_turn }
import ./roster { Role, Roster, starts_alike }
import ./timetable { Train }
import ./waiting { Cause, Need }

spec fn is_next_trip(plan: Plan, earlier: [Trip], trip: Trip) -> Bool {
  is_by_the_rules(plan, earlier, trip) and waits_in_turn(plan, earlier, trip)
}

// The plans have the same trains, and the same people work the first `count` of them.
pub spec fn begin_alike(one: Plan, other: Plan, count: Int) -> Bool {
  one.trains == other.trains and every role: Role {
    starts_alike(one.rosters.of(role), other.rosters.of(role), count)
  }
}

pub proof fn days_begin_alike(
  one: Plan,
  other: Plan,
  trips: [Trip],
  other_trips: [Trip],
  count: Int,
) {
  require 0 <= count <= trips.size and count <= other_trips.size and begin_alike(one, other, count)
  require every train, trip in trips { is_next_trip(one, trips[..train], trip) }
  require every train, trip in other_trips { is_next_trip(other, other_trips[..train], trip) }
  claim trips[..count] == other_trips[..count]
  decreases count

  if count > 0 {
    train = count - 1
    days_begin_alike(one, other, trips, other_trips, train)
    stops_are_alike(one, other, trips[..train])
    trips_are_alike(one, other, trips[..train], trips[train], other_trips[train])
  }
}

proof fn needs_are_alike(
  need: Need,
  train: Train,
  one: Roster,
  other: Roster,
  earlier: [Trip],
  minute: Int,
) {
  require starts_alike(one, other, earlier.size + 1)
  claim is_needed(need, train, one, earlier, minute)
    == is_needed(need, train, other, earlier, minute)
}

spec fn stop_alike(one: Plan, other: Plan, earlier: [Trip]) -> Bool {
  one.trains == other.trains and every cause: Cause {
    every minute: Int {
      is_stopped_by(cause, one, earlier, minute) == is_stopped_by(cause, other, earlier, minute)
    }
  }
}

proof fn stops_are_alike(one: Plan, other: Plan, earlier: [Trip]) {
  require begin_alike(one, other, earlier.size + 1)
  claim stop_alike(one, other, earlier)

  prove every cause: Cause {
    every minute: Int {
      is_stopped_by(cause, one, earlier, minute) == is_stopped_by(cause, other, earlier, minute)
    }
  } by {
    if cause is :member(role, need) {
      needs_are_alike(
        need,
        one.trains[earlier.size],
        one.rosters.of(role),
        other.rosters.of(role),
        earlier,
        minute,
      )
    }
  }
}

proof fn trips_are_alike(one: Plan, other: Plan, earlier: [Trip], trip: Trip, other_trip: Trip) {
  require stop_alike(one, other, earlier)
  require is_next_trip(one, earlier, trip) and is_next_trip(other, earlier, other_trip)
  claim trip == other_trip

  trip_is_unique(one, earlier, trip, other_trip)
}

// The rules leave no choice of how a train runs, or of what it waits for.
proof fn trip_is_unique(plan: Plan, earlier: [Trip], one: Trip, other: Trip) {
  require is_next_trip(plan, earlier, one) and is_next_trip(plan, earlier, other)
  claim one == other

  count = min(one.waits.size, other.waits.size)
  waits_are_unique(plan, earlier, one, other, count)
  waits_end(plan, earlier, one, one.waits.size)
  waits_end(plan, earlier, other, other.waits.size)
  prove one.waits.size == other.waits.size by {
    if count < one.waits.size {
      prove is_stopped_by(one.waits[count].cause, plan, earlier, one.waits[count].from)
    }

    if count < other.waits.size {
      prove is_stopped_by(other.waits[count].cause, plan, earlier, other.waits[count].from)
    }
  }
}

proof fn waits_end(plan: Plan, earlier: [Trip], trip: Trip, count: Int) {
  require is_by_the_rules(plan, earlier, trip) and 0 <= count <= trip.waits.size
  claim trip.waits[..count].sum(wait => wait.until - wait.from)
    == if count == 0 {
      0
    } else {
      trip.waits[count - 1].until - plan.trains[earlier.size].departs
    }

  decreases count

  if count > 0 { waits_end(plan, earlier, trip, count - 1) }
}

proof fn waits_are_unique(plan: Plan, earlier: [Trip], one: Trip, other: Trip, count: Int) {
  require is_next_trip(plan, earlier, one) and is_next_trip(plan, earlier, other)
  require 0 <= count <= min(one.waits.size, other.waits.size)
  claim every at in 0..count { one.waits[at] == other.waits[at] }
  decreases count

  if count > 0 { waits_are_unique(plan, earlier, one, other, count - 1) }
}
