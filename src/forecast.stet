// Works out when each train would run, and not what it would wait for. A search tries so many
// reliefs that it can't afford a whole replay for each.
import ./day { Day }
import ./forecast_spec {
  are_timed, has_same_times, is_held_at_start, is_linked, is_timed, is_unready, rosters_are_linked,
  times_are_kept,
}
import ./replay { Trip, spell_first }
import ./roster { Roster, is_reworked }
import ./timetable { Train }

// Returns a trip for each train, with no waits, and with the times that a replay would give it if
// the day had these drivers and conductors.
pub fn forecast(day: Day, drivers: Roster, conductors: Roster) -> List<Trip> {
  proved require is_reworked(day.plan.trains.value, day.plan.rosters.drivers, drivers)
  proved require is_reworked(day.plan.trains.value, day.plan.rosters.conductors, conductors)
  claim result.size == day.trips.size
  claim are_timed(result, day.plan.trains.value, day.plan.rosters.vehicles, drivers, conductors)

  proof rosters_are_linked(day.plan)
  prove is_linked(drivers) and is_linked(conductors)
  before = day.plan.rosters
  var vehicles_changed = Changes.new(before.vehicles, before.vehicles)
  var drivers_changed = Changes.new(drivers, before.drivers)
  var conductors_changed = Changes.new(conductors, before.conductors)
  var trips = List<Trip>()
  trips.reserve(day.trips.size)
  for train, booked in day.plan.trains.value {
    invariant trips.size == train
    invariant vehicles_changed.is_right(before.vehicles, before.vehicles, trips, day.trips)
    invariant drivers_changed.is_right(drivers, before.drivers, trips, day.trips)
    invariant conductors_changed.is_right(conductors, before.conductors, trips, day.trips)

    was = times_of(day.trips[train])
    if not (vehicles_changed.reach(train)
        or drivers_changed.reach(train)
        or conductors_changed.reach(train)) {
      proof times_are_kept(was, drivers, conductors, trips, day.plan, day.trips)
      trips.push(was)
      continue
    }

    trip = next_times(booked, before.vehicles, drivers, conductors, trips)
    has_moved = trip != was
    vehicles_changed.note(train, has_moved)
    drivers_changed.note(train, has_moved)
    conductors_changed.note(train, has_moved)
    trips.push(trip)
  }

  trips
}

fn times_of(trip: Trip) -> Trip { Trip { departs: trip.departs, arrives: trip.arrives } }

// Which members of a role have had a different day so far. A train that has none of them, and the
// same jobs as before, runs as it did.
type Changes { roster: read Roster, before: read Roster, is_changed: List<Bool> }

fn Changes.new(roster: Roster, before: Roster) -> Changes {
  Changes { roster, before, is_changed: List.filled(roster.members.size, false) }
}

spec fn Changes.is_right(
  self,
  roster: Roster,
  before: Roster,
  trips: [Trip],
  were: [Trip],
) -> Bool {
  @roster == roster
    and @before == before
    and trips.size <= min(were.size, min(roster.jobs.size, before.jobs.size))
    and every train, trip in trips {
      @is_changed.get(roster.jobs[train].member) == true
        or (roster.jobs[train] == before.jobs[train] and has_same_times(trip, were[train]))
    }
}

fn Changes.reach(self, train: Size) -> Bool {
  job = @roster.jobs[train]
  @is_changed[job.member] or job != @before.jobs[train]
}

fn Changes.note(edit self, train: Size, has_moved: Bool) {
  job = @roster.jobs[train]
  if has_moved or job != @before.jobs[train] { @is_changed[job.member] = true }
}

fn next_times(
  train: Train,
  vehicles: Roster,
  drivers: Roster,
  conductors: Roster,
  earlier: [Trip],
) -> Trip {
  proved require is_linked(vehicles) and is_linked(drivers) and is_linked(conductors)
  claim is_timed(result, train, vehicles, drivers, conductors, earlier)

  var departs = Int(train.departs)
  for delay in train.delays {
    invariant departs == train.departs or is_held_at_start(train, departs - 1)

    if delay.stage is :start { departs = max(departs, train.departs + delay.minutes) }
  }

  // A wait for one member can make a break due for another, so go round until nobody needs one.
  loop {
    invariant departs >= train.departs and not is_held_at_start(train, departs)

    with_vehicle = wait_for(vehicles, train, earlier, departs)
    with_driver = wait_for(drivers, train, earlier, with_vehicle)
    with_conductor = wait_for(conductors, train, earlier, with_driver)
    if with_conductor == departs { break }
    departs = with_conductor
  }

  lost_on_route = train.delays.sum(delay => if delay.stage is :route { delay.minutes } else { 0 })
  Trip { departs, arrives: departs + train.running_time() + lost_on_route }
}

// Returns `from` if the train's member is ready then, or else a minute up to which they aren't.
fn wait_for(roster: Roster, train: Train, earlier: [Trip], from: Int) -> Int {
  proved require is_linked(roster)
  claim result >= from and (result > from or not is_unready(train, roster, earlier, from))
  claim every minute in from..result { is_unready(train, roster, earlier, minute) }

  job = roster.jobs[earlier.size]
  last = job.previous else return max(from, roster.members[job.member].starts)
  arrived = earlier[last].arrives
  var until = max(from, arrived)
  for rule in roster.rules {
    if until >= arrived + rule.rest { continue }
    began = earlier[spell_first(roster, earlier, rule.rest, last)].departs
    if until + train.running_time() - began > rule.max_work { until = arrived + rule.rest }
  }

  until
}
