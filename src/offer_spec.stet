// What an offer promises, in the words that spares is proved against. None of this is run.
import ./covers { Cover, Relief }
import ./day { Day, total_lateness }
import ./forecast_spec { are_timed, forecast_is_right, has_same_times }
import ./plan { Plan, is_covered, is_outcome }
import ./replay { Trip }
import ./roster { Role, Roster }
import ./spares { Offer, Spares }

// No train that one of these spares works arrives after they sign off.
pub spec fn is_within_hours(spares: [Size], roster: Roster, trips: [Trip]) -> Bool {
  every train, job in roster.jobs {
    if spares.has(job.member)
        and roster.members.get(job.member) is some(spare)
        and spare.ends is some(ends) {
      trips.get(train) is some(trip) and trip.arrives <= ends
    }
  }
}

pub spec fn keeps_hours(spares: Spares, day: Day) -> Bool {
  is_within_hours(spares.drivers, day.plan.rosters.drivers, day.trips)
    and is_within_hours(spares.conductors, day.plan.rosters.conductors, day.trips)
}

// On the day as the offer's relief would leave it, the saving is right, and no spare arrives after
// signing off.
pub spec fn is_sound(offer: Offer, spares: Spares, day: Day) -> Bool {
  opaque

  every after: Day {
    if is_outcome(day.plan, offer.relief, after.plan) {
      offer.saves == total_lateness(day) - total_lateness(after) and keeps_hours(spares, after)
    }
  }
}

proof fn covered_roster_is_unique(
  plan: Plan,
  role: Role,
  train: Int,
  cover: Cover?,
  one: Roster,
  other: Roster,
) {
  require is_covered(plan, role, train, cover, one) and is_covered(plan, role, train, cover, other)
  claim one == other
}

// What a forecast shows of a relief is true of the day that sending it gives.
pub proof fn forecast_comes_true(
  trips: [Trip],
  drivers: Roster,
  conductors: Roster,
  day: Day,
  relief: Relief,
  after: Day,
) {
  require is_covered(day.plan, :driver, relief.train, relief.driver, drivers)
  require is_covered(day.plan, :conductor, relief.train, relief.conductor, conductors)
  require trips.size == day.trips.size
  require are_timed(trips, day.plan.trains.value, day.plan.rosters.vehicles, drivers, conductors)
  require is_outcome(day.plan, relief, after.plan)
  claim after.plan.rosters.drivers == drivers and after.plan.rosters.conductors == conductors
  claim after.trips.size == trips.size
  claim every train, trip in trips { has_same_times(trip, after.trips[train]) }
  claim trips.sum(trip => trip.arrives) == after.trips.sum(trip => trip.arrives)

  covered_roster_is_unique(
    day.plan, :driver, relief.train, relief.driver, drivers, after.plan.rosters.drivers,
  )
  covered_roster_is_unique(
    day.plan, :conductor, relief.train, relief.conductor, conductors, after.plan.rosters.conductors,
  )
  forecast_is_right(trips, after.plan, after.trips, trips.size)
}
