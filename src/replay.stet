// Works out when each train really ran.
import ./plan { Plan }
import ./roster { Role, Roster }
import ./timetable { Train }
import ./waiting { Hold, Wait, wait_out }

// How a train really ran.
pub data Trip { departs: Int, arrives: Int, waits: List<Wait> = [] }

// Returns a trip for each of the plan's trains.
pub fn replay(plan: Plan) -> List<Trip> {
  // A member's last train is always earlier in the timetable, so one pass is enough.
  var trips = List<Trip>()
  for _ in plan.trains.value { trips.push(next_trip(plan, trips)) }
  trips
}

// Runs the train that comes after the `earlier` ones.
fn next_trip(plan: Plan, earlier: [Trip]) -> Trip {
  train = plan.trains[earlier.size]

  // In this order, a person is only charged with minutes in which the train could otherwise have
  // gone, and not with those in which it had no vehicle anyway.
  var holds = delay_holds(train)
  for role in Role.all {
    add_member_holds(edit holds, train, role, plan.rosters.of(role), earlier)
  }

  departure = wait_out(holds, train.departs)
  lost_on_route = train.delays.sum(delay => if delay.stage is :route { delay.minutes } else { 0 })
  arrives = departure.at + train.running_time() + lost_on_route
  Trip { departs: departure.at, arrives, waits: take departure.waits }
}

fn delay_holds(train: Train) -> List<Hold> {
  var holds = List<Hold>()
  for position, delay in train.delays {
    if delay.stage is :start {
      until = train.departs + delay.minutes
      holds.push(Hold { cause: :delay(position), from: train.departs, until })
    }
  }

  holds
}

fn add_member_holds(
  edit holds: List<Hold>,
  train: Train,
  role: Role,
  roster: Roster,
  earlier: [Trip],
) {
  job = roster.jobs[earlier.size]
  last = job.previous else {
    until = roster.members[job.member].starts
    return holds.push(Hold { cause: :member(role, :start), from: train.departs, until })
  }

  arrived = earlier[last].arrives
  for position, rule in roster.rules {
    // Leaving after this minute would take the member over the limit.
    began = earlier[spell_first(roster, earlier, rule.rest, last)].departs
    latest = began + rule.max_work - train.running_time()
    cause = waiting.Cause.member(role, :rest(position))
    holds.push(Hold { cause, from: latest + 1, until: arrived + rule.rest })
  }

  holds.push(Hold { cause: :member(role, :arrival), from: train.departs, until: arrived })
}

// Returns the first of the trains that the member on `last` has worked since a break of `rest`
// minutes.
pub fn spell_first(roster: Roster, trips: [Trip], rest: Int, last: Size) -> Size {
  var first = last
  while roster.jobs[first].previous is some(before)
      and trips[first].departs - trips[before].arrives < rest {
    first = before
  }

  first
}
