// Works out when each train really ran.
import ./plan { Plan }
import ./replay_spec {
  after_break, are_in_order, before_break, is_by_the_rules, is_delayed_by, is_needed, is_stopped_by,
  spell_start, trips_are_apart, waits_in_turn,
}
import ./roster { Role, Roster, works_both }
import ./timetable { Train }
import ./waiting { Cause, Hold, Need, Wait, is_held_by, wait_out }

// How a train really ran.
pub data Trip { departs: Int, arrives: Int, waits: List<Wait> = [] }

// Returns a trip for each of the plan's trains.
pub fn replay(plan: Plan) -> List<Trip> {
  claim result.size == plan.trains.size
  claim every train, trip in result { is_by_the_rules(plan, result[..train], trip) }
  claim every train, trip in result { waits_in_turn(plan, result[..train], trip) }

  // Nobody works two trains at once.
  claim every role: Role {
    every later in 0..result.size {
      every sooner in 0..later {
        if plan.rosters.of(role).jobs[sooner].member == plan.rosters.of(role).jobs[later].member {
          result[sooner].arrives <= result[later].departs
        }
      }
    }
  } by {
    trips_are_apart(plan, result, role, sooner, later)
  }

  // A member's last train is always earlier in the timetable, so one pass is enough.
  var trips = List<Trip>()
  for _ in plan.trains.value { trips.push(next_trip(plan, trips)) }
  trips
}

// Runs the train that comes after the `earlier` ones.
fn next_trip(plan: Plan, earlier: [Trip]) -> Trip {
  require earlier.size < plan.trains.size
  claim is_by_the_rules(plan, earlier, result)
  claim waits_in_turn(plan, earlier, result)

  train = plan.trains[earlier.size]
  holds = holds_on(plan, earlier)
  departure = wait_out(holds, train.departs)
  prove every wait in departure.waits { train.departs <= wait.from < wait.until }
  prove every wait in departure.waits { not is_stopped_by(wait.cause, plan, earlier, wait.until) }

  lost_on_route = train.delays.sum(delay => if delay.stage is :route { delay.minutes } else { 0 })
  arrives = departure.at + train.running_time() + lost_on_route
  Trip { departs: departure.at, arrives, waits: take departure.waits }
}

// In this order, a person is only charged with minutes in which the train could otherwise have
// gone, and not with those in which it had no vehicle anyway.
fn holds_on(plan: Plan, earlier: [Trip]) -> List<Hold> {
  require earlier.size < plan.trains.size
  claim are_in_order(result)
  claim every cause: Cause {
    every minute: Int {
      if minute >= plan.trains[earlier.size].departs {
        is_held_by(result, cause, minute) == is_stopped_by(cause, plan, earlier, minute)
      }
    }
  }

  train = plan.trains[earlier.size]
  delay_holds(train)
    + member_holds(train, :vehicle, plan.rosters.vehicles, earlier)
    + member_holds(train, :driver, plan.rosters.drivers, earlier)
    + member_holds(train, :conductor, plan.rosters.conductors, earlier)
}

fn delay_holds(train: Train) -> List<Hold> {
  claim are_in_order(result)
  claim every hold in result { hold.cause is :delay(_) }
  claim every position: Size {
    every minute: Int {
      if minute >= train.departs {
        is_held_by(result, :delay(position), minute) == is_delayed_by(position, train, minute)
      }
    }
  }

  var holds = List<Hold>()
  for position, delay in train.delays {
    if delay.stage is :start {
      until = train.departs + delay.minutes
      holds.push(Hold { cause: :delay(position), from: train.departs, until })
    }
  }

  holds
}

pub fn member_holds(train: Train, role: Role, roster: Roster, earlier: [Trip]) -> List<Hold> {
  proved require every at, job in roster.jobs {
    if job.previous is some(before) { works_both(roster, before, at) }
  }

  claim are_in_order(result)
  claim every hold in result { hold.cause is :member(whose, _) and whose == role }
  claim every need: Need {
    every minute: Int {
      if minute >= train.departs {
        is_held_by(result, :member(role, need), minute)
          == is_needed(need, train, roster, earlier, minute)
      }
    }
  }

  job = roster.jobs[earlier.size]
  last = job.previous else {
    until = roster.members[job.member].starts
    return [Hold { cause: :member(role, :start), from: train.departs, until }]
  }

  arrived = earlier[last].arrives
  var holds = List<Hold>()
  for position, rule in roster.rules {
    // Leaving after this minute would take the member over the limit.
    began = earlier[spell_first(roster, earlier, rule.rest, last)].departs
    latest = began + rule.max_work - train.running_time()
    cause = Cause.member(role, :rest(position))
    holds.push(Hold { cause, from: latest + 1, until: arrived + rule.rest })
  }

  holds.push(Hold { cause: :member(role, :arrival), from: train.departs, until: arrived })
  holds
}

// Returns the first of the trains that the member on `last` has worked since a break of `rest`
// minutes.
pub fn spell_first(roster: Roster, trips: [Trip], rest: Int, last: Size) -> Size {
  require last < trips.size and last < roster.jobs.size
  proved require every train, job in roster.jobs {
    if job.previous is some(before) { works_both(roster, before, train) }
  }

  claim result <= last and trips[result].departs == spell_start(roster, trips, rest, last)
  claim roster.jobs[result].member == roster.jobs[last].member
  claim roster.jobs[result].previous == before_break(roster, trips, rest, last)
  claim result == after_break(roster, trips, rest, last)

  var first = last
  while roster.jobs[first].previous is some(before)
      and trips[first].departs - trips[before].arrives < rest {
    first = before
  }

  first
}
