// Who could be sent in, and what that would save.
import ./day { Day, total_lateness }
import ./plan { Plan, Relief }
import ./relief_spec { days_begin_alike }
import ./replay { replay }
import ./roster { Cover, Role, Roster }

// `saves` is negative if the relief would make the day worse.
pub data Offer { relief: Relief, saves: Int }

// The members of each role who have no booked duty, and haven't been sent in.
pub data Spares { drivers: List<Size>, conductors: List<Size> }

pub fn Spares.new(booked: Plan, sent: [Relief] = []) -> Spares {
  Spares {
    drivers: unused(booked.rosters.drivers, sent.filter_map(relief => relief.driver?.spare)),
    conductors: unused(
      booked.rosters.conductors,
      sent.filter_map(relief => relief.conductor?.spare),
    ),
  }
}

fn unused(booked: Roster, sent: [Size]) -> List<Size> {
  booked.idle_members().filter(member => not sent.has(member))
}

// Returns those at the train's station, best first: whoever can be there soonest, and of those who
// are there in time, whoever signed on last. That keeps the others for earlier trains.
fn at_station(spares: [Size], plan: Plan, role: Role, position: Size) -> List<Cover> {
  train = plan.trains[position]
  duty = plan.rosters.of(role).duty_from(position)
  members = plan.rosters.of(role).members
  spares
    .filter(spare => members[spare].station == train.from)
    .sorted_by(spare => (max(members[spare].starts, train.departs), -members[spare].starts))
    .map(spare => Cover { spare, last: duty[duty.size - 1] })
}

// Returns an offer for each spare at the train's station, and one for a whole crew. Those that save
// most come first.
pub fn Spares.offers_for(self, day: Day, train: Size) -> List<Offer> {
  claim every offer in result {
    offer.relief.train == train
      and if send_in(day, offer.relief) returns after {
        offer.saves == total_lateness(day) - total_lateness(after)
      }
  }

  drivers = at_station(@drivers, day.plan, :driver, train)
  conductors = at_station(@conductors, day.plan, :conductor, train)
  var reliefs = drivers.map(driver => Relief { train, driver })
    + conductors.map(conductor => Relief { train, conductor })
  if drivers.first() is some(driver) and conductors.first() is some(conductor) {
    reliefs.push(Relief { train, driver, conductor })
  }

  reliefs.map(relief => try_out(day, relief)).sorted_by(offer => -offer.saves)
}

pub fn apply(plan: Plan, relief: Relief) -> Plan {
  plan.with_relief(relief) catch _ { panic("a spare is only offered at their own station") }
}

// Returns the day as it turns out with the relief.
pub fn send_in(day: Day, relief: Relief) -> Day {
  require relief.train < day.trips.size
  claim result.plan == apply(day.plan, relief) and result.trips == replay(result.plan)

  // The trains that were due before run just as they did, and wait for the same things.
  claim every position, train in day.plan.trains.value {
    if train.departs < day.plan.trains[relief.train].departs {
      result.trips[position] == day.trips[position]
    }
  }

  relieved = Day.new(apply(day.plan, relief))
  proof days_begin_alike(day.plan, relieved.plan, day.trips, relieved.trips, relief.train)
  relieved
}

fn try_out(day: Day, relief: Relief) -> Offer {
  require relief.train < day.trips.size
  claim result.relief == relief
  claim if send_in(day, relief) returns after {
    result.saves == total_lateness(day) - total_lateness(after)
  }

  arrivals = replay(apply(day.plan, relief)).sum(trip => trip.arrives)
  Offer { relief, saves: day.trips.sum(trip => trip.arrives) - arrivals }
}

// Tries spares on every train that they could help. Each try replays the whole day, so this works a
// slice at a time, and a long day doesn't freeze the screen.
pub type Search {
  spares: Spares,
  awaited_drivers: List<Bool>,
  awaited_conductors: List<Bool>,
  before_breaks: List<Bool>,
  pub readonly trains_done: Size = 0,
  found: List<Offer> = [],
}

pub fn Search.new(take spares: Spares, day: Day) -> Search {
  Search {
    spares,
    awaited_drivers: has_wait_to_come(day, :driver),
    awaited_conductors: has_wait_to_come(day, :conductor),
    before_breaks: has_break_to_come(day),
  }
}

// Tries some more trains. After the last, it returns the offers that save time, best first.
pub fn Search.advance(edit self, day: Day, trains: Size) -> List<Offer>? {
  end = min(@trains_done + trains, day.trips.size)
  for train in @trains_done..end { @found += @offers_for(day, train) }
  @trains_done = end
  if end < day.trips.size { none } else { @found.sorted_by(offer => -offer.saves) }
}

// A whole crew is only offered where it does better than either of them alone.
fn Search.offers_for(self, day: Day, train: Size) -> List<Offer> {
  claim every offer in result {
    offer.relief.train == train
      and offer.saves > 0
      and if send_in(day, offer.relief) returns after {
        offer.saves == total_lateness(day) - total_lateness(after)
      }
  }

  driver = at_station(@spares.drivers, day.plan, :driver, train).first()
  conductor = at_station(@spares.conductors, day.plan, :conductor, train).first()
  var offers = List<Offer>()
  if driver is some(cover) and @might_help(day, train, :driver, cover.spare) {
    offers.push(try_out(day, Relief { train, driver }))
  }

  if conductor is some(cover) and @might_help(day, train, :conductor, cover.spare) {
    offers.push(try_out(day, Relief { train, conductor }))
  }

  if not offers.is_empty() and driver is not none and conductor is not none {
    both = try_out(day, Relief { train, driver, conductor })
    if offers.all(alone => both.saves > alone.saves) { offers.push(both) }
  }

  offers.filter(offer => offer.saves > 0)
}

// A spare helps by relieving someone who keeps a train waiting. One who signs on too late can help
// as well, since the wait for them may be long enough to count as somebody's break.
fn Search.might_help(self, day: Day, train: Size, role: Role, spare: Size) -> Bool {
  is_awaited = if role is :driver { @awaited_drivers[train] } else { @awaited_conductors[train] }
  is_too_late = day.plan.rosters.of(role).members[spare].starts > day.trips[train].departs
  is_awaited or (is_too_late and @before_breaks[train])
}

// For each train, whether it or a later one waits for the member that it has in this role.
fn has_wait_to_come(day: Day, role: Role) -> List<Bool> {
  var is_awaited = List.filled(day.trips.size, false)
  for train, job in reverse day.plan.rosters.of(role).jobs {
    if day.minutes_waited_for(train, role) > 0 { is_awaited[train] = true }
    if is_awaited[train] and job.previous is some(last) { is_awaited[last] = true }
  }

  is_awaited
}

// For each train, whether it or one that its lateness could reach waits for a break.
fn has_break_to_come(day: Day) -> List<Bool> {
  var has_break = day.trips.map(trip => trip.waits.any(wait => {
    wait.cause is :member(role, :rest(position))
      and not day.plan.rosters.of(role).rules[position].is_changeover()
  }))

  for train in reverse 0..day.trips.size {
    if not has_break[train] { continue }
    for role in Role.all {
      if day.plan.rosters.of(role).jobs[train].previous is some(last) { has_break[last] = true }
    }
  }

  has_break
}
