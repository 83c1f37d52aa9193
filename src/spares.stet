// Who could be sent in, and what that would save.
import ./day { Day, total_lateness }
import ./plan { Plan, Relief }
import ./relief_spec { days_begin_alike }
import ./replay { replay }
import ./roster { Cover, Role, Roster }

// `saves` is negative if the relief would make the day worse.
pub data Offer { relief: Relief, saves: Int }

// The members of each role who have no booked duty, and haven't been sent in.
pub data Spares { drivers: List<Size>, conductors: List<Size> }

pub fn Spares.new(booked: Plan, sent: [Relief] = []) -> Spares {
  Spares {
    drivers: unused(booked.rosters.drivers, sent.filter_map(relief => relief.driver?.spare)),
    conductors: unused(
      booked.rosters.conductors,
      sent.filter_map(relief => relief.conductor?.spare),
    ),
  }
}

fn unused(booked: Roster, sent: [Size]) -> List<Size> {
  booked.idle_members().filter(member => not sent.has(member))
}

// Returns those at the train's station, best first: whoever can be there soonest, and of those who
// are there in time, whoever signed on last. That keeps the others for earlier trains.
fn at_station(spares: [Size], plan: Plan, role: Role, position: Size) -> List<Cover> {
  train = plan.trains[position]
  duty = plan.rosters.of(role).duty_from(position)
  members = plan.rosters.of(role).members
  spares
    .filter(spare => members[spare].station == train.from)
    .sorted_by(spare => (max(members[spare].starts, train.departs), -members[spare].starts))
    .map(spare => Cover { spare, last: duty[duty.size - 1] })
}

// Every way to send one spare or a whole crew to the train, in the order that settles a tie.
fn Spares.reliefs_for(self, plan: Plan, train: Size) -> List<Relief> {
  drivers = at_station(@drivers, plan, :driver, train)
  conductors = at_station(@conductors, plan, :conductor, train)
  var reliefs = drivers.map(driver => Relief { train, driver })
    + conductors.map(conductor => Relief { train, conductor })
  for driver in drivers {
    for conductor in conductors { reliefs.push(Relief { train, driver, conductor }) }
  }

  reliefs
}

pub fn Spares.offers_for(self, day: Day, train: Size) -> List<Offer> {
  claim every offer in result {
    offer.relief.train == train
      and if send_in(day, offer.relief) returns after {
        offer.saves == total_lateness(day) - total_lateness(after)
      }
  }

  weigh(day, @reliefs_for(day.plan, train))
}

// Returns an offer for each relief by one spare, and for the best whole crew if that beats them
// all. Those that save most come first.
fn weigh(day: Day, reliefs: [Relief]) -> List<Offer> {
  ranked = best_first(reliefs.map(relief => try_out(day, relief)))
  var offers = ranked.filter(offer => not offer.relief.is_whole_crew())
  if ranked.first_where(offer => offer.relief.is_whole_crew()) is some(crew)
      and offers.all(alone => crew.saves > alone.saves) {
    offers.insert(0, crew)
  }

  offers
}

fn best_first(offers: [Offer]) -> List<Offer> { offers.sorted_by(offer => -offer.saves) }

pub fn apply(plan: Plan, relief: Relief) -> Plan {
  plan.with_relief(relief) catch _ { panic("a spare is only offered at their own station") }
}

// Returns the day as it turns out with the relief.
pub fn send_in(day: Day, relief: Relief) -> Day {
  require relief.train < day.trips.size
  claim result.plan == apply(day.plan, relief) and result.trips == replay(result.plan)

  // The trains that were due before run just as they did, and wait for the same things.
  claim every position, train in day.plan.trains.value {
    if train.departs < day.plan.trains[relief.train].departs {
      result.trips[position] == day.trips[position]
    }
  }

  relieved = Day.new(apply(day.plan, relief))
  proof days_begin_alike(day.plan, relieved.plan, day.trips, relieved.trips, relief.train)
  relieved
}

fn try_out(day: Day, relief: Relief) -> Offer {
  require relief.train < day.trips.size
  claim result.relief == relief
  claim if send_in(day, relief) returns after {
    result.saves == total_lateness(day) - total_lateness(after)
  }

  arrivals = replay(apply(day.plan, relief)).sum(trip => trip.arrives)
  Offer { relief, saves: day.trips.sum(trip => trip.arrives) - arrivals }
}

// Finds the best offer for every train. Each try replays the whole day, so this works a slice at a
// time, and a long day doesn't freeze the screen.
pub type Search { spares: Spares, pub readonly trains_done: Size = 0, found: List<Offer> = [] }

pub fn Search.new(take spares: Spares) -> Search { Search { spares } }

// Goes on from train to train until it has made that many tries. After the last train, it returns
// the offers that save time, best first.
pub fn Search.advance(edit self, day: Day, tries: Size) -> List<Offer>? {
  var tried = 0
  while @trains_done < day.trips.size {
    if tried >= tries { return none }
    reliefs = @spares.reliefs_for(day.plan, @trains_done)
    if weigh(day, reliefs).first() is some(best) and best.saves > 0 { @found.push(best) }
    @trains_done += 1
    tried += 1 + reliefs.size  // Looking for spares counts as a try.
  }

  best_first(@found)
}
