// Who could be sent in, and what that would save.
import ./day { Day }
import ./plan { Plan, Relief }
import ./replay { replay }
import ./roster { Role }

// `saves` is negative if the relief would make the day worse.
pub data Offer { relief: Relief, saves: Int }

// The members of each role who have no booked duty, and haven't been sent in.
pub data Spares { drivers: List<Size>, conductors: List<Size> }

pub fn Spares.new(booked: Plan, current: Plan) -> Spares {
  Spares {
    drivers: unused(booked, current, :driver),
    conductors: unused(booked, current, :conductor),
  }
}

fn unused(booked: Plan, current: Plan, role: Role) -> List<Size> {
  idle = Set.of(current.rosters.of(role).idle_members())
  booked.rosters.of(role).idle_members().filter(member => idle.has(member))
}

// Returns those at the train's station, best first: whoever can be there soonest, and of those who
// are there in time, whoever signed on last. That keeps the others for earlier trains.
fn at_station(spares: [Size], plan: Plan, role: Role, position: Size) -> List<Size> {
  train = plan.trains[position]
  members = plan.rosters.of(role).members
  spares
    .filter(spare => members[spare].station == train.from)
    .sorted_by(spare => (max(members[spare].starts, train.departs), -members[spare].starts))
}

// Returns an offer for each spare at the train's station, and one for a whole crew. Those that save
// most come first.
pub fn Spares.offers_for(self, day: Day, train: Size) -> List<Offer> {
  drivers = at_station(@drivers, day.plan, :driver, train)
  conductors = at_station(@conductors, day.plan, :conductor, train)
  var reliefs = drivers.map(driver => Relief { train, driver })
    + conductors.map(conductor => Relief { train, conductor })
  if drivers.first() is some(driver) and conductors.first() is some(conductor) {
    reliefs.push(Relief { train, driver, conductor })
  }

  reliefs.map(relief => try_out(day, relief)).sorted_by(offer => -offer.saves)
}

pub fn apply(plan: Plan, relief: Relief) -> Plan {
  plan.with_relief(relief) catch _ { panic("a spare is only offered at their own station") }
}

fn try_out(day: Day, relief: Relief) -> Offer {
  arrivals = replay(apply(day.plan, relief)).sum(trip => trip.arrives)
  Offer { relief, saves: day.trips.sum(trip => trip.arrives) - arrivals }
}
