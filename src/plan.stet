// A timetable, and who is to work it.
import ./covers { Cover, Relief }
import ./relief_spec { begin_alike }
import ./roster { Role, Roster, is_relieved, is_reworked, is_workable }
import ./timetable { Train, is_in_order }

pub data Rosters { vehicles: Roster, drivers: Roster, conductors: Roster }

pub fn Rosters.of(self, role: Role) -> read Roster {
  match role {
    :vehicle => @vehicles
    :driver => @drivers
    :conductor => @conductors
  }
}

pub type Plan { pub readonly trains: Frozen<List<Train>>, pub readonly rosters: Rosters }
  // Nobody is ever to start from a station that they haven't reached.
  claim every role: Role { is_workable(@trains, @rosters.of(role)) }
  claim is_in_order(@trains)

pub fn Plan.new(take trains: List<Train>, take rosters: Rosters) -> Plan {
  proved require every role: Role { is_workable(trains, rosters.of(role)) }
  proved require is_in_order(trains)

  Plan { trains: Frozen.of(trains), rosters }
}

pub fn Plan.with_crews(self, take drivers: Roster, take conductors: Roster) -> Plan {
  proved require is_workable(@trains, drivers) and is_workable(@trains, conductors)

  Plan { trains: @trains, rosters: Rosters { vehicles: @rosters.vehicles, drivers, conductors } }
}

// The same trains and the same people, on a day when nothing goes wrong.
pub fn Plan.without_delays(self) -> Plan {
  claim result.rosters == @rosters and result.trains.size == @trains.size
  claim every at, train in result.trains.value {
    train.delays.is_empty() and Train { ..train, delays: @trains[at].delays } == @trains[at]
  }

  Plan.new(@trains.map(train => Train { ..train, delays: [] }), @rosters)
}

// The roster is the plan's for that role, with the cover made in it if there is one.
pub spec fn is_covered(plan: Plan, role: Role, train: Int, sent: Cover?, roster: Roster) -> Bool {
  before = plan.rosters.of(role)
  is_reworked(plan.trains.value, before, roster)
    and if sent is some(cover) {
      is_relieved(before, roster, train, cover)
    } else {
      roster == before
    }
}

// `after` is the plan with the relief made in it, and nothing else changed.
pub spec fn is_outcome(plan: Plan, relief: Relief, after: Plan) -> Bool {
  after.trains == plan.trains
    and after.rosters.vehicles == plan.rosters.vehicles
    and is_covered(plan, :driver, relief.train, relief.driver, after.rosters.drivers)
    and is_covered(plan, :conductor, relief.train, relief.conductor, after.rosters.conductors)
}

// Fails unless everyone's trains still join up.
pub fn Plan.with_relief(self, relief: Relief) -> Plan {
  claim if succeeds { is_outcome(self, relief, result) }
  claim if succeeds and relief.train <= @trains.size { begin_alike(self, result, relief.train) }

  rosters = Rosters {
    vehicles: @rosters.vehicles,
    drivers: @relieved(:driver, relief.train, relief.driver),
    conductors: @relieved(:conductor, relief.train, relief.conductor),
  }

  Plan { trains: @trains, rosters }
}

fn Plan.relieved(self, role: Role, train: Size, sent: Cover?) -> Roster {
  roster = @rosters.of(role)
  if sent is some(cover) { roster.relieved(@trains.value, train, cover) } else { roster }
}
