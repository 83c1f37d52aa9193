// A timetable, and who is to work it.
import ./roster { Role, Roster, is_workable }
import ./timetable { Train }

pub data Rosters { vehicles: Roster, drivers: Roster, conductors: Roster }

pub fn Rosters.of(self, role: Role) -> read Roster {
  match role {
    :vehicle => @vehicles
    :driver => @drivers
    :conductor => @conductors
  }
}

pub type Plan { pub readonly trains: Frozen<List<Train>>, pub readonly rosters: Rosters }
  // Nobody is ever to start from a station that they haven't reached.
  claim every role: Role { is_workable(@trains, @rosters.of(role)) }

pub fn Plan.new(take trains: List<Train>, take rosters: Rosters) -> Plan {
  proved require every role: Role { is_workable(trains, rosters.of(role)) }

  Plan { trains: Frozen.of(trains), rosters }
}
