// Builds small days for the tests.
import ./covers { Cover }
import ./load { Files, load }
import ./plan { Plan, Rosters }
import ./roster { Member, Role, Roster, Rule }
import ./timetable { Delay, Minutes, Time, Train }

// A train that begins and ends at the one station, and the members who work it.
pub data Loop {
  departs: Time,
  arrives: Time,
  vehicle: Size,
  driver: Size,
  conductor: Size,
  held: Minutes = 0,
  slowed: Minutes = 0,
}

pub fn round_trip(
  times: (Time, Time),
  team: (Size, Size, Size),
  held: Minutes = 0,
  slowed: Minutes = 0,
) -> Loop {
  (vehicle, driver, conductor) = team
  Loop { departs: times.0, arrives: times.1, vehicle, driver, conductor, held, slowed }
}

fn train_of(position: Size, run: Loop) -> Train {
  var delays = List<Delay>()
  if run.held > 0 {
    delays.push(Delay { stage: :start, minutes: run.held, reason: "held" })
  }

  if run.slowed > 0 {
    delays.push(Delay { stage: :route, minutes: run.slowed, reason: "slowed" })
  }

  name = "T{position}"
  Train { name, from: "Hub", departs: run.departs, to: "Hub", arrives: run.arrives, delays }
}

// Each role has five members, who all begin at `starts`. Both kinds of crew have `crew_rules`.
pub fn plan_of(
  runs: [Loop],
  crew_rules: [Rule] = [],
  vehicle_rules: [Rule] = [],
  starts: Time = 0,
) -> Plan {
  trains = List.filled_by(runs.size, i => train_of(i, runs[i]))
  members = List.filled_by(5, i => Member { name: "M{i}", station: "Hub", starts })
  rosters = Rosters {
    vehicles: Roster.new(trains, members, vehicle_rules, runs.map(run => run.vehicle)),
    drivers: Roster.new(trains, members, crew_rules, runs.map(run => run.driver)),
    conductors: Roster.new(trains, members, crew_rules, runs.map(run => run.conductor)),
  }

  Plan.new(trains, rosters)
}

pub fn cover(spare: Size, last: Size) -> Cover { Cover { spare, last } }

// Bo has 29 minutes before `two`, which is a minute short of a break, so `three` waits 25 for one.
pub fn nearly_a_break(spares: Str) -> Plan {
  load(Files {
    timetable: """
      train,vehicle,from,departs,to,arrives
      one,U1,Hub,8:00,Hub,8:50
      two,U1,Hub,9:19,Hub,9:30
      three,U1,Hub,9:35,Hub,10:00
      """,
    crew: "name,role,station,signs_on\nAnn,driver,Hub,8:00\nBo,conductor,Hub,8:00\n{spares}",
    duties: "name,train\nAnn,one\nAnn,two\nAnn,three\nBo,one\nBo,two\nBo,three\n",
    breaks: "role,max_work,break\nconductor,100,30\n",
    delays: "train,where,minutes,reason\n",
  })
}

// Ann's break before T2 is booked two minutes short. Once she has made that up, she can work on
// until 09:10 without another.
pub fn four_trains(delay: Str, t4_arrives: Str = "09:08") -> Files {
  Files {
    timetable: """
      train,vehicle,from,departs,to,arrives
      T1,V,A,06:00,B,07:00
      T2,V,B,07:28,A,08:10
      T3,V,A,08:15,B,08:35
      T4,V,B,08:45,A,{t4_arrives}
      """,
    crew: "name,role,station,signs_on\nAnn,driver,A,05:00\nKofi,conductor,A,05:00\n",
    duties: "name,train\nAnn,T1\nAnn,T2\nAnn,T3\nAnn,T4\nKofi,T1\nKofi,T2\nKofi,T3\nKofi,T4\n",
    breaks: "role,max_work,break\ndriver,100,30\n",
    delays: "train,where,minutes,reason\n{delay}",
  }
}

// Dee and Cal work T1 to T3 on V1, and Sue is a spare conductor at Aa. The arguments are more rows
// for the files.
pub fn shuttle(train: Str, crew: Str, duties: Str, rule: Str, delay: Str = "") -> Files {
  Files {
    timetable: """
      train,vehicle,from,departs,to,arrives
      T1,V1,Aa,08:00,Bb,08:30
      T2,V1,Bb,08:35,Aa,09:05
      T3,V1,Aa,09:10,Bb,09:40
      {train}
      """,
    crew: "name,role,station,signs_on\nDee,driver,Aa,07:00\nSue,conductor,Aa,07:00\n{crew}",
    duties: "name,train\nDee,T1\nDee,T2\nDee,T3\nCal,T1\nCal,T2\nCal,T3\n{duties}",
    breaks: "role,max_work,break\n{rule}",
    delays: "train,where,minutes,reason\n{delay}",
  }
}
