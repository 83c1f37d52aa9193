// Draws whole railway days at random, and writes them out as the planner's five files. Everything
// here goes by name, as it does for her, so the tests don't depend on how a plan numbers things.
import random
import ./load { Files }
import ./plan { Plan, Rosters }
import ./roster { Member, Role, Roster, Rule }
import ./timetable { Delay, Stage, Train }

// A person or a vehicle. No two have the same name.
pub data Worker { name: Text, role: Role, station: Text, signs_on: Int, signs_off: Int? = none }

pub data Run {
  name: Text,
  from: Text,
  departs: Int,
  to: Text,
  arrives: Int,
  // Who works it, in the order of `Role.all`.
  team: List<Text>,
  // No two in a day have the same reason.
  delays: List<Delay>,
}

pub fn Run.worker(self, role: Role) -> Str { @team[Int(role)] }

// The runs are in order of departure. The rules, and each run's delays, keep their order in the
// files, since that settles ties.
pub data Railway { runs: List<Run>, workers: List<Worker>, rules: List<(Role, Rule)> }

pub fn Railway.worker(self, name: Str) -> read Worker {
  @workers.first_where(worker => worker.name == name) else panic("nobody is called {name}")
}

pub fn Railway.rules_for(self, role: Role) -> List<Rule> {
  @rules.filter(row => row.0 == role and row.1.rest > 0).map(row => row.1)
}

pub fn Railway.without_delays(self) -> Railway {
  Railway { ..self, runs: @runs.map(run => Run { ..run, delays: [] }) }
}

// Where the plan has the train of that name.
pub fn position_of(plan: Plan, name: Str) -> Size {
  plan.trains.find_where(train => train.name == name) else panic("no train is called {name}")
}

// What kind of day to draw.
data Shape {
  most_stations: Int,
  most_trains: Int,
  // The chance that a train goes to someone who's free, if anyone is, and not to someone new.
  reuse: F64,
  // The chance that a train has one more delay.
  trouble: F64,
}

const ordinary = Shape { most_stations: 3, most_trains: 14, reuse: 0.85, trouble: 0.3 }
const crowded = Shape { most_stations: 1, most_trains: 30, reuse: 1.0, trouble: 0.6 }

// A test's generated seeds are few, and lean toward small numbers, so each gives many days.
pub fn railways(seed: u64, count: Size = 20) -> List<Railway> {
  var rng = random.new(seed)
  List.filled_by(count, _ => draw_railway(edit rng, ordinary))
}

// Long duties at one station, with many delays. Their limits can be shorter than a train, and their
// vehicles sign on, which no files could say. So these are run by `Railway.plan`.
pub fn crowded_railways(seed: u64, count: Size = 3) -> List<Railway> {
  var rng = random.new(seed)
  List.filled_by(count, _ => {
    var railway = draw_railway(edit rng, crowded)
    railway.rules = []
    for _ in 0..roll(edit rng, 0, 3) {
      rule = Rule { max_work: 4 * roll(edit rng, 0, 12), rest: roll(edit rng, 0, 12) }
      railway.rules += [(:driver, rule), (:conductor, rule)]
    }

    starts = railway.runs[0].departs + roll(edit rng, 0, 12)
    for edit worker in railway.workers {
      if worker.role is :vehicle { worker.signs_on = starts }
    }

    railway
  })
}

// The numbers are small, so that rules, delays and sign-on times often meet.
const longest_run = 12
const all_stations: List<Text> = ["Hub", "Bay, North", "Ynys Môn"]

// From `low` to `high`, with both included.
fn roll(edit rng: random.Rng, low: Int, high: Int) -> Int { low + rng.below(high - low + 1) }

fn draw_railway(edit rng: random.Rng, shape: Shape) -> Railway {
  stations = all_stations[..roll(edit rng, 1, shape.most_stations)]
  var railway = Railway { runs: [], workers: [], rules: [] }
  dawn = if rng.chance(0.2) { 23 * 60 + 30 } else { 5 * 60 }
  var now = dawn
  for _ in 0..roll(edit rng, 1, shape.most_trains) {
    // Most trains leave soon after a recent one gets in, so that they can share its crew.
    var from: Text = stations[rng.below(stations.size)]
    if rng.chance(0.8) and rng.choice(railway.runs.last_items(2)) is some(recent) {
      (from, now) = (recent.to, max(now, recent.arrives + roll(edit rng, 0, 12)))
    }

    railway.book(edit rng, shape, from, now, stations[rng.below(stations.size)])
  }

  railway.rules = draw_rules(edit rng, railway.runs)
  served = stations.filter(name => railway.runs.any(run => run.from == name or run.to == name))
  for _ in 0..roll(edit rng, 0, 6) {
    role: Role = if rng.chance(0.5) { :driver } else { :conductor }
    signs_on = if rng.chance(0.5) { dawn } else { roll(edit rng, dawn, now + 10) }
    _ = railway.hire(role, served[rng.below(served.size)], signs_on)
  }

  // Some sign off close to when a train is due in, so that a small delay can make it too late.
  for edit worker in railway.workers {
    if worker.role is :vehicle or rng.chance(0.5) { continue }
    due = railway.runs[rng.below(railway.runs.size)].arrives
    worker.signs_off = max(due + roll(edit rng, 0, 10), worker.signs_on + 1)
  }

  railway
}

fn draw_rules(edit rng: random.Rng, runs: [Run]) -> List<(Role, Rule)> {
  var rules = List<(Role, Rule)>()
  for role in Role.all {
    for _ in 0..roll(edit rng, 0, 2) {
      rules.push((role, Rule { max_work: 0, rest: roll(edit rng, 0, 5) }))
    }

    for _ in 0..roll(edit rng, 0, if role is :vehicle { 1 } else { 3 }) {
      // The limit is close to what someone is booked to work, so a small delay can cross it.
      end = runs[rng.below(runs.size)]
      duty = runs.filter(run => run.worker(role) == end.worker(role) and run.departs <= end.departs)
      worked = end.arrives - duty[rng.below(duty.size)].departs
      max_work = max(worked + roll(edit rng, -2, 4), longest_run)
      rules.push((role, Rule { max_work, rest: roll(edit rng, 0, 16) }))
    }
  }

  rng.shuffle(edit rules)
  rules
}

pub fn Railway.hire(edit self, role: Role, station: Str, signs_on: Int) -> Text {
  name = "{role.name} {@workers.size}"
  @workers.push(Worker { name, role, station, signs_on })
  name
}

// Whether, if everything runs on time, the worker is at the station and not on a train.
fn Railway.is_free(self, worker: Worker, station: Str, now: Int) -> Bool {
  match @runs.last_where(run => run.team.has(worker.name)) {
    some(last) => last.to == station and last.arrives <= now
    none => worker.station == station
  }
}

fn Railway.book(edit self, edit rng: random.Rng, shape: Shape, from: Str, departs: Int, to: Str) {
  var team = List<Text>(), delays = List<Delay>()
  for role in Role.all {
    free = @workers.filter(worker => worker.role == role and @is_free(worker, from, departs))
    if rng.chance(shape.reuse) and rng.choice(free) is some(worker) {
      team.push(worker.name)
    } else {
      signs_on = if role is :vehicle { 0 } else { departs + roll(edit rng, -20, 3) }
      team.push(@hire(role, from, signs_on))
    }
  }

  name = "T{@runs.size}"
  while rng.chance(shape.trouble) {
    stage: Stage = if rng.chance(0.5) { :start } else { :route }
    minutes = roll(edit rng, 0, if rng.chance(0.7) { 6 } else { 40 })
    delays.push(Delay { stage, minutes, reason: "fault {delays.size} of {name}" })
  }

  arrives = departs + roll(edit rng, 1, longest_run)
  @runs.push(Run { name, from, departs, to, arrives, team, delays })
}

fn time_cell(time: Int) -> Text { "{time / 60}:{(time % 60).zero_pad(2)}" }

// Each of `groups` is some rows that stay together. The groups go in any order.
fn sheet(header: Str, take groups: List<Text>, edit rng: random.Rng) -> Text {
  rng.shuffle(edit groups)
  "{header}\n{groups.join("")}"
}

// The rows are shuffled, in a way that depends on `order`.
pub fn Railway.files(self, order: Int = 0) -> Files {
  var rng = random.new(order)
  trains = @runs.map(run => {
    start = "\"{run.from}\",{time_cell(run.departs)}"
    "{run.name},{run.worker(:vehicle)},{start},\"{run.to}\",{time_cell(run.arrives)}\n"
  })

  people = @workers.filter(worker => worker.role is not :vehicle).map(each => {
    hours = "{time_cell(each.signs_on)},{each.signs_off.map(time => time_cell(time)) else ""}"
    "{each.name},{each.role.name},\"{each.station}\",{hours}\n"
  })

  duties = @runs.flat_map(run => run.team[1..].map(name => "{name},{run.name}\n"))
  rules = @rules.map(((role, rule)) => {
    max_work = if rule.max_work == 0 { "" } else { "{rule.max_work}" }
    "{role.name},{max_work},{rule.rest}\n"
  })

  delays = @runs.map(run => {
    run.delays.map(each => "{run.name},{each.stage.name},{each.minutes},{each.reason}\n").join("")
  })

  Files {
    timetable: sheet("train,vehicle,from,departs,to,arrives", trains, edit rng),
    crew: sheet("name,role,station,signs_on,signs_off", people, edit rng),
    duties: sheet("name,train", duties, edit rng),
    breaks: "role,max_work,break\n{rules.join("")}",
    delays: sheet("train,where,minutes,reason", delays, edit rng),
  }
}

// The plan, made without the files. Its trains and members are in the railway's order, and so are
// its rules, which the loader would sort and weed.
pub fn Railway.plan(self) -> Plan {
  trains = @runs.map(run => {
    Run { name, from, departs, to, arrives, delays, .. } = run
    Train { name, from, departs, to, arrives, delays }
  })

  rosters = Rosters {
    vehicles: @roster(:vehicle, trains),
    drivers: @roster(:driver, trains),
    conductors: @roster(:conductor, trains),
  }

  Plan.new(trains, rosters)
}

fn Railway.roster(self, role: Role, trains: [Train]) -> Roster {
  members = @workers
    .filter(worker => worker.role == role)
    .map(worker => Member { name: worker.name, station: worker.station, starts: worker.signs_on })
  assigned: List<Size> = @runs.map(
    run => members.find_where(member => member.name == run.worker(role)) else panic("they're hired")
  )

  Roster.new(trains, members, @rules.filter(row => row.0 == role).map(row => row.1), assigned)
}
