// Turns the planner's five files into a plan, and refuses one that can't be worked.
import ./plan { Plan, Rosters }
import ./roster { Clash, Member, Role, Roster, Rule }
import ./sheet { Mistake, Row, Sheet, read_sheet }
import ./timetable { Delay, Stage, Train, clock }

pub data Files { timetable: Text, crew: Text, duties: Text, breaks: Text, delays: Text }

// A role's members, and the one who works each train, as far as they've been read.
type Bookings { members: List<Member> = [], assigned: List<Size?> }

// The trains in order of departure.
type Timetable { trains: List<Train>, vehicles: List<Text>, positions: Map<Text, Size> }

// Everyone in crew.csv. `people` has them by name, in the order of the file.
type Crew { drivers: Bookings, conductors: Bookings, people: Map<Text, Entry> }

// A person's row of crew.csv, and their position among their role's members.
type Entry { row: Row, role: Role, member: Size, is_spare: Bool = true }

// signs_off is optional.
const crew_columns: [Str] = ["name", "role", "station", "signs_on"]

// Only the first mistake is reported, so the order of these steps decides which that is.
pub fn load(files: Files) -> Plan {
  var timetable = read_timetable(files.timetable)
  timetable.add_delays(files.delays)
  trains = timetable.trains

  var crew = read_crew(files.crew, trains.size)
  crew.add_duties(files.duties, timetable)
  crew.check_spares_stations(trains)

  breaks = read_sheet("breaks.csv", files.breaks, ["role", "max_work", "break"])
  rosters = Rosters {
    vehicles: roster_of(trains, :vehicle, timetable.vehicle_bookings(), breaks),
    drivers: roster_of(trains, :driver, crew.drivers, breaks),
    conductors: roster_of(trains, :conductor, crew.conductors, breaks),
  }

  Plan.new(trains, rosters)
}

fn read_timetable(text: Str) -> Timetable {
  columns = ["train", "vehicle", "from", "departs", "to", "arrives"]
  var entries = List<(Train, Text)>(), names = Set<Text>()
  for row in read_sheet("timetable.csv", text, columns).rows {
    name = row.text("train")
    if names.has(name) { fail row.mistake("there's already a train called {name}") }
    names.add(name)

    (departs, arrives) = (row.time("departs"), row.time("arrives"))
    if arrives <= departs {
      fail row.mistake("arrives must be after departs (for ten past midnight, write 24:10)")
    }

    train = Train { name, from: row.text("from"), departs, to: row.text("to"), arrives }
    entries.push((train, row.text("vehicle")))
  }

  if entries.is_empty() {
    fail Mistake { file: "timetable.csv", message: "there are no trains" }
  }

  entries.sort_by_int(entry => entry.0.departs)
  var positions = Map<Text, Size>()
  for position, (train, _) in entries { positions[train.name] = position }
  Timetable {
    trains: entries.map(entry => entry.0),
    vehicles: entries.map(entry => entry.1),
    positions,
  }
}

fn Timetable.find(self, row: Row) -> Size {
  name = row.text("train")
  @positions.get(name) else fail row.mistake("{name} isn't in timetable.csv")
}

fn Timetable.add_delays(edit self, text: Str) {
  for row in read_sheet("delays.csv", text, ["train", "where", "minutes", "reason"]).rows {
    train = @find(row)
    stage = Stage.from_name(row.text("where").lower_ascii())
      else fail row.mistake("where must be start or route")
    delay = Delay { stage, minutes: row.minutes("minutes"), reason: row.text("reason") }
    @trains[train].delays.push(delay)
  }
}

// A vehicle spends the night where its first train starts.
fn Timetable.vehicle_bookings(self) -> Bookings {
  var bookings = Bookings { assigned: [] }, known = Map<Text, Size>()
  for train, name in @vehicles {
    if not known.has(name) {
      known[name] = bookings.members.size
      bookings.members.push(Member { name, station: @trains[train].from, starts: 0 })
    }

    bookings.assigned.push(known[name])
  }

  bookings
}

fn read_crew(text: Str, train_count: Size) -> Crew {
  sheet = read_sheet("crew.csv", text, crew_columns)
  check_hours_column(sheet)
  nobody = Bookings { assigned: List.filled(train_count, none) }
  var crew = Crew { drivers: nobody, conductors: nobody, people: Map() }
  for row in sheet.rows { crew.add_person(row) }
  crew
}

// signs_off can be left out, so a slip in its heading would otherwise drop everyone's hours.
fn check_hours_column(sheet: Sheet) {
  if sheet.has("signs_off") { return }
  unknown = sheet.filled_besides(crew_columns)
  if unknown.is_empty() { return }
  message = "there's no column called signs_off, so any hours in {unknown.join(" and ")} "
    + "would be lost (if nobody has hours, an empty signs_off column will do)"
  fail Mistake { file: "crew.csv", message }
}

fn Crew.add_person(edit self, row: Row) {
  name = row.text("name")
  if @people.has(name) { fail row.mistake("there's already someone called {name}") }
  role = read_role(row)
  if role is :vehicle { fail row.mistake("vehicles belong in timetable.csv") }
  edit bookings = if role is :driver { @drivers } else { @conductors }
  @people[name] = Entry { row, role, member: bookings.members.size }
  bookings.members.push(read_person(row))
}

fn read_person(row: Row) -> Member {
  person = Member {
    name: row.text("name"),
    station: row.text("station"),
    starts: row.time("signs_on"),
  }

  if row.is_empty("signs_off") { return person }
  ends = row.time("signs_off")
  if ends <= person.starts {
    fail row.mistake("signs_off must be after signs_on (for ten past midnight, write 24:10)")
  }

  Member { ..person, ends }
}

fn Crew.add_duties(edit self, text: Str, timetable: Timetable) {
  for row in read_sheet("duties.csv", text, ["name", "train"]).rows {
    name = row.text("name")
    edit person = @people.get(name) else fail row.mistake("{name} isn't in crew.csv")
    train = timetable.find(row)
    edit bookings = if person.role is :driver { @drivers } else { @conductors }
    if bookings.assigned[train] is some(other) {
      other_name = bookings.members[other].name
      fail row.mistake("{row.text("train")} already has a {person.role.name}, {other_name}")
    }

    bookings.assigned[train] = person.member
    person.is_spare = false
  }
}

// A booked person's station is checked against their first train. A spare has none, and at a
// misspelled station would just never be offered.
fn Crew.check_spares_stations(self, trains: [Train]) {
  for name, person in @people {
    if not person.is_spare { continue }
    station = person.row.text("station")
    if not trains.any(train => train.from == station or train.to == station) {
      fail person.row.mistake(
        "{name} is a spare at {station}, but no train leaves from there or arrives there"
      )
    }
  }
}

fn read_role(row: Row) -> Role {
  Role.from_name(row.text("role").lower_ascii())
    else fail row.mistake("role must be driver, conductor or vehicle")
}

fn read_rules(breaks: Sheet, role: Role, trains: [Train]) -> List<Rule> {
  var rules = List<Rule>()
  for row in breaks.rows {
    if read_role(row) != role { continue }
    max_work = if row.is_empty("max_work") { 0 } else { row.minutes("max_work") }
    rule = Rule { max_work, rest: row.minutes("break") }
    if rule.rest == 0 { continue }
    if not rule.is_changeover()
        and trains.first_where(train => train.running_time() > max_work) is some(train) {
      fail row.mistake(
        "{train.name} runs for {train.running_time()} minutes, which is over this limit"
      )
    }

    rules.push(rule)
  }

  // The replay waits for the first rule that applies, so this makes a break one wait and not two.
  rules.sorted_by(rule => -rule.rest)
}

fn roster_of(trains: [Train], role: Role, bookings: Bookings, breaks: Sheet) -> Roster {
  file = if role is :vehicle { "timetable.csv" } else { "duties.csv" }
  var assigned = List<Size>()
  for train, member in bookings.assigned {
    assigned.push(member
      else fail Mistake { file, message: "{trains[train].name} has no {role.name}" })
  }

  rules = read_rules(breaks, role, trains)
  Roster.new(trains, bookings.members, rules, assigned) catch Clash(clash) {
    fail Mistake { file, message: describe_clash(clash, trains, bookings.members) }
  }
}

fn describe_clash(clash: Clash, trains: [Train], members: [Member]) -> Text {
  train = trains[clash.train]
  booking = "{members[clash.member].name} is booked on {train.name} from {train.from} at {clock(train.departs)}"
  match clash.reason {
    :still_on(other) =>
      "{booking}, but is on {trains[other].name} until {clock(trains[other].arrives)}"
    :elsewhere(station) => "{booking}, but is at {station}"
  }
}
