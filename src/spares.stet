// Who could be sent in, and what that would save.
import ./covers { Cover, Relief }
import ./day { Day, total_lateness }
import ./forecast { forecast }
import ./offer_spec { forecast_comes_true, is_sound, is_within_hours, keeps_hours }
import ./plan { Plan, is_covered, is_outcome }
import ./relief_spec { days_begin_alike }
import ./replay { Trip, replay }
import ./roster { Clash, Role, Roster, is_idle }

pub data Offer {
  relief: Relief,
  // This is negative if the relief would make the day worse.
  saves: Int,
  // For a whole crew, the two covers are added up.
  trains_covered: Size,
  // When each cover's last train would arrive, in the order of `relief.covers()`.
  arrivals: List<Int>,
}

pub data Person { role: Role, member: Size }

// A spare who could take a train, but for the hours of these spares.
pub data RuledOut { spare: Person, hours_of: List<Person> }

// What can be done at one departure.
pub data Choices { offers: List<Offer>, ruled_out: List<RuledOut> }

// The members of each role who have no booked duty. They stay spares however often they're sent.
pub data Spares { drivers: List<Size>, conductors: List<Size> }

pub spec fn Spares.are_all_in(self, booked: Plan) -> Bool {
  every member: Size {
    @drivers.has(member) == is_idle(booked.rosters.drivers, member)
      and @conductors.has(member) == is_idle(booked.rosters.conductors, member)
  }
}

pub fn Spares.new(booked: Plan) -> Spares {
  claim result.are_all_in(booked)

  Spares {
    drivers: booked.rosters.drivers.idle_members(),
    conductors: booked.rosters.conductors.idle_members(),
  }
}

pub fn Spares.of(self, role: Role) -> [Size] {
  match role {
    :vehicle => []
    :driver => @drivers
    :conductor => @conductors
  }
}

// The spares who'd arrive after signing off, on a day with these rosters and these trips.
pub fn Spares.over_hours(self, drivers: Roster, conductors: Roster, trips: [Trip]) -> List<Person> {
  claim result.is_empty()
    == (is_within_hours(@drivers, drivers, trips)
      and is_within_hours(@conductors, conductors, trips))

  @over_hours_in(:driver, drivers, trips) + @over_hours_in(:conductor, conductors, trips)
}

fn Spares.over_hours_in(self, role: Role, roster: Roster, trips: [Trip]) -> List<Person> {
  claim result.is_empty() == is_within_hours(@of(role), roster, trips)

  var people = List<Person>()
  for train, job in roster.jobs {
    ends = roster.members[job.member].ends else continue
    if trips[train].arrives > ends and @of(role).has(job.member) {
      people.push_unique(Person { role, member: job.member })
    }
  }

  people
}

// Returns those whose last train leaves them at this one's station, or who begin there. Whoever
// signs on soonest comes first, but of those who sign on in time, whoever does so last. That keeps
// the others for earlier trains.
fn at_station(spares: [Size], plan: Plan, role: Role, position: Size) -> List<Size> {
  train = plan.trains[position]
  roster = plan.rosters.of(role)
  members = roster.members
  spares
    .filter(spare => spare != roster.jobs[position].member)
    .filter(spare => roster.station_before(plan.trains.value, spare, position) == train.from)
    .sorted_by(spare => (max(members[spare].starts, train.departs), -members[spare].starts))
}

// A role's roster with a cover made in it, or with none. Each is tried in many whole crews, so it's
// only built once.
data CoveredRoster { cover: Cover?, roster: Roster, trains_covered: Size }

spec fn are_for(rosters: [CoveredRoster], plan: Plan, role: Role, train: Int) -> Bool {
  every covered in rosters { is_covered(plan, role, train, covered.cover, covered.roster) }
}

// A spare at the train's station, with the covers that leave everyone's trains joined up.
data Candidate {
  rosters: List<CoveredRoster>,
  // Someone who comes before them would do just as well in any whole crew.
  is_outdone: Bool,
}

fn Spares.candidates(self, plan: Plan, role: Role, train: Size) -> List<Candidate> {
  claim every candidate in result { are_for(candidate.rosters, plan, role, train) }

  roster = plan.rosters.of(role)
  here = at_station(@of(role), plan, role, train)
  var candidates = List<Candidate>()
  for at, spare in here {
    candidates.push(Candidate {
      rosters: rosters_covered_by(spare, plan, role, train),
      is_outdone: here[..at].any(
        other => does_as_well(roster, other, spare, plan.trains[train].departs)
      ),
    })
  }

  candidates
}

fn rosters_covered_by(spare: Size, plan: Plan, role: Role, train: Size) -> List<CoveredRoster> {
  claim are_for(result, plan, role, train)

  before = plan.rosters.of(role)
  var rosters = List<CoveredRoster>()
  for at, last in before.duty_from(train) {
    cover = Cover { spare, last }
    roster = before.relieved(plan.trains.value, train, cover) catch Clash(_) { continue }
    rosters.push(CoveredRoster { cover, roster, trains_covered: at + 1 })
  }

  rosters
}

// Two spares at one station, who have signed on and have no trains, differ only in their hours.
fn does_as_well(roster: Roster, one: Size, other: Size, now: Int) -> Bool {
  (first, second) = (roster.members[one], roster.members[other])
  stays_as_long = if first.ends is some(ends) {
    second.ends is some(sooner) and sooner <= ends
  } else {
    true
  }

  stays_as_long
    and max(first.starts, second.starts) <= now
    and roster.jobs.all(job => job.member != one and job.member != other)
}

// Tries every cover by one spare, and every whole crew that could be the best, in the order that
// settles a tie.
fn Spares.try_all(self, day: Day, train: Size) -> List<Attempt> {
  claim @are_true(result, day, train)

  drivers = @candidates(day.plan, :driver, train)
  conductors = @candidates(day.plan, :conductor, train)
  if drivers.is_empty() and conductors.is_empty() { return [] }

  same_driver = [CoveredRoster { cover: none, roster: day.plan.rosters.drivers, trains_covered: 0 }]
  same_conductor = [
    CoveredRoster { cover: none, roster: day.plan.rosters.conductors, trains_covered: 0 },
  ]
  var attempts = List<Attempt>()
  for driver in drivers {
    attempts += @try_each(day, train, driver.rosters, same_conductor)
  }

  for conductor in conductors {
    attempts += @try_each(day, train, same_driver, conductor.rosters)
  }

  for driver in drivers {
    for conductor in conductors {
      if driver.is_outdone or conductor.is_outdone { continue }
      attempts += @try_each(day, train, driver.rosters, conductor.rosters)
    }
  }

  attempts
}

fn Spares.try_each(
  self,
  day: Day,
  train: Size,
  drivers: [CoveredRoster],
  conductors: [CoveredRoster],
) -> List<Attempt> {
  proved require are_for(drivers, day.plan, :driver, train)
  proved require are_for(conductors, day.plan, :conductor, train)
  claim @are_true(result, day, train)

  var attempts = List<Attempt>()
  for driver in drivers {
    for conductor in conductors { attempts.push(@try_out(day, train, driver, conductor)) }
  }

  attempts
}

pub fn Spares.choices_for(self, day: Day, train: Size) -> Choices {
  claim every offer in result.offers { offer.relief.train == train and is_sound(offer, self, day) }

  choose(@try_all(day, train))
}

// Of the reliefs that keep to everyone's hours, this offers each by one spare, and the best whole
// crew if that beats them all. Two together may be in time where either alone would be too late.
fn choose(attempts: [Attempt]) -> Choices {
  claim every offer in result.offers {
    any attempt in attempts { attempt.offer == offer and attempt.over_hours.is_empty() }
  }

  in_hours = attempts.filter(attempt => attempt.over_hours.is_empty())
  ranked = best_first(in_hours.map(attempt => copy attempt.offer))
  var offers = ranked.filter(offer => not offer.relief.is_whole_crew())
  if ranked.first_where(offer => offer.relief.is_whole_crew()) is some(crew)
      and offers.all(alone => crew.saves > alone.saves) {
    offers.insert(0, crew)
  }

  ruled_out = left_out(attempts, offers)
  Choices { offers, ruled_out }
}

// The spares who were tried and are in none of the offers.
fn left_out(attempts: [Attempt], offers: [Offer]) -> List<RuledOut> {
  offered = offers.flat_map(offer => people_in(offer.relief))
  var hours = Map<Person, Set<Person>>()
  for attempt in attempts {
    if people_in(attempt.offer.relief) is [spare] and not offered.has(spare) {
      hours.get_or_insert(spare, Set()).extend(attempt.over_hours)
    }
  }

  hours.map((spare, people) => RuledOut { spare, hours_of: people.keys() })
}

fn people_in(relief: Relief) -> List<Person> {
  relief.covers().map(((role, cover)) => Person { role, member: cover.spare })
}

fn best_first(offers: [Offer]) -> List<Offer> {
  offers.sorted_by(offer => (-offer.saves, offer.trains_covered))
}

pub fn apply(plan: Plan, relief: Relief) -> Plan {
  plan.with_relief(relief) catch _ {
    panic("a cover is only offered if everyone's trains join up")
  }
}

// Returns the day as it turns out with the relief.
pub fn send_in(day: Day, relief: Relief) -> Day {
  require relief.train < day.trips.size
  claim is_outcome(day.plan, relief, result.plan)
  claim result.plan == apply(day.plan, relief) and result.trips == replay(result.plan)

  // The trains that were due before run just as they did, and wait for the same things.
  claim every position, train in day.plan.trains.value {
    if train.departs < day.plan.trains[relief.train].departs {
      result.trips[position] == day.trips[position]
    }
  }

  relieved = Day.new(apply(day.plan, relief))
  proof days_begin_alike(day.plan, relieved.plan, day.trips, relieved.trips, relief.train)
  relieved
}

// A relief that has been tried. It can only be offered if nobody is over their hours.
data Attempt { offer: Offer, over_hours: List<Person> }

spec fn Spares.are_true(self, attempts: [Attempt], day: Day, train: Int) -> Bool {
  every attempt in attempts {
    attempt.offer.relief.train == train
      and if attempt.over_hours.is_empty() { is_sound(attempt.offer, self, day) }
  }
}

fn Spares.try_out(
  self,
  day: Day,
  train: Size,
  driver: CoveredRoster,
  conductor: CoveredRoster,
) -> Attempt {
  proved require is_covered(day.plan, :driver, train, driver.cover, driver.roster)
  proved require is_covered(day.plan, :conductor, train, conductor.cover, conductor.roster)
  claim result.offer.relief.train == train
  claim if result.over_hours.is_empty() { is_sound(result.offer, self, day) }

  relief = Relief { train, driver: driver.cover, conductor: conductor.cover }
  trips = forecast(day, driver.roster, conductor.roster)
  saves = day.trips.sum(trip => trip.arrives) - trips.sum(trip => trip.arrives)
  over_hours = @over_hours(driver.roster, conductor.roster, trips)
  prove every after: Day {
    if is_outcome(day.plan, relief, after.plan) {
      saves == total_lateness(day) - total_lateness(after)
        and over_hours.is_empty() == keeps_hours(self, after)
    }
  } by {
    forecast_comes_true(trips, driver.roster, conductor.roster, day, relief, after)
  }

  trains_covered = driver.trains_covered + conductor.trains_covered
  arrivals = relief.covers().map(((_, cover)) => trips[cover.last].arrives)
  Attempt { offer: Offer { relief, saves, trains_covered, arrivals }, over_hours }
}

// Finds the best offer for every train. Each try goes through the whole day, so this works a slice
// at a time, and a long day doesn't freeze the screen.
pub type Search { pub readonly trains_done: Size = 0, pub readonly found: List<Offer> = [] }

pub fn Search.new() -> Search { Search {} }

// Goes on from train to train until it has made that many tries. After the last train, it returns
// the offers that save time, best first.
pub fn Search.advance(edit self, spares: Spares, day: Day, tries: Size) -> List<Offer>? {
  claim every offer in @found {
    (old @found).has(offer) or (offer.saves > 0 and is_sound(offer, spares, day))
  }

  claim if result is some(offers) {
    every offer in offers { @found.has(offer) }
  }

  var tried = 0
  while @trains_done < day.trips.size {
    if tried >= tries { return none }
    attempts = spares.try_all(day, @trains_done)
    if choose(attempts).offers.first() is some(best) and best.saves > 0 { @found.push(best) }

    @trains_done += 1
    tried += 1 + attempts.size  // Looking for spares counts as a try.
  }

  best_first(@found)
}
