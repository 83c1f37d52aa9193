// A slow, plain model of a day, written from NOTES.md. It goes a minute at a time, and calls none
// of the code that it checks. A train is known by its position among the railway's runs.
import ./drawn { Railway }
import ./roster { Role, Rule }
import ./timetable { Delay }

// When a train left and arrived.
pub type Span = (Int, Int)

// Whether someone who has worked these spans may now work `length` minutes more.
pub fn is_rested(worked: [Span], now: Int, length: Int, rule: Rule) -> Bool {
  var began = now
  for (from, to) in reverse worked {
    if began - to >= rule.rest { return true }
    began = from
    if now + length - began > rule.max_work { return false }
  }

  true
}

// The trains that this one's worker in that role has to work first.
fn duty_before(railway: Railway, train: Size, role: Role) -> List<Size> {
  name = railway.runs[train].worker(role)
  List.filled_by(train, at => Size(at)).filter(at => railway.runs[at].worker(role) == name)
}

// Something that can keep a train from leaving.
pub type Snag = delay(Delay) | sign_on(Role) | arrival(Role) | rest(Role, Rule)

// Whose fault it is, or none for the train's own delay.
pub fn Snag.role(self) -> Role? {
  match self {
    :delay(_) => none
    :sign_on(role) | :arrival(role) | :rest(role, _) => role
  }
}

// Everything that might keep the train, in the order in which it's waited for.
fn snags(railway: Railway, train: Size) -> List<Snag> {
  var all =
    railway.runs[train].delays.filter(each => each.stage is :start).map(each => Snag.delay(each))
  for role in Role.all {
    all += railway.rules_for(role).sorted_by(rule => -rule.rest).map(rule => Snag.rest(role, rule))
    all += [:arrival(role), :sign_on(role)]
  }

  all
}

// `ran` has the trains that have left so far.
fn keeps(snag: Snag, railway: Railway, ran: [Span?], train: Size, now: Int) -> Bool {
  run = railway.runs[train]
  match snag {
    :delay(delay) => now < run.departs + delay.minutes
    :sign_on(role) => duty_before(railway, train, role).is_empty()
      and now < railway.worker(run.worker(role)).signs_on
    :arrival(role) =>
      not duty_before(railway, train, role).all(at => ran[at] is some(span) and span.1 <= now)
    :rest(role, rule) => {
      worked = duty_before(railway, train, role).filter_map(at => ran[at])
      not is_rested(worked, now, run.arrives - run.departs, rule)
    }
  }
}

// Watches the clock, and lets each train go as soon as nothing keeps it.
pub fn run_the_day(railway: Railway) -> List<Span> {
  var ran: List<Span?> = List.filled(railway.runs.size, none), now = railway.runs[0].departs
  while ran.has(none) {
    for train, run in railway.runs {
      if ran[train] is not none or now < run.departs { continue }
      if snags(railway, train).any(snag => keeps(snag, railway, ran, train, now)) { continue }
      slowed = run.delays.filter(delay => delay.stage is :route).sum(delay => delay.minutes)
      ran[train] = (now, now + run.arrives - run.departs + slowed)
    }

    now += 1
  }

  ran.filter_map(span => span)
}

// A day that has been run, seen with hindsight.
pub type Model { railway: Railway, ran: List<Span?> }

pub fn Model.new(take railway: Railway) -> Model {
  ran: List<Span?> = run_the_day(railway).map(span => some(span))
  Model { railway, ran }
}

pub fn Model.span(self, train: Size) -> Span { @ran[train] else panic("every train has run") }

fn Model.keeps(self, snag: Snag, train: Size, now: Int) -> Bool {
  keeps(snag, @railway, @ran, train, now)
}

// What the train was waiting for in each minute, from when it was due until it left. It waits out
// the first snag, and then looks again.
pub fn Model.waited_for(self, train: Size) -> List<Snag> {
  var minutes = List<Snag>()
  for now in @railway.runs[train].departs..@span(train).0 {
    candidates = minutes.last_items(1) + snags(@railway, train)
    minutes.push(candidates.first_where(snag => @keeps(snag, train, now)) else panic("it was kept"))
  }

  minutes
}

// Whether the worker would have kept the train in any minute that it was late leaving.
pub fn Model.was_unready(self, train: Size, role: Role) -> Bool {
  theirs = snags(@railway, train).filter(snag => snag.role() == role)
  for now in @railway.runs[train].departs..@span(train).0 {
    if theirs.any(snag => @keeps(snag, train, now)) { return true }
  }

  false
}
