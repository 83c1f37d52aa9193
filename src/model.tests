// A slow, plain model of a day, written from NOTES.md. It goes a minute at a time, and calls none
// of the code that it checks. A train is known by its position among the railway's runs.
import ./blame { Blame, Origin, Share }
import ./day { Day }
import ./drawn { Railway, Run, Worker, position_of }
import ./roster { Role, Rule }
import ./timetable { Delay }

// When a train left and arrived.
pub type Span = (Int, Int)

// Whether someone who has worked these spans may now work `length` minutes more.
pub fn is_rested(worked: [Span], now: Int, length: Int, rule: Rule) -> Bool {
  var began = now
  for (from, to) in reverse worked {
    if began - to >= rule.rest { return true }
    began = from
    if now + length - began > rule.max_work { return false }
  }

  true
}

// The trains that this one's worker in that role has to work first.
fn duty_before(railway: Railway, train: Size, role: Role) -> List<Size> {
  name = railway.runs[train].worker(role)
  List.filled_by(train, at => Size(at)).filter(at => railway.runs[at].worker(role) == name)
}

// Something that can keep a train from leaving.
pub type Snag = delay(Delay) | sign_on(Role) | arrival(Role) | rest(Role, Rule)

// Whose fault it is, or none for the train's own delay.
pub fn Snag.role(self) -> Role? {
  match self {
    :delay(_) => none
    :sign_on(role) | :arrival(role) | :rest(role, _) => role
  }
}

// Everything that might keep the train, in the order in which it's waited for.
fn snags(railway: Railway, train: Size) -> List<Snag> {
  var all =
    railway.runs[train].delays.filter(each => each.stage is :start).map(each => Snag.delay(each))
  for role in Role.all {
    all += railway.rules_for(role).sorted_by(rule => -rule.rest).map(rule => Snag.rest(role, rule))
    all += [:arrival(role), :sign_on(role)]
  }

  all
}

// `ran` has the trains that have left so far.
fn keeps(snag: Snag, railway: Railway, ran: [Span?], train: Size, now: Int) -> Bool {
  run = railway.runs[train]
  match snag {
    :delay(delay) => now < run.departs + delay.minutes
    :sign_on(role) => duty_before(railway, train, role).is_empty()
      and now < railway.worker(run.worker(role)).signs_on
    :arrival(role) =>
      not duty_before(railway, train, role).all(at => ran[at] is some(span) and span.1 <= now)
    :rest(role, rule) => {
      worked = duty_before(railway, train, role).filter_map(at => ran[at])
      not is_rested(worked, now, run.arrives - run.departs, rule)
    }
  }
}

// Watches the clock, and lets each train go as soon as nothing keeps it.
pub fn run_the_day(railway: Railway) -> List<Span> {
  var ran: List<Span?> = List.filled(railway.runs.size, none), now = railway.runs[0].departs
  while ran.has(none) {
    for train, run in railway.runs {
      if ran[train] is not none or now < run.departs { continue }
      if snags(railway, train).any(snag => keeps(snag, railway, ran, train, now)) { continue }
      slowed = run.delays.filter(delay => delay.stage is :route).sum(delay => delay.minutes)
      ran[train] = (now, now + run.arrives - run.departs + slowed)
    }

    now += 1
  }

  ran.filter_map(span => span)
}

// A day that has been run, seen with hindsight.
pub type Model { railway: Railway, ran: List<Span?>, undelayed: List<Span> }

pub fn Model.new(take railway: Railway) -> Model {
  ran: List<Span?> = run_the_day(railway).map(span => some(span))
  undelayed = run_the_day(railway.without_delays())
  Model { railway, ran, undelayed }
}

pub fn Model.span(self, train: Size) -> Span { @ran[train] else panic("every train has run") }

fn Model.keeps(self, snag: Snag, train: Size, now: Int) -> Bool {
  keeps(snag, @railway, @ran, train, now)
}

// What the train was waiting for in each minute, from when it was due until it left. It waits out
// the first snag, and then looks again.
pub fn Model.waited_for(self, train: Size) -> List<Snag> {
  var minutes = List<Snag>()
  for now in @railway.runs[train].departs..@span(train).0 {
    candidates = minutes.last_items(1) + snags(@railway, train)
    minutes.push(candidates.first_where(snag => @keeps(snag, train, now)) else panic("it was kept"))
  }

  minutes
}

// Whether the worker would have kept the train in any minute that it was late leaving.
pub fn Model.was_unready(self, train: Size, role: Role) -> Bool {
  theirs = snags(@railway, train).filter(snag => snag.role() == role)
  for now in @railway.runs[train].departs..@span(train).0 {
    if theirs.any(snag => @keeps(snag, train, now)) { return true }
  }

  false
}

// One late minute.
pub data Minute {
  // Who is charged with it, or none for the train's own delay.
  role: Role?,
  // A delay's reason, or "tight" and the name of a train.
  origin: Text,
  // The name of the train that passed it on.
  link: Text? = none,
  is_extra_break: Bool = false,
}

// Returns each train's late minutes, oldest first.
pub fn Model.late_minutes(self) -> List<List<Minute>> {
  var all = List<List<Minute>>()
  for train, run in @railway.runs {
    var minutes = List<Minute>()
    passed_on = @passed_on(train, all)
    for late, snag in @waited_for(train) {
      now = run.departs + late
      minutes.push(passed_on.get(now) else @explain(snag, train, now, all, minutes))
    }

    for delay in run.delays.filter(each => each.stage is :route) {
      minutes += List.filled(delay.minutes, Minute { role: none, origin: delay.reason })
    }

    all.push(minutes)
  }

  all
}

// Had the worker's last train been on time, how long ago would they have been ready?
fn Model.overdue(self, train: Size, role: Role, last: Size, now: Int) -> Int {
  now - (@railway.runs[last].arrives + @usual_rest(train, role))
}

// A minute of waiting for someone, which the lateness of their last train could explain.
data Opening { now: Int, snag: Snag, role: Role, last: Size }

fn Model.openings(self, train: Size, earlier: [List<Minute>]) -> List<Opening> {
  var openings = List<Opening>()
  for late, snag in @waited_for(train) {
    role = snag.role() else continue
    last = duty_before(@railway, train, role).last() else continue
    now = @railway.runs[train].departs + late
    if 0 <= @overdue(train, role, last, now) < earlier[last].size {
      openings.push(Opening { now, snag, role, last })
    }
  }

  openings
}

// The minutes that earlier trains passed on to this one, by the time on the clock.
fn Model.passed_on(self, train: Size, earlier: [List<Minute>]) -> Map<Int, Minute> {
  openings = @openings(train, earlier)
  waits = openings.chunks_by(opening => opening.snag).map(wait => copy wait)

  // Choose minutes of the last trains, each as the train and how old it is, and openings to fill.
  var chosen = List<(Size, Int)>(), filled = List<Opening>()
  for wait in waits {
    last = wait[0].last
    origins = earlier[last].map(minute => copy minute.origin)

    // Each minute that has been chosen rules out the newest from its origin, on any train.
    var left = List.filled_by(origins.size, late => late)
    for (from, late) in chosen {
      origin = earlier[from][late].origin
      if left.find_last_where(at => origins[at] == origin) is some(at) { _ = left.remove(at) }
    }

    picks = left.last_items(wait.size)
    chosen += picks.map(late => (last, late))
    filled.extend(wait.last_items(picks.size))
  }

  // Each train's minutes fill its openings from oldest to newest.
  chosen.sort()
  filled.sort_by(opening => opening.last)
  var minutes = Map<Int, Minute>()
  for at, (last, late) in chosen {
    origin = earlier[last][late].origin
    minutes[filled[at].now] = Minute {
      role: filled[at].role,
      origin,
      link: @railway.runs[last].name,
    }
  }

  minutes
}

// Explains a minute that no earlier train passed on. `so_far` has the train's minutes before `now`.
fn Model.explain(
  self,
  snag: Snag,
  train: Size,
  now: Int,
  earlier: [List<Minute>],
  so_far: [Minute],
) -> Minute {
  if snag is :delay(delay) { return Minute { role: none, origin: delay.reason } }
  role = snag.role() else panic("it isn't a delay")
  run = @railway.runs[train]
  tight = Minute { role, origin: "tight {run.name}" }
  duty = duty_before(@railway, train, role)
  last = duty.last() else return tight
  if @overdue(train, role, last, now) < earlier[last].size { return tight }

  // They'd be ready by now, but for an extra break. If they had none to take when the train was
  // due, it was the wait that brought it on.
  :rest(_, rule) = snag else panic("nothing else keeps them so long")
  slack = @slack(train, role, rule)
  if slack < 0 {
    // Otherwise they missed the break that's booked, or that they'd have had with no delays.
    day = if @needs(@booked(), train, role, rule) { copy @undelayed } else { @booked() }
    return @cut_short(day, train, role, rule, earlier) else panic("they missed a break")
  }

  var culprit = most_to_blame(so_far, slack)
  if culprit.origin == tight.origin and not @needs(@undelayed, train, role, rule) {
    others = so_far.filter(minute => minute.origin != tight.origin)
    own = so_far.size - others.size
    if own > slack and @cut_short(@undelayed, train, role, rule, earlier) is some(minute) {
      return minute
    }

    // The tight plan may have brought on someone else's break, which they were late for.
    if own > slack and culprit.is_extra_break and culprit.role is some(other) {
      theirs = duty_before(@railway, train, other).last() else panic("a break follows a train")
      late_anyway = @undelayed[theirs].1 - @railway.runs[theirs].arrives
      if earlier[theirs].size > late_anyway {
        return @brought_on_by(theirs, late_anyway, role, earlier)
      }
    }

    if not others.is_empty() { culprit = most_to_blame(others, max(slack - own, 0)) }
  }

  Minute { ..culprit, role, is_extra_break: true }
}

// When the worker set off after the rule's last break before this train, on a day with these times.
fn Model.began(self, day: [Span], train: Size, role: Role, rule: Rule) -> Int {
  worked = duty_before(@railway, train, role).map(at => day[at])
  worked[last_spell(worked, rule)].0
}

// Whether, on that day, the train would take them over the limit if they had no break before it.
fn Model.needs(self, day: [Span], train: Size, role: Role, rule: Rule) -> Bool {
  day[train].1 - @began(day, train, role, rule) > rule.max_work
}

// How late the train could have left without their needing the break.
fn Model.slack(self, train: Size, role: Role, rule: Rule) -> Int {
  began = @began(@ran.filter_map(span => span), train, role, rule)
  began + rule.max_work - @railway.runs[train].arrives
}

// The train whose lateness cost them the last break that they have on that day, and how late it
// could have been.
fn Model.spoiler(self, day: [Span], train: Size, role: Role, rule: Rule) -> (Size, Int)? {
  duty = duty_before(@railway, train, role)
  after_break = last_spell(duty.map(at => day[at]), rule)
  if last_spell(duty.map(at => @span(at)), rule) >= after_break { return none }
  (before, after) = (duty[after_break - 1], duty[after_break])
  ends = [day[after].0, @span(after).0].filter(end => end - day[before].1 >= rule.rest)
  latest = (try ends.min()) - rule.rest
  if @span(before).1 <= latest { return none }
  (before, latest - @railway.runs[before].arrives)
}

fn Model.cut_short(
  self,
  day: [Span],
  train: Size,
  role: Role,
  rule: Rule,
  earlier: [List<Minute>],
) -> Minute? {
  (culprit, slack) = try @spoiler(day, train, role, rule)
  @brought_on_by(culprit, slack, role, earlier)
}

fn Model.brought_on_by(
  self,
  culprit: Size,
  slack: Int,
  role: Role,
  earlier: [List<Minute>],
) -> Minute {
  origin = most_to_blame(earlier[culprit], slack).origin
  Minute { role, origin, link: @railway.runs[culprit].name, is_extra_break: true }
}

// Of the minutes after the first `slack`, the newest from the origin that has most in all.
fn most_to_blame(minutes: [Minute], slack: Int) -> Minute {
  ranked = minutes[slack..].sorted_by(minute => minutes.count(each => each.origin == minute.origin))
  ranked[ranked.size - 1]
}

fn Model.booked(self) -> List<Span> { @railway.runs.map(run => (run.departs, run.arrives)) }

// Which of the spans is the first since the rule's last break.
fn last_spell(worked: [Span], rule: Rule) -> Size {
  var first = 0
  for at in 1..worked.size {
    if worked[at].0 - worked[at - 1].1 >= rule.rest { first = at }
  }

  first
}

// The longest rest that the worker had to finish before this train, and that isn't an extra one.
fn Model.usual_rest(self, train: Size, role: Role) -> Int {
  duty = duty_before(@railway, train, role)
  arrived = @span(duty[duty.size - 1]).1
  usual = @railway.rules_for(role).filter(rule => {
    arrived + rule.rest <= @span(train).0
      and @keeps(:rest(role, rule), train, arrived + rule.rest - 1)
      and not @is_extra(train, role, rule)
  })

  usual.map(rule => Int(rule.rest)).max() else 0
}

fn Model.is_extra(self, train: Size, role: Role, rule: Rule) -> Bool {
  has_lateness =
    @slack(train, role, rule) >= 0 or @spoiler(@undelayed, train, role, rule) is not none
  not @needs(@booked(), train, role, rule)
    or (not @needs(@undelayed, train, role, rule) and has_lateness)
}

// Fails the test unless the day went as the model says: when each train ran, and for each late
// minute, who is charged, where it began and which train passed it on.
pub fn expect_as_modeled(day: Day, railway: Railway) {
  model = Model.new(railway)
  minutes = model.late_minutes()
  for at, run in railway.runs {
    train = position_of(day.plan, run.name)
    expect (day.trips[train].departs, day.trips[train].arrives) == model.span(at)
    expect day.shares[train].flat_map(
      share => List.filled(share.minutes, minute_of(day, share.blame))
    ) == minutes[at]
  }
}

fn minute_of(day: Day, blame: Blame) -> Minute {
  began_on = day.plan.trains[blame.origin.train]
  Minute {
    role: if blame.cause is :member(role, _) { role } else { none },
    origin: match blame.origin.delay {
      some(position) => began_on.delays[position].reason
      none => "tight {began_on.name}"
    },
    link: blame.link.map(train => copy day.plan.trains[train].name),
    is_extra_break: blame.is_extra_break,
  }
}

pub fn minutes_of(shares: [Share], origin: Origin) -> Int {
  shares.filter(share => share.blame.origin == origin).sum(share => share.minutes)
}

// A spare who's sent, and the trains that they take.
pub data Stint { spare: Worker, trains: List<Size> }

pub fn relieved(railway: Railway, stints: [Stint]) -> Railway {
  var changed = copy railway
  for stint in stints {
    for train in stint.trains {
      changed.runs[train].team[Int(stint.spare.role)] = stint.spare.name
    }
  }

  changed
}

pub fn minutes_lost(railway: Railway) -> Int {
  run_the_day(railway).sum(span => span.1) - railway.runs.sum(run => run.arrives)
}

// The train, and the later ones of whoever works it in that role.
pub fn duty_from(railway: Railway, train: Size, role: Role) -> List<Size> {
  name = railway.runs[train].worker(role)
  List
    .filled_by(railway.runs.size, at => Size(at))
    .filter(at => at >= train and railway.runs[at].worker(role) == name)
}

// Whether the person's trains follow on, from station to station, by the timetable.
pub fn joins_up(railway: Railway, person: Worker) -> Bool {
  var station = person.station, free = 0
  for run in railway.runs.filter(run => run.team.has(person.name)) {
    if run.from != station or run.departs < free { return false }
    (station, free) = (run.to, run.arrives)
  }

  true
}

// What the spare could take, beginning with this train.
fn stints_for(railway: Railway, spare: Worker, train: Size) -> List<Stint> {
  if railway.runs[train].team.has(spare.name) { return [] }
  duty = duty_from(railway, train, spare.role)
  var stints = List<Stint>()
  for count in 1..=duty.size {
    stint = Stint { spare, trains: duty[..count] }
    hands_back = count == duty.size or railway.runs[duty[count]].from == railway.runs[train].from
    if hands_back and joins_up(relieved(railway, [stint]), spare) { stints.push(stint) }
  }

  stints
}

// One spare or a whole crew, the minutes that sending them takes off the whole day, and when their
// last trains would arrive.
pub data Bid { stints: List<Stint>, saves: Int, arrivals: List<Int> }

fn bid(railway: Railway, stints: [Stint]) -> Bid {
  (before, after) = (run_the_day(railway), run_the_day(relieved(railway, stints)))
  Bid {
    stints,
    saves: before.sum(span => span.1) - after.sum(span => span.1),
    arrivals: stints.map(stint => after[stint.trains[stint.trains.size - 1]].1),
  }
}

// A bid with a lower rank is listed sooner.
pub fn Bid.rank(self) -> List<Int> { [-@saves, @stints.sum(stint => stint.trains.size)] }

// What settles a tie between two bids for one train. Spares of one role who sign on together are
// left to the order of the file.
pub fn Bid.preference(self, run: Run) -> List<Int> {
  @stints.flat_map(stint => {
    Worker { role, signs_on, .. } = stint.spare
    [Int(role), max(signs_on, run.departs), -signs_on]
  })
}

// The names of those spares who work a train that gets in after they sign off.
pub fn kept_late(railway: Railway, spares: [Worker]) -> List<Text> {
  ran = run_the_day(railway)
  var names = List<Text>()
  for at, run in railway.runs {
    for spare in spares.filter(spare => run.team.has(spare.name)) {
      if spare.signs_off is some(time) and ran[at].1 > time { names.push(spare.name) }
    }
  }

  names
}

// What `s` should list. `spares` are in the order of crew.csv.
pub fn bids_for(railway: Railway, spares: [Worker], train: Size) -> List<Bid> {
  stints = spares.flat_map(spare => stints_for(railway, spare, train))
  var alone = stints.map(stint => bid(railway, [stint])), crews = List<Bid>()
  for driver in stints.filter(stint => stint.spare.role is :driver) {
    for conductor in stints.filter(stint => stint.spare.role is :conductor) {
      crews.push(bid(railway, [driver, conductor]))
    }
  }

  alone.retain(each => kept_late(relieved(railway, each.stints), spares).is_empty())
  crews.retain(each => kept_late(relieved(railway, each.stints), spares).is_empty())
  run = railway.runs[train]
  if crews.min_by(crew => crew.rank() + crew.preference(run)) is some(best)
      and alone.all(each => best.saves > each.saves) {
    alone.push(best)
  }

  alone.sorted_by(each => each.rank() + each.preference(run))
}

// For each spare who could take the train and has no offer, whose hours are in the way.
pub fn hours_in_the_way(railway: Railway, spares: [Worker], train: Size) -> Map<Text, Set<Text>> {
  offered =
    bids_for(railway, spares, train).flat_map(each => each.stints.map(stint => copy stint.spare))
  var hours = Map<Text, Set<Text>>()
  for spare in spares.filter(spare => not offered.has(spare)) {
    for stint in stints_for(railway, spare, train) {
      hours.get_or_insert(spare.name, Set()).extend(kept_late(relieved(railway, [stint]), spares))
    }
  }

  hours
}

// The day with just these sendings. Each train has the spare of the latest that took it, or else
// its booked person.
pub fn keeping(booked: Railway, sent: [List<Stint>]) -> Railway {
  var railway = copy booked
  latest_first = sent.reversed().flat_map(stints => stints)
  for train in 0..railway.runs.size {
    for role in Role.all {
      stint = latest_first.first_where(each => each.spare.role == role and each.trains.has(train))
        else continue
      railway.runs[train].team[Int(role)] = stint.spare.name
    }
  }

  railway
}
