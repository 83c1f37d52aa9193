// Where a late minute came from, in the words that the attribution is proved against. None of this
// is run. `earlier` has the shares of all the trains before the one in question.
import ./blame { Blame, Origin, Share }
import ./carrying_spec { Stretch, passed_in }
import ./plan { Plan }
import ./replay { Trip, replay }
import ./replay_spec { after_break, before_break, spell_start }
import ./roster { Role, Roster, Rule, works_both }
import ./timetable { Delay, Train }
import ./waiting { Wait }

// The link leads to an earlier train that has a share with the same origin. With no link, the
// origin is this train, which comes after those in `earlier`.
pub spec fn leads_back(blame: Blame, earlier: [List<Share>]) -> Bool {
  match blame.link {
    some(link) => link < earlier.size
      and any share in earlier[link] { share.blame.origin == blame.origin }
    none => blame.origin.train == earlier.size
  }
}

// Nobody is blamed for a train that they never worked, and no delay for minutes on a train that it
// didn't strike, unless someone who was on both trains brought them.
pub spec fn is_fair(blame: Blame, plan: Plan, train: Int) -> Bool {
  booked = plan.trains.get(train) else return false
  match blame.cause {
    :delay(position) => position < booked.delays.size and is_own(blame, train, position)
    :member(role, need) => if blame.is_extra_break {
      // A wait for someone else can bring a break on.
      need is :rest(_)
        and if blame.link is some(link) {
          any carrier: Role { works_both(plan.rosters.of(carrier), link, train) }
        }
    } else if blame.link is some(link) {
      plan.rosters.of(role).jobs.get(train) is some(job) and job.previous == link
    } else {
      blame.origin.delay is none
    }
  }
}

pub spec fn minutes_from(shares: [Share], origin: Origin) -> Int {
  shares.sum(share => if share.blame.origin == origin { share.minutes } else { 0 })
}

// The minutes from that origin that earlier trains passed on, apart from any extra break.
pub spec fn taken_over(shares: [Share], origin: Origin) -> Int {
  shares.sum(share => {
    is_taken_over = share.blame.link is not none and not share.blame.is_extra_break
    if is_taken_over and share.blame.origin == origin { share.minutes } else { 0 }
  })
}

// The train takes over no more minutes from an origin than one of the trains that it waited for had
// from that origin.
pub spec fn never_grows(
  shares: [Share],
  waits: [Wait],
  plan: Plan,
  earlier: [List<Share>],
) -> Bool {
  opaque

  every origin: Origin {
    taken_over(shares, origin) == 0 or any wait in waits {
      wait.cause is :member(role, _)
        and plan.rosters.of(role).jobs.get(earlier.size) is some(job)
        and job.previous is some(last)
        and last < earlier.size
        and taken_over(shares, origin) <= minutes_from(earlier[last], origin)
    }
  }
}

// The minute was lost to the train's own delay at that position.
pub spec fn is_own(blame: Blame, train: Int, position: Size) -> Bool {
  blame.cause == :delay(position)
    and blame.origin.train == train
    and blame.origin.delay == position
    and blame.link is none
    and not blame.is_extra_break
}

// The blame for one of a train's late minutes, of which the oldest is 0.
pub spec fn blame_for(shares: [Share], late: Int) -> Blame? {
  claim (result is not none) == (0 <= late < shares.sum(share => share.minutes))

  newest = shares.last() else return none
  older = shares[..shares.size - 1]
  began = older.sum(share => share.minutes)
  if late < began { return blame_for(older, late) }
  if late < began + newest.minutes { newest.blame } else { none }
}

pub spec fn as_booked(plan: Plan) -> [Trip] {
  plan.trains.map(train => Trip { departs: train.departs, arrives: train.arrives })
}

// How the day runs with the same people on the trains, if nothing goes wrong.
pub spec fn with_no_delays(plan: Plan) -> [Trip] {
  opaque

  replay(plan.without_delays())
}

// On a day with these times, the train would take the member off `last` over the rule's limit,
// unless they had a break first.
pub spec fn is_due(rule: Rule, roster: Roster, times: [Trip], last: Int, train: Int) -> Bool {
  times.get(train) is some(trip)
    and trip.arrives - spell_start(roster, times, rule.rest, last) > rule.max_work
}

// How late the train could have left without the member off `last` needing the rule's break.
pub spec fn slack_for(rule: Rule, roster: Roster, trips: [Trip], last: Int, booked: Train) -> Int {
  rule.max_work - (booked.arrives - spell_start(roster, trips, rule.rest, last))
}

// The earlier train `link` made a break due by being more than `slack` minutes late.
pub spec data Overrun { link: Int, slack: Int }

// The member off `last` missed the last break that they have on a day with these times, and the
// train before it was too late for it.
pub spec fn cut_short(
  rule: Rule,
  roster: Roster,
  times: [Trip],
  last: Int,
  plan: Plan,
  trips: [Trip],
) -> Overrun? {
  opaque

  link = before_break(roster, times, rule.rest, last) else return none
  if not (link < times.size and link < trips.size and link < plan.trains.size) { return none }
  after = after_break(roster, times, rule.rest, last)
  if after_break(roster, trips, rule.rest, last) >= after { return none }
  if not (0 <= after < times.size and after < trips.size) { return none }
  (sooner, usual) = (trips[after].departs - rule.rest, times[after].departs - rule.rest)
  latest = if times[link].arrives <= sooner < usual { sooner } else { usual }
  if trips[link].arrives <= latest { return none }
  Overrun { link, slack: latest - plan.trains[link].arrives }
}

// The break is due on time. It's due with no delays too, or else the member couldn't have left on
// time and no late train is the reason.
pub spec fn is_usual(
  rule: Rule,
  roster: Roster,
  last: Int,
  train: Int,
  plan: Plan,
  trips: [Trip],
) -> Bool {
  opaque

  booked = plan.trains.get(train) else return false
  is_due(rule, roster, as_booked(plan), last, train)
    and (is_due(rule, roster, with_no_delays(plan), last, train)
      or (slack_for(rule, roster, trips, last, booked) < 0
        and cut_short(rule, roster, with_no_delays(plan), last, plan, trips) is none))
}

// The longest usual rest, by the first `count` rules, that the member off `last` had to finish
// before the train left.
pub spec fn usual_rest(
  plan: Plan,
  trips: [Trip],
  role: Role,
  last: Int,
  train: Int,
  count: Int,
) -> Int {
  claim result >= 0
  decreases max(count, 0)

  roster = plan.rosters.of(role)
  rule = roster.rules.get(count - 1) else return 0
  if not (0 <= last < train < trips.size <= plan.trains.size) { return 0 }
  booked = plan.trains[train]
  rested = trips[last].arrives + rule.rest
  was_needed = rested <= trips[train].departs
    and rested - 1 + (booked.arrives - booked.departs) - spell_start(roster, trips, rule.rest, last)
      > rule.max_work
  max(
    usual_rest(plan, trips, role, last, train, count - 1),
    if was_needed and is_usual(rule, roster, last, train, plan, trips) {
      Int(rule.rest)
    } else {
      0
    },
  )
}

// The minute is charged to the train's own "Tight plan", and isn't part of an extra break.
pub spec fn is_tight(blame: Blame, train: Int) -> Bool {
  blame.origin.train == train
    and blame.origin.delay is none
    and blame.link is none
    and not blame.is_extra_break
}

// Some of the share's minutes come after the first `slack`.
pub spec fn is_over(shares: [Share], at: Int, slack: Int) -> Bool {
  0 <= at < shares.size and shares[..=at].sum(share => share.minutes) > slack
}

// Of the shares that go over the slack, it's the newest of those whose origin has most minutes.
pub spec fn is_culprit(shares: [Share], at: Int, slack: Int) -> Bool {
  is_over(shares, at, slack) and every other, share in shares {
    if is_over(shares, other, slack) {
      minutes_from(shares, share.blame.origin) + (if other > at { 1 } else { 0 })
        <= minutes_from(shares, shares[at].blame.origin)
    }
  }
}

// The origin isn't one that the slack had room for, if there's another that it hadn't.
pub spec fn is_no_scapegoat(origin: Origin, shares: [Share], slack: Int) -> Bool {
  minutes_from(shares, origin) > slack
    or every other: Origin { minutes_from(shares, other) <= slack }
}

pub spec fn is_to_blame(shares: [Share], at: Int, slack: Int) -> Bool {
  is_culprit(shares, at, slack) and is_no_scapegoat(shares[at].blame.origin, shares, slack)
}

// The blame has the origin and the link of the share that's to blame.
pub spec fn is_pushed_by(blame: Blame, shares: [Share], slack: Int) -> Bool {
  any at, share in shares {
    is_to_blame(shares, at, slack)
      and blame.origin == share.blame.origin
      and blame.link == share.blame.link
  }
}

// The blame links to that train, and has the origin of the share there that's to blame.
pub spec fn is_brought_on_by(blame: Blame, overrun: Overrun?, earlier: [List<Share>]) -> Bool {
  late = overrun else return false
  blame.link is some(link)
    and link == late.link
    and link < earlier.size
    and any at, share in earlier[link] {
      is_to_blame(earlier[link], at, late.slack) and blame.origin == share.blame.origin
    }
}

// The blame is for an extra break, which began later than it does with no delays.
pub spec fn put_off(blame: Blame, train: Int, plan: Plan, trips: [Trip]) -> Overrun? {
  :member(role, _) = blame.cause else return none
  job = plan.rosters.of(role).jobs.get(train) else return none
  link = job.previous else return none
  usual = with_no_delays(plan).get(link) else return none
  if not (blame.is_extra_break and link < trips.size and link < plan.trains.size) { return none }
  if trips[link].arrives <= usual.arrives { return none }
  Overrun { link, slack: usual.arrives - plan.trains[link].arrives }
}

pub spec fn is_own_plan(origin: Origin, train: Int) -> Bool {
  origin.train == train and origin.delay is none
}

// The extra break is charged to what made it due. `so_far` has the train's shares before it.
pub spec fn is_traced(
  blame: Blame,
  so_far: [Share],
  plan: Plan,
  trips: [Trip],
  earlier: [List<Share>],
) -> Bool {
  opaque

  :member(role, :rest(position)) = blame.cause else return false
  roster = plan.rosters.of(role)
  rule = roster.rules.get(position) else return false
  booked = plan.trains.get(earlier.size) else return false
  job = roster.jobs.get(earlier.size) else return false
  last = job.previous else return false
  train = earlier.size
  slack = slack_for(rule, roster, trips, last, booked)
  if slack < 0 {
    // They missed a break that's booked, or that they have with no delays.
    is_due_on_time = is_due(rule, roster, as_booked(plan), last, train)
    times = if is_due_on_time { with_no_delays(plan) } else { as_booked(plan) }
    return is_brought_on_by(blame, cut_short(rule, roster, times, last, plan, trips), earlier)
  }

  // They could have left on time, so it was this train's own lateness.
  any at, share in so_far {
    is_to_blame(so_far, at, slack)
      and if not is_own_plan(share.blame.origin, train)
          or is_due(rule, roster, with_no_delays(plan), last, train) {
            blame.origin == share.blame.origin and blame.link == share.blame.link
          } else {
            missed = cut_short(rule, roster, with_no_delays(plan), last, plan, trips)
            overrun = if missed is none { put_off(share.blame, train, plan, trips) } else { missed }
            is_passed_over(blame, so_far, slack, overrun, earlier)
          }
  }
}

pub spec fn besides_own_plan(shares: [Share], train: Int) -> [Share] {
  shares.filter(share => not is_own_plan(share.blame.origin, train))
}

// The train's own "Tight plan" uses up the slack first, and is only charged if there's nothing
// else.
pub spec fn is_passed_over(
  blame: Blame,
  so_far: [Share],
  slack: Int,
  overrun: Overrun?,
  earlier: [List<Share>],
) -> Bool {
  opaque

  others = besides_own_plan(so_far, earlier.size)
  left = slack - (so_far.sum(share => share.minutes) - others.sum(share => share.minutes))
  if left < 0 and overrun is not none { return is_brought_on_by(blame, overrun, earlier) }
  if others.is_empty() { return is_own_plan(blame.origin, earlier.size) }
  is_pushed_by(blame, others, left)
}

pub spec fn trace_breaks(
  shares: [Share],
  plan: Plan,
  trips: [Trip],
  earlier: [List<Share>],
) -> Bool {
  every at, share in shares {
    if share.blame.is_extra_break { is_traced(share.blame, shares[..at], plan, trips, earlier) }
  }
}

// When the member off `last` would have been ready, had that train been on time.
pub spec fn ready_on_time(plan: Plan, trips: [Trip], role: Role, last: Int, train: Int) -> Int {
  booked = plan.trains.get(last) else return 0
  booked.arrives + usual_rest(plan, trips, role, last, train, plan.rosters.of(role).rules.size)
}

// The part of a wait that the lateness of the member's last train could explain.
pub spec fn stretch_in(wait: Wait, plan: Plan, trips: [Trip], earlier: [List<Share>]) -> Stretch? {
  :member(role, _) = wait.cause else return none
  job = plan.rosters.of(role).jobs.get(earlier.size) else return none
  last = job.previous else return none
  if last >= earlier.size { return none }
  ready = ready_on_time(plan, trips, role, last, earlier.size)
  from = max(wait.from - ready, 0)
  until = min(wait.until - ready, earlier[last].sum(share => share.minutes))
  if from < until { Stretch { role, link: last, from, until } } else { none }
}

pub spec fn stretches_in(
  waits: [Wait],
  plan: Plan,
  trips: [Trip],
  earlier: [List<Share>],
) -> [Stretch?] {
  waits.map(wait => stretch_in(wait, plan, trips, earlier))
}

// The blame is the one that the rules give that minute of the wait. `passed` has the origins of the
// minutes that the wait passes on.
pub spec fn is_blame_for_waiting(
  blame: Blame?,
  wait: Wait,
  passed: [Origin],
  minute: Int,
  plan: Plan,
  trips: [Trip],
  earlier: [List<Share>],
) -> Bool {
  opaque

  train = earlier.size
  given = blame else return false
  (role, need) = match wait.cause {
    :delay(position) => return is_own(given, train, position)
    :member(role, need) => (role, need)
  }

  // It's charged to the member who was waited for.
  if not (given.cause is :member(whose, _) and whose == role) { return false }
  roster = plan.rosters.of(role)
  job = roster.jobs.get(train) else return false
  last = job.previous else return is_tight(given, train)
  if last >= train { return false }

  // This is how long the member would have been ready for, had their last train been on time.
  ready = ready_on_time(plan, trips, role, last, train)
  overdue = minute - ready
  if overdue < 0 { return is_tight(given, train) }
  lateness = earlier[last].sum(share => share.minutes)
  if overdue < lateness {
    // The minutes that are passed on fill the wait from its end.
    late = passed.size - (min(wait.until - ready, lateness) - overdue)

    // The plan is only blamed for the rest if they'd have kept the train waiting anyway.
    if late < 0 {
      return is_tight(given, train)
        and plan.trains.get(train) is some(booked)
        and ready > booked.departs
    }

    return passed.get(late) == given.origin and given.link == last and not given.is_extra_break
  }

  // Its origin and its link are given by `trace_breaks`.
  given.is_extra_break and given.cause == wait.cause and need is :rest(_)
}

// Each minute of the first `count` waits has the right blame in the shares, which begin when the
// train was due.
pub spec fn explain_waits(
  shares: [Share],
  waits: [Wait],
  count: Int,
  plan: Plan,
  trips: [Trip],
  earlier: [List<Share>],
) -> Bool {
  booked = plan.trains.get(earlier.size) else return false
  every at in 0..min(count, waits.size) {
    every minute in waits[at].from..waits[at].until {
      blame = blame_for(shares, minute - booked.departs)
      passed = passed_in(stretches_in(waits, plan, trips, earlier), at, earlier)
      is_blame_for_waiting(blame, waits[at], passed, minute, plan, trips, earlier)
    }
  }
}

pub spec fn lost_on_route(delays: [Delay]) -> Int {
  delays.sum(delay => if delay.stage is :route { delay.minutes } else { 0 })
}

// After the first `waited` minutes, each delay on the route has its own, in the order of the
// delays.
pub spec fn explain_route(shares: [Share], waited: Int, delays: [Delay], train: Int) -> Bool {
  every position, delay in delays {
    every late: Int {
      began = waited + lost_on_route(delays[..position])
      if delay.stage is :route and began <= late < began + delay.minutes {
        blame_for(shares, late) is some(blame) and is_own(blame, train, position)
      }
    }
  }
}

// Every late minute of the train has the person, the origin and the link that the rules give it.
pub spec fn explain_trip(
  shares: [Share],
  plan: Plan,
  trips: [Trip],
  earlier: [List<Share>],
) -> Bool {
  opaque

  booked = plan.trains.get(earlier.size) else return false
  trip = trips.get(earlier.size) else return false
  explain_waits(shares, trip.waits, trip.waits.size, plan, trips, earlier)
    and explain_route(shares, trip.departs - booked.departs, booked.delays, earlier.size)
}
