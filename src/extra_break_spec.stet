// Which breaks are extra and what's charged with them, in the words that extra_break is proved
// against. None of this is run. `earlier` has the shares of all the trains before the one in
// question.
import ./blame { Blame, Origin, Share }
import ./blame_spec { minutes_from }
import ./extra_break { Overrun }
import ./plan { Plan }
import ./replay { Trip, replay }
import ./replay_spec { after_break, before_break, spell_start }
import ./roster { Role, Roster, Rule }
import ./timetable { Train }

// How the day runs if every train is on time.
pub spec fn as_booked(plan: Plan) -> [Trip] {
  plan.trains.map(train => Trip { departs: train.departs, arrives: train.arrives })
}

// How the day runs with the same people on the trains, if nothing goes wrong.
pub spec fn with_no_delays(plan: Plan) -> [Trip] {
  opaque

  replay(plan.without_delays())
}

// On a day with these times, the train would take the member off `last` over the rule's limit,
// unless they had a break first.
pub spec fn is_due(rule: Rule, roster: Roster, times: [Trip], last: Int, train: Int) -> Bool {
  times.get(train) is some(trip)
    and trip.arrives - spell_start(roster, times, rule.rest, last) > rule.max_work
}

// How late the train could have left without the member off `last` needing the rule's break.
pub spec fn slack_for(rule: Rule, roster: Roster, trips: [Trip], last: Int, booked: Train) -> Int {
  rule.max_work - (booked.arrives - spell_start(roster, trips, rule.rest, last))
}

// An Overrun, with numbers of any size.
pub spec data ExactOverrun { link: Int, slack: Int }

pub spec fn exactly(item: Overrun?) -> ExactOverrun? {
  overrun = item else return none
  ExactOverrun { link: overrun.link, slack: overrun.slack }
}

// The member off `last` missed the last break that they have on a day with these times, and the
// train before it was too late for it.
pub spec fn cut_short(
  rule: Rule,
  roster: Roster,
  times: [Trip],
  last: Int,
  plan: Plan,
  trips: [Trip],
) -> ExactOverrun? {
  opaque

  link = before_break(roster, times, rule.rest, last) else return none
  if not (link < times.size and link < trips.size and link < plan.trains.size) { return none }
  after = after_break(roster, times, rule.rest, last)
  if after_break(roster, trips, rule.rest, last) >= after { return none }
  if not (0 <= after < times.size and after < trips.size) { return none }
  (sooner, later) = (trips[after].departs - rule.rest, times[after].departs - rule.rest)
  latest = if times[link].arrives <= sooner < later { sooner } else { later }
  if trips[link].arrives <= latest { return none }
  ExactOverrun { link, slack: latest - plan.trains[link].arrives }
}

// The blame is for an extra break, which began later than it does with no delays.
pub spec fn put_off(blame: Blame, train: Int, plan: Plan, trips: [Trip]) -> ExactOverrun? {
  :member(role, _) = blame.cause else return none
  job = plan.rosters.of(role).jobs.get(train) else return none
  link = job.previous else return none
  undelayed = with_no_delays(plan).get(link) else return none
  if not (blame.is_extra_break and link < trips.size and link < plan.trains.size) { return none }
  if trips[link].arrives <= undelayed.arrives { return none }
  ExactOverrun { link, slack: undelayed.arrives - plan.trains[link].arrives }
}

// The break is due on time. It's due with no delays too, or else the member couldn't have left on
// time and no late train is the reason.
pub spec fn is_usual(
  rule: Rule,
  roster: Roster,
  last: Int,
  train: Int,
  plan: Plan,
  trips: [Trip],
) -> Bool {
  opaque

  booked = plan.trains.get(train) else return false
  is_due(rule, roster, as_booked(plan), last, train)
    and (is_due(rule, roster, with_no_delays(plan), last, train)
      or (slack_for(rule, roster, trips, last, booked) < 0
        and cut_short(rule, roster, with_no_delays(plan), last, plan, trips) is none))
}

// The longest usual rest, by the first `count` rules, that the member off `last` had to finish
// before the train left.
pub spec fn usual_rest(
  plan: Plan,
  trips: [Trip],
  role: Role,
  last: Int,
  train: Int,
  count: Int,
) -> Int {
  claim result >= 0
  decreases max(count, 0)

  roster = plan.rosters.of(role)
  rule = roster.rules.get(count - 1) else return 0
  if not (0 <= last < train < trips.size <= plan.trains.size) { return 0 }
  booked = plan.trains[train]
  rested = trips[last].arrives + rule.rest
  was_needed = rested <= trips[train].departs
    and rested - 1 + (booked.arrives - booked.departs) - spell_start(roster, trips, rule.rest, last)
      > rule.max_work
  max(
    usual_rest(plan, trips, role, last, train, count - 1),
    if was_needed and is_usual(rule, roster, last, train, plan, trips) {
      Int(rule.rest)
    } else {
      0
    },
  )
}

// Some of the share's minutes come after the first `slack`.
pub spec fn is_over(shares: [Share], at: Int, slack: Int) -> Bool {
  0 <= at < shares.size and shares[..=at].sum(share => share.minutes) > slack
}

// Of the shares that go over the slack, it's the newest of those whose origin has most minutes.
pub spec fn is_culprit(shares: [Share], at: Int, slack: Int) -> Bool {
  is_over(shares, at, slack) and every other, share in shares {
    if is_over(shares, other, slack) {
      minutes_from(shares, share.blame.origin) + (if other > at { 1 } else { 0 })
        <= minutes_from(shares, shares[at].blame.origin)
    }
  }
}

// The origin isn't one that the slack had room for, if there's another that it hadn't.
pub spec fn is_no_scapegoat(origin: Origin, shares: [Share], slack: Int) -> Bool {
  minutes_from(shares, origin) > slack
    or every other: Origin { minutes_from(shares, other) <= slack }
}

pub spec fn is_to_blame(shares: [Share], at: Int, slack: Int) -> Bool {
  is_culprit(shares, at, slack) and is_no_scapegoat(shares[at].blame.origin, shares, slack)
}

// The blame has the origin and the link of the share that's to blame.
pub spec fn is_pushed_by(blame: Blame, shares: [Share], slack: Int) -> Bool {
  any at, share in shares {
    is_to_blame(shares, at, slack)
      and blame.origin == share.blame.origin
      and blame.link == share.blame.link
  }
}

// The blame links to that train, and has the origin of the share there that's to blame.
pub spec fn is_brought_on_by(blame: Blame, overrun: ExactOverrun?, earlier: [List<Share>]) -> Bool {
  late = overrun else return false
  blame.link is some(link)
    and link == late.link
    and link < earlier.size
    and any at, share in earlier[link] {
      is_to_blame(earlier[link], at, late.slack) and blame.origin == share.blame.origin
    }
}

pub spec fn is_own_plan(origin: Origin, train: Int) -> Bool {
  origin.train == train and origin.delay is none
}

// The extra break is charged to what made it due. `so_far` has the train's shares before it.
pub spec fn is_traced(
  blame: Blame,
  so_far: [Share],
  plan: Plan,
  trips: [Trip],
  earlier: [List<Share>],
) -> Bool {
  opaque

  :member(role, :rest(position)) = blame.cause else return false
  roster = plan.rosters.of(role)
  rule = roster.rules.get(position) else return false
  booked = plan.trains.get(earlier.size) else return false
  job = roster.jobs.get(earlier.size) else return false
  last = job.previous else return false
  train = earlier.size
  slack = slack_for(rule, roster, trips, last, booked)
  if slack < 0 {
    // They missed a break that's booked, or that they have with no delays.
    is_due_as_booked = is_due(rule, roster, as_booked(plan), last, train)
    times = if is_due_as_booked { with_no_delays(plan) } else { as_booked(plan) }
    return is_brought_on_by(blame, cut_short(rule, roster, times, last, plan, trips), earlier)
  }

  // They could have left on time, so it was this train's own lateness.
  any at, share in so_far {
    is_to_blame(so_far, at, slack)
      and if not is_own_plan(share.blame.origin, train)
          or is_due(rule, roster, with_no_delays(plan), last, train) {
            blame.origin == share.blame.origin and blame.link == share.blame.link
          } else {
            missed = cut_short(rule, roster, with_no_delays(plan), last, plan, trips)
            overrun = if missed is none { put_off(share.blame, train, plan, trips) } else { missed }
            is_passed_over(blame, so_far, slack, overrun, earlier)
          }
  }
}

pub spec fn besides_own_plan(shares: [Share], train: Int) -> [Share] {
  shares.filter(share => not is_own_plan(share.blame.origin, train))
}

// The train's own "Tight plan" uses up the slack first, and is only charged if there's nothing
// else.
pub spec fn is_passed_over(
  blame: Blame,
  so_far: [Share],
  slack: Int,
  overrun: ExactOverrun?,
  earlier: [List<Share>],
) -> Bool {
  opaque

  others = besides_own_plan(so_far, earlier.size)
  left = slack - (so_far.sum(share => share.minutes) - others.sum(share => share.minutes))
  if left < 0 and overrun is not none { return is_brought_on_by(blame, overrun, earlier) }
  if others.is_empty() { return is_own_plan(blame.origin, earlier.size) }
  is_pushed_by(blame, others, left)
}

pub spec fn trace_breaks(
  shares: [Share],
  plan: Plan,
  trips: [Trip],
  earlier: [List<Share>],
) -> Bool {
  every at, share in shares {
    if share.blame.is_extra_break { is_traced(share.blame, shares[..at], plan, trips, earlier) }
  }
}
