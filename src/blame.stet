// Divides each train's lateness into shares, and traces each share to where it began.
part blame_proof

import ./blame_spec {
  Overrun, as_booked, blame_for, cut_short, explain_route, explain_trip, explain_waits,
  is_blame_for_waiting, is_brought_on_by, is_culprit, is_due, is_fair, is_no_scapegoat, is_over,
  is_own, is_own_plan, is_passed_over, is_tight, is_to_blame, is_traced, is_usual, leads_back,
  minutes_from, never_grows, put_off, ready_on_time, slack_for, stretch_in, stretches_in,
  taken_over, trace_breaks, usual_rest, with_no_delays,
}
import ./carrying { Carry, pass_on }
import ./carrying_spec {
  by_minute, is_handed_on, minutes_waited, one_had, passed_in, stretch_of, stretches_of,
}
import ./plan { Plan }
import ./replay { Trip, replay, spell_first }
import ./replay_spec { is_by_the_rules }
import ./roster { Role, Rule, works_both }
import ./tight_spec {
  is_fair_break, is_fair_to_plan, is_replayed, traced_is_fair, unready_is_booked_short,
}
import ./timetable { Delay }
import ./waiting { Cause, Need, Wait }

// Where lateness began: one of that train's delays, or if there's none, a plan that allowed too
// little time before that train.
pub data Origin { train: Size, delay: Size? }

// Why a train lost some minutes.
pub data Blame {
  cause: Cause,
  origin: Origin,
  // The earlier train that passed the lateness on, unless it began on this one.
  link: Size? = none,
  // The wait was for a break that wouldn't have been due on time, or with no delays.
  is_extra_break: Bool = false,
}

pub data Share { minutes: Int, blame: Blame } where minutes > 0

// Returns each train's shares, in the order in which it lost the minutes.
pub fn attribute(plan: Plan, trips: [Trip]) -> List<List<Share>> {
  proved require trips.size == plan.trains.size
  proved require every train, trip in trips { is_by_the_rules(plan, trips[..train], trip) }
  claim result.size == trips.size
  claim every train, shares in result {
    shares.sum(share => share.minutes) == trips[train].arrives - plan.trains[train].arrives
  }

  claim every train, shares in result {
    every share in shares { leads_back(share.blame, result[..train]) }
  }

  claim every train, shares in result {
    every share in shares { is_fair(share.blame, plan, train) }
  }

  claim every train, shares in result { explain_trip(shares, plan, trips, result[..train]) }
  claim every train, shares in result { trace_breaks(shares, plan, trips, result[..train]) }
  claim every train, shares in result {
    never_grows(shares, trips[train].waits, plan, result[..train])
  }

  claim every train, shares in result {
    every share in shares { is_fair_to_plan(share.blame, train, plan, trips) }
  }

  claim every train, shares in result {
    every at, share in shares { is_fair_break(share.blame, shares[..at], train, plan) }
  } by {
    traced_is_fair(share.blame, shares[..at], plan, trips, result[..train])
  }

  on_time = plan.trains.map(train => Trip { departs: train.departs, arrives: train.arrives })
  undelayed = replay(plan.without_delays())
  prove undelayed == with_no_delays(plan) by { unfold with_no_delays(plan) }
  prove is_replayed(plan, trips)
  var all = List<List<Share>>()
  for train, trip in trips {
    context = Context { plan, trips, on_time, undelayed, earlier: all }
    waited = context.wait_shares(trip.waits)
    slowed = route_shares(train, plan.trains[train].delays)
    proof trip_is_explained(waited, slowed, plan, trips, all)
    all.push(waited + slowed)
  }

  all
}

fn route_shares(train: Size, delays: [Delay]) -> List<Share> {
  claim result.sum(share => share.minutes)
    == delays.sum(delay => if delay.stage is :route { delay.minutes } else { 0 })
  claim every share in result {
    share.blame.cause is :delay(position)
      and position < delays.size
      and is_own(share.blame, train, position)
  }

  claim explain_route(result, 0, delays, train)

  var shares = List<Share>()
  for position, delay in delays {
    if delay.stage is :route and delay.minutes > 0 {
      shares.push(own_share(train, position, delay.minutes))
    }
  }

  shares
}

fn own_share(train: Size, delay: Size, minutes: Int) -> Share {
  Share { minutes, blame: Blame { cause: :delay(delay), origin: Origin { train, delay } } }
}

fn tight_share(train: Size, cause: Cause, minutes: Int) -> Share {
  Share { minutes, blame: Blame { cause, origin: Origin { train, delay: none } } }
}

// What's known about the train that comes after those whose shares are in `earlier`.
type Context {
  plan: read Plan,
  trips: [Trip],
  on_time: [Trip],
  // How the day runs with no delays. That's not on time if the plan is too tight anywhere.
  undelayed: [Trip],
  earlier: [List<Share>],
}
  claim @earlier.size < @plan.trains.size
  claim @trips.size == @plan.trains.size and @on_time == as_booked(@plan)
  claim @undelayed.size == @plan.trains.size and @undelayed == with_no_delays(@plan)
  claim is_replayed(@plan, @trips)
  claim every train, shares in @earlier {
    shares.sum(share => share.minutes) == @trips[train].arrives - @plan.trains[train].arrives
  }

fn Context.last_train(self, role: Role) -> Size? {
  @plan.rosters.of(role).jobs[@earlier.size].previous
}

spec fn Context.is_possible(self, wait: Wait) -> Bool {
  wait.from < wait.until
    and if wait.cause is :delay(position) { position < @plan.trains[@earlier.size].delays.size }
}

fn Context.wait_shares(self, waits: [Wait]) -> List<Share> {
  proved require every wait in waits { @is_possible(wait) }
  proved require every i, wait in waits {
    wait.from == if i == 0 { @plan.trains[@earlier.size].departs } else { waits[i - 1].until }
  }

  claim explain_waits(result, waits, waits.size, @plan, @trips, @earlier)
  claim trace_breaks(result, @plan, @trips, @earlier)
  claim never_grows(result, waits, @plan, @earlier)
  claim result.sum(share => share.minutes) == waits.sum(wait => wait.until - wait.from)
  claim every share in result { leads_back(share.blame, @earlier) }
  claim every share in result { is_fair(share.blame, @plan, @earlier.size) }
  claim every share in result { is_fair_to_plan(share.blame, @earlier.size, @plan, @trips) }

  carries = waits.map(wait => @carry(wait))
  spec stretches = stretches_in(waits, @plan, @trips, @earlier)
  prove stretches_of(carries) == stretches
  passed_on = pass_on(carries, @earlier)
  var shares = List<Share>()
  for at, wait in waits {
    invariant every origin: Origin {
      taken_over(shares, origin) == passed_on[..at].sum(done => minutes_from(done, origin))
    }

    proof handed_on_fits(passed_on[at], carries, waits, at, @plan, @trips, @earlier)
    added = @divide(wait, passed_on[at], shares)
    proof wait_is_explained(shares, added, passed_on[at], waits, at, @plan, @trips, @earlier)
    shares += added
  }

  proof none_grew(shares, waits, @plan, @trips, @earlier)
  shares
}

// Returns the part of a wait that the lateness of the member's last train could explain. The minute
// before they're usually ready is that train's newest, and so on back. So slack in the plan absorbs
// its oldest minutes.
fn Context.carry(self, wait: Wait) -> Carry? {
  claim stretch_of(result) == stretch_in(wait, @plan, @trips, @earlier)

  :member(role, need) = wait.cause else return none
  last = try @last_train(role)
  (usual_need, ready) = @usually_ready(role, last)
  on_time = ready - @earlier[last].sum(share => share.minutes)
  from = max(wait.from, on_time) - on_time
  until = min(wait.until, ready) - on_time
  if from >= until { return none }
  Carry { role, need: if wait.until <= ready { need } else { usual_need }, link: last, from, until }
}

// `passed_on` has the minutes that the member's last train passes on in this wait. `so_far` has the
// train's shares before it.
fn Context.divide(self, wait: Wait, passed_on: [Share], so_far: [Share]) -> List<Share> {
  proved require @is_possible(wait) and fits(passed_on, wait, @plan, @trips, @earlier)
  proved require wait.from >= @plan.trains[@earlier.size].departs
  proved require every share in so_far {
    leads_back(share.blame, @earlier) and is_fair(share.blame, @plan, @earlier.size)
  }

  proved require trace_breaks(so_far, @plan, @trips, @earlier)
  claim trace_breaks(so_far + result, @plan, @trips, @earlier)
  claim result.sum(share => share.minutes) == wait.until - wait.from
  claim every share in result { leads_back(share.blame, @earlier) }
  claim every share in result { is_fair(share.blame, @plan, @earlier.size) }
  claim every share in result { is_fair_to_plan(share.blame, @earlier.size, @plan, @trips) }
  claim every origin: Origin {
    taken_over(result, origin) == minutes_from(passed_on, origin)
  }

  claim is_divided(result, wait, passed_on, @plan, @trips, @earlier)

  proof fitting_leads_back(passed_on, wait, @plan, @trips, @earlier)
  train = @earlier.size
  minutes = wait.until - wait.from
  (role, need) = match wait.cause {
    :delay(position) => return [own_share(train, position, minutes)]
    :member(role, need) => (role, need)
  }

  proof unready_is_booked_short(role, train, @plan, @trips)
  last = @plan.rosters.of(role).jobs[train].previous
    else return [tight_share(train, wait.cause, minutes)]
  (usual_need, ready) = @usually_ready(role, last)
  if wait.until <= ready { return @usual_shares(wait, passed_on) }

  // An extra break only adds the minutes after the member would have been ready without it.
  :rest(position) = need else panic("only a break keeps a member after they're usually ready")
  usual_wait = Wait { cause: :member(role, usual_need), from: wait.from, until: ready }
  usual = if wait.from < ready { @usual_shares(usual_wait, passed_on) } else { [] }
  blame = @extra_break(role, position, last, so_far + usual)
  extra = Share { minutes: wait.until - max(ready, wait.from), blame }
  proof no_break_is_added(so_far, usual, @plan, @trips, @earlier)
  proof break_is_added(so_far + usual, extra, @plan, @trips, @earlier)
  usual + [extra]
}

// Returns when the member off the train `last` was ready but for any extra break, and the need that
// lasted till then. That's after their arrival, their changeover, and any usual break that they
// needed.
fn Context.usually_ready(self, role: Role, last: Size) -> (Need, Int) {
  proved require @last_train(role) == last
  claim result.1
    == @trips[last].arrives
      + usual_rest(@plan, @trips, role, last, @earlier.size, @plan.rosters.of(role).rules.size)

  roster = @plan.rosters.of(role)
  train = @earlier.size
  booked = @plan.trains[train]
  arrived = @trips[last].arrives
  var need = Need.arrival, ready = arrived
  for position, rule in roster.rules {
    rested = arrived + rule.rest
    if not (ready < rested <= @trips[train].departs) { continue }
    began = @trips[spell_first(roster, @trips, rule.rest, last)].departs
    was_needed = rested - 1 + booked.running_time() - began > rule.max_work
    if was_needed and @is_usual(role, rule, last) { (need, ready) = (:rest(position), rested) }
  }

  (need, ready)
}

// A break is usual if it's due both on time and with no delays. One that's only due on time is
// usual too if there's no lateness to charge it to.
fn Context.is_usual(self, role: Role, rule: Rule, last: Size) -> Bool {
  proved require @last_train(role) == last
  claim result == is_usual(rule, @plan.rosters.of(role), last, @earlier.size, @plan, @trips)

  if not @is_due(role, rule, last, @on_time) { return false }
  @is_due(role, rule, last, @undelayed)
    or (@slack(role, rule, last) < 0 and @cut_break(role, rule, last, @undelayed) is none)
}

// Whether the member needs that break before this train, on a day that runs at these times.
fn Context.is_due(self, role: Role, rule: Rule, last: Size, times: [Trip]) -> Bool {
  proved require @last_train(role) == last and times.size == @trips.size
  claim result == is_due(rule, @plan.rosters.of(role), times, last, @earlier.size)

  began = times[spell_first(@plan.rosters.of(role), times, rule.rest, last)].departs
  times[@earlier.size].arrives - began > rule.max_work
}

// How late the train could have left without the member needing that break.
fn Context.slack(self, role: Role, rule: Rule, last: Size) -> Int {
  proved require @last_train(role) == last
  claim result == slack_for(rule, @plan.rosters.of(role), @trips, last, @plan.trains[@earlier.size])

  began = @trips[spell_first(@plan.rosters.of(role), @trips, rule.rest, last)].departs
  rule.max_work - (@plan.trains[@earlier.size].arrives - began)
}

// An earlier train that made a break due by being more than `slack` minutes late.
data LateTrain { link: Size, slack: Int }

spec fn overrun_of(item: LateTrain?) -> Overrun? {
  late = item else return none
  Overrun { link: late.link, slack: late.slack }
}

// Returns the train before the last break that the member has on a day with these times, if its
// lateness cut that break short.
fn Context.cut_break(self, role: Role, rule: Rule, last: Size, times: [Trip]) -> LateTrain? {
  proved require @last_train(role) == last and times.size == @trips.size
  claim overrun_of(result) == cut_short(rule, @plan.rosters.of(role), times, last, @plan, @trips)
  claim if result is some(late) { works_both(@plan.rosters.of(role), late.link, @earlier.size) }

  roster = @plan.rosters.of(role)
  first = spell_first(roster, times, rule.rest, last)
  link = try roster.jobs[first].previous
  if spell_first(roster, @trips, rule.rest, last) >= first { return none }

  // If they left sooner after it, the break had to begin sooner, unless that was never possible.
  sooner = @trips[first].departs - rule.rest
  usual = times[first].departs - rule.rest
  latest = if times[link].arrives <= sooner < usual { sooner } else { usual }
  if @trips[link].arrives <= latest { return none }
  LateTrain { link, slack: latest - @plan.trains[link].arrives }
}

// Whatever part of a wait the member's last train doesn't explain is the plan's, and comes first.
fn Context.usual_shares(self, wait: Wait, passed_on: [Share]) -> List<Share> {
  spec short = wait.until - wait.from - passed_on.sum(share => share.minutes)
  proved require short >= 0
  claim result.sum(share => share.minutes) == wait.until - wait.from
  claim every share in result {
    passed_on.has(share)
      or (share.blame.cause == wait.cause and is_tight(share.blame, @earlier.size))
  }

  claim if short == 0 { result == passed_on }
  claim every origin: Origin { taken_over(result, origin) == taken_over(passed_on, origin) }
  claim every late in 0..wait.until - wait.from {
    if late < short {
      blame_for(result, late) is some(blame)
        and blame.cause == wait.cause
        and is_tight(blame, @earlier.size)
    } else {
      blame_for(result, late) == blame_for(passed_on, late - short)
    }
  }

  unexplained = wait.until - wait.from - passed_on.sum(share => share.minutes)
  if unexplained == 0 { return passed_on }
  tight = tight_share(@earlier.size, wait.cause, unexplained)

  proof blame_for_joined([tight], passed_on)
  [tight] + passed_on
}

// A minute's delay can make a long break due. That break is blamed on the lateness that did it.
fn Context.extra_break(self, role: Role, position: Size, last: Size, so_far: [Share]) -> Blame {
  proved require every share in so_far {
    leads_back(share.blame, @earlier) and is_fair(share.blame, @plan, @earlier.size)
  }

  proved require @last_train(role) == last
  claim leads_back(result, @earlier) and is_fair(result, @plan, @earlier.size)
  claim result.is_extra_break and result.cause == :member(role, :rest(position))
  claim is_traced(result, so_far, @plan, @trips, @earlier)

  rule = @plan.rosters.of(role).rules[position]
  cause = Cause.member(role, :rest(position))
  slack = @slack(role, rule, last)
  if slack < 0 {
    // The member couldn't even have left on time, so they had missed a break.
    times = if @is_due(role, rule, last, @on_time) { @undelayed } else { @on_time }
    late = @cut_break(role, rule, last, times) else panic("lateness cut their last break short")
    return @blame_on(late, cause)
  }

  // The member could have left on time, so it's this train's own lateness that did it.
  pushed = so_far[find_culprit(so_far, slack)].blame
  blame = as_extra_break(pushed, cause)
  tight = Origin { train: @earlier.size, delay: none }
  if blame.origin != tight or @is_due(role, rule, last, @undelayed) { return blame }

  late_train = @cut_break(role, rule, last, @undelayed) else @late_for_break(pushed)
  @pass_over(blame, so_far, slack, late_train)
}

// With no delays, the train's own tight plan isn't enough to make the break due. So it uses up the
// slack first, and only keeps the blame if there's no other lateness.
fn Context.pass_over(
  self,
  tight: Blame,
  so_far: [Share],
  slack: Int,
  late_train: LateTrain?,
) -> Blame {
  proved require tight.is_extra_break and is_own_plan(tight.origin, @earlier.size)
  claim is_passed_over(result, so_far, slack, overrun_of(late_train), @earlier)
  claim result.cause == tight.cause and result.is_extra_break
  claim result == tight
    or (late_train is some(late) and result.link == late.link and leads_back(result, @earlier))
    or any share in so_far { result == as_extra_break(share.blame, tight.cause) }

  others = so_far.filter(share => share.blame.origin != tight.origin)
  left = slack - (so_far.sum(share => share.minutes) - others.sum(share => share.minutes))
  if left < 0 and late_train is some(late) { return @blame_on(late, tight.cause) }
  if others.is_empty() { return tight }
  as_extra_break(others[find_culprit(others, left)].blame, tight.cause)
}

// If the blame is for an extra break, this returns the train that made it begin later than it does
// with no delays.
fn Context.late_for_break(self, blame: Blame) -> LateTrain? {
  claim overrun_of(result) == put_off(blame, @earlier.size, @plan, @trips)

  :member(role, _) = blame.cause else return none
  link = try @last_train(role)
  usual = @undelayed[link].arrives
  if not blame.is_extra_break or @trips[link].arrives <= usual { return none }
  LateTrain { link, slack: usual - @plan.trains[link].arrives }
}

fn Context.blame_on(self, late: LateTrain, cause: Cause) -> Blame {
  claim is_brought_on_by(result, overrun_of(late), @earlier) and leads_back(result, @earlier)

  shares = @earlier[late.link]
  origin = shares[find_culprit(shares, late.slack)].blame.origin
  Blame { cause, origin, link: late.link, is_extra_break: true }
}

fn as_extra_break(culprit: Blame, cause: Cause) -> Blame {
  Blame { ..culprit, cause, is_extra_break: true }
}

// The first `slack` minutes of the shares would have brought on no break. Of the origins that the
// rest came from, this finds the one with most minutes in all, and returns its newest share.
fn find_culprit(shares: [Share], slack: Int) -> Size {
  claim is_to_blame(shares, result, slack)

  var totals = Map<Origin, Int>()
  for at, share in shares {
    invariant every origin: Origin {
      (totals.get(origin) else 0) == minutes_from(shares[..at], origin)
    }

    totals.get_or_insert(share.blame.origin, 0) += share.minutes
  }

  var culprit: Size? = none, most = 0, end = 0
  for at, share in shares {
    invariant end == shares[..at].sum(done => done.minutes)
    invariant if culprit is some(best) {
      best < at
        and is_over(shares, best, slack)
        and most == minutes_from(shares, shares[best].blame.origin)
    } else {
      most == 0
    }

    invariant every other in 0..at {
      if is_over(shares, other, slack) {
        culprit is some(best)
          and minutes_from(shares, shares[other].blame.origin) + (if other > best { 1 } else { 0 })
            <= most
      }
    }

    end += share.minutes
    total = totals[share.blame.origin]
    if end > slack and total >= most { (culprit, most) = (at, total) }
  }

  found = culprit else panic("an extra break only follows lateness that goes over the slack")
  proof culprit_is_no_scapegoat(shares, found, slack)
  found
}
