// Divides each train's lateness into shares, and traces each share to where it began.
// extra_break decides which breaks are extra, and what's charged with those.
part blame_proof

import ./blame_spec {
  blame_for, explain_route, explain_trip, explain_waits, is_blame_for_waiting, is_fair, is_own,
  is_tight, leads_back, minutes_from, never_grows, ready_on_time, stretch_in, stretches_in,
  taken_over,
}
import ./carrying { Carry, pass_on }
import ./carrying_spec {
  by_minute, is_handed_on, minutes_waited, one_had, passed_in, stretch_of, stretches_of,
}
import ./extra_break { Break, usually_ready }
import ./extra_break_spec { as_booked, is_traced, trace_breaks, with_no_delays }
import ./plan { Plan }
import ./replay { Trip, replay }
import ./replay_spec { is_by_the_rules }
import ./roster { Role }
import ./tight_spec {
  is_fair_break, is_fair_to_plan, is_replayed, traced_is_fair, unready_is_booked_short,
}
import ./timetable { Delay }
import ./waiting { Cause, Wait }

// Where lateness began: one of that train's delays, or if there's none, a plan that allowed too
// little time before that train.
pub data Origin { train: Size, delay: Size? }

// Why a train lost some minutes.
pub data Blame {
  cause: Cause,
  origin: Origin,
  // The earlier train that passed the lateness on, unless it began on this one.
  link: Size? = none,
  // The wait was for a break that lateness made due.
  is_extra_break: Bool = false,
}

pub data Share { minutes: Int, blame: Blame } where minutes > 0

// Returns each train's shares, in the order in which it lost the minutes.
pub fn attribute(plan: Plan, trips: [Trip]) -> List<List<Share>> {
  proved require trips.size == plan.trains.size
  proved require every train, trip in trips { is_by_the_rules(plan, trips[..train], trip) }
  claim result.size == trips.size
  claim every train, shares in result {
    shares.sum(share => share.minutes) == trips[train].arrives - plan.trains[train].arrives
  }

  claim every train, shares in result {
    every share in shares { leads_back(share.blame, result[..train]) }
  }

  claim every train, shares in result {
    every share in shares { is_fair(share.blame, plan, train) }
  }

  claim every train, shares in result { explain_trip(shares, plan, trips, result[..train]) }
  claim every train, shares in result { trace_breaks(shares, plan, trips, result[..train]) }
  claim every train, shares in result {
    never_grows(shares, trips[train].waits, plan, result[..train])
  }

  claim every train, shares in result {
    every share in shares { is_fair_to_plan(share.blame, train, plan, trips) }
  }

  claim every train, shares in result {
    every at, share in shares { is_fair_break(share.blame, shares[..at], train, plan) }
  } by {
    traced_is_fair(share.blame, shares[..at], plan, trips, result[..train])
  }

  booked = plan.trains.map(train => Trip { departs: train.departs, arrives: train.arrives })
  undelayed = replay(plan.without_delays())
  prove undelayed == with_no_delays(plan) by { unfold with_no_delays(plan) }
  prove is_replayed(plan, trips)
  var all = List<List<Share>>()
  for train, trip in trips {
    context = Context { plan, trips, as_booked: booked, with_no_delays: undelayed, earlier: all }
    waited = context.wait_shares(trip.waits)
    slowed = route_shares(train, plan.trains[train].delays)
    proof trip_is_explained(waited, slowed, plan, trips, all)
    all.push(waited + slowed)
  }

  all
}

fn route_shares(train: Size, delays: [Delay]) -> List<Share> {
  claim result.sum(share => share.minutes)
    == delays.sum(delay => if delay.stage is :route { delay.minutes } else { 0 })
  claim every share in result {
    share.blame.cause is :delay(position)
      and position < delays.size
      and is_own(share.blame, train, position)
  }

  claim explain_route(result, 0, delays, train)

  var shares = List<Share>()
  for position, delay in delays {
    if delay.stage is :route and delay.minutes > 0 {
      shares.push(own_share(train, position, delay.minutes))
    }
  }

  shares
}

fn own_share(train: Size, delay: Size, minutes: Int) -> Share {
  Share { minutes, blame: Blame { cause: :delay(delay), origin: Origin { train, delay } } }
}

fn tight_share(train: Size, cause: Cause, minutes: Int) -> Share {
  Share { minutes, blame: Blame { cause, origin: Origin { train, delay: none } } }
}

// What's known about the train that comes after those whose shares are in `earlier`.
pub type Context {
  pub readonly plan: read Plan,
  pub readonly trips: [Trip],
  // How the day would run if every train were on time.
  pub readonly as_booked: [Trip],
  // How it runs with no delays. That's not on time if the plan is too tight anywhere.
  pub readonly with_no_delays: [Trip],
  pub readonly earlier: [List<Share>],
}
  claim @earlier.size < @plan.trains.size
  claim @trips.size == @plan.trains.size and @as_booked == as_booked(@plan)
  claim @with_no_delays.size == @plan.trains.size and @with_no_delays == with_no_delays(@plan)
  claim is_replayed(@plan, @trips)
  claim every train, shares in @earlier {
    shares.sum(share => share.minutes) == @trips[train].arrives - @plan.trains[train].arrives
  }

pub fn Context.last_train(self, role: Role) -> Size? {
  @plan.rosters.of(role).jobs[@earlier.size].previous
}

spec fn Context.is_possible(self, wait: Wait) -> Bool {
  wait.from < wait.until
    and if wait.cause is :delay(position) { position < @plan.trains[@earlier.size].delays.size }
}

fn Context.wait_shares(self, waits: [Wait]) -> List<Share> {
  proved require every wait in waits { @is_possible(wait) }
  proved require every i, wait in waits {
    wait.from == if i == 0 { @plan.trains[@earlier.size].departs } else { waits[i - 1].until }
  }

  claim explain_waits(result, waits, waits.size, @plan, @trips, @earlier)
  claim trace_breaks(result, @plan, @trips, @earlier)
  claim never_grows(result, waits, @plan, @earlier)
  claim result.sum(share => share.minutes) == waits.sum(wait => wait.until - wait.from)
  claim every share in result { leads_back(share.blame, @earlier) }
  claim every share in result { is_fair(share.blame, @plan, @earlier.size) }
  claim every share in result { is_fair_to_plan(share.blame, @earlier.size, @plan, @trips) }

  carries = waits.map(wait => @carry(wait))
  spec stretches = stretches_in(waits, @plan, @trips, @earlier)
  prove stretches_of(carries) == stretches
  passed_on = pass_on(carries, @earlier)
  var shares = List<Share>()
  for at, wait in waits {
    invariant every origin: Origin {
      taken_over(shares, origin) == passed_on[..at].sum(done => minutes_from(done, origin))
    }

    proof handed_on_fits(passed_on[at], carries, waits, at, @plan, @trips, @earlier)
    added = @divide(wait, passed_on[at], shares)
    proof wait_is_explained(shares, added, passed_on[at], waits, at, @plan, @trips, @earlier)
    shares += added
  }

  proof none_grew(shares, waits, @plan, @trips, @earlier)
  shares
}

// Returns the part of a wait that the lateness of the member's last train could explain. The minute
// before they're usually ready is that train's newest, and so on back. So slack in the plan absorbs
// its oldest minutes.
fn Context.carry(self, wait: Wait) -> Carry? {
  claim stretch_of(result) == stretch_in(wait, @plan, @trips, @earlier)

  :member(role, need) = wait.cause else return none
  last = try @last_train(role)
  (usual_need, ready) = usually_ready(self, role, last)
  ready_if_on_time = ready - @earlier[last].sum(share => share.minutes)
  from = max(wait.from, ready_if_on_time) - ready_if_on_time
  until = min(wait.until, ready) - ready_if_on_time
  if from >= until { return none }
  Carry { role, need: if wait.until <= ready { need } else { usual_need }, link: last, from, until }
}

// `passed_on` has the minutes that the member's last train passes on in this wait. `so_far` has the
// train's shares before it.
fn Context.divide(self, wait: Wait, passed_on: [Share], so_far: [Share]) -> List<Share> {
  proved require @is_possible(wait) and fits(passed_on, wait, @plan, @trips, @earlier)
  proved require wait.from >= @plan.trains[@earlier.size].departs
  proved require every share in so_far {
    leads_back(share.blame, @earlier) and is_fair(share.blame, @plan, @earlier.size)
  }

  proved require trace_breaks(so_far, @plan, @trips, @earlier)
  claim trace_breaks(so_far + result, @plan, @trips, @earlier)
  claim result.sum(share => share.minutes) == wait.until - wait.from
  claim every share in result { leads_back(share.blame, @earlier) }
  claim every share in result { is_fair(share.blame, @plan, @earlier.size) }
  claim every share in result { is_fair_to_plan(share.blame, @earlier.size, @plan, @trips) }
  claim every origin: Origin {
    taken_over(result, origin) == minutes_from(passed_on, origin)
  }

  claim is_divided(result, wait, passed_on, @plan, @trips, @earlier)

  proof fitting_leads_back(passed_on, wait, @plan, @trips, @earlier)
  train = @earlier.size
  minutes = wait.until - wait.from
  (role, need) = match wait.cause {
    :delay(position) => return [own_share(train, position, minutes)]
    :member(role, need) => (role, need)
  }

  proof unready_is_booked_short(role, train, @plan, @trips)
  last = @plan.rosters.of(role).jobs[train].previous
    else return [tight_share(train, wait.cause, minutes)]
  (usual_need, ready) = usually_ready(self, role, last)
  if wait.until <= ready { return @usual_shares(wait, passed_on) }

  // An extra break only adds the minutes after the member would have been ready without it.
  :rest(position) = need else panic("only a break keeps a member after they're usually ready")
  usual_wait = Wait { cause: :member(role, usual_need), from: wait.from, until: ready }
  usual = if wait.from < ready { @usual_shares(usual_wait, passed_on) } else { [] }
  blame = Break.new(self, role, position, last).blame(so_far + usual)
  extra = Share { minutes: wait.until - max(ready, wait.from), blame }
  proof no_break_is_added(so_far, usual, @plan, @trips, @earlier)
  proof break_is_added(so_far + usual, extra, @plan, @trips, @earlier)
  usual + [extra]
}

// Whatever part of a wait the member's last train doesn't explain is the plan's, and comes first.
fn Context.usual_shares(self, wait: Wait, passed_on: [Share]) -> List<Share> {
  spec short = wait.until - wait.from - passed_on.sum(share => share.minutes)
  proved require short >= 0
  claim result.sum(share => share.minutes) == wait.until - wait.from
  claim every share in result {
    passed_on.has(share)
      or (share.blame.cause == wait.cause and is_tight(share.blame, @earlier.size))
  }

  claim if short == 0 { result == passed_on }
  claim every origin: Origin { taken_over(result, origin) == taken_over(passed_on, origin) }
  claim every late in 0..wait.until - wait.from {
    if late < short {
      blame_for(result, late) is some(blame)
        and blame.cause == wait.cause
        and is_tight(blame, @earlier.size)
    } else {
      blame_for(result, late) == blame_for(passed_on, late - short)
    }
  }

  unexplained = wait.until - wait.from - passed_on.sum(share => share.minutes)
  if unexplained == 0 { return passed_on }
  tight = tight_share(@earlier.size, wait.cause, unexplained)

  proof blame_for_joined([tight], passed_on)
  [tight] + passed_on
}
