// Divides each train's lateness into shares, and traces each share to where it began.
import ./blame_spec { is_fair, is_own, leads_back }
import ./plan { Plan }
import ./replay { Trip, spell_first }
import ./replay_spec { is_by_the_rules }
import ./roster { Role }
import ./timetable { Delay }
import ./waiting { Cause, Need, Wait }

// Where lateness began: one of that train's delays, or if there's none, a plan that allowed too
// little time before that train.
pub data Origin { train: Size, delay: Size? }

// Why a train lost some minutes.
pub data Blame {
  cause: Cause,
  origin: Origin,
  // The earlier train that passed the lateness on, unless it began on this one.
  link: Size? = none,
  // The wait was for a break that wouldn't have been due on time.
  is_extra_break: Bool = false,
}

pub data Share { minutes: Int, blame: Blame } where minutes > 0

// Returns each train's shares, in the order in which it lost the minutes.
pub fn attribute(plan: Plan, trips: [Trip]) -> List<List<Share>> {
  proved require trips.size == plan.trains.size
  proved require every train, trip in trips { is_by_the_rules(plan, trips[..train], trip) }
  claim result.size == trips.size
  claim every train, shares in result {
    shares.sum(share => share.minutes) == trips[train].arrives - plan.trains[train].arrives
  }

  claim every train, shares in result {
    every share in shares { leads_back(share.blame, result[..train]) }
  }

  claim every train, shares in result {
    every share in shares { is_fair(share.blame, plan, train) }
  }

  on_time = plan.trains.map(train => Trip { departs: train.departs, arrives: train.arrives })
  var all = List<List<Share>>()
  for train, trip in trips {
    context = Context { plan, trips, on_time, earlier: all }
    shares = context.wait_shares(trip.waits) + route_shares(train, plan.trains[train].delays)
    all.push(shares)
  }

  all
}

fn route_shares(train: Size, delays: [Delay]) -> List<Share> {
  claim result.sum(share => share.minutes)
    == delays.sum(delay => if delay.stage is :route { delay.minutes } else { 0 })
  claim every share in result {
    share.blame.cause is :delay(position)
      and position < delays.size
      and is_own(share.blame, train, position)
  }

  var shares = List<Share>()
  for position, delay in delays {
    if delay.stage is :route and delay.minutes > 0 {
      shares.push(own_share(train, position, delay.minutes))
    }
  }

  shares
}

fn own_share(train: Size, delay: Size, minutes: Int) -> Share {
  Share { minutes, blame: Blame { cause: :delay(delay), origin: Origin { train, delay } } }
}

fn tight_share(train: Size, cause: Cause, minutes: Int) -> Share {
  Share { minutes, blame: Blame { cause, origin: Origin { train, delay: none } } }
}

// What's known about the train that comes after those whose shares are in `earlier`.
type Context { plan: read Plan, trips: [Trip], on_time: [Trip], earlier: [List<Share>] }
  claim @earlier.size < @plan.trains.size

fn Context.last_train(self, role: Role) -> Size? {
  @plan.rosters.of(role).jobs[@earlier.size].previous
}

spec fn Context.is_possible(self, wait: Wait) -> Bool {
  wait.from < wait.until
    and if wait.cause is :delay(position) { position < @plan.trains[@earlier.size].delays.size }
}

fn Context.wait_shares(self, waits: [Wait]) -> List<Share> {
  proved require every wait in waits { @is_possible(wait) }
  claim result.sum(share => share.minutes) == waits.sum(wait => wait.until - wait.from)
  claim every share in result { leads_back(share.blame, @earlier) }
  claim every share in result { is_fair(share.blame, @plan, @earlier.size) }

  var shares = List<Share>()
  for wait in waits { shares += @divide(wait, shares.last()?.blame) }
  shares
}

// `so_far` is the blame for the minute before the wait, if the train was late by then.
fn Context.divide(self, wait: Wait, so_far: Blame?) -> List<Share> {
  proved require @is_possible(wait)
  proved require if so_far is some(blame) {
    leads_back(blame, @earlier) and is_fair(blame, @plan, @earlier.size)
  }

  claim result.sum(share => share.minutes) == wait.until - wait.from
  claim every share in result { leads_back(share.blame, @earlier) }
  claim every share in result { is_fair(share.blame, @plan, @earlier.size) }

  train = @earlier.size
  minutes = wait.until - wait.from
  (role, need) = match wait.cause {
    :delay(position) => return [own_share(train, position, minutes)]
    :member(role, need) => (role, need)
  }

  last = @plan.rosters.of(role).jobs[train].previous
    else return [tight_share(train, wait.cause, minutes)]
  (usual_need, ready) = @usually_ready(role, last)
  if wait.until <= ready { return @usual_shares(wait, last, ready) }

  // An extra break only adds the minutes after the member would have been ready without it.
  :rest(position) = need else panic("only a break keeps a member after they're usually ready")
  usual_wait = Wait { cause: :member(role, usual_need), from: wait.from, until: ready }
  usual = if wait.from < ready { @usual_shares(usual_wait, last, ready) } else { [] }
  blame = @extra_break(role, position, last, usual.last()?.blame else so_far)
  usual + [Share { minutes: wait.until - max(ready, wait.from), blame }]
}

// Returns when the member off the train `last` was ready but for any extra break, and the need that
// lasted till then. That's after their arrival, their changeover, and any break that they needed
// and would also have needed on time.
fn Context.usually_ready(self, role: Role, last: Size) -> (Need, Int) {
  roster = @plan.rosters.of(role)
  train = @earlier.size
  booked = @plan.trains[train]
  arrived = @trips[last].arrives
  var need = Need.arrival, ready = arrived
  for position, rule in roster.rules {
    rested = arrived + rule.rest
    if not (ready < rested <= @trips[train].departs) { continue }
    began = @trips[spell_first(roster, @trips, rule.rest, last)].departs
    booked_start = @on_time[spell_first(roster, @on_time, rule.rest, last)].departs
    was_needed = rested - 1 + booked.running_time() - began > rule.max_work
    if was_needed and booked.arrives - booked_start > rule.max_work {
      (need, ready) = (:rest(position), rested)
    }
  }

  (need, ready)
}

// Blames a wait on the lateness of the member's last train, as far as that explains it. The minute
// before `ready` is that train's newest, and so on back. So slack in the plan absorbs its oldest
// minutes, and none is passed on twice if the train waits for the member more than once.
fn Context.usual_shares(self, wait: Wait, last: Size, ready: Int) -> List<Share> {
  proved require wait.from <= wait.until <= ready
  proved require wait.cause is :member(role, _) and @last_train(role) == last
  claim result.sum(share => share.minutes) == wait.until - wait.from
  claim every share in result { leads_back(share.blame, @earlier) }
  claim every share in result { is_fair(share.blame, @plan, @earlier.size) }

  ready_on_time = ready - @earlier[last].sum(share => share.minutes)
  passed_on = @passed_on(last, wait.cause, wait.from - ready_on_time, wait.until - ready_on_time)

  // These would have been lost even if the last train had been on time.
  unexplained = min(wait.until, ready_on_time) - wait.from
  if unexplained <= 0 { return passed_on }
  [tight_share(@earlier.size, wait.cause, unexplained)] + passed_on
}

// Returns the late minutes `from..until` of the train `link`, as far as it has them. Its oldest
// is 0.
fn Context.passed_on(self, link: Size, cause: Cause, from: Int, until: Int) -> List<Share> {
  claim result.sum(share => share.minutes)
    == max(min(@earlier[link].sum(share => share.minutes), until) - max(from, 0), 0)
  claim every share in result { leads_back(share.blame, @earlier) }
  claim every share in result {
    share.blame.cause == cause and share.blame.link == link and not share.blame.is_extra_break
  }

  var start = 0, shares = List<Share>()
  for at, share in @earlier[link] {
    invariant start == @earlier[link][..at].sum(done => done.minutes)
    invariant shares.sum(done => done.minutes) == max(min(start, until) - max(from, 0), 0)

    minutes = min(start + share.minutes, until) - max(start, from)
    start += share.minutes
    if minutes <= 0 { continue }
    blame = Blame { cause, origin: share.blame.origin, link }
    if shares.last()?.blame == blame {
      shares[shares.size - 1].minutes += minutes
    } else {
      shares.push(Share { minutes, blame })
    }
  }

  shares
}

// A minute's delay can make a long break due. That break is blamed on the lateness that did it.
fn Context.extra_break(self, role: Role, position: Size, last: Size, so_far: Blame?) -> Blame {
  proved require if so_far is some(blame) {
    leads_back(blame, @earlier) and is_fair(blame, @plan, @earlier.size)
  }

  proved require @last_train(role) == last
  claim leads_back(result, @earlier) and is_fair(result, @plan, @earlier.size)

  roster = @plan.rosters.of(role)
  rule = roster.rules[position]
  cause = Cause.member(role, :rest(position))
  first = spell_first(roster, @trips, rule.rest, last)
  if @on_time[@earlier.size].arrives - @trips[first].departs <= rule.max_work {
    // The member could have left on time, so it's this train's own lateness that did it.
    pushed = so_far else panic("a break that isn't due on time follows another wait")
    return Blame { cause, origin: pushed.origin, link: pushed.link, is_extra_break: true }
  }

  // The member's last booked break was cut short, by the train before it.
  booked_first = spell_first(roster, @on_time, rule.rest, last)
  link = roster.jobs[booked_first].previous else panic("a booked break follows a train")
  share = @earlier[link].last() else panic("only a late train cuts a break short")
  Blame { cause, origin: share.blame.origin, link, is_extra_break: true }
}
