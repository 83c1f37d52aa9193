// Divides each train's lateness into shares, and traces each share to where it began.
import ./plan { Plan }
import ./replay { Trip, spell_first }
import ./replay_spec { is_by_the_rules }
import ./roster { Role, Roster }
import ./timetable { Delay }
import ./waiting { Cause, Need, Wait }

// Where lateness began: one of that train's delays, or if there's none, a plan that allowed too
// little time before that train.
pub data Origin { train: Size, delay: Size? }

// Why a train lost some minutes.
pub data Blame {
  cause: Cause,
  origin: Origin,
  // The earlier train that passed the lateness on, unless it began on this one.
  link: Size? = none,
  // The wait was for a break that wouldn't have been due on time.
  is_extra_break: Bool = false,
}

pub data Share { minutes: Int, blame: Blame } where minutes > 0

// The link leads to an earlier train that has a share with the same origin. With no link, the
// origin is this train, which comes after those in `earlier`.
pub spec fn leads_back(blame: Blame, earlier: [List<Share>]) -> Bool {
  match blame.link {
    some(link) => link < earlier.size
      and any share in earlier[link] { share.blame.origin == blame.origin }
    none => blame.origin.train == earlier.size
  }
}

// Returns each train's shares, in the order in which it lost the minutes.
pub fn attribute(plan: Plan, trips: [Trip]) -> List<List<Share>> {
  proved require trips.size == plan.trains.size
  proved require every train, trip in trips { is_by_the_rules(plan, trips[..train], trip) }
  claim result.size == trips.size
  claim every train, shares in result {
    shares.sum(share => share.minutes) == trips[train].arrives - plan.trains[train].arrives
  }

  claim every train, shares in result {
    every share in shares { leads_back(share.blame, result[..train]) }
  }

  on_time = plan.trains.map(train => Trip { departs: train.departs, arrives: train.arrives })
  var all = List<List<Share>>()
  for train, trip in trips {
    context = Context { plan, trips, on_time, earlier: all }
    shares = context.wait_shares(trip.waits) + route_shares(train, plan.trains[train].delays)
    all.push(shares)
  }

  all
}

fn route_shares(train: Size, delays: [Delay]) -> List<Share> {
  claim result.sum(share => share.minutes)
    == delays.sum(delay => if delay.stage is :route { delay.minutes } else { 0 })
  claim every share in result {
    share.blame.link is none and share.blame.origin.train == train
  }

  var shares = List<Share>()
  for position, delay in delays {
    if delay.stage is :route and delay.minutes > 0 {
      shares.push(own_share(train, position, delay.minutes))
    }
  }

  shares
}

fn own_share(train: Size, delay: Size, minutes: Int) -> Share {
  Share { minutes, blame: Blame { cause: :delay(delay), origin: Origin { train, delay } } }
}

// What's known about the train that comes after those whose shares are in `earlier`.
type Context { plan: read Plan, trips: [Trip], on_time: [Trip], earlier: [List<Share>] }

fn Context.wait_shares(self, waits: [Wait]) -> List<Share> {
  claim result.sum(share => share.minutes) == waits.sum(wait => wait.until - wait.from)
  claim every share in result { leads_back(share.blame, @earlier) }

  var shares = List<Share>()
  for wait in waits { shares += @divide(wait, shares.last()?.blame) }
  shares
}

// `so_far` is the blame for the minute before the wait, if the train was late by then.
fn Context.divide(self, wait: Wait, so_far: Blame?) -> List<Share> {
  proved require if so_far is some(blame) { leads_back(blame, @earlier) }
  claim result.sum(share => share.minutes) == wait.until - wait.from
  claim every share in result { leads_back(share.blame, @earlier) }

  minutes = wait.until - wait.from
  (role, need) = match wait.cause {
    :delay(position) => return [own_share(@earlier.size, position, minutes)]
    :member(role, need) => (role, need)
  }

  if need is :rest(position) and not @is_due_on_time(role, position) {
    // The break only adds the minutes after the member would have been ready without it.
    (usual_need, ready) = @ready_without_break(@plan.rosters.of(role))
    extra = wait.until - max(ready, wait.from)
    if extra > 0 {
      usual = @usual_shares(role, usual_need, minutes - extra)
      blame = @extra_break(role, position, usual.last()?.blame else so_far)
      return usual + [Share { minutes: extra, blame }]
    }
  }

  @usual_shares(role, need, minutes)
}

// Blames a wait on the lateness of the member's last train, as far as that explains it.
fn Context.usual_shares(self, role: Role, need: Need, minutes: Int) -> List<Share> {
  claim result.sum(share => share.minutes) == minutes
  claim every share in result { leads_back(share.blame, @earlier) }

  train = @earlier.size
  cause = Cause.member(role, need)
  last = @plan.rosters.of(role).jobs[train].previous
  passed_on = if last is some(link) { @passed_on(link, cause, minutes) } else { [] }

  // These would have been lost even if the last train had been on time.
  unexplained = minutes - passed_on.sum(share => share.minutes)
  if unexplained == 0 { return passed_on }
  blame = Blame { cause, origin: Origin { train, delay: none } }
  [Share { minutes: unexplained, blame }] + passed_on
}

// Returns up to `minutes` of the lateness of the train `link`. Slack in the plan absorbs its oldest
// minutes, so it's the newest that are passed on.
fn Context.passed_on(self, link: Size, cause: Cause, minutes: Int) -> List<Share> {
  claim every share in result { leads_back(share.blame, @earlier) }

  var left = minutes, shares = List<Share>()
  for share in reverse @earlier[link] {
    if left == 0 { break }
    taken = min(left, share.minutes)
    blame = Blame { cause, origin: share.blame.origin, link }
    if shares.last()?.blame == blame {
      shares[shares.size - 1].minutes += taken
    } else {
      shares.push(Share { minutes: taken, blame })
    }

    left -= taken
  }

  shares.reverse()
  shares
}

fn Context.last_train(self, roster: Roster) -> Size {
  roster.jobs[@earlier.size].previous else panic("nobody rests before their first train")
}

// Whether the rule would ask for a rest before this train if everything ran on time.
fn Context.is_due_on_time(self, role: Role, position: Size) -> Bool {
  roster = @plan.rosters.of(role)
  rule = roster.rules[position]
  first = spell_first(roster, @on_time, rule.rest, @last_train(roster))
  @on_time[@earlier.size].arrives - @on_time[first].departs > rule.max_work
}

// Returns when the member had arrived and changed trains, and the need that lasted till then.
fn Context.ready_without_break(self, roster: Roster) -> (Need, Int) {
  arrived = @trips[@last_train(roster)].arrives
  position = roster.rules.find_where(rule => rule.is_changeover()) else return (:arrival, arrived)
  (:rest(position), arrived + roster.rules[position].rest)
}

// A minute's delay can make a long break due. That break is blamed on the lateness that did it.
fn Context.extra_break(self, role: Role, position: Size, so_far: Blame?) -> Blame {
  proved require if so_far is some(blame) { leads_back(blame, @earlier) }
  claim leads_back(result, @earlier)

  roster = @plan.rosters.of(role)
  rule = roster.rules[position]
  last = @last_train(roster)
  cause = Cause.member(role, :rest(position))
  first = spell_first(roster, @trips, rule.rest, last)
  if @on_time[@earlier.size].arrives - @trips[first].departs <= rule.max_work {
    // The member could have left on time, so it's this train's own lateness that did it.
    pushed = so_far else panic("a break that isn't due on time follows another wait")
    return Blame { cause, origin: pushed.origin, link: pushed.link, is_extra_break: true }
  }

  // The member's last booked break was cut short, by the train before it.
  booked_first = spell_first(roster, @on_time, rule.rest, last)
  link = roster.jobs[booked_first].previous else panic("a booked break follows a train")
  share = @earlier[link].last() else panic("only a late train cuts a break short")
  Blame { cause, origin: share.blame.origin, link, is_extra_break: true }
}
