// Decides which of their last trains' late minutes a train's vehicle and crew pass on to it, so
// that none is counted twice.
part carrying_proof

import ./blame { Blame, Origin, Share }
import ./blame_spec { minutes_from }
import ./carrying_spec {
  Stretch, all_brought, are_possible, brought_in, brought_off, by_minute, is_charged, is_handed_on,
  minutes_waited, newest_of, not_brought, one_had, part, passed_in, repeated, shares_of,
  stretches_of, waited_off,
}
import ./roster { Role }
import ./sole_way_spec { are_the_newest, newest_are_passed }
import ./waiting { Cause, Need }

// A wait for a member that the lateness of their last train, `link`, could explain. It runs from
// `from` to `until` minutes after they'd have been ready, had that train been on time.
pub data Carry { role: Role, need: Need, link: Size, from: Int, until: Int } where 0 <= from < until

fn Carry.minutes(self) -> Int { @until - @from }

// The minutes that each last train has yet to pass on, oldest first.
type Pools = Map<Size, List<Share>>

// `carries` has an item for each of a train's waits, and `earlier` has the shares of the trains
// before it. Returns the minutes that are passed on in each wait, which may be too few to fill it.
pub fn pass_on(carries: [Carry?], earlier: [List<Share>]) -> List<List<Share>> {
  proved require are_possible(stretches_of(carries), earlier)
  claim result.size == carries.size
  claim every at, shares in result { is_handed_on(shares, carries, at, earlier) }
  claim every at, shares in result {
    by_minute(shares) == passed_in(stretches_of(carries), at, earlier)
  }

  // This follows from that rule, and is a check on it.
  claim every at, shares in result {
    are_the_newest(by_minute(shares), stretches_of(carries), at, earlier)
  } by {
    newest_are_passed(stretches_of(carries), at, earlier)
  }

  claim every origin: Origin {
    one_had(
      result.sum(shares => minutes_from(shares, origin)),
      origin,
      stretches_of(carries),
      earlier,
    )
  }

  var pools = pool_minutes(carries, earlier), all = List<List<Share>>()
  spec full = pools
  proof dealing_begins(full, carries, earlier)
  for at, item in carries {
    invariant all.size == at and is_dealt(all, pools, full, carries, earlier)
    invariant every done, shares in all {
      by_minute(shares) == passed_in(stretches_of(carries), done, earlier)
    }

    carry = item else {
      proof none_is_dealt(all, pools, full, carries, earlier)
      prove passed_in(stretches_of(carries), at, earlier).is_empty()
      all.push([])
      continue
    }

    // Those off the same train take turns at its pool, which keeps its minutes in order.
    spec before = pools
    edit pool = pools[carry.link]
    passed = carry.relay(pool, 0, carry.minutes())
    pool = carry.relay(pool, carry.minutes(), length(pool))
    proof pool_is_dealt(carry, passed, pools, all, before, full, carries, earlier)
    proof turn_is_passed(carry, before, full, all, carries, earlier)
    all.push(passed)
  }

  proof dealing_ends(all, pools, full, carries, earlier)
  all
}

// Each wait adds to its last train's pool the newest minutes that haven't been taken yet. They go
// in the order in which they happened, so that one is only left short if the plan is too tight.
fn pool_minutes(carries: [Carry?], earlier: [List<Share>]) -> Pools {
  proved require are_possible(stretches_of(carries), earlier)
  claim is_pooled(result, stretches_of(carries), carries.size, earlier)
  claim have_brought(result, stretches_of(carries), earlier)

  var pools = Pools(), taken = List<Share>()
  for at, item in carries {
    invariant is_pooled(pools, stretches_of(carries), at, earlier)
    invariant is_taken(taken, pools, stretches_of(carries), at)
    invariant have_brought(pools, stretches_of(carries)[..at], earlier)
    invariant by_minute(taken) == all_brought(stretches_of(carries)[..at], earlier)

    carry = item else {
      proof none_is_brought(pools, stretches_of(carries), at, earlier)
      continue
    }

    left = without_newest(earlier[carry.link], taken)
    newest = carry.relay(left, length(left) - carry.minutes(), length(left))
    spec before = pools
    edit pool = pools.get_or_insert(carry.link, [])
    pool = newest + pool
    proof pool_grows(
      left,
      newest,
      pools,
      taken,
      before,
      carry.link,
      carry.minutes(),
      stretches_of(carries),
      at,
      earlier,
    )
    proof more_is_brought(
      newest,
      pools,
      taken,
      before,
      carry.link,
      stretches_of(carries),
      at,
      earlier,
    )
    taken += newest
  }

  pools
}

// Leaves out the newest minutes from each origin, as many as `taken` has.
fn without_newest(shares: [Share], taken: [Share]) -> List<Share> {
  claim is_left(result, shares, taken)
  claim by_minute(result) == not_brought(by_minute(shares), by_minute(taken))

  var to_drop = Map<Origin, Int>(), left = List<Share>()
  for at, share in taken {
    invariant is_owed(to_drop, taken[..at], [])
    invariant to_drop.values().sum() == taken[..at].sum(done => done.minutes)

    to_drop.get_or_insert(share.blame.origin, 0) += share.minutes
  }

  for at, share in reverse shares {
    invariant is_owed(to_drop, taken, shares[at..]) and is_left_of(left, shares, at, taken)
    invariant left.sum(done => done.minutes) - to_drop.values().sum()
      == shares[at..].sum(done => done.minutes) - taken.sum(done => done.minutes)
    invariant by_minute(left.reversed()) == not_brought(by_minute(shares[at..]), by_minute(taken))

    edit owed = to_drop.get_or_insert(share.blame.origin, 0)
    dropped = min(owed, share.minutes)
    owed -= dropped
    spec before = left
    if dropped < share.minutes {
      left.push(Share { ..share, minutes: share.minutes - dropped })
    }

    proof share_is_cut(left, before, dropped, shares, at, taken)
    proof share_is_not_brought(shares, at, taken)
  }

  prove to_drop.values().sum() >= 0
  prove left.reversed().sum(done => done.minutes) == left.sum(done => done.minutes)
  left.reversed()
}

fn length(shares: [Share]) -> Int { shares.sum(share => share.minutes) }

// Returns the minutes `from..until` of the shares, as far as they have them, charged to the member.
fn Carry.relay(self, source: [Share], from: Int, until: Int) -> List<Share> {
  claim by_minute(result) == part(by_minute(source), from, until)
  claim every share in result { is_charged(share.blame, self) }

  var start = 0, shares = List<Share>()
  for at, share in source {
    invariant start == source[..at].sum(done => done.minutes)
    invariant by_minute(shares) == part(by_minute(source[..at]), from, until)

    proof part_grows(source, at, from, until)
    spec before = shares
    minutes = min(start + share.minutes, until) - max(start, from)
    start += share.minutes
    if minutes <= 0 { continue }
    blame = Blame { cause: Cause.member(@role, @need), origin: share.blame.origin, link: @link }
    if shares.last()?.blame == blame {
      proof repeated_joined(blame.origin, shares[shares.size - 1].minutes, minutes)
      shares[shares.size - 1].minutes += minutes
      prove shares[..shares.size - 1] == before[..shares.size - 1]
    } else {
      shares.push(Share { minutes, blame })
    }

    prove by_minute(shares) == by_minute(before) + repeated(blame.origin, minutes)
  }

  shares
}
