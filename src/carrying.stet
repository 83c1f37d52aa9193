// Decides which of their last trains' late minutes a train's vehicle and crew pass on to it, so
// that none is counted twice.
import ./blame { Blame, Origin, Share }
import ./roster { Role }
import ./waiting { Cause, Need }

// A wait for a member that the lateness of their last train, `link`, could explain. By themselves,
// they would pass on its late minutes `from..until`, of which the oldest is 0.
pub data Carry { role: Role, need: Need, link: Size, from: Int, until: Int } where 0 <= from < until

fn Carry.minutes(self) -> Int { @until - @from }

// `carries` has an item for each of a train's waits, and `earlier` has the shares of the trains
// before it. Returns the minutes that are passed on in each wait, which may be too few to fill it.
pub fn pass_on(carries: [Carry?], earlier: [List<Share>]) -> List<List<Share>> {
  var pools = pool_minutes(carries, earlier), all = List<List<Share>>()
  for item in carries {
    carry = item else {
      all.push([])
      continue
    }

    if is_alone(carry, carries, earlier) {
      all.push(carry.relay(earlier[carry.link], carry.from, carry.until))
    } else {
      // Those off the same train take turns at its pool, which keeps its minutes in order.
      edit pool = pools[carry.link]
      all.push(carry.relay(pool, 0, carry.minutes()))
      pool = carry.relay(pool, carry.minutes(), length(pool))
    }
  }

  all
}

// Whether nobody else comes off a train that has minutes from any of the same origins.
fn is_alone(carry: Carry, carries: [Carry?], earlier: [List<Share>]) -> Bool {
  carries.all(item => {
    other = item else return true
    other.role == carry.role or not have_common_origin(earlier[carry.link], earlier[other.link])
  })
}

fn have_common_origin(one: [Share], other: [Share]) -> Bool {
  origins = Set.of(one.map(share => share.blame.origin))
  other.any(share => origins.has(share.blame.origin))
}

// Returns the minutes that each last train has to pass on, oldest first. Each wait in its turn adds
// the newest that haven't been taken yet, so one is only left short if the plan is too tight.
fn pool_minutes(carries: [Carry?], earlier: [List<Share>]) -> Map<Size, List<Share>> {
  var pools = Map<Size, List<Share>>(), taken = List<Share>()
  for item in carries {
    carry = item else continue
    left = without_newest(earlier[carry.link], taken)
    newest = carry.relay(left, length(left) - carry.minutes(), length(left))
    taken += newest
    edit pool = pools.get_or_insert(carry.link, [])
    pool = newest + pool
  }

  pools
}

// Leaves out the newest minutes from each origin, as many as `taken` has.
fn without_newest(shares: [Share], taken: [Share]) -> List<Share> {
  var to_drop = Map<Origin, Int>(), left = List<Share>()
  for share in taken {
    to_drop.get_or_insert(share.blame.origin, 0) += share.minutes
  }

  for share in reverse shares {
    edit owed = to_drop.get_or_insert(share.blame.origin, 0)
    dropped = min(owed, share.minutes)
    owed -= dropped
    if dropped < share.minutes {
      left.push(Share { ..share, minutes: share.minutes - dropped })
    }
  }

  left.reversed()
}

fn length(shares: [Share]) -> Int { shares.sum(share => share.minutes) }

// Returns the minutes `from..until` of the shares, as far as they have them, charged to the member.
fn Carry.relay(self, source: [Share], from: Int, until: Int) -> List<Share> {
  var start = 0, shares = List<Share>()
  for share in source {
    minutes = min(start + share.minutes, until) - max(start, from)
    start += share.minutes
    if minutes <= 0 { continue }
    blame = Blame { cause: Cause.member(@role, @need), origin: share.blame.origin, link: @link }
    if shares.last()?.blame == blame {
      shares[shares.size - 1].minutes += minutes
    } else {
      shares.push(Share { minutes, blame })
    }
  }

  shares
}
