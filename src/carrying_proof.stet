// What the loops in carrying keep true, and why each step keeps it. None of this is run.
part of carrying

proof fn repeated_joined(origin: Origin, one: Int, other: Int) {
  require one >= 0 and other >= 0
  claim repeated(origin, one + other) == repeated(origin, one) + repeated(origin, other)
}

proof fn by_minute_joined(older: [Share], newer: [Share]) {
  claim by_minute(older + newer) == by_minute(older) + by_minute(newer)
}

proof fn part_grows(shares: [Share], at: Int, from: Int, until: Int) {
  require 0 <= at < shares.size

  spec older = by_minute(shares[..at])
  claim part(by_minute(shares[..=at]), from, until)
    == part(older, from, until) + repeated(
      shares[at].blame.origin,
      min(older.size + shares[at].minutes, until) - max(older.size, from),
    )
}

// Leaving out what has been taken.

spec fn is_left(left: [Share], shares: [Share], taken: [Share]) -> Bool {
  minutes = by_minute(shares)
  (every origin: Origin {
    minutes_from(left, origin) == max(minutes_from(shares, origin) - minutes_from(taken, origin), 0)
  }) and by_minute(left).size >= minutes.size - by_minute(taken).size
}

spec fn is_owed(to_drop: Map<Origin, Int>, taken: [Share], seen: [Share]) -> Bool {
  every origin: Origin {
    (to_drop.get(origin) else 0) == max(minutes_from(taken, origin) - minutes_from(seen, origin), 0)
  }
}

// `left` has what's left of the shares from `at` on.
spec fn is_left_of(left: [Share], shares: [Share], at: Int, taken: [Share]) -> Bool {
  0 <= at <= shares.size and every origin: Origin {
    minutes_from(left, origin)
      == max(minutes_from(shares[at..], origin) - minutes_from(taken, origin), 0)
  }
}

proof fn share_is_cut(
  after: [Share],
  left: [Share],
  dropped: Int,
  shares: [Share],
  at: Int,
  taken: [Share],
) {
  require 0 <= at < shares.size and is_left_of(left, shares, at + 1, taken)

  spec origin = shares[at].blame.origin
  spec run = shares[at].minutes

  require dropped
    == min(max(minutes_from(taken, origin) - minutes_from(shares[at + 1..], origin), 0), run)
  require if dropped == run {
    after == left
  } else {
    after.last() is some(kept)
      and after == left + [kept]
      and kept.blame.origin == origin
      and kept.minutes == run - dropped
  }

  claim is_left_of(after, shares, at, taken)
  claim by_minute(after.reversed()) == repeated(origin, run - dropped) + by_minute(left.reversed())

  if after.last() is some(kept) and dropped < run {
    prove after.reversed() == [kept] + left.reversed()
    by_minute_joined([kept], left.reversed())
  }
}

proof fn run_is_not_brought(origin: Origin, run: Int, newer: [Origin], brought: [Origin]) {
  require run >= 0

  spec dropped = min(max(brought.count_of(origin) - newer.count_of(origin), 0), run)
  claim not_brought(repeated(origin, run) + newer, brought)
    == repeated(origin, run - dropped) + not_brought(newer, brought)

  decreases run

  if run == 0 { return }
  run_is_not_brought(origin, run - 1, newer, brought)
}

proof fn share_is_not_brought(shares: [Share], at: Int, taken: [Share]) {
  require 0 <= at < shares.size

  spec origin = shares[at].blame.origin
  spec run = shares[at].minutes
  spec dropped =
    min(max(minutes_from(taken, origin) - minutes_from(shares[at + 1..], origin), 0), run)
  claim not_brought(by_minute(shares[at..]), by_minute(taken))
    == repeated(origin, run - dropped) + not_brought(by_minute(shares[at + 1..]), by_minute(taken))

  by_minute_joined([shares[at]], shares[at + 1..])
  run_is_not_brought(origin, run, by_minute(shares[at + 1..]), by_minute(taken))
}

// Filling the pools.

spec fn pooled(pools: Pools, origin: Origin) -> Int {
  pools.values().sum(pool => minutes_from(pool, origin))
}

spec fn pool_of(pools: Pools, link: Size) -> [Share] {
  if pools.get(link) is some(pool) { pool } else { [] }
}

// The pools differ in just that one.
spec fn is_changed(after: Pools, pools: Pools, link: Size) -> Bool {
  (every other: Size {
    other == link or pool_of(after, other) == pool_of(pools, other)
  })
    and every origin: Origin {
      pooled(after, origin) - minutes_from(pool_of(after, link), origin)
        == pooled(pools, origin) - minutes_from(pool_of(pools, link), origin)
    }
}

// The pool has enough for the first `count` stretches, unless they outlast its train's lateness.
spec fn is_enough(
  pools: Pools,
  link: Size,
  stretches: [Stretch?],
  count: Int,
  earlier: [List<Share>],
) -> Bool {
  0 <= count <= stretches.size
    and (waited_off(link, stretches[..count]) <= by_minute(pool_of(pools, link)).size
      or by_minute(shares_of(earlier, link)).size < minutes_waited(stretches[..count]))
}

// The first `count` stretches have added to the pools.
spec fn is_pooled(pools: Pools, stretches: [Stretch?], count: Int, earlier: [List<Share>]) -> Bool {
  0 <= count <= stretches.size
    and (every origin: Origin { one_had(pooled(pools, origin), origin, stretches, earlier) })
    and (every link: Size {
      every origin: Origin {
        minutes_from(pool_of(pools, link), origin) <= minutes_from(shares_of(earlier, link), origin)
      }
    })
    and (every link: Size {
      every done in 0..=count { is_enough(pools, link, stretches, done, earlier) }
    })
}

spec fn is_taken(taken: [Share], pools: Pools, stretches: [Stretch?], count: Int) -> Bool {
  0 <= count <= stretches.size
    and by_minute(taken).size <= minutes_waited(stretches[..count])
    and (every origin: Origin { pooled(pools, origin) == minutes_from(taken, origin) })
    and (every link: Size {
      every origin: Origin {
        minutes_from(pool_of(pools, link), origin) <= minutes_from(taken, origin)
      }
    })
}

proof fn pool_grows(
  left: [Share],
  newest: [Share],
  after: Pools,
  taken: [Share],
  pools: Pools,
  link: Size,
  wanted: Int,
  stretches: [Stretch?],
  at: Int,
  earlier: [List<Share>],
) {
  require are_possible(stretches, earlier) and 0 <= at < stretches.size and link < earlier.size
  require stretches[at] is some(stretch)
    and stretch.link == link
    and stretch.until - stretch.from == wanted
  require is_pooled(pools, stretches, at, earlier) and is_taken(taken, pools, stretches, at)
  require is_left(left, earlier[link], taken)
    and by_minute(newest) == newest_of(by_minute(left), wanted)
  require is_changed(after, pools, link) and pool_of(after, link) == newest + pool_of(pools, link)
  claim is_pooled(after, stretches, at + 1, earlier)
  claim is_taken(taken + newest, after, stretches, at + 1)

  prove every origin: Origin { minutes_from(newest, origin) <= minutes_from(left, origin) }

  by_minute_joined(newest, pool_of(pools, link))
  prove every other: Size {
    waited_off(other, stretches[..=at])
      == waited_off(other, stretches[..at]) + if other == link { wanted } else { 0 }
  }

  prove minutes_waited(stretches[..=at]) == minutes_waited(stretches[..at]) + wanted
  prove every other: Size { is_enough(after, other, stretches, at + 1, earlier) } by {
    prove is_enough(pools, other, stretches, at, earlier)
  }

  prove every other: Size {
    every done in 0..=at { is_enough(after, other, stretches, done, earlier) }
  }
}

// Each pool has just what these stretches bring off its train.
spec fn have_brought(pools: Pools, stretches: [Stretch?], earlier: [List<Share>]) -> Bool {
  opaque

  every link: Size {
    by_minute(pool_of(pools, link)) == brought_off(link, stretches, earlier)
  }
}

proof fn none_is_brought(pools: Pools, stretches: [Stretch?], at: Int, earlier: [List<Share>]) {
  require 0 <= at < stretches.size and stretches[at] is none
  require have_brought(pools, stretches[..at], earlier)
  claim have_brought(pools, stretches[..=at], earlier)
  claim all_brought(stretches[..=at], earlier) == all_brought(stretches[..at], earlier)
}

proof fn more_is_brought(
  newest: [Share],
  after: Pools,
  taken: [Share],
  pools: Pools,
  link: Size,
  stretches: [Stretch?],
  at: Int,
  earlier: [List<Share>],
) {
  require 0 <= at < stretches.size and stretches[at] is some(stretch) and stretch.link == link
  require have_brought(pools, stretches[..at], earlier)
  require by_minute(taken) == all_brought(stretches[..at], earlier)
  require by_minute(newest) == brought_in(stretches[at], by_minute(taken), earlier)
  require is_changed(after, pools, link) and pool_of(after, link) == newest + pool_of(pools, link)
  claim have_brought(after, stretches[..=at], earlier)
  claim by_minute(taken + newest) == all_brought(stretches[..=at], earlier)

  by_minute_joined(newest, pool_of(pools, link))
}

// Dealing the minutes out.

spec fn dealt(all: [List<Share>], origin: Origin) -> Int {
  all.sum(shares => minutes_from(shares, origin))
}

// Each pool that's still to be drawn on has lost just what the first `count` stretches asked of it.
spec fn are_drawn(pools: Pools, full: Pools, carries: [Carry?], count: Int) -> Bool {
  0 <= count <= carries.size and every later in count..carries.size {
    if carries[later] is some(carry) {
      minutes = by_minute(pool_of(full, carry.link))
      by_minute(pool_of(pools, carry.link))
        == part(minutes, waited_off(carry.link, stretches_of(carries)[..count]), minutes.size)
    }
  }
}

// Minutes only move from the pools to the waits.
spec fn is_kept(all: [List<Share>], pools: Pools, full: Pools) -> Bool {
  every origin: Origin {
    dealt(all, origin) + pooled(pools, origin) == pooled(full, origin)
  }
}

spec fn is_dealt(
  all: [List<Share>],
  pools: Pools,
  full: Pools,
  carries: [Carry?],
  earlier: [List<Share>],
) -> Bool {
  opaque

  stretches = stretches_of(carries)
  are_possible(stretches, earlier)
    and is_pooled(full, stretches, carries.size, earlier)
    and (every at, shares in all { is_handed_on(shares, carries, at, earlier) })
    and are_drawn(pools, full, carries, all.size)
    and is_kept(all, pools, full)
}

proof fn dealing_begins(full: Pools, carries: [Carry?], earlier: [List<Share>]) {
  require are_possible(stretches_of(carries), earlier)
    and is_pooled(full, stretches_of(carries), carries.size, earlier)
  claim is_dealt([], full, full, carries, earlier)
}

proof fn none_is_dealt(
  all: [List<Share>],
  pools: Pools,
  full: Pools,
  carries: [Carry?],
  earlier: [List<Share>],
) {
  require is_dealt(all, pools, full, carries, earlier)
    and all.size < carries.size
    and carries[all.size] is none

  spec nothing = List<Share>()
  claim is_dealt(all + [nothing], pools, full, carries, earlier)

  prove every origin: Origin { dealt(all + [nothing], origin) == dealt(all, origin) }
}

proof fn pool_is_dealt(
  carry: Carry,
  passed: List<Share>,
  after: Pools,
  all: [List<Share>],
  pools: Pools,
  full: Pools,
  carries: [Carry?],
  earlier: [List<Share>],
) {
  spec stretches = stretches_of(carries)
  spec at = all.size
  spec pool = by_minute(pool_of(pools, carry.link))
  spec wanted = carry.until - carry.from

  require is_dealt(all, pools, full, carries, earlier)
    and at < carries.size
    and carries[at] == carry
  require is_changed(after, pools, carry.link)
  require by_minute(passed) == part(pool, 0, wanted)
  require by_minute(pool_of(after, carry.link)) == part(pool, wanted, pool.size)
  require every share in passed { is_charged(share.blame, carry) }

  claim is_dealt(all + [passed], after, full, carries, earlier)

  spec whole = by_minute(pool_of(full, carry.link))
  spec sooner = waited_off(carry.link, stretches[..at])
  prove are_possible(stretches, earlier) and is_pooled(full, stretches, carries.size, earlier)
  prove sooner >= 0
  prove every other: Size {
    waited_off(other, stretches[..=at])
      == waited_off(other, stretches[..at]) + if other == carry.link { wanted } else { 0 }
  }

  prove pool == part(whole, sooner, whole.size)
  prove every origin: Origin {
    minutes_from(passed, origin) <= minutes_from(shares_of(earlier, carry.link), origin)
  }

  prove is_enough(full, carry.link, stretches, at + 1, earlier)
  prove are_drawn(after, full, carries, at + 1)

  prove every origin: Origin {
    minutes_from(passed, origin) + pooled(after, origin) == pooled(pools, origin)
  }
}

proof fn turn_is_passed(
  carry: Carry,
  pools: Pools,
  full: Pools,
  all: [List<Share>],
  carries: [Carry?],
  earlier: [List<Share>],
) {
  require is_dealt(all, pools, full, carries, earlier)
  require all.size < carries.size and carries[all.size] == carry
  require have_brought(full, stretches_of(carries), earlier)
  claim part(by_minute(pool_of(pools, carry.link)), 0, carry.until - carry.from)
    == passed_in(stretches_of(carries), all.size, earlier)
}

proof fn dealing_ends(
  all: [List<Share>],
  pools: Pools,
  full: Pools,
  carries: [Carry?],
  earlier: [List<Share>],
) {
  require is_dealt(all, pools, full, carries, earlier) and all.size == carries.size
  claim every at, shares in all { is_handed_on(shares, carries, at, earlier) }
  claim every origin: Origin {
    one_had(dealt(all, origin), origin, stretches_of(carries), earlier)
  } by {
    prove pooled(pools, origin) >= 0 and dealt(all, origin) >= 0
  }
}
