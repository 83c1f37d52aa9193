// Which minutes are passed on, in the words that carrying is proved against. None of this is run.
// The rule is `passed_in`. sole_way_spec shows what it comes to on a simple day.
import ./blame { Blame, Origin, Share }
import ./blame_spec { minutes_from }
import ./carrying { Carry }
import ./roster { Role }
import ./waiting { Cause }

// The origin of each minute in the shares, from oldest to newest.
pub spec fn by_minute(shares: [Share]) -> [Origin] {
  claim result.size == shares.sum(share => share.minutes)
  claim every origin: Origin { result.count_of(origin) == minutes_from(shares, origin) }

  newest = shares.last() else return []
  by_minute(shares[..shares.size - 1]) + repeated(newest.blame.origin, newest.minutes)
}

pub spec fn repeated(origin: Origin, count: Int) -> [Origin] {
  claim result.size == max(count, 0)
  claim every item in result { item == origin }
  claim every other: Origin {
    result.count_of(other) == if other == origin { result.size } else { 0 }
  }

  decreases max(count, 0)

  if count <= 0 { [] } else { repeated(origin, count - 1) + [origin] }
}

// The minutes `from..until`, as far as there are any.
pub spec fn part(minutes: [Origin], from: Int, until: Int) -> [Origin] {
  start = min(max(from, 0), minutes.size)
  minutes[start..max(min(until, minutes.size), start)]
}

pub spec fn newest_of(minutes: [Origin], count: Int) -> [Origin] {
  part(minutes, minutes.size - count, minutes.size)
}

// A Carry, with numbers of any size.
pub spec data Stretch { role: Role, link: Int, from: Int, until: Int }

pub spec fn stretch_of(item: Carry?) -> Stretch? {
  carry = item else return none
  Stretch { role: carry.role, link: carry.link, from: carry.from, until: carry.until }
}

pub spec fn stretches_of(carries: [Carry?]) -> [Stretch?] { carries.map(item => stretch_of(item)) }

pub spec fn shares_of(earlier: [List<Share>], train: Int) -> [Share] {
  if 0 <= train < earlier.size { earlier[train] } else { [] }
}

// Each stretch lies within the lateness of an earlier train.
pub spec fn are_possible(stretches: [Stretch?], earlier: [List<Share>]) -> Bool {
  every item in stretches {
    if item is some(stretch) {
      0 <= stretch.link < earlier.size
        and 0 <= stretch.from < stretch.until <= by_minute(earlier[stretch.link]).size
    }
  }
}

pub spec fn minutes_waited(stretches: [Stretch?]) -> Int {
  stretches.sum(item => if item is some(stretch) { stretch.until - stretch.from } else { 0 })
}

pub spec fn waited_off(link: Int, stretches: [Stretch?]) -> Int {
  stretches.sum(item => {
    if item is some(stretch) and stretch.link == link { stretch.until - stretch.from } else { 0 }
  })
}

// Each minute that has been brought rules out the newest of these that has the same origin.
pub spec fn not_brought(minutes: [Origin], brought: [Origin]) -> [Origin] {
  oldest = minutes.first() else return []
  newer = not_brought(minutes[1..], brought)
  if minutes.count_of(oldest) > brought.count_of(oldest) { [oldest] + newer } else { newer }
}

// Whoever is waited for brings the newest minutes of their own last train that haven't been brought
// already, as far as there are any.
pub spec fn brought_in(item: Stretch?, brought: [Origin], earlier: [List<Share>]) -> [Origin] {
  stretch = item else return []
  left = not_brought(by_minute(shares_of(earlier, stretch.link)), brought)
  newest_of(left, stretch.until - stretch.from)
}

pub spec fn all_brought(stretches: [Stretch?], earlier: [List<Share>]) -> [Origin] {
  item = stretches.last() else return []
  sooner = all_brought(stretches[..stretches.size - 1], earlier)
  sooner + brought_in(item, sooner, earlier)
}

// What's brought by all those who come off the train `link`, from oldest to newest. Each of them
// finds only older minutes left than the one before did.
pub spec fn brought_off(link: Int, stretches: [Stretch?], earlier: [List<Share>]) -> [Origin] {
  item = stretches.last() else return []
  sooner = stretches[..stretches.size - 1]
  newer = brought_off(link, sooner, earlier)
  if item is some(stretch) and stretch.link == link {
    brought_in(item, all_brought(sooner, earlier), earlier) + newer
  } else {
    newer
  }
}

// The rule, on any day: the origin of each minute that the stretch at `at` passes on. Those who
// come off one train pass on what they bring together, in the order in which they're waited for.
pub spec fn passed_in(stretches: [Stretch?], at: Int, earlier: [List<Share>]) -> [Origin] {
  opaque

  some(some(stretch)) = stretches.get(at) else return []
  sooner = waited_off(stretch.link, stretches[..at])
  part(brought_off(stretch.link, stretches, earlier), sooner, sooner + stretch.until - stretch.from)
}

pub spec fn is_charged(blame: Blame, carry: Carry) -> Bool {
  blame.cause == Cause.member(carry.role, carry.need)
    and blame.link == carry.link
    and not blame.is_extra_break
}

// The shares that are passed on in the wait at `at` are charged to its member, and are neither more
// than their last train had nor too few without reason. `passed_in` says which minutes they are.
pub spec fn is_handed_on(
  shares: [Share],
  carries: [Carry?],
  at: Int,
  earlier: [List<Share>],
) -> Bool {
  some(some(carry)) = carries.get(at) else return shares.is_empty()
  stretches = stretches_of(carries)
  source = by_minute(shares_of(earlier, carry.link))
  wanted = carry.until - carry.from
  (every share in shares { is_charged(share.blame, carry) })
    and (every origin: Origin { minutes_from(shares, origin) <= source.count_of(origin) })
    and by_minute(shares).size <= wanted
    // They only fall short if the train waits for longer than the last one was late.
    and (by_minute(shares).size == wanted or source.size < minutes_waited(stretches[..=at]))
}

// One of the trains had at least that many minutes from the origin.
pub spec fn one_had(
  minutes: Int,
  origin: Origin,
  stretches: [Stretch?],
  earlier: [List<Share>],
) -> Bool {
  minutes == 0 or any item in stretches {
    item is some(stretch) and minutes <= minutes_from(shares_of(earlier, stretch.link), origin)
  }
}
