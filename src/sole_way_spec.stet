// A check on the rule `passed_in`, and not a second rule. Where a late train is the only way that
// its delays reach this one, those who come off it pass on just its newest minutes, once and in
// order. That's easier to see than the rule, and is proved from it. None of this is run.
import ./blame { Origin, Share }
import ./blame_spec { minutes_from }
import ./carrying_spec {
  Stretch, all_brought, are_possible, brought_in, brought_off, by_minute, newest_of, not_brought,
  part, passed_in, shares_of, waited_off,
}

spec fn overlap(earlier: [List<Share>], one: Int, other: Int) -> Bool {
  any origin: Origin {
    minutes_from(shares_of(earlier, one), origin) > 0
      and minutes_from(shares_of(earlier, other), origin) > 0
  }
}

// No other train brings any of the same delays.
spec fn is_sole_way(link: Int, stretches: [Stretch?], earlier: [List<Share>]) -> Bool {
  every item in stretches {
    if item is some(other) and other.link != link { not overlap(earlier, link, other.link) }
  }
}

// `passed` has the origins of the minutes that the stretch at `at` passes on.
pub spec fn are_the_newest(
  passed: [Origin],
  stretches: [Stretch?],
  at: Int,
  earlier: [List<Share>],
) -> Bool {
  some(some(stretch)) = stretches.get(at) else return true
  if not is_sole_way(stretch.link, stretches, earlier) { return true }

  // They pass on the newest together, and those who were waited for sooner have the older of them.
  minutes = by_minute(shares_of(earlier, stretch.link))
  first = max(minutes.size - waited_off(stretch.link, stretches), 0)
    + waited_off(stretch.link, stretches[..at])
  passed == part(minutes, first, first + stretch.until - stretch.from)
}

pub proof fn newest_are_passed(stretches: [Stretch?], at: Int, earlier: [List<Share>]) {
  require are_possible(stretches, earlier)
  claim are_the_newest(passed_in(stretches, at, earlier), stretches, at, earlier)

  some(some(stretch)) = stretches.get(at) else return
  if is_sole_way(stretch.link, stretches, earlier) {
    newest_are_brought(stretch.link, stretches, earlier)
  }
}

// Of the origins in `minutes`, just the newest `count` minutes have been brought.
spec fn has_newest(brought: [Origin], minutes: [Origin], count: Int) -> Bool {
  every origin: Origin {
    if minutes.count_of(origin) > 0 {
      brought.count_of(origin) == newest_of(minutes, count).count_of(origin)
    }
  }
}

proof fn newest_are_brought(link: Int, stretches: [Stretch?], earlier: [List<Share>]) {
  spec minutes = by_minute(shares_of(earlier, link))

  require are_possible(stretches, earlier) and is_sole_way(link, stretches, earlier)

  claim waited_off(link, stretches) >= 0
  claim brought_off(link, stretches, earlier) == newest_of(minutes, waited_off(link, stretches))
  claim has_newest(all_brought(stretches, earlier), minutes, waited_off(link, stretches))

  decreases stretches.size

  item = stretches.last() else return
  sooner = stretches[..stretches.size - 1]
  newest_are_brought(link, sooner, earlier)
  stretch = item else return
  (brought, count) = (all_brought(sooner, earlier), waited_off(link, sooner))
  added = brought_in(item, brought, earlier)
  prove all_brought(stretches, earlier) == brought + added
  if stretch.link == link {
    wanted = stretch.until - stretch.from
    prove waited_off(link, stretches) == count + wanted
    oldest_are_left(minutes, count, brought)
    newest_grows(minutes, count, wanted)
    prove newest_of(minutes, count + wanted) == added + newest_of(minutes, count)
  } else {
    prove waited_off(link, stretches) == count
    others_bring_none(link, stretch, brought, earlier)
  }
}

proof fn others_bring_none(link: Int, other: Stretch, brought: [Origin], earlier: [List<Share>]) {
  require not overlap(earlier, link, other.link)
  claim every origin: Origin {
    if by_minute(shares_of(earlier, link)).count_of(origin) > 0 {
      brought_in(other, brought, earlier).count_of(origin) == 0
    }
  }

  minutes = by_minute(shares_of(earlier, other.link))
  fewer_are_left(minutes, brought)
}

proof fn fewer_are_left(minutes: [Origin], brought: [Origin]) {
  claim every origin: Origin {
    not_brought(minutes, brought).count_of(origin) <= minutes.count_of(origin)
  }

  decreases minutes.size

  if minutes.size > 0 { fewer_are_left(minutes[1..], brought) }
}

proof fn none_is_left(minutes: [Origin], brought: [Origin]) {
  require every origin: Origin { minutes.count_of(origin) <= brought.count_of(origin) }
  claim not_brought(minutes, brought).is_empty()
  decreases minutes.size

  if minutes.size > 0 { none_is_left(minutes[1..], brought) }
}

proof fn oldest_are_left(minutes: [Origin], count: Int, brought: [Origin]) {
  require count >= 0 and has_newest(brought, minutes, count)
  claim not_brought(minutes, brought) == part(minutes, 0, minutes.size - count)
  decreases minutes.size

  if count >= minutes.size {
    none_is_left(minutes, brought)
    return
  }

  (oldest, newer) = (minutes[0], minutes[1..])
  prove newest_of(minutes, count) == newest_of(newer, count)
  prove newest_of(newer, count).count_of(oldest) <= newer.count_of(oldest)
  oldest_are_left(newer, count, brought)
}

proof fn newest_grows(minutes: [Origin], count: Int, more: Int) {
  require count >= 0 and more >= 0
  claim newest_of(minutes, count + more)
    == newest_of(part(minutes, 0, minutes.size - count), more) + newest_of(minutes, count)
}
