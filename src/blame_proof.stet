// The lemmas that blame is proved with. None of this is run.
part of blame

// Joining shares.

proof fn blame_for_joined(older: [Share], newer: [Share]) {
  claim every late: Int {
    began = older.sum(share => share.minutes)
    blame_for(older + newer, late)
      == if late < began { blame_for(older, late) } else { blame_for(newer, late - began) }
  }
}

proof fn no_break_is_added(
  older: [Share],
  newer: [Share],
  plan: Plan,
  trips: [Trip],
  earlier: [List<Share>],
) {
  require trace_breaks(older, plan, trips, earlier)
  require every share in newer { not share.blame.is_extra_break }
  claim trace_breaks(older + newer, plan, trips, earlier)
}

proof fn break_is_added(
  older: [Share],
  share: Share,
  plan: Plan,
  trips: [Trip],
  earlier: [List<Share>],
) {
  require trace_breaks(older, plan, trips, earlier)
  require is_traced(share.blame, older, plan, trips, earlier)
  claim trace_breaks(older + [share], plan, trips, earlier)
}

proof fn trip_is_explained(
  waited: [Share],
  slowed: [Share],
  plan: Plan,
  trips: [Trip],
  earlier: [List<Share>],
) {
  require earlier.size < trips.size and trips.size == plan.trains.size
  require waited.sum(share => share.minutes)
    == trips[earlier.size].departs - plan.trains[earlier.size].departs
  require explain_waits(
    waited,
    trips[earlier.size].waits,
    trips[earlier.size].waits.size,
    plan,
    trips,
    earlier,
  )
  require explain_route(slowed, 0, plan.trains[earlier.size].delays, earlier.size)
  require never_grows(waited, trips[earlier.size].waits, plan, earlier)
  require trace_breaks(waited, plan, trips, earlier)
  require every share in slowed { share.blame.link is none and not share.blame.is_extra_break }
  claim explain_trip(waited + slowed, plan, trips, earlier)
  claim trace_breaks(waited + slowed, plan, trips, earlier)
  claim never_grows(waited + slowed, trips[earlier.size].waits, plan, earlier)

  blame_for_joined(waited, slowed)
}

// Why the minutes that carrying passes on give each wait the right shares.

spec fn are_in_turn(waits: [Wait], due: Int) -> Bool {
  every at, wait in waits {
    wait.from < wait.until and wait.from == if at == 0 { due } else { waits[at - 1].until }
  }
}

proof fn waited_no_longer(
  waits: [Wait],
  at: Int,
  plan: Plan,
  trips: [Trip],
  earlier: [List<Share>],
) {
  require earlier.size < plan.trains.size and are_in_turn(waits, plan.trains[earlier.size].departs)
  require 0 <= at < waits.size
  claim minutes_waited(stretches_in(waits, plan, trips, earlier)[..at])
    <= waits[at].from - plan.trains[earlier.size].departs
  decreases at

  if at > 0 { waited_no_longer(waits, at - 1, plan, trips, earlier) }
}

// The shares are minutes of the member's last train, and only fall short if the plan is too tight.
spec fn fits(
  passed: [Share],
  wait: Wait,
  plan: Plan,
  trips: [Trip],
  earlier: [List<Share>],
) -> Bool {
  stretch = stretch_in(wait, plan, trips, earlier) else return passed.is_empty()
  booked = plan.trains.get(earlier.size) else return false
  source = earlier.get(stretch.link) else return false
  length = passed.sum(share => share.minutes)
  (every share in passed {
    share.blame.cause is :member(role, _)
      and role == stretch.role
      and share.blame.link is some(link)
      and link == stretch.link
      and not share.blame.is_extra_break
  })
    and (every origin: Origin { minutes_from(passed, origin) <= minutes_from(source, origin) })
    and length <= stretch.until - stretch.from
    and (length == stretch.until - stretch.from
      or ready_on_time(plan, trips, stretch.role, stretch.link, earlier.size) > booked.departs)
}

proof fn handed_on_fits(
  passed: [Share],
  carries: [Carry?],
  waits: [Wait],
  at: Int,
  plan: Plan,
  trips: [Trip],
  earlier: [List<Share>],
) {
  spec stretches = stretches_in(waits, plan, trips, earlier)

  require earlier.size < plan.trains.size and are_in_turn(waits, plan.trains[earlier.size].departs)
  require 0 <= at < waits.size and stretches_of(carries) == stretches
  require is_handed_on(passed, carries, at, earlier)

  claim fits(passed, waits[at], plan, trips, earlier)

  waited_no_longer(waits, at, plan, trips, earlier)
}

proof fn fitting_leads_back(
  passed: [Share],
  wait: Wait,
  plan: Plan,
  trips: [Trip],
  earlier: [List<Share>],
) {
  require fits(passed, wait, plan, trips, earlier)
  claim every share in passed { leads_back(share.blame, earlier) }

  claim every share in passed { is_fair(share.blame, plan, earlier.size) }
  claim every origin: Origin { taken_over(passed, origin) == minutes_from(passed, origin) }
}

// Each minute of the wait has its blame, given that `passed` is what the last train passes on.
spec fn is_divided(
  shares: [Share],
  wait: Wait,
  passed: [Share],
  plan: Plan,
  trips: [Trip],
  earlier: [List<Share>],
) -> Bool {
  every minute in wait.from..wait.until {
    is_divided_at(blame_for(shares, minute - wait.from), wait, passed, minute, plan, trips, earlier)
  }
}

spec fn is_divided_at(
  blame: Blame?,
  wait: Wait,
  passed: [Share],
  minute: Int,
  plan: Plan,
  trips: [Trip],
  earlier: [List<Share>],
) -> Bool {
  if stretch_in(wait, plan, trips, earlier) is some(stretch) {
    overdue = minute - ready_on_time(plan, trips, stretch.role, stretch.link, earlier.size)
    late = passed.sum(share => share.minutes) - (stretch.until - overdue)
    if 0 <= overdue < stretch.until {
      if late >= 0 { return blame == blame_for(passed, late) }
      return blame is some(given)
        and given.cause is :member(role, _)
        and role == stretch.role
        and is_tight(given, earlier.size)
    }
  }

  // Nothing is passed on in a minute outside the stretch.
  is_blame_for_waiting(blame, wait, [], minute, plan, trips, earlier)
}

proof fn minute_is_in_a_share(shares: [Share], late: Int) {
  require 0 <= late < by_minute(shares).size
  claim blame_for(shares, late) is some(blame) and blame.origin == by_minute(shares)[late]
  claim any share in shares { blame_for(shares, late) == share.blame }
  decreases shares.size

  older = shares[..shares.size - 1]
  if late < by_minute(older).size { minute_is_in_a_share(older, late) }
}

proof fn minute_is_explained(
  blame: Blame?,
  wait: Wait,
  passed: [Share],
  minute: Int,
  plan: Plan,
  trips: [Trip],
  earlier: [List<Share>],
) {
  require wait.from <= minute < wait.until
    and is_divided_at(blame, wait, passed, minute, plan, trips, earlier)
  require fits(passed, wait, plan, trips, earlier)
  claim is_blame_for_waiting(blame, wait, by_minute(passed), minute, plan, trips, earlier)

  stretch = stretch_in(wait, plan, trips, earlier) else return
  overdue = minute - ready_on_time(plan, trips, stretch.role, stretch.link, earlier.size)
  late = passed.sum(share => share.minutes) - (stretch.until - overdue)
  if 0 <= overdue < stretch.until and late >= 0 { minute_is_in_a_share(passed, late) }
}

proof fn wait_is_explained(
  shares: [Share],
  added: [Share],
  passed: [Share],
  waits: [Wait],
  at: Int,
  plan: Plan,
  trips: [Trip],
  earlier: [List<Share>],
) {
  require earlier.size < plan.trains.size and 0 <= at < waits.size

  spec due = plan.trains[earlier.size].departs

  require are_in_turn(waits, due) and shares.sum(share => share.minutes) == waits[at].from - due
  require explain_waits(shares, waits, at, plan, trips, earlier)
  require is_divided(added, waits[at], passed, plan, trips, earlier)
  require fits(passed, waits[at], plan, trips, earlier)
  require by_minute(passed) == passed_in(stretches_in(waits, plan, trips, earlier), at, earlier)

  claim explain_waits(shares + added, waits, at + 1, plan, trips, earlier)

  blame_for_joined(shares, added)

  prove every minute in waits[at].from..waits[at].until {
    blame = blame_for(shares + added, minute - due)
    is_blame_for_waiting(blame, waits[at], by_minute(passed), minute, plan, trips, earlier)
  } by {
    newer = blame_for(added, minute - waits[at].from)
    minute_is_explained(newer, waits[at], passed, minute, plan, trips, earlier)
  }
}

proof fn none_grew(
  shares: [Share],
  waits: [Wait],
  plan: Plan,
  trips: [Trip],
  earlier: [List<Share>],
) {
  require every origin: Origin {
    one_had(taken_over(shares, origin), origin, stretches_in(waits, plan, trips, earlier), earlier)
  }

  claim never_grows(shares, waits, plan, earlier)
}
