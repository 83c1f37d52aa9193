// Where a late minute came from, in the words that the attribution is proved against. None of this
// is run. `earlier` has the shares of all the trains before the one in question.
import ./blame { Blame, Origin, Share }
import ./carrying_spec { Stretch, passed_in }
import ./extra_break_spec { usual_rest }
import ./plan { Plan }
import ./replay { Trip }
import ./roster { Role, works_both }
import ./timetable { Delay }
import ./waiting { Wait }

// The link leads to an earlier train that has a share with the same origin. With no link, the
// origin is this train, which comes after those in `earlier`.
pub spec fn leads_back(blame: Blame, earlier: [List<Share>]) -> Bool {
  match blame.link {
    some(link) => link < earlier.size
      and any share in earlier[link] { share.blame.origin == blame.origin }
    none => blame.origin.train == earlier.size
  }
}

// Nobody is blamed for a train that they never worked, and no delay for minutes on a train that it
// didn't strike, unless someone who was on both trains brought them.
pub spec fn is_fair(blame: Blame, plan: Plan, train: Int) -> Bool {
  booked = plan.trains.get(train) else return false
  match blame.cause {
    :delay(position) => position < booked.delays.size and is_own(blame, train, position)
    :member(role, need) => if blame.is_extra_break {
      // A wait for someone else can bring a break on.
      need is :rest(_)
        and if blame.link is some(link) {
          any carrier: Role { works_both(plan.rosters.of(carrier), link, train) }
        }
    } else if blame.link is some(link) {
      plan.rosters.of(role).jobs.get(train) is some(job) and job.previous == link
    } else {
      blame.origin.delay is none
    }
  }
}

pub spec fn minutes_from(shares: [Share], origin: Origin) -> Int {
  shares.sum(share => if share.blame.origin == origin { share.minutes } else { 0 })
}

// The minutes from that origin that earlier trains passed on, apart from any extra break.
pub spec fn taken_over(shares: [Share], origin: Origin) -> Int {
  shares.sum(share => {
    is_taken_over = share.blame.link is not none and not share.blame.is_extra_break
    if is_taken_over and share.blame.origin == origin { share.minutes } else { 0 }
  })
}

// The train takes over no more minutes from an origin than one of the trains that it waited for had
// from that origin.
pub spec fn never_grows(
  shares: [Share],
  waits: [Wait],
  plan: Plan,
  earlier: [List<Share>],
) -> Bool {
  opaque

  every origin: Origin {
    taken_over(shares, origin) == 0 or any wait in waits {
      wait.cause is :member(role, _)
        and plan.rosters.of(role).jobs.get(earlier.size) is some(job)
        and job.previous is some(last)
        and last < earlier.size
        and taken_over(shares, origin) <= minutes_from(earlier[last], origin)
    }
  }
}

// The minute was lost to the train's own delay at that position.
pub spec fn is_own(blame: Blame, train: Int, position: Size) -> Bool {
  blame.cause == :delay(position)
    and blame.origin.train == train
    and blame.origin.delay == position
    and blame.link is none
    and not blame.is_extra_break
}

// The blame for one of a train's late minutes, of which the oldest is 0.
pub spec fn blame_for(shares: [Share], late: Int) -> Blame? {
  claim (result is not none) == (0 <= late < shares.sum(share => share.minutes))

  newest = shares.last() else return none
  older = shares[..shares.size - 1]
  began = older.sum(share => share.minutes)
  if late < began { return blame_for(older, late) }
  if late < began + newest.minutes { newest.blame } else { none }
}

// The minute is charged to the train's own "Tight plan", and isn't part of an extra break.
pub spec fn is_tight(blame: Blame, train: Int) -> Bool {
  blame.origin.train == train
    and blame.origin.delay is none
    and blame.link is none
    and not blame.is_extra_break
}

// When the member off `last` would have been ready, had that train been on time.
pub spec fn ready_on_time(plan: Plan, trips: [Trip], role: Role, last: Int, train: Int) -> Int {
  booked = plan.trains.get(last) else return 0
  booked.arrives + usual_rest(plan, trips, role, last, train, plan.rosters.of(role).rules.size)
}

// The part of a wait that the lateness of the member's last train could explain.
pub spec fn stretch_in(wait: Wait, plan: Plan, trips: [Trip], earlier: [List<Share>]) -> Stretch? {
  :member(role, _) = wait.cause else return none
  job = plan.rosters.of(role).jobs.get(earlier.size) else return none
  last = job.previous else return none
  if last >= earlier.size { return none }
  ready = ready_on_time(plan, trips, role, last, earlier.size)
  from = max(wait.from - ready, 0)
  until = min(wait.until - ready, earlier[last].sum(share => share.minutes))
  if from < until { Stretch { role, link: last, from, until } } else { none }
}

pub spec fn stretches_in(
  waits: [Wait],
  plan: Plan,
  trips: [Trip],
  earlier: [List<Share>],
) -> [Stretch?] {
  waits.map(wait => stretch_in(wait, plan, trips, earlier))
}

// The blame is the one that the rules give that minute of the wait. `passed` has the origins of the
// minutes that the wait passes on.
pub spec fn is_blame_for_waiting(
  blame: Blame?,
  wait: Wait,
  passed: [Origin],
  minute: Int,
  plan: Plan,
  trips: [Trip],
  earlier: [List<Share>],
) -> Bool {
  opaque

  train = earlier.size
  given = blame else return false
  (role, need) = match wait.cause {
    :delay(position) => return is_own(given, train, position)
    :member(role, need) => (role, need)
  }

  // It's charged to the member who was waited for.
  if not (given.cause is :member(whose, _) and whose == role) { return false }
  roster = plan.rosters.of(role)
  job = roster.jobs.get(train) else return false
  last = job.previous else return is_tight(given, train)
  if last >= train { return false }

  // This is how long the member would have been ready for, had their last train been on time.
  ready = ready_on_time(plan, trips, role, last, train)
  overdue = minute - ready
  if overdue < 0 { return is_tight(given, train) }
  lateness = earlier[last].sum(share => share.minutes)
  if overdue < lateness {
    // The minutes that are passed on fill the wait from its end.
    late = passed.size - (min(wait.until - ready, lateness) - overdue)

    // The plan is only blamed for the rest if they'd have kept the train waiting anyway.
    if late < 0 {
      return is_tight(given, train)
        and plan.trains.get(train) is some(booked)
        and ready > booked.departs
    }

    return passed.get(late) == given.origin and given.link == last and not given.is_extra_break
  }

  // Its origin and its link are given by `trace_breaks`.
  given.is_extra_break and given.cause == wait.cause and need is :rest(_)
}

// Each minute of the first `count` waits has the right blame in the shares, which begin when the
// train was due.
pub spec fn explain_waits(
  shares: [Share],
  waits: [Wait],
  count: Int,
  plan: Plan,
  trips: [Trip],
  earlier: [List<Share>],
) -> Bool {
  booked = plan.trains.get(earlier.size) else return false
  every at in 0..min(count, waits.size) {
    every minute in waits[at].from..waits[at].until {
      blame = blame_for(shares, minute - booked.departs)
      passed = passed_in(stretches_in(waits, plan, trips, earlier), at, earlier)
      is_blame_for_waiting(blame, waits[at], passed, minute, plan, trips, earlier)
    }
  }
}

pub spec fn lost_on_route(delays: [Delay]) -> Int {
  delays.sum(delay => if delay.stage is :route { delay.minutes } else { 0 })
}

// After the first `waited` minutes, each delay on the route has its own, in the order of the
// delays.
pub spec fn explain_route(shares: [Share], waited: Int, delays: [Delay], train: Int) -> Bool {
  every position, delay in delays {
    every late: Int {
      began = waited + lost_on_route(delays[..position])
      if delay.stage is :route and began <= late < began + delay.minutes {
        blame_for(shares, late) is some(blame) and is_own(blame, train, position)
      }
    }
  }
}

// Every late minute of the train has the person, the origin and the link that the rules give it.
pub spec fn explain_trip(
  shares: [Share],
  plan: Plan,
  trips: [Trip],
  earlier: [List<Share>],
) -> Bool {
  opaque

  booked = plan.trains.get(earlier.size) else return false
  trip = trips.get(earlier.size) else return false
  explain_waits(shares, trip.waits, trip.waits.size, plan, trips, earlier)
    and explain_route(shares, trip.departs - booked.departs, booked.delays, earlier.size)
}
