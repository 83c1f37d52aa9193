import ./covers { Relief }
import ./drawn { Railway, Run, crowded_railways, position_of, railways }
import ./load { load }
import ./model {
  Model, Span, Stint, duty_from, expect_as_modeled, is_rested, minutes_of, relieved, run_the_day,
}
import ./sample { sample_files, sample_plan, with_delays }
import ./sketch { cover, plan_of, round_trip }

test "the day's minutes are totaled by where they began" {
  day = Day.new(plan_of([
    round_trip((0, 40), (0, 0, 0), held: 20),
    round_trip((10, 20), (3, 3, 3), slowed: 2),
    round_trip((45, 80), (1, 0, 1)),
  ]))

  expect day.order == [1, 0, 2] and day.minutes_lost() == 37
  expect day.minutes_by_origin()
    == Map.of_pairs([(Origin { train: 0, delay: 0 }, 35), (Origin { train: 1, delay: 0 }, 2)])
  expect day.main_share(2) == Place { train: 2, share: 0 }
  expect day.source(Place { train: 2, share: 0 }) == Place { train: 0, share: 0 }
  expect day.source(Place { train: 0, share: 0 }) is none
}

test "in the sample, a morning fault at Fellside makes an evening train to Saltby late" {
  day = Day.new(sample_plan())
  train = day.plan.trains.find_where(train => train.name == "2S13") else panic("it's in the sample")
  place = day.main_share(train) else panic("it's late")
  share = day.shares[train][place.share]
  expect share.minutes == 14 and day.plan.trains[share.blame.origin.train].name == "2F02"
  expect day.minutes_by_origin().all((origin, _) => origin.delay is not none)
}

fn times_of(day: Day) -> List<Span> { day.trips.map(trip => (trip.departs, trip.arrives)) }

test "the crowded days reach thirty trains, long duties, and rules that no files could give" {
  days = crowded_railways(0, 100)
  expect days.any(railway => railway.runs.size == 30)
  expect days.any(railway => duty_from(railway, 0, :driver).size >= 15)

  rosters = days.map(railway => copy railway.plan().rosters.drivers)
  expect rosters.any(roster => not roster.rules.map(rule => -rule.rest).is_sorted())
  expect rosters.any(roster => roster.rules.any(rule => rule.rest == 0))
  expect rosters.any(roster => roster.rules.any(rule => rule.max_work == 4 and rule.rest > 0))
}

test "a replay agrees with watching the clock" (seed: u64) {
  for railway in crowded_railways(seed) {
    expect times_of(Day.new(railway.plan())) == run_the_day(railway)
  }
}

test "following the links from any share ends at its origin" (seed: u64) {
  for railway in crowded_railways(seed) {
    day = Day.new(railway.plan())
    for train, shares in day.shares {
      for position, share in shares {
        var place = Place { train, share: position }
        while day.source(place) is some(earlier) { place = earlier }
        origin = share.blame.origin
        expect place.train == origin.train
        if origin.delay is some(delay) {
          expect day.plan.trains[origin.train].delays[delay].minutes > 0
        }
      }
    }
  }
}

test "a plan that works on time is never blamed" (seed: u64) {
  for railway in crowded_railways(seed) {
    // Rebook each train for when it would leave with no delays.
    var rebooked = copy railway
    for at, (departs, arrives) in run_the_day(railway.without_delays()) {
      rebooked.runs[at] = Run { ..railway.runs[at], departs, arrives }
    }

    rebooked.runs.sort_by(run => run.departs)
    expect Day.new(rebooked.plan()).minutes_by_origin().all((origin, _) => origin.delay is not none)
  }
}

test "a spare's day agrees with watching the clock, and leaves earlier trains alone" (
  seed: u64,
  at: u8,
  length: u8,
) {
  for drawn_day in crowded_railways(seed) {
    var railway = copy drawn_day
    name = railway.hire(:conductor, "Hub", signs_on: 0)
    booked = Day.new(railway.plan())
    train = at % railway.runs.size
    duty = duty_from(railway, train, :conductor)
    trains = duty[..duty.size - length % duty.size]

    newest = booked.plan.rosters.conductors.members.size - 1
    relief = Relief { train, conductor: cover(newest, last: trains[trains.size - 1]) }
    day = Day.new(booked.plan.with_relief(relief))
    expect times_of(day)
      == run_the_day(relieved(railway, [Stint { spare: railway.worker(name), trains }]))
    expect day.trips[..train] == booked.trips[..train]
      and day.shares[..train] == booked.shares[..train]
  }
}

test "from the five files, each train runs when the model says, and waits for the same people" (
  seed: u64,
) {
  for order, railway in railways(seed) {
    (day, model) = (Day.new(load(railway.files(order))), Model.new(railway))
    for at, run in railway.runs {
      train = position_of(day.plan, run.name)
      expect (day.trips[train].departs, day.trips[train].arrives) == model.span(at)
      waited_for = model.waited_for(at)
      for role in Role.all {
        expect day.minutes_waited_for(train, role) == waited_for.count(snag => snag.role() == role)
        expect day.was_unready(train, role) == model.was_unready(at, role)
      }
    }

    expect day.order.map(train => day.trips[train].departs).is_sorted()
    expect Set.of(day.order).size == railway.runs.size
  }
}

test "each late minute has the person, the origin and the link that the model gives it" (
  seed: u64,
) {
  for order, railway in railways(seed) {
    expect_as_modeled(Day.new(load(railway.files(order))), railway)
  }
}

// The next five hold whatever the rules of attribution are, so they don't use the model's.

// The longest break without which the worker would go over a limit on that train, if the day runs
// at these times.
fn longest_break_needed(railway: Railway, ran: [Span], train: Size, role: Role) -> Int {
  name = railway.runs[train].worker(role)
  duty = List.filled_by(train, at => at).filter(at => railway.runs[at].worker(role) == name)
  worked = duty.map(at => ran[at])
  free = worked.last()?.1 else return 0
  needed =
    railway.rules_for(role).filter(rule => not is_rested(worked, free, ran[train].1 - free, rule))
  needed.map(rule => Int(rule.rest)).max() else 0
}

fn expect_plan_is_blamed_fairly(railway: Railway) {
  day = Day.new(load(railway.files()))
  (ran, undelayed) = (run_the_day(railway), run_the_day(railway.without_delays()))
  for at, run in railway.runs {
    // If a delay let someone start earlier, there may be no lateness to charge.
    if ran[at].0 < undelayed[at].0 { return }
    train = position_of(day.plan, run.name)
    for share in day.shares[train] {
      if share.blame.origin != (Origin { train, delay: none }) { continue }
      expect undelayed[at].0 > run.departs
      :member(role, :rest(position)) = share.blame.cause else continue
      expect longest_break_needed(railway, undelayed, at, role)
        >= day.plan.rosters.of(role).rules[position].rest
    }
  }
}

test "a train's own plan is only blamed for a break that it needs with no delays" (seed: u64) {
  for railway in railways(seed) { expect_plan_is_blamed_fairly(railway) }
}

test "nobody passes on more of an origin's minutes than their last train had" (seed: u64) {
  for railway in railways(seed) {
    day = Day.new(load(railway.files()))
    for shares in day.shares {
      var passed = Map<(Role, Size, Origin), Int>()
      for share in shares {
        Blame { cause, origin, link, is_extra_break } = share.blame
        if cause is :member(role, _) and link is some(last) and not is_extra_break {
          passed.get_or_insert((role, last, origin), 0) += share.minutes
        }
      }

      for (_, last, origin), minutes in passed {
        expect minutes <= minutes_of(day.shares[last], origin)
      }
    }
  }
}

test "a train takes over no more from an origin than one of those that it waited for had" (
  seed: u64,
) {
  for railway in railways(seed) {
    day = Day.new(load(railway.files()))
    for train, shares in day.shares {
      waited_for = Role.all
        .filter(role => day.minutes_waited_for(train, role) > 0)
        .filter_map(role => day.plan.rosters.of(role).jobs[train].previous)
      taken =
        shares.filter(share => share.blame.link is not none and not share.blame.is_extra_break)
      for origin in taken.map(share => share.blame.origin) {
        expect waited_for.any(
          last => minutes_of(taken, origin) <= minutes_of(day.shares[last], origin)
        )
      }
    }
  }
}

test "wherever it strikes a held train in the sample, a small delay is only charged with its cost" {
  sample = sample_files()
  trains = sample_plan().trains
  held = each(3, 10, 15, 20, 26, 45)
  for position, train in trains.value {
    points = "{train.name},start,{held},Points failure\n"
    without = Day.new(load(with_delays(sample, points)))
    day = Day.new(load(with_delays(sample, "{points}{train.name},route,2,Signal\n")))
    added = max(day.minutes_lost() - without.minutes_lost(), 0)

    // Slack absorbs older minutes first, so its own two may stand in for others on any train.
    expect day.minutes_by_origin()[Origin { train: position, delay: 1 }] <= added + 2 * trains.size
  }
}

test "a minute's origin and its links are among the trains that could have passed it on" (
  seed: u64,
) {
  for railway in railways(seed) {
    day = Day.new(load(railway.files()))
    run_of = day.plan.trains.map(
      train => railway.runs.find_where(run => run.name == train.name) else panic("it's booked")
    )
    for train, shares in day.shares {
      for share in 0..shares.size {
        chain = day.chain(Place { train, share }).map(place => railway.runs[run_of[place.train]])
        expect chain[0].name == day.plan.trains[shares[share].blame.origin.train].name
        for step in 1..chain.size {
          (sooner, later) = (chain[step - 1], chain[step])
          expect sooner.arrives <= later.departs and sooner.team.any(name => later.team.has(name))
        }
      }
    }
  }
}

test "the drawn days have every kind of late minute" {
  var kinds = Map<Text, Int>()
  for railway in railways(0, 1000) {
    for minute in Model.new(railway).late_minutes().flat_map(minutes => minutes) {
      who = minute.role?.name else "delay"
      how = if minute.is_extra_break { "break" } else { "wait" }
      kinds.increment("{who} {how} {minute.link is none} {minute.origin.starts_with("tight")}")
    }
  }

  // A train's own delays, and for each role, a wait of three kinds and an extra break of four.
  expect kinds.size == 1 + 3 * (3 + 4)
}

test "where an origin reached a train in two ways, a link follows the newer" {
  day = Day.new(plan_of([
    round_trip((0, 40), (0, 0, 0), held: 20),
    round_trip((40, 45), (1, 0, 1)),
    round_trip((50, 80), (0, 2, 1)),
    round_trip((92, 100), (2, 2, 2)),
  ]))

  expect day.shares[2].map(share => share.blame.link) == [0, 1]
  expect day.chain(Place { train: 3, share: 0 }).map(place => place.train) == [0, 1, 2, 3]
}
