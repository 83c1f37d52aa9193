import ./roster { Rule }
import ./sketch { plan_of, round_trip }

const changeover = Rule { max_work: 0, rest: 5 }
const meal = Rule { max_work: 100, rest: 30 }

fn times(plan: Plan) -> List<(Int, Int)> { replay(plan).map(trip => (trip.departs, trip.arrives)) }

test "a delay at the start holds a train, and one on the route slows it" {
  expect times(plan_of([round_trip((0, 40), (0, 0, 0), held: 7, slowed: 3)])) == [(7, 50)]
}

test "a train waits for its vehicle, its driver or its conductor" {
  (team, role) =
    each(((0, 1, 1), Role.vehicle), ((1, 0, 1), Role.driver), ((1, 1, 0), Role.conductor))
  plan = plan_of([round_trip((0, 40), (0, 0, 0), slowed: 20), round_trip((50, 90), team)])
  expect replay(plan)[1].waits == [Wait { cause: :member(role, :arrival), from: 50, until: 60 }]
}

test "a train with another vehicle and crew doesn't wait" {
  plan = plan_of([round_trip((0, 40), (0, 0, 0), slowed: 20), round_trip((50, 90), (1, 1, 1))])
  expect times(plan) == [(0, 60), (50, 90)]
}

test "nobody works before the start of their day" {
  expect times(plan_of([round_trip((0, 40), (0, 0, 0))], starts: 6)) == [(6, 46)]
}

test "the crew is only charged with the minutes after the vehicle was ready" {
  runs = [round_trip((0, 40), (0, 0, 0), slowed: 20), round_trip((50, 90), (0, 0, 0))]
  expect replay(plan_of(runs, [changeover]))[1].waits == [
    Wait { cause: :member(:vehicle, :arrival), from: 50, until: 60 },
    Wait { cause: :member(:driver, :rest(0)), from: 60, until: 65 },
  ]
}

test "a break that's due is taken in full" {
  runs = [round_trip((0, 80), (0, 0, 0), slowed: 10), round_trip((110, 150), (1, 0, 1))]
  expect times(plan_of(runs, [meal]))[1] == (120, 160)
}

test "working exactly to the limit needs no break, and a minute more does" {
  first = round_trip((0, 50), (0, 0, 0))
  expect times(plan_of([first, round_trip((60, 100), (0, 0, 0))], [meal]))[1] == (60, 100)
  expect times(plan_of([first, round_trip((60, 100), (0, 0, 0), held: 1)], [meal]))[1] == (80, 120)
}

test "a gap that a delay cuts short doesn't count as a break" {
  (slowed, departs) = each((0, 110), (1, 130))
  runs = [
    round_trip((0, 40), (0, 0, 0), slowed: slowed),
    round_trip((70, 100), (1, 0, 1)),
    round_trip((110, 150), (2, 0, 2)),
  ]

  expect times(plan_of(runs, [meal]))[2].0 == departs
}

test "waiting for the conductor's break can make the driver's due" {
  runs = [
    round_trip((0, 70), (0, 0, 0)),
    round_trip((20, 78), (1, 1, 1)),
    round_trip((80, 120), (2, 1, 0)),
  ]

  expect replay(plan_of(runs, [meal]))[2].waits == [
    Wait { cause: :member(:conductor, :rest(0)), from: 80, until: 100 },
    Wait { cause: :member(:driver, :rest(0)), from: 100, until: 108 },
  ]
}
