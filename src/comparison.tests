import ./covers { Relief }
import ./roster { Rule }
import ./sketch { cover, plan_of, round_trip }

test "an origin that only one of the days has is listed too" {
  // On the second day a spare avoids the break that the plan forgot, but everyone signs on late.
  runs = [round_trip((10, 90), (0, 0, 0)), round_trip((95, 135), (1, 0, 1))]
  booked = plan_of(runs, [Rule { max_work: 100, rest: 30 }])
  relieved = plan_of(runs, [Rule { max_work: 100, rest: 30 }], starts: 12)
    .with_relief(Relief { train: 1, driver: cover(4, last: 1) })
  expect compare(Day.new(booked), Day.new(relieved)) == [
    Tally { origin: Origin { train: 1, delay: none }, before: 25, after: 0 },
    Tally { origin: Origin { train: 0, delay: none }, before: 0, after: 2 },
  ]
}
