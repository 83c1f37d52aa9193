import ./plan { Plan }
import ./roster { Rule }
import ./sketch { plan_of, round_trip }

const rules = [Rule { max_work: 100, rest: 30 }, Rule { max_work: 0, rest: 5 }]

fn last_reasons(plan: Plan) -> List<Text> {
  day = Day.new(plan)
  train = day.trips.size - 1
  day.shares[train].map(share => reason(day, train, share.blame))
}

test "a train's own troubles are named" {
  expect last_reasons(plan_of([round_trip((0, 40), (0, 0, 0), held: 1, slowed: 1)], starts: 2))
    == ["Held at Hub: held", "Vehicle M0 hadn't signed on", "Slowed on the way: slowed"]
}

test "a tight plan is told from a late train" {
  next = round_trip((82, 120), (1, 0, 1))
  expect last_reasons(plan_of([round_trip((60, 80), (0, 0, 0), slowed: 1), next], rules))
    == ["Driver M0 has too little time between trains", "Driver M0 came in late on T0"]
  expect last_reasons(plan_of([round_trip((0, 80), (0, 0, 0), slowed: 1), next], rules)) == [
    "Driver M0 needed a 30 min break that the plan has no room for",
    "Driver M0 began a 30 min break late, off T0",
  ]
}

test "an extra break says what made it due" {
  held = [round_trip((0, 50), (0, 0, 0)), round_trip((60, 100), (1, 1, 0), held: 1)]
  expect last_reasons(plan_of(held, rules))[1]
    == "Conductor M0 needed an extra 30 min break, as this train was held"
  slowed = [round_trip((0, 50), (0, 0, 0), slowed: 6), round_trip((60, 100), (1, 1, 0))]
  expect last_reasons(plan_of(slowed, rules))[1]
    == "Conductor M0 needed an extra 30 min break, as T0 was late"
}
