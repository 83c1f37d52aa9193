import ./drawn { railways }
import ./load { load }
import ./plan { Plan }
import ./roster { Rule }
import ./sketch { plan_of, round_trip }

const rules = [Rule { max_work: 100, rest: 30 }, Rule { max_work: 0, rest: 5 }]

fn last_reasons(plan: Plan) -> List<Text> {
  day = Day.new(plan)
  train = day.trips.size - 1
  day.shares[train].map(share => layout.in_full(reason(day, train, share.blame)))
}

test "a train's own troubles are named" {
  expect last_reasons(plan_of([round_trip((0, 40), (0, 0, 0), held: 1, slowed: 1)], starts: 2))
    == ["Held at Hub: held", "Vehicle M0 hadn't signed on", "Slowed on the way: slowed"]
}

test "a tight plan is told from a late train" {
  next = round_trip((82, 120), (1, 0, 1))
  expect last_reasons(plan_of([round_trip((60, 80), (0, 0, 0), slowed: 1), next], rules))
    == ["Driver M0 has too little time between trains", "Driver M0 came in late on T0"]
  expect last_reasons(plan_of([round_trip((0, 80), (0, 0, 0), slowed: 1), next], rules)) == [
    "Driver M0 needed a 30 min break that the plan has no room for",
    "Driver M0 began a 30 min break late, off T0",
  ]
}

test "an extra break says what made it due" {
  held = [round_trip((0, 50), (0, 0, 0)), round_trip((60, 100), (1, 1, 0), held: 1)]
  expect last_reasons(plan_of(held, rules))[1]
    == "Conductor M0 needed an extra 30 min break, as this train was held"
  slowed = [round_trip((0, 50), (0, 0, 0), slowed: 6), round_trip((60, 100), (1, 1, 0))]
  expect last_reasons(plan_of(slowed, rules))[1]
    == "Conductor M0 needed an extra 30 min break, as T0 was late"
}

test "a break that a late vehicle made due came by way of that vehicle" {
  day = Day.new(
    plan_of(
      [
        round_trip((0, 50), (0, 0, 0)),
        round_trip((0, 60), (1, 1, 1), slowed: 1),
        round_trip((60, 100), (1, 0, 2)),
      ],
      rules,
    )
  )

  expect last_reasons(day.plan)[1] == "Driver M0 needed an extra 30 min break, as T1 was late"
  expect history(day, Place { train: 2, share: 1 }).ends_with("1 train back, by way of M1.")
}

test "those who are said to have carried a delay worked the trains that it passed between" (
  seed: u64,
) {
  for railway in railways(seed) {
    day = Day.new(load(railway.files()))
    teams = List.filled_by(
      day.trips.size,
      train => Role.all.map(role => copy day.plan.rosters.of(role).member_on(train).name),
    )
    for train, shares in day.shares {
      for share in 0..shares.size {
        chain = day.chain(Place { train, share })
        names = carriers(day, chain)
        on_both = List.filled_by(
          chain.size - 1,
          step => teams[chain[step].train].filter(name => teams[chain[step + 1].train].has(name)),
        )
        expect on_both.all(team => team.any(name => names.has(name)))
        expect names.all(name => on_both.any(team => team.has(name)))
      }
    }
  }
}

test "a break that was due anyway is named before the extra one" {
  runs = [round_trip((0, 50), (0, 0, 0)), round_trip((55, 100), (1, 0, 1), held: 1)]
  expect last_reasons(plan_of(runs, [rules[0], Rule { max_work: 90, rest: 20 }]))[1..] == [
    "Driver M0 needed a 20 min break that the plan has no room for",
    "Driver M0 needed an extra 30 min break, as this train was held",
  ]
}
