import ./sketch { plan_of, round_trip }

// Driver 0 is booked on the first four trains, and driver 1 on the other two.
fn two_duties() -> Plan {
  plan_of(List.filled_by(6, at => round_trip((10 * at, 10 * at + 5), (0, at / 4, 0))))
}

fn driving(spare: Size, take trains: List<Size>) -> Sending {
  Sending { train: trains[0], driver: SentCover { spare, trains } }
}

// Each handover's person relieved, its trains, and the train on which that person resumes.
fn outline(sendings: [Sending]) -> List<(Size, List<Size>, Size?)> {
  handovers_in(sendings, two_duties()).map(each => (each.relieved, copy each.trains, each.resumes))
}

test "a cover that passes over another is one handover while that stands, and two without it" {
  (inner, outer) = (driving(3, [1]), driving(4, [0, 2]))
  expect outline([inner, outer]) == [(0, [1], 2), (0, [0, 2], 3)]
  expect outline([outer]) == [(0, [0], 1), (0, [2], 3)]
}

test "trains that came from two people are a handover from each" {
  expect outline([driving(3, [2, 3, 4])]) == [(0, [2, 3], none), (1, [4], 5)]
}

test "a spare takes nothing over from themselves" {
  expect outline([driving(3, [0, 1, 2]), driving(3, [1])]) == [(0, [0, 1, 2], 3)]
}
