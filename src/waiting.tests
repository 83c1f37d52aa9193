fn departure(spans: [(Int, Int)]) -> Departure {
  holds =
    List.filled_by(spans.size, i => Hold { cause: :delay(i), from: spans[i].0, until: spans[i].1 })
  wait_out(holds, 100)
}

test "a hold that's over, or hasn't begun, costs nothing" {
  expect departure([(0, 100), (101, 130)]) == Departure { at: 100, waits: [] }
}

test "the first hold takes the minutes that two have in common" {
  expect departure([(0, 104), (0, 110)]).waits == [
    Wait { cause: :delay(0), from: 100, until: 104 },
    Wait { cause: :delay(1), from: 104, until: 110 },
  ]
  expect departure([(0, 110), (0, 104)]).waits == [Wait { cause: :delay(0), from: 100, until: 110 }]
}

test "waiting for one thing can run the train into another" {
  expect departure([(104, 130), (0, 104)]).at == 130
  expect departure([(105, 130), (0, 104)]).at == 104
}
