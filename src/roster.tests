const trains: List<Train> = [
  Train { name: "out", from: "Hub", departs: 10, to: "Bay", arrives: 40 },
  Train { name: "other", from: "Hub", departs: 39, to: "Fell", arrives: 70 },
  Train { name: "back", from: "Bay", departs: 40, to: "Hub", arrives: 70 },
]

fn roster_of(assigned: [Size]) -> Roster {
  members: List<Member> = [
    Member { name: "Ann", station: "Hub", starts: 0 },
    Member { name: "Bo", station: "Hub", starts: 0 },
    Member { name: "Cy", station: "Bay", starts: 0 },
  ]

  Roster.new(trains, members, [], assigned)
}

test "each job is linked to its member's last train" {
  roster = roster_of([0, 1, 0])
  expect roster.jobs.map(job => job.previous) == [none, none, 0]
  expect roster.member_on(1).name == "Bo"
}

test "nobody can be booked on two trains at once" {
  expect roster_of([0, 0, 2]) fails Clash { train: 1, member: 0, reason: :still_on(0) }
}

test "nobody can be booked from a station that they haven't reached" {
  expect roster_of([2, 1, 0]) fails Clash { train: 0, member: 2, reason: :elsewhere("Bay") }
  expect roster_of([1, 2, 0]) fails Clash { train: 1, member: 2, reason: :elsewhere("Bay") }
}

test "a train leaves its crew where it ends" {
  ann = Member { name: "Ann", station: "Hub", starts: 0 }
  again = Train { name: "again", from: "Hub", departs: 50, to: "Bay", arrives: 80 }
  expect Roster.new([trains[0], again], [ann], [], [0, 0]) fails Clash {
    train: 1,
    member: 0,
    reason: :elsewhere("Bay"),
  }
}
