import ./drawn { position_of }
import ./replay { replay }
import ./roster { Clash, Rule }
import ./sample { sample_plan }
import ./sketch { cover, plan_of, round_trip }

fn late_morning() -> Plan {
  plan_of([
    round_trip((0, 40), (0, 0, 0), held: 20),
    round_trip((45, 80), (1, 0, 1)),
    round_trip((50, 60), (2, 1, 2)),
    round_trip((85, 120), (3, 0, 3)),
  ])
}

test "a spare takes over the rest of one duty, and the lateness stops" {
  plan = late_morning().with_relief(Relief { train: 1, driver: cover(4, last: 3) })
  expect plan.rosters.drivers.jobs.map(job => job.member) == [0, 4, 1, 4]
  expect plan.rosters.drivers.idle_members() == [2, 3]
  expect replay(plan).map(trip => trip.departs) == [20, 45, 50, 85]
}

test "the person relieved takes their duty back after a shorter cover" {
  plan = late_morning().with_relief(Relief { train: 1, driver: cover(4, last: 1) })
  expect plan.rosters.drivers.jobs.map(job => job.member) == [0, 4, 1, 0]
  expect plan.rosters.drivers.jobs[3].previous == 0
}

test "a cover can't end where the person relieved isn't" {
  booked = sample_plan()
  (first, tess) = (position_of(booked, "2F05"), 5)
  at_fellside = Relief { train: first, conductor: cover(tess, last: first) }
  expect booked.with_relief(at_fellside) fails Clash { reason: :elsewhere("Marlow"), .. }
  back = Relief { train: first, conductor: cover(tess, last: position_of(booked, "2F06")) }
  expect booked.with_relief(back).rosters.conductors.member_on(first).name == "Tess"
}

test "a spare can be relieved too" {
  plan = late_morning()
    .with_relief(Relief { train: 1, driver: cover(4, last: 3) })
    .with_relief(Relief { train: 3, driver: cover(3, last: 3) })
  expect plan.rosters.drivers.jobs.map(job => job.member) == [0, 4, 1, 3]
}

test "a spare needs breaks like anyone else" {
  runs = [round_trip((0, 80), (0, 0, 0)), round_trip((90, 130), (1, 0, 1))]
  plan = plan_of(runs, [Rule { max_work: 100, rest: 30 }])
    .with_relief(Relief { train: 0, driver: cover(4, last: 1) })
  expect replay(plan)[1].departs == 110
}

test "someone who's on another train can't be sent" {
  expect late_morning().with_relief(Relief { train: 2, driver: cover(0, last: 2) }) fails Clash {
    ..,
  }
}

test "a spare takes over just at their own station, and no earlier train changes" {
  booked = sample_plan()
  for spare in booked.rosters.drivers.idle_members() {
    for position, train in booked.trains.value {
      duty = booked.rosters.drivers.duty_from(position)
      relief = Relief { train: position, driver: cover(spare, last: duty[duty.size - 1]) }
      if train.from == booked.rosters.drivers.members[spare].station {
        expect replay(booked.with_relief(relief))[..position] == replay(booked)[..position]
      } else {
        expect booked.with_relief(relief) fails Clash { reason: :elsewhere(_), .. }
      }
    }
  }
}
