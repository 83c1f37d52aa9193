import ./replay { replay }
import ./roster { Rule }
import ./sketch { Loop, plan_of, round_trip }
import ./timetable { Minutes, Time }

const changeover = Rule { max_work: 0, rest: 5 }
const meal = Rule { max_work: 100, rest: 30 }

// Returns the minutes, the origin and the link of each of the last train's shares.
fn last_shares(
  runs: [Loop],
  rules: [Rule] = [],
  turnaround: Minutes = 0,
) -> List<(Int, Origin, Size?)> {
  plan = plan_of(runs, rules, [Rule { max_work: 0, rest: turnaround }])
  attribute(plan, replay(plan))[runs.size - 1]
    .map(share => (share.minutes, share.blame.origin, share.blame.link))
}

fn fault(train: Size, delay: Size = 0) -> Origin { Origin { train, delay } }
fn tight(train: Size) -> Origin { Origin { train, delay: none } }

test "a train's own delays begin on it" {
  expect last_shares([round_trip((0, 40), (0, 0, 0), held: 7, slowed: 3)])
    == [(7, fault(0, 0), none), (3, fault(0, 1), none)]
}

test "lateness is traced through a driver and then a conductor" {
  runs = [
    round_trip((0, 40), (0, 0, 0), held: 20),
    round_trip((45, 80), (1, 0, 1)),
    round_trip((85, 120), (2, 2, 1)),
  ]

  expect last_shares(runs) == [(10, fault(0), 1)]
}

test "slack absorbs the oldest minutes" {
  runs = [round_trip((0, 40), (0, 0, 0), held: 7, slowed: 3), round_trip((45, 80), (1, 0, 1))]
  expect last_shares(runs) == [(2, fault(0, 0), 0), (3, fault(0, 1), 0)]
}

test "minutes in which two things were missing are counted once" {
  runs = [
    round_trip((0, 40), (0, 0, 0), held: 10),
    round_trip((0, 40), (1, 1, 1), held: 15),
    round_trip((40, 80), (2, 0, 1), held: 4),
  ]

  expect last_shares(runs) == [(4, fault(2), none), (6, fault(0), 0), (5, fault(1), 1)]
}

test "a changeover that's booked too short is the plan's fault" {
  runs = [round_trip((0, 40), (0, 0, 0), held: 7), round_trip((42, 80), (1, 0, 1))]
  expect last_shares(runs, [changeover]) == [(3, tight(1), none), (7, fault(0), 0)]
}

test "so is a break that's due on time and was never booked" {
  runs = [round_trip((0, 80), (0, 0, 0), held: 1), round_trip((90, 130), (1, 0, 1))]
  expect last_shares(runs, [meal]) == [(20, tight(1), none), (1, fault(0), 0)]
}

test "a break that a late vehicle made due is traced to that vehicle's fault" {
  runs = [
    round_trip((0, 50), (0, 0, 0)),
    round_trip((0, 60), (1, 1, 1), slowed: 1),
    round_trip((60, 100), (1, 0, 2)),
  ]

  expect last_shares(runs, [meal]) == [(1, fault(1), 1), (19, fault(1), 1)]
}

test "a break that was put off is traced to the train that cut it short" {
  runs = [
    round_trip((0, 40), (0, 0, 0), slowed: 1),
    round_trip((70, 100), (1, 0, 1)),
    round_trip((110, 150), (2, 0, 2)),
  ]

  expect last_shares(runs, [meal]) == [(20, fault(0), 0)]
}

test "an extra break doesn't take the blame for minutes that its member was late anyway" {
  runs = [
    round_trip((0, 40), (0, 0, 0), slowed: 1),
    round_trip((70, 100), (1, 0, 1), slowed: 40),
    round_trip((110, 150), (2, 0, 2)),
  ]

  expect last_shares(runs, [meal, changeover]) == [(35, fault(1), 1), (25, fault(0), 0)]
}

test "nor does a vehicle that was less late than the driver" {
  runs = [
    round_trip((0, 50), (0, 0, 0), slowed: 20),
    round_trip((0, 60), (1, 1, 1), slowed: 1),
    round_trip((60, 100), (1, 0, 2)),
  ]

  expect last_shares(runs, [meal]) == [(1, fault(1), 1), (9, fault(0), 0), (30, fault(0), 0)]
}

// The last train's vehicle comes off a train with these delays. Its conductor is on time, and can
// leave up to five minutes late without a break.
fn after_late_vehicle(held: Minutes, slowed: Minutes, driver: Size = 2) -> List<Loop> {
  [
    round_trip((0, 50), (1, 1, 1)),
    round_trip((40, 55), (0, 0, 0), held, slowed),
    round_trip((55, 95), (0, driver, 1)),
  ]
}

test "an extra break isn't blamed on a small delay that follows the one that made it due" {
  expect last_shares(after_late_vehicle(held: 20, slowed: 2), [meal])
    == [(20, fault(1, 0), 1), (2, fault(1, 1), 1), (3, fault(1, 0), 1)]
}

test "nor on a changeover that's a minute too short" {
  runs = after_late_vehicle(held: 10, slowed: 0, driver: 0)
  expect last_shares(runs, [meal, Rule { max_work: 0, rest: 1 }])
    == [(10, fault(1), 1), (1, tight(2), none), (14, fault(1), 1)]
}

test "nor on a changeover that's too short, if it took a delay as well to make the break due" {
  // With no delays the last train waits four minutes, and its conductor can bear five.
  runs = after_late_vehicle(held: 3, slowed: 0, driver: 0)
  expect last_shares(runs, [meal, Rule { max_work: 0, rest: 4 }])
    == [(3, fault(1), 1), (4, tight(2), none), (18, fault(1), 1)]
}

test "nor on a small delay that follows the one that cut a break short" {
  runs = [
    round_trip((0, 40), (0, 0, 0), held: 20, slowed: 2),
    round_trip((75, 105), (1, 0, 1)),
    round_trip((115, 155), (2, 0, 2)),
  ]

  expect last_shares(runs, [meal]) == [(20, fault(0, 0), 0)]
}

test "but a small delay does take the blame if there'd have been no break without it" {
  expect last_shares(after_late_vehicle(held: 5, slowed: 1), [meal])
    == [(5, fault(1, 0), 1), (1, fault(1, 1), 1), (19, fault(1, 1), 1)]
}

test "a very late train passes each of its minutes on once" {
  // The next train is so short that it waits for the arrival, and then for the changeover.
  first = round_trip((0, 40), (0, 0, 0), held: 55, slowed: 5)
  expect last_shares([first, round_trip((45, 50), (1, 0, 1))], [changeover])
    == [(55, fault(0, 0), 0), (5, fault(0, 1), 0)]
  expect last_shares([first, round_trip((42, 47), (1, 0, 1))], [changeover])
    == [(3, tight(1), none), (55, fault(0, 0), 0), (5, fault(0, 1), 0)]
}

test "an extra break doesn't take the blame for a shorter one that was due anyway" {
  coffee = Rule { max_work: 90, rest: 20 }
  runs = [round_trip((0, 50), (0, 0, 0)), round_trip((55, 100), (1, 0, 1))]
  expect last_shares(runs, [meal, coffee]) == [(15, tight(1), none), (10, tight(1), none)]

  // The train leaves no later for being held a minute, so that's all that the delay is charged.
  expect last_shares([runs[0], Loop { ..runs[1], held: 1 }], [meal, coffee])
    == [(1, fault(1), none), (14, tight(1), none), (10, tight(1), none)]
}

test "the newest minutes are passed on even if the train breaks off to wait for another" {
  // The conductor gets in at 100. By then the driver needs a break, which hides some of the
  // changeover. It makes no difference whether the vehicle came with the conductor.
  runs = [
    round_trip((0, 40), (0, 0, 0), held: 55, slowed: 5),
    round_trip((0, 40), (1, 1, 1)),
    round_trip((45, 50), (each(0, 2), 1, 0)),
  ]

  shares = last_shares(runs, [Rule { max_work: 90, rest: 63 }, changeover])
  expect shares
    == [(52, fault(0, 0), 0), (3, fault(0, 1), 0), (3, fault(0, 0), 0), (2, fault(0, 1), 0)]
}

// Driver 0 waits two minutes before the second train to finish a break, and so needs none before
// the third. Holding the first train for ten minutes means that they needn't take it.
fn skipping_a_break(last: Loop) -> List<Loop> {
  [round_trip((0, 60), (0, 0, 0), held: 10), round_trip((88, 102), (1, 0, 1)), last]
}

test "a break is traced to the train that cut short the one that's had with no delays" {
  expect last_shares(skipping_a_break(round_trip((110, 130), (2, 0, 2))), [meal])
    == [(22, fault(0), 0)]
}

test "so it is if they could have left on time, but for a tight turnaround" {
  runs = skipping_a_break(round_trip((102, 108), (1, 0, 2)))
  expect last_shares(runs, [meal], turnaround: 4) == [(4, tight(2), none), (26, fault(0), 0)]
}

test "or to a train that made someone else late for the break that a tight turnaround made due" {
  // With no delays the last train leaves at 80, and its conductor can bear leaving at 82.
  runs = [
    round_trip((0, 50), (0, 0, 0), slowed: 3),
    round_trip((20, 55), (1, 1, 1)),
    round_trip((40, 60), (2, 2, 2)),
    round_trip((60, 98), (2, 0, 1)),
  ]

  expect last_shares(runs, [meal], turnaround: 4)
    == [(4, tight(3), none), (19, tight(3), none), (2, fault(0), 0)]
}

// With no delays, the fourth train waits until 130 for conductor 0 to have a break. Holding the
// third for a minute gives them one sooner, so the fourth leaves at 110 with driver 1, who is off a
// train that's due in at `due_in`.
fn starting_earlier(due_in: Time, slowed: Minutes = 0) -> List<Loop> {
  [
    round_trip((0, 50), (0, 0, 0)),
    round_trip((50, due_in), (1, 1, 1), slowed: slowed),
    round_trip((79, 100), (2, 2, 0), held: 1),
    round_trip((110, 120), (3, 1, 0)),
  ]
}

test "a break stays the plan's if it's only due because a delay let someone start earlier" {
  // Driver 1's spell of work begins at 110 and not at 130.
  runs = starting_earlier(due_in: 60) + [round_trip((145, 215), (4, 1, 4))]
  expect last_shares(runs, [meal]) == [(5, tight(4), none)]
}

test "or because that left no time for the break before" {
  runs = starting_earlier(due_in: 90, slowed: each(0, 10)) + [round_trip((145, 165), (4, 1, 4))]
  expect last_shares(runs, [meal]) == [(5, tight(4), none)]
}

test "but not if a late train had a hand in cutting that one short" {
  (due_in, slowed) = each((75, 6), (90, 11))
  runs = starting_earlier(due_in, slowed) + [round_trip((145, 215), (4, 1, 4))]
  expect last_shares(runs, [meal]) == [(5, fault(1), 1)]
}
