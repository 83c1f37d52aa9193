import ./comparison { compare }
import ./day { Day }
import ./drawn { position_of }
import ./load { Files, load }
import ./roster { Role }
import ./sample { replacing, sample_files, with_delays }
import ./words { origin_title }

const door_and_signal = "T1,start,20,Door fault\nT1,route,2,Signal\n"

// T1 is followed by the trains in `later`, which are rows of the timetable. Dee and Cal work them
// all, unless `others` has another driver and conductor for one.
fn day_after_t1(
  later: [Str],
  rules: Str = "driver,,5\n",
  delays: Str = door_and_signal,
  others: [(Str, Str, Str)] = [],
) -> Day {
  var timetable = "train,vehicle,from,departs,to,arrives\nT1,V1,Aa,08:00,Bb,08:30\n"
  var duties = "name,train\nDee,T1\nCal,T1\n"
  for row in later {
    train = row.cut(',').0
    (_, driver, conductor) = others.first_where(crew => crew.0 == train) else (train, "Dee", "Cal")
    timetable.add("{row}\n")
    duties.add("{driver},{train}\n{conductor},{train}\n")
  }

  crew = """
    name,role,station,signs_on
    Dee,driver,Aa,07:00
    Cal,conductor,Aa,07:00
    Eve,driver,Bb,07:00
    Flo,conductor,Bb,07:00
    """
  breaks = "role,max_work,break\n{rules}"
  Day.new(load(Files {
    timetable,
    crew,
    duties,
    breaks,
    delays: "train,where,minutes,reason\n{delays}",
  }))
}

// The lines of the comparison.
fn totals(day: Day) -> Text {
  compare(day, day).map(tally => "{origin_title(day, tally.origin)} {tally.before}").join(", ")
}

// The train's minutes by origin, from oldest to newest, whoever carried them.
fn origins(day: Day, name: Str) -> Text {
  day.shares[position_of(day.plan, name)]
    .chunks_by(share => share.blame.origin)
    .map(run => "{origin_title(day, run[0].blame.origin)} {run.sum(share => share.minutes)}")
    .join(", ")
}

// The minutes that the train waited for its vehicle, its driver and its conductor.
fn waits(day: Day, name: Str) -> List<Int> {
  Role.all.map(role => day.minutes_waited_for(position_of(day.plan, name), role))
}

// Each of the train's shares, with who is charged.
fn charges(day: Day, name: Str) -> List<Text> {
  day.shares[position_of(day.plan, name)].map(share => {
    who = if share.blame.cause is :member(role, _) { role.name } else { "own" }
    "{who}: {origin_title(day, share.blame.origin)} {share.minutes}"
  })
}

const t2 = "T2,V1,Bb,08:35,Aa,09:05"

test "a two-minute delay isn't blamed for most of the day" {
  files = replacing(sample_files(), "vehicle,,5", each("vehicle,,3", "vehicle,,5"))
  day = Day.new(load(with_delays(files, "2F02,start,26,Points failure\n2S01,route,2,Signal\n")))
  expect totals(day) == "Points failure 606, Signal 60"
  expect origins(day, "2F16") == "Points failure 15, Signal 2"
}

test "nor for the breaks that another delay had already made due" {
  points = "2S05,start,20,Points failure\n"
  expect totals(Day.new(load(with_delays(sample_files(), points)))) == "Points failure 949"
  expect totals(Day.new(load(with_delays(sample_files(), "{points}2S05,route,2,Signal\n"))))
    == "Points failure 973, Signal 28"
}

test "the sample's minutes have these origins" {
  expect totals(Day.new(load(sample_files())))
    == "Points failure 602, Sheep on the line 206, Sticking door 6"
}

test "a delay doesn't grow as a vehicle and its driver shuttle" {
  day = day_after_t1([
    t2,
    "T3,V1,Aa,09:10,Bb,09:40",
    "T4,V1,Bb,09:45,Aa,10:15",
    "T5,V1,Aa,10:20,Bb,10:50",
    "T6,V1,Bb,10:55,Aa,11:25",
  ])

  train = each("T2", "T3", "T4", "T5", "T6")
  expect waits(day, train) == [17, 5, 0] and origins(day, train) == "Door fault 20, Signal 2"
  expect totals(day) == "Door fault 120, Signal 12"
}

test "all three who come off a train pass its minutes on once" {
  day = day_after_t1([t2], "vehicle,,3\ndriver,,4\nconductor,,5\n")
  expect waits(day, "T2") == [20, 1, 1] and totals(day) == "Door fault 40, Signal 4"
}

test "minutes that are passed on together keep their order" {
  day = day_after_t1([t2, "T3,V1,Aa,09:29,Bb,09:59"])
  expect origins(day, "T3") == "Door fault 1, Signal 2" and totals(day) == "Door fault 41, Signal 6"
}

test "waiting beyond the last train's lateness is the plan's fault" {
  day = day_after_t1([t2], "vehicle,,5\ndriver,,6\n", "T1,start,20,Door fault\n")
  expect charges(day, "T2") == ["vehicle: Door fault 20", "driver: Tight plan 1"]
  expect day.shares[1][1].blame.origin.train == 1 and totals(day) == "Door fault 40, Tight plan 1"
}

test "a delay that comes by way of two trains is counted once" {
  day = day_after_t1(
    ["T2,V1,Bb,08:30,Cc,09:05", "T3,V2,Bb,08:35,Cc,09:05", "T4,V1,Cc,09:10,Aa,09:40"],
    others: [("T2", "Eve", "Flo")],
  )

  expect day.lateness(each(0..4)) == 22 and waits(day, "T4") == [17, 5, 0]
  expect charges(day, "T4")
    == ["vehicle: Door fault 15", "vehicle: Signal 2", "driver: Door fault 5"]
  expect totals(day) == "Door fault 80, Signal 8"
}

test "a minute that has already come by way of another train gives way to an older one" {
  // T2 has only the signal's minutes. T3 has those, and older ones from the door.
  day = day_after_t1(
    ["T2,V1,Bb,08:50,Cc,09:10", "T3,V2,Bb,08:35,Cc,09:05", "T4,V1,Cc,09:10,Aa,09:40"],
    others: [("T2", "Eve", "Flo")],
  )

  expect origins(day, "T2") == "Signal 2" and origins(day, "T3") == "Door fault 20, Signal 2"
  expect charges(day, "T4") == ["vehicle: Signal 2", "driver: Door fault 20"]
}

test "with no older one left, the changeover was too short anyway" {
  day = day_after_t1(
    ["T2,V1,Bb,08:30,Cc,09:10", "T3,V2,Bb,08:35,Cc,09:08", "T4,V1,Cc,09:10,Aa,09:40"],
    others: [("T2", "Eve", "Flo")],
  )

  expect charges(day, "T4")
    == ["vehicle: Door fault 20", "vehicle: Signal 2", "driver: Tight plan 3"]
}

test "two off one train pass on its newest minutes, though a third is waited for between them" {
  day = day_after_t1(
    ["T2,V2,Bb,07:00,Bb,08:30", "T3,V1,Bb,08:50,Aa,09:20"],
    "conductor,,9\n",
    "{door_and_signal}T2,route,30,Sheep\n",
    [("T2", "Eve", "Flo"), ("T3", "Eve", "Cal")],
  )

  expect charges(day, "T3")
    == ["vehicle: Door fault 1", "vehicle: Signal 1", "driver: Sheep 8", "conductor: Signal 1"]
}

test "and they keep its order if the third brings the same delays" {
  day = day_after_t1(
    ["T2,V1,Bb,08:39,Cc,09:09", "T3,V2,Bb,08:30,Cc,09:13", "T4,V1,Cc,09:30,Aa,09:50"],
    "conductor,,9\n",
    "T1,start,20,Door fault\nT1,route,4,Signal\n",
    [("T2", "Eve", "Cal"), ("T3", "Dee", "Flo")],
  )

  expect origins(day, each("T2", "T3")) == "Door fault 20, Signal 4"
  expect charges(day, "T4") == [
    "vehicle: Door fault 3",
    "driver: Door fault 3",
    "driver: Signal 1",
    "conductor: Door fault 2",
    "conductor: Signal 3",
  ]
}
