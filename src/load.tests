import ./day { Day }
import ./drawn { Railway, Run, position_of, railways }
import ./sample { replacing, sample_files, sample_plan, sample_signing_off, with_columns }
import ./timetable { Time }

const good = Files {
  timetable: "train,vehicle,from,departs,to,arrives\nback,U1,Bay,24:00,Hub,24:30\nout,U1,Hub,23:20,Bay,23:50\n",
  crew: "name,role,station,signs_on\nAnn,Driver,Hub,23:00\nBo,conductor,Hub,23:00\nCy,driver,Bay,9:00\n",
  duties: "name,train\nAnn,back\nAnn,out\nBo,out\nBo,back\n",
  breaks: "role,max_work,break\ndriver,,5\ndriver,240,30\nvehicle,,4\nconductor,,0\n",
  delays: "train,where,minutes,reason\nout,route,12,Cows\n",
}

fn refusal(files: Files) -> Text {
  _ = load(files) catch e { return e.describe() }
  "accepted"
}

test "the files may be in any order, and run past midnight" {
  plan = load(good)
  expect plan.trains.map(train => (train.name, train.departs)) == [("out", 1400), ("back", 1440)]
  expect plan.trains[0].delays == [Delay { stage: :route, minutes: 12, reason: "Cows" }]
  expect Role.all.map(role => plan.rosters.of(role).member_on(1).name) == ["U1", "Ann", "Bo"]
  expect plan.rosters.drivers.members[1] == Member { name: "Cy", station: "Bay", starts: 540 }
  expect plan.rosters.drivers.rules
    == [Rule { max_work: 240, rest: 30 }, Rule { max_work: 0, rest: 5 }]
  expect plan.rosters.vehicles.rules == [Rule { max_work: 0, rest: 4 }]
  expect plan.rosters.conductors.rules.is_empty()
}

test "a wrong timetable is refused" {
  (row, message) = each(
    ("out,U2,Hub,1:00,Bay,2:00", ", line 4: there's already a train called out"),
    ("x,U2,Hub,23:50,Bay,0:10", ", line 4: arrives must be after departs"),
    ("x,U2,Hub,1:00,Bay,1:00", ", line 4: arrives must be after departs"),
    (
      "x,U1,Hub,24:29,Bay,25:00",
      ": U1 is booked on x from Hub at 24:29, but is on back until 24:30",
    ),
    ("x,U1,Bay,25:00,Hub,26:00", ": U1 is booked on x from Bay at 25:00, but is at Hub"),
  )

  expect refusal(Files { ..good, timetable: good.timetable + row })
    .starts_with("timetable.csv{message}")
}

test "so is an empty one" {
  expect refusal(Files { ..good, timetable: good.timetable.lines()[0] })
    == "timetable.csv: there are no trains"
}

test "a wrong crew list is refused" {
  (row, message) = each(
    ("Ann,conductor,Hub,1:00", "there's already someone called Ann"),
    ("Di,cook,Hub,1:00", "role must be driver, conductor or vehicle"),
    ("U2,vehicle,Hub,1:00", "vehicles belong in timetable.csv"),
  )

  expect refusal(Files { ..good, crew: good.crew + row }) == "crew.csv, line 5: {message}"
}

test "signs_off has to be a time after signs_on, unless it's empty" {
  (time, verdict) = each(
    ("soon", "crew.csv, line 13: signs_off must be a time from 00:00 to 47:59"),
    ("48:00", "crew.csv, line 13: signs_off must be a time from 00:00 to 47:59"),
    ("10:00", "crew.csv, line 13: signs_off must be after signs_on"),
    ("9:59", "crew.csv, line 13: signs_off must be after signs_on"),
    ("10:01", "accepted"),
    (" ", "accepted"),
  )

  expect refusal(sample_signing_off("Tess", time)).starts_with(verdict)
}

test "it's checked for booked crew too, but changes nothing else for them" {
  expect refusal(sample_signing_off("Mo", "9:02")).starts_with("crew.csv, line 9: signs_off must")
  expect Day.new(load(sample_signing_off("Mo", "10:00"))).minutes_lost() == 814
}

test "without signs_off, a column that has anything in it is refused by its heading" {
  (headings, cells, named) = each(
    ("signs off", "12:00", `column "signs off"`),
    (" Signs Off ,notes", "12:00,", `column "Signs Off"`),
    ("phone,ends", "555,12:00", `column "phone" and column "ends"`),
    (",", "12:00,", "column 5"),
  )

  expect refusal(with_columns(sample_files(), headings, "Tess", cells))
    == "crew.csv: there's no column called signs_off, so any hours in {named} would be lost "
      + "(if nobody has hours, an empty signs_off column will do)"
}

test "an empty column is let be, and so is any beside signs_off" {
  (headings, cells) = each(("", ""), (",", " ,"), ("signs off", ""), ("signs_off,phone", ",555"))
  expect load(with_columns(sample_files(), headings, "Tess", cells)).rosters
    == sample_plan().rosters
}

test "a spare at a station that no train uses is refused" {
  expect refusal(replacing(sample_files(), "Tess,conductor,Marlow", "Tess,conductor,marlow"))
    == "crew.csv, line 13: Tess is a spare at marlow, but no train leaves from there or arrives there"
}

test "it's enough that a train arrives at the spare's station" {
  expect refusal(Files {
    ..good,
    timetable: good.timetable.replace("back,U1,Bay,24:00,Hub,24:30\n", ""),
    duties: "name,train\nAnn,out\nBo,out\n",
  }) == "accepted"
}

test "wrong duties are refused" {
  (from, to, message) = each(
    ("Ann,out", "Di,out", ", line 3: Di isn't in crew.csv"),
    ("Ann,out", "Ann,up", ", line 3: up isn't in timetable.csv"),
    ("Bo,out", "Cy,out", ", line 4: out already has a driver, Ann"),
    ("Bo,back", "", ": back has no conductor"),
    ("Ann,out", "Cy,out", ": Cy is booked on out from Hub at 23:20, but is at Bay"),
  )

  expect refusal(Files { ..good, duties: good.duties.replace(from, to) }) == "duties.csv{message}"
}

test "a limit that one train would break is refused" {
  expect refusal(Files { ..good, breaks: good.breaks + "conductor,30,10" }) == "accepted"
  expect refusal(Files { ..good, breaks: good.breaks + "conductor,29,10" })
    == "breaks.csv, line 6: out runs for 30 minutes, which is over this limit"
}

test "a wrong delay is refused" {
  (row, message) = each(
    ("up,start,1,Cows", "up isn't in timetable.csv"),
    ("out,end,1,Cows", "where must be start or route"),
  )

  expect refusal(Files { ..good, delays: good.delays + row }) == "delays.csv, line 3: {message}"
}

test "a wrong delay is named before a spare's station, and that before a wrong rule" {
  misspelled = replacing(sample_files(), "Tess,conductor,Marlow", "Tess,conductor,marlow")
  files = Files { ..misspelled, breaks: misspelled.breaks + "cook,,5\n" }
  expect refusal(files)
    == "crew.csv, line 13: Tess is a spare at marlow, but no train leaves from there or arrives there"
  expect refusal(Files { ..files, delays: files.delays + "9Z99,start,5,Snow\n" })
    == "delays.csv, line 5: 9Z99 isn't in timetable.csv"
}

test "the drivers' duties and rules are checked before the conductors'" {
  breaks = good.breaks + "conductor,,soon\ndriver,,later\n"
  expect refusal(Files { ..good, breaks }).starts_with("breaks.csv, line 7: break must be")
  expect refusal(Files { ..good, breaks, duties: good.duties.replace("Ann,back", "") })
    == "duties.csv: back has no driver"
}

test "damaged files never crash it" (which: u8, at: u8, removed: u8, added: Text) {
  var texts = [good.timetable, good.crew, good.duties, good.breaks, good.delays]
  text = copy texts[which % 5]
  from = at % text.size
  texts[which % 5] = text[..from] + added + text[min(from + removed % 8, text.size)..]
  [timetable, crew, duties, breaks, delays] = texts
  _ = refusal(Files { timetable, crew, duties, breaks, delays })
}

test "each train, delay, duty, sign-on time and rule reaches the right place" (seed: u64) {
  for order, railway in railways(seed) {
    plan = load(railway.files(order))
    expect plan.trains.size == railway.runs.size
    expect plan.trains.map(train => train.departs).is_sorted()
    for run in railway.runs {
      position = position_of(plan, run.name)
      Run { name, from, departs, to, arrives, delays, .. } = run
      expect plan.trains[position] == Train { name, from, departs, to, arrives, delays }
      for role in Role.all {
        expect plan.rosters.of(role).member_on(position).name == run.worker(role)
      }
    }

    for role in Role.all {
      roster = plan.rosters.of(role)
      members = railway.workers.filter(worker => worker.role == role).map(worker => Member {
        name: worker.name,
        station: worker.station,
        starts: worker.signs_on,
        ends: worker.signs_off.map(time => Time(time)),
      })

      expect roster.members.sorted_by(each => each.name[..])
        == members.sorted_by(each => each.name[..])
      expect roster.rules == railway.rules_for(role).sorted_by(rule => -rule.rest)
    }
  }
}

// Follows each worker through their day, as it was booked.
fn can_be_worked(railway: Railway) -> Bool {
  railway.workers.all(worker => {
    duty = railway.runs.filter(run => run.team.has(worker.name))
    var station = worker.station, free = 0
    for at, run in duty {
      // A vehicle starts wherever its first train does.
      is_there = run.from == station or (at == 0 and worker.role is :vehicle)
      if not is_there or run.departs < free { return false }
      (station, free) = (run.to, run.arrives)
    }

    true
  })
}

test "a train can be given to someone else just if everyone can still work their day" (
  seed: u64,
  pick: u8,
) {
  for order, railway in railways(seed, 3) {
    at = pick % railway.runs.size
    for worker in railway.workers {
      var changed = copy railway
      changed.runs[at].team[Int(worker.role)] = worker.name
      verdict = refusal(changed.files(order))
      expect if can_be_worked(changed) {
        verdict == "accepted"
      } else {
        verdict.contains(" is booked on ")
      }
    }
  }
}

test "whatever the hours are headed, they reach the plan or the file is refused" (
  seed: u64,
  at: u8,
  removed: u8,
  added: Text,
) {
  right = "signs_off"
  from = at % right.size
  heading = right[..from] + added + right[min(from + removed, right.size)..]
  for railway in railways(seed, 3) {
    files = railway.files()
    crew = files.crew.replace(right, "\"{heading.replace("\"", "\"\"")}\"")
    plan = load(Files { ..files, crew }) catch e {
      expect e.file == "crew.csv" and heading != right
      continue
    }

    expect plan.rosters == load(files).rosters
  }
}

test "whoever is moved to another station, the day is only accepted if a train goes there" (
  seed: u64,
  pick: u8,
) {
  for railway in railways(seed, 3) {
    used = railway.runs.flat_map(run => [copy run.from, copy run.to])
    known = used[pick % used.size]
    stations: List<Text> = [known, known.lower_ascii(), "{known}s", known[1..], "Ynys Môn"]
    for at, worker in railway.workers {
      if worker.role is :vehicle { continue }
      for station in stations {
        var moved = copy railway
        moved.workers[at].station = station
        verdict = refusal(moved.files())
        expect if used.has(station) and can_be_worked(moved) {
          verdict == "accepted"
        } else {
          verdict.contains("{worker.name} ") and verdict.contains(" at {station}")
        }
      }
    }
  }
}
