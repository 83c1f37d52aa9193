import random
import ./drawn { position_of, railways }
import ./load { Files, load }
import ./model { Model }
import ./plan { Relief }
import ./roster { Role }
import ./sample {
  Names, renamed, replacing, sample_files, sample_signing_off, sample_with_conductors,
  sample_with_late_drivers, sample_with_vic, with_columns, with_delays, with_more_crew,
  with_sam_late,
}
import ./screen {
  after_keys, at, backspace, click, cover_notes, down, end, escape, evening, frame_of, home, left,
  mid_morning, notes_of, offers_at, opened, page_down, page_up, press, render, right, rows_in,
  rows_of, screen_after, screen_of, sending, single_spaced, table_in, taking_back, up, wheel_down,
  wheel_up,
}
import ./sketch { cover, four_trains, nearly_a_break }
import ./spares { send_in }

test "the day opens at its first departure" {
  screen = screen_after("")
  expect screen.starts_with("06:40 Departure 1 of 42 0 of 814 min lost")
  expect screen.contains("07:18 07:44 2F02 Fellside → Marlow +26 own delay")
  expect screen.contains("07:56 08:21 2S01 Marlow → Saltby +25 driver")
}

test "stepping moves the clock, and counts the minutes lost" {
  expect screen_after(each(right, down, " ")).starts_with("07:44 Departure 2 of 42 26 of")
  expect screen_after(end + right).contains("Departure 42 of 42 814 of 814 min lost")
}

test "rewinding undoes a step, and stops at the start" {
  expect screen_after(each(right + left, left, end + home)) == screen_after("")
}

test "a departure shows which of its vehicle, driver and conductor it waited for" {
  screen = screen_after("  ")
  expect screen.contains("2S01 Marlow 07:56 → Saltby 08:29")
  expect screen.contains("Left at 08:21 and arrived at 08:54, 25 min late.")
  expect screen.contains("Vehicle 156-02 ready starts the day here")
  expect screen.contains("Driver Ann waited 25 min off 2F02, in at 08:16")
  expect screen.contains("Conductor Kofi also not ready off 2F02, in at 08:16")
  expect screen.contains("25 min Driver Ann came in late on 2F02")
  expect screen_after("").contains("Ran on time.")
}

test "an evening train names the morning fault, and who carried it" {
  screen = screen_after(evening)
  expect screen.contains("▸ 14 min Driver Elin came in late on 2F14 (Points failure) 2/2")
  expect screen.contains("From Points failure on 2F02, 07:18 from Fellside, 19 trains back")
  expect screen.contains("Ann → Mo → Carys → Lena → Bashir → Nia → Elin.")
}

test "Enter follows the link, and Backspace comes back" {
  expect screen_after(evening + "\r").contains("2F14 Fellside 18:42 → Marlow 19:14")
  expect screen_after(evening + "\r" + backspace).contains("2S13 Marlow 19:20 → Saltby 19:53")
}

test "o goes to where it began, as Enter does in the end" {
  screen = screen_after(evening + each("o", "\r".repeat(25)[..]))
  expect screen.contains("▸ 26 min Held at Fellside: Points failure")
    and screen.contains("It began on this train.")
}

test "Tab traces another share, and a link keeps to that share's origin" {
  expect screen_after(evening + "\t").contains("From Sheep on the line on 2F12")
  expect screen_after(evening + "\to").contains("▸ 11 min Slowed on the way: Sheep on the line")
}

test "s offers every cover by the spares at the station, with what each would save" {
  expect offers_at(opened(sample_files()), "2F05") == [
    "conductor Tess 2F12 17:19 saves 673 min",
    "conductor Tess 2N08 15:52 saves 619 min",
    "conductor Tess 2F06 11:38 saves 494 min",
    "conductor Tess 2S06 12:54 saves 494 min",
    "conductor Tess 2S12 18:59 saves 494 min",
    "driver Sam 2S06 13:16 saves 404 min",
    "driver Sam 2N06 14:31 saves 182 min",
    "driver Sam 2F06 12:01 saves 115 min",
    "driver Sam 2N08 16:11 saves nothing",
    "driver Sam 2F12 17:37 saves nothing",
  ]

  expect screen_after(mid_morning + "s" + escape) == screen_after(mid_morning)
}

test "it says where the spares are if there's none here" {
  screen = screen_after(" s\r")
  expect screen.contains("Nobody is standing by at this station.")
  expect screen.contains("Sam, driver at Marlow, from 10:00")
  expect screen.contains("Uma, driver at Saltby, from 12:00")
}

test "a spare who's sent in works the train, and isn't offered for it again" {
  screen = screen_after(mid_morning + "s\r")
  expect screen.contains("Conductor Tess ready signs on here at 10:00")
    and screen.contains("Ran on time.")
  expect screen.contains("Relief saves 673 min")
  expect not screen_after(mid_morning + "s\rs").contains("conductor Tess")
}

test "a spare covers two trains, hands back, and covers two more later" {
  once = sending(opened(sample_files()), "Tess", "2F05", "2F06")
  expect once.day().minutes_lost() == 320
  handed_back = screen_of(at(once, "2S05"), "")
  expect handed_back.contains("Conductor Mo ready") and handed_back.contains("Ran on time.")
  expect not offers_at(once, "2N03").any(offer => offer.contains("Tess"))
  expect screen_of(at(once, "2F06"), "s").contains("No spare is here and free to cover this train.")
  expect offers_at(once, "2S11").has("conductor Tess 2S12 18:24 saves 179 min")

  twice = sending(once, "Tess", "2S11", "2S12")
  compared = screen_of(twice, "c")
  expect compared.contains("The whole day 814 141 673")
  expect compared.contains("Points failure on 2F02, 07:18 from Fellside 602 124 478")
  expect compared.contains("Sheep on the line on 2F12, 16:36 from Fellside 206 11 195")
  expect compared.contains("Sticking door on 2N03, 10:54 from Marlow 6 6 0")
  expect compared.contains("Sent conductor Tess from 2F05 at Marlow to 2F06")
  expect compared.contains("Sent conductor Tess from 2S11 at Marlow to 2S12")
  expect after_keys(twice, "u").day().minutes_lost() == 320
  expect after_keys(twice, "uu").day().minutes_lost() == 814
}

test "a spare can be sent again earlier in the day" {
  once = sending(opened(sample_files()), "Tess", "2S11", "2S12")
  expect once.day().minutes_lost() == 527
  expect offers_at(once, "2F05").has("conductor Tess 2F06 11:38 saves 386 min")
  expect sending(once, "Tess", "2F05", "2F06").day().minutes_lost() == 141
}

test "a panel says whom a spare is covering for, and who's taking their duty back" {
  app = sending(sending(opened(sample_files()), "Tess", "2F05", "2F06"), "Sam", "2F05", "2S06")
  expect cover_notes(app, each("2F05", "2F06"))
    == ["Sam is covering for Carys.", "Tess is covering for Mo."]
  expect cover_notes(app, "2S05") == ["Sam is covering for Carys.", "Mo is taking their duty back."]
  expect cover_notes(app, "2N05") == ["Carys is taking their duty back."]
  expect cover_notes(app, each("2N02", "2N03", "2N06", "2N07")).is_empty()
}

test "Mo only takes his duty back after the last of two covers in a row" {
  (first, second) = each((("2F05", "2F06"), ("2S05", "2S06")), (("2S05", "2S06"), ("2F05", "2F06")))
  app = sending(
    sending(opened(sample_files()), "Tess", first.0, first.1),
    "Tess",
    second.0,
    second.1,
  )
  expect cover_notes(app, "2S05") == ["Tess is covering for Mo."]
  expect cover_notes(app, "2N07") == ["Mo is taking their duty back."]
}

test "a spare can cover for another, who then takes the duty back" {
  tess = sending(opened(sample_with_vic()), "Tess", "2F05", "2F12")
  vic = sending(tess, "Vic", "2S05", "2S06")
  expect cover_notes(vic, "2S05") == ["Vic is covering for Tess, on Mo's duty."]
  expect cover_notes(vic, "2N07") == ["Tess is taking their duty back, and covering for Mo."]

  tess_again = sending(vic, "Tess", "2S05", "2S06")
  expect cover_notes(tess_again, "2S05") == ["Tess is covering for Vic, on Mo's duty."]
  expect cover_notes(tess_again, "2N07") == ["Tess is covering for Mo."]
}

test "the list of spares has their hours, and what's left of their covers" {
  app = opened(with_columns(sample_with_vic(), "signs_off", "Tess", "19:30"))
  relieved = sending(sending(app, "Tess", "2F05", "2F12"), "Vic", "2S05", "2S06")
  screen = screen_of(relieved, each("s", "w"))
  expect screen.contains("Tess, conductor at Marlow, 10:00 to 19:30: covers 2F05 to 2F06, 2N07 to")
  expect screen.contains("Vic, conductor at Marlow, from 10:00: covers 2S05 to 2S06 │")

  away = sending(app, "Uma", "2S14", "2S14")
  expect screen_of(away, "s")
    .contains("Uma, driver at Saltby, from 12:00: covers 2S14, then at Marlow")
}

test "a dozen spares are all on the screen, below the best offers" {
  screen = screen_of(at(opened(sample_with_conductors(9)), "2F05"), each("s", "w"))
  expect screen.contains("Christopher Williams {each(0..9)}, conductor at Marlow, from 10:00")
  expect screen.contains("Sam, driver") and screen.contains("Uma, driver")
  expect screen.contains("Tess, conductor") and screen.contains("escape close")
  expect screen.contains("conductor Tess 2F12 17:19 saves 673 min")
}

test "more spares than fit can be scrolled to, and so can more covers" {
  var app = at(opened(sample_with_conductors(17)), "2S11")
  last = "Christopher Williams 16, conductor"
  expect not screen_of(app, "s").contains(last) and screen_of(app, "s").contains("right more")
  expect screen_of(app, "s" + right).contains(last)
  expect screen_of(app, "s" + right + left) == screen_of(app, "s")

  app = sending(after_keys(app, "s\r".repeat(19)), "Uma", "2S14", "2S14")
  expect screen_of(app, "c").contains("The whole day 814")
  expect screen_of(app, "c" + right).contains("Sent driver Uma from 2S14 at Saltby to 2S14")
}

fn covers_by(app: App, spare: Str, train: Str) -> List<Text> {
  offers_at(app, train).filter(offer => offer.contains(" {spare} "))
}

test "a spare may arrive in the minute that they sign off, and no later" {
  in_time = opened(sample_signing_off("Tess", "11:38"))
  expect covers_by(in_time, "Tess", "2F05") == ["conductor Tess 2F06 11:38 saves 494 min"]
  expect not screen_of(at(in_time, "2F05"), "s").contains("No offer")

  too_late = opened(sample_signing_off("Tess", "11:37"))
  expect covers_by(too_late, "Tess", "2F05").is_empty()
  expect screen_of(at(too_late, "2F05"), "s")
    .contains("No offer for Tess, because of Tess's hours (off at 11:37).")
}

test "w keeps to the hours in signs_off, in any case and beside any other column" {
  heading = each("signs_off", "Signs_Off")
  (headings, cells) = each((copy heading, "12:00"), ("{heading},phone", "12:00,555"))
  files = with_columns(sample_files(), headings, "Tess", cells)
  expect rows_of(opened(files), "w")[0]
    == "10:28 2F05 Marlow conductor Tess 2F06 11:38 saves 494 min"
}

test "nobody is offered who would keep another spare past their hours" {
  app = opened(with_sam_late(sample_signing_off("Tess", "11:38")))
  expect covers_by(app, "Sam", "2F05").size == 5
  expect covers_by(app, "Sam", "2F05")[0].ends_with("saves 404 min")

  once = sending(app, "Tess", "2F05", "2F06")
  expect offers_at(once, "2F05").is_empty()
  expect screen_of(once, "s").contains("No offer for Sam, because of Tess's hours (off at 11:38).")
}

// Dee and Cal work T1 to T3 on V1, and Sue is a spare conductor at Aa. The
// arguments are more rows for the files.
fn shuttle(train: Str, crew: Str, duties: Str, rule: Str, delay: Str = "") -> App {
  opened(Files {
    timetable: """
      train,vehicle,from,departs,to,arrives
      T1,V1,Aa,08:00,Bb,08:30
      T2,V1,Bb,08:35,Aa,09:05
      T3,V1,Aa,09:10,Bb,09:40
      {train}
      """,
    crew: "name,role,station,signs_on\nDee,driver,Aa,07:00\nSue,conductor,Aa,07:00\n{crew}",
    duties: "name,train\nDee,T1\nDee,T2\nDee,T3\nCal,T1\nCal,T2\nCal,T3\n{duties}",
    breaks: "role,max_work,break\n{rule}",
    delays: "train,where,minutes,reason\n{delay}",
  })
}

test "a spare stands by where a cover ended, and keeps their breaks over all their trains" {
  app = shuttle(
    train: "T4,V2,Bb,09:45,Aa,10:15",
    crew: "Cal,conductor,Aa,07:00\nEve,driver,Bb,07:00\nFlo,conductor,Bb,07:00",
    duties: "Eve,T4\nFlo,T4",
    rule: "conductor,120,30",
  )

  expect offers_at(app, "T1")
    == ["conductor Sue T2 09:05 saves nothing", "conductor Sue T3 09:40 saves nothing"]
  expect offers_at(app, "T4").is_empty()

  once = sending(app, "Sue", "T1", "T3")
  expect offers_at(once, "T4") == ["conductor Sue T4 10:40 costs 25 min"]
  screen = screen_of(sending(once, "Sue", "T4", "T4"), "c")
  expect screen.starts_with("10:10 ")
    and screen.contains("Tight plan on T4, 09:45 from Bb 0 25 -25")
}

test "someone who's still late when they take their duty back passes that on" {
  app = shuttle(
    train: "T0,V2,Bb,07:20,Aa,07:50",
    crew: "Cal,conductor,Bb,07:00\nEve,driver,Bb,07:00",
    duties: "Eve,T0\nCal,T0",
    rule: "conductor,,5",
    delay: "T0,route,90,Tree",
  )

  expect app.day().minutes_lost() == 345
  expect offers_at(app, "T1")
    == ["conductor Sue T3 09:40 saves 255 min", "conductor Sue T2 09:05 saves 240 min"]
  last = at(sending(app, "Sue", "T1", "T2"), "T3")
  expect screen_of(last, "").contains("Conductor Cal waited 15 min off T0, in at 09:20")
  expect screen_of(last, "").contains("▸ 15 min Conductor Cal came in late on T0 (Tree)")
  expect screen_of(last, "\r").contains("T0 Bb 07:20 → Aa 07:50")
}

test "u takes the spare back, and restores the day" {
  expect screen_after(mid_morning + "s\r" + home + "u") == screen_after(mid_morning)
}

test "w finds the best place in the day, and Enter sends the spare there" {
  expect rows_of(opened(sample_files()), "w")[..3] == [
    "10:28 2F05 Marlow conductor Tess 2F12 17:19 saves 673 min",
    "11:44 2S05 Marlow driver Sam 2S06 12:54 saves 627 min",
    "conductor Tess 2F12 17:19",
  ]

  expect screen_after("w\r") == screen_after(mid_morning + "s\r")
}

test "w finds what s finds, and says so if there's nothing" {
  // Waiting a minute for Sam gives Bo a break, though Uma is there in time.
  app = App.new(nearly_a_break("Sam,driver,Hub,9:20\nUma,driver,Hub,8:00\n"))
  expect screen_of(app, each(" s", "w")).contains("driver Sam two 09:31 saves 24 min")
  expect screen_of(App.new(nearly_a_break("Uma,driver,Hub,8:00\n")), "w")
    .contains("No cover that can be sent would save any time.")
}

test "c compares the minutes lost, by where they began" {
  screen = screen_after("w\rc")
  expect screen.contains("The whole day 814 141 673")
  expect screen.contains("Points failure on 2F02, 07:18 from Fellside 602 124 478")
  expect screen.contains("Sheep on the line on 2F12, 16:36 from Fellside 206 11 195")
  expect screen.contains("Sent conductor Tess from 2F05 at Marlow to 2F12")
  expect screen_after("c").contains("The whole day 814 814 0")
}

const t2_is_tight = "Tight plan on T2, 07:28 from B 2 2 0"

test "a break that only a delay made due is the delay's, though an earlier one was booked short" {
  slowed = opened(four_trains("T3,route,13,Cow"))
  expect rows_of(slowed, "c")[1..] == ["Cow on T3, 08:15 from A 46 46 0", t2_is_tight]
  screen = screen_of(slowed, end)
  expect screen.contains("Left at 09:18 and arrived at 09:41, 33 min late.")
  expect screen.contains("3 min Vehicle V came in late on T3 (Cow)")
  expect screen.contains("▸ 30 min Driver Ann needed an extra 30 min break, as T3 was late (Cow)")
  expect screen_of(slowed, end + "o").contains("╭ T3 A 08:15")

  held = opened(four_trains("T4,start,3,Cow"))
  expect rows_of(held, "c")[1..] == ["Cow on T4, 08:45 from B 20 20 0", t2_is_tight]
  expect screen_of(held, end).contains("Left at 09:05")
}

test "a break that's needed with no delays is still the plan's" {
  t4_is_tight = "Tight plan on T4, 08:45 from B 20 20 0"
  expect rows_of(opened(four_trains("", t4_arrives: "09:15")), "c")[1..]
    == [t4_is_tight, t2_is_tight]
  expect rows_of(opened(four_trains("T3,route,13,Cow", t4_arrives: "09:15")), "c")[1..]
    == ["Cow on T3, 08:15 from A 26 26 0", t4_is_tight, t2_is_tight]
}

test "a break that's had while waiting for someone else counts in the day with no delays" {
  app = opened(Files {
    ..four_trains("T2,route,45,Cow"),
    timetable: """
      train,vehicle,from,departs,to,arrives
      T1,V,A,06:00,B,06:30
      T2,V,B,06:55,A,07:25
      T3,V,A,07:35,B,08:05
      """,
    crew: """
      name,role,station,signs_on
      Ann,driver,A,05:00
      Kofi,conductor,A,05:00
      Lena,conductor,B,07:00
      """,
    duties: "name,train\nAnn,T1\nAnn,T2\nAnn,T3\nKofi,T1\nLena,T2\nLena,T3\n",
  })

  expect rows_of(app, "c")[1..]
    == ["Cow on T2, 06:55 from B 115 115 0", "Tight plan on T2, 06:55 from B 5 5 0"]
  expect screen_of(app, end).contains("Left at 08:45")
}

test "the list shows how late a train was before the spare" {
  expect screen_after("w\r").contains("10:28 10:28 2F05 Marlow → Fellside +23")
}

test "the list shows a lateness of four digits" {
  expect screen_of(opened(with_delays(sample_files(), "2F02,start,1440,Flood\n")), "")
    .contains("07:18 31:18 2F02 Fellside → Marlow +1440 own delay")
}

// Finds the departure's row in the list, by its times and its name.
fn selected_row(app: App) -> Text {
  (booked, trip) = (app.day().plan.trains[app.train], app.day().trips[app.train])
  start = "{clock(booked.departs)} {clock(trip.departs)} {booked.name}"
  rows_of(app, "").first_where(row => row.contains(start)) else panic("no row has {start}")
}

test "no number is cut short, however late the day runs" {
  // The first train loses from one to six digits of minutes, and passes them on.
  (minutes, count) = each((9, 1), (99, 1), (999, 1), (1440, 1), (1440, 7), (1440, 70))
  var app = opened(with_delays(sample_files(), "2F02,route,{minutes},Flood\n".repeat(count)))
  day = app.booked
  for position, train in day.order {
    if position % 6 != 0 { continue }
    app.go_to(position)
    screen = screen_of(app, "")
    if day.lateness(train) > 0 {
      expect selected_row(app).words().has("+{day.lateness(train)}")
    }

    for role in Role.all {
      waited = day.minutes_waited_for(train, role)
      if waited > 0 { expect screen.contains("waited {waited} min") }
    }

    if app.traced is some(place) {
      expect screen.contains("▸ {day.shares[train][place.share].minutes} min ")
    }
  }

  app.start_search()
  some(:offers(_, offers)) = copy app.dialog else panic("the sample is searched at once")
  best = offers[0]
  expect screen_of(app, "").contains("saves {best.saves} min")

  app.accept_offer()
  expect selected_row(app).words().has("+{day.lateness(app.train)}")
  lost = day.minutes_lost()
  expect screen_of(app, "c").contains("The whole day {lost} {lost - best.saves} {best.saves}")
}

test "any keys on any screen leave a day that adds up, and undoing restores it" (
  choices: List<u8>,
  columns: u8,
  rows: u8,
) {
  var app = opened(sample_files()), session = ui.Session.new((columns % 128, rows % 48))
  _ = render(edit session, edit app)
  for choice in choices.first_items(30) {
    events = session.active_events()
    session.send_event(events[choice % events.size])
    _ = render(edit session, edit app)
    if session.has_quit() { break }
    expect app.traced?.train == if app.day().lateness(app.train) > 0 { app.train } else { none }
    expect 0 <= app.minutes_lost_so_far() <= app.day().minutes_lost()
  }

  while not app.trials.is_empty() { app.undo() }
  expect app.day().trips == app.booked.trips
}

test "a name can't send commands to the terminal" {
  text = frame_of(opened(replacing(sample_files(), "Points", "\x1b[2J")), " ", 80).text()
  expect text.contains("failure") and not text.contains("\x1b")
}

test "a line break or a tab in a reason doesn't upset its row" {
  app = opened(with_delays(sample_files(), "2F02,start,26,\"Points\n\tfailure\"\n"))
  expect screen_of(app, "c").contains("│ Points? failure on 2F02, 07:18 from Fellside 606 606 0 │")
}

test "on a drawn day, a departure shows the people, times and waits that the model has" (
  seed: u64,
  pick: u8,
) {
  railway = railways(seed, 1)[0]
  (model, train) = (Model.new(railway), pick % railway.runs.size)
  run = railway.runs[train]
  screen = screen_of(at(opened(railway.files()), run.name), "")

  (left_at, arrived) = model.span(train)
  expect screen.contains(
    if arrived == run.arrives {
      "Ran on time."
    } else {
      "Left at {clock(left_at)} and arrived at {clock(arrived)}, {arrived - run.arrives} min late."
    }
  )

  for role in Role.all {
    waited = model.waited_for(train).count(snag => snag.role() == role)
    verdict: Text = if waited > 0 {
      "waited {waited} min"
    } else if model.was_unready(train, role) {
      "also not ready"
    } else {
      "ready"
    }

    expect screen.contains("{words.role_title(role)} {run.worker(role)} {verdict}")
  }
}

test "whatever is pressed on a drawn day, the open offers are for the day as it stands" (
  seed: u64,
  choices: List<u8>,
) {
  var app = opened(railways(seed, 1)[0].files()), session = ui.Session.new((80, 24))
  keys: List<Text> = [
    "s",
    "w",
    "\r",
    "s\r",
    "u",
    "t",
    "t\r",
    up,
    "c",
    "o",
    "\t",
    right,
    down,
    end,
    escape,
    backspace,
  ]
  for choice in choices.first_items(20) {
    _ = press(edit session, edit app, keys[choice % keys.size])
    if app.dialog is some(:offers(_, offers)) {
      for offer in offers.value {
        expect send_in(app.day(), offer.relief).minutes_lost()
          == app.day().minutes_lost() - offer.saves
      }
    }
  }
}

fn crew_of(app: App, name: Str) -> List<Text> {
  (rosters, train) = (app.day().plan.rosters, position_of(app.day().plan, name))
  [rosters.drivers.member_on(train).name, rosters.conductors.member_on(train).name]
}

test "t shows that an early sending isn't needed, and takes it back" {
  app = sending(sending(opened(sample_files()), "Sam", "2F05", "2S06"), "Tess", "2F05", "2F12")
  expect app.day().minutes_lost() == 141
  expect rows_of(app, "t")
    == ["10:28 driver Sam 2F05 2S06 costs nothing", "10:28 conductor Tess 2F05 2F12 costs 269 min"]
  expect screen_of(app, "t" + up + escape) == screen_of(app, "")
  expect after_keys(app, "t" + up + down + "\r").day().minutes_lost() == 141 + 269

  freed = taking_back(app, 1)
  expect freed.day().minutes_lost() == 141 and crew_of(freed, "2F05") == ["Carys", "Tess"]
  expect notes_of(freed, "c") == ["Sent conductor Tess from 2F05 at Marlow to 2F12"]
  expect cover_notes(freed, "2F05") == ["Tess is covering for Mo."]
  expect cover_notes(freed, "2N05").is_empty()
  expect screen_of(freed, "s").contains("Sam, driver at Marlow, from 10:00 │")
}

test "t goes to the sending's first train, w works from the new day, and u undoes each change" {
  app = sending(sending(opened(sample_files()), "Tess", "2F05", "2F06"), "Tess", "2S11", "2S12")
  expect rows_of(app, "t") == [
    "10:28 conductor Tess 2F05 2F06 costs 386 min",
    "17:14 conductor Tess 2S11 2S12 costs 179 min",
  ]

  freed = taking_back(app, 1)
  screen = screen_of(freed, "")
  expect screen.contains("╭ 2F05 Marlow 10:28") and screen.contains("Left at 10:51")
  expect screen.contains("Conductor Mo waited") and screen.contains("of 527 min lost")
  expect rows_of(freed, "w")[0] == "10:28 2F05 Marlow conductor Tess 2F06 11:38 saves 386 min"
  expect screen_of(freed, "w").contains("saves 386 min┃ │")

  undone = after_keys(freed, "w" + escape + "u")
  expect undone.day().minutes_lost() == 141 and notes_of(undone, "c").size == 2
  expect screen_of(undone, "t") == screen_of(at(app, "2F05"), "t")
  expect after_keys(undone, "u").day().minutes_lost() == 320
  expect after_keys(undone, "uu").day().minutes_lost() == 814
}

test "a whole crew is one sending" {
  app = sending(sending(opened(sample_files()), "Sam", "2S05", "2S06"), "Tess", "2F05", "2F06")
  expect rows_of(app, "t") == [
    "11:44 driver Sam 2S05 2S06 costs 179 min",
    "conductor Tess 2S05 2F12",
    "10:28 conductor Tess 2F05 2F06 costs 46 min",
  ]

  freed = taking_back(app, 1)
  expect crew_of(freed, "2S05") == ["Carys", "Mo"] and freed.day().minutes_lost() == 320
}

test "taking a sending back can save time" {
  sam = sending(opened(with_sam_late(sample_files())), "Sam", "2F05", "2F06")
  app = sending(sam, "Tess", "2F05", "2F12")
  expect app.day().minutes_lost() == 147
  expect rows_of(app, "t")[0] == "10:28 driver Sam 2F05 2F06 saves 6 min"
  expect taking_back(app, 1).day().minutes_lost() == 141
}

test "a spare who covered for another then covers for the booked person" {
  app = sending(sending(opened(sample_with_vic()), "Tess", "2F05", "2F12"), "Vic", "2S05", "2S06")
  expect rows_of(app, "t")[0] == "10:28 conductor Tess 2F05 2F12 costs 673 min"

  freed = taking_back(app, 1)
  expect crew_of(freed, each("2S05", "2S06"))[1] == "Vic" and crew_of(freed, "2F05")[1] == "Mo"
  expect cover_notes(freed, "2S05") == ["Vic is covering for Mo."]
  expect cover_notes(freed, "2N07") == ["Mo is taking their duty back."]
  expect freed.day().minutes_lost() == 814
}

test "a cover doesn't gain the trains that it passed over" {
  // This offer is too far down the list to be on the first screen.
  tess = after_keys(at(opened(sample_with_vic()), "2S05"), "s")
  some(:offers(_, offers)) = tess.dialog else panic("it was opened")
  wanted = Relief { train: tess.train, conductor: cover(5, position_of(tess.day().plan, "2S06")) }
  row = offers.find_where(offer => offer.relief == wanted) else panic("it's offered")
  app = sending(after_keys(tess, down.repeat(row) + "\r"), "Vic", "2F05", "2F12")
  expect rows_of(app, "t")[0] == "11:44 conductor Tess 2S05 2S06 costs nothing"

  freed = taking_back(app, 1)
  expect ["2S05", "2S06"].all(train => crew_of(freed, train)[1] == "Mo")
  expect ["2F05", "2F06", "2N07", "2N08", "2F11", "2F12"].all(
    train => crew_of(freed, train)[1] == "Vic"
  )
  expect freed.day().minutes_lost() == 141
  expect cover_notes(freed, "2S05") == ["Mo is taking their duty back."]
  expect notes_of(freed, "c") == ["Sent conductor Vic from 2F05 at Marlow to 2F12"]
  expect screen_of(freed, "s").contains("from 10:00: covers 2F05 to 2F06, 2N07 to 2F12 │")
}

test "t says so if no sending stands, and is only listed once one has been sent" {
  app = at(opened(sample_files()), "2F05")
  expect not screen_of(app, "").contains("takeback")
  expect screen_of(app, each("t", "t\r")).contains("There is no sending to take back.")
  expect screen_of(app, "t\r" + escape) == screen_of(app, "")

  sent = sending(app, "Tess", "2F05", "2F12")
  freed = taking_back(sent, 0)
  expect screen_of(freed, "").contains("t takeback")
  expect freed.day().minutes_lost() == 814
  expect notes_of(freed, "c") == ["No spare has been sent in."]
  expect screen_of(freed, "").lines()[..22] == screen_of(app, "").lines()[..22]
  expect screen_of(freed, "t").contains("There is no sending to take back.")
  expect after_keys(freed, "u").day().minutes_lost() == 141
}

test "a spare who took their own trains back isn't said to cover for themselves" {
  vic = sending(sending(opened(sample_with_vic()), "Tess", "2F05", "2F12"), "Vic", "2S05", "2S06")
  freed = taking_back(sending(vic, "Tess", "2S05", "2S06"), 1)
  expect cover_notes(freed, each("2S05", "2N07")) == ["Tess is covering for Mo."]
  expect screen_of(freed, "s")
    .contains("Tess, conductor at Marlow, from 10:00: covers 2F05 to 2F12 │")
}

test "the key t is shown whole, whichever other keys are" {
  app = sending(opened(sample_files()), "Uma", "2S14", "2S14")
  keys = each("", right, "  ", "  o", evening, evening + "\r", evening + "\to")
  expect screen_of(app, home + keys).contains("t takeback")
}

// t lists the first of two sendings with this reason, and Enter leaves it standing.
fn expect_refused(app: App, why: Str) {
  expect rows_of(app, "t")[0].ends_with("not possible")
  expect not screen_of(app, "t").contains("Without this sending")
  screen = screen_of(app, "t" + up + each("", "\r"))
  expect screen.contains("│ Without this sending, {why}. │")
    and not screen.contains("enter take back")
  expect screen_of(app, "t" + up + "\r" + escape) == screen_of(app, "")
}

test "a sending stays if it brought a spare to the station of a later one" {
  app = shuttle(
    train: "T4,V2,Bb,09:45,Aa,10:15",
    crew: "Cal,conductor,Aa,07:00\nEve,driver,Bb,07:00\nFlo,conductor,Bb,07:00",
    duties: "Eve,T4\nFlo,T4",
    rule: "",
  )

  twice = sending(sending(app, "Sue", "T1", "T3"), "Sue", "T4", "T4")
  expect_refused(twice, "Sue would be at Aa when T4 leaves Bb")
  expect taking_back(taking_back(twice, 0), 0).sendings().is_empty()
}

test "a sending stays if it freed a spare for another train" {
  vic = sending(sending(opened(sample_with_vic()), "Tess", "2F05", "2F06"), "Vic", "2F05", "2F06")
  app = sending(vic, "Tess", "2N03", "2N04")
  expect rows_of(app, "t")[1].ends_with("not possible")
  expect screen_of(app, "t" + up + "\r").contains("Tess would be on 2F05 and 2N03 at once.")

  // Once Tess's first sending has gone, Vic's can go too.
  freed = taking_back(taking_back(app, 2), 1)
  expect notes_of(freed, "c") == ["Sent conductor Tess from 2N03 at Marlow to 2N04"]
}

test "a sending stays if it gets another spare in before they sign off" {
  tess = sending(opened(sample_signing_off("Sam", "11:38")), "Tess", "2F05", "2F06")
  expect_refused(
    sending(tess, "Sam", "2F05", "2F06"),
    "Sam would arrive after signing off at 11:38",
  )
}

// Each of twelve booked crews comes in late for its second train, which goes on to the station of
// the next. One spare crew is sent to them all, so only the last sending can be taken back.
fn a_dozen_crews() -> App {
  var files = Files {
    timetable: "train,vehicle,from,departs,to,arrives\n",
    crew: "name,role,station,signs_on\n",
    duties: "name,train\n",
    breaks: "role,max_work,break\n",
    delays: "train,where,minutes,reason\n",
  }

  for hour in 10..22 {
    (here, next) = ("Long Station Name {hour}", "Long Station Name {hour + 1}")
    files.timetable.add("A{hour},U{hour},{here},{hour}:00,{here},{hour}:20\n")
    files.timetable.add("B{hour},V{hour},{here},{hour}:20,{next},{hour}:50\n")
    files.crew.add("D{hour},driver,{here},8:00\nC{hour},conductor,{here},8:00\n")
    files.duties.add("D{hour},A{hour}\nD{hour},B{hour}\nC{hour},A{hour}\nC{hour},B{hour}\n")
    files.delays.add("A{hour},route,5,Cows\n")
  }

  files.crew.add("Christopher Williams,driver,Long Station Name 10,8:00\n")
  files.crew.add("Alexandra Richardson,conductor,Long Station Name 10,8:00\n")
  var app = opened(files)
  for hour in 10..22 { app = after_keys(at(app, "B{hour}"), "s\r") }
  app
}

test "a dozen sendings are all on the screen" {
  rows = rows_of(at(opened(sample_with_conductors(1)), "2S11"), "s\r".repeat(12) + "t")
  expect rows.size == 12 and rows.all(row => row.ends_with("2S11 2S12 costs nothing"))
  expect rows[2] == "17:14 conductor Christopher Williams 0 2S11 2S12 costs nothing"
}

test "a dozen whole crews scroll, with the selected one and its reason in full" {
  app = a_dozen_crews()
  for hour in 10..22 {
    keys = up.repeat(21 - hour)
    (rows, screen) = (rows_of(app, "t" + keys), screen_of(app, "t" + keys))
    verdict = if hour == 21 { "costs 5 min" } else { "not possible" }
    expect rows.has("{hour}:20 driver Christopher Williams B{hour} B{hour} {verdict}")
    expect rows.has("conductor Alexandra Richardson B{hour} B{hour}")
    expect screen.contains("escape close")
    if hour < 21 {
      expect screen.replace(" │\n│ ", " ").contains(
        "would be at Long Station Name {hour} when B{hour + 1} leaves Long Station Name {hour + 1}."
      )
    }
  }
}

test "a whole crew isn't cut in half at the foot of w" {
  rows = rows_of(opened(sample_with_late_drivers(7)), "w")
  expect rows.size == 7
    and rows.last() == "09:12 2N01 Marlow conductor Tess 2N02 11:10 saves 332 min"
  expect rows_of(opened(sample_with_late_drivers(7)), "w" + down.repeat(5)).last_items(2)
    == ["15:58 2F11 Marlow driver Sam 2F12 17:19 saves 323 min", "conductor Tess 2F12 17:19"]
}

test "nor at its head" {
  expect rows_of(opened(sample_files()), "w" + down.repeat(each(0..12)))[0].contains(" saves ")
}

test "nor among the covers in c" {
  screen = screen_of(a_dozen_crews(), "c" + right.repeat(each(0..4)))
  expect screen.count("Sent driver") == screen.count("Sent conductor")
}

const list_keys: List<Text> = [
  down,
  down,
  down.repeat(3),
  up,
  page_down,
  page_up,
  home,
  end,
  right,
  left,
]

// For each offer or sending in the open list, what each of its rows has to have.
fn crews_in(app: App) -> List<List<Text>> {
  plan = app.day().plan
  if app.dialog is some(:offers(_, offers)) {
    return offers.map(offer => offer.relief.covers().map(((role, taken)) => {
      "{plan.rosters.of(role).members[taken.spare].name} {plan.trains[taken.last].name} "
    }))
  }

  app.sendings().map(sent => sent.postings().map(((role, posting)) => {
    "{plan.rosters.of(role).members[posting.spare].name} {plan.trains[sent.train].name} "
  }))
}

// Whether the rows are those of whole crews that follow on in the list, with `selected` among them.
fn are_whole(rows: [Text], crews: [List<Text>], selected: Size) -> Bool {
  for first in 0..=selected {
    for last in selected..crews.size {
      wanted = crews[first..=last].flat_map(crew => crew)
      if wanted.size != rows.size { continue }
      if List.filled_by(rows.size, at => rows[at].contains(wanted[at])).all(is_there => is_there) {
        return true
      }
    }
  }

  false
}

// Opens a list, presses each of the keys, and checks the screen after each.
fn expect_whole_crews(take app: App, size: (Int, Int), keys: [Text]) {
  var session = ui.Session.new(size)
  for key in keys {
    frame = press(edit session, edit app, key)
    rows = rows_in(frame)
    if rows.is_empty() and size.1 < 24 { continue }
    crews = crews_in(app)
    expect are_whole(rows, crews, app.choice)
    expect crews[app.choice].all(row => single_spaced(ui.highlighted_text(frame)).contains(row))
  }
}

test "all the way down w and up again, the selected offer is in sight and each is whole" {
  keys: List<Text> = ["w"]
  app = opened(sample_with_late_drivers(each(0, 7)))
  expect_whole_crews(app, (80, 24), keys + List.filled(20, copy down) + List.filled(20, copy up))
}

test "on any screen and after any keys, offers and sendings are whole or out of sight" (seed: u64) {
  var rng = random.new(seed), keys = List<Text>()
  (columns, rows) = (80 + rng.below(40), 1 + rng.below(30))
  for _ in 0..12 { keys.push(list_keys[rng.below(list_keys.size)]) }
  app = opened(sample_with_late_drivers(rng.below(14)))
  expect_whole_crews(app, (columns, rows), [copy "w"] + keys)
  expect_whole_crews(at(app, "2S05"), (columns, rows), [copy "s"] + keys)

  // Some of these are whole crews, and some are one spare.
  sent = after_keys(
    at(sending(sending(app, "Sam", "2S05", "2S06"), "Sam", "2S11", "2S12"), "2F05"),
    "s\r",
  )
  expect_whole_crews(sent, (columns, rows), [copy "t"] + keys)
}

test "on any screen, a dozen whole crews are whole in t and in c, and all can be reached" {
  app = a_dozen_crews()
  for rows in 1..=28 {
    expect_whole_crews(app, (80, rows), [copy "t"] + List.filled(11, copy up) + [copy end])

    var session = ui.Session.new((80, rows)), shown = copy app, seen = Set<Text>()
    for key in [copy "c"] + List.filled(11, copy right) + List.filled(3, copy left) {
      screen = single_spaced(press(edit session, edit shown, key).text().replace("┃", " "))
      trains = screen.words()
        .filter(word => word.size == 3 and word.starts_with("B") and word[2].is_digit())
      expect screen.count("Sent conductor") == screen.count("Sent driver")
      expect trains.size == 4 * screen.count("Sent driver")
      seen.extend(trains.map(name => copy name))
    }

    expect seen.size == 12 or rows < 12
  }
}

test "a list takes the page keys and the mouse" {
  app = after_keys(opened(sample_files()), "w")
  row = screen_of(app, "").lines().find_where(line => line.contains("saves 627 min"))
    else panic("it's listed")
  expect after_keys(app, click(each(row, row + 1))).choice == 1
  expect after_keys(app, click(row + 2)).choice == 2
  expect after_keys(app, down + click(row - 2)).choice == 1
  expect after_keys(app, wheel_down(row).repeat(3) + wheel_up(row)).choice == 2
  expect after_keys(app, page_down).choice == 6 and after_keys(app, page_down + page_up).choice == 0
}

test "the wheel scrolls the spares" {
  app = opened(sample_with_conductors(17))
  expect not screen_of(app, "w" + wheel_down(10)).contains("Sam, driver")
  expect screen_of(app, "w" + wheel_down(10) + wheel_up(10)) == screen_of(app, "w")
}

// At Northern 2F05.
fn northern_day() -> App {
  names = Names { prefix: "Northern ", marlow: "Manchester Piccadilly" }
  at(opened(renamed(sample_with_vic(), names)), "Northern 2F05")
}

test "stations give way to the names of trains and people" {
  app = northern_day()
  expect screen_of(app, "")
    .contains("10:28 10:51 Northern 2F05 Manchester Piccadilly → Fellside +23")
  expect rows_of(app, "s")[..2] == [
    "10:28 Northern 2F05 Manch… conductor Tess Northern 2F12 17:19 saves 673 min",
    "10:28 Northern 2F05 Manch… conductor Vic Northern 2F12 17:19 saves 673 min",
  ]

  expect rows_of(app, "w")[0] == rows_of(app, "s")[0]
  sent = after_keys(app, "s\r")
  expect rows_of(sent, "t") == ["10:28 conductor Tess Northern 2F05 Northern 2F12 costs 673 min"]
  expect screen_of(sent, "c").contains(
    "│ Sent conductor Tess from Northern 2F05 at Manchester Piccadilly │\n│ to Northern 2F12 │"
  )
}

test "so does the rest of a share's sentence" {
  (person, train) = ("Annabel Whitlock", "Northern 2F03x")
  app = opened(replacing(replacing(four_trains("T3,route,13,Cow"), "T3", train), "Ann", person))
  expect screen_of(app, end).contains("▸ 30 min {person} needed an extra 30 … {train} was late 2/2")
}

test "nothing is cut on a wide screen" {
  keys = each("", "s", "w", "s\rt", "s\rc")
  expect not screen_of(northern_day(), keys, columns: 160).contains("…")
}

test "a long reason gives way to its train in c" {
  reason = "Points failure at the north end of Fellside awaiting the engineer"
  app = opened(renamed(sample_files(), Names { points_failure: reason }))
  expect screen_of(app, "c")
    .contains("Points failure at the north end of Fellsid… on 2F02, 07:18 602 602 0")
  expect screen_of(app, "c", columns: 117)
    .contains("{reason} on 2F02, 07:18 from Fellside 602 602 0")
}

// A name that takes that many columns, and may have wide letters.
fn drawn_name(edit rng: random.Rng, initial: Str, columns: Int) -> Text {
  wide = if rng.chance(0.3) { rng.below(columns).floor_div(2) } else { 0 }
  initial + "駅".repeat(wide) + "x".repeat(columns - 1 - 2 * wide)
}

test "trains of up to 14 columns and people of up to 16 are named in full, whatever else is long" (
  seed: u64,
) {
  var rng = random.new(seed)
  longest = rng.chance(0.5)
  prefix = drawn_name(edit rng, "N", if longest { 10 } else { 1 + rng.below(10) })
  sam = drawn_name(edit rng, "S", if longest { 16 } else { 1 + rng.below(16) })
  tess = drawn_name(edit rng, "T", if longest { 16 } else { 1 + rng.below(16) })
  marlow = drawn_name(edit rng, "M", 1 + rng.below(90))
  points_failure = drawn_name(edit rng, "P", 1 + rng.below(90))
  names = Names { prefix, marlow, sam, tess, points_failure }
  app = at(opened(renamed(sample_files(), names)), "{prefix}2S05")
  expect screen_of(app, "").contains("11:44 12:06 {prefix}2S05 ")
  expect screen_of(app, "").contains("off {prefix}2F06")

  // The whole crew is the first offer of s, and the second of w.
  for (keys, row) in [("s", 0), ("w", 1)] {
    rows = rows_of(app, keys)
    expect rows[row].starts_with("11:44 {prefix}2S05 ")
    expect rows[row].ends_with("{sam} {prefix}2S06 12:54 saves 627 min")
    expect screen_of(app, keys).contains(" {tess} {prefix}2F12 17:19")
  }

  sent = after_keys(app, "s\r")
  expect screen_of(sent, "").contains(" {sam} ready")
    and screen_of(sent, "").contains(" {tess} ready")
  expect screen_of(sent, "t").contains(" {sam} {prefix}2S05 {prefix}2S06 costs 627 min")
  expect screen_of(sent, "t").contains(" {tess} {prefix}2S05 {prefix}2F12 ")
  compared = screen_of(sent, "c")
  expect compared.contains(" on {prefix}2F02, ") and compared.contains(" on {prefix}2N03, ")
  expect [sam, tess, "from {prefix}2S05", "to {prefix}2S06", "to {prefix}2F12"].all(
    name => compared.contains(name)
  )
}

test "whatever the names and the screen, no list cuts anything while it has room" (seed: u64) {
  var rng = random.new(seed)
  [prefix, marlow, sam, tess, points_failure] = ["N", "M", "S", "T", "P"].map(
    initial => initial + "x".repeat(rng.below(45))
  )[..] else panic("there are five")
  names = Names { prefix, marlow, sam, tess, points_failure }
  app = at(opened(renamed(sample_files(), names)), "{prefix}2S05")
  columns = 80 + rng.below(100)
  for keys in ["", "s", "w", "s\rt", "s\rc"] {
    table = table_in(frame_of(app, keys, columns))
    expect table.size > 1
    rows = table.map(row => row.pad_end(columns).char_list())
    if not rows.any(row => row.has('…')) { continue }

    // Then no four columns in a row are blank all the way down. The border and the scrollbar are
    // three.
    is_used = List.filled_by(columns, column => rows.any(row => row[column] != ' '))
    expect is_used[1..columns - 2].split_where(used => used).all(gap => gap.size < 4)
  }
}
