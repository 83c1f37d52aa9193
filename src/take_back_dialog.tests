// The sendings that t lists, and taking one back.
import ./app { App }
import ./covers { Relief }
import ./drawn { position_of }
import ./sample { sample_files, sample_signing_off, sample_with_vic, with_sam_late }
import ./screen {
  after_keys, at, cover_notes, down, escape, notes_of, opened, rows_of, screen_of, sending,
  taking_back, up,
}
import ./sketch { cover, shuttle }

fn crew_of(app: App, name: Str) -> List<Text> {
  (rosters, train) = (app.day().plan.rosters, position_of(app.day().plan, name))
  [rosters.drivers.member_on(train).name, rosters.conductors.member_on(train).name]
}

test "t shows that an early sending isn't needed, and takes it back" {
  app = sending(sending(opened(sample_files()), "Sam", "2F05", "2S06"), "Tess", "2F05", "2F12")
  expect app.day().minutes_lost() == 141
  expect rows_of(app, "t")
    == ["10:28 driver Sam 2F05 2S06 costs nothing", "10:28 conductor Tess 2F05 2F12 costs 269 min"]
  expect screen_of(app, "t" + up + escape) == screen_of(app, "")
  expect after_keys(app, "t" + up + down + "\r").day().minutes_lost() == 141 + 269

  freed = taking_back(app, 1)
  expect freed.day().minutes_lost() == 141 and crew_of(freed, "2F05") == ["Carys", "Tess"]
  expect notes_of(freed, "c") == ["Sent conductor Tess from 2F05 at Marlow to 2F12"]
  expect cover_notes(freed, "2F05") == ["Tess is covering for Mo."]
  expect cover_notes(freed, "2N05").is_empty()
  expect screen_of(freed, "s").contains("Sam, driver at Marlow, from 10:00 │")
}

test "t goes to the sending's first train, w works from the new day, and u undoes each change" {
  app = sending(sending(opened(sample_files()), "Tess", "2F05", "2F06"), "Tess", "2S11", "2S12")
  expect rows_of(app, "t") == [
    "10:28 conductor Tess 2F05 2F06 costs 386 min",
    "17:14 conductor Tess 2S11 2S12 costs 179 min",
  ]

  freed = taking_back(app, 1)
  screen = screen_of(freed, "")
  expect screen.contains("╭ 2F05 Marlow 10:28") and screen.contains("Left at 10:51")
  expect screen.contains("Conductor Mo waited") and screen.contains("of 527 min lost")
  expect rows_of(freed, "w")[0] == "10:28 2F05 Marlow conductor Tess 2F06 11:38 saves 386 min"
  expect screen_of(freed, "w").contains("saves 386 min┃ │")

  undone = after_keys(freed, "w" + escape + "u")
  expect undone.day().minutes_lost() == 141 and notes_of(undone, "c").size == 2
  expect screen_of(undone, "t") == screen_of(at(app, "2F05"), "t")
  expect after_keys(undone, "u").day().minutes_lost() == 320
  expect after_keys(undone, "uu").day().minutes_lost() == 814
}

test "a whole crew is one sending" {
  app = sending(sending(opened(sample_files()), "Sam", "2S05", "2S06"), "Tess", "2F05", "2F06")
  expect rows_of(app, "t") == [
    "11:44 driver Sam 2S05 2S06 costs 179 min",
    "conductor Tess 2S05 2F12",
    "10:28 conductor Tess 2F05 2F06 costs 46 min",
  ]

  freed = taking_back(app, 1)
  expect crew_of(freed, "2S05") == ["Carys", "Mo"] and freed.day().minutes_lost() == 320
}

test "taking a sending back can save time" {
  sam = sending(opened(with_sam_late(sample_files())), "Sam", "2F05", "2F06")
  app = sending(sam, "Tess", "2F05", "2F12")
  expect app.day().minutes_lost() == 147
  expect rows_of(app, "t")[0] == "10:28 driver Sam 2F05 2F06 saves 6 min"
  expect taking_back(app, 1).day().minutes_lost() == 141
}

test "a spare who covered for another then covers for the booked person" {
  app = sending(sending(opened(sample_with_vic()), "Tess", "2F05", "2F12"), "Vic", "2S05", "2S06")
  expect rows_of(app, "t")[0] == "10:28 conductor Tess 2F05 2F12 costs 673 min"

  freed = taking_back(app, 1)
  expect crew_of(freed, each("2S05", "2S06"))[1] == "Vic" and crew_of(freed, "2F05")[1] == "Mo"
  expect cover_notes(freed, "2S05") == ["Vic is covering for Mo."]
  expect cover_notes(freed, "2N07") == ["Mo is taking their duty back."]
  expect freed.day().minutes_lost() == 814
}

test "a cover doesn't gain the trains that it passed over" {
  // This offer is too far down the list to be on the first screen.
  tess = after_keys(at(opened(sample_with_vic()), "2S05"), "s")
  some(:offers(_, offers)) = tess.dialog else panic("it was opened")
  wanted = Relief { train: tess.train, conductor: cover(5, position_of(tess.day().plan, "2S06")) }
  row = offers.find_where(offer => offer.relief == wanted) else panic("it's offered")
  app = sending(after_keys(tess, down.repeat(row) + "\r"), "Vic", "2F05", "2F12")
  expect rows_of(app, "t")[0] == "11:44 conductor Tess 2S05 2S06 costs nothing"

  freed = taking_back(app, 1)
  expect ["2S05", "2S06"].all(train => crew_of(freed, train)[1] == "Mo")
  expect ["2F05", "2F06", "2N07", "2N08", "2F11", "2F12"].all(
    train => crew_of(freed, train)[1] == "Vic"
  )
  expect freed.day().minutes_lost() == 141
  expect cover_notes(freed, "2S05") == ["Mo is taking their duty back."]
  expect notes_of(freed, "c") == ["Sent conductor Vic from 2F05 at Marlow to 2F12"]
  expect screen_of(freed, "s").contains("from 10:00: covers 2F05 to 2F06, 2N07 to 2F12 │")
}

test "t says so if no sending stands, and is only listed once one has been sent" {
  app = at(opened(sample_files()), "2F05")
  expect not screen_of(app, "").contains("takeback")
  expect screen_of(app, each("t", "t\r")).contains("There is no sending to take back.")
  expect screen_of(app, "t\r" + escape) == screen_of(app, "")

  sent = sending(app, "Tess", "2F05", "2F12")
  freed = taking_back(sent, 0)
  expect screen_of(freed, "").contains("t takeback")
  expect freed.day().minutes_lost() == 814
  expect notes_of(freed, "c") == ["No spare has been sent in."]
  expect screen_of(freed, "").lines()[..22] == screen_of(app, "").lines()[..22]
  expect screen_of(freed, "t").contains("There is no sending to take back.")
  expect after_keys(freed, "u").day().minutes_lost() == 141
}

test "a spare who took their own trains back isn't said to cover for themselves" {
  vic = sending(sending(opened(sample_with_vic()), "Tess", "2F05", "2F12"), "Vic", "2S05", "2S06")
  freed = taking_back(sending(vic, "Tess", "2S05", "2S06"), 1)
  expect cover_notes(freed, each("2S05", "2N07")) == ["Tess is covering for Mo."]
  expect screen_of(freed, "s")
    .contains("Tess, conductor at Marlow, from 10:00: covers 2F05 to 2F12 │")
}

// t lists the first of two sendings with this reason, and Enter leaves it standing.
fn expect_refused(app: App, why: Str) {
  expect rows_of(app, "t")[0].ends_with("not possible")
  expect not screen_of(app, "t").contains("Without this sending")
  screen = screen_of(app, "t" + up + each("", "\r"))
  expect screen.contains("│ Without this sending, {why}. │")
    and not screen.contains("enter take back")
  expect screen_of(app, "t" + up + "\r" + escape) == screen_of(app, "")
}

test "a sending stays if it brought a spare to the station of a later one" {
  app = opened(
    shuttle(
      train: "T4,V2,Bb,09:45,Aa,10:15",
      crew: "Cal,conductor,Aa,07:00\nEve,driver,Bb,07:00\nFlo,conductor,Bb,07:00",
      duties: "Eve,T4\nFlo,T4",
      rule: "",
    )
  )

  twice = sending(sending(app, "Sue", "T1", "T3"), "Sue", "T4", "T4")
  expect_refused(twice, "Sue would be at Aa when T4 leaves Bb")
  expect taking_back(taking_back(twice, 0), 0).sendings().is_empty()
}

test "a sending stays if it freed a spare for another train" {
  vic = sending(sending(opened(sample_with_vic()), "Tess", "2F05", "2F06"), "Vic", "2F05", "2F06")
  app = sending(vic, "Tess", "2N03", "2N04")
  expect rows_of(app, "t")[1].ends_with("not possible")
  expect screen_of(app, "t" + up + "\r").contains("Tess would be on 2F05 and 2N03 at once.")

  // Once Tess's first sending has gone, Vic's can go too.
  freed = taking_back(taking_back(app, 2), 1)
  expect notes_of(freed, "c") == ["Sent conductor Tess from 2N03 at Marlow to 2N04"]
}

test "a sending stays if it gets another spare in before they sign off" {
  tess = sending(opened(sample_signing_off("Sam", "11:38")), "Tess", "2F05", "2F06")
  expect_refused(
    sending(tess, "Sam", "2F05", "2F06"),
    "Sam would arrive after signing off at 11:38",
  )
}
