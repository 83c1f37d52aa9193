// The offers that s and w list, and sending one.
import extra/term_ui as ui
import ./app { App }
import ./drawn { railways }
import ./sample {
  sample_files, sample_signing_off, sample_with_vic, sample_without_spares, with_columns,
  with_sam_late,
}
import ./screen {
  after_keys, at, backspace, down, end, escape, mid_morning, notes_of, offers_at, opened, press,
  right, rows_of, screen_after, screen_of, sending, up,
}
import ./sketch { nearly_a_break, shuttle }
import ./spares { send_in }

test "s offers every cover by the spares at the station, with what each would save" {
  expect offers_at(opened(sample_files()), "2F05") == [
    "conductor Tess 2F12 17:19 saves 673 min",
    "conductor Tess 2N08 15:52 saves 619 min",
    "conductor Tess 2F06 11:38 saves 494 min",
    "conductor Tess 2S06 12:54 saves 494 min",
    "conductor Tess 2S12 18:59 saves 494 min",
    "driver Sam 2S06 13:16 saves 404 min",
    "driver Sam 2N06 14:31 saves 182 min",
    "driver Sam 2F06 12:01 saves 115 min",
    "driver Sam 2N08 16:11 saves nothing",
    "driver Sam 2F12 17:37 saves nothing",
  ]

  expect screen_after(mid_morning + "s" + escape) == screen_after(mid_morning)
}

test "it says where the spares are if there's none here" {
  screen = screen_after(" s\r")
  expect screen.contains("Nobody is standing by at this station.")
  expect screen.contains("Sam, driver at Marlow, from 10:00")
  expect screen.contains("Uma, driver at Saltby, from 12:00")
}

test "s and w say so if there are no spares" {
  app = opened(sample_without_spares())
  expect notes_of(app, "s") == ["Nobody is standing by at this station.", "There are no spares."]
  expect screen_of(app, "s\r") == screen_of(app, "s")
  expect notes_of(app, "w")
    == ["No cover that can be sent would save any time.", "There are no spares."]
}

test "a spare who's sent in works the train, and isn't offered for it again" {
  screen = screen_after(mid_morning + "s\r")
  expect screen.contains("Conductor Tess ready signs on here at 10:00")
    and screen.contains("Ran on time.")
  expect screen.contains("Relief saves 673 min")
  expect not screen_after(mid_morning + "s\rs").contains("conductor Tess")
}

test "a spare can be sent who costs time, or who saves none" {
  app = opened(sample_files())
  alone =
    offers_at(app, "2S03").find("driver Sam 2S04 11:10 costs 44 min") else panic("he's offered")
  costly = after_keys(at(app, "2S03"), "s" + down.repeat(alone) + "\r")
  expect screen_of(costly, "").lines()[0].ends_with("Relief costs 44 min 122 of 858 min lost")
  expect rows_of(costly, "").has("● 09:38 10:00 2S03 Marlow → Saltby +22 +0 driver")
  expect rows_of(costly, "c")[0] == "The whole day 814 858 -44"
  expect rows_of(costly, "c").has("Tight plan on 2S03, 09:38 from Marlow 0 44 -44")

  expect screen_of(sending(app, "Uma", "2S14", "2S14"), "").contains("Relief saves nothing")
}

test "a spare covers two trains, hands back, and covers two more later" {
  once = sending(opened(sample_files()), "Tess", "2F05", "2F06")
  expect once.day().minutes_lost() == 320
  handed_back = screen_of(at(once, "2S05"), "")
  expect handed_back.contains("Conductor Mo ready") and handed_back.contains("Ran on time.")
  expect not offers_at(once, "2N03").any(offer => offer.contains("Tess"))
  expect screen_of(at(once, "2F06"), "s").contains("No spare is here and free to cover this train.")
  expect offers_at(once, "2S11").has("conductor Tess 2S12 18:24 saves 179 min")

  twice = sending(once, "Tess", "2S11", "2S12")
  compared = screen_of(twice, "c")
  expect compared.contains("The whole day 814 141 673")
  expect compared.contains("Points failure on 2F02, 07:18 from Fellside 602 124 478")
  expect compared.contains("Sheep on the line on 2F12, 16:36 from Fellside 206 11 195")
  expect compared.contains("Sticking door on 2N03, 10:54 from Marlow 6 6 0")
  expect compared.contains("Sent conductor Tess from 2F05 at Marlow to 2F06")
  expect compared.contains("Sent conductor Tess from 2S11 at Marlow to 2S12")
  expect after_keys(twice, "u").day().minutes_lost() == 320
  expect after_keys(twice, "uu").day().minutes_lost() == 814
}

test "a spare can be sent again earlier in the day" {
  once = sending(opened(sample_files()), "Tess", "2S11", "2S12")
  expect once.day().minutes_lost() == 527
  expect offers_at(once, "2F05").has("conductor Tess 2F06 11:38 saves 386 min")
  expect sending(once, "Tess", "2F05", "2F06").day().minutes_lost() == 141
}

test "a spare stands by where a cover ended, and keeps their breaks over all their trains" {
  app = opened(
    shuttle(
      train: "T4,V2,Bb,09:45,Aa,10:15",
      crew: "Cal,conductor,Aa,07:00\nEve,driver,Bb,07:00\nFlo,conductor,Bb,07:00",
      duties: "Eve,T4\nFlo,T4",
      rule: "conductor,120,30",
    )
  )

  expect offers_at(app, "T1")
    == ["conductor Sue T2 09:05 saves nothing", "conductor Sue T3 09:40 saves nothing"]
  expect offers_at(app, "T4").is_empty()

  once = sending(app, "Sue", "T1", "T3")
  expect offers_at(once, "T4") == ["conductor Sue T4 10:40 costs 25 min"]
  screen = screen_of(sending(once, "Sue", "T4", "T4"), "c")
  expect screen.starts_with("10:10 ")
    and screen.contains("Tight plan on T4, 09:45 from Bb 0 25 -25")
}

test "someone who's still late when they take their duty back passes that on" {
  app = opened(
    shuttle(
      train: "T0,V2,Bb,07:20,Aa,07:50",
      crew: "Cal,conductor,Bb,07:00\nEve,driver,Bb,07:00",
      duties: "Eve,T0\nCal,T0",
      rule: "conductor,,5",
      delay: "T0,route,90,Tree",
    )
  )

  expect app.day().minutes_lost() == 345
  expect offers_at(app, "T1")
    == ["conductor Sue T3 09:40 saves 255 min", "conductor Sue T2 09:05 saves 240 min"]
  last = at(sending(app, "Sue", "T1", "T2"), "T3")
  expect screen_of(last, "").contains("Conductor Cal waited 15 min off T0, in at 09:20")
  expect screen_of(last, "").contains("▸ 15 min Conductor Cal came in late on T0 (Tree)")
  expect screen_of(last, "\r").contains("T0 Bb 07:20 → Aa 07:50")
}

test "the list of spares has their hours, and what's left of their covers" {
  app = opened(with_columns(sample_with_vic(), "signs_off", "Tess", "19:30"))
  relieved = sending(sending(app, "Tess", "2F05", "2F12"), "Vic", "2S05", "2S06")
  screen = screen_of(relieved, each("s", "w"))
  expect screen.contains("Tess, conductor at Marlow, 10:00 to 19:30: covers 2F05 to 2F06, 2N07 to")
  expect screen.contains("Vic, conductor at Marlow, from 10:00: covers 2S05 to 2S06 │")

  away = sending(app, "Uma", "2S14", "2S14")
  expect screen_of(away, "s")
    .contains("Uma, driver at Saltby, from 12:00: covers 2S14, then at Marlow")
}

test "w finds the best place in the day, and Enter sends the spare there" {
  expect rows_of(opened(sample_files()), "w")[..3] == [
    "10:28 2F05 Marlow conductor Tess 2F12 17:19 saves 673 min",
    "11:44 2S05 Marlow driver Sam 2S06 12:54 saves 627 min",
    "conductor Tess 2F12 17:19",
  ]

  expect screen_after("w\r") == screen_after(mid_morning + "s\r")
}

test "w finds what s finds, and says so if there's nothing" {
  // Waiting a minute for Sam gives Bo a break, though Uma is there in time.
  app = App.new(nearly_a_break("Sam,driver,Hub,9:20\nUma,driver,Hub,8:00\n"))
  expect screen_of(app, each(" s", "w")).contains("driver Sam two 09:31 saves 24 min")
  expect screen_of(App.new(nearly_a_break("Uma,driver,Hub,8:00\n")), "w")
    .contains("No cover that can be sent would save any time.")
}

fn covers_by(app: App, spare: Str, train: Str) -> List<Text> {
  offers_at(app, train).filter(offer => offer.contains(" {spare} "))
}

test "a spare may arrive in the minute that they sign off, and no later" {
  in_time = opened(sample_signing_off("Tess", "11:38"))
  expect covers_by(in_time, "Tess", "2F05") == ["conductor Tess 2F06 11:38 saves 494 min"]
  expect not screen_of(at(in_time, "2F05"), "s").contains("No offer")

  too_late = opened(sample_signing_off("Tess", "11:37"))
  expect covers_by(too_late, "Tess", "2F05").is_empty()
  expect screen_of(at(too_late, "2F05"), "s")
    .contains("No offer for Tess, because of Tess's hours (off at 11:37).")
}

test "w keeps to the hours in signs_off, in any case and beside any other column" {
  heading = each("signs_off", "Signs_Off")
  (headings, cells) = each((copy heading, "12:00"), ("{heading},phone", "12:00,555"))
  files = with_columns(sample_files(), headings, "Tess", cells)
  expect rows_of(opened(files), "w")[0]
    == "10:28 2F05 Marlow conductor Tess 2F06 11:38 saves 494 min"
}

test "nobody is offered who would keep another spare past their hours" {
  app = opened(with_sam_late(sample_signing_off("Tess", "11:38")))
  expect covers_by(app, "Sam", "2F05").size == 5
  expect covers_by(app, "Sam", "2F05")[0].ends_with("saves 404 min")

  once = sending(app, "Tess", "2F05", "2F06")
  expect offers_at(once, "2F05").is_empty()
  expect screen_of(once, "s").contains("No offer for Sam, because of Tess's hours (off at 11:38).")
}

test "whatever is pressed on a drawn day, the open offers are for the day as it stands" (
  seed: u64,
  choices: List<u8>,
) {
  var app = opened(railways(seed, 1)[0].files()), session = ui.Session.new((80, 24))
  keys: List<Text> = [
    "s",
    "w",
    "\r",
    "s\r",
    "u",
    "t",
    "t\r",
    up,
    "c",
    "o",
    "\t",
    right,
    down,
    end,
    escape,
    backspace,
  ]
  for choice in choices.first_items(20) {
    _ = press(edit session, edit app, keys[choice % keys.size])
    if app.dialog is some(:offers(_, offers)) {
      for offer in offers.value {
        expect send_in(app.day(), offer.relief).minutes_lost()
          == app.day().minutes_lost() - offer.saves
      }
    }
  }
}
