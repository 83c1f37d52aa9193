// Extra breaks, as the panel and c show them. blame.tests has each case of the rule, in shares.
import ./load { Files }
import ./screen { end, opened, rows_of, screen_of }
import ./sketch { four_trains }

const t2_is_tight = "Tight plan on T2, 07:28 from B 2 2 0"

test "a break that only a delay made due is the delay's, though an earlier one was booked short" {
  slowed = opened(four_trains("T3,route,13,Cow"))
  expect rows_of(slowed, "c")[1..] == ["Cow on T3, 08:15 from A 46 46 0", t2_is_tight]
  screen = screen_of(slowed, end)
  expect screen.contains("Left at 09:18 and arrived at 09:41, 33 min late.")
  expect screen.contains("3 min Vehicle V came in late on T3 (Cow)")
  expect screen.contains("▸ 30 min Driver Ann needed an extra 30 min break, as T3 was late (Cow)")
  expect screen_of(slowed, end + "o").contains("╭ T3 A 08:15")

  held = opened(four_trains("T4,start,3,Cow"))
  expect rows_of(held, "c")[1..] == ["Cow on T4, 08:45 from B 20 20 0", t2_is_tight]
  expect screen_of(held, end).contains("Left at 09:05")
}

test "a break that's needed with no delays is still the plan's" {
  t4_is_tight = "Tight plan on T4, 08:45 from B 20 20 0"
  expect rows_of(opened(four_trains("", t4_arrives: "09:15")), "c")[1..]
    == [t4_is_tight, t2_is_tight]
  expect rows_of(opened(four_trains("T3,route,13,Cow", t4_arrives: "09:15")), "c")[1..]
    == ["Cow on T3, 08:15 from A 26 26 0", t4_is_tight, t2_is_tight]
}

test "a break that's had while waiting for someone else counts in the day with no delays" {
  app = opened(Files {
    ..four_trains("T2,route,45,Cow"),
    timetable: """
      train,vehicle,from,departs,to,arrives
      T1,V,A,06:00,B,06:30
      T2,V,B,06:55,A,07:25
      T3,V,A,07:35,B,08:05
      """,
    crew: """
      name,role,station,signs_on
      Ann,driver,A,05:00
      Kofi,conductor,A,05:00
      Lena,conductor,B,07:00
      """,
    duties: "name,train\nAnn,T1\nAnn,T2\nAnn,T3\nKofi,T1\nLena,T2\nLena,T3\n",
  })

  expect rows_of(app, "c")[1..]
    == ["Cow on T2, 06:55 from B 115 115 0", "Tight plan on T2, 06:55 from B 5 5 0"]
  expect screen_of(app, end).contains("Left at 08:45")
}

// Ann's changeover before T3 is booked ten minutes short, which makes T4's vehicle late. Flo can
// bear T4 leaving twelve minutes late.
fn after_a_tight_train(delay: Str) -> Files {
  Files {
    timetable: """
      train,vehicle,from,departs,to,arrives
      T1,V1,A,06:00,B,06:30
      T2,V2,B,06:02,A,06:50
      T3,V1,B,06:30,A,07:00
      T4,V1,A,07:00,B,07:30
      """,
    crew: """
      name,role,station,signs_on
      Ann,driver,A,05:00
      Kofi,conductor,A,05:00
      Eve,driver,B,05:00
      Flo,conductor,B,05:00
      """,
    duties: "name,train\nAnn,T1\nAnn,T3\nKofi,T1\nKofi,T3\nEve,T2\nEve,T4\nFlo,T2\nFlo,T4\n",
    breaks: "role,max_work,break\ndriver,,10\nconductor,100,30\n",
    delays: "train,where,minutes,reason\n{delay}",
  }
}

test "an earlier train's tight plan can be charged with a break that isn't needed with no delays" {
  undelayed = opened(after_a_tight_train(""))
  expect screen_of(undelayed, end).contains("Left at 07:10")
  expect rows_of(undelayed, "c")[1..] == ["Tight plan on T3, 06:30 from B 20 20 0"]

  slowed = opened(after_a_tight_train("T1,route,3,Cow"))
  expect screen_of(slowed, end).contains("Left at 07:20")
  expect screen_of(slowed, end).contains(" 7 min Conductor Flo needed an extra 30 min break")
  expect rows_of(slowed, "c")[1..]
    == ["Tight plan on T3, 06:30 from B 27 27 0", "Cow on T1, 06:00 from A 9 9 0"]
}
