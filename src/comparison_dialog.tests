// The minutes lost, as c shows them.
import ./sample { sample_files, with_delays }
import ./screen { after_keys, evening, notes_of, opened, rows_of, screen_after, screen_of }

test "c compares the minutes lost, by where they began" {
  screen = screen_after("w\rc")
  expect screen.contains("The whole day 814 141 673")
  expect screen.contains("Points failure on 2F02, 07:18 from Fellside 602 124 478")
  expect screen.contains("Sheep on the line on 2F12, 16:36 from Fellside 206 11 195")
  expect screen.contains("Sent conductor Tess from 2F05 at Marlow to 2F12")
  expect screen_after("c").contains("The whole day 814 814 0")
}

test "a line break or a tab in a reason doesn't upset its row" {
  app = opened(with_delays(sample_files(), "2F02,start,26,\"Points\n\tfailure\"\n"))
  expect screen_of(app, "c").contains("│ Points? failure on 2F02, 07:18 from Fellside 606 606 0 │")
}

test "the example in README.md runs as shown" {
  expect screen_after(evening).contains("╭ 2S13 Marlow 19:20 → Saltby")
  expect screen_after(evening + "o").contains("Held at Fellside: Points failure")

  app = after_keys(opened(sample_files()), evening + "ow\r")
  expect rows_of(app, "c") == [
    "The whole day 814 141 673",
    "Points failure on 2F02, 07:18 from Fellside 602 124 478",
    "Sheep on the line on 2F12, 16:36 from Fellside 206 11 195",
    "Sticking door on 2N03, 10:54 from Marlow 6 6 0",
  ]

  expect notes_of(app, "c") == ["Sent conductor Tess from 2F05 at Marlow to 2F12"]
}
