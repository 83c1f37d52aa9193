// The minutes lost, as c shows them.
import ./sample { sample_files, with_delays }
import ./screen { opened, screen_after, screen_of }

test "c compares the minutes lost, by where they began" {
  screen = screen_after("w\rc")
  expect screen.contains("The whole day 814 141 673")
  expect screen.contains("Points failure on 2F02, 07:18 from Fellside 602 124 478")
  expect screen.contains("Sheep on the line on 2F12, 16:36 from Fellside 206 11 195")
  expect screen.contains("Sent conductor Tess from 2F05 at Marlow to 2F12")
  expect screen_after("c").contains("The whole day 814 814 0")
}

test "a line break or a tab in a reason doesn't upset its row" {
  app = opened(with_delays(sample_files(), "2F02,start,26,\"Points\n\tfailure\"\n"))
  expect screen_of(app, "c").contains("│ Points? failure on 2F02, 07:18 from Fellside 606 606 0 │")
}
