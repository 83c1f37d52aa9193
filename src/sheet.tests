fn first_time(text: Str) -> Text {
  (read_sheet("a.csv", text, ["at"]).rows[0].time("at").zero_pad(1)) catch e { e.describe() }
}

test "a file may come from a spreadsheet" {
  expect first_time("\u{feff}Note, At \r\n,\r\n\"a, b\", 1:05 \r\n") == "65"
}

test "a mistake says where it is" {
  expect first_time("") == "a.csv: there's no column called at"
  expect first_time("when\n1:05\n") == "a.csv: there's no column called at"
  expect first_time("at\n\nnoon\n") == "a.csv, line 3: at must be a time from 00:00 to 47:59"
  expect first_time("at,note\n,x\n") == "a.csv, line 2: at is empty"
  expect first_time("at,At\n1:00,1:05\n") == "a.csv, line 1: two columns have the same name"
  expect first_time("at\n1:05,x\n").starts_with("a.csv, line 2: ")
}

test "minutes are whole, and no more than a day" {
  cell = each("-1", "1441", "1.5", "99999999999999999999")
  expect read_sheet("a.csv", "n\n{cell}\n", ["n"]).rows[0].minutes("n") fails Mistake { .. }
  expect read_sheet("a.csv", "n\n1440\n", ["n"]).rows[0].minutes("n") == 1440
}
