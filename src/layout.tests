const offer: List<List<Part>> = [
  [aside("Fellside")],
  [detail("conductor"), name("Tess")],
  [name("Northern 2F12")],
  [figure("17:19")],
]

fn row_in(cells: [List<Part>], room: Size) -> Text {
  line = cells.map(parts => Cell { parts })
  rows_of([line], cells.map(_ => Column {}), room)[0].map(run => copy run.text).join("")
}

test "a station gives way first, then a role, then the longest name, and a figure last" {
  (room, row) = each(
    (43, "Fellside conductor Tess Northern 2F12 17:19"),
    (42, "Fellsi… conductor Tess Northern 2F12 17:19"),
    (34, "conductor Tess Northern 2F12 17:19"),
    (30, "cond… Tess Northern 2F12 17:19"),
    (24, "Tess Northern 2F12 17:19"),
    (20, "Tess Northern… 17:19"),
    (5, "17:19"),
    (0, ""),
  )

  expect row_in(offer, room) == row
}

test "whatever is in its cells, a row is no wider than its room" (
  cells: List<List<Part>>,
  room: u8,
) {
  expect tui.display_width(row_in(cells, room)) <= room
}

test "nor with letters that are wide, or that join the space beside them" {
  odd: List<Text> = ["駅", "\u{fe0f}", "\u{1f3fd}x", "👩\u{200d}", "\u{301}", "\u{600}", "🇬"]
  parts = [name(odd[each(0..7)]), name(odd[each(0..7)])]
  for room in 0..9 { expect tui.display_width(row_in([parts], room)) <= room }
}
