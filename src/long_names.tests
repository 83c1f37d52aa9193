// What gives way on the screen when names are long.
import random
import ./app { App }
import ./sample { Names, renamed, replacing, sample_files, sample_with_vic }
import ./screen { after_keys, at, end, frame_of, opened, rows_of, screen_of, table_in }
import ./sketch { four_trains }

// At Northern 2F05.
fn northern_day() -> App {
  names = Names { prefix: "Northern ", marlow: "Manchester Piccadilly" }
  at(opened(renamed(sample_with_vic(), names)), "Northern 2F05")
}

test "stations give way to the names of trains and people" {
  app = northern_day()
  expect screen_of(app, "")
    .contains("10:28 10:51 Northern 2F05 Manchester Piccadilly → Fellside +23")
  expect rows_of(app, "s")[..2] == [
    "10:28 Northern 2F05 Manch… conductor Tess Northern 2F12 17:19 saves 673 min",
    "10:28 Northern 2F05 Manch… conductor Vic Northern 2F12 17:19 saves 673 min",
  ]

  expect rows_of(app, "w")[0] == rows_of(app, "s")[0]
  sent = after_keys(app, "s\r")
  expect rows_of(sent, "t") == ["10:28 conductor Tess Northern 2F05 Northern 2F12 costs 673 min"]
  expect screen_of(sent, "c").contains(
    "│ Sent conductor Tess from Northern 2F05 at Manchester Piccadilly │\n│ to Northern 2F12 │"
  )
}

test "the rest of a share's sentence gives way to its names" {
  (person, train) = ("Annabel Whitlock", "Northern 2F03x")
  app = opened(replacing(replacing(four_trains("T3,route,13,Cow"), "T3", train), "Ann", person))
  expect screen_of(app, end).contains("▸ 30 min {person} needed an extra 30 … {train} was late 2/2")
}

test "nothing is cut on a wide screen" {
  keys = each("", "s", "w", "s\rt", "s\rc")
  expect not screen_of(northern_day(), keys, columns: 160).contains("…")
}

test "a long reason gives way to its train in c" {
  reason = "Points failure at the north end of Fellside awaiting the engineer"
  app = opened(renamed(sample_files(), Names { points_failure: reason }))
  expect screen_of(app, "c")
    .contains("Points failure at the north end of Fellsid… on 2F02, 07:18 602 602 0")
  expect screen_of(app, "c", columns: 117)
    .contains("{reason} on 2F02, 07:18 from Fellside 602 602 0")
}

// A name that takes that many columns, and may have wide letters.
fn drawn_name(edit rng: random.Rng, initial: Str, columns: Int) -> Text {
  wide = if rng.chance(0.3) { rng.below(columns).floor_div(2) } else { 0 }
  initial + "駅".repeat(wide) + "x".repeat(columns - 1 - 2 * wide)
}

test "trains of up to 14 columns and people of up to 16 are named in full, whatever else is long" (
  seed: u64,
) {
  var rng = random.new(seed)
  longest = rng.chance(0.5)
  prefix = drawn_name(edit rng, "N", if longest { 10 } else { 1 + rng.below(10) })
  sam = drawn_name(edit rng, "S", if longest { 16 } else { 1 + rng.below(16) })
  tess = drawn_name(edit rng, "T", if longest { 16 } else { 1 + rng.below(16) })
  marlow = drawn_name(edit rng, "M", 1 + rng.below(90))
  points_failure = drawn_name(edit rng, "P", 1 + rng.below(90))
  names = Names { prefix, marlow, sam, tess, points_failure }
  app = at(opened(renamed(sample_files(), names)), "{prefix}2S05")
  expect screen_of(app, "").contains("11:44 12:06 {prefix}2S05 ")
  expect screen_of(app, "").contains("off {prefix}2F06")

  // The whole crew is the first offer of s, and the second of w.
  for (keys, row) in [("s", 0), ("w", 1)] {
    rows = rows_of(app, keys)
    expect rows[row].starts_with("11:44 {prefix}2S05 ")
    expect rows[row].ends_with("{sam} {prefix}2S06 12:54 saves 627 min")
    expect screen_of(app, keys).contains(" {tess} {prefix}2F12 17:19")
  }

  sent = after_keys(app, "s\r")
  expect screen_of(sent, "").contains(" {sam} ready")
    and screen_of(sent, "").contains(" {tess} ready")
  expect screen_of(sent, "t").contains(" {sam} {prefix}2S05 {prefix}2S06 costs 627 min")
  expect screen_of(sent, "t").contains(" {tess} {prefix}2S05 {prefix}2F12 ")
  compared = screen_of(sent, "c")
  expect compared.contains(" on {prefix}2F02, ") and compared.contains(" on {prefix}2N03, ")
  expect [sam, tess, "from {prefix}2S05", "to {prefix}2S06", "to {prefix}2F12"].all(
    name => compared.contains(name)
  )
}

test "whatever the names and the screen, no list cuts anything while it has room" (seed: u64) {
  var rng = random.new(seed)
  [prefix, marlow, sam, tess, points_failure] = ["N", "M", "S", "T", "P"].map(
    initial => initial + "x".repeat(rng.below(45))
  )[..] else panic("there are five")
  names = Names { prefix, marlow, sam, tess, points_failure }
  app = at(opened(renamed(sample_files(), names)), "{prefix}2S05")
  columns = 80 + rng.below(100)
  for keys in ["", "s", "w", "s\rt", "s\rc"] {
    table = table_in(frame_of(app, keys, columns))
    expect table.size > 1
    rows = table.map(row => row.pad_end(columns).char_list())
    if not rows.any(row => row.has('…')) { continue }

    // Then no four columns in a row are blank all the way down. The border and the scrollbar are
    // three.
    is_used = List.filled_by(columns, column => rows.any(row => row[column] != ' '))
    expect is_used[1..columns - 2].split_where(used => used).all(gap => gap.size < 4)
  }
}
