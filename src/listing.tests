// Scrolling the lists and the notes below them, with no whole crew cut in half.
import random
import ./app { App }
import ./load { Files }
import ./sample { sample_files, sample_with_conductors, sample_with_late_drivers }
import ./screen {
  after_keys, at, click, down, end, escape, home, left, opened, page_down, page_up, press, right,
  rows_in, rows_of, screen_of, sending, single_spaced, up, wheel_down, wheel_up,
}

test "a list takes the page keys and the mouse" {
  app = after_keys(opened(sample_files()), "w")
  row = screen_of(app, "").lines().find_where(line => line.contains("saves 627 min"))
    else panic("it's listed")
  expect after_keys(app, click(each(row, row + 1))).choice == 1
  expect after_keys(app, click(row + 2)).choice == 2
  expect after_keys(app, down + click(row - 2)).choice == 1
  expect after_keys(app, wheel_down(row).repeat(3) + wheel_up(row)).choice == 2
  expect after_keys(app, page_down).choice == 6 and after_keys(app, page_down + page_up).choice == 0
}

test "the wheel scrolls the spares" {
  app = opened(sample_with_conductors(17))
  expect not screen_of(app, "w" + wheel_down(10)).contains("Sam, driver")
  expect screen_of(app, "w" + wheel_down(10) + wheel_up(10)) == screen_of(app, "w")
}

test "a dozen spares are all on the screen, below the best offers" {
  screen = screen_of(at(opened(sample_with_conductors(9)), "2F05"), each("s", "w"))
  expect screen.contains("Christopher Williams {each(0..9)}, conductor at Marlow, from 10:00")
  expect screen.contains("Sam, driver") and screen.contains("Uma, driver")
  expect screen.contains("Tess, conductor") and screen.contains("escape close")
  expect screen.contains("conductor Tess 2F12 17:19 saves 673 min")
}

test "more spares than fit can be scrolled to, and so can more covers" {
  var app = at(opened(sample_with_conductors(17)), "2S11")
  last = "Christopher Williams 16, conductor"
  expect not screen_of(app, "s").contains(last) and screen_of(app, "s").contains("right more")
  expect screen_of(app, "s" + right).contains(last)
  expect screen_of(app, "s" + right + left) == screen_of(app, "s")

  app = sending(after_keys(app, "s\r".repeat(19)), "Uma", "2S14", "2S14")
  expect screen_of(app, "c").contains("The whole day 814")
  expect screen_of(app, "c" + right).contains("Sent driver Uma from 2S14 at Saltby to 2S14")
}

test "a dozen sendings are all on the screen" {
  rows = rows_of(at(opened(sample_with_conductors(1)), "2S11"), "s\r".repeat(12) + "t")
  expect rows.size == 12 and rows.all(row => row.ends_with("2S11 2S12 costs nothing"))
  expect rows[2] == "17:14 conductor Christopher Williams 0 2S11 2S12 costs nothing"
}

// Each of twelve booked crews comes in late for its second train, which goes on to the station of
// the next. One spare crew is sent to them all, so only the last sending can be taken back.
fn a_dozen_crews() -> App {
  var files = Files {
    timetable: "train,vehicle,from,departs,to,arrives\n",
    crew: "name,role,station,signs_on\n",
    duties: "name,train\n",
    breaks: "role,max_work,break\n",
    delays: "train,where,minutes,reason\n",
  }

  for hour in 10..22 {
    (here, next) = ("Long Station Name {hour}", "Long Station Name {hour + 1}")
    files.timetable.add("A{hour},U{hour},{here},{hour}:00,{here},{hour}:20\n")
    files.timetable.add("B{hour},V{hour},{here},{hour}:20,{next},{hour}:50\n")
    files.crew.add("D{hour},driver,{here},8:00\nC{hour},conductor,{here},8:00\n")
    files.duties.add("D{hour},A{hour}\nD{hour},B{hour}\nC{hour},A{hour}\nC{hour},B{hour}\n")
    files.delays.add("A{hour},route,5,Cows\n")
  }

  files.crew.add("Christopher Williams,driver,Long Station Name 10,8:00\n")
  files.crew.add("Alexandra Richardson,conductor,Long Station Name 10,8:00\n")
  var app = opened(files)
  for hour in 10..22 { app = after_keys(at(app, "B{hour}"), "s\r") }
  app
}

test "a dozen whole crews scroll, with the selected one and its reason in full" {
  app = a_dozen_crews()
  for hour in 10..22 {
    keys = up.repeat(21 - hour)
    (rows, screen) = (rows_of(app, "t" + keys), screen_of(app, "t" + keys))
    verdict = if hour == 21 { "costs 5 min" } else { "not possible" }
    expect rows.has("{hour}:20 driver Christopher Williams B{hour} B{hour} {verdict}")
    expect rows.has("conductor Alexandra Richardson B{hour} B{hour}")
    expect screen.contains("escape close")
    if hour < 21 {
      expect screen.replace(" │\n│ ", " ").contains(
        "would be at Long Station Name {hour} when B{hour + 1} leaves Long Station Name {hour + 1}."
      )
    }
  }
}

test "a whole crew isn't cut in half at the foot of w" {
  rows = rows_of(opened(sample_with_late_drivers(7)), "w")
  expect rows.size == 7
    and rows.last() == "09:12 2N01 Marlow conductor Tess 2N02 11:10 saves 332 min"
  expect rows_of(opened(sample_with_late_drivers(7)), "w" + down.repeat(5)).last_items(2)
    == ["15:58 2F11 Marlow driver Sam 2F12 17:19 saves 323 min", "conductor Tess 2F12 17:19"]
}

test "nor at the head of w" {
  expect rows_of(opened(sample_files()), "w" + down.repeat(each(0..12)))[0].contains(" saves ")
}

test "nor among the covers in c" {
  screen = screen_of(a_dozen_crews(), "c" + right.repeat(each(0..4)))
  expect screen.count("Sent driver") == screen.count("Sent conductor")
}

const list_keys: List<Text> = [
  down,
  down,
  down.repeat(3),
  up,
  page_down,
  page_up,
  home,
  end,
  right,
  left,
]

// For each offer or sending in the open list, what each of its rows has to have.
fn crews_in(app: App) -> List<List<Text>> {
  plan = app.day().plan
  if app.dialog is some(:offers(_, offers)) {
    return offers.map(offer => offer.relief.covers().map(((role, taken)) => {
      "{plan.rosters.of(role).members[taken.spare].name} {plan.trains[taken.last].name} "
    }))
  }

  app.sendings().map(sent => sent.covers().map(((role, taken)) => {
    "{plan.rosters.of(role).members[taken.spare].name} {plan.trains[sent.train].name} "
  }))
}

// Whether the rows are those of whole crews that follow on in the list, with `selected` among them.
fn are_whole(rows: [Text], crews: [List<Text>], selected: Size) -> Bool {
  for first in 0..=selected {
    for last in selected..crews.size {
      wanted = crews[first..=last].flat_map(crew => crew)
      if wanted.size != rows.size { continue }
      if List.filled_by(rows.size, at => rows[at].contains(wanted[at])).all(is_there => is_there) {
        return true
      }
    }
  }

  false
}

// Opens a list, presses each of the keys, and checks the screen after each.
fn expect_whole_crews(take app: App, size: (Int, Int), keys: [Text]) {
  var session = ui.Session.new(size)
  for key in keys {
    frame = press(edit session, edit app, key)
    rows = rows_in(frame)
    if rows.is_empty() and size.1 < 24 { continue }
    crews = crews_in(app)
    expect are_whole(rows, crews, app.choice)
    expect crews[app.choice].all(row => single_spaced(ui.highlighted_text(frame)).contains(row))
  }
}

test "all the way down w and up again, the selected offer is in sight and each is whole" {
  keys: List<Text> = ["w"]
  app = opened(sample_with_late_drivers(each(0, 7)))
  expect_whole_crews(app, (80, 24), keys + List.filled(20, copy down) + List.filled(20, copy up))
}

test "on any screen and after any keys, offers and sendings are whole or out of sight" (seed: u64) {
  var rng = random.new(seed), keys = List<Text>()
  (columns, rows) = (80 + rng.below(40), 1 + rng.below(30))
  for _ in 0..12 { keys.push(list_keys[rng.below(list_keys.size)]) }
  app = opened(sample_with_late_drivers(rng.below(14)))
  expect_whole_crews(app, (columns, rows), [copy "w"] + keys)
  expect_whole_crews(at(app, "2S05"), (columns, rows), [copy "s"] + keys)

  // Some of these are whole crews, and some are one spare.
  sent = after_keys(
    at(sending(sending(app, "Sam", "2S05", "2S06"), "Sam", "2S11", "2S12"), "2F05"),
    "s\r",
  )
  expect_whole_crews(sent, (columns, rows), [copy "t"] + keys)
}

test "on any screen, a dozen whole crews are whole in t and in c, and all can be reached" {
  app = a_dozen_crews()
  for rows in 1..=28 {
    expect_whole_crews(app, (80, rows), [copy "t"] + List.filled(11, copy up) + [copy end])

    var session = ui.Session.new((80, rows)), shown = copy app, seen = Set<Text>()
    for key in [copy "c"] + List.filled(11, copy right) + List.filled(3, copy left) {
      screen = single_spaced(press(edit session, edit shown, key).text().replace("┃", " "))
      trains = screen.words()
        .filter(word => word.size == 3 and word.starts_with("B") and word[2].is_digit())
      expect screen.count("Sent conductor") == screen.count("Sent driver")
      expect trains.size == 4 * screen.count("Sent driver")
      seen.extend(trains.map(name => copy name))
    }

    expect seen.size == 12 or rows < 12
  }
}
