// The heading, the list of departures and the keys.
import ./roster { Role }
import ./sample { replacing, sample_files, with_delays }
import ./screen {
  after_keys, backspace, click, down, end, evening, frame_of, home, left, mid_morning, opened,
  page_down, page_up, render, right, rows_of, screen_after, screen_of, sending, wheel_down,
}

test "the day opens at its first departure" {
  screen = screen_after("")
  expect screen.starts_with("06:40 Departure 1 of 42 0 of 814 min lost")
  expect screen.contains("07:18 07:44 2F02 Fellside → Marlow +26 own delay")
  expect screen.contains("07:56 08:21 2S01 Marlow → Saltby +25 driver")
}

test "stepping moves the clock, and counts the minutes lost" {
  expect screen_after(each(right, down, " ")).starts_with("07:44 Departure 2 of 42 26 of")
  expect screen_after(end + right).contains("Departure 42 of 42 814 of 814 min lost")
}

test "rewinding undoes a step, and stops at the start" {
  expect screen_after(each(right + left, left, end + home)) == screen_after("")
}

test "the departures take the page keys and the mouse" {
  expect screen_after(page_down).contains("Departure 9 of 42")
    and screen_after(page_down).contains("╭ 2N02 ")
  expect screen_after(page_down + page_up) == screen_after("")

  row = screen_after("").lines().find_where(line => line.contains(" 2S01 "))
    else panic("it's listed")
  expect screen_after(click(row)).contains("╭ 2S01 ")
  expect screen_after(click(row) + wheel_down(row)).contains("╭ 2F03 ")
}

// The trains in sight that have a ●.
fn marked(app: App) -> List<Text> {
  rows_of(app, "").filter_map(row => copy try (try row.strip_prefix("● ")).words().get(2))
}

test "the trains on the way stay marked while she follows links, and not once she steps away" {
  app = after_keys(opened(sample_files()), right.repeat(4))
  (keys, train) =
    each(("", "2S02"), ("o", "2F02"), ("o{backspace}", "2S01"), ("o{backspace}{backspace}", "2S02"))

  expect screen_of(app, keys).contains("╭ {train} ")
  expect marked(after_keys(app, keys)) == ["2F02", "2S01", "2S02"]

  stepped = after_keys(app, "o" + right)
  expect screen_of(stepped, "").contains("╭ 2S01 ") and marked(stepped) == ["2F02", "2S01"]
  expect screen_of(stepped, backspace) == screen_of(stepped, "")
}

test "the list shows how late a train was before the spare" {
  expect screen_after("w\r").contains("10:28 10:28 2F05 Marlow → Fellside +23")
}

test "the list shows a lateness of four digits" {
  expect screen_of(opened(with_delays(sample_files(), "2F02,start,1440,Flood\n")), "")
    .contains("07:18 31:18 2F02 Fellside → Marlow +1440 own delay")
}

// Finds the departure's row in the list, by its times and its name.
fn selected_row(app: App) -> Text {
  (booked, trip) = (app.day().plan.trains[app.train], app.day().trips[app.train])
  start = "{clock(booked.departs)} {clock(trip.departs)} {booked.name}"
  rows_of(app, "").first_where(row => row.contains(start)) else panic("no row has {start}")
}

test "no number is cut short, however late the day runs" {
  // The first train loses from one to six digits of minutes, and passes them on.
  (minutes, count) = each((9, 1), (99, 1), (999, 1), (1440, 1), (1440, 7), (1440, 70))
  var app = opened(with_delays(sample_files(), "2F02,route,{minutes},Flood\n".repeat(count)))
  day = app.booked
  for position, train in day.order {
    if position % 6 != 0 { continue }
    app.go_to(position)
    screen = screen_of(app, "")
    if day.lateness(train) > 0 {
      expect selected_row(app).words().has("+{day.lateness(train)}")
    }

    for role in Role.all {
      waited = day.minutes_waited_for(train, role)
      if waited > 0 { expect screen.contains("waited {waited} min") }
    }

    if app.traced is some(place) {
      expect screen.contains("▸ {day.shares[train][place.share].minutes} min ")
    }
  }

  app.start_search()
  some(:offers(_, offers)) = copy app.dialog else panic("the sample is searched at once")
  best = offers[0]
  expect screen_of(app, "").contains("saves {best.saves} min")

  app.accept_offer()
  expect selected_row(app).words().has("+{day.lateness(app.train)}")
  lost = day.minutes_lost()
  expect screen_of(app, "c").contains("The whole day {lost} {lost - best.saves} {best.saves}")
}

test "u takes the spare back, and restores the day" {
  expect screen_after(mid_morning + "s\r" + home + "u") == screen_after(mid_morning)
}

test "the key t is shown whole, whichever other keys are" {
  app = sending(opened(sample_files()), "Uma", "2S14", "2S14")
  keys = each("", right, "  ", "  o", evening, evening + "\r", evening + "\to")
  expect screen_of(app, home + keys).contains("t takeback")
}

test "any keys on any screen leave a day that adds up, and undoing restores it" (
  choices: List<u8>,
  columns: u8,
  rows: u8,
) {
  var app = opened(sample_files()), session = ui.Session.new((columns % 128, rows % 48))
  _ = render(edit session, edit app)
  for choice in choices.first_items(30) {
    events = session.active_events()
    session.send_event(events[choice % events.size])
    _ = render(edit session, edit app)
    if session.has_quit() { break }
    expect app.traced?.train == if app.day().lateness(app.train) > 0 { app.train } else { none }
    expect 0 <= app.minutes_lost_so_far() <= app.day().minutes_lost()
  }

  while not app.snapshots.is_empty() { app.undo() }
  expect app.day().trips == app.booked.trips
}

test "a name can't send commands to the terminal" {
  text = frame_of(opened(replacing(sample_files(), "Points", "\x1b[2J")), " ", 80).text()
  expect text.contains("failure") and not text.contains("\x1b")
}
