// The panel, and following its links.
import ./drawn { railways }
import ./model { Model }
import ./sample { sample_files, sample_with_vic, with_delays }
import ./screen {
  at, backspace, cover_notes, end, evening, opened, screen_after, screen_of, sending,
}
import ./timetable { clock }

test "a departure shows which of its vehicle, driver and conductor it waited for" {
  screen = screen_after("  ")
  expect screen.contains("2S01 Marlow 07:56 → Saltby 08:29")
  expect screen.contains("Left at 08:21 and arrived at 08:54, 25 min late.")
  expect screen.contains("Vehicle 156-02 ready starts the day here")
  expect screen.contains("Driver Ann waited 25 min off 2F02, in at 08:16")
  expect screen.contains("Conductor Kofi also not ready off 2F02, in at 08:16")
  expect screen.contains("25 min Driver Ann came in late on 2F02")
  expect screen_after("").contains("Ran on time.")
}

test "an evening train names the morning fault, and who carried it" {
  screen = screen_after(evening)
  expect screen.contains("▸ 14 min Driver Elin came in late on 2F14 (Points failure) 2/2")
  expect screen.contains("From Points failure on 2F02, 07:18 from Fellside, 19 trains back")
  expect screen.contains("Ann → Mo → Carys → Lena → Bashir → Nia → Elin.")
}

test "Enter follows the link, and Backspace comes back" {
  expect screen_after(evening + "\r").contains("2F14 Fellside 18:42 → Marlow 19:14")
  expect screen_after(evening + "\r" + backspace).contains("2S13 Marlow 19:20 → Saltby 19:53")
}

test "o goes to where it began, as Enter does in the end" {
  screen = screen_after(evening + each("o", "\r".repeat(25)[..]))
  expect screen.contains("▸ 26 min Held at Fellside: Points failure")
    and screen.contains("It began on this train.")
}

test "Tab traces another share, and a link keeps to that share's origin" {
  expect screen_after(evening + "\t").contains("From Sheep on the line on 2F12")
  expect screen_after(evening + "\to").contains("▸ 11 min Slowed on the way: Sheep on the line")
}

// The panel's rows that have a share.
fn shares_on(screen: Str) -> List<Text> {
  screen.lines()
    .filter(line => line.contains(" min Held ") or line.contains(" min Slowed "))
    .map(line => copy line)
}

test "the panel shows three shares at a time, and Tab goes round them all" {
  delays = "2F16,start,4,Door\n2F16,route,3,Cow\n2F16,route,2,Signal\n2F16,route,1,Leaves\n"
  app = opened(with_delays(sample_files(), delays))
  expect shares_on(screen_of(app, end)) == [
    "│ ▸ 4 min Held at Fellside: Door 1/4 │",
    "│ 3 min Slowed on the way: Cow │",
    "│ 2 min Slowed on the way: Signal │",
  ]

  expect shares_on(screen_of(app, end + "\t\t\t")) == [
    "│ 3 min Slowed on the way: Cow │",
    "│ 2 min Slowed on the way: Signal │",
    "│ ▸ 1 min Slowed on the way: Leaves 4/4 │",
  ]

  expect screen_of(app, end + "\t\t\t\t") == screen_of(app, end)
}

test "on a drawn day, a departure shows the people, times and waits that the model has" (
  seed: u64,
  pick: u8,
) {
  railway = railways(seed, 1)[0]
  (model, train) = (Model.new(railway), pick % railway.runs.size)
  run = railway.runs[train]
  screen = screen_of(at(opened(railway.files()), run.name), "")

  (left_at, arrived) = model.span(train)
  expect screen.contains(
    if arrived == run.arrives {
      "Ran on time."
    } else {
      "Left at {clock(left_at)} and arrived at {clock(arrived)}, {arrived - run.arrives} min late."
    }
  )

  for role in Role.all {
    waited = model.waited_for(train).count(snag => snag.role() == role)
    verdict: Text = if waited > 0 {
      "waited {waited} min"
    } else if model.was_unready(train, role) {
      "also not ready"
    } else {
      "ready"
    }

    expect screen.contains("{words.role_title(role)} {run.worker(role)} {verdict}")
  }
}

test "a panel says whom a spare is covering for, and who's taking their duty back" {
  app = sending(sending(opened(sample_files()), "Tess", "2F05", "2F06"), "Sam", "2F05", "2S06")
  expect cover_notes(app, each("2F05", "2F06"))
    == ["Sam is covering for Carys.", "Tess is covering for Mo."]
  expect cover_notes(app, "2S05") == ["Sam is covering for Carys.", "Mo is taking their duty back."]
  expect cover_notes(app, "2N05") == ["Carys is taking their duty back."]
  expect cover_notes(app, each("2N02", "2N03", "2N06", "2N07")).is_empty()
}

test "Mo only takes his duty back after the last of two covers in a row" {
  (first, second) = each((("2F05", "2F06"), ("2S05", "2S06")), (("2S05", "2S06"), ("2F05", "2F06")))
  app = sending(
    sending(opened(sample_files()), "Tess", first.0, first.1),
    "Tess",
    second.0,
    second.1,
  )
  expect cover_notes(app, "2S05") == ["Tess is covering for Mo."]
  expect cover_notes(app, "2N07") == ["Mo is taking their duty back."]
}

test "a spare can cover for another, who then takes the duty back" {
  tess = sending(opened(sample_with_vic()), "Tess", "2F05", "2F12")
  vic = sending(tess, "Vic", "2S05", "2S06")
  expect cover_notes(vic, "2S05") == ["Vic is covering for Tess, on Mo's duty."]
  expect cover_notes(vic, "2N07") == ["Tess is taking their duty back, and covering for Mo."]

  tess_again = sending(vic, "Tess", "2S05", "2S06")
  expect cover_notes(tess_again, "2S05") == ["Tess is covering for Vic, on Mo's duty."]
  expect cover_notes(tess_again, "2N07") == ["Tess is covering for Mo."]
}
