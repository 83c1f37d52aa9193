// The sample day, and the variants of it that the tests need. Each variant changes the files that
// it's given, so they can be combined.
import ./load { Files, load }
import ./plan { Plan }

const sample_timetable: Str = embed "../sample/timetable.csv"
const sample_crew: Str = embed "../sample/crew.csv"
const sample_duties: Str = embed "../sample/duties.csv"
const sample_breaks: Str = embed "../sample/breaks.csv"
const sample_delays: Str = embed "../sample/delays.csv"

pub fn sample_files() -> Files {
  Files {
    timetable: sample_timetable,
    crew: sample_crew,
    duties: sample_duties,
    breaks: sample_breaks,
    delays: sample_delays,
  }
}

pub fn sample_plan() -> Plan { load(sample_files()) }

// Puts `to` in place of `from`, in all five files.
pub fn replacing(files: Files, from: Str, to: Str) -> Files {
  Files {
    timetable: files.timetable.replace(from, to),
    crew: files.crew.replace(from, to),
    duties: files.duties.replace(from, to),
    breaks: files.breaks.replace(from, to),
    delays: files.delays.replace(from, to),
  }
}

// These rows take the place of the delays.
pub fn with_delays(files: Files, rows: Str) -> Files {
  Files { ..files, delays: "train,where,minutes,reason\n{rows}" }
}

pub fn with_more_crew(files: Files, rows: Str) -> Files {
  Files { ..files, crew: files.crew + rows }
}

// Adds columns to crew.csv, which are empty but for that person's `cells`.
pub fn with_columns(files: Files, headings: Str, name: Str, cells: Str) -> Files {
  empty = ",".repeat(headings.count(","))
  rows = files.crew.lines().map(row => {
    added = if row.starts_with("name,") {
      headings
    } else if row.starts_with("{name},") {
      cells
    } else {
      empty[..]
    }

    "{row},{added}\n"
  })

  Files { ..files, crew: rows.join("") }
}

pub fn sample_signing_off(name: Str, time: Str) -> Files {
  with_columns(sample_files(), "signs_off", name, time)
}

// Vic is a second spare conductor at Marlow.
pub fn sample_with_vic() -> Files {
  with_more_crew(sample_files(), "Vic,conductor,Marlow,10:00\n")
}

// These spares could take any train that Tess could.
pub fn sample_with_conductors(count: Size) -> Files {
  rows = List.filled_by(count, at => "Christopher Williams {at},conductor,Marlow,10:00\n")
  with_more_crew(sample_files(), rows.join(""))
}

// These sign on too late to be of any use, and only take up room below the offers.
pub fn sample_with_late_drivers(count: Size) -> Files {
  rows = List.filled_by(count, at => "Extra {at},driver,Norton,23:00\n")
  with_more_crew(sample_files(), rows.join(""))
}

// Sam signs on two minutes after 2F05 is due.
pub fn with_sam_late(files: Files) -> Files {
  replacing(files, "Sam,driver,Marlow,10:00", "Sam,driver,Marlow,10:30")
}

// What to call things in the sample. `prefix` goes before the name of each train.
pub data Names {
  prefix: Text = "",
  marlow: Text = "Marlow",
  sam: Text = "Sam",
  tess: Text = "Tess",
  points_failure: Text = "Points failure",
}

pub fn renamed(take files: Files, names: Names) -> Files {
  for (from, to) in [
    ("Marlow", names.marlow[..]),
    ("Sam", names.sam[..]),
    ("Tess", names.tess[..]),
    ("Points failure", names.points_failure[..]),
  ] {
    files = replacing(files, from, to)
  }

  for line in ["2F", "2N", "2S"] { files = replacing(files, line, "{names.prefix}{line}") }
  files
}

pub fn sample_without_spares() -> Files {
  rows = sample_crew.lines().filter(row => row.cut(',').0 is not "Sam" | "Tess" | "Uma")
  Files { ..sample_files(), crew: rows.join("\n") }
}
