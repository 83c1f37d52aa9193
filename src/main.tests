// These tests run the real main on a fake terminal. Time is simulated, so waiting takes no time.
import sockets { FakeSignals }
import system { FakeDisk, FakeEnv, FakeLog, FakeStdin, FakeStdout }
import unix { FakeTerminal }
import ./sample { sample_files }

fn sample_disk() -> FakeDisk {
  files = sample_files()
  var disk = FakeDisk.new()
  disk.files["day/timetable.csv"] = copy files.timetable.bytes
  disk.files["day/crew.csv"] = copy files.crew.bytes
  disk.files["day/duties.csv"] = copy files.duties.bytes
  disk.files["day/breaks.csv"] = copy files.breaks.bytes
  disk.files["day/delays.csv"] = copy files.delays.bytes
  disk
}

with Env = FakeEnv { vars: Map(), arguments: ["day"] },
  Fs, Disk = sample_disk(),
  Log = FakeLog.new(),
  Signals = FakeSignals.new(),
  Stdin = FakeStdin { input: [], stays_open: true },
  Stdout, Console = FakeStdout.new(),
  Terminal = FakeTerminal.new()

test "q quits, and the terminal is put back" {
  // If the q were lost, the program would rightly keep running.
  run_as_written()
  Stdin.after(1s, " ")
  Stdin.after(2s, "q")
  expect main() == 0 and Terminal.mode is :normal
  expect Stdout.out.contains("Departure")
}

test "Ctrl-C isn't a success" {
  run_as_written()
  Stdin.after(1s, "\x03")
  expect main() == 130
}

test "the terminal is put back after SIGTERM" {
  run_as_written()  // If the signal were lost, the program would rightly keep running.
  Signals.after(1s, :term)
  _ = main()
  expect Terminal.mode is :normal and Signals.exit_signal == :term
}

test "it says so if there's no terminal" {
  Terminal.attached = false
  expect main() == 1 and Log.lines.any(line => line.contains("can't use the terminal"))
}

test "a missing file is named" {
  _ = Fs.files.swap_remove("day/breaks.csv")
  expect main() == 1 and Log.lines.any(line => line.contains("breaks.csv"))
}

test "a mistake in a file is reported before the screen opens" {
  Fs.files["day/delays.csv"].extend("9Z99,start,5,Snow\n")
  expect main() == 1 and Stdout.out.is_empty()
  expect Log.lines == ["delay-trains: delays.csv, line 5: 9Z99 isn't in timetable.csv"]
}
