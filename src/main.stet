// delay-trains FOLDER
//
// Loads a railway day from the folder, and replays it on the terminal until the planner quits.
import cli
import io
import screen_io { ScreenIo }
import system
import terminal
import extra/term_ui as ui
import ./app { App }
import ./load { Files, load }
import ./view

// Replays a railway day, to show how lateness passed from train to train. FOLDER holds
// timetable.csv, crew.csv, duties.csv, breaks.csv and delays.csv.
data Options { folder: cli.File }

Options is cli.Cli { folder as "FOLDER" }

// How long the program has to finish after a signal such as SIGTERM.
const time_to_stop = 5s

// Takes over the terminal, runs the view until it ends, and then puts the terminal back.
fn run_on_screen(edit app: App) -> ui.Ending {
  (ending, received) = terminal.full_screen(time_to_stop, screen => with ScreenIo = screen.io() {
    ui.run(edit app, (edit draft, edit provider) => with ui.View = edit provider {
      view.show(edit draft)
    })
  })

  // If a signal stopped the program, it exits by that signal once main has returned.
  if received is some(signal) { Signals.exit_with_signal(signal) }
  ending
}

fn read_files(folder: Path) -> Files {
  Files {
    timetable: io.read_text("{folder}/timetable.csv"),
    crew: io.read_text("{folder}/crew.csv"),
    duties: io.read_text("{folder}/duties.csv"),
    breaks: io.read_text("{folder}/breaks.csv"),
    delays: io.read_text("{folder}/delays.csv"),
  }
}

fn main() -> u8 {
  options = cli.read<Options>("delay-trains") catch e { return cli.report(e) }
  files = read_files(options.folder.path()) catch e { return io.report(1, "delay-trains: {e}") }
  plan = load(files) catch mistake {
    return io.report(1, "delay-trains: {system.unquoted_line(mistake.describe())}")
  }

  var app = App.new(plan)
  ending = run_on_screen(edit app) catch e {
    return io.report(1, "delay-trains: can't use the terminal: {e}")
  }

  match ending {
    :quit => 0
    :interrupted => 130  // as a shell reports Ctrl-C
  }
}
