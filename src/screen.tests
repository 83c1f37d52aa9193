// Types keys at the program and reads its screen, for the tests. A Session needs no terminal.
import extra/term_ui as ui
import extra/tui
import ./app { App }
import ./drawn { position_of }
import ./load { Files, load }
import ./sample { sample_files }
import ./timetable { clock }
import ./view

pub const right = "\x1b[C"
pub const left = "\x1b[D"
pub const up = "\x1b[A"
pub const down = "\x1b[B"
pub const page_up = "\x1b[5~"
pub const page_down = "\x1b[6~"
pub const home = "\x1b[H"
pub const end = "\x1b[F"
pub const escape = "\x1b"
pub const backspace = "\x7f"

// The wheel, and a click, at the tenth column of that row of the screen.
pub fn wheel_down(row: Int) -> Text { "\x1b[<65;10;{row + 1}M" }
pub fn wheel_up(row: Int) -> Text { "\x1b[<64;10;{row + 1}M" }
pub fn click(row: Int) -> Text { "\x1b[<0;10;{row + 1}M\x1b[<0;10;{row + 1}m" }

// In the sample, these go to 2F05, which waits for its conductor, and to 2S13, the evening train to
// Saltby.
pub const mid_morning: Text = right.repeat(10)
pub const evening: Text = end + left.repeat(4)

pub fn opened(files: Files) -> App { App.new(load(files)) }

// Goes to that train's departure.
pub fn at(take app: App, train: Str) -> App {
  app.go_to(app.day().order.find(position_of(app.day().plan, train)) else panic("it leaves"))
  app
}

pub fn render(edit session: ui.Session, edit app: App) -> tui.Frame {
  session.render((edit provider) => with ui.View = edit provider { view.show(edit app) })
}

// Returns the screen after the keys.
pub fn press(edit session: ui.Session, edit app: App, keys: Str) -> tui.Frame {
  session.send_keys(keys, uses_alt: false)
  render(edit session, edit app)
}

pub fn after_keys(take app: App, keys: Str) -> App {
  var session = ui.Session.new((80, 24))
  _ = press(edit session, edit app, keys)
  app
}

pub fn frame_of(take app: App, keys: Str, columns: Int = 80) -> tui.Frame {
  var session = ui.Session.new((columns, 24))
  press(edit session, edit app, keys)
}

pub fn single_spaced(text: Str) -> Text {
  text.lines().map(line => line.words().list().join(" ")).join("\n")
}

// Returns the screen after the keys, with single spaces between words.
pub fn screen_of(app: App, keys: Str, columns: Int = 80) -> Text {
  single_spaced(frame_of(app, keys, columns).text())
}

// The same, for the sample.
pub fn screen_after(keys: Str) -> Text { screen_of(opened(sample_files()), keys) }

const dialog_titles: List<Text> = ["Send a spare", "Where a spare", "Take back", "Minutes lost"]

// The rows of the open dialog, or else of the departures, in the blocks that blank rows divide them
// into. Borders and scrollbars are blanked out.
fn blocks_in(frame: tui.Frame) -> List<List<Text>> {
  lines = frame.text().lines()
  title = lines.find_where(line => dialog_titles.any(words => line.starts_with("╭ {words}")))

  // The departures come straight after the heading, and end at the panel.
  below = lines[(title else 0) + 1..]
  rows = below
    .split_where(line => line.starts_with("╰") or line.starts_with("╭"))[0]
    .map(line => line.replace("│", " ").replace("┃", " "))

  // A dialog with no room for anything below its header has just an ellipsis there.
  blocks = rows.split_where(row => row.is_blank() or row.trim() == "…")
  blocks.filter(block => not block.is_empty()).map(block => copy block)
}

// The list that's in front, with its header, as it's drawn. It's empty if there's no list.
pub fn table_in(frame: tui.Frame) -> List<Text> {
  first = blocks_in(frame).first() else return []
  if first[0].words().first() is some("Due" | "Where") { first } else { [] }
}

// The rows below its header, with single spaces between words.
pub fn rows_in(frame: tui.Frame) -> List<Text> {
  table = table_in(frame)
  if table.is_empty() { [] } else { table[1..].map(row => single_spaced(row)) }
}

pub fn rows_of(app: App, keys: Str) -> List<Text> { rows_in(frame_of(app, keys)) }

// The rows between a dialog's list, if it has one, and its keys.
pub fn notes_of(app: App, keys: Str) -> List<Text> {
  blocks = blocks_in(frame_of(app, keys))
  blocks[blocks.size - 2].map(row => single_spaced(row))
}

// What the train's panel says of covers.
pub fn cover_notes(app: App, train: Str) -> List<Text> {
  screen_of(at(app, train), "")
    .lines()
    .filter(line => line.contains(" is covering ") or line.contains(" is taking "))
    .map(line => copy line.trim_prefix("│ ").trim_suffix(" │"))
}

// The first row of each offer of s at that train, from the spare's role on.
pub fn offers_at(app: App, name: Str) -> List<Text> {
  train = app.day().plan.trains[position_of(app.day().plan, name)]
  departure = "{clock(train.departs)} {name} {train.from} "
  rows_of(at(app, name), "s").filter_map(row => copy try row.strip_prefix(departure))
}

// Chooses the first offer of s that begins with that spare going from `first` to `last`. It may be
// a whole crew.
pub fn sending(app: App, spare: Str, first: Str, last: Str) -> App {
  row = offers_at(app, first).find_where(offer => offer.contains(" {spare} {last} "))
    else panic("{spare} isn't offered from {first} to {last}")
  after_keys(at(app, first), "s" + down.repeat(row) + "\r")
}

// In t, moves up that many rows from the latest sending, and presses Enter.
pub fn taking_back(app: App, rows_up: Size) -> App {
  after_keys(app, "t" + up.repeat(rows_up) + "\r")
}
