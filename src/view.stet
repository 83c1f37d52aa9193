// What the screen shows, and what each key does.
import extra/term_ui as ui
import extra/tui { Style }
import ./app { App }
import ./detail
import ./dialogs
import ./layout { Cell, Column, Line }
import ./listing
import ./timetable { clock }
import ./words

// Short names of different lengths would otherwise make the columns jump as the list scrolls.
const usual_train_width = 8

// This runs again after every key, so the state only changes inside a handler.
pub fn show(edit app: App) {
  heading(app)
  departures(edit app)
  detail.show(app)
  keys(edit app)
  dialogs.show(edit app)
}

fn heading(app: App) {
  day = app.day()
  bar = Style { reverse: true }
  ui.row(gap: 2, padding: (1, 0), style: bar, () => {
    ui.label(clock(day.trips[app.train].departs), style: Style { ..bar, bold: true })
    ui.label("Departure {app.position() + 1} of {day.order.size}", style: bar)
    ui.spacer()
    if not app.sendings().is_empty() {
      ui.label("Relief {words.saving(app.minutes_saved())}", style: Style { ..bar, bold: true })
    }

    ui.label("{app.minutes_lost_so_far()} of {day.minutes_lost()} min lost", style: bar)
  })
}

// Until a spare has been sent, "Was" has no title and nothing in it, and so takes no room.
fn departure_columns(app: App) -> List<Column> {
  [
    Column { title: " " },
    Column { title: "Due" },
    Column { title: "Left" },
    Column { title: "Train", usual: usual_train_width },
    Column { title: "Route", fills: true },
    Column { title: "Late", align: :right },
    Column { title: if app.sendings().is_empty() { "" } else { "Was" }, align: :right },
    Column { title: "Lost to", fills: true },
  ]
}

fn departures(edit app: App) {
  now = app.position()
  traced = app.traced_trains()
  columns = departure_columns(app)
  heights = List.filled(app.day().order.size, Size(1))
  chosen = listing.table_of("departures", columns, heights, now, :fill, position => {
    train = app.day().order[position]
    [departure_line(app, train, is_traced: traced.has(train), is_to_come: position > now)]
  })

  if chosen != now { app.go_to(chosen) }
}

fn departure_line(app: App, position: Size, is_traced: Bool, is_to_come: Bool) -> Line {
  day = app.day()
  train = day.plan.trains[position]
  (late, was) = (day.lateness(position), app.booked.lateness(position))
  style = Style { dim: is_to_come }
  late_style = Style { ..style, color: if late > 0 { :red } else { :usual } }
  mark = Cell { parts: [layout.detail("●")], style: Style { color: :yellow } }
  [
    if is_traced { mark } else { Cell { style } },
    Cell { parts: [layout.figure(clock(train.departs))], style },
    Cell { parts: [layout.figure(clock(day.trips[position].departs))], style },
    Cell { parts: [layout.name(train.name)], style },
    Cell { parts: [layout.aside(train.from), layout.aside("→"), layout.aside(train.to)], style },
    Cell { parts: if late > 0 { [layout.figure("+{late}")] } else { [] }, style: late_style },
    Cell { parts: if was != late { [layout.figure("+{was}")] } else { [] }, style },
    Cell { parts: [layout.aside(words.causes(day, position))], style: late_style },
  ]
}

fn keys(edit app: App) {
  if ui.is_pressed(:right, help: "step") or ui.is_pressed(:char(' ')) { app.step(1) }
  if ui.is_pressed(:left, help: "rewind") { app.step(-1) }
  if app.can_follow_link() {
    if ui.is_pressed(:enter, help: "cause") { app.follow_link() }
    if ui.is_pressed(:char('o'), help: "origin") { app.follow_to_origin() }
  }

  if not app.trail.is_empty() and ui.is_pressed(:backspace, help: "back") { app.retrace() }
  if app.day().shares[app.train].size > 1 and ui.is_pressed(:tab, help: "next") {
    app.trace_next_share()
  }

  if ui.is_pressed(:char('s'), help: "spare") { app.open_offers() }
  if ui.is_pressed(:char('w'), help: "where") { app.start_search() }
  if ui.is_pressed(:char('c'), help: "compare") { app.open_comparison() }
  if not app.snapshots.is_empty() and ui.is_pressed(:char('u'), help: "undo") { app.undo() }
  if ui.is_pressed(:char('q'), help: "quit") { ui.quit() }

  // The help wraps at any space. As one word, and last, this stays with its key at 80 columns.
  if ui.is_pressed(:char('t'), help: if app.snapshots.is_empty() { "" } else { "takeback" }) {
    app.open_take_backs()
  }

  // The help can run to two rows, and the list would jump if it only took them then.
  ui.column(height: :fixed(2), () => ui.key_help())
}
