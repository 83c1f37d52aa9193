// What the screen shows, and what each key does.
import extra/term_ui as ui
import extra/tui { Style }
import ./app { App }
import ./detail
import ./dialogs
import ./layout { Cell, Part }
import ./listing
import ./timetable { clock }
import ./words

table Column | title: Str | align: ui.Align {
  mark       | " "        | :left
  due        | "Due"      | :left
  left       | "Left"     | :left
  train      | "Train"    | :left
  route      | "Route"    | :left
  late       | "Late"     | :right
  was        | "Was"      | :right
  cause      | "Lost to"  | :left
}

// Short names of different lengths would otherwise make the columns jump as the list scrolls.
const usual_train_width = 8

// This runs again after every key, so the state only changes inside a handler.
pub fn show(edit app: App) {
  heading(app)
  departures(edit app)
  detail.show(app)
  keys(edit app)
  dialogs.show(edit app)
}

fn heading(app: App) {
  day = app.day()
  bar = Style { reverse: true }
  ui.row(gap: 2, padding: (1, 0), style: bar, () => {
    ui.label(clock(day.trips[app.train].departs), style: Style { ..bar, bold: true })
    ui.label("Departure {app.position() + 1} of {day.order.size}", style: bar)
    ui.spacer()
    if not app.sendings().is_empty() {
      ui.label("Relief {words.saving(app.minutes_saved())}", style: Style { ..bar, bold: true })
    }

    ui.label("{app.minutes_lost_so_far()} of {day.minutes_lost()} min lost", style: bar)
  })
}

fn departures(edit app: App) {
  now = app.position()
  traced = app.traced_trains()
  shown = Column.all.filter(column => column is not :was or not app.sendings().is_empty())
  columns = shown.map(column => layout.Column {
    title: column.title,
    align: column.align,
    usual: if column is :train { usual_train_width } else { 0 },
    fills: column is :route | :cause,
  })

  heights = List.filled(app.day().order.size, Size(1))
  chosen = listing.table_of("departures", columns, heights, now, :fill, position => {
    train = app.day().order[position]
    line = shown.map(column => {
      if column is :mark and traced.has(train) {
        return Cell { parts: [layout.detail("●")], style: Style { color: :yellow } }
      }

      is_late = column is :late | :cause and app.day().lateness(train) > 0
      style = Style { color: if is_late { :red } else { :usual }, dim: position > now }
      Cell { parts: parts_of(app, train, column), style }
    })

    [line]
  })

  if chosen != now { app.go_to(chosen) }
}

fn parts_of(app: App, position: Size, column: Column) -> List<Part> {
  day = app.day()
  train = day.plan.trains[position]
  match column {
    :mark => []
    :due => [layout.figure(clock(train.departs))]
    :left => [layout.figure(clock(day.trips[position].departs))]
    :train => [layout.name(train.name)]
    :route => [layout.aside(train.from), layout.aside("→"), layout.aside(train.to)]
    :late => if day.lateness(position) > 0 {
      [layout.figure("+{day.lateness(position)}")]
    } else {
      []
    }
    :was => if app.booked.lateness(position) != day.lateness(position) {
      [layout.figure("+{app.booked.lateness(position)}")]
    } else {
      []
    }
    :cause => [layout.aside(words.causes(day, position))]
  }
}

fn keys(edit app: App) {
  if ui.is_pressed(:right, help: "step") or ui.is_pressed(:char(' ')) { app.step(1) }
  if ui.is_pressed(:left, help: "rewind") { app.step(-1) }
  if app.can_follow_link() {
    if ui.is_pressed(:enter, help: "cause") { app.follow_link() }
    if ui.is_pressed(:char('o'), help: "origin") { app.follow_to_origin() }
  }

  if not app.trail.is_empty() and ui.is_pressed(:backspace, help: "back") { app.retrace() }
  if app.day().shares[app.train].size > 1 and ui.is_pressed(:tab, help: "next") {
    app.trace_next_share()
  }

  if ui.is_pressed(:char('s'), help: "spare") { app.open_offers() }
  if ui.is_pressed(:char('w'), help: "where") { app.start_search() }
  if ui.is_pressed(:char('c'), help: "compare") { app.open_comparison() }
  if not app.trials.is_empty() and ui.is_pressed(:char('u'), help: "undo") { app.undo() }
  if ui.is_pressed(:char('q'), help: "quit") { ui.quit() }

  // The help wraps at any space. As one word, and last, this stays with its key at 80 columns.
  if ui.is_pressed(:char('t'), help: if app.trials.is_empty() { "" } else { "takeback" }) {
    app.open_take_backs()
  }

  // The help can run to two rows, and the list would jump if it only took them then.
  ui.column(height: :fixed(2), () => ui.key_help())
}
