// What opens in front of the departures.
import extra/term_ui as ui
import extra/tui { Run, Style }
import ./app { App }
import ./comparison { Line }
import ./plan { Plan }
import ./roster { Role }
import ./sending { Sending }
import ./spares { Offer }
import ./take_back { TakeBack }
import ./timetable { clock }
import ./words

const width: ui.Length = :percent(92)

// A longer list scrolls.
const max_rows = 10

// So do more notes than this. It's enough for a dozen spares, and at 24 rows leaves four offers.
const max_note_rows = 14

pub fn show(edit app: App) {
  match copy app.dialog {
    none => {}
    some(:offers(:this_train(ruled_out), offers)) => {
      plan = app.day().plan
      train = plan.trains[app.train]
      var notes = ruled_out.map(spare => words.no_offer(plan, spare))
      if offers.is_empty() and notes.is_empty() { notes.push(nobody_here(app)) }
      offer_dialog(edit app, "Send a spare to {train.name} at {train.from}", offers.value, notes)
    }
    some(:offers(:whole_day, offers)) => {
      notes: List<Text> = if offers.is_empty() {
        ["No cover that can be sent would save any time."]
      } else {
        []
      }

      offer_dialog(edit app, "Where a spare would save most", offers.value, notes)
    }
    some(:searching(search)) => search_dialog(edit app, search.trains_done)
    some(:take_backs(listed)) => take_back_dialog(edit app, listed.value)
    some(:comparison(lines)) => comparison_dialog(edit app, lines.value)
  }
}

// Once spares have been sent, one may be at the station and not be free.
fn nobody_here(app: App) -> Str {
  if app.sendings().is_empty() { return "Nobody is standing by at this station." }
  "No spare is here and free to cover this train."
}

pub fn saving_style(minutes: Int) -> Style {
  Style { color: if minutes > 0 { :green } else if minutes < 0 { :red } else { :usual } }
}

fn closing_keys(edit app: App) {
  if ui.is_pressed(:escape, help: "close") or ui.is_pressed(:char('q')) { app.close_dialog() }
  ui.key_help()
}

// Shows the notes in full below the list, which gives up rows to them if the screen is short.
fn with_notes(notes: [Text], list: fn()) {
  ui.with_size(height: :fit, (columns, _) => ui.column(gap: 1, () => {
    list()

    // The last column is left for a scrollbar.
    rows = notes.flat_map(text => tui.wrap([Run { text }], max(columns - 1, 1)))
    height = ui.Length.fixed(min(rows.size, max_note_rows))
    ui.scroll_list("notes", rows.size, takes_focus: false, height: height, row => {
      ui.styled_text(rows[row], wraps: false)
    })

    if rows.size > max_note_rows {
      if ui.is_pressed(:right, help: "more") { ui.scroll_by("notes", max_note_rows) }
      if ui.is_pressed(:left, help: "back") { ui.scroll_by("notes", -max_note_rows) }
    }
  }))
}

fn search_dialog(edit app: App, trains_done: Size) {
  ui.dialog("search", "Trying the spares on each train", gap: 1, () => {
    ui.progress_bar(trains_done, app.day().trips.size)
    if ui.after("slice {trains_done}", 1ms) { app.continue_search() }
    closing_keys(edit app)
  })
}

table OfferColumn | title: Str     | width: ui.Length | align: ui.Align {
  due             | "Due"          | :fixed(5)        | :left
  train           | "Train"        | :at_most(12)     | :left
  from            | "From"         | :at_most(12)     | :left
  spare           | "Send in"      | :fill            | :left
  last            | "To"           | :at_most(12)     | :left
  arrives         | "In at"        | :fit             | :left
  saves           | "Over the day" | :fit             | :right
}

fn offer_dialog(edit app: App, title: Str, offers: [Offer], notes: [Text]) {
  ui.dialog("offers", title, width: :percent(100), gap: 1, () => {
    with_notes(notes + spare_lines(app), () => {
      if not offers.is_empty() { offer_list(edit app, offers) }
    })

    closing_keys(edit app)
  })
}

fn offer_list(edit app: App, offers: [Offer]) {
  columns = OfferColumn.all.map(column => ui.TableColumn {
    title: column.title,
    width: column.width,
    align: column.align,
  })

  app.choice = ui.table_list(
    "offers",
    columns,
    offers.size,
    app.choice,
    height: :at_most(max_rows + 1),
    (row, column) => offer_cell(app.day().plan, offers[row], OfferColumn.all[column]),
  )

  if ui.is_pressed(:enter, help: "send in") { app.accept_offer() }
}

// A whole crew takes a line for each of its covers.
fn offer_cell(plan: Plan, offer: Offer, column: OfferColumn) {
  train = plan.trains[offer.relief.train]
  covers = offer.relief.covers()
  lines: List<Text> = match column {
    :due => [clock(train.departs)]
    :train => [train.name]
    :from => [train.from]
    :spare => covers.map(((role, cover)) => words.spare_name(plan, role, cover.spare))
    :last => covers.map(((_, cover)) => copy plan.trains[cover.last].name)
    :arrives => offer.arrivals.map(time => clock(time))
    :saves => [words.saving(offer.saves)]
  }

  style = if column is :saves { saving_style(offer.saves) } else { Style {} }
  cell_lines(lines, style, column.align)
}

fn cell_lines(lines: [Text], style: Style, align: ui.Align) {
  ui.column(() => {
    for line in lines { ui.label(line, style: style, align: align) }
  })
}

fn spare_lines(app: App) -> List<Text> {
  (spares, handovers) = (app.spares, app.handovers())
  lines = Role.all.flat_map(role => {
    spares.of(role).map(spare => words.standby(handovers, app.day().plan, role, spare))
  })

  if lines.is_empty() { ["There are no spares."] } else { lines }
}

table SendingColumn | title: Str       | width: ui.Length | align: ui.Align {
  due               | "Due"            | :fixed(5)        | :left
  spare             | "Sent"           | :fill            | :left
  first             | "From"           | :at_most(12)     | :left
  last              | "To"             | :at_most(12)     | :left
  saves             | "Taking it back" | :fit             | :right
}

fn take_back_dialog(edit app: App, listed: [TakeBack]) {
  ui.dialog("take_backs", "Take back a sending", width: :percent(100), gap: 1, () => {
    if listed.is_empty() {
      ui.label("There is no sending to take back.")
    } else {
      sending_list(edit app, listed)
      if words.refusal(app.day().plan, listed[app.choice]) is some(why) { ui.text(why) }
    }

    closing_keys(edit app)
  })
}

fn sending_list(edit app: App, listed: [TakeBack]) {
  columns = SendingColumn.all.map(column => ui.TableColumn {
    title: column.title,
    width: column.width,
    align: column.align,
  })

  app.choice = ui.table_list(
    "sendings",
    columns,
    listed.size,
    app.choice,
    height: :fit,
    (row, column) => {
      sending_cell(app.day().plan, app.sendings()[row], listed[row], SendingColumn.all[column])
    },
  )

  if listed[app.choice] is :allowed(_, _) and ui.is_pressed(:enter, help: "take back") {
    app.accept_take_back()
  }
}

// A whole crew takes a line for each of its spares.
fn sending_cell(plan: Plan, sending: Sending, take_back: TakeBack, column: SendingColumn) {
  train = plan.trains[sending.train]
  postings = sending.postings()
  lines: List<Text> = match column {
    :due => [clock(train.departs)]
    :spare => postings.map(((role, posting)) => words.spare_name(plan, role, posting.spare))
    :first => postings.map(_ => copy train.name)
    :last => postings.map(((_, posting)) => copy plan.trains[posting.last()].name)
    :saves => [words.taking_back(take_back)]
  }

  style = if column is :saves and take_back is :allowed(saves, _) {
    saving_style(saves)
  } else {
    Style {}
  }

  cell_lines(lines, style, column.align)
}

const comparison_columns = [
  ui.TableColumn { title: "Where it began", width: :fill },
  ui.TableColumn { title: "Booked", width: :fit, align: :right },
  ui.TableColumn { title: "Now", width: :fit, align: :right },
  ui.TableColumn { title: "Saved", width: :fit, align: :right },
]

fn comparison_dialog(edit app: App, lines: [Line]) {
  ui.dialog("comparison", "Minutes lost", width: width, gap: 1, () => {
    with_notes(cover_lines(app), () => origin_list(edit app, lines))
    closing_keys(edit app)
  })
}

fn origin_list(edit app: App, lines: [Line]) {
  app.choice = ui.table_list(
    "origins",
    comparison_columns,
    lines.size + 1,
    app.choice,
    height: :at_most(max_rows + 1),
    (row, column) => {
      if row == 0 {
        comparison_cell(
          "The whole day",
          app.booked.minutes_lost(),
          app.day().minutes_lost(),
          column,
        )
      } else {
        line = lines[row - 1]
        comparison_cell(words.origin_name(app.day(), line.origin), line.before, line.after, column)
      }
    },
  )
}

fn comparison_cell(title: Str, before: Int, after: Int, column: Size) {
  match column {
    0 => ui.label(title)
    1 => ui.label("{before}", align: :right)
    2 => ui.label("{after}", align: :right)
    else => ui.label("{before - after}", style: saving_style(before - after), align: :right)
  }
}

fn cover_lines(app: App) -> List<Text> {
  if app.sendings().is_empty() { return ["No spare has been sent in."] }
  app.sendings()
    .flat_map(sending => sending.postings())
    .map(((role, posting)) => words.sending(app.day().plan, role, posting))
}
