// What opens in front of the departures.
import extra/term_ui as ui
import extra/tui { Run, Style }
import ./app { App }
import ./comparison { Line }
import ./layout { Cell, Column }
import ./listing
import ./plan { Plan }
import ./roster { Role }
import ./sending { Sending }
import ./spares { Offer }
import ./take_back { TakeBack }
import ./timetable { clock }
import ./words

const width: ui.Length = :percent(92)

// A longer list scrolls.
const max_rows = 10

// So do more notes than this. It's enough for a dozen spares, and at 24 rows leaves four offers.
const max_note_rows = 14

pub fn show(edit app: App) {
  match copy app.dialog {
    none => {}
    some(:offers(:this_train(ruled_out), offers)) => {
      plan = app.day().plan
      train = plan.trains[app.train]
      var notes = ruled_out.map(spare => words.no_offer(plan, spare))
      if offers.is_empty() and notes.is_empty() { notes.push(nobody_here(app)) }
      offer_dialog(edit app, "Send a spare to {train.name} at {train.from}", offers.value, notes)
    }
    some(:offers(:whole_day, offers)) => {
      notes: List<Text> = if offers.is_empty() {
        ["No cover that can be sent would save any time."]
      } else {
        []
      }

      offer_dialog(edit app, "Where a spare would save most", offers.value, notes)
    }
    some(:searching(search)) => search_dialog(edit app, search.trains_done)
    some(:take_backs(listed)) => take_back_dialog(edit app, listed.value)
    some(:comparison(lines)) => comparison_dialog(edit app, lines.value)
  }
}

// Once spares have been sent, one may be at the station and not be free.
fn nobody_here(app: App) -> Str {
  if app.sendings().is_empty() { return "Nobody is standing by at this station." }
  "No spare is here and free to cover this train."
}

pub fn saving_style(minutes: Int) -> Style {
  Style { color: if minutes > 0 { :green } else if minutes < 0 { :red } else { :usual } }
}

fn closing_keys(edit app: App) {
  if ui.is_pressed(:escape, help: "close") or ui.is_pressed(:char('q')) { app.close_dialog() }
  ui.key_help()
}

// Shows the notes below the list, which gives up rows to them if the screen is short. `notes` is
// given their width, and returns them in entries whose rows stay together.
fn with_notes(notes: fn(Size) -> List<List<Text>>, list: fn()) {
  ui.with_size(height: :fit, (columns, _) => ui.column(gap: 1, () => {
    list()

    // The last column is left for a scrollbar.
    listing.pages("notes", notes(max(columns - 1, 1)), max_note_rows)
  }))
}

fn wrapped(text: Str, columns: Size) -> List<Text> {
  tui.wrap([Run { text }], columns)
    .map(row => copy tui.without_line_break(row.map(run => copy run.text).join("")))
}

// The height of a list with a header, which scrolls if its items have more than `max_rows`.
fn height_for(heights: [Size]) -> ui.Length { :at_most(min(heights.sum(), max_rows) + 1) }

fn search_dialog(edit app: App, trains_done: Size) {
  ui.dialog("search", "Trying the spares on each train", gap: 1, () => {
    ui.progress_bar(trains_done, app.day().trips.size)
    if ui.after("slice {trains_done}", 1ms) { app.continue_search() }
    closing_keys(edit app)
  })
}

table OfferColumn | title: Str     | align: ui.Align {
  due             | "Due"          | :left
  train           | "Train"        | :left
  from            | "From"         | :left
  spare           | "Send in"      | :left
  last            | "To"           | :left
  arrives         | "In at"        | :left
  saves           | "Over the day" | :right
}

fn offer_dialog(edit app: App, title: Str, offers: [Offer], notes: [Text]) {
  ui.dialog("offers", title, width: :percent(100), gap: 1, () => {
    lines = notes + spare_lines(app)
    with_notes(
      columns => lines.flat_map(line => wrapped(line, columns)).map(row => [row]),
      () => {
        if not offers.is_empty() { offer_list(edit app, offers) }
      },
    )

    closing_keys(edit app)
  })
}

fn offer_list(edit app: App, offers: [Offer]) {
  columns = OfferColumn.all.map(column => Column {
    title: column.title,
    align: column.align,
    fills: column is :spare,
  })

  heights: List<Size> = offers.map(offer => offer.arrivals.size)
  app.choice = listing.table_of(
    "offers",
    columns,
    heights,
    app.choice,
    height_for(heights),
    row => {
      List.filled_by(heights[row], line => {
        OfferColumn.all.map(column => offer_cell(app.day().plan, offers[row], line, column))
      })
    },
  )

  if ui.is_pressed(:enter, help: "send in") { app.accept_offer() }
}

// A whole crew takes a line for each of its covers.
fn offer_cell(plan: Plan, offer: Offer, line: Size, column: OfferColumn) -> Cell {
  train = plan.trains[offer.relief.train]
  (role, cover) = offer.relief.covers()[line]
  match column {
    :due | :train | :from | :saves if line > 0 => Cell { text: "" }
    :due => Cell { text: clock(train.departs) }
    :train => Cell { text: train.name }
    :from => Cell { text: train.from }
    :spare => Cell { text: words.spare_name(plan, role, cover.spare) }
    :last => Cell { text: plan.trains[cover.last].name }
    :arrives => Cell { text: clock(offer.arrivals[line]) }
    :saves => Cell { text: words.saving(offer.saves), style: saving_style(offer.saves) }
  }
}

fn spare_lines(app: App) -> List<Text> {
  (spares, handovers) = (app.spares, app.handovers())
  lines = Role.all.flat_map(role => {
    spares.of(role).map(spare => words.standby(handovers, app.day().plan, role, spare))
  })

  if lines.is_empty() { ["There are no spares."] } else { lines }
}

table SendingColumn | title: Str       | align: ui.Align {
  due               | "Due"            | :left
  spare             | "Sent"           | :left
  first             | "From"           | :left
  last              | "To"             | :left
  saves             | "Taking it back" | :right
}

fn take_back_dialog(edit app: App, listed: [TakeBack]) {
  ui.dialog("take_backs", "Take back a sending", width: :percent(100), gap: 1, () => {
    if listed.is_empty() {
      ui.label("There is no sending to take back.")
    } else {
      sending_list(edit app, listed)
      if words.refusal(app.day().plan, listed[app.choice]) is some(why) { ui.text(why) }
    }

    closing_keys(edit app)
  })
}

fn sending_list(edit app: App, listed: [TakeBack]) {
  columns = SendingColumn.all.map(column => Column {
    title: column.title,
    align: column.align,
    fills: column is :spare,
  })

  heights: List<Size> = app.sendings().map(sending => sending.postings().size)
  height = ui.Length.at_most(heights.sum() + 1)
  app.choice = listing.table_of("sendings", columns, heights, app.choice, height, row => {
    List.filled_by(heights[row], line => SendingColumn.all.map(column => {
      sending_cell(app.day().plan, app.sendings()[row], listed[row], line, column)
    }))
  })

  if listed[app.choice] is :allowed(_, _) and ui.is_pressed(:enter, help: "take back") {
    app.accept_take_back()
  }
}

// A whole crew takes a line for each of its spares.
fn sending_cell(
  plan: Plan,
  sending: Sending,
  take_back: TakeBack,
  line: Size,
  column: SendingColumn,
) -> Cell {
  train = plan.trains[sending.train]
  (role, posting) = sending.postings()[line]
  match column {
    :due | :saves if line > 0 => Cell { text: "" }
    :due => Cell { text: clock(train.departs) }
    :spare => Cell { text: words.spare_name(plan, role, posting.spare) }
    :first => Cell { text: train.name }
    :last => Cell { text: plan.trains[posting.last()].name }
    :saves => Cell {
      text: words.taking_back(take_back),
      style: if take_back is :allowed(saves, _) { saving_style(saves) } else { Style {} },
    }
  }
}

const comparison_columns = [
  ui.TableColumn { title: "Where it began", width: :fill },
  ui.TableColumn { title: "Booked", width: :fit, align: :right },
  ui.TableColumn { title: "Now", width: :fit, align: :right },
  ui.TableColumn { title: "Saved", width: :fit, align: :right },
]

fn comparison_dialog(edit app: App, lines: [Line]) {
  ui.dialog("comparison", "Minutes lost", width: width, gap: 1, () => {
    covers = cover_lines(app)
    with_notes(
      columns => covers.map(crew => crew.flat_map(line => wrapped(line, columns))),
      () => origin_list(edit app, lines),
    )
    closing_keys(edit app)
  })
}

fn origin_list(edit app: App, lines: [Line]) {
  app.choice = ui.table_list(
    "origins",
    comparison_columns,
    lines.size + 1,
    app.choice,
    height: :at_most(max_rows + 1),
    (row, column) => {
      if row == 0 {
        comparison_cell(
          "The whole day",
          app.booked.minutes_lost(),
          app.day().minutes_lost(),
          column,
        )
      } else {
        line = lines[row - 1]
        comparison_cell(words.origin_name(app.day(), line.origin), line.before, line.after, column)
      }
    },
  )
}

fn comparison_cell(title: Str, before: Int, after: Int, column: Size) {
  match column {
    0 => ui.label(title)
    1 => ui.label("{before}", align: :right)
    2 => ui.label("{after}", align: :right)
    else => ui.label("{before - after}", style: saving_style(before - after), align: :right)
  }
}

// Each sending has a line for each of its spares.
fn cover_lines(app: App) -> List<List<Text>> {
  if app.sendings().is_empty() { return [["No spare has been sent in."]] }
  app.sendings().map(sending => {
    sending.postings().map(((role, posting)) => words.sending(app.day().plan, role, posting))
  })
}
