// What opens in front of the departures.
import extra/term_ui as ui
import extra/tui { Style }
import ./app { App, Scope }
import ./comparison { Tally }
import ./layout { Cell, Column, Line, Part }
import ./listing
import ./plan { Plan }
import ./sending { Sending }
import ./spares { Offer }
import ./take_back { TakeBack }
import ./timetable { clock }
import ./words

// A longer list scrolls.
const max_rows = 10

// So do more notes than this. It's enough for a dozen spares, and at 24 rows leaves four offers.
const max_note_rows = 14

pub fn show(edit app: App) {
  match copy app.dialog {
    none => {}
    some(:offers(scope, offers)) => offer_dialog(edit app, scope, offers.value)
    some(:searching(search)) => search_dialog(edit app, search.trains_done)
    some(:take_backs(listed)) => take_back_dialog(edit app, listed.value)
    some(:comparison(tallies)) => comparison_dialog(edit app, tallies.value)
  }
}

pub fn saving_style(minutes: Int) -> Style {
  Style { color: if minutes > 0 { :green } else if minutes < 0 { :red } else { :usual } }
}

fn closing_keys(edit app: App) {
  if ui.is_pressed(:escape, help: "close") or ui.is_pressed(:char('q')) { app.close_dialog() }
  ui.key_help()
}

// Shows notes below a list, which gives up rows to them if the screen is short. `list` draws it,
// and returns the notes for that many columns, in entries whose rows stay together.
fn with_notes(list: fn(Size) -> List<List<Text>>) {
  ui.with_size(height: :fit, (columns, _) => ui.column(gap: 1, () => {
    // The last column is left for a scrollbar.
    listing.pages("notes", list(max(columns - 1, 1)), max_note_rows)
  }))
}

// The height of a list with a header, which scrolls if its items have more than `max_rows`.
fn height_for(heights: [Size]) -> ui.Length { :at_most(min(heights.sum(), max_rows) + 1) }

fn search_dialog(edit app: App, trains_done: Size) {
  ui.dialog("search", "Trying the spares on each train", gap: 1, () => {
    ui.progress_bar(trains_done, app.day().trips.size)
    if ui.after("slice {trains_done}", 1ms) { app.continue_search() }
    closing_keys(edit app)
  })
}

table OfferColumn | title: Str     | align: ui.Align {
  due             | "Due"          | :left
  train           | "Train"        | :left
  from            | "From"         | :left
  spare           | "Send in"      | :left
  last            | "To"           | :left
  arrives         | "In at"        | :left
  saves           | "Over the day" | :right
}

fn offer_dialog(edit app: App, scope: Scope, offers: [Offer]) {
  title = words.offers_title(app, scope)
  ui.dialog("offers", title, width: :percent(100), gap: 1, () => {
    with_notes(room => {
      if not offers.is_empty() { offer_list(edit app, offers) }
      notes = words.why_not_offered(app, scope, offers) + words.spare_list(app)
      notes.flat_map(note => layout.wrapped(note, room)).map(row => [row])
    })

    closing_keys(edit app)
  })
}

fn offer_list(edit app: App, offers: [Offer]) {
  columns = OfferColumn.all.map(column => Column {
    title: column.title,
    align: column.align,
    fills: column is :spare,
  })

  heights: List<Size> = offers.map(offer => offer.arrivals.size)
  app.choice = listing.table_of(
    "offers",
    columns,
    heights,
    app.choice,
    height_for(heights),
    row => {
      List.filled_by(heights[row], line => {
        OfferColumn.all.map(column => offer_cell(app.day().plan, offers[row], line, column))
      })
    },
  )

  if ui.is_pressed(:enter, help: "send in") { app.accept_offer() }
}

// A whole crew takes a line for each of its covers.
fn offer_cell(plan: Plan, offer: Offer, line: Size, column: OfferColumn) -> Cell {
  train = plan.trains[offer.relief.train]
  (role, cover) = offer.relief.covers()[line]
  parts: List<Part> = match column {
    :due | :train | :from | :saves if line > 0 => []
    :due => [layout.figure(clock(train.departs))]
    :train => [layout.name(train.name)]
    :from => [layout.aside(train.from)]
    :spare => words.spare_name(plan, role, cover.spare)
    :last => [layout.name(plan.trains[cover.last].name)]
    :arrives => [layout.figure(clock(offer.arrivals[line]))]
    :saves => [layout.figure(words.saving(offer.saves))]
  }

  Cell { parts, style: if column is :saves { saving_style(offer.saves) } else { Style {} } }
}

table SendingColumn | title: Str       | align: ui.Align {
  due               | "Due"            | :left
  spare             | "Sent"           | :left
  first             | "From"           | :left
  last              | "To"             | :left
  saves             | "Taking it back" | :right
}

fn take_back_dialog(edit app: App, listed: [TakeBack]) {
  ui.dialog("take_backs", "Take back a sending", width: :percent(100), gap: 1, () => {
    if listed.is_empty() {
      ui.label(words.no_sending)
    } else {
      sending_list(edit app, listed)
      if words.refusal(app.day().plan, listed[app.choice]) is some(why) { ui.text(why) }
    }

    closing_keys(edit app)
  })
}

fn sending_list(edit app: App, listed: [TakeBack]) {
  columns = SendingColumn.all.map(column => Column {
    title: column.title,
    align: column.align,
    fills: column is :spare,
  })

  heights: List<Size> = app.sendings().map(sending => sending.postings().size)
  height = ui.Length.at_most(heights.sum() + 1)
  app.choice = listing.table_of("sendings", columns, heights, app.choice, height, row => {
    List.filled_by(heights[row], line => SendingColumn.all.map(column => {
      sending_cell(app.day().plan, app.sendings()[row], listed[row], line, column)
    }))
  })

  if listed[app.choice] is :allowed(_, _) and ui.is_pressed(:enter, help: "take back") {
    app.accept_take_back()
  }
}

// A whole crew takes a line for each of its spares.
fn sending_cell(
  plan: Plan,
  sending: Sending,
  take_back: TakeBack,
  line: Size,
  column: SendingColumn,
) -> Cell {
  train = plan.trains[sending.train]
  (role, posting) = sending.postings()[line]
  parts: List<Part> = match column {
    :due | :saves if line > 0 => []
    :due => [layout.figure(clock(train.departs))]
    :spare => words.spare_name(plan, role, posting.spare)
    :first => [layout.name(train.name)]
    :last => [layout.name(plan.trains[posting.last()].name)]
    :saves => [layout.figure(words.taking_back(take_back))]
  }

  style = if column is :saves and take_back is :allowed(saves, _) {
    saving_style(saves)
  } else {
    Style {}
  }

  Cell { parts, style }
}

const comparison_columns: List<Column> = [
  Column { title: "Where it began", fills: true },
  Column { title: "Booked", align: :right },
  Column { title: "Now", align: :right },
  Column { title: "Saved", align: :right },
]

fn comparison_dialog(edit app: App, tallies: [Tally]) {
  ui.dialog("comparison", "Minutes lost", width: :percent(100), gap: 1, () => {
    with_notes(columns => {
      origin_list(edit app, tallies)
      cover_rows(app, columns)
    })

    closing_keys(edit app)
  })
}

fn origin_list(edit app: App, tallies: [Tally]) {
  heights = List.filled(tallies.size + 1, Size(1))
  app.choice = listing.table_of(
    "origins",
    comparison_columns,
    heights,
    app.choice,
    height_for(heights),
    row => {
      if row == 0 {
        return [
          comparison_line(
            [layout.detail("The whole day")],
            app.booked.minutes_lost(),
            app.day().minutes_lost(),
          ),
        ]
      }

      tally = tallies[row - 1]
      [comparison_line(words.origin_name(app.day(), tally.origin), tally.before, tally.after)]
    },
  )
}

fn comparison_line(title: [Part], before: Int, after: Int) -> Line {
  [
    Cell { parts: title },
    Cell { parts: [layout.figure("{before}")] },
    Cell { parts: [layout.figure("{after}")] },
    Cell { parts: [layout.figure("{before - after}")], style: saving_style(before - after) },
  ]
}

// Returns the rows of each sending, which has a sentence for each of its spares.
fn cover_rows(app: App, columns: Size) -> List<List<Text>> {
  if app.sendings().is_empty() { return [layout.wrapped(words.nobody_sent, columns)] }
  app.sendings().map(sending => sending.postings().flat_map(((role, posting)) => {
    layout.flowed(words.sending(app.day().plan, role, posting), columns)
  }))
}
