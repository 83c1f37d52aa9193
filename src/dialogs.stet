// What opens in front of the departures.
import extra/term_ui as ui
import extra/tui { Style }
import ./app { App, Scope }
import ./comparison { Tally }
import ./layout { Cell, Column, Line, Part }
import ./listing
import ./plan { Plan }
import ./sending { Sending }
import ./spares { Offer }
import ./take_back { TakeBack }
import ./timetable { clock }
import ./words

// A longer list scrolls.
const max_rows = 10

// So do more notes than this. It's enough for a dozen spares, and at 24 rows leaves four offers.
const max_note_rows = 14

pub fn show(edit app: App) {
  match copy app.dialog {
    none => {}
    some(:offers(scope, offers)) => offer_dialog(edit app, scope, offers.value)
    some(:searching(search)) => search_dialog(edit app, search.trains_done)
    some(:take_backs(listed)) => take_back_dialog(edit app, listed.value)
    some(:comparison(tallies)) => comparison_dialog(edit app, tallies.value)
  }
}

// It's green for a saving of that many minutes, and red for a cost.
fn saving_cell(text: Str, minutes: Int) -> Cell {
  style = Style { color: if minutes > 0 { :green } else if minutes < 0 { :red } else { :usual } }
  Cell { parts: [layout.figure(text)], style }
}

fn closing_keys(edit app: App) {
  if ui.is_pressed(:escape, help: "close") or ui.is_pressed(:char('q')) { app.close_dialog() }
  ui.key_help()
}

// Shows notes below a list, which gives up rows to them if the screen is short. `list` draws it,
// and returns the notes for that many columns, in entries whose rows stay together.
fn with_notes(list: fn(Size) -> List<List<Text>>) {
  ui.with_size(height: :fit, (columns, _) => ui.column(gap: 1, () => {
    // The last column is left for a scrollbar.
    listing.pages("notes", list(max(columns - 1, 1)), max_note_rows)
  }))
}

// The height of a list with a header, which scrolls if its items have more than `max_rows`.
fn height_for(heights: [Size]) -> ui.Length { :at_most(min(heights.sum(), max_rows) + 1) }

fn search_dialog(edit app: App, trains_done: Size) {
  ui.dialog("search", "Trying the spares on each train", gap: 1, () => {
    ui.progress_bar(trains_done, app.day().trips.size)
    if ui.after("slice {trains_done}", 1ms) { app.continue_search() }
    closing_keys(edit app)
  })
}

// What a list shows of an offer or a sending. A whole crew takes a line for each of its spares, and
// the cells before and after those are only on the first.
fn crew_lines(before: Line, spares: [Line], after: Cell) -> List<Line> {
  List.filled_by(spares.size, at => {
    if at == 0 { return before + spares[at] + [copy after] }
    before.map(_ => Cell {}) + spares[at] + [Cell { style: after.style }]
  })
}

const offer_columns: List<Column> = [
  Column { title: "Due" },
  Column { title: "Train" },
  Column { title: "From" },
  Column { title: "Send in", fills: true },
  Column { title: "To" },
  Column { title: "In at" },
  Column { title: "Over the day", align: :right },
]

fn offer_dialog(edit app: App, scope: Scope, offers: [Offer]) {
  title = words.offers_title(app, scope)
  ui.dialog("offers", title, width: :percent(100), gap: 1, () => {
    with_notes(room => {
      if not offers.is_empty() { offer_list(edit app, offers) }
      notes = words.why_not_offered(app, scope, offers) + words.spare_list(app)
      notes.flat_map(note => layout.wrapped(note, room)).map(row => [row])
    })

    closing_keys(edit app)
  })
}

fn offer_list(edit app: App, offers: [Offer]) {
  heights: List<Size> = offers.map(offer => offer.arrivals.size)
  height = height_for(heights)
  app.choice = listing.table_of("offers", offer_columns, heights, app.choice, height, row => {
    offer_lines(app.day().plan, offers[row])
  })

  if ui.is_pressed(:enter, help: "send in") { app.accept_offer() }
}

fn offer_lines(plan: Plan, offer: Offer) -> List<Line> {
  train = plan.trains[offer.relief.train]
  departure: Line = [
    Cell { parts: [layout.figure(clock(train.departs))] },
    Cell { parts: [layout.name(train.name)] },
    Cell { parts: [layout.aside(train.from)] },
  ]

  var spares = List<Line>()
  for at, (role, cover) in offer.relief.covers() {
    spares.push([
      Cell { parts: words.spare_name(plan, role, cover.spare) },
      Cell { parts: [layout.name(plan.trains[cover.last].name)] },
      Cell { parts: [layout.figure(clock(offer.arrivals[at]))] },
    ])
  }

  crew_lines(departure, spares, saving_cell(words.saving(offer.saves), offer.saves))
}

const sending_columns: List<Column> = [
  Column { title: "Due" },
  Column { title: "Sent", fills: true },
  Column { title: "From" },
  Column { title: "To" },
  Column { title: "Taking it back", align: :right },
]

fn take_back_dialog(edit app: App, listed: [TakeBack]) {
  ui.dialog("take_backs", "Take back a sending", width: :percent(100), gap: 1, () => {
    if listed.is_empty() {
      ui.label(words.no_sending)
    } else {
      sending_list(edit app, listed)
      if words.refusal(app.day().plan, listed[app.choice]) is some(why) { ui.text(why) }
    }

    closing_keys(edit app)
  })
}

fn sending_list(edit app: App, listed: [TakeBack]) {
  heights: List<Size> = app.sendings().map(sending => sending.covers().size)
  height = ui.Length.at_most(heights.sum() + 1)
  app.choice = listing.table_of("sendings", sending_columns, heights, app.choice, height, row => {
    sending_lines(app.day().plan, app.sendings()[row], listed[row])
  })

  if listed[app.choice] is :allowed(_, _) and ui.is_pressed(:enter, help: "take back") {
    app.accept_take_back()
  }
}

fn sending_lines(plan: Plan, sending: Sending, take_back: TakeBack) -> List<Line> {
  train = plan.trains[sending.train]
  due = Cell { parts: [layout.figure(clock(train.departs))] }
  spares: List<Line> = sending.covers().map(((role, cover)) => [
    Cell { parts: words.spare_name(plan, role, cover.spare) },
    Cell { parts: [layout.name(train.name)] },
    Cell { parts: [layout.name(plan.trains[cover.last()].name)] },
  ])

  saves = if take_back is :allowed(minutes, _) { minutes } else { 0 }
  crew_lines([due], spares, saving_cell(words.taking_back(take_back), saves))
}

const comparison_columns: List<Column> = [
  Column { title: "Where it began", fills: true },
  Column { title: "Booked", align: :right },
  Column { title: "Now", align: :right },
  Column { title: "Saved", align: :right },
]

fn comparison_dialog(edit app: App, tallies: [Tally]) {
  ui.dialog("comparison", "Minutes lost", width: :percent(100), gap: 1, () => {
    with_notes(room => {
      origin_list(edit app, tallies)
      cover_rows(app, room)
    })

    closing_keys(edit app)
  })
}

// The first row has the whole day's minutes.
fn origin_list(edit app: App, tallies: [Tally]) {
  heights = List.filled(tallies.size + 1, Size(1))
  height = height_for(heights)
  app.choice = listing.table_of("origins", comparison_columns, heights, app.choice, height, row => {
    if row == 0 {
      (before, after) = (app.booked.minutes_lost(), app.day().minutes_lost())
      return [comparison_line([layout.detail("The whole day")], before, after)]
    }

    tally = tallies[row - 1]
    [comparison_line(words.origin_name(app.day(), tally.origin), tally.before, tally.after)]
  })
}

fn comparison_line(title: [Part], before: Int, after: Int) -> Line {
  [
    Cell { parts: title },
    Cell { parts: [layout.figure("{before}")] },
    Cell { parts: [layout.figure("{after}")] },
    saving_cell("{before - after}", before - after),
  ]
}

// Returns the rows of each sending, which has a sentence for each of its spares.
fn cover_rows(app: App, room: Size) -> List<List<Text>> {
  if app.sendings().is_empty() { return [layout.wrapped(words.nobody_sent, room)] }
  app.sendings().map(sending => sending.covers().flat_map(((role, cover)) => {
    layout.flowed(words.sending(app.day().plan, role, cover), room)
  }))
}
