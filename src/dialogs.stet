// What opens in front of the departures.
import extra/term_ui as ui
import extra/tui { Style }
import ./app { App }
import ./comparison { Line }
import ./plan { Plan }
import ./spares { Offer }
import ./timetable { clock }
import ./words

const width: ui.Length = :percent(92)

// A longer list scrolls.
const max_rows = 10

pub fn show(edit app: App) {
  match copy app.dialog {
    none => {}
    some(:offers(:this_train(ruled_out), offers)) => {
      plan = app.day().plan
      train = plan.trains[app.train]
      var notes = ruled_out.map(spare => words.no_offer(plan, spare))
      if offers.is_empty() and notes.is_empty() { notes.push(nobody_here(app)) }
      offer_dialog(edit app, "Send a spare to {train.name} at {train.from}", offers.value, notes)
    }
    some(:offers(:whole_day, offers)) => {
      notes: List<Text> = if offers.is_empty() {
        ["No cover that can be sent would save any time."]
      } else {
        []
      }

      offer_dialog(edit app, "Where a spare would save most", offers.value, notes)
    }
    some(:searching(search)) => search_dialog(edit app, search.trains_done)
    some(:comparison(lines)) => comparison_dialog(edit app, lines.value)
  }
}

// Once spares have been sent, one may be at the station and not be free.
fn nobody_here(app: App) -> Str {
  if app.trials.is_empty() { return "Nobody is standing by at this station." }
  "No spare is here and free to cover this train."
}

pub fn saving_style(minutes: Int) -> Style {
  Style { color: if minutes > 0 { :green } else if minutes < 0 { :red } else { :usual } }
}

fn closing_keys(edit app: App) {
  if ui.is_pressed(:escape, help: "close") or ui.is_pressed(:char('q')) { app.close_dialog() }
  ui.key_help()
}

fn search_dialog(edit app: App, trains_done: Size) {
  ui.dialog("search", "Trying the spares on each train", gap: 1, () => {
    ui.progress_bar(trains_done, app.day().trips.size)
    if ui.after("slice {trains_done}", 1ms) { app.continue_search() }
    closing_keys(edit app)
  })
}

table OfferColumn | title: Str     | width: ui.Length | align: ui.Align {
  due             | "Due"          | :fixed(5)        | :left
  train           | "Train"        | :at_most(12)     | :left
  from            | "From"         | :fill            | :left
  spare           | "Send in"      | :weighted(3)     | :left
  last            | "To"           | :at_most(12)     | :left
  arrives         | "In at"        | :fit             | :left
  saves           | "Over the day" | :fit             | :right
}

fn offer_dialog(edit app: App, title: Str, offers: [Offer], notes: [Text]) {
  ui.dialog("offers", title, width: width, gap: 1, () => {
    if not offers.is_empty() { offer_list(edit app, offers) }
    if not notes.is_empty() { ui.text(notes.join("\n")) }
    spare_list(app)
    closing_keys(edit app)
  })
}

fn offer_list(edit app: App, offers: [Offer]) {
  columns = OfferColumn.all.map(column => ui.TableColumn {
    title: column.title,
    width: column.width,
    align: column.align,
  })

  rows = offers.sum(offer => offer.arrivals.size)
  app.choice = ui.table_list(
    "offers",
    columns,
    offers.size,
    app.choice,
    height: :fixed(min(rows, max_rows) + 1),
    (row, column) => offer_cell(app.day().plan, offers[row], OfferColumn.all[column]),
  )

  if ui.is_pressed(:enter, help: "send in") { app.accept_offer() }
}

// A whole crew takes a line for each of its covers.
fn offer_cell(plan: Plan, offer: Offer, column: OfferColumn) {
  train = plan.trains[offer.relief.train]
  covers = offer.relief.covers()
  lines: List<Text> = match column {
    :due => [clock(train.departs)]
    :train => [train.name]
    :from => [train.from]
    :spare => covers.map(((role, cover)) => words.spare_name(plan, role, cover.spare))
    :last => covers.map(((_, cover)) => copy plan.trains[cover.last].name)
    :arrives => offer.arrivals.map(time => clock(time))
    :saves => [words.saving(offer.saves)]
  }

  style = if column is :saves { saving_style(offer.saves) } else { Style {} }
  ui.column(() => {
    for line in lines { ui.label(line, style: style, align: column.align) }
  })
}

fn spare_list(app: App) {
  spares = app.spares()
  rosters = app.day().plan.rosters
  ui.column(() => {
    spare_line(
      "drivers",
      spares.drivers.map(spare => words.standby(rosters.drivers.members[spare])),
    )
    spare_line(
      "conductors",
      spares.conductors.map(spare => words.standby(rosters.conductors.members[spare])),
    )
  })
}

fn spare_line(title: Str, names: [Text]) {
  listed = if names.is_empty() { "none" } else { names.join(", ") }
  ui.label("Spare {title}: {listed}", style: Style { dim: true })
}

const comparison_columns = [
  ui.TableColumn { title: "Where it began", width: :fill },
  ui.TableColumn { title: "Booked", width: :fit, align: :right },
  ui.TableColumn { title: "Now", width: :fit, align: :right },
  ui.TableColumn { title: "Saved", width: :fit, align: :right },
]

fn comparison_dialog(edit app: App, lines: [Line]) {
  ui.dialog("comparison", "Minutes lost", width: width, gap: 1, () => {
    rows = lines.size + 1
    height = ui.Length.fixed(min(rows, max_rows) + 1)
    app.choice = ui.table_list(
      "origins",
      comparison_columns,
      rows,
      app.choice,
      height: height,
      (row, column) => {
        if row == 0 {
          comparison_cell(
            "The whole day",
            app.booked.minutes_lost(),
            app.day().minutes_lost(),
            column,
          )
        } else {
          line = lines[row - 1]
          comparison_cell(
            words.origin_name(app.day(), line.origin),
            line.before,
            line.after,
            column,
          )
        }
      },
    )

    relief_list(app)
    closing_keys(edit app)
  })
}

fn comparison_cell(title: Str, before: Int, after: Int, column: Size) {
  match column {
    0 => ui.label(title)
    1 => ui.label("{before}", align: :right)
    2 => ui.label("{after}", align: :right)
    else => ui.label("{before - after}", style: saving_style(before - after), align: :right)
  }
}

fn relief_list(app: App) {
  plan = app.day().plan
  ui.column(() => {
    if app.trials.is_empty() { ui.label("No spare has been sent in.") }
    for trial in app.trials {
      for (role, cover) in trial.relief.covers() {
        ui.text(words.sending(plan, trial.relief.train, role, cover))
      }
    }
  })
}
