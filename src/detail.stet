// The panel that explains one departure.
import extra/term_ui as ui
import extra/tui { Color, Style }
import ./app { App }
import ./day { Day, Place }
import ./layout { Cell, Column, Line }
import ./roster { Role }
import ./words

// The panel keeps its height, so that the list above it doesn't jump at each step.
const height = 11

// Once a spare has been sent, there's also a row to say who's covering in each role.
const cover_rows = 2
const share_rows = 3
const dim = Style { dim: true }

pub fn show(app: App) {
  day = app.day()
  rows = if app.sendings().is_empty() { height } else { height + cover_rows }
  ui.panel(words.booking(day, app.train), height: :fixed(rows), padding: (1, 0), () => {
    ui.label(words.outcome(day, app.train), style: Style { bold: true })
    ui.with_size(height: :fit, (width, _) => member_lines(day, app.train, width))
    for role in Role.all {
      if words.cover_note(app.handovers(), app.booked.plan, day.plan, role, app.train)
          is some(note) {
        ui.label(note, style: Style { color: :cyan })
      }
    }

    if app.traced is some(place) {
      ui.with_size(height: :fit, (width, _) => share_lines(day, place, width))
      ui.text(words.history(day, place), style: Style { color: :yellow })
    }
  })
}

// Shows the traced share and those beside it.
fn share_lines(day: Day, traced: Place, width: Size) {
  shares = day.shares[traced.train]
  minutes_width = max(shares.map(share => "{share.minutes} min".size).max() else 0, 8)
  columns = [Column {}, Column {}, Column {}, Column {}, Column { align: :right, fills: true }]
  first = max(traced.share + 1 - share_rows, 0)
  for position in first..min(first + share_rows, shares.size) {
    (is_traced, blame) = (position == traced.share, shares[position].blame)
    minutes = "{shares[position].minutes} min".pad_start(minutes_width)
    origin: Text = if blame.link is none { "" } else { "({words.origin_title(day, blame.origin)})" }
    count: Text = if is_traced and shares.size > 1 { "{position + 1}/{shares.size}" } else { "" }
    line = [
      Cell {
        parts: [layout.figure(if is_traced { "▸" } else { " " })],
        style: Style { color: :yellow },
      },
      Cell { parts: [layout.figure(minutes)] },
      Cell {
        parts: words.reason(day, traced.train, blame),
        style: Style { underline: is_traced and blame.link is not none },
      },
      Cell { parts: [layout.aside(origin)], style: dim },
      Cell { parts: [layout.figure(count)], style: dim },
    ]

    show_lines([line], columns, width)
  }
}

fn show_lines(lines: [Line], columns: [Column], width: Size) {
  for runs in layout.rows_of(lines, columns, width) { ui.styled_text(runs, wraps: false) }
}

fn member_lines(day: Day, train: Size, width: Size) {
  columns = [Column {}, Column { usual: width / 5 }, Column { usual: 15 }, Column { fills: true }]
  show_lines(Role.all.map(role => member_line(day, train, role)), columns, width)
}

fn member_line(day: Day, train: Size, role: Role) -> Line {
  waited = day.minutes_waited_for(train, role)
  (verdict, color): (Text, Color) = if waited > 0 {
    ("waited {waited} min", :red)
  } else if day.was_unready(train, role) {
    ("also not ready", :yellow)
  } else {
    ("ready", :green)
  }

  [
    Cell { parts: [layout.detail(words.role_title(role))] },
    Cell { parts: [layout.name(day.plan.rosters.of(role).member_on(train).name)] },
    Cell { parts: [layout.figure(verdict)], style: Style { color } },
    Cell { parts: words.whereabouts(day, train, role), style: dim },
  ]
}
