// The panel that explains one departure.
import extra/term_ui as ui
import extra/tui { Color, Run, Style }
import ./app { App }
import ./blame { Blame }
import ./day { Day, Place }
import ./roster { Role }
import ./words

// The panel keeps its height, so that the list above it doesn't jump at each step.
const height = 11

// Once a spare has been sent, there's also a row to say who's covering in each role.
const cover_rows = 2
const share_rows = 3
const dim = Style { dim: true }

pub fn show(app: App) {
  day = app.day()
  rows = if app.sendings().is_empty() { height } else { height + cover_rows }
  ui.panel(words.booking(day, app.train), height: :fixed(rows), padding: (1, 0), () => {
    ui.label(words.outcome(day, app.train), style: Style { bold: true })
    for role in Role.all { member_line(day, app.train, role) }
    for role in Role.all {
      if words.cover_note(app.handovers(), app.booked.plan, day.plan, role, app.train)
          is some(note) {
        ui.label(note, style: Style { color: :cyan })
      }
    }

    if app.traced is some(place) {
      share_lines(day, place)
      ui.text(words.history(day, place), style: Style { color: :yellow })
    }
  })
}

// Shows the traced share and those beside it.
fn share_lines(day: Day, traced: Place) {
  shares = day.shares[traced.train]
  width = max(shares.map(share => "{share.minutes} min".size).max() else 0, 8)
  first = max(traced.share + 1 - share_rows, 0)
  for position in first..min(first + share_rows, shares.size) {
    is_traced = position == traced.share
    ui.row(gap: 1, () => {
      ui.label(if is_traced { "▸" } else { " " }, style: Style { color: :yellow })
      ui.label("{shares[position].minutes} min", align: :right, width: :fixed(width))
      reason = reason_runs(day, traced.train, shares[position].blame, is_traced)
      ui.styled_text(reason, wraps: false, width: :fill)
      if is_traced and shares.size > 1 { ui.label("{position + 1}/{shares.size}", style: dim) }
    })
  }
}

fn reason_runs(day: Day, train: Size, blame: Blame, is_traced: Bool) -> List<Run> {
  text = words.reason(day, train, blame)
  if blame.link is none { return [Run { text }] }
  [
    Run { text, style: Style { underline: is_traced } },
    Run { text: " ({words.origin_title(day, blame.origin)})", style: dim },
  ]
}

fn member_line(day: Day, train: Size, role: Role) {
  waited = day.minutes_waited_for(train, role)
  (verdict, color): (Text, Color) = if waited > 0 {
    ("waited {waited} min", :red)
  } else if day.was_unready(train, role) {
    ("also not ready", :yellow)
  } else {
    ("ready", :green)
  }

  ui.row(gap: 1, () => {
    ui.label(words.role_title(role), width: :fixed(9))
    ui.label(day.plan.rosters.of(role).member_on(train).name, width: :percent(20))
    ui.label(verdict, style: Style { color }, width: :fixed(max(verdict.size, 15)))
    ui.label(words.whereabouts(day, train, role), style: dim, width: :fill)
  })
}
