// The panel that explains one departure.
import extra/term_ui as ui
import extra/tui { Style }
import ./app { App }
import ./day { Day }
import ./roster { Role }
import ./words

// The panel keeps its height, so that the list above it doesn't jump at each step.
const height = 11

pub fn show(app: App) {
  day = app.day()
  ui.panel(words.booking(day, app.train), height: :fixed(height), padding: (1, 0), () => {
    ui.label(words.outcome(day, app.train), style: Style { bold: true })
    for role in Role.all { member_line(day, app.train, role) }
    for share in day.shares[app.train] {
      ui.label("{"{share.minutes}".pad_start(4)} min  {words.reason(day, app.train, share.blame)}")
    }
  })
}

fn member_line(day: Day, train: Size, role: Role) {
  waited = day.minutes_waited_for(train, role)
  ui.row(gap: 1, () => {
    ui.label(words.role_title(role), width: :fixed(9))
    ui.label(day.plan.rosters.of(role).member_on(train).name, width: :percent(20))
    if waited > 0 {
      ui.label("waited {waited} min", style: Style { color: :red }, width: :fixed(15))
    } else {
      ui.label("no wait", style: Style { color: :green }, width: :fixed(15))
    }

    ui.label(words.whereabouts(day, train, role), style: Style { dim: true }, width: :fill)
  })
}
