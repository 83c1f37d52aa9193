// Sets the cells of a table side by side, in the room that there is.
import extra/term_ui as ui
import extra/tui { Style }

// One that `fills` takes whatever room is left over.
pub data Column { title: Text, align: ui.Align = :left, fills: Bool = false }

pub data Cell { text: Text, style: Style = Style {} }

// A cell for each column.
pub type Line = List<Cell>

pub fn header(columns: [Column]) -> Line { columns.map(column => Cell { text: column.title }) }

pub fn widths_for(columns: [Column], lines: [Line], room: Size) -> List<Size> {
  var widths = List.filled_by(
    columns.size,
    at => lines.map(line => tui.display_width(line[at].text)).max() else 0,
  )
  spare = room - (widths.sum() + columns.size - 1)
  if columns.find_where(column => column.fills) is some(at) {
    widths[at] = max(widths[at] + spare, 0)
  }

  widths
}

// The line as it's drawn, with a space between its cells.
pub fn runs_of(line: Line, columns: [Column], widths: [Size]) -> List<tui.Run> {
  var runs = List<tui.Run>()
  for at, cell in line {
    if widths[at] == 0 { continue }
    if not runs.is_empty() { runs.push(tui.Run { text: " " }) }
    text = tui.truncate(cell.text, widths[at])
    padding = " ".repeat(widths[at] - tui.display_width(text))
    runs.push(tui.Run {
      text: if columns[at].align is :right { padding + text } else { text + padding },
      style: cell.style,
    })
  }

  runs
}
