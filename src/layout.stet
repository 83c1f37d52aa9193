// Sets the cells of a table side by side. Nothing is cut while there's room for it, and then what
// matters least gives way first. It also wraps text into rows.
import extra/term_ui as ui
import extra/tui { Run, Style }

// In the order in which they give way.
pub type Rank = aside | detail | name | figure

pub data Part { rank: Rank, text: Text }

pub fn aside(text: Str) -> Part { Part { rank: :aside, text } }
pub fn detail(text: Str) -> Part { Part { rank: :detail, text } }
pub fn name(text: Str) -> Part { Part { rank: :name, text } }
pub fn figure(text: Str) -> Part { Part { rank: :figure, text } }

pub fn in_full(parts: [Part]) -> Text { parts.map(part => copy part.text).join(" ") }

// There's a space between its parts.
pub data Cell { parts: List<Part> = [], style: Style = Style {} }

// A cell for each column.
pub type Line = List<Cell>

// Room that's left over brings each column up to its `usual` width, and then goes to those that
// fill.
pub data Column { title: Text = "", align: ui.Align = :left, usual: Size = 0, fills: Bool = false }

pub fn header(columns: [Column]) -> Line {
  columns.map(column => Cell { parts: [detail(column.title)] })
}

// The lines as they're drawn in that many columns.
pub fn rows_of(lines: [Line], columns: [Column], room: Size) -> List<List<Run>> {
  var widths = fit(List.filled_by(columns.size, at => lines.map(line => copy line[at].parts)), room)
  widen(edit widths, columns.map(column => Int(column.usual)), room)
  widen(edit widths, columns.map(column => if column.fills { room } else { 0 }), room)
  lines.map(line => {
    var runs = List<Run>()
    for at, cell in line {
      if widths[at] == 0 { continue }
      if not runs.is_empty() { runs.push(Run { text: " " }) }
      runs.push(Run { text: padded(cell.parts, widths[at], columns[at].align), style: cell.style })
    }

    runs
  })
}

fn padded(parts: [Part], width: Size, align: ui.Align) -> Text {
  var shown = List<Text>()
  for at, room in fit(parts.map(part => [[copy part]]), width) {
    if room > 0 { shown.push(tui.truncate(plain(parts[at]), room)) }
  }

  text = shown.join(" ")
  padding = " ".repeat(width - tui.display_width(text))
  if align is :right { padding + text } else { text + padding }
}

// How wide a tab is would depend on where it fell.
fn plain(part: Part) -> Text { part.text.replace("\t", " ") }

// The room that they take, with a space between those that have any.
fn span(widths: [Int]) -> Int { max(widths.sum() + widths.count(width => width > 0) - 1, 0) }

// Returns a width for each column, given the parts of each of its cells. Rank by rank, the widest
// column that has parts of that rank gives way, until they all fit.
fn fit(columns: [List<List<Part>>], room: Size) -> List<Int> {
  var widths = columns.map(cells => min(needed(cells, 0), room))
  for rank in Rank.all {
    if span(widths) <= room { break }
    floors = columns.map(cells => needed(cells, Int(rank) + 1))
    while span(widths) > room {
      widest =
        positions(widths).filter(at => widths[at] > floors[at]).max_by(at => widths[at]) else break
      widths[widest] -= 1
    }
  }

  widths
}

// The width that shows all of the cells' parts from that rank up.
fn needed(cells: [List<Part>], lowest: Int) -> Int {
  widths = cells.map(parts => {
    span(parts.map(part => if Int(part.rank) >= lowest {
      tui.display_width(plain(part))
    } else {
      0
    }))
  })

  widths.max() else 0
}

// Gives any spare room to the narrowest of those that are below their goals.
fn widen(edit widths: List<Int>, goals: [Int], room: Size) {
  while span(widths) < room {
    narrowest = positions(widths).filter(at => 0 < widths[at] < goals[at]).min_by(at => widths[at])
      else return
    widths[narrowest] += 1
  }
}

fn positions(widths: [Int]) -> List<Int> { List.filled_by(widths.size, at => at) }

pub fn wrapped(text: Str, room: Size) -> List<Text> {
  tui.wrap([Run { text }], room)
    .map(row => copy tui.without_line_break(row.map(run => copy run.text).join("")))
}

// Wraps between the phrases, and within one only if it's too long for a row.
pub fn flowed(phrases: [Text], room: Size) -> List<Text> {
  var rows = List<Text>()
  for phrase in phrases {
    if rows.last() is some(row) and tui.display_width("{row} {phrase}") <= room {
      rows[rows.size - 1].add(" {phrase}")
    } else {
      rows.push(phrase)
    }
  }

  rows.flat_map(row => wrapped(row, room))
}
