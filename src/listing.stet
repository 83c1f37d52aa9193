// Lists that scroll an item at a time. The library's scroll by rows, and would show half of a whole
// crew.
import bytes { Anywhere, Bytes }
import extra/term_ui as ui
import extra/tui { Run, Style }
import ./layout { Column, Line }
import ./window { Window, first_before, window_around, window_from }

// Where a list has been scrolled to. A pass can be given a size that's out of date, so scrolling
// always starts from `top_before`.
data Scroll {
  selected: Size = 0,
  // The item that was at the top before that one was selected, and the one that is now.
  top_before: Size = 0,
  top: Size = 0,
}

Scroll is Bytes

// Keeps where a list has been scrolled to, from one pass to the next.
fn with_scroll<T: Bytes<Anywhere> + Owned>(name: Str, take initial: T, children: fn(edit T)) {
  ui.with_state("scroll", name, initial, bytes.try_decode<T>, bytes.encode_to<T>, children)
}

// Shows a header and the items, of which there's at least one. `heights` has how many lines each
// has. Returns the one that's selected now.
pub fn table_of(
  name: Str,
  columns: [Column],
  heights: [Size],
  selected: Size,
  height: ui.Length,
  lines_of: fn(Size) -> List<Line>,
) -> Size {
  var chosen = selected
  with_scroll(name, Scroll {}, (edit scroll) => ui.control(name, height: height, has_focus => {
    ui.with_size(height: height, (width, rows) => {
      top = if scroll.selected == selected { scroll.top_before } else { scroll.top }
      window = window_around(heights, top, selected, max(rows - 1, 0))
      scroll = Scroll { selected, top_before: top, top: window.first }
      chosen = choice_in(window, heights, selected).clamp(0, heights.size - 1)

      highlight = if has_focus { ui.theme().selection } else { ui.theme().inactive_selection }
      var lines: List<Line> = [layout.header(columns)]
      var marks: List<Style> = [Style { bold: true }]
      for item in window.first..window.end {
        lines += lines_of(item)
        marks.grow_to(lines.size, if item == selected { highlight } else { Style {} })
      }

      ui.canvas(height: height, (edit frame) => {
        // The last column is left for a scrollbar.
        for row, runs in layout.rows_of(lines, columns, max(width - 1, 0)) {
          put(edit frame, row, runs, marks[row])
        }

        put_scrollbar(edit frame, 1, window, heights.size)
      })
    })
  }))

  chosen
}

// Where a key or the mouse moves the selection to, which may be past either end.
fn choice_in(window: Window, heights: [Size], selected: Size) -> Int {
  page = max(window.end - window.first - 1, 1)
  var chosen = Int(selected)
  if ui.is_pressed(:up) { chosen -= 1 }
  if ui.is_pressed(:down) { chosen += 1 }
  if ui.is_pressed(:page_up) { chosen -= page }
  if ui.is_pressed(:page_down) { chosen += page }
  if ui.is_pressed(:home) { chosen = 0 }
  if ui.is_pressed(:end) { chosen = heights.size - 1 }
  ui.on_event(event => {
    :mouse(mouse) = event else return false
    match mouse.act {
      :scroll_up => chosen -= 1
      :scroll_down => chosen += 1
      :press(:left) => {
        // The item is the one after those that fit between the header and the click.
        above = Size.of(mouse.row - 1) else return false
        clicked = window_from(heights, window.first, above).end
        if clicked < window.end { chosen = clicked }
      }
      else => return false
    }

    true
  })

  chosen
}

// Shows the entries, each of which is some rows of text, a page at a time if they don't all fit.
pub fn pages(name: Str, entries: [List<Text>], max_rows: Size) {
  heights: List<Size> = entries.map(entry => entry.size)
  height = ui.Length.fixed(min(heights.sum(), max_rows))
  with_scroll(name, Size(0), (edit top) => ui.with_size(height: height, (_, rows) => {
    last_page = first_before(heights, heights.size, rows)
    window = window_from(heights, min(top, last_page), rows)
    if last_page > 0 { top = page_turned_to(window, heights, rows) }
    ui.canvas((edit frame) => {
      for row, text in entries[window.first..window.end].flat_map(entry => entry) {
        frame.put(0, row, text, Style {})
      }

      put_scrollbar(edit frame, 0, window, heights.size)
    })
  }))
}

// The entry that a key or the mouse brings to the top. One that's too tall to show is passed over.
fn page_turned_to(window: Window, heights: [Size], rows: Size) -> Size {
  var top = Int(window.first)
  if ui.is_pressed(:right, help: "more") or ui.is_pressed(:page_down) {
    top = max(window.end, top + 1)
  }

  if ui.is_pressed(:left, help: "back") or ui.is_pressed(:page_up) {
    top = min(first_before(heights, window.first, rows), top - 1)
  }

  ui.on_event(event => {
    :mouse(mouse) = event else return false
    match mouse.act {
      :scroll_up => top -= 1
      :scroll_down => top += 1
      else => return false
    }

    true
  })

  max(top, 0)
}

fn put(edit frame: tui.Frame, row: Int, runs: [Run], mark: Style) {
  frame.put_row(0, row, runs.map(run => Run {
    ..run,
    style: Style { ..mark, color: run.style.color, dim: run.style.dim },
  }))
}

// The bar is in the last column, from the row `top` down.
fn put_scrollbar(edit frame: tui.Frame, top: Size, window: Window, count: Size) {
  (shown, rows) = (window.end - window.first, frame.rows - top)
  if shown == count or rows <= 0 { return }
  length = max(rows * shown / count, 1)
  start = top + (rows - length) * window.first / (count - shown)
  for row in start..start + length { frame.put(frame.columns - 1, row, "┃", ui.theme().muted) }
}
