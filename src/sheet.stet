// Reads one of the planner's CSV files, and says where it's wrong.
import csv
import unicode
import ./timetable { Minutes, Time, read_time }

pub data Mistake { file: Text, line: Size? = none, message: Text }

pub fn Mistake.describe(self) -> Text {
  if @line is some(line) { "{@file}, line {line}: {@message}" } else { "{@file}: {@message}" }
}

// `names` has the headings as they're matched, and `headings` has them as they were written.
pub type Sheet { headings: List<Text>, names: Frozen<List<Text>>, pub readonly rows: List<Row> }

// It has a cell for each of its sheet's names.
pub type Row { file: Text, line: Size, names: Frozen<List<Text>>, cells: List<Text> }

// The header has to name all of `columns`, in any order and any case. It may name others too.
pub fn read_sheet(file: Str, text: Str, columns: [Str]) -> Sheet {
  parse(file, text, columns) catch csv.ParseError(e) {
    fail Mistake { file, line: e.line, message: "{e.kind.message()}" }
  }
}

fn parse(file: Str, text: Str, columns: [Str]) -> Sheet {
  var reader = csv.named_reader(text, ','), rows = List<Row>()
  headings = copy reader.names
  reader.rename_columns(name => name.trim().lower_ascii())
  names = Frozen.of(copy reader.names)
  if columns.first_where(column => not names.any(name => name == column)) is some(missing) {
    fail Mistake { file, message: "there's no column called {missing}" }
  }

  while reader.next() {
    // A spreadsheet saves an empty row as commas.
    if reader.row.all(cell => cell.is_blank()) { continue }
    cells = List.filled_by(names.size, at => copy unicode.trim(reader.row[at]))
    rows.push(Row { file, line: reader.line, names, cells })
  }

  Sheet { headings, names, rows }
}

pub fn Sheet.has(self, column: Str) -> Bool { @names.any(name => name == column) }

// The columns besides these that have something in them, as the planner would know them.
pub fn Sheet.filled_besides(self, columns: [Str]) -> List<Text> {
  var titles = Set<Text>()
  for row in @rows {
    for at, name in @names.value {
      if not row.cells[at].is_empty() and not columns.any(column => column == name) {
        titles.add(column_title(@headings[at], at))
      }
    }
  }

  titles.keys()
}

fn column_title(heading: Str, at: Size) -> Text {
  if heading.is_blank() { "column {at + 1}" } else { "column \"{heading.trim()}\"" }
}

pub fn Row.mistake(self, message: Str) -> Mistake { Mistake { file: @file, line: @line, message } }

// An optional column that the file leaves out is empty.
fn Row.cell(self, column: Str) -> Str {
  at = @names.find_where(name => name == column) else return ""
  @cells[at]
}

pub fn Row.is_empty(self, column: Str) -> Bool { @cell(column).is_empty() }

pub fn Row.text(self, column: Str) -> Str {
  cell = @cell(column)
  if cell.is_empty() { fail @mistake("{column} is empty") }
  cell
}

pub fn Row.time(self, column: Str) -> Time {
  read_time(@text(column)) else fail @mistake("{column} must be a time from 00:00 to 47:59")
}

pub fn Row.minutes(self, column: Str) -> Minutes {
  if @text(column).to_int() is some(number) and Minutes.of(number) is some(minutes) {
    return minutes
  }

  fail @mistake("{column} must be a whole number of minutes from 0 to 1440")
}
