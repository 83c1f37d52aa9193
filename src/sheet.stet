// Reads one of the planner's CSV files, and says where it's wrong.
import csv
import unicode
import ./timetable { Minutes, Time, read_time }

pub data Mistake { file: Text, line: Size? = none, message: Text }

pub fn Mistake.describe(self) -> Text {
  if @line is some(line) { "{@file}, line {line}: {@message}" } else { "{@file}: {@message}" }
}

pub type Row {
  file: Text,
  line: Size,
  cells: Map<Text, Text>,
  // The columns that weren't asked for and that have something in this row, as the planner would
  // know them.
  pub readonly other_columns: List<Text>,
}

// The header has to name all of `columns`, in any order and any case. It may name others too.
pub fn read_rows(file: Str, text: Str, columns: [Str]) -> List<Row> {
  parse(file, text, columns) catch csv.ParseError(e) {
    fail Mistake { file, line: e.line, message: "{e.kind.message()}" }
  }
}

fn parse(file: Str, text: Str, columns: [Str]) -> List<Row> {
  var reader = csv.named_reader(text, ','), rows = List<Row>()
  headings = copy reader.names
  reader.rename_columns(name => name.trim().lower_ascii())
  if columns.first_where(column => not reader.names.any(name => name == column)) is some(missing) {
    fail Mistake { file, message: "there's no column called {missing}" }
  }

  while reader.next() {
    // A spreadsheet saves an empty row as commas.
    if reader.row.all(cell => cell.is_blank()) { continue }
    var cells = Map<Text, Text>(), other_columns = List<Text>()
    for at, name in reader.names {
      cell = unicode.trim(reader.row[at])
      cells[name] = cell
      if not cell.is_empty() and not columns.any(column => column == name) {
        other_columns.push(column_title(headings[at], at))
      }
    }

    rows.push(Row { file, line: reader.line, cells, other_columns })
  }

  rows
}

fn column_title(heading: Str, at: Size) -> Text {
  if heading.is_blank() { "column {at + 1}" } else { "column \"{heading.trim()}\"" }
}

pub fn Row.mistake(self, message: Str) -> Mistake { Mistake { file: @file, line: @line, message } }

pub fn Row.has(self, column: Str) -> Bool { @cells.has(column) }

// This is also true of an optional column that the file leaves out.
pub fn Row.is_empty(self, column: Str) -> Bool { not @has(column) or @cells[column].is_empty() }

pub fn Row.text(self, column: Str) -> Str {
  if @is_empty(column) { fail @mistake("{column} is empty") }
  @cells[column]
}

pub fn Row.time(self, column: Str) -> Time {
  read_time(@text(column)) else fail @mistake("{column} must be a time from 00:00 to 47:59")
}

pub fn Row.minutes(self, column: Str) -> Minutes {
  if @text(column).to_int() is some(number) and Minutes.of(number) is some(minutes) {
    return minutes
  }

  fail @mistake("{column} must be a whole number of minutes from 0 to 1440")
}
