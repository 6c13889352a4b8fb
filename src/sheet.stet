// Reads a CSV file that a person keeps, with a row of headings. Each mistake is a Problem that says
// where it is.
import csv
import unicode
import ./league_rules { Count, Score }

pub data Problem { file: Text, line: Int?, message: Text }

pub fn Problem.describe(self) -> Text {
  if @line is some(line) { "{@file}, line {line}: {@message}" } else { "{@file}: {@message}" }
}

pub type Row { file: Text, pub readonly line: Int, cells: Map<Text, Text> }

pub type Sheet { file: Text, pub readonly headings: List<Text>, pub readonly rows: List<Row> }

// So that "Game 1", "game_1" and "game1" are the same heading, even if it's wrapped in its cell.
pub fn heading_key(heading: Str) -> Text {
  var key = ""
  for c in heading.chars {
    if not c.is_space() and c != '_' { key.push_char(c.lower_ascii()) }
  }

  key
}

// Blank rows are skipped, and cells that are missing from the end of a row are blank.
pub fn read(file: Str, text: Str, required: [Str]) -> Sheet {
  var reader = csv.reader(text, ',')
  var sheet = Sheet { file, headings: [], rows: [] }
  while reader.next() catch e {
    fail Problem { file, line: e.line, message: "{e.kind.message()}" }
  } {
    cells = reader.row.map(cell => Text(unicode.trim(cell)))
    if cells.all(cell => cell.is_empty()) { continue }
    if sheet.headings.is_empty() {
      sheet.set_headings(cells)
    } else {
      sheet.add_row(reader.line, cells)
    }
  }

  for heading in required { sheet.require_column(heading) }
  sheet
}

fn Sheet.set_headings(edit self, cells: [Text]) {
  for cell in cells {
    key = heading_key(cell)
    if not key.is_empty() and @headings.has(key) {
      fail @problem("two columns are headed \"{cell}\"")
    }

    @headings.push(key)
  }
}

fn Sheet.add_row(edit self, line: Int, cells: [Text]) {
  var row = Row { file: @file, line, cells: Map() }
  for column, cell in cells {
    if cell.is_empty() { continue }
    heading = @headings.get(column) else ""
    if heading.is_empty() {
      fail row.problem("\"{cell}\" is in a column that has no heading")
    }

    row.cells[heading] = cell
  }

  @rows.push(row)
}

pub fn Sheet.require_column(self, heading: Str) {
  if not @headings.has(heading_key(heading)) { fail @problem("no column is headed \"{heading}\"") }
}

pub fn Sheet.problem(self, message: Str) -> Problem { Problem { file: @file, line: none, message } }

pub fn Row.problem(self, message: Str) -> Problem { Problem { file: @file, line: @line, message } }

// Returns none if the cell is blank.
pub fn Row.get(self, heading: Str) -> Str? { @cells.get(heading_key(heading)) }

pub fn Row.text(self, heading: Str) -> Str {
  @get(heading) else fail @problem("the {heading} column is blank")
}

// The problem with a cell that isn't what's `expected`.
pub fn Row.bad_cell(self, heading: Str, expected: Str) -> Problem {
  @problem("the {heading} column has \"{@get(heading) else ""}\", but needs {expected}")
}

pub fn parse_score(text: Str) -> Score? { Score.of(try text.to_int()) }

pub fn Row.score(self, heading: Str) -> Score {
  parse_score(@text(heading)) else fail @bad_cell(heading, "a whole number from 0 to 300")
}

pub fn Row.count(self, heading: Str) -> Count {
  if @text(heading).to_int() is some(number) and number >= 1 { return number }
  fail @bad_cell(heading, "a whole number that's 1 or more")
}
