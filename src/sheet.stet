// Reads a CSV file that a person keeps, with a row of headings. Each mistake is a Problem that says
// where it is.
import csv
import unicode
import ./league_rules { Count, Score }

pub data Problem { file: Text, line: Int?, message: Text }

pub fn Problem.describe(self) -> Text {
  if @line is some(line) { "{@file}, line {line}: {@message}" } else { "{@file}: {@message}" }
}

pub type Row { file: Text, pub readonly line: Int, cells: Map<Text, Text> }

type Column = keyed(Text) | ignored | no_heading

pub type Sheet { file: Text, columns: List<Column> = [], pub readonly rows: List<Row> = [] }

// Headings, rule names and the tiebreak's value are matched by this key. So "Game 1", "game_1" and
// "game1" are the same, even if the words are wrapped in their cell.
pub fn loose_key(words: Str) -> Text {
  var key = ""
  for c in words.chars {
    if not c.is_space() and c != '_' { key.push_char(c.lower_ascii()) }
  }

  key
}

pub fn no_others(_key: Str) -> Bool { false }

// Reads the required columns, and any whose key `is_also_read`. A row that's blank in all of those
// is skipped, and cells that are missing from the end of a row are blank.
pub fn read(
  file: Str,
  text: Str,
  required: [Str],
  is_also_read: fn(Str) -> Bool = no_others,
) -> Sheet {
  required_keys = required.map(heading => loose_key(heading))
  var reader = csv.reader(text, ',')
  var sheet = Sheet { file }
  while reader.next() catch e {
    fail Problem { file, line: e.line, message: "{e.kind.message()}" }
  } {
    if reader.row.any(cell => may_hide_rows(cell)) {
      message = "a cell in this row has both a line break and a comma, "
        + "so it may be hiding other rows. Look for a stray \""
      fail Problem { file, line: reader.line, message }
    }

    cells = reader.row.map(cell => Text(unicode.trim(cell)))
    if cells.all(cell => cell.is_empty()) { continue }
    if sheet.columns.is_empty() {
      sheet.set_columns(cells, key => required_keys.has(key) or is_also_read(key))
    } else {
      sheet.add_row(reader.line, cells)
    }
  }

  for heading in required { sheet.require_column(heading) }
  sheet
}

// CSV takes all that's between two quotes as one cell, even if they're ditto marks on different
// lines.
fn may_hide_rows(cell: Str) -> Bool { cell.has(',') and (cell.has('\n') or cell.has('\r')) }

fn Sheet.set_columns(edit self, headings: [Text], is_read: fn(Str) -> Bool) {
  for heading in headings {
    key = loose_key(heading)
    if @columns.has(:keyed(key)) { fail @problem("two columns are headed \"{heading}\"") }
    @columns.push(
      if key.is_empty() { :no_heading } else if is_read(key) { :keyed(key) } else { :ignored }
    )
  }
}

fn Sheet.add_row(edit self, line: Int, cells: [Text]) {
  var row = Row { file: @file, line, cells: Map() }
  for at, cell in cells {
    if cell.is_empty() { continue }
    match @columns.get(at) {
      some(:keyed(key)) => row.cells[key] = cell
      some(:ignored) => {}
      some(:no_heading) | none => fail row.problem("\"{cell}\" is in a column that has no heading")
    }
  }

  if not row.cells.is_empty() { @rows.push(row) }
}

// The keys of the columns that were read.
pub fn Sheet.keys(self) -> List<Text> {
  @columns.filter_map(column => if column is :keyed(key) { key } else { none })
}

pub fn Sheet.require_column(self, heading: Str) {
  if not @columns.has(:keyed(loose_key(heading))) {
    fail @problem("no column is headed \"{heading}\"")
  }
}

pub fn Sheet.problem(self, message: Str) -> Problem { Problem { file: @file, line: none, message } }

pub fn Row.problem(self, message: Str) -> Problem { Problem { file: @file, line: @line, message } }

// Returns none if the cell is blank.
pub fn Row.get(self, heading: Str) -> Str? { @cells.get(loose_key(heading)) }

pub fn Row.text(self, heading: Str) -> Str {
  @get(heading) else fail @problem("the {heading} column is blank")
}

// The problem with a cell that isn't what's `expected`.
pub fn Row.bad_cell(self, heading: Str, expected: Str) -> Problem {
  @problem("the {heading} column has \"{@get(heading) else ""}\", but needs {expected}")
}

pub fn parse_score(text: Str) -> Score? { Score.of(try text.to_int()) }

pub fn Row.score(self, heading: Str) -> Score {
  parse_score(@text(heading)) else fail @bad_cell(heading, "a whole number from 0 to 300")
}

pub fn Row.count(self, heading: Str) -> Count {
  if @text(heading).to_int() is some(number) and number >= 1 { return number }
  fail @bad_cell(heading, "a whole number that's 1 or more")
}
