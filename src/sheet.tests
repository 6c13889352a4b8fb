// Describes the problem that `attempt` fails with. Each file's tests use this.
pub fn problem_from<T>(attempt: fn() -> T fails Problem) -> Text {
  _ = attempt() catch e { return e.describe() }
  "no problem"
}

fn problem_with(text: Str) -> Text {
  problem_from(
    () => read("a.csv", text, ["game 1"], key => key == "name").rows.map(row => row.score("game 1"))
  )
}

test "a spreadsheet's export is read, however its headings are typed" {
  text = "\u{feff}Name, Game_1 ,phone,\r\n\r\n\"Lee, Ann\", 180 ,555,\r\n,,,\r\nBob\r\n"
  rows = read("a.csv", text, ["name", "game 1"]).rows
  expect rows.map(row => row.line) == [3, 5]
  expect rows[0].text("name") == "Lee, Ann"
  expect rows[0].score("game 1") == 180
  expect rows[1].get("game 1") is none
}

test "a mistake in the layout is reported" {
  expect problem_with(each("", "name\n")) == `a.csv: no column is headed "game 1"`
  expect problem_with("game1,Game 1\n") == `a.csv: two columns are headed "Game 1"`
  expect problem_with("game1\n1,80\n") == `a.csv, line 2: "80" is in a column that has no heading`
  expect problem_with("game1\n\"180\n") == "a.csv, line 2: a quote isn't closed"
  expect problem_with("name,game1\nAnn,\n") == "a.csv, line 2: the game 1 column is blank"
}

test "a score is a whole number from 0 to 300" {
  expect problem_with("game1\n0\n300\n") == "no problem"
  bad = each("301", "-1", "1.5", "18O", "99999999999999999999")
  expect problem_with("game1\n{bad}\n")
    == "a.csv, line 2: the game 1 column has \"{bad}\", but needs a whole number from 0 to 300"
}

table Piece       | text: Str {
  comma           | ","
  line_feed       | "\n"
  carriage_return | "\r"
  space           | " "
  letter          | "x"
  quote           | "\"\""
}

test "a cell is refused just if it has both a line break and a comma" (pieces: [Piece]) {
  cell = "\"{pieces.map(piece => piece.text).join("")}\""

  // It's a heading, a cell that's read, a note after a wrapped cell, or alone in its row.
  (text, line) = each(
    ("\ngame 1,{cell}\n1\n", 2),
    ("game 1,name\n1\n2,{cell}\n", 3),
    ("game 1,name,notes\n1,\"a\nb\"\n2,\"c\nd\",{cell}\n", 4),
    ("game 1,notes\n1\n,{cell}", 3),
  )
  if pieces.has(:comma) and (pieces.has(:line_feed) or pieces.has(:carriage_return)) {
    expect problem_with(text).starts_with("a.csv, line {line}: a cell in this row has both")
  } else {
    expect problem_with(text) == "no problem"
  }
}

// Returns none if the rows are refused.
fn lines_read(rows: [Text]) -> List<Int>? {
  text = "notes,name,game 1,notes\n{rows.join("\n")}"
  sheet = read("a.csv", text, ["name", "game 1"]) catch _ { return none }
  sheet.rows.map(row => row.line)
}

test "no stray quotes in two rows make a row vanish" {
  var rows: List<Text> = ["x,Ann,1,x", ",Bob,2,", "x,Cal,3,x"]
  expect lines_read(rows) == [2, 3, 4]
  for at in each([0, 1], [0, 2], [1, 2]) { rows[at].insert(each(0..=rows[at].size), "\"") }
  expect lines_read(rows) is none or lines_read(rows) == [2, 3, 4]
}
