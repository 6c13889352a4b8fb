fn problem_with(text: Str) -> Text {
  _ = read("a.csv", text, ["game 1"], key => key == "name").rows
      .map(row => row.score("game 1")) catch e {
    return e.describe()
  }

  "no problem"
}

test "a spreadsheet's export is read, however its headings are typed" {
  text = "\u{feff}Name, Game_1 ,phone,\r\n\r\n\"Lee, Ann\", 180 ,555,\r\n,,,\r\nBob\r\n"
  rows = read("a.csv", text, ["name", "game 1"]).rows
  expect rows.map(row => row.line) == [3, 5]
  expect rows[0].text("name") == "Lee, Ann"
  expect rows[0].score("game 1") == 180
  expect rows[1].get("game 1") is none
}

test "a mistake in the layout is reported" {
  expect problem_with(each("", "name\n")) == `a.csv: no column is headed "game 1"`
  expect problem_with("game1,Game 1\n") == `a.csv: two columns are headed "Game 1"`
  expect problem_with("game1\n1,80\n") == `a.csv, line 2: "80" is in a column that has no heading`
  expect problem_with("game1\n\"180\n") == "a.csv, line 2: a quote isn't closed"
  expect problem_with("name,game1\nAnn,\n") == "a.csv, line 2: the game 1 column is blank"
}

test "a score is a whole number from 0 to 300" {
  expect problem_with("game1\n0\n300\n") == "no problem"
  bad = each("301", "-1", "1.5", "18O", "99999999999999999999")
  expect problem_with("game1\n{bad}\n")
    == "a.csv, line 2: the game 1 column has \"{bad}\", but needs a whole number from 0 to 300"
}
