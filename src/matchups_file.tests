import ./samples { small_roster_file }

fn matchups(rows: Str) -> List<Matchup> {
  read("week,team,opponent\n{rows}", roster_file.read(small_roster_file))
}

fn problem_with(rows: Str) -> Text {
  _ = matchups(rows) catch e { return e.describe() }
  "no problem"
}

test "a team may have two opponents in a week" {
  expect matchups("2,ACES,Bears\n2,Cats,Aces")
    == [Matchup { week: 2, home: 0, away: 1 }, Matchup { week: 2, home: 2, away: 0 }]
}

test "a matchup that can't be right is reported" {
  expect problem_with("1,Aces,Beers")
    == `matchups.csv, line 2: roster.csv has no team called "Beers"`
  expect problem_with("1,Aces,aces") == "matchups.csv, line 2: Aces can't be its own opponent"
  expect problem_with("0,Aces,Bears").starts_with(`matchups.csv, line 2: the week column has "0"`)
  expect problem_with("1,Aces,Bears\n1,Bears,Aces")
    == "matchups.csv, line 3: week 1's match of Bears and Aces is listed twice"
}
