import ./samples { forfeit_rules, small_roster_file, usual_rules }
import ./sheet { problem_from }

fn matchups(rows: Str, rules: Rules = usual_rules) -> List<Matchup> {
  read("week,team,opponent\n{rows}", roster_file.read(small_roster_file, rules))
}

fn problem_with(rows: Str, rules: Rules = usual_rules) -> Text {
  problem_from(() => matchups(rows, rules))
}

test "a team may have two opponents in a week" {
  expect matchups("2,ACES,Bears\n2,Cats,Aces")
    == [Matchup { week: 2, home: 0, away: 1 }, Matchup { week: 2, home: 2, away: 0 }]
}

test "a matchup that can't be right is reported" {
  expect problem_with("1,Aces,Beers")
    == `matchups.csv, line 2: roster.csv has no team called "Beers"`
  expect problem_with("1,Aces,aces") == "matchups.csv, line 2: Aces can't be its own opponent"
  expect problem_with("0,Aces,Bears").starts_with(`matchups.csv, line 2: the week column has "0"`)
  expect problem_with("1,Aces,Bears\n1,Bears,Aces")
    == "matchups.csv, line 3: week 1's match of Bears and Aces is listed twice"
}

test "BYE may be in either column and any case, and a team with a bye may have a match too" {
  expect matchups("1,Aces,BYE\n1,bye,Cats\n1,Aces,Cats", forfeit_rules) == [
    Matchup { week: 1, home: 0, away: none },
    Matchup { week: 1, home: 2, away: none },
    Matchup { week: 1, home: 0, away: 2 },
  ]
}

test "a team has one bye a week, and a bye needs a team" {
  expect problem_with("1,Aces,BYE\n1,{each("Aces,Bye", "Bye,Aces")}", forfeit_rules)
    == "matchups.csv, line 3: week 1's bye for Aces is listed twice"
  expect problem_with("1,BYE,bye", forfeit_rules)
    == "matchups.csv, line 2: BYE can't be both the team and the opponent"
}

test "without the rules for forfeits, BYE has to be a team" {
  expect problem_with(each("1,Aces,BYE", "1,bye,Aces", "1,BYE,BYE"))
    == `matchups.csv, line 2: a bye needs the rules "legal lineup" and "target margin" in rules.csv`

  roster = roster_file.read("{small_roster_file}\nBye,Di,100", usual_rules)
  expect read("week,team,opponent\n1,Aces,BYE", roster) == [Matchup { week: 1, home: 0, away: 3 }]
}
