import ./samples { forfeit_rules, small_roster_file, usual_rules }
import ./season { Lineup }
import ./sheet { problem_from }

const schedule = "week,team,opponent\n1,Aces,Bears\n2,Aces,Cats\n2,Bears,Aces\n3,Bears,Cats\n"
const headings = "week,team,bowler,game 1,game 2,game 3,opponent\n"
const week_1 = "1,Aces,Ann,100,a,300\n1,Bears,Bob,A,1,0\n"

fn matches_in(text: Str, rules: Rules = usual_rules) -> List<Match> {
  roster = roster_file.read(small_roster_file, rules)
  read(text, rules, roster, matchups_file.read(schedule, roster))
}

fn problem_in(text: Str, rules: Rules = usual_rules) -> Text {
  problem_from(() => matches_in(text, rules))
}

fn problem_with(rows: Str) -> Text { problem_in(headings + rows) }

test "scores and absences are read, and matches that are still to come are left out" {
  expect matches_in(headings) == []
  expect matches_in(headings + week_1) == [
    Match {
      week: 1,
      home: Lineup {
        team: 0,
        lines: [Line { bowler: 0, games: [:bowled(100), :absent, :bowled(300)] }],
      },
      away: Lineup {
        team: 1,
        lines: [Line { bowler: 1, games: [:absent, :bowled(1), :bowled(0)] }],
      },
    },
  ]
}

test "a bowler may stand in for another team" {
  expect matches_in(headings + week_1.replace("Bob", "Al"))[0].away
      .map(away => away.lines[0].bowler)
    == 3
}

test "a team with two matches in a week has to say which a row is for" {
  rows = "{week_1}2,Bears,Bob,1,1,1\n2,Aces,Ann,2,2,2"
  expect matches_in("{headings}{rows},Bears")[1].away.map(away => away.lines[0].games[0])
    == Game.bowled(2)
  expect problem_with(rows)
    == "scores.csv, line 5: Aces has 2 matches in week 2, "
      + "so name the other team in an opponent column"
}

test "a blank game is neither a zero nor an absence" {
  expect problem_with("1,Aces,Ann,100,,100")
    == `scores.csv, line 2: the game 2 column has "", `
      + `but needs a score from 0 to 300, or A for absent`
}

test "a row has to belong to a bowler and a match" {
  expect problem_with("1,Aces,Anne,1,1,1")
    == `scores.csv, line 2: roster.csv has no bowler called "Anne"`
  expect problem_with("1,Cats,Zoë,1,1,1")
    == "scores.csv, line 2: Cats has no match in week 1 in matchups.csv"
  expect problem_with("1,Aces,Ann,1,1,1,Cats")
    == "scores.csv, line 2: Aces doesn't play Cats in week 1"
}

test "nobody is in a match twice, for either team" {
  expect problem_with("{week_1}1,{each("Aces", "Bears")},ann,1,1,1")
    == "scores.csv, line 4: Ann is already in this match"
}

test "a team with too few or too many bowlers is reported" {
  expect problem_with("1,Aces,Ann,1,1,1")
    == "scores.csv: Bears has 0 bowlers in week 1's match of Aces and Bears, "
      + "but needs 1, counting absentees"
  expect problem_with("{week_1}1,Aces,Al,1,1,1").starts_with("scores.csv: Aces has 2 bowlers")
}

test "a match with rows for only its second team is reported" {
  expect problem_with("1,Bears,Bob,1,1,1")
    == "scores.csv: Aces has 0 bowlers in week 1's match of Aces and Bears, "
      + "but needs 1, counting absentees"
}

test "a team with some of its bowlers, but not all, is reported" {
  pairs = Rules { ..usual_rules, bowlers_per_team: 2 }
  short_team = each("Aces", "Bears")
  full_team = if short_team == "Aces" { "Bears" } else { "Aces" }
  rows = "1,{full_team},Ann,1,1,1\n1,{full_team},Al,1,1,1\n1,{short_team},Bob,1,1,1"
  expect problem_in(headings + rows, pairs)
    == "scores.csv: {short_team} has 1 bowler in week 1's match of Aces and Bears, "
      + "but needs 2, counting absentees"
}

test "a week can't be scored while an earlier one has a gap" {
  expect problem_with("2,Cats,Zoë,1,1,1\n2,Aces,Ann,1,1,1,Cats")
    .starts_with("scores.csv: week 1's match of Aces and Bears has no scores, but week 2 does.")
}

test "a gap is found after week 1 too, wherever the latest week's rows are in the file" {
  half_of_week_2 = "2,Aces,Ann,1,1,1,Cats\n2,Cats,Zoë,1,1,1\n"
  week_3 = "3,Bears,Bob,1,1,1\n3,Cats,Zoë,1,1,1\n"
  rows = each(
    week_1 + half_of_week_2 + week_3,
    week_1 + week_3 + half_of_week_2,
    week_3 + half_of_week_2 + week_1,
  )
  expect problem_with(rows)
    .starts_with("scores.csv: week 2's match of Bears and Aces has no scores, but week 3 does.")
}

test "the game columns have to agree with the rules" {
  expect problem_in("week,team,bowler,game 1,game 2") == `scores.csv: no column is headed "game 3"`
  game = each(0, 4)
  expect problem_in("Game {game},{headings}")
    == "scores.csv: there's a column for game {game}, but the rules give 3 per match"
}

test "a heading may be wrapped, or have a no-break space" {
  space = each("\n", "\u{a0}")
  expect problem_in("\"Game{space}4\",{headings}")
    == "scores.csv: there's a column for game 4, but the rules give 3 per match"
  expect matches_in(headings.replace("game 1", "\"game{space}1\"") + week_1)
    == matches_in(headings + week_1)
}

test "a game's column isn't overlooked for how its number is written" {
  expect problem_in("Game #4,{headings}")
    == "scores.csv: there's a column for game 4, but the rules give 3 per match"
  expect problem_in("game 01,{headings}") == "scores.csv: two columns are for game 1"
}

type Digit = Int where 0 <= it <= 9

test "one game's column too many is refused, whatever its number" (first: Digit, rest: [Digit]) {
  number = "{first}{rest.map(digit => "{digit}").join("")}"
  (before, after) =
    each(("", ""), ("0", ""), ("#", ""), ("+", ""), ("-", ":"), ("(", ")"), ("", "."))
  problem = problem_in("Game {before}{number}{after},{headings}")
  expect problem.starts_with("scores.csv: two columns are ")
    or problem.ends_with(", but the rules give 3 per match")
}

test "a column that only mentions a game is ignored" {
  heading = each("Game", "Games", "Game #", "Game total", "Game 1 hcp", "Game 1-3", "Game 1 +/-")
  expect problem_in("{heading},{headings}") == "no problem"
}

test "a row with anything in a column that's read isn't blank, and such a column can't repeat" {
  row = each("1", ",Aces", ",,Ann", ",,,,,100", ",,,,,,Bears")
  expect problem_with(row).starts_with("scores.csv, line 2: the game 1 column has")
  heading = each("week", "game 2", "opponent")
  expect problem_in("{heading},{headings}") == "scores.csv: two columns are headed \"{heading}\""
}

// In week 1 the Aces have a bye and a match, and the Cats have just a bye.
fn with_byes(rows: Str) -> List<Match> {
  roster = roster_file.read(small_roster_file, forfeit_rules)
  matchups = "week,team,opponent\n1,Aces,BYE\n1,Bears,Aces\n1,BYE,Cats\n2,Bears,BYE\n"
  read(headings + rows, forfeit_rules, roster, matchups_file.read(matchups, roster))
}

fn problem_with_byes(rows: Str) -> Text { problem_from(() => with_byes(rows)) }

test "a bye's rows name BYE only if they have to, and a bowler may be in two teams' byes" {
  opponent = each("", "BYE")
  matches = with_byes(
    "1,Aces,Ann,1,1,1,bye\n1,Aces,Al,1,1,1,BYE\n1,Cats,Zoë,1,1,1,{opponent}\n1,Cats,Al,1,1,1"
  )
  expect matches.map(played => played.home.lines.map(line => line.bowler)) == [[0, 3], [2, 3]]
  expect matches.all(played => played.away is none)
  expect problem_with_byes("1,Aces,Ann,1,1,1")
    == "scores.csv, line 2: Aces has a bye and 1 match in week 1, "
      + "so put BYE or the other team in an opponent column"
}

test "a row can't be for a bye that isn't scheduled, or for BYE itself" {
  expect problem_with_byes("1,Bears,Bob,1,1,1,BYE")
    == "scores.csv, line 2: Bears has no bye in week 1"
  no_team = `scores.csv, line 2: roster.csv has no team called "BYE"`
  expect problem_with_byes("1,BYE,Bob,A,A,A,Cats") == no_team
  expect problem_with("1,Aces,Ann,1,1,1,BYE") == no_team
}

test "a bye's rows are checked as a match's are" {
  expect problem_with_byes("1,Cats,Zoë,1,1,1")
    == "scores.csv: Cats has 1 bowler in week 1's bye for Cats, but needs 2, counting absentees"
  expect problem_with_byes("1,Cats,Zoë,1,1,1\n1,Cats,Zoë,1,1,1")
    == "scores.csv, line 3: Zoë is already in this match"
  expect problem_with_byes("2,Bears,Bob,1,1,1\n2,Bears,Al,1,1,1")
    .starts_with("scores.csv: week 1's bye for Aces has no scores, but week 2 does.")
}
