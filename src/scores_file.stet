// Reads the scores, which have a row for each bowler in each match. A row names the team that it
// counts for, so moving a bowler to another team can't change an old match.
import ./bowler { Game, Week }
import ./league_rules { Rules }
import ./matchups_file { Matchup, Schedule }
import ./roster_file { Roster, no_such_team }
import ./score_rows {
  Mistake, ScoreRow, are_matches_of, bowled_or_stayed_home, is_acceptable, is_scheduled,
}
import ./season { Line, Match, away_lines }
import ./sheet { Problem, Row, Sheet }

pub const name = "scores.csv"

// Returns the matches that have been bowled, in the order of `matchups`.
pub fn read(text: Str, rules: Rules, roster: Roster, matchups: [Matchup]) -> List<Match> {
  claim if succeeds { read_rows(text, rules, roster, matchups) succeeds }
  claim if read_rows(text, rules, roster, matchups) returns rows {
    if is_acceptable(rows, rules, roster.bowlers, matchups) {
      succeeds and are_matches_of(result, rows, matchups)
    } else {
      fails
    }
  }

  // No team is scored as having bowled a match in which it didn't knock down a pin.
  claim if succeeds {
    every played in result {
      bowled_or_stayed_home(played.home.lines) and bowled_or_stayed_home(away_lines(played))
    }
  }

  rows = read_rows(text, rules, roster, matchups)
  score_rows.gather(rows, rules, roster.bowlers, matchups) catch mistake {
    fail explain(mistake, rules, roster)
  }
}

fn read_rows(text: Str, rules: Rules, roster: Roster, matchups: [Matchup]) -> List<ScoreRow> {
  claim if succeeds {
    every row in result {
      is_scheduled(row, matchups) and row.line.games.size == rules.games_per_match
    }
  }

  scores = sheet.read(
    name,
    text,
    ["week", "team", "bowler"],
    key => key == "opponent" or game_digits(key) is not none,
  )
  check_game_columns(scores, rules)

  schedule = Schedule.new(matchups)
  scores.rows.map(row => {
    games = List.filled_by(rules.games_per_match, game => game_in(row, "game {game + 1}"))
    line = Line { bowler: roster.bowler_in(row), games }
    week = row.count("week")
    team = roster.team_in(row, "team")
    opponent = opponent_in(row, schedule, roster, week, team)
    ScoreRow { line_number: row.line, week, team, opponent, line }
  })
}

fn explain(mistake: Mistake, rules: Rules, roster: Roster) -> Problem {
  match mistake {
    :repeated(row) => {
      message = "{roster.bowlers[row.line.bowler].name} is already in this match"
      Problem { file: name, line: row.line_number, message }
    }
    :wrong_size(matchup, lineup) => {
      bowlers = lineup.lines.size.with_noun("bowler", "bowlers")
      message = "{roster.teams[lineup.team]} has {bowlers} in {matchup.describe(roster)}, "
        + "but needs {rules.bowlers_per_team}, counting absentees"
      Problem { file: name, line: none, message }
    }
    :gap(matchup, latest_week) => {
      message = "{matchup.describe(roster)} has no scores, but week {latest_week} does. "
        + "If it was postponed, move it to a later week in {matchups_file.name}"
      Problem { file: name, line: none, message }
    }
    :placeholder(row) => {
      kind = if row.opponent is none { "bye" } else { "match" }
      message = "every score for {roster.teams[row.team]} in this {kind} of week {row.week} is 0. "
        + "Enter A for an absence, or leave out a match that isn't bowled yet"
      Problem { file: name, line: row.line_number, message }
    }
    :borrowed_absentee(row, own_team) => {
      message = "{roster.bowlers[row.line.bowler].name} bowled for their own team, "
        + "{roster.teams[own_team]}, in week {row.week}, so they can't be another team's absentee"
      Problem { file: name, line: row.line_number, message }
    }
  }
}

const number_marks = ascii_set("#+-.:()")

// Returns the digits of a game's heading, such as "Game 4" or "Game #4", given its key.
fn game_digits(key: Str) -> Str? {
  digits = (try key.strip_prefix("game")).trim_chars(number_marks)
  if not digits.is_empty() and digits.bytes.all(byte => byte.is_digit()) { digits } else { none }
}

// Other columns are ignored, but a game that didn't count would go unnoticed.
fn check_game_columns(scores: Sheet, rules: Rules) {
  for game in 1..=rules.games_per_match { scores.require_column("game {game}") }
  for key in scores.keys() {
    digits = game_digits(key) else continue
    if digits.to_int() is some(game) and 1 <= game <= rules.games_per_match {
      if key != "game{game}" { fail scores.problem("two columns are for game {game}") }
    } else {
      fail scores.problem(
        "there's a column for game {digits}, but the rules give {rules.games_per_match} per match"
      )
    }
  }
}

fn game_in(row: Row, heading: Str) -> Game {
  cell = row.get(heading) else ""
  if cell.equals_no_case_ascii("A") { return :absent }
  :bowled(
    sheet.parse_score(cell)
      else fail row.bad_cell(heading, "a score from 0 to 300, or A for absent")
  )
}

// Returns the opponent of the match that a row belongs to, or none for a bye.
fn opponent_in(row: Row, schedule: Schedule, roster: Roster, week: Week, team: Size) -> Size? {
  opponents = schedule.opponents.get((week, team)) else fail row.problem(
    "{roster.teams[team]} has no match in week {week} in {matchups_file.name}"
  )
  named = row.get("opponent") else {
    if opponents.size == 1 { return opponents[0] }
    if opponents.has(none) {
      fail row.problem(
        "{roster.teams[team]} has a bye and {(opponents.size - 1).with_noun("match", "matches")} in week {week}, "
          + "so put BYE or the other team in an opponent column"
      )
    }

    fail row.problem(
      "{roster.teams[team]} has {opponents.size} matches in week {week}, "
        + "so name the other team in an opponent column"
    )
  }

  match roster.meaning_of(named) {
    :team(other) if opponents.has(other) => other
    :team(other) =>
      fail row.problem("{roster.teams[team]} doesn't play {roster.teams[other]} in week {week}")
    :bye if opponents.has(none) => none
    :bye => fail row.problem("{roster.teams[team]} has no bye in week {week}")
    :bye_without_rules | :unknown => fail no_such_team(row, named)
  }
}
