// Reads the scores, which have a row for each bowler in each match. A row names the team that it
// counts for, so moving a bowler to another team can't change an old match.
import ./bowler { Game, Week }
import ./league_rules { Rules }
import ./matchups_file { Matchup }
import ./roster_file { Roster }
import ./season { Line, Lineup, Match }
import ./sheet { Row, Sheet }

pub const name = "scores.csv"

// The matchups, and the lines that have been read for them so far.
type Schedule {
  opponents: Map<(Week, Size), List<Size>> = Map(),    // by week and team
  lines: Map<(Week, Size, Size), List<Line>> = Map(),  // by week, team and opponent
}

// Returns the matches that have been bowled, in the order of `matchups`.
pub fn read(text: Str, rules: Rules, roster: Roster, matchups: [Matchup]) -> List<Match> {
  scores = sheet.read(name, text, ["week", "team", "bowler"])
  check_game_columns(scores, rules)

  var schedule = Schedule.new(matchups), latest_week = 0
  for row in scores.rows {
    games = List.filled_by(rules.games_per_match, game => game_in(row, "game {game + 1}"))
    schedule.add(row, roster, Line { bowler: roster.bowler_in(row), games })
    latest_week = max(latest_week, row.count("week"))
  }

  var matches = List<Match>()
  for matchup in matchups {
    home = schedule.lineup(matchup.week, matchup.home, matchup.away)
    away = schedule.lineup(matchup.week, matchup.away, matchup.home)
    if not home.lines.is_empty() or not away.lines.is_empty() {
      check_size(home, rules, roster, matchup)
      check_size(away, rules, roster, matchup)
      matches.push(Match { week: matchup.week, home, away })
    } else if matchup.week < latest_week {
      // Filling this gap later would change the handicaps of matches that are already decided.
      fail scores.problem(
        "{matchup.describe(roster)} has no scores, but week {latest_week} does. "
          + "If it was postponed, move it to a later week in {matchups_file.name}"
      )
    }
  }

  matches
}

fn check_size(lineup: Lineup, rules: Rules, roster: Roster, matchup: Matchup) {
  if lineup.lines.size == rules.bowlers_per_team { return }
  bowlers = lineup.lines.size.with_noun("bowler", "bowlers")
  message = "{roster.teams[lineup.team]} has {bowlers} in {matchup.describe(roster)}, "
    + "but needs {rules.bowlers_per_team}, counting absentees"
  fail sheet.Problem { file: name, line: none, message }
}

// Other columns are ignored, but a game that didn't count would go unnoticed.
fn check_game_columns(scores: Sheet, rules: Rules) {
  for game in 1..=rules.games_per_match { scores.require_column("game {game}") }
  for heading in scores.headings {
    if heading.strip_prefix("game") is some(digits)
        and digits.to_int() is some(game)
        and not (1 <= game <= rules.games_per_match) {
      fail scores.problem(
        "there's a column for game {game}, but the rules give {rules.games_per_match} per match"
      )
    }
  }
}

fn game_in(row: Row, heading: Str) -> Game {
  cell = row.get(heading) else ""
  if cell.equals_no_case_ascii("A") { return :absent }
  :bowled(
    sheet.parse_score(cell)
      else fail row.bad_cell(heading, "a score from 0 to 300, or A for absent")
  )
}

fn Schedule.new(matchups: [Matchup]) -> Schedule {
  var schedule = Schedule {}
  for matchup in matchups {
    Matchup { week, home, away } = matchup
    schedule.opponents.get_or_insert((week, home), []).push(away)
    schedule.opponents.get_or_insert((week, away), []).push(home)
  }

  schedule
}

fn Schedule.lineup(self, week: Week, team: Size, opponent: Size) -> Lineup {
  Lineup { team, lines: @lines.get((week, team, opponent)) else [] }
}

// Returns the opponent of the match that a row belongs to.
fn Schedule.opponent_in(self, row: Row, roster: Roster, week: Week, team: Size) -> Size {
  opponents = @opponents.get((week, team)) else fail row.problem(
    "{roster.teams[team]} has no match in week {week} in {matchups_file.name}"
  )
  if row.get("opponent") is none {
    if opponents.size == 1 { return opponents[0] }
    fail row.problem(
      "{roster.teams[team]} has {opponents.size} matches in week {week}, "
        + "so name the other team in an opponent column"
    )
  }

  opponent = roster.team_in(row, "opponent")
  if not opponents.has(opponent) {
    fail row.problem("{roster.teams[team]} doesn't play {roster.teams[opponent]} in week {week}")
  }

  opponent
}

fn Schedule.add(edit self, row: Row, roster: Roster, line: Line) {
  week = row.count("week")
  team = roster.team_in(row, "team")
  opponent = @opponent_in(row, roster, week, team)
  so_far = @lineup(week, team, opponent).lines + @lineup(week, opponent, team).lines
  if so_far.any(other => other.bowler == line.bowler) {
    fail row.problem("{roster.bowlers[line.bowler].name} is already in this match")
  }

  @lines.get_or_insert((week, team, opponent), []).push(line)
}
