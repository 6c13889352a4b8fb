// Gathers the rows of the scores into matches, and refuses any that are missing, repeated or out of
// turn.
import ./bowler { Week }
import ./league_rules { Rules }
import ./matchups_file { Matchup }
import ./season { Line, Lineup, Match }

pub data ScoreRow { line_number: Int, week: Week, team: Size, opponent: Size, line: Line }

pub type Mistake = repeated(ScoreRow) | wrong_size(Matchup, Lineup) | gap(Matchup, latest_week: Int)

// By week, team and opponent.
type Lineups { lines: Map<(Week, Size, Size), List<Line>> = Map() }

fn Lineups.get(self, week: Week, team: Size, opponent: Size) -> Lineup {
  Lineup { team, lines: @lines.get((week, team, opponent)) else [] }
}

fn Lineups.of(rows: [ScoreRow]) -> Lineups {
  var lineups = Lineups {}
  for row in rows {
    ScoreRow { week, team, opponent, line, .. } = row
    so_far = lineups.get(week, team, opponent).lines + lineups.get(week, opponent, team).lines
    if so_far.any(other => other.bowler == line.bowler) { fail Mistake.repeated(row) }
    lineups.lines.get_or_insert((week, team, opponent), []).push(line)
  }

  lineups
}

// Returns the matches that have been bowled, in the order of `matchups`.
pub fn gather(rows: [ScoreRow], rules: Rules, matchups: [Matchup]) -> List<Match> {
  lineups = Lineups.of(rows)
  latest_week = rows.map(row => Int(row.week)).max() else 0

  var matches = List<Match>()
  for matchup in matchups {
    home = lineups.get(matchup.week, matchup.home, matchup.away)
    away = lineups.get(matchup.week, matchup.away, matchup.home)
    if not home.lines.is_empty() or not away.lines.is_empty() {
      if home.lines.size != rules.bowlers_per_team { fail Mistake.wrong_size(matchup, home) }
      if away.lines.size != rules.bowlers_per_team { fail Mistake.wrong_size(matchup, away) }
      matches.push(Match { week: matchup.week, home, away })
    } else if matchup.week < latest_week {
      // Filling this gap later would change the handicaps of matches that are already decided.
      fail Mistake.gap(matchup, latest_week)
    }
  }

  matches
}
