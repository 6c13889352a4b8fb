// Gathers the rows of the scores into matches. It refuses rows that are missing, repeated or out of
// turn, and the slips that score_slips.stet finds.
part added_rows, score_slips

import ./bowler { Bowler, Week }
import ./league_rules { Rules }
import ./matchups_file { Matchup }
import ./season { Line, Lineup, Match, Season, away_lines }

// A bye's rows have no opponent.
pub data ScoreRow { line_number: Int, week: Week, team: Size, opponent: Size?, line: Line }

pub type Mistake =
  | repeated(ScoreRow)
  | wrong_size(Matchup, Lineup)
  | gap(Matchup, latest_week: Int)
  | placeholder(ScoreRow)
  | borrowed_absentee(ScoreRow, own_team: Size)

// The spec's terms, for claims.
spec fn lines_of(rows: [ScoreRow], week: Int, team: Size?, opponent: Size?) -> [Line] {
  rows
    .filter(row => row.week == week and row.team == team and row.opponent == opponent)
    .map(row => row.line)
}

pub spec fn is_in(row: ScoreRow, week: Int, home: Size, away: Size?) -> Bool {
  row.week == week
    and ((row.team == home and row.opponent == away) or (row.team == away and row.opponent == home))
}

spec fn is_bowled(rows: [ScoreRow], matchup: Matchup) -> Bool {
  any row in rows { is_in(row, matchup.week, matchup.home, matchup.away) }
}

// Some bowler has two rows in one match, for either team.
spec fn has_repeat(rows: [ScoreRow]) -> Bool {
  any at, row in rows {
    any earlier in rows[..at] {
      is_in(earlier, row.week, row.team, row.opponent) and earlier.line.bowler == row.line.bowler
    }
  }
}

// Each team is all there, or else the match is still to come and no later week has begun.
spec fn is_complete_or_to_come(rows: [ScoreRow], rules: Rules, matchup: Matchup) -> Bool {
  if is_bowled(rows, matchup) {
    lines_of(rows, matchup.week, matchup.home, matchup.away).size == rules.bowlers_per_team
      and (matchup.away is none
        or lines_of(rows, matchup.week, matchup.away, matchup.home).size == rules.bowlers_per_team)
  } else {
    every row in rows { row.week <= matchup.week }
  }
}

spec fn fills_its_matches(rows: [ScoreRow], rules: Rules, matchups: [Matchup]) -> Bool {
  not has_repeat(rows)
    and every matchup in matchups { is_complete_or_to_come(rows, rules, matchup) }
}

pub spec fn is_acceptable(
  rows: [ScoreRow],
  rules: Rules,
  bowlers: [Bowler],
  matchups: [Matchup],
) -> Bool {
  fills_its_matches(rows, rules, matchups) and not has_slip(rows, bowlers)
}

spec fn matchup_of(played: Match) -> Matchup {
  Matchup { week: played.week, home: played.home.team, away: played.away?.team }
}

// There's a match for each matchup that has rows, and each team has just its own rows' lines.
pub spec fn are_matches_of(matches: [Match], rows: [ScoreRow], matchups: [Matchup]) -> Bool {
  matches.map(played => matchup_of(played)) == matchups.filter(matchup => is_bowled(rows, matchup))
    and every played in matches {
      played.home.lines == lines_of(rows, played.week, played.home.team, played.away?.team)
        and away_lines(played) == lines_of(rows, played.week, played.away?.team, played.home.team)
    }
}

spec fn counts_in(row: ScoreRow, played: Match) -> Bool {
  played.week == row.week
    and ((played.home.team == row.team
        and played.away?.team == row.opponent
        and played.home.lines.has(row.line))
      or (played.away?.team == row.team
        and played.home.team == row.opponent
        and away_lines(played).has(row.line)))
}

pub spec fn is_scheduled(row: ScoreRow, matchups: [Matchup]) -> Bool {
  any matchup in matchups { is_in(row, matchup.week, matchup.home, matchup.away) }
}

proof fn a_scheduled_row_counts(
  row: ScoreRow,
  matches: [Match],
  rows: [ScoreRow],
  matchups: [Matchup],
) {
  require rows.has(row), is_scheduled(row, matchups), are_matches_of(matches, rows, matchups)
  claim any played in matches { counts_in(row, played) }

  prove lines_of(rows, row.week, row.team, row.opponent).has(row.line)
}

// The rows of one team in one match or bye all have the same key.
data LineupKey { week: Week, team: Size, opponent: Size? }

fn ScoreRow.lineup_key(self) -> LineupKey {
  LineupKey { week: @week, team: @team, opponent: @opponent }
}

type Lineups { lines: Map<LineupKey, List<Line>> = Map() }

spec fn Lineups.holds(self, rows: [ScoreRow]) -> Bool {
  every key: LineupKey {
    (@lines.get(key) else []) == lines_of(rows, key.week, key.team, key.opponent)
  }
}

fn Lineups.get(self, week: Week, team: Size, opponent: Size?) -> Lineup {
  Lineup { team, lines: @lines.get(LineupKey { week, team, opponent }) else [] }
}

fn Lineups.of(rows: [ScoreRow]) -> Lineups {
  claim fails == has_repeat(rows)
  claim if succeeds { result.holds(rows) }

  var lineups = Lineups {}
  for at, row in rows {
    invariant lineups.holds(rows[..at])
    invariant not has_repeat(rows[..at])

    ScoreRow { week, team, opponent, line, .. } = row
    var so_far = lineups.get(week, team, opponent).lines
    if opponent is some(other) { so_far += lineups.get(week, other, team).lines }
    if so_far.any(other => other.bowler == line.bowler) { fail Mistake.repeated(row) }
    lineups.lines.get_or_insert(row.lineup_key(), []).push(line)
  }

  lineups
}

// Returns the matches that have been bowled, in the order of `matchups`. Of several mistakes, it
// fails with the first repeated row, or else the first matchup with a wrong size or a gap, or else
// the first placeholder, or else the first borrowed absentee.
pub fn gather(
  rows: [ScoreRow],
  rules: Rules,
  bowlers: [Bowler],
  matchups: [Matchup],
) -> List<Match> {
  proved require every row in rows { is_scheduled(row, matchups) }
  claim succeeds == is_acceptable(rows, rules, bowlers, matchups)
  claim if succeeds { are_matches_of(result, rows, matchups) }

  // No row is dropped, and no match is decided with a team that's short or too large.
  claim if succeeds {
    every row in rows {
      any played in result { counts_in(row, played) }
    }
  }

  claim if succeeds {
    every played in result {
      played.home.lines.size == rules.bowlers_per_team
        and (played.away is none or away_lines(played).size == rules.bowlers_per_team)
    }
  }

  // No team is scored as having bowled a match in which it didn't knock down a pin.
  claim if succeeds {
    every played in result {
      bowled_or_stayed_home(played.home.lines) and bowled_or_stayed_home(away_lines(played))
    }
  }

  lineups = Lineups.of(rows)
  latest_week = rows.map(row => Int(row.week)).max() else 0

  var matches = List<Match>()
  for at, matchup in matchups {
    invariant every done in matchups[..at] { is_complete_or_to_come(rows, rules, done) }
    invariant are_matches_of(matches, rows, matchups[..at])

    home = lineups.get(matchup.week, matchup.home, matchup.away)
    away = matchup.away.map(team => lineups.get(matchup.week, team, matchup.home))
    if not home.lines.is_empty() or (away is some(lineup) and not lineup.lines.is_empty()) {
      if home.lines.size != rules.bowlers_per_team { fail Mistake.wrong_size(matchup, home) }
      if away is some(lineup) and lineup.lines.size != rules.bowlers_per_team {
        fail Mistake.wrong_size(matchup, lineup)
      }

      matches.push(Match { week: matchup.week, home, away })
    } else if matchup.week < latest_week {
      // Filling this gap later would change the handicaps of matches that are already decided.
      fail Mistake.gap(matchup, latest_week)
    }
  }

  check_placeholders(rows, lineups)
  check_absentees(rows, bowlers)

  prove every row in rows {
    any played in matches { counts_in(row, played) }
  } by {
    a_scheduled_row_counts(row, matches, rows, matchups)
  }

  prove every played in matches {
    bowled_or_stayed_home(played.home.lines) and bowled_or_stayed_home(away_lines(played))
  } by {
    no_lineup_is_all_zeros(rows, played.week, played.home.team, played.away?.team)
    no_lineup_is_all_zeros(rows, played.week, played.away?.team, played.home.team)
  }

  matches
}
