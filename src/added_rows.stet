// Proves that adding rows to scores that were accepted changes no old match. None of this runs.
part of score_rows

// `after` has the rows of `before` in the same order, with any others before, among or after them.
spec fn adds_to(before: [ScoreRow], after: [ScoreRow]) -> Bool {
  last = after.last() else return before.is_empty()
  rest = after[..after.size - 1]
  adds_to(before, rest)
    or (before.last() is some(row)
      and last == ScoreRow { ..row, line_number: last.line_number }
      and adds_to(before[..before.size - 1], rest))
}

// If the scores are still accepted, each old match has the same lineups, totals and points.
pub proof fn added_rows_change_no_old_match(
  old_rows: [ScoreRow],
  new_rows: [ScoreRow],
  matchups: [Matchup],
  before: Season,
  after: Season,
  played: Match,
) {
  require adds_to(old_rows, new_rows), season.start_alike(before, after)

  // `gather` claims all this of the rows that it accepts, and the matches that it returns.
  require fills_its_matches(old_rows, before.rules, matchups),
    are_matches_of(before.matches, old_rows, matchups)
  require fills_its_matches(new_rows, after.rules, matchups),
    are_matches_of(after.matches, new_rows, matchups)
  require before.matches.has(played)

  claim after.matches.has(played)
  claim if before.outcomes(played) returns was and after.outcomes(played) returns now { was == now }

  prove matchups.filter(each => is_bowled(old_rows, each)).has(matchup_of(played))

  // A match that was bowled had full teams, so it can't have gained a line.
  prove every matchup in matchups {
    if is_bowled(old_rows, matchup) { is_settled(matchup, old_rows, new_rows) }
  } by {
    lines_only_grow(old_rows, new_rows, matchup.week, matchup.home, matchup.away)
    lines_only_grow(old_rows, new_rows, matchup.week, matchup.away, matchup.home)
  }

  // The old rows had no gap, so that goes for every match of an earlier week.
  prove every matchup in matchups {
    if matchup.week < played.week { is_settled(matchup, old_rows, new_rows) }
  }

  earlier_matches_agree(old_rows, new_rows, matchups, before.matches, after.matches, played.week)
  prove any each in after.matches { matchup_of(each) == matchup_of(played) }
  season.only_earlier_weeks_matter(before, after, played)
}

// The match has been bowled in both, with the same lines.
spec fn is_settled(matchup: Matchup, old_rows: [ScoreRow], new_rows: [ScoreRow]) -> Bool {
  Matchup { week, home, away } = matchup
  is_bowled(old_rows, matchup)
    and is_bowled(new_rows, matchup)
    and lines_of(old_rows, week, home, away) == lines_of(new_rows, week, home, away)
    and lines_of(old_rows, week, away, home) == lines_of(new_rows, week, away, home)
}

proof fn lines_only_grow(
  old_rows: [ScoreRow],
  new_rows: [ScoreRow],
  week: Int,
  team: Size?,
  opponent: Size?,
) {
  require adds_to(old_rows, new_rows)

  spec was = lines_of(old_rows, week, team, opponent)
  spec now = lines_of(new_rows, week, team, opponent)
  claim was.size < now.size or was == now

  if new_rows.is_empty() { return }
  rest = new_rows[..new_rows.size - 1]
  if adds_to(old_rows, rest) {
    lines_only_grow(old_rows, rest, week, team, opponent)
  } else {
    lines_only_grow(old_rows[..old_rows.size - 1], rest, week, team, opponent)
  }
}

proof fn earlier_matches_agree(
  old_rows: [ScoreRow],
  new_rows: [ScoreRow],
  matchups: [Matchup],
  before: [Match],
  after: [Match],
  week: Int,
) {
  require are_matches_of(before, old_rows, matchups), are_matches_of(after, new_rows, matchups)
  require every matchup in matchups {
    if matchup.week < week { is_settled(matchup, old_rows, new_rows) }
  }

  claim before.filter(each => each.week < week) == after.filter(each => each.week < week)

  earlier_matchups(before, old_rows, matchups, week)
  earlier_matchups(after, new_rows, matchups, week)
}

proof fn earlier_matchups(matches: [Match], rows: [ScoreRow], matchups: [Matchup], week: Int) {
  require are_matches_of(matches, rows, matchups)
  require every matchup in matchups {
    if matchup.week < week { is_bowled(rows, matchup) }
  }

  claim matches.filter(each => each.week < week).map(each => matchup_of(each))
    == matchups.filter(each => each.week < week)
}
