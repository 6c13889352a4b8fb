// Finds rows of the scores that fit their matches, but can't be what happened at the lanes.
part of score_rows

// The spec's terms, for claims.
spec fn are_teammates(one: ScoreRow, other: ScoreRow) -> Bool {
  one.week == other.week and one.team == other.team and one.opponent == other.opponent
}

// The row has a score, but nobody on its team knocked down a pin in that match.
spec fn is_placeholder(row: ScoreRow, rows: [ScoreRow]) -> Bool {
  (any game in row.line.games { game is :bowled(_) }) and every other in rows {
    if are_teammates(row, other) {
      every game in other.line.games { game is :absent | :bowled(0) }
    }
  }
}

// The row is all absences, for another team's bowler who has a score for that team in that week.
spec fn is_borrowed_absentee(row: ScoreRow, rows: [ScoreRow], bowlers: [Bowler]) -> Bool {
  (every game in row.line.games { game is :absent }) and any other in rows {
    other.week == row.week
      and other.line.bowler == row.line.bowler
      and other.team != row.team
      and other.team == bowlers.get(row.line.bowler)?.team
      and any game in other.line.games { game is :bowled(_) }
  }
}

spec fn has_slip(rows: [ScoreRow], bowlers: [Bowler]) -> Bool {
  any row in rows {
    is_placeholder(row, rows) or is_borrowed_absentee(row, rows, bowlers)
  }
}

pub spec fn bowled_or_stayed_home(lines: [Line]) -> Bool {
  (any line in lines {
    any game in line.games { game is :bowled(pins) and pins > 0 }
  })
    or every line in lines {
      every game in line.games { game is :absent }
    }
}

proof fn no_lineup_is_all_zeros(rows: [ScoreRow], week: Int, team: Size?, opponent: Size?) {
  require every row in rows { not is_placeholder(row, rows) }
  claim bowled_or_stayed_home(lines_of(rows, week, team, opponent))

  spec lines = lines_of(rows, week, team, opponent)
  prove every row in rows {
    if row.week == week and row.team == team and row.opponent == opponent { lines.has(row.line) }
  }
}

fn has_score(row: ScoreRow) -> Bool { row.line.games.any(game => game is :bowled(_)) }

fn has_pins(line: Line) -> Bool { line.games.any(game => game is :bowled(pins) and pins > 0) }

fn check_placeholders(rows: [ScoreRow], lineups: Lineups) {
  proved require lineups.holds(rows)
  claim fails == any row in rows { is_placeholder(row, rows) }
  claim if fails Mistake.placeholder(row) { rows.has(row) and is_placeholder(row, rows) }

  with_pins = lineups.with_pins()
  for row in rows {
    if has_score(row) and not with_pins.has(row.lineup_key()) { fail Mistake.placeholder(row) }
  }
}

// The lineups in which someone knocked down a pin.
fn Lineups.with_pins(self) -> Set<LineupKey> {
  claim every key: LineupKey {
    result.has(key) == any line in (@lines.get(key) else []) { has_pins(line) }
  }

  var keys = Set<LineupKey>()
  for key, lines in @lines {
    if lines.any(line => has_pins(line)) { keys.add(key) }
  }

  keys
}

fn check_absentees(rows: [ScoreRow], bowlers: [Bowler]) {
  claim fails == any row in rows { is_borrowed_absentee(row, rows, bowlers) }
  claim if fails Mistake.borrowed_absentee(row, own_team) {
    rows.has(row)
      and is_borrowed_absentee(row, rows, bowlers)
      and bowlers.get(row.line.bowler)?.team == own_team
  }

  busy = bowling_for_own_team(rows, bowlers)
  for row in rows {
    if has_score(row) { continue }
    own_team = bowlers[row.line.bowler].team else continue
    if own_team != row.team and busy.has((row.week, row.line.bowler)) {
      fail Mistake.borrowed_absentee(row, own_team)
    }
  }
}

// By week and bowler.
fn bowling_for_own_team(rows: [ScoreRow], bowlers: [Bowler]) -> Set<(Week, Size)> {
  claim every key: (Week, Size) {
    result.has(key) == any row in rows {
      key == (row.week, row.line.bowler)
        and has_score(row)
        and row.team == bowlers.get(row.line.bowler)?.team
    }
  }

  var busy = Set<(Week, Size)>()
  for row in rows {
    if has_score(row) and bowlers[row.line.bowler].team == row.team {
      busy.add((row.week, row.line.bowler))
    }
  }

  busy
}
