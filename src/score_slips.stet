// Finds rows of the scores that fit their matches, but can't be what happened at the lanes.
import ./bowler { Bowler, Week }
import ./score_rows { LineupKey, ScoreRow, lines_of }
import ./season { Line }

// The spec's terms, for claims.
spec fn are_teammates(one: ScoreRow, other: ScoreRow) -> Bool {
  one.week == other.week and one.team == other.team and one.opponent == other.opponent
}

// The row has a score, but nobody on its team knocked down a pin in that match.
pub spec fn is_placeholder(row: ScoreRow, rows: [ScoreRow]) -> Bool {
  (any game in row.line.games { game is :bowled(_) }) and every other in rows {
    if are_teammates(row, other) {
      every game in other.line.games { game is :absent | :bowled(0) }
    }
  }
}

// The row is all absences, for another team's bowler who has a score for that team in that week.
pub spec fn is_borrowed_absentee(row: ScoreRow, rows: [ScoreRow], bowlers: [Bowler]) -> Bool {
  (every game in row.line.games { game is :absent }) and any other in rows {
    other.week == row.week
      and other.line.bowler == row.line.bowler
      and other.team != row.team
      and other.team == bowlers.get(row.line.bowler)?.team
      and any game in other.line.games { game is :bowled(_) }
  }
}

pub spec fn has_slip(rows: [ScoreRow], bowlers: [Bowler]) -> Bool {
  any row in rows {
    is_placeholder(row, rows) or is_borrowed_absentee(row, rows, bowlers)
  }
}

pub spec fn bowled_or_stayed_home(lines: [Line]) -> Bool {
  (any line in lines {
    any game in line.games { game is :bowled(pins) and pins > 0 }
  })
    or every line in lines {
      every game in line.games { game is :absent }
    }
}

pub proof fn no_lineup_is_all_zeros(rows: [ScoreRow], week: Int, team: Size?, opponent: Size?) {
  require every row in rows { not is_placeholder(row, rows) }
  claim bowled_or_stayed_home(lines_of(rows, week, team, opponent))

  spec lines = lines_of(rows, week, team, opponent)
  prove every row in rows {
    if row.week == week and row.team == team and row.opponent == opponent { lines.has(row.line) }
  }
}

fn has_score(row: ScoreRow) -> Bool { row.line.games.any(game => game is :bowled(_)) }

fn has_pins(row: ScoreRow) -> Bool {
  row.line.games.any(game => game is :bowled(pins) and pins > 0)
}

pub fn first_placeholder(rows: [ScoreRow]) -> ScoreRow? {
  claim if result is some(row) {
    rows.has(row) and is_placeholder(row, rows)
  } else {
    every row in rows { not is_placeholder(row, rows) }
  }

  with_pins = lineups_with_pins(rows)
  rows.first_where(row => has_score(row) and not with_pins.has(row.lineup_key()))
}

fn lineups_with_pins(rows: [ScoreRow]) -> Set<LineupKey> {
  claim every key: LineupKey {
    result.has(key) == any row in rows { key == row.lineup_key() and has_pins(row) }
  }

  var lineups = Set<LineupKey>()
  for row in rows {
    if has_pins(row) { lineups.add(row.lineup_key()) }
  }

  lineups
}

pub fn first_borrowed_absentee(rows: [ScoreRow], bowlers: [Bowler]) -> ScoreRow? {
  claim if result is some(row) {
    rows.has(row) and is_borrowed_absentee(row, rows, bowlers)
  } else {
    every row in rows { not is_borrowed_absentee(row, rows, bowlers) }
  }

  busy = bowling_for_own_team(rows, bowlers)
  rows.first_where(
    row => not has_score(row)
      and not is_for_own_team(row, bowlers)
      and busy.has((row.week, row.line.bowler))
  )
}

fn is_for_own_team(row: ScoreRow, bowlers: [Bowler]) -> Bool {
  bowlers[row.line.bowler].team == row.team
}

// By week and bowler.
fn bowling_for_own_team(rows: [ScoreRow], bowlers: [Bowler]) -> Set<(Week, Size)> {
  claim every key: (Week, Size) {
    result.has(key) == any row in rows {
      key == (row.week, row.line.bowler)
        and has_score(row)
        and row.team == bowlers.get(row.line.bowler)?.team
    }
  }

  var busy = Set<(Week, Size)>()
  for row in rows {
    if has_score(row) and is_for_own_team(row, bowlers) { busy.add((row.week, row.line.bowler)) }
  }

  busy
}
