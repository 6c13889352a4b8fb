// Finds rows of the scores that fit their matches, but can't be what happened at the lanes.
import ./score_rows { ScoreRow }

// The spec's terms, for claims.
spec fn are_teammates(one: ScoreRow, other: ScoreRow) -> Bool {
  one.week == other.week and one.team == other.team and one.opponent == other.opponent
}

// The row has a score, but nobody on its team knocked down a pin in that match.
pub spec fn is_placeholder(row: ScoreRow, rows: [ScoreRow]) -> Bool {
  (any game in row.line.games { game is :bowled(_) }) and every other in rows {
    if are_teammates(row, other) {
      every game in other.line.games { game is :absent | :bowled(0) }
    }
  }
}
