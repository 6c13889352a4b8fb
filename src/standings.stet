// Adds up each team's points, and ranks the teams.
import ./league_rules { Points }
import ./scoring { Outcome }
import ./season { Season }

// `pins` includes handicaps and absentee scores.
pub data Standing { team: Size, won: Points = 0, lost: Points = 0, pins: Int = 0 }

pub fn Standing.is_ahead_of(self, other: Standing) -> Bool {
  @won > other.won or (@won == other.won and @pins > other.pins)
}

// Teams that are level on points and pins share a place.
pub fn Standing.place_in(self, standings: [Standing]) -> Int {
  1 + standings.count(other => other.is_ahead_of(self))
}

// Adds up the rows of each team, and puts the leader first.
fn rank(team_count: Size, results: [Standing]) -> List<Standing> {
  claim result.size == team_count
  claim every team in 0..team_count { result.count(row => row.team == team) == 1 }
  claim every row in result {
    row.won.units == results.sum(each => if each.team == row.team { each.won.units } else { 0 })
  }

  claim every at in 1..result.size { not result[at].is_ahead_of(result[at - 1]) }
  claim every at in 1..result.size { result[at].won <= result[at - 1].won }

  var rows = List.filled_by(team_count, team => Standing { team })
  for each in results {
    edit row = rows[each.team]
    row.won += each.won
    row.lost += each.lost
    row.pins += each.pins
  }

  rows.sort_by(row => (-row.won, -row.pins))
  rows
}

fn one_match(team: Size, outcome: Outcome) -> Standing {
  Standing { team, won: outcome.points(), lost: outcome.points_lost(), pins: outcome.series.total }
}

pub fn standings_after(season: Season, week: Int) -> List<Standing> {
  var results = List<Standing>()
  for played in season.matches {
    if played.week > week { continue }
    (home, away) = season.outcomes(played)
    results.push(one_match(played.home.team, home))
    results.push(one_match(played.away.team, away))
  }

  rank(season.teams.size, results)
}
