import ./bowler { Bowler, Week }
import ./league_rules { ForfeitRules, Rules, Score }
import ./samples { usual_rules }
import ./season { Line, Lineup, Match }

// Each team has one bowler, whose position is the same as the team's.
fn bowls(team: Size, pins: Score) -> Lineup {
  Lineup { team, lines: [Line { bowler: team, games: List.filled(3, :bowled(pins)) }] }
}

fn season_of(matches: [(Week, Lineup, Lineup)], rules: Rules = usual_rules) -> Season {
  bowlers = List.filled_by(3, team => Bowler { name: "{team}", team, starting_average: 200 })
  var league = Season.new(rules, ["Aces", "Bears", "Cats"], bowlers)
  for (week, home, away) in matches { league.add(Match { week, home, away }) }
  league
}

test "the standings add up the weeks so far, and list a team that hasn't bowled" {
  league = season_of([(1, bowls(0, 200), bowls(1, 210)), (2, bowls(2, 220), bowls(1, 220))])
  expect standings_after(league, 1).rows == [
    Standing { team: 1, won: 7, lost: 0, pins: 630, scratch_pins: 630 },
    Standing { team: 0, won: 0, lost: 7, pins: 600, scratch_pins: 600 },
    Standing { team: 2 },
  ]
  expect standings_after(league, 2).rows == [
    Standing { team: 1, won: 10.5, lost: 3.5, pins: 1290, scratch_pins: 1290 },
    Standing { team: 2, won: 3.5, lost: 3.5, pins: 660, scratch_pins: 660 },
    Standing { team: 0, won: 0, lost: 7, pins: 600, scratch_pins: 600 },
  ]
}

test "pins break a tie on points, and teams that are level on both share a place" {
  rows = rank(
    4,
    [
      Standing { team: 0, won: 3, pins: 900 },
      Standing { team: 1, won: 4, pins: 500, scratch_pins: 500 },
      Standing { team: 2, won: 4, pins: 501 },
      Standing { team: 3, won: 4, pins: 501, scratch_pins: 1 },
    ],
    :pins,
  )
  expect rows.map(row => (row.place_in(rows, :pins), row.team)) == [(1, 2), (1, 3), (3, 1), (4, 0)]
}

test "scratch pins come between points and pins, and teams level on all three share a place" {
  rows = rank(
    5,
    [
      Standing { team: 0, won: 3, pins: 900, scratch_pins: 900 },
      Standing { team: 1, won: 4, pins: 600, scratch_pins: 400 },
      Standing { team: 2, won: 4, pins: 500, scratch_pins: 401 },
      Standing { team: 3, won: 4, pins: 501, scratch_pins: 401 },
      Standing { team: 4, won: 4, pins: 500, scratch_pins: 401 },
    ],
    :scratch_pins,
  )
  expect rows.map(row => (row.place_in(rows, :scratch_pins), row.team))
    == [(1, 3), (2, 2), (2, 4), (4, 1), (5, 0)]
}

// Everyone's first target is 190 a game.
const with_forfeits = Rules {
  ..usual_rules,
  forfeits: ForfeitRules { legal_lineup: 1, target_margin: 10 },
}

fn stays_home(team: Size) -> Lineup {
  Lineup { team, lines: [Line { bowler: team, games: List.filled(3, :absent) }] }
}

test "points that nobody wins are unearned, and both teams lose them" {
  league = season_of(
    [
      (1, stays_home(0), bowls(1, 190)),
      (2, bowls(2, 189), stays_home(0)),
      (3, stays_home(1), stays_home(2)),
    ],
    with_forfeits,
  )
  expect [0, 1, 2].map(week => standings_after(league, week).unearned) == [0, 0, 7]
  expect standings_after(league, 3) == Standings {
    rows: [
      Standing { team: 1, won: 7, lost: 7, pins: 570, scratch_pins: 570 },
      Standing { team: 2, won: 0, lost: 14, pins: 567, scratch_pins: 567 },
      Standing { team: 0, won: 0, lost: 14, pins: 0, scratch_pins: 0 },
    ],
    unearned: 14,
  }
}

test "a substitute's scratch pins go to the team that they bowled for, with no handicap" {
  with_sub = Lineup { ..bowls(2, 100), team: 0 }
  rules = Rules { ..usual_rules, base: 210 }  // Everyone's first handicap is 9.
  rows = standings_after(season_of([(1, with_sub, bowls(1, 90))], rules), 1).rows
  expect rows.map(row => (row.team, row.pins, row.scratch_pins))
    == [(0, 327, 300), (1, 297, 270), (2, 0, 0)]
}
