import ./league_rules { ForfeitRules }
import ./samples { forfeit_rules, usual_rules }

fn bowls(average: Score, scores: [Score]) -> Entry {
  Entry { average, games: scores.map(pins => Game.bowled(pins)) }
}

test "handicaps can turn a loss into a win or a tie" {
  weak = [bowls(150, [156, 155, 154])]  // with a handicap of 45
  strong = [bowls(210, [200, 200, 200])]
  expect outcome(usual_rules, weak, strong) == Outcome {
    games: [
      Contest { total: 201, points: 2, points_lost: 0 },
      Contest { total: 200, points: 1, points_lost: 1 },
      Contest { total: 199, points: 0, points_lost: 2 },
    ],
    series: Contest { total: 600, points: 0.5, points_lost: 0.5 },
    scratch_pins: 465,
  }
}

test "a team can lose two games and win the series" {
  played = outcome(usual_rules, [bowls(200, [300, 190, 190])], [bowls(200, [200, 200, 200])])
  expect played.points() == 3
  expect played.points_lost() == 4
}

test "each bowler's handicap drops its fraction before they're added up" {
  team = [bowls(199, [100, 100, 100]), bowls(199, [100, 100, 100])]
  expect outcome(usual_rules, team, team).series.total == 600
}

test "an absentee's handicap comes from their average, and not from their absentee score" {
  late = [Entry { average: 150, games: [:absent, :bowled(100), :bowled(100)] }]
  expect outcome(usual_rules, late, late).games.map(game => game.total) == [185, 145, 145]
}

// Two scratch bowlers, whose target is 360. The second misses each game that's none.
fn pair(first: [Score], second: [Score?]) -> List<Entry> {
  games = second.map(game => if game is some(pins) { Game.bowled(pins) } else { Game.absent })
  [bowls(200, first), Entry { average: 200, games }]
}

const stays_home: List<Entry> =
  List.filled(2, Entry { average: 200, games: [:absent, :absent, :absent] })

test "a team that stays home gets nothing, and its opponent has to reach a target" {
  (present, absent) = score_match(forfeit_rules, pair([181, 180, 179], [180, 180, 180]), stays_home)
  expect present == Outcome {
    games: [
      Contest { total: 361, target: 360, points: 2, points_lost: 0 },
      Contest { total: 360, target: 360, points: 2, points_lost: 0 },
      Contest { total: 359, target: 360, points: 0, points_lost: 2 },
    ],
    series: Contest { total: 1080, target: 1080, points: 1, points_lost: 0 },
    scratch_pins: 1080,
  }

  expect absent == Outcome {
    games: List.filled(3, Contest { total: none, points: 0, points_lost: 2 }),
    series: Contest { total: none, points: 0, points_lost: 1 },
    scratch_pins: 0,
  }
}

test "a score of 0 makes a lineup legal, and a forfeited game adds nothing to the series" {
  short = pair([300, 300, 300], [none, 0, none])
  (ours, theirs) = score_match(forfeit_rules, short, pair([50, 50, 50], [50, 50, 50]))
  expect ours.games.map(game => game.total) == [none, 300, none]
  expect ours.series == Contest { total: 300, points: 0.5, points_lost: 0.5 }
  expect theirs.games.map(game => game.target) == [360, none, 360]
}

test "a team that forfeits a game still needs the whole series target" {
  played = outcome(forfeit_rules, pair([250, 250, 250], [none, 250, 250]), stays_home)
  expect played.games[0] == Contest { total: none, points: 0, points_lost: 2 }
  expect played.series == Contest { total: 1000, target: 1080, points: 0, points_lost: 1 }
}

test "a target counts absentees and handicaps, and no average less the margin is below 0" {
  rules = Rules { ..forfeit_rules, forfeits: ForfeitRules { legal_lineup: 1, target_margin: 20 } }
  team = [bowls(10, [0, 0, 0]), Entry { average: 150, games: [:absent, :absent, :absent] }]
  expect outcome(rules, team, stays_home).games[0].target == (0 + 171) + (130 + 45)
}

test "scratch pins have no handicap and no absentee score" {
  late = [Entry { average: 150, games: [:absent, :bowled(100), :bowled(101)] }]
  expect outcome(usual_rules, late, late).scratch_pins == 201
}

test "a forfeited game adds no scratch pins, but a game against a target does" {
  short = pair([300, 200, 300], [none, 1, none])
  (ours, theirs) = score_match(forfeit_rules, short, pair([50, 50, 50], [50, 50, 50]))
  expect (ours.scratch_pins, theirs.scratch_pins) == (201, 300)
}
