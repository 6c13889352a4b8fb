import ./samples { usual_rules }

fn bowls(average: Score, scores: [Score]) -> Entry {
  Entry { average, games: scores.map(pins => Game.bowled(pins)) }
}

test "handicaps can turn a loss into a win or a tie" {
  weak = [bowls(150, [156, 155, 154])]  // with a handicap of 45
  strong = [bowls(210, [200, 200, 200])]
  expect outcome(usual_rules, weak, strong) == Outcome {
    games: [
      Contest { total: 201, points: 2, points_lost: 0 },
      Contest { total: 200, points: 1, points_lost: 1 },
      Contest { total: 199, points: 0, points_lost: 2 },
    ],
    series: Contest { total: 600, points: 0.5, points_lost: 0.5 },
  }
}

test "a team can lose two games and win the series" {
  played = outcome(usual_rules, [bowls(200, [300, 190, 190])], [bowls(200, [200, 200, 200])])
  expect played.points() == 3
  expect played.points_lost() == 4
}

test "each bowler's handicap drops its fraction before they're added up" {
  team = [bowls(199, [100, 100, 100]), bowls(199, [100, 100, 100])]
  expect outcome(usual_rules, team, team).series.total == 600
}

test "an absentee's handicap comes from their average, and not from their absentee score" {
  late = [Entry { average: 150, games: [:absent, :bowled(100), :bowled(100)] }]
  expect outcome(usual_rules, late, late).games.map(game => game.total) == [185, 145, 145]
}
