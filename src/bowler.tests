fn bowler_with(games: [(Week, Game)]) -> Bowler {
  var ann = Bowler { name: "Ann", team: 0, starting_average: 150 }
  for (week, game) in games { ann.record(week, game) }
  ann
}

test "the starting average is used only until the first game" {
  ann = bowler_with([(2, :bowled(100))])
  expect ann.average_after(each(0, 1)) == 150
  expect ann.average_after(2) == 100
}

test "an average drops its fraction" {
  ann = bowler_with([(1, :bowled(160)), (1, :bowled(160)), (1, :bowled(159))])
  expect ann.average_after(1) == 159
}

test "an average is over all games, in whatever order they were recorded" {
  ann = bowler_with([(3, :bowled(300)), (1, :bowled(100)), (2, :bowled(190)), (1, :bowled(100))])
  expect ann.tally_after(2) == Tally { games: 3, pins: 390 }
  expect ann.average_after(2) == 130
}

test "an absence isn't a game, but a score of 0 is" {
  expect bowler_with([(1, :absent)]).average_after(1) == 150
  expect bowler_with([(1, :bowled(200)), (1, :absent)]).average_after(1) == 200
  expect bowler_with([(1, :bowled(200)), (1, :bowled(0))]).average_after(1) == 100
}
