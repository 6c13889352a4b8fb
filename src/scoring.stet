// Scores one match, given each bowler's games and the average that they came in with.
import ./bowler { Game }
import ./league_rules { Points, PointValue, Rules, Score, points_won }

pub data Entry { average: Score, games: List<Game> }

// One team's side of a game or a series. `total` includes the handicaps.
pub data Contest { total: Int, points: Points, points_lost: Points }

pub data Outcome { games: List<Contest>, series: Contest }

pub fn Outcome.points(self) -> Points { @games.sum(game => game.points) + @series.points }

pub fn Outcome.points_lost(self) -> Points {
  @games.sum(game => game.points_lost) + @series.points_lost
}

// The spec's terms, for claims.
spec fn counts_as(rules: Rules, entry: Entry, game: Int) -> Int {
  match entry.games.get(game) {
    some(:bowled(pins)) => pins + rules.handicap(entry.average)
    some(:absent) => rules.absentee_score(entry.average) + rules.handicap(entry.average)
    none => 0
  }
}

spec fn total_of(rules: Rules, team: [Entry], game: Int) -> Int {
  team.sum(entry => counts_as(rules, entry, game))
}

pub spec fn series_of(rules: Rules, team: [Entry], games: Int) -> Int {
  if games <= 0 {
    0
  } else {
    series_of(rules, team, games - 1) + total_of(rules, team, games - 1)
  }
}

// `value` goes to the higher total, or half to each on a tie. Points have one more decimal place.
spec fn is_fair(contest: Contest, value: PointValue, opponent_total: Int) -> Bool {
  halves = if contest.total > opponent_total {
    2
  } else if contest.total == opponent_total {
    1
  } else {
    0
  }

  contest.points.units == value.units * 5 * halves
    and contest.points_lost.units == value.units * 5 * (2 - halves)
}

pub spec fn is_right(played: Outcome, rules: Rules, team: [Entry], opponent: [Entry]) -> Bool {
  games = rules.games_per_match
  played.games.size == games
    and played.series.total == series_of(rules, team, games)
    and is_fair(played.series, rules.series_points, series_of(rules, opponent, games))
    and every game, each_game in played.games {
      each_game.total == total_of(rules, team, game)
        and is_fair(each_game, rules.game_points, total_of(rules, opponent, game))
    }
}

// A team's part of `value`, in the units of Points.
spec fn share_of(value: PointValue, total: Int, opponent_total: Int) -> Int {
  if total > opponent_total {
    value.units * 10
  } else if total == opponent_total {
    value.units * 5
  } else {
    0
  }
}

// All that a team wins in a match, in the units of Points.
pub spec fn points_of(rules: Rules, team: [Entry], opponent: [Entry]) -> Int {
  games = rules.games_per_match
  range_list(0, games).sum(
    game => share_of(
      rules.game_points,
      total_of(rules, team, game),
      total_of(rules, opponent, game),
    )
  )
    + share_of(
      rules.series_points,
      series_of(rules, team, games),
      series_of(rules, opponent, games),
    )
}

// A team's points add up to its own share, and those that it lost to its opponent's.
pub spec fn adds_up(played: Outcome, rules: Rules, team: [Entry], opponent: [Entry]) -> Bool {
  played.games.sum(game => game.points.units) + played.series.points.units
      == points_of(rules, team, opponent)
    and played.games.sum(game => game.points_lost.units) + played.series.points_lost.units
      == points_of(rules, opponent, team)
}

// All the points of one match, in the units of Points.
pub spec fn at_stake(rules: Rules) -> Int {
  (rules.games_per_match * rules.game_points.units + rules.series_points.units) * 10
}

pub proof fn a_match_gives_out_its_points(rules: Rules, home: [Entry], away: [Entry]) {
  claim points_of(rules, home, away) + points_of(rules, away, home) == at_stake(rules)
}

// What a game counts for before the handicap is added.
pub fn Entry.score(self, rules: Rules, game: Size) -> Score {
  match @games[game] {
    :bowled(pins) => pins
    :absent => rules.absentee_score(@average)
  }
}

fn game_total(rules: Rules, team: [Entry], game: Size) -> Int {
  claim result == total_of(rules, team, game)

  var total = 0
  for entry in team {
    total += entry.score(rules, game) + rules.handicap(entry.average)
  }

  total
}

fn contest(value: PointValue, total: Int, opponent_total: Int) -> Contest {
  claim result.total == total, is_fair(result, value, opponent_total)

  Contest {
    total,
    points: points_won(value, total, opponent_total),
    points_lost: points_won(value, opponent_total, total),
  }
}

// Returns how `team` did against `opponent`.
fn outcome(rules: Rules, team: [Entry], opponent: [Entry]) -> Outcome {
  claim is_right(result, rules, team, opponent)
  claim adds_up(result, rules, team, opponent)

  var games = List<Contest>(), series = 0, opponent_series = 0
  for game in 0..rules.games_per_match {
    total = game_total(rules, team, game)
    opponent_total = game_total(rules, opponent, game)
    games.push(contest(rules.game_points, total, opponent_total))
    series += total
    opponent_series += opponent_total
  }

  Outcome { games, series: contest(rules.series_points, series, opponent_series) }
}

// Returns the home team's outcome, and then the away team's.
pub fn score_match(rules: Rules, home: [Entry], away: [Entry]) -> (Outcome, Outcome) {
  claim is_right(result.0, rules, home, away), is_right(result.1, rules, away, home)
  claim adds_up(result.0, rules, home, away), adds_up(result.1, rules, away, home)

  // No point is lost or made up, in any game or in the series.
  claim every game in 0..rules.games_per_match {
    result.0.games[game].points.units + result.1.games[game].points.units
      == rules.game_points.units * 10
  }

  claim result.0.series.points.units + result.1.series.points.units
    == rules.series_points.units * 10

  (outcome(rules, home, away), outcome(rules, away, home))
}
