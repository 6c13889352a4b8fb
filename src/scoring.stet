// Scores one match, given each bowler's games and the average that they came in with.
import ./bowler { Game }
import ./league_rules { Points, PointValue, Rules, Score, points_won }

pub data Entry { average: Score, games: List<Game> }

// One team's side of a game or a series.
pub data Contest {
  total: Int?,          // with the handicaps, or none if the team forfeited
  target: Int? = none,  // what it had to reach, if only its opponent forfeited
  points: Points,
  points_lost: Points,  // the rest of those at stake, whether or not the opponent won them
}

// `scratch_pins` are those that were really knocked down, in the games that weren't forfeited.
pub data Outcome { games: List<Contest>, series: Contest, scratch_pins: Int }

pub fn Outcome.points(self) -> Points { @games.sum(game => game.points) + @series.points }

pub fn Outcome.points_lost(self) -> Points {
  @games.sum(game => game.points_lost) + @series.points_lost
}

pub fn Outcome.pins(self) -> Int { @series.total else 0 }

// The spec's terms, for claims.
spec fn counts_as(rules: Rules, entry: Entry, game: Int) -> Int {
  match entry.games.get(game) {
    some(:bowled(pins)) => pins + rules.handicap(entry.average)
    some(:absent) => rules.absentee_score(entry.average) + rules.handicap(entry.average)
    none => 0
  }
}

spec fn total_of(rules: Rules, team: [Entry], game: Int) -> Int {
  team.sum(entry => counts_as(rules, entry, game))
}

spec fn forfeits(rules: Rules, team: [Entry], game: Int) -> Bool {
  rules.forfeits is some(terms)
    and team.count(entry => entry.games.get(game) is some(:bowled(_))) < terms.legal_lineup
}

// The pins of the first `games` games, apart from those that were forfeited.
pub spec fn series_of(rules: Rules, team: [Entry], games: Int) -> Int {
  if games <= 0 { return 0 }
  last = if forfeits(rules, team, games - 1) { 0 } else { total_of(rules, team, games - 1) }
  series_of(rules, team, games - 1) + last
}

spec fn knocked_down(team: [Entry], game: Int) -> Int {
  team.sum(entry => if entry.games.get(game) is some(:bowled(pins)) { pins } else { 0 })
}

// The scratch pins of the first `games` games, apart from those that were forfeited.
pub spec fn scratch_of(rules: Rules, team: [Entry], games: Int) -> Int {
  if games <= 0 { return 0 }
  last = if forfeits(rules, team, games - 1) { 0 } else { knocked_down(team, games - 1) }
  scratch_of(rules, team, games - 1) + last
}

spec fn target_of(rules: Rules, team: [Entry]) -> Int {
  terms = rules.forfeits else return 0
  team.sum(entry => max(entry.average - terms.target_margin, 0) + rules.handicap(entry.average))
}

// What a team brings to a game or a series.
spec data Side { forfeits: Bool, total: Int, target: Int }

spec fn in_game(rules: Rules, team: [Entry], game: Int) -> Side {
  Side {
    forfeits: forfeits(rules, team, game),
    total: total_of(rules, team, game),
    target: target_of(rules, team),
  }
}

spec fn in_series(rules: Rules, team: [Entry]) -> Side {
  Side {
    forfeits: every game in 0..rules.games_per_match { forfeits(rules, team, game) },
    total: series_of(rules, team, rules.games_per_match),
    target: target_of(rules, team) * rules.games_per_match,
  }
}

// A team's part of `value`, in the units of Points, which have one more decimal place.
spec fn share_of(value: PointValue, side: Side, opponent: Side) -> Int {
  if side.forfeits {
    0
  } else if opponent.forfeits {
    if side.total >= side.target { value.units * 10 } else { 0 }
  } else if side.total > opponent.total {
    value.units * 10
  } else if side.total == opponent.total {
    value.units * 5
  } else {
    0
  }
}

spec fn is_fair(contest: Contest, value: PointValue, side: Side, opponent: Side) -> Bool {
  has_target = opponent.forfeits and not side.forfeits
  (if contest.total is some(total) {
    not side.forfeits and total == side.total
  } else {
    side.forfeits
  })
    and (if contest.target is some(target) {
      has_target and target == side.target
    } else {
      not has_target
    })
    and contest.points.units == share_of(value, side, opponent)
    and contest.points_lost.units == value.units * 10 - contest.points.units
}

pub spec fn is_right(played: Outcome, rules: Rules, team: [Entry], opponent: [Entry]) -> Bool {
  played.games.size == rules.games_per_match
    and is_fair(
      played.series,
      rules.series_points,
      in_series(rules, team),
      in_series(rules, opponent),
    )
    and every game, each_game in played.games {
      is_fair(
        each_game,
        rules.game_points,
        in_game(rules, team, game),
        in_game(rules, opponent, game),
      )
    }
}

// All that a team wins in a match, in the units of Points.
pub spec fn points_of(rules: Rules, team: [Entry], opponent: [Entry]) -> Int {
  range_list(0, rules.games_per_match).sum(
    game => share_of(rules.game_points, in_game(rules, team, game), in_game(rules, opponent, game))
  ) + share_of(rules.series_points, in_series(rules, team), in_series(rules, opponent))
}

// A team's points add up to its own share, those that it lost to the rest, its pins to its
// series, and its scratch pins to what it knocked down.
pub spec fn adds_up(played: Outcome, rules: Rules, team: [Entry], opponent: [Entry]) -> Bool {
  played.games.sum(game => game.points.units) + played.series.points.units
      == points_of(rules, team, opponent)
    and played.games.sum(game => game.points_lost.units) + played.series.points_lost.units
      == at_stake(rules) - points_of(rules, team, opponent)
    and played.pins() == series_of(rules, team, rules.games_per_match)
    and played.scratch_pins == scratch_of(rules, team, rules.games_per_match)
}

// All the points of one match, in the units of Points.
pub spec fn at_stake(rules: Rules) -> Int {
  (rules.games_per_match * rules.game_points.units + rules.series_points.units) * 10
}

// Nobody wins `value` if each team either forfeits or falls short of a target.
spec fn unearned_part(value: PointValue, home: Side, away: Side) -> Int {
  is_unearned = (home.forfeits and away.forfeits)
    or (home.forfeits and away.total < away.target)
    or (away.forfeits and home.total < home.target)
  if is_unearned { value.units * 10 } else { 0 }
}

pub spec fn unearned_of(rules: Rules, home: [Entry], away: [Entry]) -> Int {
  range_list(0, rules.games_per_match).sum(
    game => unearned_part(rules.game_points, in_game(rules, home, game), in_game(rules, away, game))
  ) + unearned_part(rules.series_points, in_series(rules, home), in_series(rules, away))
}

pub proof fn a_match_gives_out_its_points(rules: Rules, home: [Entry], away: [Entry]) {
  claim points_of(rules, home, away) + points_of(rules, away, home) + unearned_of(rules, home, away)
    == at_stake(rules)
  claim if rules.forfeits is none { unearned_of(rules, home, away) == 0 }
}

// What a game counts for before the handicap is added.
pub fn Entry.score(self, rules: Rules, game: Size) -> Score {
  match @games[game] {
    :bowled(pins) => pins
    :absent => rules.absentee_score(@average)
  }
}

// Returns none if the team forfeits the game.
fn game_total(rules: Rules, team: [Entry], game: Size) -> Int? {
  claim (result is none) == forfeits(rules, team, game)
  claim if result is some(pins) { pins == total_of(rules, team, game) }

  if rules.forfeits is some(terms)
      and team.count(entry => entry.games[game] is :bowled(_)) < terms.legal_lineup {
    return none
  }

  var total = 0
  for entry in team {
    total += entry.score(rules, game) + rules.handicap(entry.average)
  }

  total
}

fn game_scratch_pins(team: [Entry], game: Size) -> Int {
  claim result == knocked_down(team, game)

  team.sum(entry => if entry.games[game] is :bowled(pins) { Int(pins) } else { 0 })
}

// Returns none in a league that has no forfeits.
fn game_target(rules: Rules, team: [Entry]) -> Int? {
  claim if result is some(target) { target == target_of(rules, team) }

  margin = (try rules.forfeits).target_margin
  team.sum(entry => max(entry.average - margin, 0) + rules.handicap(entry.average))
}

// A total of none is a forfeit.
fn contest(value: PointValue, total: Int?, opponent_total: Int?, target: Int?) -> Contest {
  spec side = Side { forfeits: total is none, total: total else 0, target: target else 0 }
  spec opponent = Side { forfeits: opponent_total is none, total: opponent_total else 0, target: 0 }
  claim result.total == total, is_fair(result, value, side, opponent)

  stake = Points.units(value.units * 10)
  pins = total else return Contest { total, points: 0, points_lost: stake }
  if opponent_total is some(opponent_pins) {
    points = points_won(value, pins, opponent_pins)
    return Contest { total, points, points_lost: stake - points }
  }

  needed = target else panic("a league that has forfeits has targets")
  points: Points = if pins >= needed { stake } else { 0 }
  Contest { total, target, points, points_lost: stake - points }
}

// A series stays forfeited until it has a game that isn't.
fn add_game(series: Int?, total: Int?) -> Int? {
  if total is some(pins) { (series else 0) + pins } else { series }
}

spec fn is_series_so_far(series: Int?, rules: Rules, team: [Entry], games: Int) -> Bool {
  (series else 0) == series_of(rules, team, games)
    and (series is none) == every game in 0..games { forfeits(rules, team, game) }
}

// Returns how `team` did against `opponent`.
fn outcome(rules: Rules, team: [Entry], opponent: [Entry]) -> Outcome {
  claim is_right(result, rules, team, opponent)
  claim adds_up(result, rules, team, opponent)

  // A team is never credited with more scratch pins than the pins that counted for it.
  claim 0 <= result.scratch_pins <= result.pins()

  target = game_target(rules, team)
  var games = List<Contest>(), scratch_pins = 0
  var series: Int? = none, opponent_series: Int? = none
  for game in 0..rules.games_per_match {
    invariant is_series_so_far(series, rules, team, game)
    invariant is_series_so_far(opponent_series, rules, opponent, game)
    invariant scratch_pins == scratch_of(rules, team, game)

    total = game_total(rules, team, game)
    opponent_total = game_total(rules, opponent, game)
    games.push(contest(rules.game_points, total, opponent_total, target))
    series = add_game(series, total)
    opponent_series = add_game(opponent_series, opponent_total)
    if total is not none { scratch_pins += game_scratch_pins(team, game) }
  }

  series_target = target.map(pins => pins * rules.games_per_match)
  Outcome {
    games,
    series: contest(rules.series_points, series, opponent_series, series_target),
    scratch_pins,
  }
}

// Returns the home team's outcome, and then the away team's.
pub fn score_match(rules: Rules, home: [Entry], away: [Entry]) -> (Outcome, Outcome) {
  claim is_right(result.0, rules, home, away), is_right(result.1, rules, away, home)
  claim adds_up(result.0, rules, home, away), adds_up(result.1, rules, away, home)

  // No point is lost or made up, in any game or in the series: each is won or unearned.
  claim every game in 0..rules.games_per_match {
    result.0.games[game].points.units
        + result.1.games[game].points.units
        + unearned_part(rules.game_points, in_game(rules, home, game), in_game(rules, away, game))
      == rules.game_points.units * 10
  }

  claim result.0.series.points.units
      + result.1.series.points.units
      + unearned_part(rules.series_points, in_series(rules, home), in_series(rules, away))
    == rules.series_points.units * 10

  (outcome(rules, home, away), outcome(rules, away, home))
}

// A team never gets a point or a pin from a game that it forfeited: whatever its bowlers scored in
// such games, it ends the match with the same points and pins.
pub proof fn forfeited_games_count_for_nothing(
  rules: Rules,
  team: [Entry],
  rescored: [Entry],
  opponent: [Entry],
) {
  require target_of(rules, team) == target_of(rules, rescored)
  require every game in 0..rules.games_per_match {
    forfeits(rules, team, game) == forfeits(rules, rescored, game)
      and (forfeits(rules, team, game)
        or total_of(rules, team, game) == total_of(rules, rescored, game))
  }

  claim points_of(rules, team, opponent) == points_of(rules, rescored, opponent)
  claim series_of(rules, team, rules.games_per_match)
    == series_of(rules, rescored, rules.games_per_match)

  // The same goes for its scratch pins, if the other games were bowled alike.
  spec is_bowled_alike = every game in 0..rules.games_per_match {
    forfeits(rules, team, game) or knocked_down(team, game) == knocked_down(rescored, game)
  }

  claim if is_bowled_alike {
    scratch_of(rules, team, rules.games_per_match)
      == scratch_of(rules, rescored, rules.games_per_match)
  }
}

// A team that never turned up gets nothing, and nor does a bye's opponent, which has no bowlers.
pub proof fn staying_home_earns_nothing(rules: Rules, team: [Entry], opponent: [Entry]) {
  require rules.forfeits is not none
  require every entry in team {
    every game in entry.games { game is :absent }
  }

  claim points_of(rules, team, opponent) == 0
  claim series_of(rules, team, rules.games_per_match) == 0
  claim scratch_of(rules, team, rules.games_per_match) == 0
}

// A team's match comes to the same points and pins under both sets of rules.
pub spec fn score_alike(rules: Rules, other: Rules, team: [Entry], opponent: [Entry]) -> Bool {
  points_of(rules, team, opponent) == points_of(other, team, opponent)
    and unearned_of(rules, team, opponent) == unearned_of(other, team, opponent)
    and series_of(rules, team, rules.games_per_match)
      == series_of(other, team, other.games_per_match)
}

pub proof fn the_tiebreak_decides_no_match(
  rules: Rules,
  other: Rules,
  team: [Entry],
  opponent: [Entry],
) {
  require other == Rules { ..rules, tiebreak: other.tiebreak }
  claim score_alike(rules, other, team, opponent), score_alike(rules, other, opponent, team)
}
