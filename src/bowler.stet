// A bowler's games, and their average after any week.
import ./league_rules { Score, perfect_game }

pub type Week = Int where it >= 1

// What the score sheet says of one bowler in one game.
pub type Game = bowled(Score) | absent

pub data BowledGame { week: Week, pins: Score }

pub data Bowler {
  name: Text,
  team: Size?,  // their team's position, or none for a substitute who has no team
  starting_average: Score,
  history: List<BowledGame> = [],
}

// The spec's terms, for claims. Each covers the weeks up to and including `week`.
pub spec fn games_in(bowler: Bowler, week: Int) -> Int {
  bowler.history.count(game => game.week <= week)
}

pub spec fn pins_in(bowler: Bowler, week: Int) -> Int {
  bowler.history.sum(game => if game.week <= week { game.pins } else { 0 })
}

pub spec fn average_in(bowler: Bowler, week: Int) -> Int {
  claim 0 <= result <= perfect_game

  games = games_in(bowler, week)
  if games == 0 { bowler.starting_average } else { pins_in(bowler, week) / games }
}

pub data Tally { games: Size, pins: Int } where 0 <= pins <= games * perfect_game

// Adds up the games of the weeks up to and including `week`. Week 0 is before the season.
pub fn Bowler.tally_after(self, week: Int) -> Tally {
  claim result.games == games_in(self, week), result.pins == pins_in(self, week)

  var games = 0, pins = 0
  for game in @history {
    if game.week > week { continue }
    games += 1
    pins += game.pins
  }

  Tally { games, pins }
}

pub fn Bowler.average_after(self, week: Int) -> Score {
  claim result == average_in(self, week)

  Tally { games, pins } = @tally_after(week)
  if games == 0 { @starting_average } else { pins / games }
}

pub fn Bowler.record(edit self, week: Week, game: Game) {
  claim @starting_average == old @starting_average

  // An absence leaves no trace, and a game that was bowled counts once.
  claim @history == match game {
    :absent => old @history
    :bowled(pins) => old @history + [BowledGame { week, pins }]
  }

  if game is :bowled(pins) { @history.push(BowledGame { week, pins }) }
}
