// A slow, plain model of a small league, written from the spec. It calls none of the program's
// code. Four teams of two bowl a round robin, with two games in each match.

type Pins = Int where 0 <= it <= 300
type Percent = Int where 0 <= it <= 120
type Value = Int where 0 <= it <= 5

// Each bowler's games in one week, where none is an absence. Team t has bowlers 2t and 2t + 1.
type Night = [[Pins?; 2]; 8]
type Nights = List<Night> where 1 <= it.size <= 5

pub data League {
  base: Pins,
  percent: Percent,
  penalty: Pins,
  game_points: Value,
  series_points: Value,
  starting: [Pins; 8],
  nights: Nights,
}

fn pairings(week: Int) -> [(Int, Int); 2] {
  match week % 3 {
    0 => [(0, 1), (2, 3)]
    1 => [(2, 0), (1, 3)]
    else => [(3, 0), (2, 1)]
  }
}

// Returns the name and text of each file. The scores are listed with the latest week first.
pub fn League.files(self) -> List<(Text, Text)> {
  rules = "rule,value\nbase,{@base}\npercentage,{@percent}\nabsent penalty,{@penalty}\n"
    + "game points,{@game_points}\nseries points,{@series_points}\n"
    + "games per match,2\nbowlers per team,2\n"
  var roster = "team,bowler,starting average\n", matchups = "week,team,opponent\n"
  var scores = "week,team,bowler,game 1,game 2\n"
  for who in 0..8 { roster += "T{who / 2},B{who},{@starting[who]}\n" }
  for week in reverse 1..=@nights.size {
    for (home, away) in pairings(week) { matchups += "{week},T{home},T{away}\n" }
    for who, games in @nights[week - 1] {
      cells = games.map(game => if game is some(pins) { "{pins}" } else { "A" })
      scores += "{week},T{who / 2},B{who},{cells.join(",")}\n"
    }
  }

  [("rules.csv", rules), ("roster.csv", roster), ("matchups.csv", matchups), ("scores.csv", scores)]
}

fn League.games_before(self, week: Int, who: Int) -> List<Int> {
  @nights[..week - 1].flat_map(night => night[who].filter_map(game => game.map(pins => Int(pins))))
}

fn League.average(self, week: Int, who: Int) -> Int {
  games = @games_before(week, who)
  if games.is_empty() { @starting[who] } else { games.sum() / games.size }
}

fn League.handicap(self, week: Int, who: Int) -> Int {
  max((@base - @average(week, who)) * @percent / 100, 0)
}

fn League.score(self, week: Int, who: Int, game: Int) -> Int {
  if @nights[week - 1][who][game] is some(pins) {
    pins
  } else {
    max(@average(week, who) - @penalty, 0)
  }
}

// The totals of game 1, game 2 and the series.
fn League.totals(self, week: Int, team: Int) -> List<Int> {
  games = [0, 1].map(
    game => [2 * team, 2 * team + 1].sum(who => @score(week, who, game) + @handicap(week, who))
  )
  games + [games.sum()]
}

fn League.half_points(self, week: Int, team: Int, opponent: Int) -> List<Int> {
  values: [Int; 3] = [@game_points, @game_points, @series_points]
  [0, 1, 2].map(
    at => values[at] * (1 + (@totals(week, team)[at] - @totals(week, opponent)[at]).sign())
  )
}

fn halved(halves: Int) -> Text {
  if halves % 2 == 0 { "{halves / 2}" } else { "{halves / 2}.5" }
}

fn League.standings(self, through: Int) -> Text {
  var won = [0; 4], lost = [0; 4], pins = [0; 4]
  for week in 1..=through {
    for (team, opponent) in pairings(week).flat_map(((a, b)) => [(a, b), (b, a)]) {
      won[team] += @half_points(week, team, opponent).sum()
      lost[team] += @half_points(week, opponent, team).sum()
      pins[team] += @totals(week, team)[2]
    }
  }

  var text = "STANDINGS Place Team Won Lost Pins "
  for place in 1..=4 {
    for team in 0..4 {
      ahead = [0, 1, 2, 3].count(other => (won[other], pins[other]) > (won[team], pins[team]))
      if ahead + 1 != place { continue }
      text += "{place} T{team} {halved(won[team])} {halved(lost[team])} {pins[team]} "
    }
  }

  text
}

fn League.recap(self, week: Int, team: Int, opponent: Int) -> Text {
  var text = "T{team} Avg Hcp Game 1 Game 2 Series "
  for who in [2 * team, 2 * team + 1] {
    text += "B{who} {@average(week, who)} {@handicap(week, who)} "
    for game in 0..2 {
      if @nights[week - 1][who][game] is none { text += "a" }
      text += "{@score(week, who, game)} "
    }

    text += "{@score(week, who, 0) + @score(week, who, 1)} "
  }

  bonus = @handicap(week, 2 * team) + @handicap(week, 2 * team + 1)
  totals = @totals(week, team).map(total => "{total}").join(" ")
  points = @half_points(week, team, opponent).map(halves => halved(halves)).join(" ")
  text + "Handicap {bonus} {bonus} {2 * bonus} Total {totals} Points {points} "
}

// The whole report, with one space between its words.
pub fn League.report(self, week: Int) -> Text {
  var text = "WEEK {week} Handicap: {@percent}% of {@base}. Absent (a): average less {@penalty}. "
    + "Points: {@game_points} a game, {@series_points} a series. {@standings(week)}"
  for (home, away) in pairings(week) {
    text += "MATCH: T{home} {halved(@half_points(week, home, away).sum())}, "
    text += "T{away} {halved(@half_points(week, away, home).sum())} "
    text += @recap(week, home, away) + @recap(week, away, home)
  }

  text += "AVERAGES AND HANDICAPS FOR THE NEXT WEEK Team Bowler Games Pins Avg Hcp"
  for who in 0..8 {
    games = @games_before(week + 1, who)
    text += " T{who / 2} B{who} {games.size} {games.sum()}"
    text += " {@average(week + 1, who)} {@handicap(week + 1, who)}"
  }

  text
}
