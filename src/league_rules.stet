// The league's own rules, and the arithmetic of handicaps, absentee scores and points.

pub const perfect_game = 300

// A game's pins, or an average of games.
pub type Score = Int where 0 <= it <= perfect_game
pub type Count = Int where it >= 1

// The upper limits of Percentage and PointValue are far above any league's, and keep the arithmetic
// from overflowing.
pub type Hundredths = Decimal(2)
pub type Percentage = Hundredths where 0 <= it <= 1000
pub type PointValue = Hundredths where 0 <= it <= 1_000_000
pub type Handicap = Int where 0 <= it <= 10 * perfect_game

// This has one more place than a PointValue, so half of one is always exact.
pub type Points = Decimal(3)

// A team forfeits a game that fewer than `legal_lineup` bowl, and its opponent bowls for a target.
pub data ForfeitRules { legal_lineup: Count, target_margin: Score }

// What first separates teams that are level on points.
pub table Tiebreak | title: Str {
  pins             | "pins"
  scratch_pins     | "scratch pins"
}

pub data Rules {
  base: Score,
  percentage: Percentage,
  absent_penalty: Score,
  game_points: PointValue,
  series_points: PointValue,
  games_per_match: Count,
  bowlers_per_team: Count,
  forfeits: ForfeitRules? = none,
  tiebreak: Tiebreak = :pins,
}

// 100%, in the units of a Percentage.
const whole = 10_000

pub fn Rules.handicap(self, average: Score) -> Handicap {
  claim if average >= @base { result == 0 }

  // It's the exact share of the shortfall, less a fraction of a pin.
  claim if average < @base {
    result * 10_000 <= (@base - average) * @percentage.units < (result + 1) * 10_000
  }

  shortfall = max(@base - average, 0)
  shortfall * @percentage.units / whole
}

// A weaker bowler never gets the smaller handicap. Up to 100%, it never puts them ahead either.
pub proof fn handicaps_are_fair(rules: Rules, weaker: Score, stronger: Score) {
  require weaker <= stronger

  claim rules.handicap(weaker) >= rules.handicap(stronger)
  claim if rules.percentage <= 100 {
    weaker + rules.handicap(weaker) <= stronger + rules.handicap(stronger)
  }
}

pub fn Rules.absentee_score(self, average: Score) -> Score {
  claim result == if average >= @absent_penalty { average - @absent_penalty } else { 0 }

  // Staying home never beats bowling one's average, and never takes pins from the team.
  claim 0 <= result <= average

  max(average - @absent_penalty, 0)
}

// Returns a team's share of the points for one game or series.
pub fn points_won(value: PointValue, total: Int, opponent_total: Int) -> Points {
  claim if total > opponent_total { result.units == value.units * 10 }
  claim if total == opponent_total { result.units * 2 == value.units * 10 }
  claim if total < opponent_total { result == 0 }

  if total < opponent_total { return 0 }
  at_stake = Points.units(value.units * 10)
  if total > opponent_total { at_stake } else { at_stake.div(2, :down) }
}
