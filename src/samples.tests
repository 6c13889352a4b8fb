// Values that several modules' tests share.
import ./league_rules { ForfeitRules, Rules }

// 90% of 200, with 2 points for each game and 1 for the series.
pub const usual_rules = Rules {
  base: 200,
  percentage: 90,
  absent_penalty: 10,
  game_points: 2,
  series_points: 1,
  games_per_match: 3,
  bowlers_per_team: 1,
}

// The same for teams of two, who forfeit a game unless both bowl it.
pub const forfeit_rules = Rules {
  ..usual_rules,
  bowlers_per_team: 2,
  forfeits: ForfeitRules { legal_lineup: 2, target_margin: 20 },
}

pub const usual_rules_file = """
  rule,value
  base,200
  percentage,90
  absent penalty,10
  game points,2
  series points,1
  games per match,3
  bowlers per team,1
  """

pub const small_roster_file = """
  team,bowler,starting average
  Aces,Ann,150
  Bears,Bob,180
  Cats,Zoë,200
  aces,Al,120
  """
