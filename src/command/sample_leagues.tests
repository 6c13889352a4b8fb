// The three leagues that tests of the whole command start from.

// The text of each of a league's files.
pub data Sample { rules: Str, roster: Str, matchups: Str, scores: Str }

// A test's league is in the folder l/.
pub table LeagueFile | path: Str {
  rules              | "l/rules.csv"
  roster             | "l/roster.csv"
  matchups           | "l/matchups.csv"
  scores             | "l/scores.csv"
}

pub fn Sample.text(self, file: LeagueFile) -> Str {
  match file {
    :rules => @rules
    :roster => @roster
    :matchups => @matchups
    :scores => @scores
  }
}

const example_rules: Str = embed "../../example/rules.csv"
const example_roster: Str = embed "../../example/roster.csv"
const example_matchups: Str = embed "../../example/matchups.csv"
const example_scores: Str = embed "../../example/scores.csv"

// A league of four teams, with absences and a substitute.
pub const example = Sample {
  rules: example_rules,
  roster: example_roster,
  matchups: example_matchups,
  scores: example_scores,
}

const byes_rules: Str = embed "../../example-byes/rules.csv"
const byes_roster: Str = embed "../../example-byes/roster.csv"
const byes_matchups: Str = embed "../../example-byes/matchups.csv"
const byes_scores: Str = embed "../../example-byes/scores.csv"

// A league of three teams, with byes and forfeits.
pub const byes = Sample {
  rules: byes_rules,
  roster: byes_roster,
  matchups: byes_matchups,
  scores: byes_scores,
}

// A league of four teams, which pins and scratch pins put in different orders.
pub const ties = Sample {
  rules: """
    rule,value
    base,200
    percentage,100
    absent penalty,10
    game points,2
    series points,1
    games per match,2
    bowlers per team,2
    tiebreak,scratch pins
    """,
  roster: """
    team,bowler,starting average
    Owls,Ann,120
    Owls,Bea,130
    Foxes,Cal,180
    Foxes,Dan,190
    Hares,Eve,150
    Hares,Fay,150
    Moles,Gus,160
    Moles,Hal,170
    """,
  matchups: """
    week,team,opponent
    1,Owls,Hares
    1,Foxes,Moles
    2,Owls,Foxes
    """,
  scores: """
    week,team,bowler,game 1,game 2
    1,Owls,Ann,140,130
    1,Owls,Bea,150,140
    1,Hares,Eve,150,140
    1,Hares,Fay,160,150
    1,Foxes,Cal,185,190
    1,Foxes,Dan,195,190
    1,Moles,Gus,165,160
    1,Moles,Hal,A,A
    2,Owls,Ann,135,135
    2,Owls,Bea,145,145
    2,Foxes,Cal,100,100
    2,Foxes,Dan,100,100
    """,
}

pub const all_samples = [example, byes, ties]
