import ./bowler { Bowler }
import ./samples { forfeit_rules, usual_rules }
import ./season { Line }

fn small_season(first_team: Str, rules: Rules = usual_rules) -> Season {
  var league = Season.new(
    rules,
    [first_team, "Bears", "Cats"],
    [
      Bowler { name: "Ann", team: 0, starting_average: 150 },
      Bowler { name: "Zoë", team: 2, starting_average: 200 },
      Bowler { name: "Bob", team: 1, starting_average: 180 },
    ],
  )
  league.add(Match {
    week: 1,
    home: Lineup {
      team: 0,
      lines: [Line { bowler: 0, games: [:absent, :bowled(160), :bowled(159)] }],
    },
    away: Lineup {
      team: 1,
      lines: [Line { bowler: 1, games: [:bowled(185), :bowled(204), :bowled(205)] }],
    },
  })

  league
}

const matchups: List<Matchup> = [
  Matchup { week: 1, home: 0, away: 1 },
  Matchup { week: 1, home: 2, away: 1 },
]

test "a report has the standings, the week's matches and the new averages" {
  expect for_week(small_season("Aces"), matchups, 1) == """
    WEEK 1
    Handicap: 90% of 200. Absent (a): average less 10. Points: 2 a game, 1 a series.

    STANDINGS
    Place  Team   Won  Lost  Pins
    1      Aces   3.5   3.5   594
    1      Bears  3.5   3.5   594
    3      Cats     0     0     0

    MATCH: Aces 3.5, Bears 3.5
    Aces         Avg  Hcp  Game 1  Game 2  Game 3  Series
      Ann        150   45    a140     160     159     459
      Handicap                 45      45      45     135
      Total                   185     205     204     594
      Points                    1       2       0     0.5

    Bears        Avg  Hcp  Game 1  Game 2  Game 3  Series
      Zoë (sub)  200    0     185     204     205     594
      Handicap                  0       0       0       0
      Total                   185     204     205     594
      Points                    1       0       2     0.5

    MATCH: Cats v Bears, no scores yet

    AVERAGES AND HANDICAPS FOR THE NEXT WEEK
    Team   Bowler  Games  Pins  Avg  Hcp
    Aces   Ann         2   319  159   36
    Bears  Bob         0     0  180   18
    Cats   Zoë         3   594  198    1

    """
}

test "a team's second match of a week isn't mistaken for its first" {
  second = each(Matchup { week: 1, home: 0, away: 2 }, Matchup { week: 1, home: 2, away: 1 })
  text = for_week(small_season("Aces"), [matchups[0], second], 1)
  expect text.count("MATCH: Aces 3.5, Bears 3.5\n") == 1
  expect text.count("no scores yet") == 1
}

test "a name can't send codes to the terminal" {
  expect not for_week(small_season("\u{1b}[2J"), matchups, 1).contains("\u{1b}")
}

test "the rules for forfeits follow the others" {
  expect rules_summary(forfeit_rules)
    == rules_summary(usual_rules) + "Legal lineup: 2. Target: average less 20.\n"
}

test "a bye is printed among the matches, with its team's table" {
  var league = Season.new(forfeit_rules, ["Aces", "Bears"], List.filled_by(2, at => Bowler {
    name: "B{at}",
    team: 0,
    starting_average: 200,
  }))

  lines = [
    Line { bowler: 0, games: [:bowled(180), :bowled(179), :bowled(300)] },
    Line { bowler: 1, games: [:bowled(180), :bowled(180), :absent] },
  ]
  league.add(Match { week: 1, home: Lineup { team: 0, lines }, away: none })
  byes = [Matchup { week: 1, home: 1, away: none }, Matchup { week: 1, home: 0, away: none }]
  expect for_week(league, byes, 1).contains("""
    1      Aces     2     5   719
    2      Bears    0     0     0
    Unearned points: 5

    BYE: Bears, no scores yet

    BYE: Aces 2
    Aces        Avg  Hcp  Game 1  Game 2  Game 3  Series
      B0        200    0     180     179     300     659
      B1        200    0     180     180    a190     550
      Handicap                 0       0       0       0
      Total                  360     359       F     719
      Target                 360     360       -    1080
      Points                   2       0       0       0

    AVERAGES
    """)
}

test "a tiebreak on scratch pins follows the other rules" {
  rules = each(usual_rules, forfeit_rules)
  expect rules_summary(Rules { ..rules, tiebreak: :scratch_pins })
    == rules_summary(rules) + "Tiebreak: scratch pins.\n"
}

test "the standings show the scratch pins that they're ranked by" {
  league = small_season("Aces", Rules { ..usual_rules, tiebreak: :scratch_pins })
  expect standings_table(league, 1) == """
    Place  Team   Won  Lost  Pins  Scratch
    1      Bears  3.5   3.5   594      594
    2      Aces   3.5   3.5   594      319
    3      Cats     0     0     0        0

    """
}

test "a heading shows a name as the tables do, with or without scores" {
  odd = each("\u{200f}", "\u{202e}", "\u{2066}", "\u{2028}", "\u{200b}", "\n", "\u{1b}", "\u{85}")
  name = each("A{odd}s", "{odd} As", "As {odd}")
  league = small_season(name, forfeit_rules)
  unbowled = [Matchup { week: 1, home: 2, away: 0 }, Matchup { week: 1, home: 0, away: none }]
  sections = for_week(league, [matchups[0]] + unbowled, 1).split_text("\n\n").list()
  shown = unicode.format_table([[name, "|"]], []).trim_suffix("  |\n")
  expect sections[2].starts_with("MATCH: {shown} 0, Bears 0\n")
  expect sections[4] == "MATCH: Cats v {shown}, no scores yet"
  expect sections[5] == "BYE: {shown}, no scores yet"
}
