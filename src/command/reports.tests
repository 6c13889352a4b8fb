// Which week is reported, and what its report says.
import random
import server/scenarios { CommandResult, run_command, write_file }
import ../drawn
import ../model { League, Terms }
import ./harness { expect_report, run_single_spaced, with_league, write_league }
import ./sample_leagues { Sample, example }

fn scores_before(week: Int) -> Text { example.scores.cut_text("\n{week},").0 + "\n" }

test "the report is for the latest week with scores" with scenarios {
  with_league(example, () => {
    latest = run_command("l")
    expect latest.stdout.starts_with("WEEK 2\n")
    expect latest == CommandResult { stdout: run_command("l --week 2").stdout }
  })
}

test "an old week's report is the same as it was at the time" with scenarios {
  with_league(example, () => {
    looking_back = run_command("l -w 1")
    write_file("l/scores.csv", scores_before(2))
    expect run_command("l") == CommandResult { stdout: looking_back.stdout }
  })
}

test "before the season, the report has the starting handicaps" with scenarios {
  with_league(example, () => {
    write_file("l/scores.csv", scores_before(1))
    text = run_command("l").stdout
    expect text.starts_with("BEFORE THE SEASON\n")
    expect text.contains("Ann Lee         0     0  165   40\n")
  })
}

test "every week's whole report matches a plain model" (terms: Terms, seed: u64) with scenarios {
  var rng = random.new(seed)
  whole = drawn.whole_season(edit rng, terms)
  by_pins = [whole, drawn.part_way(edit rng, whole)]
  leagues = by_pins.flat_map(league => [league, League { ..league, by_scratch: true }])
  with_league(
    example,
    () => for league in leagues {
      write_league(league)
      expect_report(league)
      for week in Set.of(league.cards.map(card => card.week)) {
        expect run_single_spaced("l --week {week}") == CommandResult { stdout: league.report(week) }
      }
    },
  )
}

test "a team may have two matches in a week, after a week that was skipped" with scenarios {
  league = Sample {
    rules: """
      rule,value
      base,200
      percentage,87.5%
      absent penalty,10
      game points,2
      series points,1
      games per match,2
      bowlers per team,1
      """,
    roster: """
      team,bowler,starting average
      Owls,Ann,150
      Foxes,Cal,180
      Hares,Eve,165
      """,
    matchups: """
      week,team,opponent
      1,Owls,Foxes
      3,Owls,Hares
      3,Foxes,Owls
      """,
    scores: """
      week,team,bowler,game 1,game 2,opponent
      1,Owls,Ann,160,161,
      1,Foxes,Cal,186,190,
      3,Owls,Ann,200,210,Hares
      3,Hares,Eve,205,200,
      3,Foxes,Cal,170,180,
      3,Owls,Ann,146,150,Foxes
      """,
  }

  with_league(league, () => {
    expect run_command("l") == CommandResult {
      stdout: """
        WEEK 3
        Handicap: 87.5% of 200. Absent (a): average less 10. Points: 2 a game, 1 a series.

        STANDINGS
        Place  Team   Won  Lost  Pins
        1      Owls     7     8  1253
        2      Foxes    7     3   780
        3      Hares    1     4   465

        MATCH: Owls 4, Hares 1
        Owls        Avg  Hcp  Game 1  Game 2  Series
          Ann       160   35     200     210     410
          Handicap                35      35      70
          Total                  235     245     480
          Points                   1       2       1

        Hares       Avg  Hcp  Game 1  Game 2  Series
          Eve       165   30     205     200     405
          Handicap                30      30      60
          Total                  235     230     465
          Points                   1       0       0

        MATCH: Foxes 3, Owls 2
        Foxes       Avg  Hcp  Game 1  Game 2  Series
          Cal       188   10     170     180     350
          Handicap                10      10      20
          Total                  180     190     370
          Points                   0       2       1

        Owls        Avg  Hcp  Game 1  Game 2  Series
          Ann       160   35     146     150     296
          Handicap                35      35      70
          Total                  181     185     366
          Points                   2       0       0

        AVERAGES AND HANDICAPS FOR THE NEXT WEEK
        Team   Bowler  Games  Pins  Avg  Hcp
        Owls   Ann         6  1027  171   25
        Foxes  Cal         4   726  181   16
        Hares  Eve         2   405  202    0

        """,
    }
  })
}

test "a week may be partly scored, and a tie halves even a fraction of a point" with scenarios {
  league = Sample {
    rules: """
      rule,value
      base,200
      percentage,90
      absent penalty,10
      game points,0.25
      series points,0.5
      games per match,1
      bowlers per team,2
      """,
    roster: """
      team,bowler,starting average
      Owls,Ann,215
      Owls,Bea,5
      Foxes,Cal,199
      Foxes,Dan,200
      Hares,Eve,150
      Moles,Gus,160
      """,
    matchups: """
      week,team,opponent
      1,Moles,Hares
      1,Foxes,Owls
      """,
    scores: """
      week,team,bowler,game 1
      1,Owls,Ann,225
      1,Owls,Bea,A
      1,Foxes,Cal,200
      1,Foxes,Dan,200
      """,
  }

  with_league(league, () => {
    expect run_command("l") == CommandResult {
      stdout: """
        WEEK 1
        Handicap: 90% of 200. Absent (a): average less 10. Points: 0.25 a game, 0.5 a series.

        STANDINGS
        Place  Team     Won   Lost  Pins
        1      Owls   0.375  0.375   400
        1      Foxes  0.375  0.375   400
        3      Hares      0      0     0
        3      Moles      0      0     0

        MATCH: Moles v Hares, no scores yet

        MATCH: Foxes 0.375, Owls 0.375
        Foxes       Avg  Hcp  Game 1  Series
          Cal       199    0     200     200
          Dan       200    0     200     200
          Handicap                 0       0
          Total                  400     400
          Points               0.125    0.25

        Owls        Avg  Hcp  Game 1  Series
          Ann       215    0     225     225
          Bea         5  175      a0       0
          Handicap               175     175
          Total                  400     400
          Points               0.125    0.25

        AVERAGES AND HANDICAPS FOR THE NEXT WEEK
        Team   Bowler  Games  Pins  Avg  Hcp
        Owls   Ann         1   225  225    0
        Owls   Bea         0     0    5  175
        Foxes  Cal         1   200  200    0
        Foxes  Dan         1   200  200    0
        Hares  Eve         0     0  150   45
        Moles  Gus         0     0  160   36

        """,
    }
  })
}
