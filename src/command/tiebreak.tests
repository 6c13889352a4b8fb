// Breaking ties on scratch pins.
import server/scenarios { CommandResult, run_command, write_file }
import ./harness { with_league }
import ./sample_leagues { ties }

test "scratch pins up to the report's week separate teams that are level on points" with scenarios {
  with_league(ties, () => {
    expect run_command("l --week 1") == CommandResult {
      stdout: """
        WEEK 1
        Handicap: 100% of 200. Absent (a): average less 10. Points: 2 a game, 1 a series.
        Tiebreak: scratch pins.

        STANDINGS
        Place  Team   Won  Lost  Pins  Scratch
        1      Foxes    5     0   820      760
        2      Owls     5     0   860      560
        3      Hares    0     5   800      600
        4      Moles    0     5   785      325

        MATCH: Owls 5, Hares 0
        Owls        Avg  Hcp  Game 1  Game 2  Series
          Ann       120   80     140     130     270
          Bea       130   70     150     140     290
          Handicap               150     150     300
          Total                  440     420     860
          Points                   2       2       1

        Hares       Avg  Hcp  Game 1  Game 2  Series
          Eve       150   50     150     140     290
          Fay       150   50     160     150     310
          Handicap               100     100     200
          Total                  410     390     800
          Points                   0       0       0

        MATCH: Foxes 5, Moles 0
        Foxes       Avg  Hcp  Game 1  Game 2  Series
          Cal       180   20     185     190     375
          Dan       190   10     195     190     385
          Handicap                30      30      60
          Total                  410     410     820
          Points                   2       2       1

        Moles       Avg  Hcp  Game 1  Game 2  Series
          Gus       160   40     165     160     325
          Hal       170   30    a160    a160     320
          Handicap                70      70     140
          Total                  395     390     785
          Points                   0       0       0

        AVERAGES AND HANDICAPS FOR THE NEXT WEEK
        Team   Bowler  Games  Pins  Avg  Hcp
        Owls   Ann         2   270  135   65
        Owls   Bea         2   290  145   55
        Foxes  Cal         2   375  187   13
        Foxes  Dan         2   385  192    8
        Hares  Eve         2   290  145   55
        Hares  Fay         2   310  155   45
        Moles  Gus         2   325  162   38
        Moles  Hal         0     0  170   30

        """,
    }
  })
}

test "a tiebreak on pins is ranked and printed as if there were none" with scenarios {
  with_league(ties, () => {
    write_file("l/rules.csv", ties.rules.replace("scratch pins", "pins"))
    write_file("l/scores.csv", ties.scores.cut_text("\n2,").0)
    expect run_command("l") == CommandResult {
      stdout: """
        WEEK 1
        Handicap: 100% of 200. Absent (a): average less 10. Points: 2 a game, 1 a series.

        STANDINGS
        Place  Team   Won  Lost  Pins
        1      Owls     5     0   860
        2      Foxes    5     0   820
        3      Hares    0     5   800
        4      Moles    0     5   785

        MATCH: Owls 5, Hares 0
        Owls        Avg  Hcp  Game 1  Game 2  Series
          Ann       120   80     140     130     270
          Bea       130   70     150     140     290
          Handicap               150     150     300
          Total                  440     420     860
          Points                   2       2       1

        Hares       Avg  Hcp  Game 1  Game 2  Series
          Eve       150   50     150     140     290
          Fay       150   50     160     150     310
          Handicap               100     100     200
          Total                  410     390     800
          Points                   0       0       0

        MATCH: Foxes 5, Moles 0
        Foxes       Avg  Hcp  Game 1  Game 2  Series
          Cal       180   20     185     190     375
          Dan       190   10     195     190     385
          Handicap                30      30      60
          Total                  410     410     820
          Points                   2       2       1

        Moles       Avg  Hcp  Game 1  Game 2  Series
          Gus       160   40     165     160     325
          Hal       170   30    a160    a160     320
          Handicap                70      70     140
          Total                  395     390     785
          Points                   0       0       0

        AVERAGES AND HANDICAPS FOR THE NEXT WEEK
        Team   Bowler  Games  Pins  Avg  Hcp
        Owls   Ann         2   270  135   65
        Owls   Bea         2   290  145   55
        Foxes  Cal         2   375  187   13
        Foxes  Dan         2   385  192    8
        Hares  Eve         2   290  145   55
        Hares  Fay         2   310  155   45
        Moles  Gus         2   325  162   38
        Moles  Hal         0     0  170   30

        """,
    }
  })
}

test "points come before scratch pins" with scenarios {
  with_league(ties, () => {
    write_file("l/rules.csv", ties.rules.replace("tiebreak,scratch pins", "Tie Break,Scratch_Pins"))
    expect run_command("l") == CommandResult {
      stdout: """
        WEEK 2
        Handicap: 100% of 200. Absent (a): average less 10. Points: 2 a game, 1 a series.
        Tiebreak: scratch pins.

        STANDINGS
        Place  Team   Won  Lost  Pins  Scratch
        1      Owls    10     0  1660     1120
        2      Foxes    5     5  1262     1160
        3      Hares    0     5   800      600
        4      Moles    0     5   785      325

        MATCH: Owls 5, Foxes 0
        Owls        Avg  Hcp  Game 1  Game 2  Series
          Ann       135   65     135     135     270
          Bea       145   55     145     145     290
          Handicap               120     120     240
          Total                  400     400     800
          Points                   2       2       1

        Foxes       Avg  Hcp  Game 1  Game 2  Series
          Cal       187   13     100     100     200
          Dan       192    8     100     100     200
          Handicap                21      21      42
          Total                  221     221     442
          Points                   0       0       0

        AVERAGES AND HANDICAPS FOR THE NEXT WEEK
        Team   Bowler  Games  Pins  Avg  Hcp
        Owls   Ann         4   540  135   65
        Owls   Bea         4   580  145   55
        Foxes  Cal         4   575  143   57
        Foxes  Dan         4   585  146   54
        Hares  Eve         2   290  145   55
        Hares  Fay         2   310  155   45
        Moles  Gus         2   325  162   38
        Moles  Hal         0     0  170   30

        """,
    }
  })
}

test "pins separate teams that are level on scratch pins too" with scenarios {
  with_league(ties, () => {
    write_file(
      "l/rules.csv",
      ties.rules.replace("match,2\nbowlers per team,2", "match,1\nbowlers per team,1"),
    )
    write_file(
      "l/roster.csv",
      """
        team,bowler,starting average
        Owls,Ann,160
        Foxes,Cal,150
        Moles,Gus,170
        Hares,Eve,170
        """,
    )
    write_file("l/matchups.csv", ties.matchups.cut_text("\n2,").0)
    write_file(
      "l/scores.csv",
      """
        week,team,bowler,game 1
        1,Owls,Ann,180
        1,Hares,Eve,140
        1,Foxes,Cal,180
        1,Moles,Gus,140
        """,
    )
    expect run_command("l") == CommandResult {
      stdout: """
        WEEK 1
        Handicap: 100% of 200. Absent (a): average less 10. Points: 2 a game, 1 a series.
        Tiebreak: scratch pins.

        STANDINGS
        Place  Team   Won  Lost  Pins  Scratch
        1      Foxes    3     0   230      180
        2      Owls     3     0   220      180
        3      Moles    0     3   170      140
        3      Hares    0     3   170      140

        MATCH: Owls 3, Hares 0
        Owls        Avg  Hcp  Game 1  Series
          Ann       160   40     180     180
          Handicap                40      40
          Total                  220     220
          Points                   2       1

        Hares       Avg  Hcp  Game 1  Series
          Eve       170   30     140     140
          Handicap                30      30
          Total                  170     170
          Points                   0       0

        MATCH: Foxes 3, Moles 0
        Foxes       Avg  Hcp  Game 1  Series
          Cal       150   50     180     180
          Handicap                50      50
          Total                  230     230
          Points                   2       1

        Moles       Avg  Hcp  Game 1  Series
          Gus       170   30     140     140
          Handicap                30      30
          Total                  170     170
          Points                   0       0

        AVERAGES AND HANDICAPS FOR THE NEXT WEEK
        Team   Bowler  Games  Pins  Avg  Hcp
        Owls   Ann         1   180  180   20
        Foxes  Cal         1   180  180   20
        Moles  Gus         1   140  140   60
        Hares  Eve         1   140  140   60

        """,
    }
  })
}

test "a bye's pins and a substitute's count as scratch pins" with scenarios {
  with_league(ties, () => {
    write_file(
      "l/rules.csv",
      ties.rules.replace("tiebreak", "legal lineup,1\ntarget margin,10\ntiebreak"),
    )
    write_file("l/roster.csv", ties.roster.cut_text("Moles").0 + ",Sam,200")
    write_file(
      "l/matchups.csv",
      """
        week,team,opponent
        1,Owls,Foxes
        1,Hares,BYE
        """,
    )
    write_file(
      "l/scores.csv",
      """
        week,team,bowler,game 1,game 2
        1,Owls,Ann,150,160
        1,Owls,Fay,170,160
        1,Foxes,Cal,170,180
        1,Foxes,Dan,A,0
        1,Hares,Eve,150,140
        1,Hares,Sam,190,200
        """,
    )
    expect run_command("l") == CommandResult {
      stdout: """
        WEEK 1
        Handicap: 100% of 200. Absent (a): average less 10. Points: 2 a game, 1 a series.
        Legal lineup: 1. Target: average less 10.
        Tiebreak: scratch pins.

        STANDINGS
        Place  Team   Won  Lost  Pins  Scratch
        1      Hares    5     0   780      680
        2      Owls     5     0   900      640
        3      Foxes    0     5   590      350
        Unearned points: 0

        MATCH: Owls 5, Foxes 0
        Owls         Avg  Hcp  Game 1  Game 2  Series
          Ann        120   80     150     160     310
          Fay (sub)  150   50     170     160     330
          Handicap                130     130     260
          Total                   450     450     900
          Points                    2       2       1

        Foxes        Avg  Hcp  Game 1  Game 2  Series
          Cal        180   20     170     180     350
          Dan        190   10    a180       0     180
          Handicap                 30      30      60
          Total                   380     210     590
          Points                    0       0       0

        BYE: Hares 5
        Hares        Avg  Hcp  Game 1  Game 2  Series
          Eve        150   50     150     140     290
          Sam (sub)  200    0     190     200     390
          Handicap                 50      50     100
          Total                   390     390     780
          Target                  380     380     760
          Points                    2       2       1

        AVERAGES AND HANDICAPS FOR THE NEXT WEEK
        Team   Bowler  Games  Pins  Avg  Hcp
        Owls   Ann         2   310  155   45
        Owls   Bea         0     0  130   70
        Foxes  Cal         2   350  175   25
        Foxes  Dan         1     0    0  200
        Hares  Eve         2   290  145   55
        Hares  Fay         2   330  165   35
        (sub)  Sam         2   390  195    5

        """,
    }
  })
}

// Ann's 300 would put the Owls first, but they forfeited that game.
test "what's bowled in a forfeited game can't break a tie" with scenarios {
  with_league(ties, () => {
    write_file("l/rules.csv", ties.rules + "\nlegal lineup,2\ntarget margin,10")
    write_file(
      "l/scores.csv",
      """
        week,team,bowler,game 1,game 2
        1,Owls,Ann,300,100
        1,Owls,Bea,A,100
        1,Hares,Eve,200,200
        1,Hares,Fay,200,200
        1,Foxes,Cal,250,250
        1,Foxes,Dan,250,250
        1,Moles,Gus,60,60
        1,Moles,Hal,60,60
        """,
    )
    text = run_command("l").stdout
    expect text.contains("""
      Place  Team   Won  Lost  Pins  Scratch
      1      Foxes    5     0  1060     1000
      2      Hares    5     0  1000      800
      3      Moles    0     5   380      240
      4      Owls     0     5   350      200
      """)
    expect text.contains("Owls   Ann         2   400  200    0\n")
  })
}

test "before the season, no team has any scratch pins" with scenarios {
  with_league(ties, () => {
    write_file("l/roster.csv", ties.roster.cut_text("Hares").0)
    write_file("l/matchups.csv", "week,team,opponent\n2,Owls,Foxes")
    write_file("l/scores.csv", ties.scores.lines()[0])
    expect run_command("l") == CommandResult {
      stdout: """
        BEFORE THE SEASON
        Handicap: 100% of 200. Absent (a): average less 10. Points: 2 a game, 1 a series.
        Tiebreak: scratch pins.

        STANDINGS
        Place  Team   Won  Lost  Pins  Scratch
        1      Owls     0     0     0        0
        1      Foxes    0     0     0        0

        AVERAGES AND HANDICAPS FOR THE NEXT WEEK
        Team   Bowler  Games  Pins  Avg  Hcp
        Owls   Ann         0     0  120   80
        Owls   Bea         0     0  130   70
        Foxes  Cal         0     0  180   20
        Foxes  Dan         0     0  190   10

        """,
    }
  })
}

test "an unknown tiebreak is reported" with scenarios {
  with_league(ties, () => {
    write_file("l/rules.csv", ties.rules.replace("scratch pins", "high game"))
    write_file("l/scores.csv", ties.scores.cut_text("\n2,").0)
    expect run_command("l") == CommandResult {
      exit_code: 1,
      stderr: "league: rules.csv, line 9: the value column has \"high game\", "
        + "but needs \"pins\" or \"scratch pins\"\n",
    }
  })
}
