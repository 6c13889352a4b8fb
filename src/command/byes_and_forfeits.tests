// Byes, forfeits and targets, and the rules that a league needs for them.
import server/scenarios { CommandResult, run_command, write_file }
import ./harness { expect_scores_refusal, with_league }
import ./sample_leagues { byes, example }

test "a team with a bye earns the points of each target that it reaches" with scenarios {
  with_league(byes, () => {
    write_file("l/scores.csv", byes.scores.cut_text("\n2,").0)
    expect run_command("l") == CommandResult {
      stdout: """
        WEEK 1
        Handicap: 80% of 200. Absent (a): average less 15. Points: 2 a game, 1 a series.
        Legal lineup: 1. Target: average less 10.

        STANDINGS
        Place  Team   Won  Lost  Pins
        1      Owls     5     2  1092
        2      Foxes  3.5   3.5  1146
        2      Hares  3.5   3.5  1146
        Unearned points: 2

        MATCH: Foxes 3.5, Hares 3.5
        Foxes       Avg  Hcp  Game 1  Game 2  Game 3  Series
          Cal       180   16     190     170     180     540
          Dan       120   64     110     130     126     366
          Handicap                80      80      80     240
          Total                  380     380     386    1146
          Points                   1       0       2     0.5

        Hares       Avg  Hcp  Game 1  Game 2  Game 3  Series
          Eve       205    0     200     210     190     600
          Fay       140   48     132     150     120     402
          Handicap                48      48      48     144
          Total                  380     408     358    1146
          Points                   1       2       0     0.5

        BYE: Owls 5
        Owls        Avg  Hcp  Game 1  Game 2  Game 3  Series
          Ann       150   40     150     140     160     450
          Bea       171   23     151     160     142     453
          Handicap                63      63      63     189
          Total                  364     363     365    1092
          Target                 364     364     364    1092
          Points                   2       0       2       1

        AVERAGES AND HANDICAPS FOR THE NEXT WEEK
        Team   Bowler  Games  Pins  Avg  Hcp
        Owls   Ann         3   450  150   40
        Owls   Bea         3   453  151   39
        Foxes  Cal         3   540  180   16
        Foxes  Dan         3   366  122   62
        Hares  Eve         3   600  200    0
        Hares  Fay         3   402  134   52

        """,
    }
  })
}

test "a team that stays home forfeits everything" with scenarios {
  with_league(byes, () => {
    expect run_command("l") == CommandResult {
      stdout: """
        WEEK 2
        Handicap: 80% of 200. Absent (a): average less 15. Points: 2 a game, 1 a series.
        Legal lineup: 1. Target: average less 10.

        STANDINGS
        Place  Team   Won  Lost  Pins
        1      Owls    10     4  2208
        2      Hares  5.5   8.5  2236
        3      Foxes  3.5  10.5  1146
        Unearned points: 9

        BYE: Hares 2
        Hares       Avg  Hcp  Game 1  Game 2  Game 3  Series
          Eve       200    0     180     200     195     575
          Fay       134   52    a119     130     110     359
          Handicap                52      52      52     156
          Total                  351     382     357    1090
          Target                 366     366     366    1098
          Points                   0       2       0       0

        MATCH: Owls 5, Foxes 0
        Owls        Avg  Hcp  Game 1  Game 2  Game 3  Series
          Ann       150   40     160     130     150     440
          Bea       151   39     150     150     139     439
          Handicap                79      79      79     237
          Total                  389     359     368    1116
          Target                 360     360     360    1080
          Points                   2       0       2       1

        Foxes       Avg  Hcp  Game 1  Game 2  Game 3  Series
          Cal       180   16    a165    a165    a165     495
          Dan       122   62    a107    a107    a107     321
          Handicap                78      78      78     234
          Total                    F       F       F       F
          Points                   0       0       0       0

        AVERAGES AND HANDICAPS FOR THE NEXT WEEK
        Team   Bowler  Games  Pins  Avg  Hcp
        Owls   Ann         6   890  148   41
        Owls   Bea         6   892  148   41
        Foxes  Cal         3   540  180   16
        Foxes  Dan         3   366  122   62
        Hares  Eve         6  1175  195    4
        Hares  Fay         5   642  128   57

        """,
    }
  })
}

test "teams that forfeit only some games compare what's left of their series" with scenarios {
  with_league(byes, () => {
    write_file(
      "l/rules.csv",
      byes.rules.replace("team,2", "team,3").replace("lineup,1", "lineup,2"),
    )
    write_file(
      "l/roster.csv",
      """
        team,bowler,starting average
        Owls,Ann,150
        Owls,Bea,171
        Owls,Gus,100
        Foxes,Cal,180
        Foxes,Dan,120
        Foxes,Hal,160
        ,Sam,130
        """,
    )
    write_file(
      "l/matchups.csv",
      """
        week,team,opponent
        1,Owls,Foxes
        """,
    )
    write_file(
      "l/scores.csv",
      """
        week,team,bowler,game 1,game 2,game 3
        1,Owls,Ann,170,200,140
        1,Owls,Bea,A,A,A
        1,Owls,Sam,A,0,A
        1,Foxes,Cal,175,100,181
        1,Foxes,Dan,111,100,A
        1,Foxes,Hal,A,A,A
        """,
    )
    expect run_command("l") == CommandResult {
      stdout: """
        WEEK 1
        Handicap: 80% of 200. Absent (a): average less 15. Points: 2 a game, 1 a series.
        Legal lineup: 2. Target: average less 10.

        STANDINGS
        Place  Team   Won  Lost  Pins
        1      Foxes    3     4  1000
        2      Owls     2     5   475
        Unearned points: 2

        MATCH: Owls 2, Foxes 3
        Owls         Avg  Hcp  Game 1  Game 2  Game 3  Series
          Ann        150   40     170     200     140     510
          Bea        171   23    a156    a156    a156     468
          Sam (sub)  130   56    a115       0    a115     230
          Handicap                119     119     119     357
          Total                     F     475       F     475
          Points                    0       2       0       0

        Foxes        Avg  Hcp  Game 1  Game 2  Game 3  Series
          Cal        180   16     175     100     181     456
          Dan        120   64     111     100    a105     316
          Hal        160   32    a145    a145    a145     435
          Handicap                112     112     112     336
          Total                   543     457       F    1000
          Target                  542       -       -       -
          Points                    2       0       0       1

        AVERAGES AND HANDICAPS FOR THE NEXT WEEK
        Team   Bowler  Games  Pins  Avg  Hcp
        Owls   Ann         3   510  170   24
        Owls   Bea         0     0  171   23
        Owls   Gus         0     0  100   80
        Foxes  Cal         3   456  152   38
        Foxes  Dan         2   211  105   76
        Foxes  Hal         0     0  160   32
        (sub)  Sam         1     0    0  160

        """,
    }
  })
}

test "a team may have a bye and a match, and both teams may forfeit" with scenarios {
  with_league(byes, () => {
    write_file(
      "l/rules.csv",
      """
        rule,value
        base,200
        percentage,80
        absent penalty,15
        game points,1.5
        series points,0.25
        games per match,2
        bowlers per team,2
        legal lineup,2
        target margin,160
        """,
    )
    write_file(
      "l/matchups.csv",
      """
        week,team,opponent
        1,Owls,BYE
        1,Foxes,Owls
        1,Hares,BYE
        """,
    )
    write_file(
      "l/scores.csv",
      """
        week,team,bowler,game 1,game 2,opponent
        1,Owls,Ann,A,60,BYE
        1,Owls,Bea,120,50,BYE
        1,Foxes,Cal,A,A,
        1,Foxes,Dan,A,A,
        1,Owls,Ann,A,A,Foxes
        1,Owls,Bea,A,A,Foxes
        """,
    )
    expect run_command("l") == CommandResult {
      stdout: """
        WEEK 1
        Handicap: 80% of 200. Absent (a): average less 15. Points: 1.5 a game, 0.25 a series.
        Legal lineup: 2. Target: average less 160.

        STANDINGS
        Place  Team    Won  Lost  Pins
        1      Owls   1.75  4.75   173
        2      Foxes     0  3.25     0
        2      Hares     0     0     0
        Unearned points: 4.75

        BYE: Owls 1.75
        Owls        Avg  Hcp  Game 1  Game 2  Series
          Ann       150   40    a135      60     195
          Bea       171   23     120      50     170
          Handicap                63      63     126
          Total                    F     173     173
          Target                   -      74     148
          Points                   0     1.5    0.25

        MATCH: Foxes 0, Owls 0
        Foxes       Avg  Hcp  Game 1  Game 2  Series
          Cal       180   16    a165    a165     330
          Dan       120   64    a105    a105     210
          Handicap                80      80     160
          Total                    F       F       F
          Points                   0       0       0

        Owls        Avg  Hcp  Game 1  Game 2  Series
          Ann       150   40    a135    a135     270
          Bea       171   23    a156    a156     312
          Handicap                63      63     126
          Total                    F       F       F
          Points                   0       0       0

        BYE: Hares, no scores yet

        AVERAGES AND HANDICAPS FOR THE NEXT WEEK
        Team   Bowler  Games  Pins  Avg  Hcp
        Owls   Ann         1    60   60  112
        Owls   Bea         2   170   85   92
        Foxes  Cal         0     0  180   16
        Foxes  Dan         0     0  120   64
        Hares  Eve         0     0  205    0
        Hares  Fay         0     0  140   48

        """,
    }
  })
}

test "a team with a bye and a match has to say which a row is for" with scenarios {
  with_league(example, () => {
    write_file("l/rules.csv", example.rules + "legal lineup,1\ntarget margin,10\n")
    write_file("l/matchups.csv", example.matchups.replace("\n3,Al", "\n2,bye,Pin Pals\n3,Al"))
    expect_scores_refusal("line 14: Pin Pals has a bye and 1 match in week 2")
  })
}

test "without the rules for forfeits, a team called Bye can win while it's all absent"
    with scenarios {
  with_league(byes, () => {
    write_file("l/rules.csv", byes.rules.replace("legal lineup,1\ntarget margin,10\n", ""))
    write_file(
      "l/roster.csv",
      """
        team,bowler,starting average
        Owls,Ann,150
        Owls,Bea,171
        Bye,Vacant 1,150
        Bye,Vacant 2,150
        """,
    )
    write_file(
      "l/matchups.csv",
      """
        week,team,opponent
        1,Owls,Bye
        """,
    )
    write_file(
      "l/scores.csv",
      """
        week,team,bowler,game 1,game 2,game 3
        1,Owls,Ann,150,130,160
        1,Owls,Bea,151,150,142
        1,Bye,Vacant 1,A,A,A
        1,Bye,Vacant 2,A,A,A
        """,
    )
    expect run_command("l") == CommandResult {
      stdout: """
        WEEK 1
        Handicap: 80% of 200. Absent (a): average less 15. Points: 2 a game, 1 a series.

        STANDINGS
        Place  Team  Won  Lost  Pins
        1      Owls    5     2  1072
        2      Bye     2     5  1050

        MATCH: Owls 5, Bye 2
        Owls        Avg  Hcp  Game 1  Game 2  Game 3  Series
          Ann       150   40     150     130     160     440
          Bea       171   23     151     150     142     443
          Handicap                63      63      63     189
          Total                  364     343     365    1072
          Points                   2       0       2       1

        Bye         Avg  Hcp  Game 1  Game 2  Game 3  Series
          Vacant 1  150   40    a135    a135    a135     405
          Vacant 2  150   40    a135    a135    a135     405
          Handicap                80      80      80     240
          Total                  350     350     350    1050
          Points                   0       2       0       0

        AVERAGES AND HANDICAPS FOR THE NEXT WEEK
        Team  Bowler    Games  Pins  Avg  Hcp
        Owls  Ann           3   440  146   43
        Owls  Bea           3   443  147   42
        Bye   Vacant 1      0     0  150   40
        Bye   Vacant 2      0     0  150   40

        """,
    }
  })
}

test "a bye in a league without the rules for it is reported" with scenarios {
  with_league(byes, () => {
    write_file("l/scores.csv", byes.scores.cut_text("\n2,").0)
    write_file("l/rules.csv", byes.rules.replace("legal lineup,1\ntarget margin,10\n", ""))
    expect run_command("l") == CommandResult {
      exit_code: 1,
      stderr: "league: matchups.csv, line 3: "
        + "a bye needs the rules \"legal lineup\" and \"target margin\" in rules.csv\n",
    }
  })
}

test "a bye has to have scores if a later week does" with scenarios {
  with_league(byes, () => {
    write_file(
      "l/scores.csv",
      byes.scores.lines().filter(row => not row.starts_with("1,Owls")).join("\n"),
    )
    expect run_command("l") == CommandResult {
      exit_code: 1,
      stderr: "league: scores.csv: week 1's bye for Owls has no scores, but week 2 does. "
        + "If it was postponed, move it to a later week in matchups.csv\n",
    }
  })
}

test "a legal lineup can't be larger than a team" with scenarios {
  with_league(byes, () => {
    write_file("l/scores.csv", byes.scores.cut_text("\n2,").0)
    write_file("l/rules.csv", byes.rules.replace("lineup,1", "lineup,3"))
    expect run_command("l") == CommandResult {
      exit_code: 1,
      stderr: "league: rules.csv, line 9: the value column has \"3\", "
        + "but needs a whole number from 1 to 2, the bowlers per team\n",
    }
  })
}
