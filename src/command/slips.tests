// The slips that README.md lists: zeros that hold a place, a borrowed absentee, a misspelled team
// and ditto marks.
import random
import server/scenarios { CommandResult, run_command, write_file }
import ../drawn
import ../model { Card, League, Terms }
import ./harness { expect_refusal, expect_report, with_league, write_league }
import ./sample_leagues { LeagueFile, byes, example, ties }

fn zeros_message(line: Int, team: Str, week: Int, kind: Str) -> Text {
  "scores.csv, line {line}: every score for {team} in this {kind} of week {week} is 0. "
    + "Enter A for an absence, or leave out a match that isn't bowled yet"
}

fn absentee_message(line: Int, who: Str, own_team: Str, week: Int) -> Text {
  "scores.csv, line {line}: {who} bowled for their own team, {own_team}, in week {week}, "
    + "so they can't be another team's absentee"
}

fn stray_team_message(line: Int, team: Str, team_size: Int) -> Text {
  "roster.csv, line {line}: the team \"{team}\" is in no matchup, and has fewer than {team_size} bowlers. "
    + "Check its spelling, or give it a matchup in matchups.csv"
}

fn swallowed_message(file: Str, line: Int) -> Text {
  "{file}, line {line}: a cell in this row has both a line break and a comma, "
    + "so it may be hiding other rows. Look for a stray \""
}

// The league is refused for the model's first slip, or else gets the model's report.
fn expect_slip_or_report(league: League) {
  write_league(league)
  if league.members.find_where(member => league.is_on_stray_team(member)) is some(at) {
    team = league.members[at].team else panic("the member has a team")
    expect_refusal(stray_team_message(at + 2, team, league.team_size))
  } else if league.cards.find_where(card => league.holds_a_place(card)) is some(at) {
    card = league.cards[at]
    kind = if card.opponent == "BYE" { "bye" } else { "match" }
    expect_refusal(zeros_message(at + 2, card.team, card.week, kind))
  } else if league.cards.find_where(card => league.borrows_absentee(card)) is some(at) {
    Card { week, bowler, .. } = league.cards[at]
    own_team = league.member(bowler).team else panic("a borrowed absentee has a team")
    expect_refusal(absentee_message(at + 2, bowler, own_team, week))
  } else {
    expect_report(league)
  }
}

// Adds a notes column, with a ditto mark on each of these lines.
fn with_ditto_marks(file: Str, lines: [Int]) -> Text {
  var text = ""
  for at, row in file.lines() {
    note = if lines.has(at + 1) { "\"" } else if at == 0 { "notes" } else { "" }
    text += "{row},{note}\n"
  }

  text
}

test "zeros that hold a place for next week's match are refused" with scenarios {
  with_league(example, () => {
    write_file(
      "l/scores.csv",
      example.scores + """
        3,Alley Cats,Ann Lee,0,0,0
        3,Alley Cats,Raj Patel,0,0,0
        3,Spare Parts,Dee Walsh,0,0,0
        3,Spare Parts,Ken Ito,0,0,0
        """,
    )
    expect_refusal(zeros_message(18, "Alley Cats", 3, "match"))
  })
}

test "a bye whose only score is a 0 is refused" with scenarios {
  with_league(byes, () => {
    write_file("l/scores.csv", byes.scores + "3,Foxes,Cal,0,A,A\n3,Foxes,Dan,A,A,A\n")
    expect_refusal(zeros_message(14, "Foxes", 3, "bye"))
  })
}

test "a 0 counts if its team knocked down a pin in that match" (terms: Terms, seed: u64)
    with scenarios {
  var rng = random.new(seed)
  league = drawn.whole_season(edit rng, terms)
  if league.cards.is_empty() { return }
  with_league(
    example,
    () => for _ in 0..3 {
      expect_slip_or_report(drawn.with_low_scores(edit rng, league))
    },
  )
}

test "someone who bowled for their own team that week can't be another's absentee" with scenarios {
  with_league(example, () => {
    write_file("l/scores.csv", example.scores.replace("Sam Reed,166,152,171", "Carla Diaz,A,A,A"))
    expect_refusal(absentee_message(17, "Carla Diaz", "Split Ends", 2))
  })
}

test "a team's own absentee is accepted, even after changing teams" with scenarios {
  with_league(example, () => {
    write_file("l/scores.csv", example.scores.replace("Sam Reed,166,152,171", "Ken Ito,A,A,A"))
    team = each("Spare Parts", "Split Ends", "")
    write_file("l/roster.csv", example.roster.replace("Spare Parts,Ken", "{team},Ken"))
    expect run_command("l").stdout.contains("MATCH: Pin Pals 7, Spare Parts 0\n")
  })
}

test "an absentee who bowled that week for the team that they've since joined is refused"
    with scenarios {
  with_league(example, () => {
    write_file("l/roster.csv", example.roster.replace("Spare Parts,Ken", "Split Ends,Ken"))
    scores = example.scores
      .replace("Tom Okafor,149", "Ken Ito,149")
      .replace("Sam Reed,166,152,171", "Ken Ito,A,A,A")
    write_file("l/scores.csv", scores)
    expect_refusal(absentee_message(17, "Ken Ito", "Split Ends", 2))
  })
}

// This is README.md's way round that refusal.
test "a made-up bowler with the same average keeps that absentee's result" with scenarios {
  with_league(example, () => {
    scores = example.scores.replace("Tom Okafor,149", "Ken Ito,149")
    write_file("l/scores.csv", scores.replace("Sam Reed,166,152,171", "Ken Ito,A,A,A"))
    before = run_command("l").stdout
    expect before.contains("  Ken Ito    179   27    a169")

    moved = example.roster.replace("Spare Parts,Ken", "Split Ends,Ken")
    write_file("l/roster.csv", moved + ",Absent Ken,179\n")
    write_file("l/scores.csv", scores.replace("Sam Reed,166,152,171", "Absent Ken,A,A,A"))
    expect run_command("l").stdout.cut_text("MATCH").0 == before.cut_text("MATCH").0
  })
}

test "anyone may be an absentee, unless they bowled for their own team that week" (
  terms: Terms,
  seed: u64,
) with scenarios {
  var rng = random.new(seed)
  league = drawn.whole_season(edit rng, terms)
  if league.cards.is_empty() { return }
  with_league(
    example,
    () => for _ in 0..3 { expect_slip_or_report(drawn.with_absentee(edit rng, league)) },
  )
}

test "a slip in a team's name on the roster is refused" with scenarios {
  // The message makes the direction mark visible.
  (team, typed, shown) = each(
    ("Alley Cats", "Ally Cats", "Ally Cats"),
    ("Alley Cats", "Alley Cats\u{200f}", `Alley Cats\xe2\x80\x8f`),
    ("Işık", "IŞIK", "IŞIK"),
  )
  with_league(example, () => {
    for file in LeagueFile.all {
      write_file(
        file.path,
        example.text(file)
          .replace("Alley Cats", team)
          .replace("{team},Raj Patel,142", "{typed},Raj Patel,142"),
      )
    }

    expect_refusal(stray_team_message(3, shown, 2))
  })
}

// Members move one at a time to two new teams, until their old ones are down to a single member.
test "a team needs a matchup or enough bowlers, once there are matchups" (terms: Terms, seed: u64)
    with scenarios {
  var rng = random.new(seed)
  var league = drawn.whole_season(edit rng, terms)
  if rng.chance(0.2) { league = League { ..league, fixtures: [], cards: [] } }
  with_league(
    example,
    () => for _ in 0..6 {
      at = rng.below(league.members.size)
      if league.members.count(each => each.team == league.members[at].team) > 1 {
        league.members[at].team = "Typo {rng.below(2)}"
        expect_slip_or_report(league)
      }
    },
  )
}

test "ditto marks around a week's scores are refused" with scenarios {
  with_league(example, () => {
    write_file("l/scores.csv", with_ditto_marks(example.scores, [9, 17]))
    expect_refusal(swallowed_message("scores.csv", 9))
  })
}

test "ditto marks around the tiebreak are refused" with scenarios {
  with_league(example, () => {
    write_file("l/rules.csv", with_ditto_marks(example.rules + "tiebreak,scratch pins", [8, 9]))
    expect_refusal(swallowed_message("rules.csv", 8))
  })
}

test "ditto marks on any two lines of any file are refused" with scenarios {
  (file, ending) = (each(LeagueFile.all), each("\n", "\r\n"))
  with_league(
    example,
    () => for last in 2..=example.text(file).lines().size {
      for first in 1..last {
        write_file(
          file.path,
          with_ditto_marks(example.text(file), [first, last]).replace("\n", ending),
        )
        expect_refusal(swallowed_message(file.path.trim_prefix("l/"), first))
      }
    },
  )
}

test "a league that comes close to each slip gets its report" with scenarios {
  with_league(ties, () => {
    write_file("l/rules.csv", ties.rules.cut_text("tiebreak").0)
    write_file(
      "l/roster.csv",
      """
        team,bowler,starting average
        Owls,Ann,150
        Owls,Bea,160
        Foxes,Cal,180
        Hares,Dan,170
        Hares,Eve,140
        """,
    )
    write_file("l/matchups.csv", "week,team,opponent\n1,Owls,Foxes\n")
    write_file(
      "l/scores.csv",
      """
        week,team,bowler,game 1,game 2,notes
        1,Owls,Ann,0,0,"hurt her wrist
        fouled"
        1,Owls,Bea,200,300,
        1,Foxes,Cal,170,180,"late, paid"
        1,Foxes,Dan,A,A,
        """,
    )
    expect run_command("l") == CommandResult {
      stdout: """
        WEEK 1
        Handicap: 100% of 200. Absent (a): average less 10. Points: 2 a game, 1 a series.

        STANDINGS
        Place  Team   Won  Lost  Pins
        1      Foxes    4     1   770
        2      Owls     1     4   680
        3      Hares    0     0     0

        MATCH: Owls 1, Foxes 4
        Owls         Avg  Hcp  Game 1  Game 2  Series
          Ann        150   50       0       0       0
          Bea        160   40     200     300     500
          Handicap                 90      90     180
          Total                   290     390     680
          Points                    0       1       0

        Foxes        Avg  Hcp  Game 1  Game 2  Series
          Cal        180   20     170     180     350
          Dan (sub)  170   30    a160    a160     320
          Handicap                 50      50     100
          Total                   380     390     770
          Points                    2       1       1

        AVERAGES AND HANDICAPS FOR THE NEXT WEEK
        Team   Bowler  Games  Pins  Avg  Hcp
        Owls   Ann         2     0    0  200
        Owls   Bea         2   500  250    0
        Foxes  Cal         2   350  175   25
        Hares  Dan         0     0  170   30
        Hares  Eve         0     0  140   60

        """,
    }
  })
}
