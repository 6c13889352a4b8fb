// Rows of the scores that are missing, repeated or impossible.
import random { Rng }
import server/scenarios { write_file }
import ../drawn
import ../model { Card, Fixture, League, Member, Terms }
import ./harness { expect_refusal, expect_report, expect_scores_refusal, with_league, write_league }
import ./sample_leagues { example }

type RowMistake =
  | missing_row
  | missing_team
  | repeated_row
  | repeated_name
  | extra_bowler
  | missing_game
  | impossible_game
  | unscheduled_week

// Makes the mistake at the card in position `at`, and returns a part of the message that it should
// get. Returns none if that leaves a possible league, as when the latest week's bye loses all its
// rows.
fn make_mistake(edit league: League, mistake: RowMistake, at: Size, edit rng: Rng) -> Text? {
  card = copy league.cards[at]
  fixture = league.fixtures.first_where(each => each.has(card)) else panic("a card has a match")
  match mistake {
    :missing_row => {
      league.cards.remove(at)
      if not league.is_bowled(fixture) { return gap_message(league, fixture) }
      "{card.team} has {league.team_size - 1} bowler"
    }
    :missing_team => {
      league.cards.retain(other => not (fixture.has(other) and other.team == card.team))
      if not league.is_bowled(fixture) { return gap_message(league, fixture) }
      "{card.team} has 0 bowlers"
    }
    :repeated_row => {
      league.cards.insert(rng.between(0, league.cards.size), card)
      "{card.bowler} is already in this match"
    }
    :repeated_name => {
      others = league.cards.filter(other => fixture.has(other) and other != card)
      if others.is_empty() { return none }  // A team of one has a bye.
      league.cards[at].bowler = others[rng.below(others.size)].bowler
      "{league.cards[at].bowler} is already in this match"
    }
    :extra_bowler => {
      league.members.push(Member { name: "Guest", team: none, starting: 150 })
      league.cards.insert(rng.between(0, league.cards.size), Card { ..card, bowler: "Guest" })
      "{card.team} has {league.team_size + 1} bowlers"
    }
    :missing_game => {
      _ = league.cards[at].games.pop()
      "line {at + 2}: the game {league.games} column has \"\""
    }
    :impossible_game => {
      (game, pins) = (rng.below(league.games), [-1, 301][rng.below(2)])
      league.cards[at].games[game] = pins
      "line {at + 2}: the game {game + 1} column has \"{pins}\""
    }
    :unscheduled_week => {
      league.cards[at].week = 99
      "line {at + 2}: {card.team} has no match in week 99"
    }
  }
}

fn gap_message(league: League, bye: Fixture) -> Text? {
  if not league.has_gap() { return none }
  team = if bye.home == "BYE" { bye.away } else { bye.home }
  "week {bye.week}'s bye for {team} has no scores, but week {league.latest_week()} does"
}

test "any one mistake in a league's scores is reported" (terms: Terms, seed: u64) with scenarios {
  var rng = random.new(seed)
  league = drawn.part_way(edit rng, drawn.whole_season(edit rng, terms))
  if league.cards.is_empty() { return }
  with_league(
    example,
    () => for mistake in RowMistake.all {
      var mistaken = copy league
      reason = make_mistake(edit mistaken, mistake, rng.below(league.cards.size), edit rng)
      write_league(mistaken)
      if reason is some(message) { expect_scores_refusal(message) } else { expect_report(mistaken) }
    },
  )
}

test "a repeated bowler is reported before zeros on an earlier line" with scenarios {
  with_league(example, () => {
    scores = example.scores.replace("171,158,180", "0,0,0").replace("139,150,128", "0,0,0")
    write_file("l/scores.csv", scores.replace("Sam Reed", "Bob Novak"))
    expect_refusal("scores.csv, line 17: Bob Novak is already in this match")
  })
}

// Each mistake is added to those before it, and is further down the file or the schedule.
test "of several mistakes in the scores, the kind decides which is reported" with scenarios {
  with_league(example, () => {
    var scores = example.scores.replace("Tom Okafor,A,A,A", "Ann Lee,A,A,A")
    write_file("l/scores.csv", scores)
    expect_scores_refusal("line 7: Ann Lee bowled for their own team")

    scores = scores.replace("180,204,186", "0,0,0").replace("127,115,133", "0,0,0")
    write_file("l/scores.csv", scores)
    expect_scores_refusal("line 14: every score for Pin Pals")

    scores += "3,Pin Pals,Bob Novak,1,1,1\n"
    write_file("l/scores.csv", scores)
    expect_scores_refusal("Pin Pals has 1 bowler in week 3's match")

    scores += "3,Split Ends,Bob Novak,1,1,1\n"
    write_file("l/scores.csv", scores)
    expect_scores_refusal("line 19: Bob Novak is already in this match")

    write_file("l/scores.csv", scores + "3,Split Ends,Tom Okafor,1,1,301\n")
    expect_scores_refusal("line 20: the game 3 column has")
  })
}

test "of a short team and a gap, the one whose matchup is listed first is reported" with scenarios {
  with_league(example, () => {
    write_file("l/scores.csv", example.scores + "4,Pin Pals,Bob Novak,1,1,1\n")
    write_file("l/matchups.csv", example.matchups + "4,Pin Pals,Alley Cats\n")
    expect_scores_refusal("week 3's match of Alley Cats and Spare Parts has no scores")

    write_file(
      "l/matchups.csv",
      example.matchups.replace("\n3,Al", "\n4,Pin Pals,Alley Cats\n3,Al"),
    )
    expect_scores_refusal("Pin Pals has 1 bowler in week 4's match")
  })
}
