// What leaves the results of old matches as they were.
import random
import server/scenarios { run_command, write_file }
import ../drawn
import ../model { Fixture, League, Member, Terms }
import ./harness { expect_scores_refusal, with_league, write_league }
import ./sample_leagues { example }

// The text of each match or bye that has scores, from the report of its week.
fn printed_matches(league: League) -> List<Text> {
  var matches = List<Text>()
  for week in Set.of(league.cards.map(card => card.week)) {
    text = run_command("l --week {week}").stdout.cut_text("AVERAGES").0
    for section in text.replace("BYE: ", "MATCH: bye for ").split_text("MATCH: ").list()[1..] {
      if not section.contains("no scores yet") { matches.push("week {week}: {section}") }
    }
  }

  matches
}

test "moving a bowler to another team changes no old result" with scenarios {
  with_league(example, () => {
    before = run_command("l").stdout
    write_file("l/roster.csv", example.roster.replace("Alley Cats,Raj", "Pin Pals,Raj"))
    expect run_command("l").stdout.cut_text("MATCH").0 == before.cut_text("MATCH").0
  })
}

// The secretary enters matches in batches, often out of turn, and takes back a batch that's
// refused. The new rows land anywhere among the old ones.
test "adding rows to an accepted file changes no old match" (terms: Terms, seed: u64)
    with scenarios {
  var rng = random.new(seed)
  whole = drawn.whole_season(edit rng, terms)
  var batches = List.filled_by(6, _ => {
    week = rng.between(0, whole.latest_week())
    whole.fixtures.filter(each => each.week <= week and rng.chance(0.7))
  })

  batches.push(whole.fixtures)

  with_league(example, () => {
    var entered = List<Fixture>(), old_matches = List<Text>()
    for batch in batches {
      league = drawn.scored_for(whole, entered + batch)
      write_league(league)
      if run_command("l").exit_code != 0 {
        expect league.has_gap()
        expect_scores_refusal("has no scores, but week {league.latest_week()} does")
        continue
      }

      matches = printed_matches(league)
      for old_match in old_matches { expect matches.has(old_match) }
      expect not league.has_gap()
      entered += batch
      old_matches = matches
    }

    expect old_matches.size == whole.fixtures.size
  })
}

// The proof supposes a fixed roster and schedule, but in a real season both grow.
test "later weeks' matchups and new bowlers change no old match" (terms: Terms, seed: u64)
    with scenarios {
  var rng = random.new(seed)
  var league = drawn.whole_season(edit rng, terms)
  week = rng.between(0, league.latest_week())
  fixtures = league.fixtures.filter(each => each.week <= week)
  so_far = League { ..drawn.scored_for(league, fixtures), fixtures }
  with_league(example, () => {
    write_league(so_far)
    old_matches = printed_matches(so_far)
    expect old_matches.size == fixtures.size

    var teams: List<Text?> = [none, "T0"]
    teams.grow_by(league.team_size, "Latecomers")
    for at, team in teams {
      newcomer = Member { name: "New {at}", team, starting: rng.between(0, 300) }
      league.members.insert(rng.between(0, league.members.size), newcomer)
    }

    write_league(league)
    matches = printed_matches(league)
    for old_match in old_matches { expect matches.has(old_match) }
  })
}

// README.md warns of this.
test "bringing a starting average up to date does change an old result" with scenarios {
  with_league(example, () => {
    expect run_command("l --week 1").stdout.contains("MATCH: Alley Cats 6, Pin Pals 1\n")
    write_file("l/roster.csv", example.roster.replace("Ann Lee,165", "Ann Lee,169"))
    expect run_command("l --week 1").stdout.contains("MATCH: Alley Cats 1, Pin Pals 6\n")
  })
}
