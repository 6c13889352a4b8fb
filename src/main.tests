// These tests run the real main on a simulated machine, with the example league in the folder l/.
import random
import server/scenarios { CommandResult, run_command, start_command, write_file }
import ./command/harness {
  expect_report, expect_scores_refusal, run_single_spaced, with_league, write_league,
}
import ./command/sample_leagues { example }
import ./drawn
import ./model { Fixture, League, Member, Terms }

fn scores_before(week: Int) -> Text { example.scores.cut_text("\n{week},").0 + "\n" }

test "the report is for the latest week with scores" with scenarios {
  with_league(example, () => {
    latest = run_command("l")
    expect latest.stdout.starts_with("WEEK 2\n")
    expect latest == CommandResult { stdout: run_command("l --week 2").stdout }
  })
}

test "an old week's report is the same as it was at the time" with scenarios {
  with_league(example, () => {
    looking_back = run_command("l -w 1")
    write_file("l/scores.csv", scores_before(2))
    expect run_command("l") == CommandResult { stdout: looking_back.stdout }
  })
}

test "before the season, the report has the starting handicaps" with scenarios {
  with_league(example, () => {
    write_file("l/scores.csv", scores_before(1))
    text = run_command("l").stdout
    expect text.starts_with("BEFORE THE SEASON\n")
    expect text.contains("Ann Lee         0     0  165   40\n")
  })
}

test "moving a bowler to another team changes no old result" with scenarios {
  with_league(example, () => {
    before = run_command("l").stdout
    write_file("l/roster.csv", example.roster.replace("Alley Cats,Raj", "Pin Pals,Raj"))
    expect run_command("l").stdout.cut_text("MATCH").0 == before.cut_text("MATCH").0
  })
}

test "a mistake in the files exits with 1, and prints no report" with scenarios {
  with_league(example, () => {
    expect run_command("l --week 3")
      == CommandResult { exit_code: 1, stderr: "league: scores.csv: week 3 has no scores\n" }

    write_file("l/scores.csv", example.scores.replace("Ken Ito", "Ken Itoh"))
    expect run_command("l") == CommandResult {
      exit_code: 1,
      stderr: "league: scores.csv, line 9: roster.csv has no bowler called \"Ken Itoh\"\n",
    }

    write_file("l/roster.csv", ['Z', 'o', 0xeb])
    expect run_command("l") == CommandResult {
      exit_code: 1,
      stderr: "league: roster.csv: this isn't UTF-8, so save it as CSV UTF-8\n",
    }
  })
}

test "a missing file or a wrong option exits with 2" with scenarios {
  with_league(example, () => {
    expect run_command("x")
      == CommandResult { exit_code: 2, stderr: "league: \"x/rules.csv\": no such file or folder\n" }
    expect run_command("").exit_code == 2
    expect run_command("l --week 0").exit_code == 2
  })
}

test "a reader that goes away ends the tool with 141" with scenarios {
  with_league(example, () => {
    process = start_command("l")
    process.close_output()
    expect process.wait_for_exit(1m) == 141
  })
}

test "every week's whole report matches a plain model" (terms: Terms, seed: u64) with scenarios {
  var rng = random.new(seed)
  whole = drawn.whole_season(edit rng, terms)
  by_pins = [whole, drawn.part_way(edit rng, whole)]
  leagues = by_pins.flat_map(league => [league, League { ..league, by_scratch: true }])
  with_league(
    example,
    () => for league in leagues {
      write_league(league)
      expect_report(league)
      for week in Set.of(league.cards.map(card => card.week)) {
        expect run_single_spaced("l --week {week}") == CommandResult { stdout: league.report(week) }
      }
    },
  )
}

// The text of each match or bye that has scores, from the report of its week.
fn printed_matches(league: League) -> List<Text> {
  var matches = List<Text>()
  for week in Set.of(league.cards.map(card => card.week)) {
    text = run_command("l --week {week}").stdout.cut_text("AVERAGES").0
    for section in text.replace("BYE: ", "MATCH: bye for ").split_text("MATCH: ").list()[1..] {
      if not section.contains("no scores yet") { matches.push("week {week}: {section}") }
    }
  }

  matches
}

// The secretary enters matches in batches, often out of turn, and takes back a batch that's
// refused. The new rows land anywhere among the old ones.
test "adding rows to an accepted file changes no old match" (terms: Terms, seed: u64)
    with scenarios {
  var rng = random.new(seed)
  whole = drawn.whole_season(edit rng, terms)
  var batches = List.filled_by(6, _ => {
    week = rng.between(0, whole.latest_week())
    whole.fixtures.filter(each => each.week <= week and rng.chance(0.7))
  })

  batches.push(whole.fixtures)

  with_league(example, () => {
    var entered = List<Fixture>(), old_matches = List<Text>()
    for batch in batches {
      league = drawn.scored_for(whole, entered + batch)
      write_league(league)
      if run_command("l").exit_code != 0 {
        expect league.has_gap()
        expect_scores_refusal("has no scores, but week {league.latest_week()} does")
        continue
      }

      matches = printed_matches(league)
      for old_match in old_matches { expect matches.has(old_match) }
      expect not league.has_gap()
      entered += batch
      old_matches = matches
    }

    expect old_matches.size == whole.fixtures.size
  })
}

// The proof supposes a fixed roster and schedule, but in a real season both grow.
test "later weeks' matchups and new bowlers change no old match" (terms: Terms, seed: u64)
    with scenarios {
  var rng = random.new(seed)
  var league = drawn.whole_season(edit rng, terms)
  week = rng.between(0, league.latest_week())
  fixtures = league.fixtures.filter(each => each.week <= week)
  so_far = League { ..drawn.scored_for(league, fixtures), fixtures }
  with_league(example, () => {
    write_league(so_far)
    old_matches = printed_matches(so_far)
    expect old_matches.size == fixtures.size

    var teams: List<Text?> = [none, "T0"]
    teams.grow_by(league.team_size, "Latecomers")
    for at, team in teams {
      newcomer = Member { name: "New {at}", team, starting: rng.between(0, 300) }
      league.members.insert(rng.between(0, league.members.size), newcomer)
    }

    write_league(league)
    matches = printed_matches(league)
    for old_match in old_matches { expect matches.has(old_match) }
  })
}
