// Which week is reported, and what its report says.
import random
import server/scenarios { CommandResult, run_command, write_file }
import ../drawn
import ../model { League, Terms }
import ./harness { expect_report, run_single_spaced, with_league, write_league }
import ./sample_leagues { example }

fn scores_before(week: Int) -> Text { example.scores.cut_text("\n{week},").0 + "\n" }

test "the report is for the latest week with scores" with scenarios {
  with_league(example, () => {
    latest = run_command("l")
    expect latest.stdout.starts_with("WEEK 2\n")
    expect latest == CommandResult { stdout: run_command("l --week 2").stdout }
  })
}

test "an old week's report is the same as it was at the time" with scenarios {
  with_league(example, () => {
    looking_back = run_command("l -w 1")
    write_file("l/scores.csv", scores_before(2))
    expect run_command("l") == CommandResult { stdout: looking_back.stdout }
  })
}

test "before the season, the report has the starting handicaps" with scenarios {
  with_league(example, () => {
    write_file("l/scores.csv", scores_before(1))
    text = run_command("l").stdout
    expect text.starts_with("BEFORE THE SEASON\n")
    expect text.contains("Ann Lee         0     0  165   40\n")
  })
}

test "every week's whole report matches a plain model" (terms: Terms, seed: u64) with scenarios {
  var rng = random.new(seed)
  whole = drawn.whole_season(edit rng, terms)
  by_pins = [whole, drawn.part_way(edit rng, whole)]
  leagues = by_pins.flat_map(league => [league, League { ..league, by_scratch: true }])
  with_league(
    example,
    () => for league in leagues {
      write_league(league)
      expect_report(league)
      for week in Set.of(league.cards.map(card => card.week)) {
        expect run_single_spaced("l --week {week}") == CommandResult { stdout: league.report(week) }
      }
    },
  )
}
