// The command line and the exit codes. The other tests of the whole command are in command/.
import server/scenarios { CommandResult, run_command, start_command, write_file }
import ./command/harness { with_league }
import ./command/sample_leagues { LeagueFile, example }

test "a mistake in the files exits with 1, and prints no report" with scenarios {
  with_league(example, () => {
    expect run_command("l --week 3")
      == CommandResult { exit_code: 1, stderr: "league: scores.csv: week 3 has no scores\n" }

    write_file("l/scores.csv", example.scores.replace("Ken Ito", "Ken Itoh"))
    expect run_command("l") == CommandResult {
      exit_code: 1,
      stderr: "league: scores.csv, line 9: roster.csv has no bowler called \"Ken Itoh\"\n",
    }

    write_file("l/roster.csv", ['Z', 'o', 0xeb])
    expect run_command("l") == CommandResult {
      exit_code: 1,
      stderr: "league: roster.csv: this isn't UTF-8, so save it as CSV UTF-8\n",
    }
  })
}

test "a missing file or a wrong option exits with 2" with scenarios {
  with_league(example, () => {
    expect run_command("x")
      == CommandResult { exit_code: 2, stderr: "league: \"x/rules.csv\": no such file or folder\n" }
    expect run_command("").exit_code == 2
    expect run_command("l --week 0").exit_code == 2
  })
}

test "the message names the file that's missing" with scenarios {
  files = [LeagueFile.rules, :roster, :scores].map(file => (file.path, example.text(file).bytes))
  scenarios.run(main, autostart: false, files: files, () => {
    expect run_command("l") == CommandResult {
      exit_code: 2,
      stderr: "league: \"l/matchups.csv\": no such file or folder\n",
    }
  })
}

test "a reader that goes away ends the tool with 141" with scenarios {
  with_league(example, () => {
    process = start_command("l")
    process.close_output()
    expect process.wait_for_exit(1m) == 141
  })
}
