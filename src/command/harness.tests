// Runs the real main on a simulated machine. The tests in this folder use it, with a file for each
// subject.
import server/scenarios { CommandResult, run_command, write_file }
import ../main
import ../model { League }
import ./sample_leagues { LeagueFile, Sample }

// The scene starts with the sample's files in the folder l/.
pub fn with_league(sample: Sample, scene: fn()) {
  files = LeagueFile.all.map(file => (file.path, sample.text(file).bytes))
  scenarios.run(main.main, autostart: false, files: files, scene)
}

pub fn write_league(league: League) {
  for (name, text) in league.files() { write_file("l/{name}", text) }
}

// Runs the command, and leaves one space between the words of its report, as the model does.
pub fn run_single_spaced(arguments: Str) -> CommandResult {
  run = run_command(arguments)
  CommandResult { ..run, stdout: model.single_spaced(run.stdout) }
}

// The command prints the model's report for the league's latest week.
pub fn expect_report(league: League) {
  expect run_single_spaced("l") == CommandResult { stdout: league.report(league.latest_week()) }
}

// The files are refused with just this message, whichever week is asked for.
pub fn expect_refusal(message: Str) {
  for arguments in ["l", "l --week 1", "l --week 99"] {
    expect run_command(arguments) == CommandResult { exit_code: 1, stderr: "league: {message}\n" }
  }
}

// The scores are refused, with a message that includes `reason`.
pub fn expect_scores_refusal(reason: Str) {
  run = run_command("l")
  expect run.exit_code == 1 and run.stdout == ""
  expect run.stderr.starts_with("league: scores.csv") and run.stderr.contains(reason)
}
