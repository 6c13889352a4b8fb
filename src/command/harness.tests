// Runs the real main on a simulated machine. The tests in this folder use it, with a file for each
// subject.
import server/scenarios
import ../main
import ./sample_leagues { LeagueFile, Sample }

// The scene starts with the sample's files in the folder l/.
pub fn with_league(sample: Sample, scene: fn()) {
  files = LeagueFile.all.map(file => (file.path, sample.text(file).bytes))
  scenarios.run(main.main, autostart: false, files: files, scene)
}
