// Files with a byte changed or cut off, which the model reads too.
import printf
import server/scenarios { CommandResult, write_file }
import ../model
import ../model_reader
import ./harness { run_single_spaced, with_league }
import ./sample_leagues { LeagueFile, Sample, all_samples, example }

// Changes one byte of a file, or cuts the file short there. If the files still make a league, the
// report has to be that league's.
fn check_damaged(sample: Sample, file: LeagueFile, at: Size, new_byte: u8?) {
  var files = LeagueFile.all.map(each => copy sample.text(each).bytes)
  edit damaged = files[Int(file)]
  if new_byte is some(byte) { damaged[at] = byte } else { damaged.truncate(at) }
  for each_file in LeagueFile.all { write_file(each_file.path, files[Int(each_file)]) }

  run = run_single_spaced("l")
  if model_reader.read(files[0], files[1], files[2], files[3]) is some(league) {
    expected = printf.replace_control_chars(league.report(league.latest_week()))
    expect run == CommandResult { stdout: model.single_spaced(expected) }
  } else {
    expect run.exit_code == 1 and run.stdout == "" and run.stderr.contains(".csv")
  }
}

test "a damaged file gets the right report or a message, and never a crash" (
  file: LeagueFile,
  position: u16,
  new_byte: u8?,
) with scenarios {
  with_league(
    example,
    () => for sample in all_samples {
      check_damaged(sample, file, Int(position) % sample.text(file).size, new_byte)
    },
  )
}

// Few random bytes leave a league that can be read, but these often do.
test "a likely typo at any place gets the right report or a message" with scenarios {
  set_time_limit(120s)
  (sample, file) = (each(all_samples), each(LeagueFile.all))
  typo: u8? = each(none, '0', '1', '2', 'a', ' ', ',', '\n')
  with_league(
    example,
    () => for at in 0..sample.text(file).size { check_damaged(sample, file, at, typo) },
  )
}
