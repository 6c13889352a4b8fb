// league FOLDER [--week N]
//
// Reads a league's four files, and prints one week's report. It keeps nothing between runs.
import cli
import io
import system
import ./bowler { Week }
import ./links { LinkOut }
import ./matchups_file
import ./report
import ./roster_file
import ./rules_file
import ./scores_file
import ./season { Season }
import ./sheet { Problem }

// Prints a bowling league's standings, match points, averages and handicaps.
data Options {
  folder: cli.File,  // has rules.csv, roster.csv, matchups.csv and scores.csv
  week: Week?,       // report on week N, and not the latest one with scores
}

Options is cli.Cli { folder as "FOLDER", week as "-w --week N" }

fn read_file(folder: Path, name: Str) -> Text {
  links.read(folder, name).into_text() else fail Problem {
    file: name,
    line: none,
    message: "this isn't UTF-8, so save it as CSV UTF-8",
  }
}

fn report_on(folder: Path, chosen_week: Week?) -> Text {
  // The report is of a season that has all the accepted matches, under the rules that checked them.
  claim before report.for_week(shown, shown_matchups, _) {
    any scores_file.read(_, used_rules, used_roster, used_matchups) returned accepted {
      shown.matches == accepted
        and shown.rules == used_rules
        and shown.teams == used_roster.teams
        and shown_matchups == used_matchups
    }
  }

  // Its rules, starting averages and matchups are the ones that were read.
  claim before report.for_week(shown, shown_matchups, _) {
    rules_file.read returned shown.rules
      and matchups_file.read returned shown_matchups
      and any roster_file.read(_, _) returned listed {
        shown.bowlers.size == listed.bowlers.size and every at, member in shown.bowlers {
          member.starting_average == listed.bowlers[at].starting_average
        }
      }
  }

  // Once there are matchups, each team that it lists either has one or has enough bowlers for one.
  claim before report.for_week(shown, shown_matchups, _) {
    any roster_file.read(_, _) returned listed {
      every team in 0..shown.teams.size {
        not matchups_file.is_stray(team, listed, shown.rules, shown_matchups)
      }
    }
  }

  rules = rules_file.read(read_file(folder, rules_file.name))
  roster = roster_file.read(read_file(folder, roster_file.name), rules)
  matchups = matchups_file.read(read_file(folder, matchups_file.name), roster)
  matchups_file.check_teams(roster, rules, matchups)
  matches = scores_file.read(read_file(folder, scores_file.name), rules, roster, matchups)
  if chosen_week is some(week) and not matches.any(played => played.week == week) {
    fail Problem { file: scores_file.name, line: none, message: "week {week} has no scores" }
  }

  league = Season.new(rules, roster.teams, roster.bowlers, matches)
  latest_week: Int = matches.map(played => Int(played.week)).max() else 0
  report.for_week(league, matchups, if chosen_week is some(week) { week } else { latest_week })
}

fn main() -> u8 {
  options = cli.read<Options>("league") catch e { return cli.report(e) }
  text = report_on(options.folder.path(), options.week) catch e {
    return match e {
      Problem(problem) => io.report(1, "league: {system.unquoted_line(problem.describe())}")
      LinkOut(link) => io.report(
        2,
        "league: {link.file}: this is a link out of the league's folder, so put a copy there instead",
      )
      io.Error(reason) => io.report(2, "league: {reason}")
    }
  }

  io.with_stdout(add => add(text)) catch e {
    return io.report(3, "league: the report is incomplete: {e}")
  }

  0
}
