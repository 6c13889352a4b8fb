// Reads the schedule. It may run ahead of the scores, and a team may have two matches in a week, as
// when one was postponed.
import ./bowler { Week }
import ./roster_file { Roster }
import ./season { Match }
import ./sheet

pub const name = "matchups.csv"

pub data Matchup { week: Week, home: Size, away: Size }

pub fn Matchup.describe(self, roster: Roster) -> Text {
  "week {@week}'s match of {roster.teams[@home]} and {roster.teams[@away]}"
}

pub fn Matchup.is_for(self, played: Match) -> Bool {
  played.week == @week and played.home.team == @home and played.away.team == @away
}

pub fn read(text: Str, roster: Roster) -> List<Matchup> {
  // No match is listed twice, either way round, since its scores would then count twice.
  claim if succeeds {
    every at, matchup in result {
      matchup.home != matchup.away and every earlier in result[..at] {
        earlier != matchup
          and earlier != Matchup { week: matchup.week, home: matchup.away, away: matchup.home }
      }
    }
  }

  var matchups = List<Matchup>(), pairings = Set<(Week, Size, Size)>()
  for row in sheet.read(name, text, ["week", "team", "opponent"]).rows {
    week = row.count("week")
    home = roster.team_in(row, "team")
    away = roster.team_in(row, "opponent")
    if home == away {
      fail row.problem("{roster.teams[home]} can't be its own opponent")
    }

    matchup = Matchup { week, home, away }
    if not pairings.add((week, min(home, away), max(home, away))) {
      fail row.problem("{matchup.describe(roster)} is listed twice")
    }

    matchups.push(matchup)
  }

  matchups
}
