// Reads the schedule. It may run ahead of the scores, and a team may have two matches in a week, as
// when one was postponed.
import ./bowler { Week }
import ./league_rules { Rules }
import ./roster_file { Roster, no_such_team }
import ./rules_file
import ./season { Match }
import ./sheet { Row }

pub const name = "matchups.csv"

// A bye has no away team, whichever column said BYE.
pub data Matchup { week: Week, home: Size, away: Size? }

pub fn Matchup.describe(self, roster: Roster) -> Text {
  away = @away else return "week {@week}'s bye for {roster.teams[@home]}"
  "week {@week}'s match of {roster.teams[@home]} and {roster.teams[away]}"
}

pub fn Matchup.is_for(self, played: Match) -> Bool {
  played.week == @week and played.home.team == @home and played.away?.team == @away
}

// Each team's opponents, by week and team. An opponent of none is a bye.
pub type Schedule { pub readonly opponents: Map<(Week, Size), List<Size?>> = Map() }

pub fn Schedule.new(matchups: [Matchup]) -> Schedule {
  claim every key, opponents in result.opponents {
    every opponent in opponents {
      any matchup in matchups {
        matchup.week == key.0
          and ((matchup.home == key.1 and matchup.away == opponent)
            or (matchup.away == key.1 and matchup.home == opponent))
      }
    }
  }

  var schedule = Schedule {}
  for matchup in matchups {
    Matchup { week, home, away } = matchup
    schedule.opponents.get_or_insert((week, home), []).push(away)
    if away is some(team) {
      schedule.opponents.get_or_insert((week, team), []).push(home)
    }
  }

  schedule
}

// The season has matchups, but none for this team, which also has too few bowlers to bowl one.
pub spec fn is_stray(team: Int, roster: Roster, rules: Rules, matchups: [Matchup]) -> Bool {
  not matchups.is_empty()
    and (every matchup in matchups { matchup.home != team and matchup.away != team })
    and roster.bowlers.count(member => member.team == team) < rules.bowlers_per_team
}

pub fn read(text: Str, roster: Roster) -> List<Matchup> {
  // No match or bye is listed twice, either way round, since its scores would then count twice.
  claim if succeeds {
    every at, matchup in result {
      matchup.home != matchup.away and every earlier in result[..at] {
        earlier != matchup
          and not (earlier.week == matchup.week
            and earlier.home == matchup.away
            and earlier.away == matchup.home)
      }
    }
  }

  var matchups = List<Matchup>(), pairings = Set<Matchup>()
  for row in sheet.read(name, text, ["week", "team", "opponent"]).rows {
    invariant every listed in matchups {
      pairings.has(listed)
        and if listed.away is some(away) {
          pairings.has(Matchup { week: listed.week, home: away, away: listed.home })
        }
    }

    matchup = matchup_in(row, roster)
    if not pairings.add(matchup) {
      fail row.problem("{matchup.describe(roster)} is listed twice")
    }

    if matchup.away is some(away) {
      pairings.add(Matchup { week: matchup.week, home: away, away: matchup.home })
    }

    matchups.push(matchup)
  }

  matchups
}

// Refuses a team that's likely to be a slip in another's name.
pub fn check_teams(roster: Roster, rules: Rules, matchups: [Matchup]) {
  claim fails == any team in 0..roster.teams.size { is_stray(team, roster, rules, matchups) }

  if matchups.is_empty() { return }
  scheduled = scheduled_teams(matchups)
  for team, size in roster.team_sizes() {
    if scheduled.has(team) or size >= rules.bowlers_per_team { continue }
    fail roster.team_problem(
      team,
      "the team \"{roster.teams[team]}\" is in no matchup, and has fewer than "
        + "{rules.bowlers_per_team} bowlers. Check its spelling, or give it a matchup in {name}",
    )
  }
}

fn scheduled_teams(matchups: [Matchup]) -> Set<Size> {
  claim every team: Size {
    result.has(team) == any matchup in matchups { matchup.home == team or matchup.away == team }
  }

  var teams = Set<Size>()
  for matchup in matchups {
    teams.add(matchup.home)
    if matchup.away is some(away) { teams.add(away) }
  }

  teams
}

fn matchup_in(row: Row, roster: Roster) -> Matchup {
  claim if succeeds { result.home != result.away }

  week = row.count("week")
  match (side_in(row, "team", roster), side_in(row, "opponent", roster)) {
    (some(home), some(away)) => {
      if home == away {
        fail row.problem("{roster.teams[home]} can't be its own opponent")
      }

      Matchup { week, home, away }
    }
    (some(home), none) | (none, some(home)) => Matchup { week, home, away: none }
    (none, none) => fail row.problem("BYE can't be both the team and the opponent")
  }
}

// Returns none for a bye.
fn side_in(row: Row, heading: Str, roster: Roster) -> Size? {
  side = row.text(heading)
  match roster.meaning_of(side) {
    :team(team) => team
    :bye => none
    :bye_without_rules => fail row.problem(
      "a bye needs the rules \"legal lineup\" and \"target margin\" in {rules_file.name}"
    )
    :unknown => fail no_such_team(row, side)
  }
}
