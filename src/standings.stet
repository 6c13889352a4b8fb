// Adds up each team's points, and ranks the teams.
import ./league_rules { Points, Rules, Score, Tiebreak }
import ./scoring { Outcome, at_stake, points_of, scratch_of, series_of, unearned_of }
import ./season { Lineup, Match, Season, entries_in }

// `pins` includes handicaps and absentee scores, and `scratch_pins` doesn't.
pub data Standing {
  team: Size,
  won: Points = 0,
  lost: Points = 0,
  pins: Int = 0,
  scratch_pins: Int = 0,
}

// `rows` has the leader first, and `unearned` is the points that nobody won.
pub data Standings { rows: List<Standing>, unearned: Points }

// This decides both the order of the standings and their places.
pub fn Standing.is_ahead_of(self, other: Standing, tiebreak: Tiebreak) -> Bool {
  match tiebreak {
    :pins => (@won, @pins) > (other.won, other.pins)
    :scratch_pins => (@won, @scratch_pins, @pins) > (other.won, other.scratch_pins, other.pins)
  }
}

// Teams that are level on all that they're ranked by share a place.
pub fn Standing.place_in(self, standings: [Standing], tiebreak: Tiebreak) -> Int {
  1 + standings.count(other => other.is_ahead_of(self, tiebreak))
}

// Adds up the rows of each team, and puts the leader first.
fn rank(team_count: Size, results: [Standing], tiebreak: Tiebreak) -> List<Standing> {
  claim result.size == team_count
  claim every team in 0..team_count { result.count(row => row.team == team) == 1 }
  claim every row in result {
    row.won.units == results.sum(each => if each.team == row.team { each.won.units } else { 0 })
      and row.lost.units
        == results.sum(each => if each.team == row.team { each.lost.units } else { 0 })
      and row.pins == results.sum(each => if each.team == row.team { each.pins } else { 0 })
      and row.scratch_pins
        == results.sum(each => if each.team == row.team { each.scratch_pins } else { 0 })
  }

  claim result.sum(row => row.won.units) == results.sum(each => each.won.units)
  claim every at, below in result {
    every earlier in 0..at { not below.is_ahead_of(result[earlier], tiebreak) }
  }

  claim every at in 1..result.size { result[at].won <= result[at - 1].won }

  var rows = List.filled_by(team_count, team => Standing { team })
  for each in results {
    edit row = rows[each.team]
    row.won += each.won
    row.lost += each.lost
    row.pins += each.pins
    row.scratch_pins += each.scratch_pins
  }

  // The sort is stable, so teams that share a place stay in the roster's order.
  rows.sort_with((one, other) => one.is_ahead_of(other, tiebreak))
  rows
}

fn one_match(team: Size, outcome: Outcome) -> Standing {
  Standing {
    team,
    won: outcome.points(),
    lost: outcome.points_lost(),
    pins: outcome.pins(),
    scratch_pins: outcome.scratch_pins,
  }
}

// The home team lost all that was at stake and that it didn't win. Whatever part of that the away
// team didn't win either went to nobody. In a bye, the away side wins nothing.
fn unearned_points(home: Outcome, away: Outcome) -> Points { home.points_lost() - away.points() }

// The spec's terms, for claims: what one side of a match takes from the other, in the units of
// Points, and its pins.
spec fn points_taken(season: Season, week: Int, side: Lineup?, other: Lineup?) -> Int {
  points_of(
    season.rules,
    entries_in(season.bowlers, week, side),
    entries_in(season.bowlers, week, other),
  )
}

spec fn pins_scored(season: Season, week: Int, side: Lineup?) -> Int {
  series_of(season.rules, entries_in(season.bowlers, week, side), season.rules.games_per_match)
}

spec fn scratch_bowled(season: Season, week: Int, side: Lineup?) -> Int {
  scratch_of(season.rules, entries_in(season.bowlers, week, side), season.rules.games_per_match)
}

// A team's part of a match's two amounts, which is 0 if it didn't play or the match is after
// `week`.
spec fn part_of(played: Match, team: Int, week: Int, home: Int, away: Int) -> Int {
  if played.week > week { return 0 }
  (if played.home.team == team { home } else { 0 })
    + (if played.away is some(lineup) and lineup.team == team { away } else { 0 })
}

spec fn won_by(season: Season, matches: [Match], team: Int, week: Int) -> Int {
  matches.sum(
    played => part_of(
      played,
      team,
      week,
      points_taken(season, played.week, played.home, played.away),
      points_taken(season, played.week, played.away, played.home),
    )
  )
}

spec fn lost_by(season: Season, matches: [Match], team: Int, week: Int) -> Int {
  matches.sum(
    played => part_of(
      played,
      team,
      week,
      at_stake(season.rules) - points_taken(season, played.week, played.home, played.away),
      at_stake(season.rules) - points_taken(season, played.week, played.away, played.home),
    )
  )
}

spec fn pins_with_handicap_by(season: Season, matches: [Match], team: Int, week: Int) -> Int {
  matches.sum(
    played => part_of(
      played,
      team,
      week,
      pins_scored(season, played.week, played.home),
      pins_scored(season, played.week, played.away),
    )
  )
}

spec fn scratch_pins_by(season: Season, matches: [Match], team: Int, week: Int) -> Int {
  matches.sum(
    played => part_of(
      played,
      team,
      week,
      scratch_bowled(season, played.week, played.home),
      scratch_bowled(season, played.week, played.away),
    )
  )
}

spec fn unearned_in(season: Season, matches: [Match], week: Int) -> Int {
  matches.sum(played => if played.week <= week {
    unearned_of(
      season.rules,
      entries_in(season.bowlers, played.week, played.home),
      entries_in(season.bowlers, played.week, played.away),
    )
  } else {
    0
  })
}

spec fn are_in_order(above: Standing, below: Standing, tiebreak: Tiebreak) -> Bool {
  match tiebreak {
    :pins => (below.won.units, below.pins) <= (above.won.units, above.pins)
    :scratch_pins => (below.won.units, below.scratch_pins, below.pins)
      <= (above.won.units, above.scratch_pins, above.pins)
  }
}

pub fn standings_after(season: Season, week: Int) -> Standings {
  claim result.rows.size == season.teams.size
  claim every team in 0..season.teams.size { result.rows.count(row => row.team == team) == 1 }

  // A team has the points and the pins of all its matches up to that week, and of no others.
  claim every row in result.rows {
    row.won.units == won_by(season, season.matches, row.team, week)
      and row.lost.units == lost_by(season, season.matches, row.team, week)
      and row.pins == pins_with_handicap_by(season, season.matches, row.team, week)
      and row.scratch_pins == scratch_pins_by(season, season.matches, row.team, week)
  }

  claim result.unearned.units == unearned_in(season, season.matches, week)
  claim if season.rules.forfeits is none { result.unearned == 0 }

  // No point is lost or made up: all that those matches had at stake is won or unearned.
  claim result.rows.sum(row => row.won.units) + result.unearned.units
    == season.matches.sum(played => if played.week <= week { at_stake(season.rules) } else { 0 })

  // No team is below one with fewer points, or with the same points and a worse tiebreak.
  claim every at, below in result.rows {
    every earlier in 0..at {
      are_in_order(result.rows[earlier], below, season.rules.tiebreak)
    }
  }

  var results = List<Standing>(), unearned = Points.units(0)
  for at, played in season.matches {
    invariant every team: Size {
      results.sum(each => if each.team == team { each.won.units } else { 0 })
        == won_by(season, season.matches[..at], team, week)
    }

    invariant every team: Size {
      results.sum(each => if each.team == team { each.lost.units } else { 0 })
        == lost_by(season, season.matches[..at], team, week)
    }

    invariant every team: Size {
      results.sum(each => if each.team == team { each.pins } else { 0 })
        == pins_with_handicap_by(season, season.matches[..at], team, week)
    }

    invariant every team: Size {
      results.sum(each => if each.team == team { each.scratch_pins } else { 0 })
        == scratch_pins_by(season, season.matches[..at], team, week)
    }

    invariant unearned.units == unearned_in(season, season.matches[..at], week)
    invariant results.sum(each => each.won.units) + unearned.units
      == season.matches[..at].sum(each => if each.week <= week {
        at_stake(season.rules)
      } else {
        0
      })

    if played.week > week { continue }
    proof scoring.a_match_gives_out_its_points(
      season.rules,
      entries_in(season.bowlers, played.week, played.home),
      entries_in(season.bowlers, played.week, played.away),
    )
    (home, away) = season.outcomes(played)
    results.push(one_match(played.home.team, home))
    if played.away is some(lineup) { results.push(one_match(lineup.team, away)) }
    unearned += unearned_points(home, away)
  }

  Standings { rows: rank(season.teams.size, results, season.rules.tiebreak), unearned }
}

// Of two teams that are level on points, the one with more scratch pins is listed first, and has
// the better place.
pub proof fn more_scratch_pins_place_higher(season: Season, week: Int, one: Size, other: Size) {
  require season.rules.tiebreak is :scratch_pins
  require one < season.teams.size, other < season.teams.size

  claim if standings_after(season, week) returns standings {
    rows = standings.rows
    if rows[one].won == rows[other].won and rows[one].scratch_pins > rows[other].scratch_pins {
      one < other
        and rows[one].place_in(rows, :scratch_pins) < rows[other].place_in(rows, :scratch_pins)
    }
  }
}

// Two seasons that differ only in their tiebreaks have the same points, averages and handicaps.
pub proof fn the_tiebreak_changes_only_the_order(one: Season, other: Season, week: Int) {
  require other.rules == Rules { ..one.rules, tiebreak: other.rules.tiebreak }
  require one.matches == other.matches, one.bowlers.size == other.bowlers.size
  require every at, member in one.bowlers {
    member.starting_average == other.bowlers[at].starting_average
  }

  claim every at, member in one.bowlers {
    member.average_after(week) == other.bowlers[at].average_after(week)
  }

  claim every average: Score { one.rules.handicap(average) == other.rules.handicap(average) }
  claim if standings_after(one, week) returns first
      and standings_after(other, week) returns second {
    first.unearned == second.unearned and every row in first.rows {
      every same in second.rows {
        if same.team == row.team {
          same.won == row.won and same.lost == row.lost and same.pins == row.pins
        }
      }
    }
  }

  prove every played in one.matches {
    entries_in(one.bowlers, played.week, played.home)
        == entries_in(other.bowlers, played.week, played.home)
      and entries_in(one.bowlers, played.week, played.away)
        == entries_in(other.bowlers, played.week, played.away)
  }

  prove every played in one.matches {
    home = entries_in(one.bowlers, played.week, played.home)
    away = entries_in(one.bowlers, played.week, played.away)
    scoring.score_alike(one.rules, other.rules, home, away)
      and scoring.score_alike(one.rules, other.rules, away, home)
  } by {
    scoring.the_tiebreak_decides_no_match(
      one.rules,
      other.rules,
      entries_in(one.bowlers, played.week, played.home),
      entries_in(one.bowlers, played.week, played.away),
    )
  }
}
