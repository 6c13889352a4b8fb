// A season's teams, bowlers and matches. Teams and bowlers are known by their positions in its
// lists.
import ./bowler { Bowler, Game, Week, average_in, games_in, pins_in }
import ./league_rules { Rules }
import ./scoring { Entry, Outcome }

// One bowler's games in one match.
pub data Line { bowler: Size, games: List<Game> }

pub data Lineup { team: Size, lines: List<Line> }

// A bye has no away team.
pub data Match { week: Week, home: Lineup, away: Lineup? }

pub type Season {
  pub readonly rules: Rules,
  pub readonly teams: List<Text>,
  pub readonly bowlers: List<Bowler>,
  pub readonly matches: List<Match> = [],
}
  // Only a league that has forfeits has byes.
  claim @rules.forfeits is not none or every played in @matches { played.away is not none }

  // After any week, a bowler's games and pins are just those that they bowled in its matches so
  // far.
  claim every at, member in @bowlers {
    every week: Int {
      games_in(member, week) == games_through(at, @matches, week)
        and pins_in(member, week) == pins_through(at, @matches, week)
    }
  }

pub fn Season.new(
  rules: Rules,
  take teams: List<Text>,
  take bowlers: List<Bowler>,
  matches: [Match] = [],
) -> Season {
  proved require every member in bowlers { member.history.is_empty() }
  claim result.rules == rules, result.teams == teams, result.matches == matches
  claim result.bowlers.size == bowlers.size
  claim every at, member in result.bowlers {
    member.starting_average == bowlers[at].starting_average
  }

  var season = Season { rules, teams, bowlers }
  for played in matches { season.add(played) }
  season
}

pub spec fn away_lines(played: Match) -> [Line] {
  if played.away is some(lineup) { lineup.lines } else { [] }
}

// The spec's terms, for claims: how many games a bowler really bowled in these lines, and their
// pins.
spec fn games_bowled_by(bowler: Int, lines: [Line]) -> Int {
  lines.sum(line => if line.bowler == bowler {
    line.games.count(game => game is :bowled(_))
  } else {
    0
  })
}

spec fn pins_of(game: Game) -> Int {
  if game is :bowled(pins) { pins } else { 0 }
}

spec fn pins_bowled_by(bowler: Int, lines: [Line]) -> Int {
  lines.sum(line => if line.bowler == bowler { line.games.sum(game => pins_of(game)) } else { 0 })
}

// The same, in the matches of the weeks up to and including `week`.
spec fn games_through(bowler: Int, matches: [Match], week: Int) -> Int {
  matches.sum(played => if played.week <= week {
    games_bowled_by(bowler, played.home.lines) + games_bowled_by(bowler, away_lines(played))
  } else {
    0
  })
}

spec fn pins_through(bowler: Int, matches: [Match], week: Int) -> Int {
  matches.sum(played => if played.week <= week {
    pins_bowled_by(bowler, played.home.lines) + pins_bowled_by(bowler, away_lines(played))
  } else {
    0
  })
}

// From `week` on, `after` has this many more games and pins than `before`. Earlier weeks are the
// same.
spec fn gained(before: Bowler, after: Bowler, week: Int, games: Int, pins: Int) -> Bool {
  after.starting_average == before.starting_average and every through: Int {
    games_in(after, through) == games_in(before, through) + if week <= through { games } else { 0 }
      and pins_in(after, through)
        == pins_in(before, through) + if week <= through { pins } else { 0 }
  }
}

fn record_games(edit bowler: Bowler, week: Week, games: [Game]) {
  claim gained(
    old bowler,
    bowler,
    week,
    games.count(game => game is :bowled(_)),
    games.sum(game => pins_of(game)),
  )

  for game in games { bowler.record(week, game) }
}

fn record_lines(edit bowlers: List<Bowler>, week: Week, lines: [Line]) {
  claim bowlers.size == (old bowlers).size
  claim every at, after in bowlers {
    gained((old bowlers)[at], after, week, games_bowled_by(at, lines), pins_bowled_by(at, lines))
  }

  for line in lines { record_games(edit bowlers[line.bowler], week, line.games) }
}

pub fn Season.add(edit self, played: Match) {
  require played.away is not none or @rules.forfeits is not none
  claim @matches == old @matches + [played], @rules == old @rules, @teams == old @teams
  claim @bowlers.size == (old @bowlers).size

  // Each bowler gains just the games that they bowled in it, so no absentee score enters an
  // average.
  claim every at, after in @bowlers {
    gained(
      (old @bowlers)[at],
      after,
      played.week,
      games_bowled_by(at, played.home.lines) + games_bowled_by(at, away_lines(played)),
      pins_bowled_by(at, played.home.lines) + pins_bowled_by(at, away_lines(played)),
    )
  }

  record_lines(edit @bowlers, played.week, played.home.lines)
  if played.away is some(away) { record_lines(edit @bowlers, played.week, away.lines) }
  @matches.push(played)
}

// A bowler's average is their pins over their games in the season's matches so far.
pub proof fn averages_come_from_the_matches(season: Season, bowler: Size, week: Int) {
  require bowler < season.bowlers.size

  spec games = games_through(bowler, season.matches, week)
  claim season.bowlers[bowler].average_after(week)
    == if games == 0 {
      season.bowlers[bowler].starting_average
    } else {
      pins_through(bowler, season.matches, week) / games
    }
}

// Each line's games, with the average that its bowler had after the week before.
pub spec fn entries_in(bowlers: [Bowler], week: Int, side: Lineup?) -> [Entry] {
  lineup = side else return []
  lineup.lines.map(line => Entry {
    average: if bowlers.get(line.bowler) is some(member) {
      average_in(member, week - 1)
    } else {
      0
    },
    games: line.games,
  })
}

// Pairs each line's games with the average that its bowler came into the week with.
pub fn Season.entries(self, week: Week, lineup: Lineup) -> List<Entry> {
  claim result == entries_in(@bowlers, week, lineup)
  claim result.size == lineup.lines.size
  claim every at, line in lineup.lines {
    result[at].games == line.games
      and result[at].average == average_in(@bowlers[line.bowler], week - 1)
  }

  lineup.lines.map(line => Entry {
    average: @bowlers[line.bowler].average_after(week - 1),
    games: line.games,
  })
}

// Returns the home team's outcome, and then the away team's. A bye is bowled against a team with no
// bowlers, which forfeits everything.
pub fn Season.outcomes(self, played: Match) -> (Outcome, Outcome) {
  spec home = entries_in(@bowlers, played.week, played.home)
  spec away = entries_in(@bowlers, played.week, played.away)
  claim scoring.is_right(result.0, @rules, home, away)
  claim scoring.is_right(result.1, @rules, away, home)
  claim scoring.adds_up(result.0, @rules, home, away), scoring.adds_up(result.1, @rules, away, home)

  opponent: List<Entry> = if played.away is some(lineup) {
    @entries(played.week, lineup)
  } else {
    []
  }

  scoring.score_match(@rules, @entries(played.week, played.home), opponent)
}

// The same rules and starting averages, whatever matches each has.
pub spec fn start_alike(one: Season, other: Season) -> Bool {
  one.rules == other.rules
    and one.bowlers.size == other.bowlers.size
    and every at, member in one.bowlers {
      member.starting_average == other.bowlers[at].starting_average
    }
}

// Every total and point of a match comes from that match and those of earlier weeks alone.
pub proof fn only_earlier_weeks_matter(one: Season, other: Season, played: Match) {
  require start_alike(one, other)
  require one.matches.filter(each => each.week < played.week)
    == other.matches.filter(each => each.week < played.week)

  claim if one.outcomes(played) returns first and other.outcomes(played) returns second {
    first == second
  }

  // Each season's averages can be worked out from the earlier matches, which they share.
  prove every at, member in one.bowlers {
    average_in(member, played.week - 1) == average_in(other.bowlers[at], played.week - 1)
  } by {
    // The first season's later matches add nothing to that average.
    later_matches_add_nothing(at, one.matches, played.week)

    // The same goes for the other season.
    later_matches_add_nothing(at, other.matches, played.week)
  }

  prove entries_in(one.bowlers, played.week, played.home)
    == entries_in(other.bowlers, played.week, played.home)
  prove entries_in(one.bowlers, played.week, played.away)
    == entries_in(other.bowlers, played.week, played.away)
}

proof fn later_matches_add_nothing(bowler: Int, matches: [Match], week: Int) {
  spec earlier = matches.filter(each => each.week < week)
  claim games_through(bowler, matches, week - 1) == games_through(bowler, earlier, week - 1)
  claim pins_through(bowler, matches, week - 1) == pins_through(bowler, earlier, week - 1)
}
