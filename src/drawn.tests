// Draws small leagues for the model. Each file's rows are in no order.
import random { Rng }
import ./model { Card, Fixture, Forfeits, League, Member, Terms }

// In a close league everyone bowls much the same, so that there are ties.
fn draw_pins(edit rng: Rng, is_close: Bool) -> Int {
  if is_close { return rng.between(150, 151) }
  if rng.chance(0.1) { 300 * rng.below(2) } else { rng.between(0, 300) }
}

fn draw_members(edit rng: Rng, team_size: Int, is_close: Bool) -> List<Member> {
  var teams = List<Text?>()
  for team in 0..rng.between(2, 5) { teams.grow_by(team_size, "T{team}") }
  teams.grow_by(rng.below(3), none)
  rng.shuffle(edit teams)
  List.filled_by(teams.size, at => Member {
    name: "B{at}",
    team: teams[at],
    starting: draw_pins(edit rng, is_close),
  })
}

// In a close league, a margin of 0 or 1 often gives a total that's just its target.
fn draw_forfeits(edit rng: Rng, team_size: Int, is_close: Bool) -> Forfeits {
  margin = if is_close { rng.below(2) } else { draw_pins(edit rng, is_close) }
  Forfeits { legal_lineup: rng.between(1, team_size), margin }
}

// Any two teams may meet in a week, so a team may have no match or several. Some weeks are skipped.
fn draw_fixtures(edit rng: Rng, teams: [Text]) -> List<Fixture> {
  var fixtures = List<Fixture>(), week = 0
  for _ in 0..rng.between(1, 5) {
    week += if rng.chance(0.2) { rng.between(2, 9) } else { 1 }
    order = rng.sample(teams, teams.size)
    for at, home in order {
      for away in order[..at] {
        if rng.below(teams.size) < 2 { fixtures.push(Fixture { week, home, away }) }
      }
    }
  }

  rng.shuffle(edit fixtures)
  fixtures
}

// The two teams' own members bowl, unless someone else stands in or they change sides.
fn draw_cards(edit rng: Rng, league: League, fixture: Fixture, is_close: Bool) -> List<Card> {
  Fixture { week, home, away } = fixture
  sides = [(home, away), (away, home)].filter(side => side.0 != "BYE")
  places = sides.size * league.team_size
  var bowlers = league.members.filter(each => each.team == home)
    + league.members.filter(each => each.team == away)
    + league.members.filter(each => each.team != home and each.team != away)
  if rng.chance(0.4) { bowlers.swap(rng.below(places), rng.below(bowlers.size)) }

  absence_rate = if is_close { 0.05 } else { 0.2 }  // An absence usually breaks a tie.
  stays_home = [rng.chance(0.1), rng.chance(0.1)]
  List.filled_by(places, at => {
    (team, opponent) = sides[at / league.team_size]
    var games = List<Int?>()
    for _ in 0..league.games {
      is_absent = stays_home[at / league.team_size] or rng.chance(absence_rate)
      games.push(if is_absent { none } else { draw_pins(edit rng, is_close) })
    }

    Card { week, team, opponent, bowler: bowlers[at].name, games }
  })
}

// Draws a league in which every match has been bowled.
pub fn whole_season(edit rng: Rng, terms: Terms) -> League {
  is_close = rng.chance(0.4)
  team_size = rng.between(1, 3)
  members = draw_members(edit rng, team_size, is_close)
  var league = League {
    terms,
    games: rng.between(1, 4),
    team_size,
    members,
    fixtures: [],
    cards: [],
  }

  if rng.chance(0.5) {
    league.forfeits = draw_forfeits(edit rng, team_size, is_close)
  }

  var sides = league.teams()
  if league.forfeits is not none { sides.push("BYE") }
  league.fixtures = draw_fixtures(edit rng, sides)
  league.cards =
    league.fixtures.flat_map(fixture => draw_cards(edit rng, league, fixture, is_close))
  rng.shuffle(edit league.cards)

  // Chance can give a slip, which a single pin mends.
  for at in 0..league.cards.size {
    if league.is_slip(league.cards[at]) { league.cards[at].games[0] = 1 }
  }

  league
}

// Returns the league with one team's games in one match redrawn as absences, zeros and single pins.
pub fn with_low_scores(edit rng: Rng, league: League) -> League {
  Card { week, team, opponent, .. } = league.cards[rng.below(league.cards.size)]
  choices: List<Int?> = [none, none, 0, 0, 0, 1]
  var changed = copy league
  for edit card in changed.cards {
    if (card.week, card.team, card.opponent) != (week, team, opponent) { continue }
    for edit game in card.games { game = choices[rng.below(choices.size)] }
  }

  changed
}

// Returns the league with one card made all absences, and given to someone who's only in other
// matches, of that week or any other.
pub fn with_absentee(edit rng: Rng, league: League) -> League {
  var changed = copy league
  at = rng.below(league.cards.size)
  card = league.cards[at]
  changed.cards[at].games = List.filled(league.games, none)

  fixture = league.fixtures.first_where(each => each.has(card)) else panic("a card has a match")
  is_any_week = rng.chance(0.3)
  others = league.cards.filter(
    other => (is_any_week or other.week == card.week)
      and not league.cards.any(each => fixture.has(each) and each.bowler == other.bowler)
  )
  if rng.choice(others) is some(other) { changed.cards[at].bowler = other.bowler }

  changed
}

// Returns the league with the scores of just these matches.
pub fn scored_for(league: League, bowled: [Fixture]) -> League {
  League { ..league, cards: league.cards.filter(card => bowled.any(each => each.has(card))) }
}

// Returns the league as it was at some point, perhaps with only a part of that week scored.
pub fn part_way(edit rng: Rng, league: League) -> League {
  week = rng.between(1, league.latest_week() + 1)
  scored_for(
    league,
    league.fixtures.filter(each => each.week < week or (each.week == week and rng.chance(0.5))),
  )
}

// 90% of 200, with 2 points for each game and 1 for the series.
const usual_terms = Terms {
  base: 200,
  percent: 9000,
  penalty: 10,
  game_points: 200,
  series_points: 100,
}

test "the drawn leagues often have each case that the report treats differently" {
  var rng = random.new(1)
  leagues = List.filled_by(100, _ => part_way(edit rng, whole_season(edit rng, usual_terms)))
  for matches_in_a_week in 0..=2 {
    expect 20 <= leagues.count(
      league => league.cards.any(
        card => league.teams()
          .any(team => league.opponents(card.week, team).size == matches_in_a_week)
      )
    )
  }

  // A substitute who has no team, and one from another team.
  for has_team in [false, true] {
    expect 10 <= leagues.count(league => league.cards.any(card => {
      own_team = league.member(card.bowler).team
      own_team != card.team and (own_team is not none) == has_team
    }))
  }

  // A week that's partly scored, and a tied series.
  expect 10 <= leagues.count(
    league => league.fixtures.any(
      each => each.week == league.latest_week() and not league.is_bowled(each)
    )
  )
  expect 3 <= leagues.count(league => league.report(league.latest_week()).contains(" 0.5 "))
}

test "the drawn leagues often have forfeits, targets and byes, and often have no rules for them" {
  var rng = random.new(1)
  reports = List.filled_by(100, _ => {
    league = whole_season(edit rng, usual_terms)
    league.report(league.latest_week())
  })

  expect 30 <= reports.count(report => not report.contains("Legal lineup"))

  // A forfeited series, a forfeited game, a target for only some of the games, and a bye.
  for words in [" F Points ", " Total F ", " Target - ", " - Points ", " BYE: "] {
    expect 5 <= reports.count(report => report.contains(words))
  }
}

// The teams in the order of the standings, which come before the rest of the report.
fn ranking(league: League) -> List<Text> {
  words = league.report(league.latest_week()).words().map(word => Text(word))
  words.filter(word => league.teams().has(word))[..league.teams().size]
}

test "scratch pins often change the order of a drawn league" {
  var rng = random.new(1)
  leagues = List.filled_by(300, _ => part_way(edit rng, whole_season(edit rng, usual_terms)))
  expect 10
    <= leagues.count(league => ranking(league) != ranking(League { ..league, by_scratch: true }))
}

test "a drawn absentee or low score is often a slip, and often isn't" {
  var rng = random.new(1)
  leagues = List
    .filled_by(100, _ => whole_season(edit rng, usual_terms))
    .filter(each => not each.cards.is_empty())
  for changed in [
    leagues.map(league => with_low_scores(edit rng, league)),
    leagues.map(league => with_absentee(edit rng, league)),
  ] {
    slips = changed.count(league => league.cards.any(card => league.is_slip(card)))
    expect 20 <= slips <= changed.size - 20
  }
}
