// A slow, plain model of a league, written from the spec. It calls none of the program's code, and
// knows teams and bowlers by their names.

type Pins = Int where 0 <= it <= 300

// These two are in hundredths.
type Percent = Int where 0 <= it <= 100_000
type Value = Int where 0 <= it <= 100_000_000

pub data Terms {
  base: Pins,
  percent: Percent,
  penalty: Pins,
  game_points: Value,
  series_points: Value,
}

pub data Forfeits { legal_lineup: Int, margin: Int }
pub data Member { name: Text, team: Text?, starting: Int }

// In a league with forfeits, either side may be BYE, which has no cards.
pub data Fixture { week: Int, home: Text, away: Text }

// A row of the scores, where a game of none is an absence.
pub data Card { week: Int, team: Text, opponent: Text, bowler: Text, games: List<Int?> }

pub data League {
  terms: Terms,
  games: Int,
  team_size: Int,
  forfeits: Forfeits? = none,
  by_scratch: Bool = false,
  members: List<Member>,
  fixtures: List<Fixture>,
  cards: List<Card>,
}

pub fn Card.scores(self) -> List<Int> { @games.filter_map(game => game) }

pub fn Fixture.has(self, card: Card) -> Bool {
  card.week == @week and [(@home, @away), (@away, @home)].has((card.team, card.opponent))
}

pub fn League.teams(self) -> List<Text> {
  var teams = List<Text>()
  for team in @members.filter_map(member => member.team) { _ = teams.push_unique(team) }
  teams
}

pub fn League.opponents(self, week: Int, team: Str) -> List<Text> {
  @fixtures
    .filter(each => each.week == week and (each.home == team or each.away == team))
    .map(each => if each.home == team { each.away } else { each.home })
}

pub fn League.is_bowled(self, fixture: Fixture) -> Bool { @cards.any(card => fixture.has(card)) }

// This is 0 before the season.
pub fn League.latest_week(self) -> Int { @cards.map(card => card.week).max() else 0 }

pub fn League.has_gap(self) -> Bool {
  @fixtures.any(each => not @is_bowled(each) and @cards.any(card => card.week > each.week))
}

// The card has a score, and every score of its team in that match is 0.
pub fn League.holds_a_place(self, card: Card) -> Bool {
  scores = @lineup(card.week, card.team, card.opponent).flat_map(each => each.scores())
  not card.scores().is_empty() and scores.sum() == 0
}

// The card is all absences, for someone who bowled for their own team that week, which is another.
pub fn League.borrows_absentee(self, card: Card) -> Bool {
  own_team = @member(card.bowler).team
  that_week = @cards.filter(each => each.week == card.week and each.bowler == card.bowler)
  card.scores().is_empty()
    and own_team != card.team
    and that_week.any(each => own_team == each.team and not each.scores().is_empty())
}

pub fn League.is_slip(self, card: Card) -> Bool { @holds_a_place(card) or @borrows_absentee(card) }

// The member's team is in none of the fixtures, though there are some, and is short of members.
pub fn League.is_on_stray_team(self, member: Member) -> Bool {
  team = member.team else return false
  sides = @fixtures.flat_map(each => [each.home, each.away])
  not sides.is_empty()
    and not sides.has(team)
    and @members.count(each => each.team == team) < @team_size
}

fn from_thousandths(number: Int) -> Text {
  var text = "{number / 1000}.{(number % 1000).zero_pad(3)}"
  while text.ends_with("0") { _ = text.pop() }
  text.trim_suffix(".")
}

fn from_hundredths(number: Int) -> Text { from_thousandths(number * 10) }

// Returns the name and text of each file. A score names its opponent only where it has to.
pub fn League.files(self) -> List<(Text, Text)> {
  var rules = "rule,value\nbase,{@terms.base}\npercentage,{from_hundredths(@terms.percent)}\n"
    + "absent penalty,{@terms.penalty}\ngame points,{from_hundredths(@terms.game_points)}\n"
    + "series points,{from_hundredths(@terms.series_points)}\n"
    + "games per match,{@games}\nbowlers per team,{@team_size}\n"
  if @forfeits is some(given) {
    rules += "legal lineup,{given.legal_lineup}\ntarget margin,{given.margin}\n"
  }

  if @by_scratch { rules += "tiebreak,scratch pins\n" }

  var roster = "team,bowler,starting average\n", matchups = "week,team,opponent\n"
  for member in @members {
    roster += "{member.team else ""},{member.name},{member.starting}\n"
  }

  for fixture in @fixtures { matchups += "{fixture.week},{fixture.home},{fixture.away}\n" }

  headings = List.filled_by(@games, game => "game {game + 1}")
  var scores = "week,team,opponent,bowler,{headings.join(",")}\n"
  for card in @cards {
    opponent = if @opponents(card.week, card.team) == [card.opponent] { "" } else { card.opponent }
    cells = card.games.map(game => if game is some(pins) { "{pins}" } else { "A" })
    scores += "{card.week},{card.team},{opponent},{card.bowler},{cells.join(",")}\n"
  }

  [("rules.csv", rules), ("roster.csv", roster), ("matchups.csv", matchups), ("scores.csv", scores)]
}

pub fn League.member(self, name: Str) -> Member {
  @members.first_where(member => member.name == name) else panic("a card names a member")
}

fn League.games_before(self, week: Int, who: Str) -> List<Int> {
  @cards
    .filter(card => card.bowler == who and card.week < week)
    .flat_map(card => card.games.filter_map(game => game))
}

fn League.average(self, week: Int, who: Str) -> Int {
  games = @games_before(week, who)
  if games.is_empty() { @member(who).starting } else { games.sum() / games.size }
}

fn League.handicap(self, week: Int, who: Str) -> Int {
  max((@terms.base - @average(week, who)) * @terms.percent / 100 / 100, 0)
}

fn League.score(self, card: Card, game: Int) -> Int {
  card.games[game] else max(@average(card.week, card.bowler) - @terms.penalty, 0)
}

fn League.lineup(self, week: Int, team: Str, opponent: Str) -> List<Card> {
  @cards.filter(card => card.week == week and card.team == team and card.opponent == opponent)
}

// The total of each game, and then of the series, with none for a forfeit.
fn League.totals(self, week: Int, team: Str, opponent: Str) -> List<Int?> {
  cards = @lineup(week, team, opponent)
  var totals = List<Int?>()
  for game in 0..@games {
    present = cards.count(card => card.games[game] is not none)
    if @forfeits is some(given) and present < given.legal_lineup {
      totals.push(none)
    } else {
      totals.push(cards.sum(card => @score(card, game) + @handicap(week, card.bowler)))
    }
  }

  counted = totals.filter_map(total => total)
  totals.push(if counted.is_empty() { none } else { counted.sum() })
  totals
}

// The target for each of those, if the team bowled against one.
fn League.targets(self, week: Int, team: Str, opponent: Str) -> List<Int?> {
  var targets = List<Int?>.filled(@games + 1, none)
  given = @forfeits else return targets
  one_game = @lineup(week, team, opponent)
    .sum(card => max(@average(week, card.bowler) - given.margin, 0) + @handicap(week, card.bowler))
  (ours, theirs) = (@totals(week, team, opponent), @totals(week, opponent, team))
  for at in 0..=@games {
    if ours[at] is not none and theirs[at] is none {
      targets[at] = if at < @games { one_game } else { one_game * @games }
    }
  }

  targets
}

// The points at stake in each game, and then in the series, in thousandths.
fn League.stakes(self) -> List<Int> {
  List.filled(@games, 10 * @terms.game_points) + [10 * @terms.series_points]
}

// What the team won of each of those.
fn League.points(self, week: Int, team: Str, opponent: Str) -> List<Int> {
  (ours, theirs) = (@totals(week, team, opponent), @totals(week, opponent, team))
  (stakes, targets) = (@stakes(), @targets(week, team, opponent))
  List.filled_by(stakes.size, at => match (ours[at], theirs[at], targets[at]) {
    (some(total), some(other), _) => stakes[at] / 2 * (1 + (total - other).sign())
    (some(total), _, some(target)) if total >= target => stakes[at]
    else => 0
  })
}

// What was bowled for a team up to that week. It never gets a pin from a game that it forfeited.
fn League.scratch(self, through: Int, team: Str) -> Int {
  var pins = 0
  for card in @cards.filter(each => each.team == team and each.week <= through) {
    totals = @totals(card.week, team, card.opponent)
    for game, score in card.games {
      if totals[game] is not none { pins += score else 0 }
    }
  }

  pins
}

fn League.standings(self, through: Int) -> Text {
  teams = @teams()
  var won = List.filled(teams.size, 0), lost = copy won, pins = copy won
  for Fixture { week, home, away } in @fixtures.filter(each => @is_bowled(each)) {
    for at, team in teams {
      if week > through or (team != home and team != away) { continue }
      opponent = if team == home { away } else { home }
      won[at] += @points(week, team, opponent).sum()
      lost[at] += @stakes().sum() - @points(week, team, opponent).sum()
      pins[at] += @totals(week, team, opponent)[@games] else 0
    }
  }

  scratch = teams.map(team => if @by_scratch { @scratch(through, team) } else { 0 })
  records = List.filled_by(teams.size, at => (won[at], scratch[at], pins[at]))
  var text = "STANDINGS Place Team Won Lost Pins "
  if @by_scratch { text += "Scratch " }
  for place in 1..=teams.size {
    for at, team in teams {
      if records.count(other => other > records[at]) + 1 != place { continue }
      text += "{place} {team} {from_thousandths(won[at])} {from_thousandths(lost[at])} {pins[at]} "
      if @by_scratch { text += "{scratch[at]} " }
    }
  }

  if @forfeits is not none {
    bowled = @fixtures.count(each => each.week <= through and @is_bowled(each))
    text += "Unearned points: {from_thousandths(bowled * @stakes().sum() - won.sum())} "
  }

  text
}

fn cell(number: Int?, otherwise: Str) -> Text {
  if number is some(pins) { "{pins}" } else { otherwise }
}

fn League.recap(self, week: Int, team: Str, opponent: Str) -> Text {
  var text = "{team} Avg Hcp ", bonus = 0
  for game in 1..=@games { text += "Game {game} " }
  text += "Series "
  for card in @lineup(week, team, opponent) {
    who = card.bowler
    text += if @member(who).team == team { "{who} " } else { "{who} (sub) " }
    text += "{@average(week, who)} {@handicap(week, who)} "
    scores = List.filled_by(@games, game => @score(card, game))
    for game, score in scores {
      text += if card.games[game] is none { "a{score} " } else { "{score} " }
    }

    text += "{scores.sum()} "
    bonus += @handicap(week, who)
  }

  totals = @totals(week, team, opponent).map(total => cell(total, "F")).join(" ")
  text += "Handicap {"{bonus} ".repeat(@games)}{@games * bonus} Total {totals} "
  targets = @targets(week, team, opponent)
  if targets.any(target => target is not none) {
    text += "Target {targets.map(target => cell(target, "-")).join(" ")} "
  }

  points = @points(week, team, opponent).map(each => from_thousandths(each)).join(" ")
  text + "Points {points} "
}

fn League.match_section(self, fixture: Fixture) -> Text {
  Fixture { week, home, away } = fixture
  if @forfeits is not none and [home, away].has("BYE") {
    team = if home == "BYE" { away } else { home }
    if not @is_bowled(fixture) { return "BYE: {team}, no scores yet " }
    return "BYE: {team} {from_thousandths(@points(week, team, "BYE").sum())} "
      + @recap(week, team, "BYE")
  }

  if not @is_bowled(fixture) { return "MATCH: {home} v {away}, no scores yet " }
  "MATCH: {home} {from_thousandths(@points(week, home, away).sum())}, "
    + "{away} {from_thousandths(@points(week, away, home).sum())} "
    + @recap(week, home, away)
    + @recap(week, away, home)
}

fn League.averages(self, week: Int) -> Text {
  var text = "AVERAGES AND HANDICAPS FOR THE NEXT WEEK Team Bowler Games Pins Avg Hcp"
  regulars = @teams().flat_map(team => @members.filter(member => member.team == team))
  for Member { name, team, .. } in regulars + @members.filter(member => member.team is none) {
    games = @games_before(week + 1, name)
    text += " {team else "(sub)"} {name} {games.size} {games.sum()}"
    text += " {@average(week + 1, name)} {@handicap(week + 1, name)}"
  }

  text
}

pub fn single_spaced(text: Str) -> Text { text.words().list().join(" ") }

// The whole report, with one space between its words.
pub fn League.report(self, week: Int) -> Text {
  title = if week == 0 { "BEFORE THE SEASON" } else { "WEEK {week}" }
  matches = @fixtures.filter(each => each.week == week).map(each => @match_section(each))
  forfeits = if @forfeits is some(given) {
    "Legal lineup: {given.legal_lineup}. Target: average less {given.margin}. "
  } else {
    ""
  }

  tiebreak = if @by_scratch { "Tiebreak: scratch pins. " } else { "" }
  "{title} Handicap: {from_hundredths(@terms.percent)}% of {@terms.base}. "
    + "Absent (a): average less {@terms.penalty}. "
    + "Points: {from_hundredths(@terms.game_points)} a game, "
    + "{from_hundredths(@terms.series_points)} a series. "
    + "{forfeits}{tiebreak}{@standings(week)}{matches.join("")}{@averages(week)}"
}
