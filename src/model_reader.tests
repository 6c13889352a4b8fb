// Reads a league's files into the plain model, as README.md and NOTES.md describe them. It calls
// none of the program's code. Each function returns none for what should be refused.
import csv
import unicode { name_key }
import ./model { Card, Fixture, Forfeits, League, Member, Terms }

// A row's cells by heading, without the blank ones.
type Cells = Map<Text, Text>

data Table { headings: List<Text>, rows: List<Cells> }

fn key(heading: Str) -> Text {
  heading.chars
    .filter(c => not c.is_space())
    .map(c => "{c}")
    .join("")
    .replace("_", "")
    .lower_ascii()
}

fn has_repeats<T: Equal>(items: [T]) -> Bool {
  items.any(item => items.count(other => other == item) > 1)
}

fn is_game(heading: Str) -> Bool {
  rest = heading.strip_prefix("game") else return false
  [digits] = rest.split_in(ascii_set("#+-.:()")).filter(part => part != "") else return false
  digits.bytes.all(byte => byte.is_digit())
}

pub fn may_hide_rows(cell: Str) -> Bool {
  cell.contains(",") and cell.chars.any(c => c is '\n' | '\r')
}

fn read_table(file: [u8], required: [Str], has_games: Bool = false) -> Table? {
  raw_lines = csv.rows(try file.utf8(), ',') catch _ { return none }
  if raw_lines.any(line => line.any(cell => may_hide_rows(cell))) { return none }
  lines = raw_lines
    .map(line => line.map(cell => Text(unicode.trim(cell))))
    .filter(line => line.any(cell => cell != ""))
  headings = (try lines.first()).map(cell => key(cell))
  used = headings.filter(
    each => required.has(each) or (has_games and (each == "opponent" or is_game(each)))
  )
  if has_repeats(used) { return none }
  if not required.all(each => headings.has(each)) { return none }

  var rows = List<Cells>()
  for line in lines[1..] {
    var cells = Cells()
    for column, cell in line {
      if cell != "" { cells[headings.get(column) else ""] = cell }
    }

    if cells.has("") { return none }
    if used.any(each => cells.has(each)) { rows.push(cells) }
  }

  Table { headings, rows }
}

fn number(cell: Str?, low: Int, high: Int = Int.max_value()) -> Int? {
  value = try (try cell).to_int()
  if low <= value <= high { value } else { none }
}

type TwoPlaces = Decimal(2)

fn hundredths(cell: Str?, high: Int) -> Int? {
  units = (try TwoPlaces.read(try cell)).units
  if 0 <= units <= high * 100 { units } else { none }
}

// Returns the name as it's first spelled among `names`.
fn spelling(names: [Text], cell: Str?) -> Text? {
  wanted = name_key(try cell)
  names.first_where(name => name_key(name) == wanted)
}

const rule_keys = [
  "base", "percentage", "absentpenalty", "gamepoints", "seriespoints", "gamespermatch",
  "bowlersperteam", "legallineup", "targetmargin", "tiebreak",
]

fn read_rules(file: [u8]) -> League? {
  var values = Cells()
  for row in (try read_table(file, ["rule", "value"])).rows {
    rule = key(try row.get("rule"))
    (is_unknown, is_repeated) = (not rule_keys.has(rule), values.has(rule))
    if is_unknown or is_repeated { return none }
    values[rule] = try row.get("value")
  }

  terms = Terms {
    base: try number(values.get("base"), 0, 300),
    percent: try hundredths((try values.get("percentage")).trim_suffix("%").trim(), 1000),
    penalty: try number(values.get("absentpenalty"), 0, 300),
    game_points: try hundredths(values.get("gamepoints"), 1_000_000),
    series_points: try hundredths(values.get("seriespoints"), 1_000_000),
  }

  games = try number(values.get("gamespermatch"), 1)
  team_size = try number(values.get("bowlersperteam"), 1)
  var forfeits: Forfeits? = none
  if values.has("legallineup") or values.has("targetmargin") {
    forfeits = Forfeits {
      legal_lineup: try number(values.get("legallineup"), 1, team_size),
      margin: try number(values.get("targetmargin"), 0, 300),
    }
  }

  tiebreak = key(values.get("tiebreak") else "pins")
  if tiebreak != "pins" and tiebreak != "scratchpins" { return none }
  by_scratch = tiebreak == "scratchpins"

  League { terms, games, team_size, forfeits, by_scratch, members: [], fixtures: [], cards: [] }
}

fn read_roster(file: [u8]) -> List<Member>? {
  rows = (try read_table(file, ["team", "bowler", "startingaverage"])).rows
  teams = rows.filter_map(row => row.get("team").map(team => Text(team)))
  var members = List<Member>()
  for row in rows {
    starting = try number(row.get("startingaverage"), 0, 300)
    members.push(Member {
      name: try row.get("bowler"),
      team: spelling(teams, row.get("team")),
      starting,
    })
  }

  if has_repeats(members.map(member => name_key(member.name))) { none } else { members }
}

fn read_matchups(file: [u8], teams: [Text]) -> List<Fixture>? {
  var fixtures = List<Fixture>()
  for row in (try read_table(file, ["week", "team", "opponent"])).rows {
    fixtures.push(Fixture {
      week: try number(row.get("week"), 1),
      home: try spelling(teams, row.get("team")),
      away: try spelling(teams, row.get("opponent")),
    })
  }

  // A team that plays itself is a repeat too.
  sides = fixtures.flat_map(each => [
    (each.week, each.home, each.away),
    (each.week, each.away, each.home),
  ])
  if has_repeats(sides) { none } else { fixtures }
}

fn read_card(row: Cells, league: League) -> Card? {
  week = try number(row.get("week"), 1)
  team = try spelling(league.teams(), row.get("team"))
  opponents = league.opponents(week, team)
  opponent = if row.has("opponent") {
    try spelling(opponents, row.get("opponent"))
  } else {
    [only] = opponents else return none
    Text(only)
  }

  var games = List<Int?>()
  for game in 1..=league.games {
    cell = try row.get("game{game}")
    games.push(if cell is "A" | "a" { none } else { try number(cell, 0, 300) })
  }

  bowler = try spelling(league.members.map(member => member.name), row.get("bowler"))
  Card { week, team, opponent, bowler, games }
}

fn has_right_cards(league: League, fixture: Fixture) -> Bool {
  cards = league.cards.filter(card => fixture.has(card))
  teams = [fixture.home, fixture.away].filter(side => league.teams().has(side))
  sizes = teams.map(team => cards.count(card => card.team == team))
  (cards.is_empty() or sizes.all(size => size == league.team_size))
    and not has_repeats(cards.map(card => card.bowler))
}

pub fn read(rules: [u8], roster: [u8], matchups: [u8], scores: [u8]) -> League? {
  var league = try read_rules(rules)
  league.members = try read_roster(roster)
  var sides = league.teams()
  if league.forfeits is not none {
    if spelling(sides, "BYE") is not none { return none }
    sides.push("BYE")
  }

  league.fixtures = try read_matchups(matchups, sides)
  if league.members.any(member => league.is_on_stray_team(member)) { return none }

  sheet = try read_table(scores, ["week", "team", "bowler"], has_games: true)
  games = sheet.headings.filter(heading => is_game(heading))
  if games.sorted() != List.filled_by(league.games, game => "game{game + 1}").sorted() {
    return none
  }

  for row in sheet.rows { league.cards.push(try read_card(row, league)) }

  is_sound = league.fixtures.all(fixture => has_right_cards(league, fixture))
    and not league.has_gap()
    and not league.cards.any(card => league.is_slip(card))
  if is_sound { league } else { none }
}
