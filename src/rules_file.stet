// Reads the league's rules, which have a row each. All are required, since leagues differ on all,
// except that a league may leave out the tiebreak, and both of the rules for forfeits.
import ./league_rules { Count, ForfeitRules, Hundredths, Percentage, PointValue, Rules, Tiebreak }
import ./sheet { Row, Sheet, loose_key }

pub const name = "rules.csv"

table Rule         | title: Str {
  base             | "base"
  percentage       | "percentage"
  absent_penalty   | "absent penalty"
  game_points      | "game points"
  series_points    | "series points"
  games_per_match  | "games per match"
  bowlers_per_team | "bowlers per team"
  legal_lineup     | "legal lineup"
  target_margin    | "target margin"
  tiebreak         | "tiebreak"
}

pub fn read(text: Str) -> Rules {
  rules = sheet.read(name, text, ["rule", "value"])
  var seen = Set<Rule>()
  for row in rules.rows {
    rule = rule_of(row)
    if not seen.add(rule) { fail row.problem("the rule \"{rule.title}\" is given twice") }
  }

  var league = Rules {
    base: row_for(rules, :base).score("value"),
    percentage: percentage(row_for(rules, :percentage)),
    absent_penalty: row_for(rules, :absent_penalty).score("value"),
    game_points: point_value(row_for(rules, :game_points)),
    series_points: point_value(row_for(rules, :series_points)),
    games_per_match: row_for(rules, :games_per_match).count("value"),
    bowlers_per_team: row_for(rules, :bowlers_per_team).count("value"),
  }

  if seen.has(:legal_lineup) or seen.has(:target_margin) {
    league.forfeits = ForfeitRules {
      legal_lineup: legal_lineup(row_for(rules, :legal_lineup), league.bowlers_per_team),
      target_margin: row_for(rules, :target_margin).score("value"),
    }
  }

  if seen.has(:tiebreak) { league.tiebreak = tiebreak(row_for(rules, :tiebreak)) }

  league
}

fn rule_of(row: Row) -> Rule {
  key = loose_key(row.text("rule"))
  Rule.all.first_where(rule => loose_key(rule.title) == key)
    else fail row.bad_cell("rule", "one of these: {Rule.all.map(rule => rule.title).join(", ")}")
}

fn row_for(rules: Sheet, rule: Rule) -> Row {
  for row in rules.rows {
    if rule_of(row) == rule { return row }
  }

  fail rules.problem("the rule \"{rule.title}\" is missing")
}

fn percentage(row: Row) -> Percentage {
  digits = row.text("value").trim_suffix("%").trim()
  if Hundredths.read(digits) is some(number) and Percentage.of(number) is some(value) {
    return value
  }

  fail row.bad_cell("value", "a percentage from 0 to 1000, with at most two decimal places")
}

fn point_value(row: Row) -> PointValue {
  if Hundredths.read(row.text("value")) is some(number) and PointValue.of(number) is some(value) {
    return value
  }

  fail row.bad_cell("value", "a number from 0 to 1000000, with at most two decimal places")
}

fn legal_lineup(row: Row, bowlers_per_team: Count) -> Count {
  if row.text("value").to_int() is some(number) and 1 <= number <= bowlers_per_team {
    return number
  }

  fail row.bad_cell("value", "a whole number from 1 to {bowlers_per_team}, the bowlers per team")
}

fn tiebreak(row: Row) -> Tiebreak {
  key = loose_key(row.get("value") else "")
  Tiebreak.all.first_where(each => loose_key(each.title) == key)
    else fail row.bad_cell("value", Tiebreak.all.map(each => "\"{each.title}\"").join(" or "))
}
