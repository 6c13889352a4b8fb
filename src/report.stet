// Lays out one week's report as plain text.
import unicode { Align }
import ./bowler { Week }
import ./league_rules { Rules }
import ./matchups_file { Matchup }
import ./scoring { Outcome }
import ./season { Lineup, Match, Season }
import ./standings { Standings }

// The report after `week`, which is 0 before the season. Later weeks make no difference to it.
pub fn for_week(league: Season, matchups: [Matchup], week: Int) -> Text {
  title = if week == 0 { "BEFORE THE SEASON" } else { "WEEK {week}" }
  var parts: List<Text> = ["{title}\n{rules_summary(league.rules)}"]
  parts.push("STANDINGS\n{standings_table(league, week)}")
  for matchup in matchups {
    if matchup.week == week { parts.push(match_section(league, matchup)) }
  }

  parts.push("AVERAGES AND HANDICAPS FOR THE NEXT WEEK\n{averages_table(league, week)}")
  parts.join("\n")
}

fn short<D: Decimal>(number: D) -> Text { number.text().without_trailing_zeros() }

// The first `text_columns` are aligned left, and the numbers after them right.
fn columns(rows: [List<Text>], text_columns: Size) -> Text {
  alignments =
    List.filled_by(rows[0].size, at => if at < text_columns { Align.left } else { Align.right })
  unicode.format_table(rows, alignments)
}

// The name as a table shows it, which leaves out invisible direction marks, and replaces what's
// unsafe to print.
fn team_name(league: Season, team: Size) -> Text {
  columns([[league.teams[team]]], 1).trim_suffix("\n")
}

fn rules_summary(rules: Rules) -> Text {
  var text = "Handicap: {short(rules.percentage)}% of {rules.base}. "
    + "Absent (a): average less {rules.absent_penalty}. "
    + "Points: {short(rules.game_points)} a game, {short(rules.series_points)} a series.\n"
  if rules.forfeits is some(forfeits) {
    text += "Legal lineup: {forfeits.legal_lineup}. "
      + "Target: average less {forfeits.target_margin}.\n"
  }

  if rules.tiebreak is :scratch_pins { text += "Tiebreak: scratch pins.\n" }

  text
}

fn standings_table(league: Season, week: Int) -> Text {
  Standings { rows: ranked, unearned } = standings.standings_after(league, week)
  tiebreak = league.rules.tiebreak
  var rows: List<List<Text>> = [["Place", "Team", "Won", "Lost", "Pins"]]
  if tiebreak is :scratch_pins { rows[0].push("Scratch") }
  for row in ranked {
    var cells: List<Text> = [
      "{row.place_in(ranked, tiebreak)}",
      league.teams[row.team],
      short(row.won),
      short(row.lost),
      "{row.pins}",
    ]
    if tiebreak is :scratch_pins { cells.push("{row.scratch_pins}") }
    rows.push(cells)
  }

  var text = columns(rows, 2)
  if league.rules.forfeits is not none { text += "Unearned points: {short(unearned)}\n" }
  text
}

fn match_section(league: Season, matchup: Matchup) -> Text {
  // A matchup is only given the result of those two teams in that week.
  claim before Season.outcomes(_, scored) {
    scored.week == matchup.week
      and scored.home.team == matchup.home
      and scored.away?.team == matchup.away
  }

  match league.matches.first_where(each => matchup.is_for(each)) {
    some(played) => section_with_scores(league, played)
    none => section_without_scores(league, matchup)
  }
}

fn section_with_scores(league: Season, played: Match) -> Text {
  (home, away) = league.outcomes(played)
  home_result = "{team_name(league, played.home.team)} {short(home.points())}"
  home_rows = lineup_rows(league, played.week, played.home, home)
  match played.away {
    some(lineup) => {
      away_result = "{team_name(league, lineup.team)} {short(away.points())}"
      away_rows = lineup_rows(league, played.week, lineup, away)
      "MATCH: {home_result}, {away_result}\n" + columns(home_rows + [[]] + away_rows, 1)
    }
    none => "BYE: {home_result}\n" + columns(home_rows, 1)
  }
}

fn section_without_scores(league: Season, matchup: Matchup) -> Text {
  home = team_name(league, matchup.home)
  match matchup.away {
    some(away) => "MATCH: {home} v {team_name(league, away)}, no scores yet\n"
    none => "BYE: {home}, no scores yet\n"
  }
}

fn lineup_rows(league: Season, week: Week, lineup: Lineup, outcome: Outcome) -> List<List<Text>> {
  rules = league.rules
  var heading: List<Text> = [league.teams[lineup.team], "Avg", "Hcp"]
  for game in 1..=rules.games_per_match { heading.push("Game {game}") }
  var rows: List<List<Text>> = [heading + ["Series"]]

  var team_handicap = 0
  for at, entry in league.entries(week, lineup) {
    member = league.bowlers[lineup.lines[at].bowler]
    label = if member.team == lineup.team { "  {member.name}" } else { "  {member.name} (sub)" }
    var row: List<Text> = [label, "{entry.average}", "{rules.handicap(entry.average)}"], series = 0
    for game, kind in entry.games {
      score = entry.score(rules, game)
      row.push(if kind is :absent { "a{score}" } else { "{score}" })
      series += score
    }

    rows.push(row + ["{series}"])
    team_handicap += rules.handicap(entry.average)
  }

  contests = outcome.games + [outcome.series]
  handicaps =
    List.filled(rules.games_per_match, team_handicap) + [team_handicap * rules.games_per_match]
  rows.push(footer("Handicap", handicaps.map(pins => "{pins}")))
  rows.push(footer("Total", contests.map(contest => pins_or(contest.total, "F"))))
  if contests.any(contest => contest.target is not none) {
    rows.push(footer("Target", contests.map(contest => pins_or(contest.target, "-"))))
  }

  rows.push(footer("Points", contests.map(contest => short(contest.points))))
  rows
}

fn pins_or(pins: Int?, mark: Str) -> Text {
  if pins is some(number) { "{number}" } else { mark }
}

fn footer(label: Str, cells: [Text]) -> List<Text> {
  var row: List<Text> = ["  {label}", "", ""]
  row.extend(cells)
  row
}

fn averages_table(league: Season, week: Int) -> Text {
  var rows: List<List<Text>> = [["Team", "Bowler", "Games", "Pins", "Avg", "Hcp"]]
  for member in league.bowlers.sorted_by(each => each.team else league.teams.size) {
    tally = member.tally_after(week)
    average = member.average_after(week)
    rows.push([
      if member.team is some(team) { league.teams[team] } else { "(sub)" },
      member.name,
      "{tally.games}",
      "{tally.pins}",
      "{average}",
      "{league.rules.handicap(average)}",
    ])
  }

  columns(rows, 2)
}
