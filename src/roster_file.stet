// Reads the roster, and looks up the names that the other files use.
import unicode { name_key }
import ./bowler { Bowler }
import ./league_rules { Rules }
import ./sheet { Problem, Row }

pub const name = "roster.csv"

pub type Roster {
  has_byes: Bool,
  pub readonly teams: List<Text> = [],
  pub readonly bowlers: List<Bowler> = [],
  first_lines: List<Int> = [],  // for each team, the line of its first bowler
  team_positions: Map<Text, Size> = Map(),
  bowler_positions: Map<Text, Size> = Map(),
}
  // A season has to start with no games.
  claim every member in @bowlers { member.history.is_empty() }

// What a name in a team or opponent column stands for.
pub type Meaning =
  | team(Size)
  | bye
  | bye_without_rules  // BYE, in a league that has neither byes nor a team of that name
  | unknown

// In a league that has byes, BYE stands for one. In any other, a team may have that name.
pub fn Roster.meaning_of(self, team_name: Str) -> Meaning {
  key = name_key(team_name)
  if @team_positions.get(key) is some(team) { return :team(team) }
  if key != name_key("BYE") { :unknown } else if @has_byes { :bye } else { :bye_without_rules }
}

pub fn read(text: Str, rules: Rules) -> Roster {
  var roster = Roster { has_byes: rules.forfeits is not none }
  for row in sheet.read(name, text, ["team", "bowler", "starting average"]).rows { roster.add(row) }
  roster
}

fn Roster.add(edit self, row: Row) {
  bowler_name = row.text("bowler")
  if @bowler_positions.has(name_key(bowler_name)) {
    fail row.problem("{bowler_name} is listed twice, and each bowler needs a name of their own")
  }

  team: Size? = if row.get("team") is some(team_name) { @add_team(team_name, row) } else { none }
  @bowler_positions[name_key(bowler_name)] = @bowlers.size
  @bowlers.push(Bowler { name: bowler_name, team, starting_average: row.score("starting average") })
}

// Returns the team's position, whether or not it's new.
fn Roster.add_team(edit self, team_name: Str, row: Row) -> Size {
  match @meaning_of(team_name) {
    :team(team) => team
    :bye => fail row.problem(
      "a team can't be called \"{team_name}\", which stands for a bye in this league"
    )
    :bye_without_rules | :unknown => {
      team = @teams.size
      @team_positions[name_key(team_name)] = team
      @teams.push(team_name)
      @first_lines.push(row.line)
      team
    }
  }
}

// How many bowlers each team has.
pub fn Roster.team_sizes(self) -> List<Int> {
  claim result.size == @teams.size
  claim every team, size in result { size == @bowlers.count(member => member.team == team) }

  var sizes = List.filled(@teams.size, 0)
  for member in @bowlers {
    if member.team is some(team) { sizes[team] += 1 }
  }

  sizes
}

// A problem with a team, at the line of its first bowler.
pub fn Roster.team_problem(self, team: Size, message: Str) -> Problem {
  Problem { file: name, line: @first_lines[team], message }
}

// Returns the position of the team that's named in this column.
pub fn Roster.team_in(self, row: Row, heading: Str) -> Size {
  team_name = row.text(heading)
  :team(team) = @meaning_of(team_name) else fail no_such_team(row, team_name)
  team
}

pub fn no_such_team(row: Row, team_name: Str) -> Problem {
  row.problem("{name} has no team called \"{team_name}\"")
}

pub fn Roster.bowler_in(self, row: Row) -> Size {
  bowler_name = row.text("bowler")
  @bowler_positions.get(name_key(bowler_name))
    else fail row.problem("{name} has no bowler called \"{bowler_name}\"")
}
