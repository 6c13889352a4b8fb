import ./samples { forfeit_rules, small_roster_file, usual_rules }
import ./sheet { problem_from }

fn problem_with(extra_row: Str, rules: Rules = usual_rules) -> Text {
  problem_from(() => read("{small_roster_file}\n{extra_row}", rules))
}

test "a team keeps its first spelling, and its bowlers needn't be listed together" {
  roster = read(small_roster_file, usual_rules)
  expect roster.teams == ["Aces", "Bears", "Cats"]
  expect roster.bowlers[3] == Bowler { name: "Al", team: 0, starting_average: 120 }
}

test "a name can't be used twice, however it's typed" {
  expect problem_with("Aces,{each("Zoë", "ZOË", "Zoe\u{308}")},100").contains("is listed twice")
}

test "a bowler with no team is a substitute, and adds no team to the league" {
  roster = read("{small_roster_file}\n,Di,100", usual_rules)
  expect roster.bowlers[4].team is none
  expect roster.teams.size == 3
}

test "each bowler needs a name and a starting average" {
  expect problem_with("Aces,,100") == "roster.csv, line 6: the bowler column is blank"
  expect problem_with("Aces,Di") == "roster.csv, line 6: the starting average column is blank"
}

test "a team can be called BYE only in a league that has no byes" {
  team = each("BYE", "bye")
  expect problem_with("{team},Di,100") == "no problem"
  expect problem_with("{team},Di,100", forfeit_rules)
    == "roster.csv, line 6: a team can't be called \"{team}\", which stands for a bye in this league"
  expect problem_with("Bye Bye,Bye,100", forfeit_rules) == "no problem"
}
