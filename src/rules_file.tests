import ./samples { usual_rules, usual_rules_file }
import ./sheet { problem_from }

fn problem_after(right: Str, wrong: Str) -> Text {
  problem_from(() => read(usual_rules_file.replace(right, wrong)))
}

test "each rule is read" { expect read(usual_rules_file) == usual_rules }

test "a percentage may have a sign, and it and the points may have decimals" {
  text = usual_rules_file.replace("90", "87.5%").replace("series points,1", "Series Points,0.5")
  expect read(text) == Rules { ..usual_rules, percentage: 87.5, series_points: 0.5 }
}

test "a missing, repeated or unknown rule is reported" {
  expect problem_after("base,200", "") == `rules.csv: the rule "base" is missing`
  expect problem_after("percentage", "base") == `rules.csv, line 3: the rule "base" is given twice`
  expect problem_after("base", "bass").starts_with(
    `rules.csv, line 2: the rule column has "bass", but needs one of these: base, percentage,`
  )
}

test "a value that's out of range is reported, and never rounded" {
  expect problem_after("200", each("301", "-1")).starts_with("rules.csv, line 2: the value")
  expect problem_after("90", each("-1", "1000.01", "66.667", "%"))
    .starts_with("rules.csv, line 3: the value")
  expect problem_after("penalty,10", "penalty,-10").starts_with("rules.csv, line 4: the value")
  expect problem_after("points,2", each("points,-2", "points,0.125", "points,1000001"))
    .starts_with("rules.csv, line 5: the value")
  expect problem_after("match,3", "match,0").starts_with("rules.csv, line 7: the value")
  expect problem_after("team,1", "team,0").starts_with("rules.csv, line 8: the value")
}

// These rows start on line 9, in a league with three bowlers per team.
fn problem_with(rows: Str) -> Text { problem_after("team,1", "team,3\n{rows}") }

test "a league may give a legal lineup and a target margin, in either order" {
  (lineup, margin) = (each(1, 3), each(0, 300))
  text = usual_rules_file.replace("team,1", "team,3") + each(
    "\nlegal lineup,{lineup}\ntarget margin,{margin}",
    "\nTarget_Margin,{margin}\nLegalLineup,{lineup}",
  )
  expect read(text) == Rules {
    ..usual_rules,
    bowlers_per_team: 3,
    forfeits: ForfeitRules { legal_lineup: lineup, target_margin: margin },
  }
}

test "one of the rules for forfeits needs the other" {
  expect problem_with("legal lineup,2") == `rules.csv: the rule "target margin" is missing`
  expect problem_with("target margin,10") == `rules.csv: the rule "legal lineup" is missing`
}

test "a legal lineup or a target margin that's out of range is reported" {
  lineup = each("0", "4", "1.5")
  expect problem_with("legal lineup,{lineup}\ntarget margin,10")
    == "rules.csv, line 9: the value column has \"{lineup}\", "
      + "but needs a whole number from 1 to 3, the bowlers per team"
  expect problem_with("legal lineup,2\ntarget margin,{each("-1", "301", "0.5", "")}")
    .starts_with("rules.csv, line 10: the value")
}

test "a tiebreak's value is matched as a rule's name is" {
  expect read("{usual_rules_file}\ntiebreak,{each("pins", " PINS_")}") == usual_rules
  value = each("scratch pins", "Scratch_Pins", "SCRATCHPINS", "scratch\u{a0}pins")
  expect read("{usual_rules_file}\n{each("tiebreak", "Tie Break")},{value}")
    == Rules { ..usual_rules, tiebreak: :scratch_pins }
}

test "any other tiebreak, even a blank one, is reported with the two that are allowed" {
  value = each("high game", "scratch", "scratch-pins", "_", "")
  expect problem_with("tiebreak,{value}")
    == "rules.csv, line 9: the value column has \"{value}\", "
      + `but needs "pins" or "scratch pins"`
  expect problem_with("tiebreak") == problem_with("tiebreak,")
}

test "a league has only one tiebreak" {
  expect problem_with("tiebreak,pins\ntie break,scratch pins")
    == `rules.csv, line 10: the rule "tiebreak" is given twice`
}
