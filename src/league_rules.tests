import ./samples { usual_rules }

test "a handicap drops its fraction" {
  expect usual_rules.handicap(150) == 45
  expect usual_rules.handicap(159) == 36                                // 36.9
  expect usual_rules.handicap(199) == 0                                 // 0.9
  expect Rules { ..usual_rules, percentage: 87.5 }.handicap(185) == 13  // 13.125
}

test "a handicap doesn't lose the pin that floating point would" {
  expect Rules { ..usual_rules, percentage: 70 }.handicap(110) == 63
}

test "an average at or above the base gets no handicap" {
  expect usual_rules.handicap(each(200, 201, 300)) == 0
}

test "an absentee scores their average less the penalty, but never less than 0" {
  expect usual_rules.absentee_score(150) == 140
  expect usual_rules.absentee_score(each(0, 9, 10)) == 0
}

test "one pin decides the points, and a tie splits them exactly" {
  expect points_won(2, 801, 800) == 2
  expect points_won(2, 800, 801) == 0
  expect points_won(1, 800, 800) == 0.5
  expect points_won(0.25, 800, 800) == 0.125
}
