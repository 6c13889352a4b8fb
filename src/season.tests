import ./league_rules { Score }
import ./samples { usual_rules }

fn ann_against_bob(week: Week, ann: Game, bob: Game) -> Match {
  Match {
    week,
    home: Lineup { team: 0, lines: [Line { bowler: 0, games: [ann, ann, ann] }] },
    away: Lineup { team: 1, lines: [Line { bowler: 1, games: [bob, bob, bob] }] },
  }
}

fn season_of(matches: [Match]) -> Season {
  Season.new(
    usual_rules,
    ["Aces", "Bears"],
    [
      Bowler { name: "Ann", team: 0, starting_average: 150 },
      Bowler { name: "Bob", team: 1, starting_average: 180 },
    ],
    matches,
  )
}

fn Season.averages_in(self, played: Match) -> List<Score> {
  away = played.away else panic("these tests have no byes")
  [@entries(played.week, played.home)[0].average, @entries(played.week, away)[0].average]
}

test "a week's averages come from earlier weeks, and leave out absences" {
  first = ann_against_bob(1, :bowled(100), :absent)
  second = ann_against_bob(2, :bowled(200), :bowled(120))
  third = ann_against_bob(5, :bowled(0), :bowled(0))
  season = season_of([third, first, second])
  expect season.averages_in(first) == [150, 180]
  expect season.averages_in(second) == [100, 180]
  expect season.averages_in(third) == [150, 120]
}

test "two matches in one week use the same averages" {
  early = ann_against_bob(1, :bowled(300), :bowled(300))
  late = ann_against_bob(1, :bowled(100), :bowled(128))
  season = season_of([early, late])
  (ann, bob) = season.outcomes(late)
  expect ann.series.total == 3 * (100 + 45)
  expect bob.series.total == 3 * (128 + 18)
  expect bob.points() == 7
}
