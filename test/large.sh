#!/bin/sh
# Runs $PROGRAM on a league that's far larger than a real one: 200 teams of five, for 100 weeks.
set -eu
teams=200
weeks=100

cat > rules.csv <<END
rule,value
base,220
percentage,90
absent penalty,10
game points,2
series points,1
games per match,3
bowlers per team,5
END

awk -v teams=$teams -v weeks=$weeks '
  function game() { return rand() < 0.05 ? "A" : int(rand() * 301) }
  BEGIN {
    srand(1)
    print "team,bowler,starting average" > "roster.csv"
    print "week,team,opponent" > "matchups.csv"
    print "week,team,bowler,game 1,game 2,game 3" > "scores.csv"
    for (b = 0; b < teams * 5; b++) print "T" int(b / 5) ",B" b ",150" > "roster.csv"
    for (w = 1; w <= weeks; w++) {
      for (t = 0; t < teams; t += 2) print w ",T" t ",T" (t + 2 * w + 1) % teams > "matchups.csv"
      for (b = 0; b < teams * 5; b++)
        print w ",T" int(b / 5) ",B" b "," game() "," game() "," game() > "scores.csv"
    }
  }'

"$PROGRAM" . > out

# Every team is in the standings, and each match gave out its 7 points.
found=$(awk '/^[0-9]+ +T/ { teams++; won += $3 } END { print teams, won }' out)
expected="$teams $((teams / 2 * weeks * 7))"
[ "$found" = "$expected" ] || { echo "expected $expected, but got $found"; exit 1; }

# The same league, where any absence is a forfeit and each week's first match becomes two byes.
printf 'legal lineup,5\ntarget margin,10\n' >> rules.csv
awk -F, '$2 == "T0" { print $1 ",T0,BYE"; print $1 ",BYE," $3; next } { print }' matchups.csv > byes
mv byes matchups.csv
"$PROGRAM" . > out

# Every team had 7 points at stake each week, and each point was either won or unearned.
found=$(awk -v stake=$((weeks * 7)) '
  /^[0-9]+ +T/ { teams += ($3 + $4 == stake); points += $3 }
  /^Unearned points:/ { points += $3 }
  /^BYE:/ { byes++ }
  END { print teams, points, byes }' out)
expected="$teams $(((teams / 2 + 1) * weeks * 7)) 2"
[ "$found" = "$expected" ] || { echo "with byes, expected $expected, but got $found"; exit 1; }

# The same league again, with its ties broken on scratch pins.
mv out by_pins
echo 'tiebreak,scratch pins' >> rules.csv
"$PROGRAM" . > out

# No team's points or pins have changed, and nor has anything below the standings.
unranked() {
  awk '/^[0-9]+ +T/ { print $2, $3, $4, $5 }' "$1" | sort
  sed -n '/^Unearned points:/,$p' "$1"
}
unranked by_pins > before
unranked out | diff before -

# Each team has the pins of the games that it didn't forfeit, and the teams are in order.
awk -F, '
  NR > 1 {
    for (g = 4; g <= 6; g++) {
      game = $2 "," $1 "," g
      if ($g == "A") forfeited[game] = 1; else pins[game] += $g
    }
  }
  END {
    for (game in pins) if (!(game in forfeited)) { split(game, of); scratch[of[1]] += pins[game] }
    for (team in scratch) print team, scratch[team]
  }' scores.csv | sort > scratch
awk '/^[0-9]+ +T/ { print $2, $6 }' out | sort | diff scratch -
awk '/^[0-9]+ +T/ { print $3, $6, $5 }' out | LC_ALL=C sort -c -k1,1nr -k2,2nr -k3,3nr
