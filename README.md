# league

Works out a bowling league's averages, handicaps, match points and standings from four CSV files.

    stet release -o out/league    # builds it
    out/league example            # the report for the latest week that has scores
    out/league example --week 1   # an earlier week's report

The report has the standings, each of the week's matches game by game, and everyone's average and handicap for the next week ([a sample](test/example.out)). Teams are ranked by points won, and then by total pins with handicap. Teams that are level on both share a place.

It exits with 1 for a mistake in the files, and says where that is. It exits with 2 for a wrong option or a file that can't be read, and with 3 if the report can't be written.

## The files
Copy [example/](example) and edit it in a spreadsheet (save as CSV UTF-8) or a text editor.

| File | Columns | A row for each |
|-|-|-|
| rules.csv | rule, value | rule below |
| roster.csv | team, bowler, starting average | bowler. Leave the team blank for a substitute. |
| matchups.csv | week, team, opponent | match, including any that are still to come |
| scores.csv | week, team, bowler, game 1, game 2, … | bowler in each match. A game is 0 to 300, or `A` for absent. |

| Rule | Meaning | Values |
|-|-|-|
| base, percentage | A handicap is this percentage of what an average falls short of the base. | 0 to 300; 0 to 1000 |
| absent penalty | An absentee scores their average less this, and keeps their handicap. | 0 to 300 |
| game points, series points | For the higher total in each game, and over all the games. A tie splits them. | 0 to 1,000,000 |
| games per match, bowlers per team | Each team needs exactly this many rows in a match, counting absentees. | 1 or more |

The percentage and the points may have two decimal places.

- **A substitute** is on the roster, and their scores name the team that they bowled for, in place of the missing bowler's row.
- **An empty place on a team** can be a made-up bowler, such as "Vacant", who is always absent.
- **A postponed match** has to be moved, in matchups.csv, to the week in which it's bowled. If a team then has two matches in that week, add an `opponent` column to scores.csv, and fill it in for that team's rows.
- **A correction** to an old week, a starting average or a rule can change old results, since the whole season is worked out afresh on each run.

## What's proved, and what's only tested
These are proved of the calculation, for any league:
- Adding a match changes no total and no point in a match of the same week or an earlier one.
- The average that's used in a match is the bowler's pins over their games in earlier weeks, with the fraction dropped, or their starting average if there are none. Absences enter no average.
- A handicap is the percentage of that average's shortfall, with the fraction dropped. A lower average never gets a smaller one.
- A team's total is its scores, absentee scores and handicaps. The higher total takes the points of a game or a series, a tie halves them, and the two teams' shares add up to what was at stake.
- Given each match's points, the ranking lists every team once, with the sum of its points, and never below a team with fewer.

Reading the files, gathering each match's points for the ranking, and printing the report are only tested, partly by comparing whole reports with a plain model's on generated seasons.

Each run checks that no score is missing, repeated or out of range, and that no match is left unscored in a week before the latest one. That last check is what stops a late score from changing the weeks after it. These checks are only tested too.
