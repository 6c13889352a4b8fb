# league

This program is for the secretary of a bowling league. It reads the league's rules, roster, matchups and scores from four CSV files, and prints a week's standings, match points, averages and handicaps. A handicap is a bonus that's added to each game so that weaker bowlers can compete, and it comes only from earlier weeks' scores.

## An example
From the top of this project, build the program once, and then run it on the league in [example/](example):

    stet release -o out/league
    out/league example

The report begins with the standings:

    WEEK 2
    Handicap: 90% of 210. Absent (a): average less 10. Points: 2 a game, 1 a series.

    STANDINGS
    Place  Team         Won  Lost  Pins
    1      Split Ends    10     4  2481
    2      Alley Cats     8     6  2465
    3      Pin Pals       6     8  2467
    4      Spare Parts    4    10  2458

[The rest of it](test/example.out) shows each of the week's matches game by game, and everyone's average and handicap for the next week.

Teams are ranked by points won, and then by Pins, which include handicaps and absentee scores. Teams that are level on both share a place. A league can also [break ties on scratch pins](#scratch-pins).

## Running your league
Before the season, copy example/ to a folder of your own, such as my-league. Put your league in [its files](#the-files), and leave only the headings in scores.csv. You can use a text editor, or a spreadsheet if you save as CSV UTF-8.

Then do this each week:
1. Check that the week's matches are in matchups.csv, and that any new bowler is in roster.csv.
2. Add a row to scores.csv for each bowler in each match, with `A` for a game that they missed. Keep the earlier weeks' rows, since the program remembers nothing between runs.
3. Run `out/league my-league`, which reports on the latest week that has scores. To see an earlier week, add an option such as `--week 1`.
4. If it finds a mistake, it says where that is and prints no report. Mend the file, and run it again.

**Don't bring a starting average up to date during the season.** The program works out everyone's current average itself. It uses the starting average for the weeks until they've bowled, so changing that rescores those old matches, with no warning. In example/, changing Ann Lee's from 165 to 169 turns the Alley Cats' 6–1 win in week 1 into a 1–6 loss.

The program exits with 1 for a mistake in the files, with 2 for a wrong option or a file that can't be read, and with 3 if the report can't be written. A file that's a link out of the league's folder can't be read, so put a copy there. A link to the folder, or within it, works.

## The files
Each file begins with a row of headings.

| File | Headings | What a row holds |
|-|-|-|
| rules.csv | rule, value | One of the rules below. |
| roster.csv | team, bowler, starting average | A bowler. Leave the team blank for a substitute. |
| matchups.csv | week, team, opponent | A match or a bye, which may be still to come. |
| scores.csv | week, team, bowler, game 1, game 2, … | One bowler's games in one match. A game is 0 to 300, or `A` for absent. |

| Rule | Meaning | Values |
|-|-|-|
| base, percentage | A handicap is this percentage of what an average falls short of the base. | 0 to 300; 0 to 1000 |
| absent penalty | An absentee scores their average less this, and keeps their handicap. | 0 to 300 |
| game points, series points | These go to the higher total in each game, and over all the games. A tie splits them. | 0 to 1,000,000 |
| games per match, bowlers per team | Each team needs exactly this many rows in a match, counting absentees. | 1 or more |
| legal lineup | A team forfeits each game in which fewer of its bowlers than this have a score. | 1 to the bowlers per team |
| target margin | A target counts each bowler's average less this. | 0 to 300 |
| tiebreak | This first separates teams that are level on points. If it's left out, it's `pins`. | `pins` or `scratch pins` |

The percentage and the points may have two decimal places. A league gives both a legal lineup and a target margin, or neither.

- **A substitute** is on the roster, and their scores name the team that they bowled for, in place of the missing bowler's row.
- **An empty place on a team** can be a made-up bowler, such as "Vacant", who is always absent. Two empty places in one match need two names, even on opposite teams.
- **A postponed match** has to be moved, in matchups.csv, to the week in which it's bowled, and uses that week's handicaps. If a team then has two matches in that week, add an `opponent` column to scores.csv, and fill it in for that team's rows.
- **A correction** to an old week, a starting average or a rule can change old results with no warning, since the whole season is worked out afresh on each run. So can a match that's added to an old week in both matchups.csv and scores.csv. A changed rule, even the tiebreak, applies from week 1.

## Slips that are refused
Each of these exits with 1 and prints no report, whichever week is asked for.

- **Zeros that hold a place.** A team's rows in a match or a bye are refused if they have at least one score, and every score is 0. An `A` isn't a score. Enter `A` for an absence, and leave out a match that isn't bowled yet. Any other 0 counts.
- **Another team's bowler as an absentee.** A row that's all `A`s is refused if the roster puts its bowler on another team, and they have a score for that team in the same week. Any other absentee is accepted.
  - The roster has no dates, so this also refuses the old row of a bowler who was absent for one team, bowled for another that week, and has since joined that other team. To get round it, add a made-up bowler to the roster, with no team, and put their name in that row. Give them the average that the row used as their starting average. It's under Avg in that week's match, in a report from before the move.
- **A slip in a team's name.** Once matchups.csv has any row, a team is refused if it's in no matchup and has fewer bowlers on the roster than the bowlers per team. Names are matched without regard to case, but the Turkish dotted and dotless i aren't matched across case, so `IŞIK` isn't `Işık`. An invisible direction mark also makes a different name.
- **A cell with both a line break and a comma,** in any file, even in a heading or a column that's ignored. That's what two stray `"`, such as ditto marks, make of the rows between them. A cell may have either one without the other, so a `"` that ends one line and another in the first cell of the next aren't always noticed.

## Byes and forfeits
These are only for a league that has a legal lineup and a target margin, such as [example-byes/](example-byes). In any other league, even a team that's all absent can win, and `BYE` is an ordinary name.

- **A forfeited game** earns the team no points and no pins, and its total is shown as `F`. What was bowled in it still enters the averages. A team forfeits the series only if it forfeits every game. Enter a team that stays home with `A`s.
- **A target** takes the place of an opponent that forfeits a game or the series, unless the team forfeits it too. A game's target adds up each bowler's average less the margin (never below 0) and their handicap, absentees included. The series target is that times the games per match, even if the team forfeited some of them. Reaching a target earns all of its points, and falling short earns none.
- **A bye** is a matchup with `BYE` as its team or its opponent, so no team can have that name. Enter the team's scores as usual, and it bowls against targets, as if its opponent had forfeited everything. A team may have one bye a week. If it has a match too, put `BYE` in the `opponent` column of the bye's rows.
- **Unearned points** are those that nobody won, and the season's are shown under the standings. A team's Lost is all that it had at stake, less what it won.

## Scratch pins
With `tiebreak,scratch pins` in rules.csv, teams are ranked by points won, then by scratch pins, and then by Pins. They share a place only if they're level on all three. The report names the tiebreak, and the standings get a `Scratch` column.

A team's scratch pins are those that were bowled for it in its matches and byes so far, with no handicap. A substitute's go to the team that they bowled for. An `A` adds nothing, and nor does a game that the team forfeited.

## What's proved, and what's only tested
The calculations are proved for every league, in runs that don't crash. Reading the files and printing the report are only tested. A bye counts as a match here.

**These are proved:**
- **Old matches stay as they were** when rows are added to scores.csv, if it's accepted before and after, and the other three files are unchanged.
- **Rows that were read are refused for just these reasons:** a bowler is in a match twice, a team has the wrong number of rows in a match that has any, a match has no scores though a later week does, zeros hold a place, or an absentee bowled for their own team, as described above. Otherwise each row counts once, in its own match.
- **A team with no matchup and too few bowlers is refused,** once there are matchups. That check refuses no other team.
- **Averages and handicaps follow the rules.** A match uses each bowler's pins over their games in earlier weeks, or their starting average if there are none. Absences don't count, and the fraction is dropped from the average and again from the handicap.
- **Totals, forfeits, targets, points and scratch pins follow the rules.** A forfeited game earns nothing. The points won and the unearned points add up to all that was at stake.
- **The standings list every team once,** with its totals up to the chosen week, in order of points won and then the league's tiebreak. The tiebreak changes no points, pins, averages or handicaps.
- **The code that prints the report is given what was read,** with all the accepted matches. No matchup is given another's result.

**These are only tested:**
- The files are read correctly, including names, `BYE` and which match a row is for. Bad cells, stray quotes and links out of the folder are refused. A game's range of 0 to 300 is also checked on every run.
- Old matches also stay as they were when bowlers, teams or later weeks' matchups are added.
- The Place column has the right numbers, and teams that share a place are in the roster's order.
- The report shows the right week, with each result found and each number beside the right name. Its layout, each bowler's series, the Handicap row, the messages and the exit codes are right.

Nothing can notice a typo that leaves a possible score.

## For programmers
`stet prove --thorough` checks the proofs, and `stet test --thorough --scripts` runs the tests. [NOTES.md](NOTES.md) has the rules that a change has to keep.

The command starts in src/main.stet, and a module's own tests are beside it. The tests in src/command/ run the whole command, with a file for each subject. Many of them compare it with a slow, plain model (src/model.tests), on random leagues and on damaged files. The scripts in test/ run the built program.
