# Notes

## Rules that must always hold
1. Adding new scores never changes an old forfeit, target or result: a week's averages and handicaps come only from earlier weeks.
2. My average is my pins divided by my games, with the fraction dropped. Until I've bowled a game, it's my starting average.
3. My handicap is the league's percentage of what that average falls short of the base, with the fraction dropped again.
4. When I'm absent, my team gets my average less the penalty, unless it forfeits that game, and nobody's average changes.
5. Where neither team forfeits, the higher total, handicaps included, takes the points, and a tie splits them evenly.
6. The standings list every team once, with all the points that it won, and never below a team that won fewer.
7. A missing, repeated or impossible score is reported, and never quietly decides a match.
8. A team never gets a point or a pin from a game that it forfeited.
9. The points won and the unearned points add up to all that was at stake.
10. The tiebreak never changes anyone's points, average or handicap.
11. Under `scratch pins`, of two teams that are level on points, the one with more scratch pins is always placed higher.
12. No row that I typed is ever silently swallowed by another row's cell, with one limit: a cell may have a line break if it has no comma. So a `"` that ends one line and another in the first cell of the next join those two rows. That goes unnoticed if the first line is the headings, or if all the second row's cells then fall in ignored columns.

## Other rules
- Names are matched without regard to case or to spaces at either end, and are printed as the roster first spells them, less any invisible direction marks. Headings, rule names and the tiebreak's value also ignore underscores and spaces of any kind, including line breaks.
- A cell is tested for a line break and a comma as it's written, before the spaces at its ends are dropped. A line break there is a line feed or a carriage return.
- Columns with other headings are ignored, and so is a row that's blank apart from those. A cell under no heading is refused.
- A column is refused if it's for a game that the rules don't have, or is a second one for a game. It's a game's if its heading is "game" and a number, even as in "Game #4", "Game (4)" or "game 04".
- A link that leaves the league's folder is refused even if it comes back in, as `../league/copy.csv` does. If a link's full path is in another folder of the same name, and this folder has that file too, the runtime's paragraph about settings comes before the advice. Telling that from a link within the folder would take access outside it.
- A bowler may bowl in several matches in a week, for any team, but only once in each. Two teams meet at most once a week.
- A team with neither a match nor a bye in a week gets no points, and scores for it are refused.
- Scores are refused while a match or a bye of an earlier week has none. A postponed one is moved to the week in which it's bowled, and uses that week's handicaps. That can't be a week in which the same two teams already meet, or the team already has a bye.
- A match or a bye that's added to an old week, with its scores, is a correction. It can change later handicaps and winners, with no warning.
- A slip that leaves a possible league isn't questioned. A percentage of 0.9 means 0.9%, a misspelled team in the roster is a new team if it has enough bowlers or there are no matchups yet, and a stray comma can shift a row's last cell into a column that's ignored.
- An absent bowler's handicap comes from their average, and not from their absentee score. Neither a handicap nor an absentee score is ever below 0.
- A lineup is the same for the whole match, so a bowler who stops early is absent for the games that are left.
- Only a league with `legal lineup` and `target margin` has forfeits, targets and byes. In any other, even a team that's all absent can win, and `BYE` is an ordinary name.
- A team forfeits each game in which fewer of its bowlers than the legal lineup have a score, and the series if it forfeits every game. What they did bowl still enters their averages.
- If only its opponent forfeits a game or the series, a team bowls it against a target, and takes all of its points for reaching that or none for falling short. A game's target is each bowler's average less the margin (never below 0), plus their handicap, absentees included. The series target is that times the games per match, even if the team forfeited some of them.
- A bye counts as a match against an opponent that forfeits everything. Until it has scores, it has nothing at stake. Two teams' byes are separate matches, so one bowler may be in both.
- A team's Lost is all that was at stake in its matches and byes, less what it won.
- Any change of rules, including the tiebreak, applies from week 1. There's no starting week.
- A team's scratch pins are those that were bowled for it, by its own bowlers or by substitutes, in the games that it didn't forfeit, up to the report's week. Handicaps and absentee scores add nothing.
- Under `scratch pins`, teams are ranked by points won, then by scratch pins, and then by Pins. Teams that are level on all that they're ranked by share a place, and are in the order in which the roster first names them.
