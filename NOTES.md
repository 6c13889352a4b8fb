# Notes

## Rules that must always hold
1. Adding new scores never changes an old forfeit, target or result: a week's averages and handicaps come only from earlier weeks.
2. My average is my pins divided by my games, with the fraction dropped. Until I've bowled a game, it's my starting average.
3. My handicap is the league's percentage of what that average falls short of the base, with the fraction dropped again.
4. When I'm absent, my team gets my average less the penalty, unless it forfeits that game, and nobody's average changes.
5. Where neither team forfeits, the higher total, handicaps included, takes the points, and a tie splits them evenly.
6. A team never gets a point or a pin from a game that it forfeited.
7. The standings list every team once, with all the points that it won, and never below a team that won fewer. Those points and the unearned points add up to all that was at stake.
8. The tiebreak only orders teams that are level on points, and never changes anyone's points, average or handicap. Under `scratch pins`, the one with more scratch pins is always placed higher.
9. A missing, repeated or impossible score is reported, and never quietly decides a match.
10. No row that I typed is ever silently swallowed by another row's cell, with one limit: a cell may have a line break if it has no comma. So a `"` that ends one line and another in the first cell of the next join those two rows. That goes unnoticed if the first line is the headings, or if all the second row's cells then fall in ignored columns.

## Other rules
- Names are matched without regard to spaces at either end, and are printed as the roster first spells them, less any invisible direction marks. Headings, rule names and the tiebreak's value ignore case, underscores and spaces of any kind, including line breaks.
- A cell is tested for a line break and a comma as it's written, before the spaces at its ends are dropped. A line break there is a line feed or a carriage return.
- Columns with other headings are ignored, and so is a row that's blank apart from those. A cell under no heading is refused. So is a column for a game that the rules don't have, or a second one for a game. It's a game's if its heading is "game" and a number, even as in "Game #4", "Game (4)" or "game 04".
- A link that leaves the league's folder is refused even if it comes back in, as `../league/copy.csv` does. If a link's full path is in another folder of the same name, and this folder has that file too, the runtime's paragraph about settings comes before the advice. Telling that from a link within the folder would take access outside it.
- A typo that leaves a possible league isn't questioned. A percentage of 0.9 means 0.9%, and a stray comma can shift a row's last cell into a column that's ignored.
- Two teams meet at most once a week, even to make up a postponed match.
- A bowler may be in several of a week's matches and byes, for any team. Two teams' byes count as separate matches.
- A lineup is the same for the whole match, so a bowler who stops early is absent for the games that are left.
- A team with neither a match nor a bye in a week gets no points, and scores for it are refused. A match or a bye has nothing at stake until it has scores.
- An absent bowler's handicap comes from their average, and not from their absentee score. Neither a handicap nor an absentee score is ever below 0.
- Teams that share a place are in the order in which the roster first names them.
