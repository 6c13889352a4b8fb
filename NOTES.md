# Notes

## Open questions about the spec
Each has the answer that the program follows until the owner says otherwise.

- **What about a postponed match?** Scores that were added to an old week would change the handicaps, and perhaps the winners, of the weeks after it. So scores are refused while a match of an earlier week has none. The secretary moves a postponed match to the week in which it's bowled, and it uses that week's handicaps.
- **What if a match is added to an old week, with its scores?** It counts as a correction, and can change the handicaps and winners of later weeks. Nothing is kept between runs, so the program can't tell that the match is new. To warn of it, the program would have to save each week's results.
- **What if a postponed match is made up in a week when the same two teams meet anyway?** It's refused, since a row of scores couldn't say which of the two it's for. It has to be listed under another week. Allowing it would take a column that numbers the matches.
- **Should a slip that leaves a possible league be questioned?** It isn't. A percentage of 0.9 means 0.9%, and not 90%. A misspelled team in the roster is a new team. A stray comma shifts a row's cells unnoticed, if the last one lands in a column that's ignored. Warnings could catch some of these, but would sometimes be false.
- **Which total earns points?** Both each game's and the whole series', each with its own point value. Either value may be 0.
- **Does an absent bowler get a handicap?** Yes, worked out from their average and not from their absentee score. Even a team that's all absent can win, since the spec has no forfeits.
- **What if an average is above the base, or below the penalty?** The handicap is 0 in the first case, and the absentee score is 0 in the second. Neither is ever negative.
- **Can a substitute take over during a match?** No. A lineup is the same for the whole match, so a bowler who stops early is absent for the games that are left.

## Rules that must always hold
1. Adding new scores never changes who won an old match: a week's averages and handicaps come only from earlier weeks.
2. My average is my pins divided by my games, with the fraction dropped. Until I've bowled a game, it's my starting average.
3. My handicap is the league's percentage of what that average falls short of the base, with the fraction dropped again.
4. When I'm absent, my team gets my average less the penalty, and nobody's average changes.
5. The higher total, handicaps included, takes the points, and a tie splits them evenly. No point is lost or made up.
6. The standings list every team once, with all the points that it won, and never below a team that won fewer.
7. A missing, repeated or impossible score is reported, and never quietly decides a match.

## Other rules
- Names are matched without regard to case or to spaces at either end, and are printed as the roster first spells them. Headings and rule names also ignore underscores and spaces of any kind, including line breaks.
- Columns with other headings are ignored, and so is a row that's blank apart from those. A cell under no heading is refused.
- A column is refused if it's for a game that the rules don't have, or is a second one for a game. It's a game's if its heading is "game" and a number, even as in "Game #4", "Game (4)" or "game 04".
- A bowler may bowl in several matches in a week, for any team, but only once in each. Two teams meet at most once a week.
- A team with no matchup in a week gets no points, and scores for it are refused.
