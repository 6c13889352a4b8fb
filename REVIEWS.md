# Reviews

## 2027-01-06, after the scratch-pin tiebreak
**No bug found.**

### What was tried
- 2,000 random leagues against a separate model, under both tiebreaks and for every scored week. They had many ties, substitutes, forfeits, byes, several matches in a week, partly scored weeks, shuffled rows and rules at their limits. All 9,530 reports agreed in every word and number. Spacing wasn't compared.
- Odd text: spellings of the tiebreak, byte-order marks, line endings, other encodings, quotes, accents, control characters, names that look alike, and huge or oddly written numbers.
- Files that were empty, cut short, doubled, linked or replaced by the report, wrong options, and a full disk.
- 1,001 teams for 100 weeks, which is 500,500 rows of scores. It took 1.6 s.

### For the owner to decide
1. **Leaving forfeited games out of scratch pins can decide a place.** This is the open question in NOTES.md. In example-byes, set the legal lineup to 2 and the tiebreak to `scratch pins`, and make the season just one bye each for Owls and Foxes. Owls bowl `140,140,140` and `140,140,A`, and Foxes bowl six games of 100. Neither wins a point. Foxes are first, 600 to 560, though Owls knocked down 700. Should those pins count?
2. **Ditto marks in a notes column can hide rows, with no warning.** If a lone `"` is typed in a text editor, CSV takes everything up to the next one as a single note. Should a note that holds what looks like a row be refused? With a `notes` column added to example/:
   - In rules.csv, `bowlers per team,2,"` and then `tiebreak,scratch pins,"` give a report without the tiebreak.
   - In scores.csv, a `"` on lines 9 and 17 hides all of week 2, and the report is week 1's. Hiding only part of a match is refused.
3. **A file that's cut inside its last score is accepted.** Without its last two bytes, example/scores.csv gives Sam Reed 17 for 171, and a handicap of 89. README.md says that a possible score can't be questioned. Is a missing final line break worth a warning?
4. **A file that's a link to somewhere outside the league's folder is refused,** as a roster shared by two leagues would be. It exits with 2 and "access is denied", after advice about package.stet that a secretary can't use. A link to the folder, or within it, works. Should such links be followed?

### Gaps that the owner has already accepted
Each is as NOTES.md says, and gives no warning. These are on example/.
- With a `notes` column, typing Ann Lee's 171 as `17,1` turns week 1's 6–1 win into a 0–7 loss. Likewise `game points,0,5` is read as 0.
- A percentage of `.9` is 0.9%, which reorders the standings.
- `Ally Cats` in one row of the roster makes a fifth team.
- Adding a week 1 match in which Alley Cats bowl 120s and Split Ends 200s turns their week 2 result from 2–5 into 7–0.

## 2027-01-06, a second look, where the review above didn't go
**No bug found.**

### What was tried
- 400 random leagues that grew for six weeks, gaining teams, bowlers and matchups, with bowlers changing teams and week numbers skipped. After each week, every week so far was run again. In all 8,400 reports, the matches kept their numbers.
- The spacing of those reports. The columns lined up, with wide characters, emoji, combining accents, long names, 11 games a match and a million points a game. The files had their columns in any order, and names with commas and quotes.
- What a spreadsheet leaves: semicolons, tabs, a `sep=` line, a title row, repeated headings, formulas, `#REF!`, `171.0`, and next week's rows with blank games. Each was refused. Empty columns at the end were accepted.
- Odd folder names and paths, one league inside another, and a folder in a file's place. With scores.csv being replaced by renames during 1,000 runs, each run gave the old report or the new one.
- Large leagues of other shapes: 20,000 weeks, 20,000 teams, 5,000 bowlers a team and 5,000 games a match. The slowest took 4 s. The largest whole number, as a week or in a rule, caused no panic.

### For the owner to decide
These are on example/, and none gives a warning.
1. **Anyone on the roster can be a team's absentee, and that can win points.** In week 2, replace Sam Reed's row with `2,Spare Parts,Ken Ito,A,A,A`, and Spare Parts lose 0–7. Name Carla Diaz there instead, who bowled for Split Ends that week, and they lose only 3–4. She's shown as `(sub)`. Should a substitute who bowls no game be questioned? Refusing that would also refuse the old rows of a bowler who has since changed teams.
2. **Zeros that hold a place for next week count as games.** Add `0,0,0` in week 3 for the four bowlers of Alley Cats and Spare Parts. The report is then week 3's, and Spare Parts win 7–0 on handicap and go from last to first. Is a match in which nobody knocked down a pin worth a warning?
3. **A name that looks right can make a second team.** With Alley Cats renamed `Işık`, and written in its Turkish capitals, `IŞIK`, in Raj Patel's roster row, the standings get a fifth team and he becomes a substitute. NOTES.md says that case is ignored, and that holds for German and Greek, but not for the Turkish i. An invisible direction mark (U+200F) after `Alley Cats` in that row also makes a fifth team, so the name is listed twice. With that mark in every file, the match's heading has `Alley Cats�`. No points change. Should such names match?

### Gaps that the owner has already accepted
Each is as README.md or NOTES.md says. These are on example/, and only the last gives a message.
- Bringing Ann Lee's starting average up to date, from 165 to the report's 169, turns week 1's 6–1 win into a 1–6 loss, and Alley Cats fall from second to last.
- Typing Zoë Marsh for Ann Lee in week 2 puts her in both of that week's matches, and turns Alley Cats' 2–5 into 7–0.
- Without the rules for forfeits, Alley Cats can all be absent in week 2 and win 7–0, if Carla Diaz bowls 170s.
- A fourth game's scores are ignored under `Gm 4`, `G4`, `4th game` or `Game No. 4`.
- Two teams can't meet twice in a week, so a postponed match can't be made up in the week of their rematch.
