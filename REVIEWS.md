# Reviews

## 2027-01-06, after the scratch-pin tiebreak
**No bug found.**

### What was tried
- 2,000 random leagues against a separate model, under both tiebreaks and for every scored week. They had many ties, substitutes, forfeits, byes, several matches in a week, partly scored weeks, shuffled rows and rules at their limits. All 9,530 reports agreed in every word and number. Spacing wasn't compared.
- Odd text: spellings of the tiebreak, byte-order marks, line endings, other encodings, quotes, accents, control characters, names that look alike, and huge or oddly written numbers.
- Files that were empty, cut short, doubled, linked or replaced by the report, wrong options, and a full disk.
- 1,001 teams for 100 weeks, which is 500,500 rows of scores. It took 1.6 s.

### For the owner to decide
1. **Leaving forfeited games out of scratch pins can decide a place.** This is the open question in NOTES.md. In example-byes, set the legal lineup to 2 and the tiebreak to `scratch pins`, and make the season just one bye each for Owls and Foxes. Owls bowl `140,140,140` and `140,140,A`, and Foxes bowl six games of 100. Neither wins a point. Foxes are first, 600 to 560, though Owls knocked down 700. Should those pins count?
2. **Ditto marks in a notes column can hide rows, with no warning.** If a lone `"` is typed in a text editor, CSV takes everything up to the next one as a single note. Should a note that holds what looks like a row be refused? With a `notes` column added to example/:
   - In rules.csv, `bowlers per team,2,"` and then `tiebreak,scratch pins,"` give a report without the tiebreak.
   - In scores.csv, a `"` on lines 9 and 17 hides all of week 2, and the report is week 1's. Hiding only part of a match is refused.
3. **A file that's cut inside its last score is accepted.** Without its last two bytes, example/scores.csv gives Sam Reed 17 for 171, and a handicap of 89. README.md says that a possible score can't be questioned. Is a missing final line break worth a warning?
4. **A file that's a link to somewhere outside the league's folder is refused,** as a roster shared by two leagues would be. It exits with 2 and "access is denied", after advice about package.stet that a secretary can't use. A link to the folder, or within it, works. Should such links be followed?

### Gaps that the owner has already accepted
Each is as NOTES.md says, and gives no warning. These are on example/.
- With a `notes` column, typing Ann Lee's 171 as `17,1` turns week 1's 6–1 win into a 0–7 loss. Likewise `game points,0,5` is read as 0.
- A percentage of `.9` is 0.9%, which reorders the standings.
- `Ally Cats` in one row of the roster makes a fifth team.
- Adding a week 1 match in which Alley Cats bowl 120s and Split Ends 200s turns their week 2 result from 2–5 into 7–0.
