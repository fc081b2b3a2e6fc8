# Reviews

## 2027-01-09, at 90cf374

### What was tried
- 200 drawn sheets, with ties, negative scores, split groups and third readings, against a separate model in exact fractions. The leans and counts agreed. So did the borderline list, the due essays, the proposals and 10,920 saved rows, given the verdicts on the screen. The margins and the circles were only read.
- Odd numbers, names, quotes, separators and encodings; files cut short, doubled or without headings; and the saved file loaded as each of the three inputs.
- Saving to links, folders, pipes, a full device and other names of the loaded files. No loaded file was changed.
- 6,400 bursts of keys, in windows from 1 by 1 to 200 by 60, with no panic. 100,000 essays with 300 markers load and save in 0.7 s.

### Bugs
**1. With `--third` given twice, the first file is dropped without a word, and wrong grades are saved.** Third readings come back in batches, so a second file is likely. With the scores' headings, let first.csv have `E066,Juha,7,7,7,7`, and second.csv `E018,Juha,9,9,9,9`.

    tmp/main examples/scores.csv --grades examples/grades.csv --third first.csv --third second.csv --save final.csv

- Right: both files count, and the row is `E066,32,32,28,30,6,`, as it is with first.csv alone. Or else the run is refused. Rule 7 says that no row is dropped without her being told.
- Seen: it opens as usual and saves `E066,32,32,,32,7,`, a grade too high, with no note. A due essay in the first file goes back to `waiting`. The first file needn't even exist.
- With `--save first.csv`, it also replaces those third readings with the grades, against rule 1.

**2. A comma file with a tab after each comma loads with the commas in its names.** This one is small. Put a tab after each comma of examples/grades.csv, as when lining it up by hand, and save.

- Right: `E002,37,37,,37,7,`, since the grade is 7 and spaces around a cell are dropped. Or else the file is refused. NOTES.md allows a split at tabs, but nobody wants a grade called `7,`.
- Seen: every grade has a comma after it, on the screen and in the file: `E002,37,37,,37,"7,",`. Scores written that way load too, with the essay E1 saved as `"E1,"`.

### For the owner to decide
These follow the written rules, but could hurt. Each was tried, with the example's files and no third readings unless it says otherwise.

1. **Should `--save` show the warnings about the grades?** They're only on the `b` and `t` pages, so someone who saves and quits never sees them. With the grades' columns swapped, all 138 essays are saved with the grade 53, and the markers' page just says "Saved 138 essays, 0 of them waiting". Likewise, with the grades `E,` `M,39` `C,32` `B,25` `A,18` `I,0`, the first row is taken for headings, and the best essays are saved as M.
2. **Should numbered grades have to rise with their marks?** With `8,39` typed as `8,93`, nobody is saved with an 8, and 86 essays with a 7 where there were 44. No page warns of it.
3. **Should grades be saved while a slip is hiding verdicts?** With the first score on line 2 typed as 777, all 18 waiting essays are saved with a grade and no note. The markers' page warns of the slip, but the file only marks E001.
4. **Should an essay say so when it couldn't be judged?** With Mikko typed as Miko on E018, that's a new marker with too few essays. So E018 stops waiting, and is saved with an 8 and no note, though its estimate was a 7. The only signs are Miko's row among the markers, and the count above the borderline list.
5. **Should a total that the rule can't find be saved?** With two more columns, Pisteet for the total and Arvosana for its grade, 127 essays are saved with a 10. The only warning is on the `b` and `t` pages, and blames the grades. A total beside a single criterion doubles every mark too.
6. **Should `--save` replace a file that it didn't write?** If `--save third.csv` is typed for `--third third.csv`, the third readings are lost without a question.
7. **Should names be protected from the spreadsheet?** The essay `=1+1` is saved as it is. This is the open question in NOTES.md.

## 2027-01-09, at 61b6fd0
The code is as it was for the review above, so its two bugs are still open. This one looked at the statistics and the inner pages.

### What was tried
- 289 drawn sheets, with loosely linked teams, against a separate model that refits without each essay and finds circles by trying every cut. All 8,411 rows of markers, criteria and colleagues agreed in their averages, leans, margins and verdicts. So did 3,656 pairs of scores, their chains and the essays that they opened. The model took the margin's formula from the program, so this checks only the arithmetic.
- What the margin promises, on simulated fair markers: all paired with all, in a ring, a line and a star, with a slip, and with one erratic marker. At most 6% got a verdict, except in the bug below.
- Keys typed ahead, scrolling, widths from 60 to 124, long names, the help in a short window, signals, a closed terminal and files from pipes. Line numbers were right after blank lines and cells of two lines.
- 1,000 markers with 30,000 essays, and a ring of 300 with 100,000. No key took more than 0.6 s.

### Bug
**Fair markers are called strict or generous far more often than one in twenty, if an erratic colleague is what links their teams.** README.md and the help both give that rate, and call the margin 95%. Take these 100 essays, with the headings `Essay,Marker,Score`, and the example's grades:

| Readers | Essays | Their two scores, by turns |
|-|-|-|
| A and B | 40 | 30 and 31, then 31 and 30 |
| C and D | 40 | 30 and 31, then 31 and 30 |
| A and Z | 10 | 30 and 37, then 30 and 27 |
| C and Z | 10 | 30 and 23, then 30 and 33 |

- Right: no verdict. Only Z's 20 essays say how the two teams differ, and on those alone the program gives A `-2.00 ±2.77 unclear`. That A agrees with B can't show that they're both strict.
- Seen: A is `-2.00 ±1.12 strict`, B is strict too, and C and D are generous. All 40 of A and B's essays are on the borderline list as "both strict", and are saved as `waiting`, with no grade. There's no warning.
- It isn't just that sheet. I drew 150 schools at a time, in which nobody leans, with two teams of three. Teammates share 30 essays a pair, and Z shares 5 with each of the six. Their scores have a standard deviation of 1.5 around the essay's worth. If Z's have too, 4% of the six get a verdict. If Z's have 3, it's 12%, and at 4.5 it's 23%.

### For the owner to decide
Each was tried. They follow the written method, but could hurt.

1. **Does rule 5 cover a colleague who avoids high and low scores?** Let A and B mark alike, sharing 10 essays at 34 and 35 by turns. C gives 23 or 24 to 20 weak essays that A gives 20, and 46 or 47 to 20 strong ones that B gives 50. Then "A is strict, and received weaker work", and B is generous. Swap their piles, and the verdicts swap, so the pile alone decides. The method assumes that a marker leans equally on weak and strong essays, and README.md doesn't say so.
2. **Should one essay between two teams take away every verdict in both?** Load the example twice over, with other names in the copy, and 36 essays are waiting. Add one essay that Sanna and her copy both give 32. Now 16 markers have "thin chain", the borderline list is empty, and no essay is waiting. E018 is saved with an 8 and no note, though nothing new is known of its readers. Nothing points to the essay that did it.
3. **Should a name with a line break be refused?** Ditto marks typed in the third readings make one: `E003,Juha,9,9,9,9`, then `E066,",7,7,7,7`, then `E018,",9,9,9,9`. That's valid CSV, with the last two lines as one row, so it loads. E066 gets E018's scores and is saved with a 7 for its 6, and E018 stays waiting. The only sign is an odd reader's name on the `t` page.
4. **Should a file that mixes UTF-8 and Latin-1 be refused?** Joining two teachers' files can make one. With the example's lines from 242 on in Latin-1, Päivi becomes two markers, `PÃ¤ivi` and `Päivi`. The second has too few essays, so E121 stops waiting, and is saved with a 7 and no note.
