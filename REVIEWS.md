# Reviews

## 2027-01-09, at 90cf374

### What was tried
- 200 drawn sheets, with ties, negative scores, split groups and third readings, against a separate model in exact fractions. The leans and counts agreed. So did the borderline list, the due essays, the proposals and 10,920 saved rows, given the verdicts on the screen. The margins and the circles were only read.
- Odd numbers, names, quotes, separators and encodings; files cut short, doubled or without headings; and the saved file loaded as each of the three inputs.
- Saving to links, folders, pipes, a full device and other names of the loaded files. No loaded file was changed.
- 6,400 bursts of keys, in windows from 1 by 1 to 200 by 60, with no panic. 100,000 essays with 300 markers load and save in 0.7 s.

### Bugs
**1. With `--third` given twice, the first file is dropped without a word, and wrong grades are saved.** Third readings come back in batches, so a second file is likely. With the scores' headings, let first.csv have `E066,Juha,7,7,7,7`, and second.csv `E018,Juha,9,9,9,9`.

    tmp/main examples/scores.csv --grades examples/grades.csv --third first.csv --third second.csv --save final.csv

- Right: both files count, and the row is `E066,32,32,28,30,6,`, as it is with first.csv alone. Or else the run is refused. Rule 7 says that no row is dropped without her being told.
- Seen: it opens as usual and saves `E066,32,32,,32,7,`, a grade too high, with no note. A due essay in the first file goes back to `waiting`. The first file needn't even exist.
- With `--save first.csv`, it also replaces those third readings with the grades, against rule 1.

**2. A comma file with a tab after each comma loads with the commas in its names.** This one is small. Put a tab after each comma of examples/grades.csv, as when lining it up by hand, and save.

- Right: `E002,37,37,,37,7,`, since the grade is 7 and spaces around a cell are dropped. Or else the file is refused. NOTES.md allows a split at tabs, but nobody wants a grade called `7,`.
- Seen: every grade has a comma after it, on the screen and in the file: `E002,37,37,,37,"7,",`. Scores written that way load too, with the essay E1 saved as `"E1,"`.

### For the owner to decide
These follow the written rules, but could hurt. Each was tried, with the example's files and no third readings unless it says otherwise.

1. **Should `--save` show the warnings about the grades?** They're only on the `b` and `t` pages, so someone who saves and quits never sees them. With the grades' columns swapped, all 138 essays are saved with the grade 53, and the markers' page just says "Saved 138 essays, 0 of them waiting". Likewise, with the grades `E,` `M,39` `C,32` `B,25` `A,18` `I,0`, the first row is taken for headings, and the best essays are saved as M.
2. **Should numbered grades have to rise with their marks?** With `8,39` typed as `8,93`, nobody is saved with an 8, and 86 essays with a 7 where there were 44. No page warns of it.
3. **Should grades be saved while a slip is hiding verdicts?** With the first score on line 2 typed as 777, all 18 waiting essays are saved with a grade and no note. The markers' page warns of the slip, but the file only marks E001.
4. **Should an essay say so when it couldn't be judged?** With Mikko typed as Miko on E018, that's a new marker with too few essays. So E018 stops waiting, and is saved with an 8 and no note, though its estimate was a 7. The only signs are Miko's row among the markers, and the count above the borderline list.
5. **Should a total that the rule can't find be saved?** With two more columns, Pisteet for the total and Arvosana for its grade, 127 essays are saved with a 10. The only warning is on the `b` and `t` pages, and blames the grades. A total beside a single criterion doubles every mark too.
6. **Should `--save` replace a file that it didn't write?** If `--save third.csv` is typed for `--third third.csv`, the third readings are lost without a question.
7. **Should names be protected from the spreadsheet?** The essay `=1+1` is saved as it is. This is the open question in NOTES.md.
