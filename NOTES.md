# Notes

## Open questions
None.

## Rules that must always hold
1. The scores that teachers gave are shown as they gave them, beside any estimate.
2. My files are never changed. `--save` only replaces a file that is empty or holds saved grades, going by its first line. It never replaces the scores, the grades or the third readings of that run, under any name or link, whatever they hold. A save that fails leaves the old file whole.
3. No row or column of my file is dropped without my being told, and none is guessed at. If a row is wrong, I'm told which.
4. A column of the scores that adds up my other columns is never counted as a criterion, whatever it's called. That holds where there are two or more other scores, and it's the sum of them all in nine rows out of ten.
5. Two markers are compared only if a chain of shared essays connects them, and every comparison says exactly how many shared essays it has.
6. Nobody is called strict or generous on too few essays. So a verdict against the group also has to hold within the marker's circle, if that has anyone else in it.
7. Nobody is called strict just because they were given weaker essays.
8. A margin allows for the scatter of the essays that its estimate rests on, whoever read them.
9. The borderline list has every essay near a boundary that drew two strict or two generous readers, and no other.
10. The warning of a slip appears exactly when an essay stands out. No warning changes a score, estimate, verdict or listed essay.
11. No essay that is due or has a third reading is missing from the page of third readings.
12. A proposed reader is in the essay's group, hasn't read it, and is unclear or has the opposite verdict.
13. A third reading changes no lean, verdict, count of shared essays, proposal, borderline essay or warning of a slip.
14. The saved file has every essay just once, and each final mark and grade agrees with the screen. A waiting essay is never saved with a grade.
15. An essay whose reader can't be judged, and whose estimate earns another grade, is always saved with a third reading or a note.

## Other rules
**Loading**
- A file of third readings is split at whichever separator gives it the right headings. Otherwise a file is split at semicolons, tabs or bars if its first rows then end in numbers, even if some are mistyped, or else at commas if that gives a regular table. Failing that, the separator is guessed. A grade whose name has a semicolon, a tab or a bar is refused, since that's a sign of a wrong guess.
- Markers' names match whatever their case, but essays' names have to match exactly. Spaces around a cell are dropped. A third reader's name is shown as it's first spelled in the scores, or else in the third readings.
- A score has at most two decimal places, and is within a million of zero. It may be negative. A blank one is refused, and isn't read as 0. A total is the plain, unweighted sum of the criteria.
- An essay without two different readers in the scores is named by its first row, and the file is refused. If it has three readings, the message mentions --third.
- A total that's found by its heading is refused at once. One that's found by its numbers is reported only when no row is wrong, and is the rightmost if several qualify. If every score is 0, none is found that way. Both refusals name the headings' line. A real criterion that happens to be the sum of the others is refused too, with no override.
- The third readings may be just their headings, and aren't searched for a total. Each wrong row is named once, with the first reason that's found. An essay's later rows are wrong even if its first is too. If the headings are wrong or missing, only their line is named.
- A lowest grade that starts from 0 has no boundary. Without one, a mark below every boundary has the grade "none".

**Verdicts**
- Against the group, the count of shared essays is of all the marker's own. Between two colleagues, it's of the essays that both read. So a colleague who's reached only through a chain gets an estimate, but no verdict. Their pairs of scores are those along one shortest chain.
- "Thin chain" is also the verdict if one essay has too much of the say, or if no essay can be checked against another. A marker with just the minimum of essays often gets it.
- A circle's average reading is that of all its members' readings, whoever the other reader was, in the group's own fit. Within the circle, a lean only has to be beyond its margin: the limit on one essay's say applies against the group. Circles play no part between two colleagues.
- A margin is at least about twice as far as any one essay moves the estimate. So one mistyped score doesn't earn a verdict, though it can tip a marker who was close to one.
- "Weaker work" and "stronger work" need as many essays as any verdict, and a difference beyond the margin. The Verdict column has them only for a marker with no clear lean.

**Pages**
- The borderline list has essays on both sides of a boundary, and those whose grade would change come first. Essays near a boundary whose reader has too few essays, or a thin chain, are only counted. One that's further away isn't, however far that reader leans.
- The third readings and the saved file have the essays in the order of their first rows in the scores. Above the third readings are the numbers of essays that are waiting, even for "nobody", that have been read, whose grade has changed, and that say "check".
- `t` always shows the table of third readings, at the row that was chosen last, even if an essay was open there. `b` and `m` return to the page that was left.
- An essay's page has its third reader's scores and their line, even without --grades, with no lean beside them.
- The warning of a slip has the essay's full name, its totals and their lines. Of several with the widest gap, it names the first. It isn't on a page that asks for --grades. A warning takes its lines from the table, which scrolls.
- A long name, even a grade's, is shortened in the middle, so two may look alike in a table. The sentences below a table have names in full, and are cut off after three lines. If a table's numbers don't fit, it asks for a wider window.

**Saving and exiting**
- For rule 2, an empty file has no bytes at all. The headings may have commas or semicolons, a byte-order mark or none, and any line ending, but can't be quoted, in another case, with spaces, or after a blank line. A folder, a pipe or a device, even /dev/null, counts as a file that can't be read.
- The saved file is UTF-8 with a byte-order mark, and each line ends with a line feed. Names are quoted only where CSV needs it. A grade's name is saved as it is, even if it looks like a decimal number.
- The file is saved before the screen opens, and stays even if the terminal then can't be used. If it can't be saved, the screen isn't opened. The markers' page counts the essays that were saved, those that are waiting, and any that are unjudged.
- It exits with 1 if a file or the terminal can't be used, 2 for a wrong or repeated option, and 130 after Ctrl-C.
