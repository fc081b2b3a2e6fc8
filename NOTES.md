# Notes

## Open questions
None.

## Rules that must always hold
1. The scores that teachers gave are shown as they gave them, beside any estimate. My files are never changed.
2. Two markers are compared only if a chain of shared essays connects them.
3. Every comparison says exactly how many shared essays it has.
4. Nobody is called strict or generous on too few essays.
5. Nobody is called strict just because they were given weaker essays.
6. The borderline list has every essay near a boundary that drew two strict or two generous readers, and no other.
7. No row or column of my file is dropped without my being told, and none is guessed at. If a row is wrong, I'm told which.
8. A column that adds up my other columns is never counted as a criterion, whatever it's called. That holds where there are two or more other scores, and it's the sum of them all in nine rows out of ten. A total beside a grade, an average or a single criterion isn't found by its numbers, and is counted unless its heading gives it away. Third readings have the criteria of the scores, so their numbers aren't searched.
9. Nobody is called strict or generous against their group unless that also holds within their circle, if it has anyone else in it.
10. A warning changes no score, estimate, verdict or listed essay.
11. The warning of a slip appears exactly when an essay stands out. Only the scores count for that, and never a third reading.
12. A proposed reader is in the essay's group, hasn't read it, and is unclear or has the opposite verdict.
13. A third reading changes no lean, verdict, count of shared essays, proposal or borderline essay.
14. No essay that is due or has a third reading is missing from the page of third readings.
15. The saved file has every essay just once, and each final mark and grade agrees with the screen.
16. A waiting essay is never saved with a grade.
17. A margin allows for the scatter of the essays that its estimate rests on, whoever read them.
18. `--save` never replaces a file that holds anything but saved grades, going by its first line.
19. An essay whose reader can't be judged, and whose estimate earns another grade, is always saved with a third reading or a note.

## Other rules
- A grade boundary applies to the unrounded mean of the two readers' totals. A total is the plain, unweighted sum of the criteria.
- An essay that hasn't exactly two readings in the scores is named, and the file is refused. If it has three, the message mentions --third.
- Between two colleagues, the count is of the essays that both read. So a colleague who's reached only through a chain gets an estimate, but no verdict. Their pairs of scores are those along one shortest chain.
- Nobody is called stricter than a colleague unless they also gave less on the essays that both read, and likewise for more generous.
- "Thin chain" means no verdict, because one essay would have more than 1/N of the say in the estimate, where N is the minimum, because no essay can be checked against another, or because it doesn't hold within the marker's circle. A marker with just N essays often gets it.
- A circle's average reading is that of all its members' readings, whoever the other reader was. Within the circle, a lean only has to be beyond its margin: the limit on one essay's say applies against the group.
- A margin is at least about twice as far as any one essay moves the estimate, whoever read it. So one mistyped score doesn't earn a verdict, though it can tip a marker who was close to one, or hide one.
- The warning of a slip is on the markers' page, the borderline list and the third readings alone, so not on a page that asks for --grades. It has the essay's name in full. A warning takes its lines from the table, which scrolls. Essays are in the order of their first rows.
- "Weaker work" and "stronger work" need as many essays as any verdict, and a difference beyond the margin. The Verdict column has them only for a marker with no clear lean.
- The borderline list goes by the verdicts on the total, and has essays on both sides of a boundary. Those whose grade would change come first. Essays near a boundary whose reader has too few essays, or a thin chain, are only counted.
- An essay whose reader has too few essays, or a thin chain, is never due, and such a marker is never proposed. An essay that waits for "nobody" counts as waiting.
- `t` always shows the table of third readings, at the row that was chosen last, even if an essay was open there. `b` and `m` return to the page that was left. Like the borderline list, the table quotes a first row of the grades that was read as headings.
- In the third readings, each wrong row is named once, with the first reason that's found. An essay's later rows are wrong even if its first is too. If the headings are wrong or missing, only their line is named. The file is split at whichever separator gives it the right headings, and otherwise as any file is.
- A third reader's name is shown as it's first spelled in the scores, or else in the third readings. Their scores are on the essay's page even without --grades, with no lean beside them.
- A lowest grade that starts from 0 has no boundary. Without one, a mark below every boundary has the grade "none".
- Markers' names match whatever their case, but essays' names have to match exactly. Spaces around a cell are dropped.
- A file is split at semicolons, tabs or bars if its first rows then end in numbers, even if some are mistyped, and at commas if that gives a regular table. Otherwise the separator is guessed. A grade whose name has a semicolon, a tab or a bar is refused, since that's a sign of a wrong guess.
- A score has at most two decimal places, and is within a million of zero. It may be negative. A blank one is refused, and isn't read as 0.
- A column headed Total, Yhteensä, Summa or the like is refused at once, beside any other criterion. A total that's found by its numbers is reported only when no row is wrong. Both refusals name the headings' line. A real criterion that happens to be the sum of the others is refused too, with no override.
- A long name, even a grade's, is shortened in the middle, so two may look alike in a table. The sentences below a table have names in full, and are cut off after three lines. If a table's numbers don't fit, it asks for a wider window.
- By rule 1, `--save` never replaces the scores, the grades or the third readings of that run, under any name or link, whatever they hold.
- For `--save`, an empty file has no bytes at all, and the headings have to be exactly as they're saved: not quoted, in another case, with spaces, or after a blank line. A folder, a pipe or a device, even /dev/null, counts as a file that can't be read.
- Every essay that stands out is saved with `check`, unless it's waiting: not just the one that the warning names, and even after a third reading that is near its mark.
- Names stay exact in the saved file, so that they match my own lists, whatever a spreadsheet makes of them.
- Scores that were split at tabs or bars are saved with commas. A grade's name is saved as it is, even if it looks like a decimal number.
- A save that fails leaves the old file whole. A file that has been saved stays, even if the terminal then can't be used.
- It exits with 1 if a file or the terminal can't be used, 2 for a wrong or repeated option, and 130 after Ctrl-C.
