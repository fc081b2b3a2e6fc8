# Notes

## Open questions
The spec is a short brief, so these were decided without the owner.

- **How few shared essays are too few?** Fewer than 5, unless `--min-shared` says otherwise.
- **What does a grade boundary apply to?** The mean of the two readers' totals, unrounded. A total is the plain sum of the criteria. If the school weights criteria or rounds marks, the list of borderline essays needs to know.
- **How near is near?** Within 1 point, unless she changes it. An essay that's further away is still listed if its readers' lean is enough to change its grade.
- **May an essay have one reader, or a third?** No. The file is refused and those essays are named, so that nothing is left out unnoticed.

## Rules that must always hold
1. The scores that teachers gave are shown as they gave them, beside any estimate. My files are never changed.
2. Two markers are compared only if a chain of shared essays connects them.
3. Every comparison says exactly how many shared essays it has.
4. Nobody is called strict or generous on too few essays.
5. Nobody is called strict just because they were given weaker essays.
6. The borderline list has every essay near a boundary that drew two strict or two generous readers, and no other.
7. No row of my file is skipped or guessed at. If one is wrong, I'm told which.

## Other rules
- Between two colleagues, the count is of the essays that both read. So a colleague who's reached only through a chain gets an estimate, but no verdict. Their pairs of scores are those along one shortest chain.
- Nobody is called stricter than a colleague unless they also gave less on the essays that both read, and likewise for more generous.
- "Thin chain" means no verdict, because one essay would have more than 1/N of the say in the estimate, where N is the minimum, or because no essay can be checked against another. A marker with just N essays often gets it.
- A margin comes from the group's scatter or the marker's own, whichever is larger, so that one mistyped score doesn't earn a verdict.
- "Weaker work" and "stronger work" need as many essays as any verdict, and a difference beyond the margin. The Verdict column has them only for a marker with no clear lean.
- The borderline list goes by the verdicts on the total, and has essays on both sides of a boundary. Those whose grade would change come first. Essays near a boundary whose reader has too few essays, or a thin chain, are only counted.
- A lowest grade that starts from 0 has no boundary. Without one, a mark below every boundary has the grade "none".
- Markers' names match whatever their case, but essays' names have to match exactly. Spaces around a cell are dropped.
- A score has at most two decimal places, and is within a million of zero. It may be negative. A blank one is refused, and isn't read as 0.
- A column headed Total, Yhteensä, Summa or the like is refused beside other criteria, since it would count every score twice.
- A long name is shortened in the middle. If a table's numbers don't fit, it asks for a wider window.
- It exits with 1 if a file or the terminal can't be used, 2 for a wrong option, and 130 after Ctrl-C.
