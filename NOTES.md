# Notes

## Open questions
The spec is a short brief, so these were decided without the owner.

- **How few shared essays are too few?** Fewer than 5, unless `--min-shared` says otherwise.
- **What does a grade boundary apply to?** The mean of the two readers' totals, unrounded. A total is the plain sum of the criteria. If the school weights criteria or rounds marks, the list of borderline essays needs to know.
- **How near is near?** Within 1 point, unless she changes it. An essay that's further away is still listed if its readers' lean is enough to change its grade.
- **May an essay have one reader, or a third?** No. The file is refused and those essays are named, so that nothing is left out unnoticed.

## Rules that must always hold
1. The scores that teachers gave are shown as they gave them, beside any estimate. My files are never changed.
2. Two markers are compared only if a chain of shared essays connects them.
3. Every comparison says exactly how many shared essays it has.
4. Nobody is called strict or generous on too few essays.
5. Nobody is called strict just because they were given weaker essays.
6. The borderline list has every essay near a boundary that drew two strict or two generous readers, and no other.
7. No row of my file is skipped or guessed at. If one is wrong, I'm told which.
