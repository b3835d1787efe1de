# Notes

## Open questions about the spec
- **How many inks?** The spec speaks of one row of keys, so the press has one ink, and its color is a density. A four-color press would be four of these.
- **When has a change taken effect?** Ink on rollers approaches its new level and never quite arrives. Here a change has taken effect after 150 sheets, by when even the slowest strip is within one reading (0.01) of where it will end. That holds for a move of any key, and for a new job's plates. A new target moves no ink, so it takes effect with the next sheet.
- **Do good sheets stay good when a target changes?** They do. A sheet is judged once, by the targets that held when it was printed.
- **Should anything survive a restart, or need a sign-in?** The spec asks for neither. The press is kept in memory, and anyone who can reach its port may work it.
- **Is a rare false miss acceptable?** The search for a setting isn't exhaustive, so rule 7 fails for about 1 in 20,000 pale, heavily locked jobs whose strips each accept one density, and more often with no bend to spare. A search that's nine times slower finds most of those. Only an exact solver would find them all.
- **Should the press learn how each key is worn?** It doesn't, so on a worn press a `miss` is an estimate, and a job with little to spare may stop although it could be printed. README.md has the figures. Learning the wear would be a change of design, and trying moves that aren't expected to help would cost about 180 sheets each.
- **What should a `RUN` say if another client fills its job, and presets the next one before its next batch?** It says `ERR no_such_job`, just as if the job had been canceled, so don't take that as a reason to order the job again. To say `filled`, the press would have to remember past jobs.

## Rules that must always hold
1. Neighboring keys never differ by more than the blade can bend.
2. A key that I've locked never moves.
3. No correction is based on a sheet printed before the last change took effect.
4. Only sheets within tolerance count toward my order. Every other sheet is reported as waste, and no more are printed once the order is filled.
5. If two of my pages share a strip and no color suits both, I'm told which, and I'm never told so when one does.
6. A job that can't be printed stops, and doesn't waste paper without end.
7. On an unworn press, where the blade, the locks and the keys' travel leave room, my job isn't reported as a miss or left unfilled merely because a strip accepts only one density.

## Other rules that a user would notice
- Any refused request, other than `ERR busy`, discards that connection's draft. So a pipelined `PRESET` can't start a job with a page missing.
- A refused request leaves the press as it was. But a `RUN` whose job leaves the press partway ends with `ERR no_such_job`. The sheets that it had printed are counted in the reply to the `CANCEL`, or to the other `RUN` that filled the order.
- The keys are left alone while samples are within tolerance, even if they're off the target.
- A key that's set by hand will be corrected like any other, unless it's locked.
- Where pages clash, the press aims halfway between their limits. Every such sheet is waste.
- Where no setting suits every strip, a strip that's stricter than ± 0.05 pulls on its neighbors no harder than one of ± 0.05. A looser strip gives way first, and may be the one that's reported as a miss.
- A page is named after `against` if it's in the nearest inked strip to either side, and is off the other way by over half its tolerance. It has to be within six strips of the miss, or of a key that the blade would drag along.
- After `stalled` or `gave_up`, another `RUN` tries again, and wastes more sheets if nothing has changed.
- Locks, openings and the ink on the rollers carry over from one job to the next. The rollers are clean when the server starts.
- Every strip is measured, even a blank one, as if the sheet had a color bar. Measuring a sample doesn't spoil it.
- A `RUN` may go on after its client disconnects. `STATUS` has the counts, and `CANCEL` stops it.
- A connection that's silent for ten minutes is closed, and its draft is lost.
