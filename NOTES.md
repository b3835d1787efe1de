# Notes

## Rules that must always hold
Each holds for every ink.

1. Neighboring keys never differ by more than the blade can bend.
2. A key that I've locked never moves.
3. No correction is based on a sheet printed before the last change to any ink took effect.
   - A move of any key, the repair of a worn key (even a shut one) and a new job's plates take effect after 150 sheets. By then even the slowest strip is within one reading (0.01) of where it will end.
   - Ink that has left a key arrives as it was fed, so a move or a repair first shows on the eleventh sheet.
   - A new target moves no ink, so it takes effect with the next sheet.
   - Servicing a key that isn't worn changes nothing, so it starts no wait.
4. A sheet counts toward my order only if every page is within tolerance in every ink that it uses, on that same sheet. It's judged once, by the targets that held when it was printed, so a good sheet stays good when a target changes. Every other sheet is reported as waste, and no more are printed once the order is filled.
5. If two of my pages share a strip in one ink and no color suits both, I'm told which, and I'm never told so when one does.
6. A job that can't be printed stops, and doesn't waste paper without end.
7. On an unworn press, if the blade and the locks allow a setting with 0.02 to spare in every strip, my job is filled and has no miss, wherever the keys were left.
   - Nor are such pages listed because of other pages that are too far away for the ink or the blade to reach. Pages are out of reach if the one can be given its color without putting the other out. A page that misses anyway has no say in a strip that's more than six away.
   - Where the blade, the locks and the keys' travel leave room, my job isn't reported as a miss or left unfilled merely because a strip accepts only one density. The exception is the rare false miss, within the limit that README.md gives under "When a job may stall, give up or be wrongly forecast".
8. `SET`, `LOCK`, `UNLOCK` and `TARGET` for one ink change no key, lock or target of another.
9. A serviced key feeds as an unworn one does, in this job and in every later one. `SERVICE` changes no opening, lock, target or count, and no other key's wear, in any ink.
10. Straight after `gave_up`, `CONFLICTS` always names a page.

## Other rules that a user would notice
- Any refused request, other than `ERR busy`, discards that connection's draft. So a pipelined `PRESET` can't start a job with a page missing.
- A refused request leaves the press as it was. But a `RUN` whose job leaves the press partway ends with `ERR no_such_job`, even if another client filled it and preset the next, so that's no reason to order it again. The sheets that it had printed are counted in the reply to the `CANCEL`, or to the other `RUN` that filled the order.
- A malformed name after `ink=` gets `ERR bad_value`, like any other name. A request's ink is checked before its other arguments.
- A `PAGE` line with several faults gets the first of `off_sheet`, `duplicate`, `mismatch` and `overlap`.
- `TARGET` gets `ERR no_such_page` only if the job has no such page in any ink. A page that was given an ink with no coverage still has that ink.
- An ink's keys are left alone while its samples are within tolerance, even if they're off the target.
- A key that's set by hand will be corrected like any other, unless it's locked.
- Where pages clash, the press aims halfway between their limits. Every such sheet is waste.
- Where no setting suits every strip, a strip that's stricter than ± 0.05 pulls on its neighbors no harder than one of ± 0.05. A looser strip gives way first, and may be the one that's reported as a miss.
- A strip that this would leave out of tolerance is still saved, if some setting puts it 0.01 inside its limits without spoiling a good strip, or worsening a miss within six strips. A miss that's further away may get worse. Strips are saved from left to right.
- A page is named after `against` if it's in the nearest inked strip to either side, and is off the other way by over half its tolerance. It has to be within six strips of the miss, or of a key that the blade would drag along.
- Locks, openings and the ink on the rollers carry over from one job to the next. The rollers are clean when the server starts.
- Every strip is measured, even a blank one, as if the sheet had a color bar. Measuring a sample doesn't spoil it.
- A `RUN` may go on after its client disconnects. `STATUS` has the counts, and `CANCEL` stops it.
- A connection that's silent for ten minutes is closed, and its draft is lost.
