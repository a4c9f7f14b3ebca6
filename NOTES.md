# Notes

## Open questions
None.

## Rules that must always hold
1. If I spread the stacks and wait as long as I'm told, every piece in every layer is within tolerance in the model. It still is at each later wait that's tried, up to my longest.
2. When my order is split into stacks, every piece is counted exactly once, and no stack is higher than I allow.
3. A roll without a recovery test is refused by name, and nothing is recommended.
4. Without `--schedule`, no tried split works with fewer stacks than I'm given, or with as many and a shorter wait.
5. Layers slip only where friction can't hold them, and friction never pushes them along.
6. If nothing works, I'm told so, and never given a wait that is merely the least bad.
7. If I follow the schedule, every ordered piece is cut exactly once, and is within tolerance in the model when its stack's cut begins.
8. No table, spreader or cutter is booked twice at once, and nobody works while the room is closed. Nobody spreads or cuts on a day off.
9. The order is never finished later than with the stacks recommended without `--schedule`, booked by the same rules.
10. Without `--schedule`, good days off change nothing.

## Other rules
- Every layer is spread from one end of the table to the other, and let go at both. For a shorter spread, enter its length as the table's.
- Without `--schedule`, the split with the fewest stacks that works wins, even if lower stacks would be ready sooner. Among those with that many, the shortest wait wins.
- A stack has to be within tolerance at the longest wait, even if it is for hours before that. So raising `max_wait_hours` can give lower stacks, or none.
- The waits that are tried are 5 min apart up to 1 h, 15 min up to 4 h, 30 min up to 12 h, 1 h up to 2 days, 4 h up to a week, and then a day. The longest wait is always one of them.
- Without `--schedule`, one wait covers every stack. Each stack has a table to itself, and its wait starts when its own top layer is laid.
- For each height, two splits are tried: the whole order in even stacks, and each roll in even stacks of its own. Layers are never reordered.
- Without `--schedule`, one more split is tried: the rolls apart, each in the fewest even stacks that work for it. If some roll has none, there's no such split.
- Without `--schedule`, of two splits with as many stacks and the same wait, the one that was made for the greater height wins, and then the one that stacks rolls together. The split with each roll's own height comes last.
- Shrinkage is rounded away from zero to 0.1 mm before it's compared with the tolerance. There's no safety margin: a piece that's exactly at its tolerance passes.
- A piece's place is on the table, not on the fabric. If a layer's end draws in from under a piece, the missing length counts as shrinkage.
- If nothing works, the report names each piece that fails even in a single layer. It then shows the split with the fewest stacks after the longest wait, and the advice says that this isn't a recommendation.
- The CSV has no byte-order mark.
- With `--csv`, if the advice can't be written to standard error, no rows are printed and the exit code is 3.
- A warning is printed if the fit misses a measurement by more than 1 mm, however long the swatch is, if a roll's readings have a long gap, or if the wait lies outside them. A roll's warnings come in that order, and don't change the exit code.
- To find the long gaps, the times of a roll's readings, from all its tests, are put in order after a 0. Each time that's over 10 min, and over 30 times the one before it, gets a line, earliest first and whatever the wait. Just 30 times, as from 4.1 to 123 min, isn't a gap.
- The friction and the minutes per layer have defaults that are guesses, so the report without `--schedule` prints the values that it used.
- A roll has no recovery test if `recovery_tests` is missing, or is a blank such as `null`, `[]`, `[{}]` or `"to do"`. A test that holds nothing but nulls and empty lists or objects, at any depth, is a blank too. Such rolls are named before any other mistake is reported.
- Any other refusal over something in a roll's tests, such as a half-filled form or a blank beside a real test, gives the roll's name and then the reason. If the roll has no name, or the file isn't JSON, there's just the reason and the place.
- A recovery test is refused, by its roll's name, if it shows no stretch or has a reading outside its relaxed and stretched lengths. So is a roll that the spreading tension would more than double in length.
- A job is refused if it has an unknown field, no rolls, no pieces, a piece past the table's end, or two rolls or two pieces whose names differ at most in case or surrounding spaces. Pieces may overlap along the table.
- Places and lengths on the table are given to the millimeter, tolerances to 0.1 mm, and the longest wait in whole hours. A job is refused if one is finer than that, or if any field is given twice. Every number has a generous range, listed at the top of src/job.stet, and a refusal states it.

### With `--schedule`
- A bad room is always refused, and with `--schedule` so is a missing one. Times are written exactly as HH:MM. A `room`, a `start` or a `days_off` of `null` counts as left out, and so does an empty `days_off`.
- `days_off` has whole day numbers from 1 to 366, in any order. Any other entry, or a day that's given twice, makes a bad room, and the refusal names `days_off`.
- A stack's need is the shortest tried wait at which it's within tolerance, and stays so at every longer one up to `max_wait_hours`. A split is safe if all its stacks have needs.
- The two splits for each height are tried, and one more for each tried wait: the rolls apart, each in the fewest even stacks whose needs are all at most that wait. A wait that some roll can't meet adds no split.
- There's one spreader and one cutter. Each spreading and each cut lies within one working day's opening hours. One thing may begin at the minute when another ends.
- Days off keep their numbers, and every day after day 366 is a working day. If day 1 is off, work may begin when the room opens on the first working day, whatever `start` says.
- Spreading takes the layers times `minutes_per_layer`, rounded up to a whole minute. That's worked out in decimals, so 10 layers at 1.1 take 11 min.
- A rest runs from the end of spreading to the start of cutting, overnight and through days off too. The printed rest, the warnings and the CSV all go by that whole time. A stack holds its table until its cut ends.
- A rest up to `max_wait_hours` is a tried wait, no shorter than the need.
- A rest may run past `max_wait_hours` by up to 24 h for each day off between its spreading and its cut. It's then a whole number of hours up to 2 days, a multiple of 4 h up to a week, and whole days after that, wherever the limit falls. The stack has to be within tolerance after that very rest, but needn't be after the other rests past the limit.
- A late rest that would spoil a stack isn't booked. The stack gets the earliest booking that's safe, which may mean an empty table over the weekend, or no schedule. The schedule doesn't say why.
- Stacks are booked in order, and no booking is moved. Each starts at the earliest minute, once the previous one is spread, at which a table is free and its cut can be booked. It takes the lowest-numbered free table and the earliest such cut, so cuts may come out of order.
- The split whose last cut ends soonest wins. Ties go to fewer stacks, and then to the higher stack where they first differ.
- The warnings follow the stacks, roll by roll: a poor fit first, then the long gaps in its readings, and then each different rest of that roll that's outside its readings, shortest first.
- If no split is safe, the answer is the one without `--schedule`. If some are safe but none can be booked, only "No schedule fits the room's hours." is printed, and the exit code is 1. With `--csv` that goes to standard error, and there isn't even a header.
