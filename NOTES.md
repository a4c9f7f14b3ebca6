# Notes

## Open questions
None.

## Rules that must always hold
1. If I spread the stacks and wait as long as I'm told, every piece in every layer is within tolerance in the model. It still is at each later wait that's tried, up to my longest.
2. When my order is split into stacks, every piece is counted exactly once, and no stack is higher than I allow.
3. A roll without a recovery test is refused by name, and nothing is recommended.
4. Without `--schedule`, no tried split works with fewer stacks than I'm given, or with as many and a shorter wait. A tie goes to the split that was made for the greater height, and then to the one that stacks rolls together. The split with each roll's own height comes last.
5. Layers slip only where friction can't hold them, and friction never pushes them along.
6. If nothing works, I'm told so, and never given a wait that is merely the least bad.
7. If I follow the schedule, every ordered piece is cut exactly once, and is within tolerance in the model when its stack's cut begins.
8. No table, spreader or cutter is booked twice at once, and nobody works while the room is closed or on a day off.
9. The order is never finished later than with the stacks recommended without `--schedule`, booked by the same rules.

## Other rules
These are the rules that neither SPEC.md nor README.md gives.

### The job
- Every layer is spread from one end of the table to the other. For a shorter spread, enter its length as the table's.
- A job is refused if it has an unknown field, a field that's given twice, no rolls, no pieces, a piece past the table's end, or two rolls or two pieces whose names differ at most in case or surrounding spaces. Pieces may overlap along the table.
- Places and lengths on the table are given to the millimeter, tolerances to 0.1 mm, and the longest wait in whole hours. Anything finer is refused. Every number has a generous range, listed at the top of src/job.stet, and a refusal states it.
- A roll has no recovery test if `recovery_tests` is missing, or is a blank such as `null`, `[]`, `[{}]` or `"to do"`. A test that holds nothing but nulls and empty lists or objects, at any depth, is a blank too. Such rolls are named before any other mistake is reported.
- Any other refusal over a roll's tests gives the roll's name and the reason. That includes a half-filled form, a blank beside a real test, a test that shows no stretch, a reading outside its relaxed and stretched lengths, and a roll that the spreading tension would more than double in length. If the roll has no name, or the file isn't JSON, there's just the reason and the place.
- A bad room is refused even without `--schedule`, and a bad day off is refused by the name `days_off`. Times are written exactly as HH:MM, and days off may come in any order. A `room`, a `start` or a `days_off` of `null` counts as left out, and so does an empty `days_off`.

### Splits and waits
- For each height, two splits are tried: the whole order in even stacks, and each roll in even stacks of its own. Layers are never reordered.
- The rolls are also tried apart, each in the fewest even stacks that are ready by a given wait. The advice tries that for the longest wait, and a schedule for every wait. A wait that some roll can't meet adds no split.
- The waits that are tried are 5 min apart up to 1 h, 15 min up to 4 h, 30 min up to 12 h, 1 h up to 2 days, 4 h up to a week, and then a day. The longest wait is always one of them. A stack has to be within tolerance then too, so raising `max_wait_hours` can give lower stacks, or none.
- Without `--schedule`, one wait covers every stack, and each stack has a table to itself.
- Shrinkage is compared with the tolerance after it's rounded. There's no safety margin: a piece that's exactly at its tolerance passes.
- A piece's place is on the table, not on the fabric. If a layer's end draws in from under a piece, the missing length counts as shrinkage.

### What's printed
- If nothing works, the report names each piece that fails even in a single layer. It then shows the split with the fewest stacks after the longest wait.
- The report without `--schedule` prints the friction and the minutes per layer that it used, since their defaults are guesses.
- Warnings come roll by roll, and don't change the exit code. First is a fit that misses a measurement by more than 1 mm, however long the swatch is. Next is each long gap in the readings, earliest first and whatever the wait. Last is each different wait or rest of that roll that's outside its readings, shortest first.
- The long gaps are sought among the readings of all a roll's tests together. Just 30 times as late, as from 4.1 to 123 min, isn't a gap.
- The CSV has no byte-order mark. If the advice can't be written to standard error, no rows are printed and the exit code is 3.
- If some splits work but none can be booked, only "No schedule fits the room's hours." is printed. With `--csv` that goes to standard error, and there isn't even a header.

### Booking a schedule
- Of two schedules that end at the same time, the one with fewer stacks wins, and then the one with the higher stack where they first differ.
- Stacks are booked in order, and no booking is moved. Each starts at the earliest minute, once the previous one is spread, at which a table is free and a safe cut can be booked. It takes the lowest-numbered free table and the earliest such cut, so cuts may come out of order. One thing may begin at the minute when another ends. The schedule doesn't say why a table stays empty.
- Spreading takes the layers times `minutes_per_layer`, rounded up to a whole minute. That's worked out in decimals, so 10 layers at 1.1 take 11 min.
- A rest runs from the end of spreading to the start of cutting, through nights and days off. The printed rest, the warnings and the CSV all go by that whole time. A stack holds its table until its cut ends.
- A rest up to `max_wait_hours` is a tried wait, no shorter than the need. A longer one is a whole number of hours up to 2 days, a multiple of 4 h up to a week, and whole days after that, wherever the limit falls. The stack has to be within tolerance after that very rest, but needn't be after the other rests past the limit.
- Days off keep their numbers. If day 1 is off, work may begin when the room opens on the first working day, whatever `start` says.
