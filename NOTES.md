# Notes

## Open questions
- **What is an order?** The spec speaks of ordered pieces, but lists no quantities among the inputs. Here each roll has a number of layers, and every layer gives one of each piece.
- **Which height is best?** Here it's the split with the fewest stacks that comes within tolerance by the longest wait that the supervisor allows, even if lower stacks would be ready sooner.
- **Is the fabric as long as the table?** Here every layer is spread from end to end and let go at both ends. For a shorter spread, enter its length as the table's.
- **Friction, fabric weight and spreading speed** aren't among the spec's inputs, but the model needs them. Weight has to be given. The others have defaults that are guesses, and every report prints the values that it used.
- **Should there be a safety margin?** There's none here: a piece that's exactly at its tolerance passes. But a piece can peak between two of the waits that are tried, so a later cut can be slightly out (by 0.05 mm in the one job that's known). And simulating with finer cells or steps put 3 of 884 random jobs out by more than 0.1 mm, the worst by 0.4 mm on a 32 m table. A margin of 0.5 mm would cover those cases, but would lengthen waits and lower stacks.
- **May a late cut rule out a stack?** Here a split has to be within tolerance at the longest wait, even if it is for hours before that. So raising `max_wait_hours` can give lower stacks, or none. The alternative is to recommend a window, with a latest time to cut.
- **Should a poor fit be judged by the swatch's length?** Here the warning comes at a miss of 1 mm. On a 100 mm swatch that's 1%, or 7 mm on a 700 mm piece. The alternative is to warn when the miss, scaled to a piece, exceeds its tolerance.
- **Is the CSV for Excel or for scripts?** Here it has no byte-order mark, which suits scripts. Excel needs one to show accented names correctly.

## Rules that must always hold
1. If I spread the stacks and wait as long as I'm told, every piece in every layer is within tolerance in the model. It still is at each later wait that's tried, up to my longest.
2. When my order is split into stacks, every piece is counted exactly once, and no stack is higher than I allow.
3. A roll without a recovery test is refused by name, and nothing is recommended.
4. I'm not told to wait longer, or to cut more stacks, than the waits and splits that were tried call for.
5. Layers slip only where friction can't hold them, and friction never pushes them along.
6. If nothing works, I'm told so, and never given a wait that is merely the least bad.

## Other rules
- The waits that are tried are 5 min apart up to 1 h, 15 min up to 4 h, 30 min up to 12 h, 1 h up to 2 days, 4 h up to a week, and then a day. The longest wait is always one of them.
- One wait covers every stack. Each stack has a table to itself, and its wait starts when its own top layer is laid.
- For each height, two splits are tried: the whole order in even stacks, and each roll in even stacks of its own. Layers are never reordered. Of two splits with as many stacks, the one that was made for the greater height wins, and then the one that stacks rolls together.
- Shrinkage is rounded away from zero to 0.1 mm before it's compared with the tolerance. A piece that's exactly at its tolerance passes.
- A piece's place is on the table, not on the fabric. If a layer's end draws in from under a piece, the missing length counts as shrinkage.
- If nothing works, the report names each piece that fails even in a single layer. It then shows the split with the fewest stacks after the longest wait, and the advice says that this isn't a recommendation.
- With `--csv`, if the advice can't be written to standard error, no rows are printed and the exit code is 3.
- A warning is printed if the fit misses a measurement by more than 1 mm, or if the wait lies outside a roll's readings. It doesn't change the exit code.
- A roll has no recovery test if `recovery_tests` is missing, or is a blank such as `null`, `[]`, `[{}]` or `"to do"`. Such rolls are named before any other mistake is reported.
- A recovery test is refused, by its roll's name, if it shows no stretch or has a reading outside its relaxed and stretched lengths. So is a roll that the spreading tension would more than double in length.
- A job is refused if it has an unknown field, no rolls, no pieces, a piece past the table's end, or two rolls or two pieces whose names differ at most in case or surrounding spaces. Pieces may overlap along the table.
- Places and lengths on the table are given to the millimeter, tolerances to 0.1 mm, and the longest wait in whole hours. A job is refused if one is finer than that, or if any field is given twice. Every number has a generous range, listed at the top of src/job.stet, and a refusal states it.
