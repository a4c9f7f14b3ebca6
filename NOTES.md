# Notes

## Open questions
- **What is an order?** The spec speaks of ordered pieces, but lists no quantities among the inputs. Here each roll has a number of layers, and every layer gives one of each piece.
- **Which height is best?** Here it's the split with the fewest stacks that comes within tolerance by the longest wait that the supervisor allows, even if lower stacks would be ready sooner.
- **Is the fabric as long as the table?** Here every layer is spread from end to end and let go at both ends. For a shorter spread, enter its length as the table's.
- **Friction, fabric weight and spreading speed** aren't among the spec's inputs, but the model needs them. Weight has to be given. The others have defaults that are guesses, and every report prints the values that it used.

## Rules that must always hold
1. If I wait as long as I'm told, every piece in every layer is within tolerance in the model. It still is if I cut later, up to my longest wait.
2. When my order is split into stacks, every piece is counted exactly once, and no stack is higher than I allow.
3. A roll without a recovery test is refused by name, and nothing is recommended.
4. I'm not told to wait longer, or to cut more stacks, than the waits and splits that were tried call for.
5. Layers slip only where friction can't hold them, and friction never pushes them along.
6. If nothing works, I'm told so, and never given a wait that is merely the least bad.
