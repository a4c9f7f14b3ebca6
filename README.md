# fabric-rest

Knit fabric comes off the roll stretched, so pieces that are cut too soon end up short. This command simulates a stack of layers creeping back on the table. It recommends a stack height and a resting time, and reports the shrinkage of every piece in every layer.

    stet build -o tmp/fabric-rest
    tmp/fabric-rest examples/t-shirts.json
    tmp/fabric-rest --csv examples/t-shirts.json > tmp/pieces.csv
    tmp/fabric-rest --schedule examples/t-shirts.json

The report begins like this, and goes on with tables by layer and by wait.

    Stack height: up to 10 layers, in 2 stacks
    Resting time: 15 h from when a stack's top layer is laid
    Spread exactly these, in order: 1 stack of 10 layers, then 1 stack of 6 layers.

    stack  height  ends draw in  from the bottom
        1      10       79.8 mm  10 of navy jersey
        2       6       37.8 mm  6 of gray interlock

    Shrinkage in mm if cut after 15 h. A negative number is growth, and * is out of tolerance.

    piece     count  tolerance  worst   in layer
    front        16        5.0    1.5          6
    back         16        5.0    5.0         10
    sleeve       16        5.0    1.6         10
    neckband     16        3.0    0.9          5

The wait holds for the stacks that are listed. Other stacks can spoil pieces even if they're no higher. Of the splits that work, you get the one with the fewest stacks, and then the shortest wait. Each roll can have a height of its own, so one hard roll doesn't lower the others' stacks.

`--csv` prints a row for each cut piece, and puts the advice on standard error. A file name of `-` reads standard input. An order of 200 layers takes 10 to 25 seconds, and a stack of several hundred takes a minute or more. One of 1,200 layers in 60 rolls takes about half a minute, wherever its hardest roll lies.

The exit code is 0 with a recommendation or a schedule, 1 if no height and wait work or no schedule fits the room's hours, 2 if the job is refused, 3 if output was lost, and 4 if the simulation failed.

## A schedule
`--schedule` gives each stack a rest of its own, and books it on the tables, the spreader and the cutter of the job's `room`. Of the splits that it tries, it picks the one whose last cut ends soonest.

    Schedule: 2 stacks, all cut by day 2 08:40
    Stack 1, table 1: 10 of navy jersey. Spread day 1 08:00 to 08:10, rest 24 h (needs 15 h), cut day 2 08:10 to 08:40.
    Stack 2, table 2: 6 of gray interlock. Spread day 1 08:10 to 08:16, rest 25 min (needs 25 min), cut day 1 08:41 to 09:11.

A rest goes by the same steps as the waits that are tried, and it can be longer than the stack needs if the room is closed or the cutter is busy. Any warnings follow the stacks. With `--csv` all of that goes to standard error, and each row has its own stack's rest. If no split is safe, the answer is the one without `--schedule`. NOTES.md has the rules in full.

Nobody spreads or cuts on the room's `days_off`, but a stack may lie on its table through them. Its rest may then run past `max_wait_hours` by up to 24 h for each of those days. If day 1 is a Friday, `"days_off": [2, 3]` gives this.

    Stack 1, table 1: 10 of navy jersey. Spread day 1 08:00 to 08:10, rest 72 h (needs 15 h), cut day 4 08:10 to 08:40.

Lying too long can spoil a piece near the table's end, as its layer creeps in from under it. A rest that would do that isn't booked, so such a stack may not be spread until after the weekend.

It simulates the stacks of every split, on all of the computer's cores. On four, an order of 200 layers takes 5 to 15 seconds. Weekends add little to that, but months off in a row can triple it.

## The job
Start from [examples/t-shirts.json](examples/t-shirts.json). Tensions are in newtons per meter of the fabric's width: 100 g hung on a swatch 5 cm wide is about 20.

| Field | Meaning |
|-|-|
| `table_length_m` | The length over which each layer is spread |
| `spreading_tension_n_per_m` | The tension at which it's laid |
| `tolerance_mm` | How much a cut piece may shrink or grow |
| `max_stack_layers` | The highest stack that you can cut |
| `max_wait_hours` | The longest that you'd wait, not counting days off, 48 by default |
| `minutes_per_layer` | The time from one layer to the next, 1 by default |
| `table_friction`, `layer_friction` | Coefficients of friction, 0.3 and 0.6 by default. They matter a lot, so measure yours: each is the tangent of the tilt at which a swatch slides |
| `rolls` | In spreading order, each with `name`, `weight_gsm`, `recovery_tests` and the number of `layers` ordered. Every layer gives one of each piece |
| `pieces` | Each with `name`, `start_m` from the end of the table, `length_m` along it, and perhaps its own `tolerance_mm` |
| `room` | Needed only for `--schedule`. It has `tables` and `cut_minutes`, each from 1 to 1000, and the times when it `opens` and `closes`, such as `"08:00"`. Work may begin at `start` on day 1, which is `opens` by default. `days_off` is an optional list of the schedule's day numbers, from 1 to 366, each at most once |

For a **recovery test**, mark two lines on a swatch, along the roll. Mark them at least 500 mm apart, since half a millimeter misread on a short swatch can change the plan. Hold it at a known `tension_n_per_m`, near the spreading tension, until it stops stretching, and measure `stretched_mm` between the marks. Let it lie loose, and take at least three `readings`, from about a minute to as long as you'd wait. `relaxed_mm` is the distance once it has stopped moving. Several tests of one roll are fitted together.

Nobody can know what a swatch did between two readings, and a long gap can make the wait too short. So you're warned if a roll's first reading is past 10 min, or if a later one is past 10 min and over 30 times as late as the one before it. That's a rule of thumb, and readings that pass it can still be too few.

## The model
Each layer is a chain of 48 cells, made of springs and dampers that are fitted to its roll's tests. Layers are laid one at a time and let go at both ends. Each sticks to what's below it until the force exceeds the friction from the weight above, and then slips. So the ends recover first, the middle keeps some stretch however long it rests, and older or stiffer layers hold the others back.

The springs are linear, and the model leaves out width, buckling, humidity and washing. It hasn't been compared with real fabric.

## What's proved and what's tested
The proofs are about the answer that the program works out, and "within tolerance" always means in the simulation. All of them stop at the same places:
- **The physics is only tested.** The proofs show that the fit and the simulation get the right inputs and that their answers are used rightly, but not that those answers are right.
- **Printing is mostly only tested.** The advice's first two lines are proved to give the answer that was worked out. Its list of stacks, the report's tables, the CSV and a schedule's lines, with their stacks and times, are only tested.
- **They cover only the waits and rests that are tried,** and not the times between them or a later cut.
- **They don't show that a valid job gets an answer.**

**Proved of every job:**
- **Each ordered layer is in exactly one stack,** and no stack is higher than `max_stack_layers`.
- **Each layer is simulated as it was entered:** in its place in its stack, with its own roll's weight and all of that roll's tests, and with the job's table length, tension, frictions and minutes per layer. Each piece gets its own layer's shrinkage, rounded away from zero by up to 0.1 mm.
- **A roll without a recovery test is refused by name,** whatever else is wrong with the job, if the file is JSON, every roll's name is text that isn't blank, and no field is given twice. That the name reaches the printed message is only tested.
- **No advice, report or schedule is printed for a job that's refused.**
- **Exit code 0 means that a safe wait or a schedule was printed,** and that no output was lost. The exception is a request such as `--help`.

**Proved without `--schedule`:**
- **The wait is safe for the recommended stacks.** Every piece in every layer is within tolerance after that wait, and after each longer one up to `max_wait_hours`.
- **No shorter wait is safe for those stacks.** A split with more stacks may be ready sooner.
- **No split that's tried works with fewer stacks, or with as many and a shorter wait.** Every height limit up to `max_stack_layers` is tried twice: with rolls sharing stacks, and with each roll in stacks of its own. So are the rolls apart, each under the greatest limit that works for it.
- **If none of those splits works, you're told so,** and only then. The advice begins "No stack height" and says that the figures aren't a recommendation, and the exit code isn't 0.

**Proved of a schedule:**
- **Each stack is cut once, after a safe rest.** All of its pieces are within tolerance when its cut begins, even after a rest that runs past `max_wait_hours`.
- **A stack's need is its shortest safe wait.** Its pieces are within tolerance then, and after each longer wait up to `max_wait_hours`.
- **Nothing is booked twice, and nobody works while the room is closed.** No two stacks have the spreader, the cutter or a table at once. Each spreading and each cut lies within one day's hours, from `start` on, and each cut takes `cut_minutes`. That spreading is given enough time is only tested.
- **Nobody spreads or cuts on a day off,** and no rest runs past `max_wait_hours` by more than 24 h for each day off within it.
- **The order is finished no later than with the stacks that are recommended without `--schedule`,** or with any other safe split that's tried then. This compares the program's own bookings of those splits. That it books each stack as early as it could, and says "No schedule fits" only when none does, is only tested.

**Only tested:**
- The physics. The fit is tested against known fabrics and with several tests of one roll. Friction is tested against Coulomb's law at every joint of random stacks of mixed rolls. The simulation is tested against cases with exact answers, and against finer cells and steps.
- Cuts between two of the waits that are tried. In eight jobs, pieces are within tolerance halfway between them. That isn't always so: one test has a job that's out by 0.05 mm a minute after its recommended wait.
- The spacing of the waits, that stacks are even, that a roll with a height of its own gets the very stacks that were tried for it, and which of two splits with as many stacks and the same wait wins. The choice is compared with a slow model, and with each roll as a job by itself.
- Speed. A test counts the layers that are simulated as a hard roll moves through an order, and slow/hard_roll.sh times that at full size.
- The report's tables and the CSV. For random jobs, the CSV's pieces and figures, the advice's list of stacks, the wait and the exit code are compared with stacks that the test lays itself.
- A schedule's other rules: the time that spreading takes, the earliest start, table and cut, the steps of rests past `max_wait_hours` and that none that's allowed is overlooked, the split that's added for each wait, ties, and when none fits. Bookings and choices are compared with slow models of those rules.
- A schedule's printed lines, warnings and CSV. For random jobs, the lines are read back, checked minute by minute for clashes, and compared with stacks that the test lays itself.
- That days off change nothing without `--schedule`, and that an empty list or `null` changes nothing with it.
- Reading the file and its room, that a blank such as `[{}]` or a form full of nulls counts as no test, the other refusals, the reasons and warnings, which of the exit codes 1 to 3 a failure gets, and that a refusal prints the rolls' names.

**Checked on every run:** that each step's forces converge. If they don't, the program stops and recommends nothing. No job is known to cause that, so its exit code, 4, isn't tested.
