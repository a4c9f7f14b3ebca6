# fabric-rest

Knit fabric comes off the roll stretched, so pieces that are cut too soon end up short. This command tells a cutting room's supervisor how high to stack the fabric, and how long to let it rest before cutting. You describe the order and how a swatch of each roll recovered, and it simulates the layers creeping back on the table.

## Getting advice
Build the program and run the example from the project's folder. The example is an order of 16 T-shirts from two rolls.

    stet build -o tmp/fabric-rest
    tmp/fabric-rest examples/t-shirts.json

The report begins like this, and goes on with tables by layer and by wait.

    Stack height: up to 10 layers, in 2 stacks
    Resting time: 15 h from when a stack's top layer is laid
    Spread exactly these, in order: 1 stack of 10 layers, then 1 stack of 6 layers.

    stack  height  ends draw in  from the bottom
        1      10       79.8 mm  10 of navy jersey
        2       6       37.8 mm  6 of gray interlock

    Shrinkage in mm if cut after 15 h. A negative number is growth, and * is out of tolerance.

    piece     count  tolerance  worst   in layer
    front        16        5.0    1.5          6
    back         16        5.0    5.0         10
    sleeve       16        5.0    1.6         10
    neckband     16        3.0    0.9          5

A **split** is one way to divide the order's layers into stacks, such as the 10 and 6 above. The program tries many splits, and a range of waits up to the longest that you allow. A wait is **safe** for a stack if every piece is within tolerance then, and after each longer wait that's tried. A split **works** if all its stacks have a safe wait.

Of the splits that work, you get the one with the fewest stacks, and then the shortest wait. Each roll can have a height of its own, so one hard roll doesn't lower the others' stacks. Spread just the stacks that are listed, since others can spoil pieces even if they're no higher.

For a spreadsheet with a row for each cut piece, add `--csv`. The advice then goes to standard error. A file name of `-` reads standard input.

    tmp/fabric-rest --csv examples/t-shirts.json > tmp/pieces.csv

## Writing your own job
A job is a JSON file, and [examples/t-shirts.json](examples/t-shirts.json) is a good one to start from. Tensions are in newtons per meter of the fabric's width: 100 g hung on a swatch 5 cm wide is about 20.

| Field | Meaning |
|-|-|
| `table_length_m` | The length over which each layer is spread |
| `spreading_tension_n_per_m` | The tension at which it's laid |
| `tolerance_mm` | How much a cut piece may shrink or grow |
| `max_stack_layers` | The highest stack that you can cut |
| `max_wait_hours` | The longest that you'd wait, not counting days off, 48 by default |
| `minutes_per_layer` | The time from one layer to the next, 1 by default |
| `table_friction`, `layer_friction` | Coefficients of friction, 0.3 and 0.6 by default. They matter a lot, so measure yours: each is the tangent of the tilt at which a swatch slides |
| `rolls` | In spreading order, each with `name`, `weight_gsm`, `recovery_tests` and the number of `layers` ordered. Every layer gives one of each piece |
| `pieces` | Each with `name`, `start_m` from the end of the table, `length_m` along it, and perhaps its own `tolerance_mm` |
| `room` | Needed only for `--schedule`. It has `tables` and `cut_minutes`, each from 1 to 1000, and the times when it `opens` and `closes`, such as `"08:00"`. Work may begin at `start` on day 1, which is `opens` by default. `days_off` is an optional list of the schedule's day numbers, from 1 to 366, each at most once |

Every roll needs a **recovery test**. Mark two lines on a swatch, along the roll and at least 500 mm apart. Hold it at a known `tension_n_per_m`, near the spreading tension, until it stops stretching, and measure `stretched_mm` between the marks. Let it lie loose, and take at least three `readings`, from about a minute to as long as you'd wait. `relaxed_mm` is the distance once it has stopped moving. Several tests of one roll are fitted together.

Nobody can know what a swatch did between two readings, and a long gap can make the wait too short. So you're warned if a roll's first reading is past 10 min, or if a later one is past 10 min and over 30 times as late as the one before it. That's a rule of thumb, and readings that pass it can still be too few.

## Getting a schedule
With `--schedule`, each stack gets a rest of its own, and is booked on the tables, the spreader and the cutter of the job's `room`. Of the splits that are tried, you get the one whose last cut ends soonest.

    tmp/fabric-rest --schedule examples/t-shirts.json

That prints these lines. Any warnings would follow them.

    Schedule: 2 stacks, all cut by day 2 08:40
    Stack 1, table 1: 10 of navy jersey. Spread day 1 08:00 to 08:10, rest 24 h (needs 15 h), cut day 2 08:10 to 08:40.
    Stack 2, table 2: 6 of gray interlock. Spread day 1 08:10 to 08:16, rest 25 min (needs 25 min), cut day 1 08:41 to 09:11.

A stack's **need** is its shortest safe wait. Its rest can be longer if the room is closed or the cutter is busy. With `--csv` these lines go to standard error, and each row has its own stack's rest. If no split works, the answer is the one without `--schedule`.

Nobody spreads or cuts on the room's `days_off`, but a stack may lie on its table through them. Its rest may then run past `max_wait_hours` by up to 24 h for each of those days. If day 1 is a Friday, adding `"days_off": [2, 3]` to the example's room gives this for the first stack.

    Stack 1, table 1: 10 of navy jersey. Spread day 1 08:00 to 08:10, rest 72 h (needs 15 h), cut day 4 08:10 to 08:40.

Lying too long can spoil a piece near the table's end, as its layer creeps in from under it. A rest that would do that isn't booked, so such a stack may not be spread until after the weekend. [NOTES.md](NOTES.md) has the finer rules, for both the advice and the schedule.

## Exit codes
| Code | Meaning |
|-|-|
| 0 | A recommendation or a schedule was printed |
| 1 | No height and wait work, or no schedule fits the room's hours |
| 2 | The job was refused |
| 3 | Some output was lost |
| 4 | The simulation failed |

## The model
Each layer is a chain of 48 cells, made of springs and dampers that are fitted to its roll's tests. Layers are laid one at a time and let go at both ends. Each sticks to what's below it until the force exceeds the friction from the weight above, and then slips. So the ends recover first, the middle keeps some stretch however long it rests, and older or stiffer layers hold the others back.

## Limits
- The model hasn't been compared with real fabric. Its springs are linear, and it leaves out width, buckling, humidity and washing.
- The advice gives no latest time to cut, and a cut after `max_wait_hours` can spoil a piece near the table's end.
- A short swatch, or a test far below the spreading tension, gets no warning. With either, half a millimeter misread can change the plan.
- On a table of 50 m, a figure can be about 1 mm too low.
- When nothing works, the remedies that are printed are hints, and may not help.
- Every day after day 366 counts as a working day.
- Large orders are slow. 20,000 layers take minutes without `--schedule`, as do 100,000 with `--schedule --csv`.

An order of 200 layers takes up to about 25 seconds, and a stack of several hundred takes a minute or more. An order of 1,200 layers in 60 rolls takes up to about half a minute, wherever its hardest roll lies. A schedule uses all of the computer's cores, and on four, 200 layers take up to about 15 seconds. Weekends add little to that, but months off in a row can triple it.

## What's proved
The proofs are about the answer that the program works out, and "within tolerance" always means in the simulation. They cover only the waits and rests that are tried, and not the times between them or a later cut. They don't show that a valid job gets an answer.

**Nothing is lost or mixed up.** Each ordered layer is in exactly one stack, and no stack is higher than `max_stack_layers`. Each layer is simulated in its place in its stack, with its own roll's weight and tests, and with the job's table length, tension, frictions and minutes per layer. Each piece gets its own layer's shrinkage, rounded away from zero by up to 0.1 mm.

**The recommended wait is the shortest that's safe for the recommended stacks.** No split that's tried works with fewer stacks, or with as many and a shorter wait, though one with more stacks may be ready sooner. Every height limit is tried both with rolls sharing stacks and with the rolls apart, and so is giving each roll the greatest limit that works for it. The advice's first two lines give this answer.

**You're told when none of those splits works, and only then.** The advice begins "No stack height" and says that its figures aren't a recommendation.

**A schedule cuts each stack once, when all its pieces are within tolerance.** That holds even after a rest that runs past `max_wait_hours`, which it does by at most 24 h for each day off within it. Each stack's need is its shortest safe wait.

**The room can keep to a schedule.** No two stacks have the spreader, the cutter or a table at once. Each spreading and each cut lies within one working day's hours, from `start` on, and each cut takes `cut_minutes`.

**A schedule ends no later than the advice's stacks would.** The same goes for any other working split that's tried without `--schedule`. This compares the program's own bookings of those splits.

**A roll without a recovery test is refused by name,** whatever else is wrong with the job. That's proved where its tests are missing, `null` or an empty list, so long as the file is JSON, every roll's name is text that isn't blank, and no field is given twice. No advice, report or schedule is printed for a job that's refused.

**Exit code 0 means that a safe wait or a schedule was printed,** and that no output was lost. The exception is a request such as `--help`.

## What's only tested
**The physics is only tested.** The proofs show that the fit and the simulation get the right inputs, but not that their answers are right. The fit is tested against known fabrics, and friction against Coulomb's law at every joint of random stacks. The simulation is tested against cases with exact answers, and against finer cells and steps.

**Cuts between two of the waits are tested in a few jobs.** In eight of them, pieces are within tolerance halfway between the waits. That isn't always so: one test has a job that's out by 0.05 mm a minute after its recommended wait.

**Most of what's printed is only tested.** That includes the advice's list of stacks, the report's tables, the CSV, a schedule's lines, the remedies and the warnings. For random jobs, the CSV, the list of stacks and the schedule are read back, and compared with stacks that the test lays itself. Each of those schedules is also checked minute by minute for clashes.

**The finer points of choosing a split are only tested.** These are the spacing of the waits, that stacks are even, that a roll with its own height gets the very stacks that were tried for it, how ties are broken, and the split that a schedule adds for each wait. The choices are compared with slow, plain models of the rules.

**The finer points of booking are only tested,** also against a slow model. These are the time that spreading takes, that each stack gets the earliest start, table and cut, that no rest past `max_wait_hours` that's allowed is overlooked, and that "No schedule fits" is said only when none does. Other tests check that days off change nothing without `--schedule`.

**Reading the file is only tested,** apart from the refusal above. That covers the room, other blanks such as `[{}]` or a form full of nulls, the other refusals, that a roll's name reaches the printed message, and which of the exit codes 1 to 3 a failure gets.

**Speed is only tested.** A test counts the layers that are simulated as a hard roll moves through an order, and slow/hard_roll.sh times that at full size.

That each step's forces converge is checked on every run. If they don't, the program stops and recommends nothing. No job is known to cause that, so exit code 4 isn't tested.

## Working on the code
Run `stet prove --thorough` for the proofs, and `stet test --thorough --scripts` for the tests.

In src/, job_file.stet reads a job, and model.stet runs its stacks through the simulation. safety.stet says when a stack is safe to cut, and needs.stet keeps those answers. plan.stet chooses the advice and schedule.stet the schedule, and both get each roll's own height from own_heights.stet. The tests of the whole command are in main.tests and command/, and the jobs that tests share are in samples.tests.
