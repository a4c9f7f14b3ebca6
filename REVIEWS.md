# Reviews

## 2027-01-08, after days off were added
One bug, of speed. No wrong answer, panic or lost piece was found. "The example" is examples/t-shirts.json, and "navy alone" is the example without its gray roll.

### Bug: a large order in low stacks takes minutes without `--schedule`
- **Input:** navy alone, with `"layers": 20000`, and no options. Every layer gives one garment, so that's an order of 20,000 T-shirts, a fifth of the limit for a roll.
- **Right answer:** the advice in a few seconds. The stacks are only 23 or 24 layers high, and all of one roll. With `--schedule`, which compares every height too, the same job takes 0.7 s.
- **What it did:** the advice (834 stacks, 27 h) came after 162 s, with nothing printed until then. 1,000 layers took 8 s, and 10,000 took 78 s. At that rate the limit of 100,000 would take 13 minutes. That wasn't run, but with `--schedule` it takes 1 s.

### For the owner to decide
README.md or NOTES.md allows each of these, but each could hurt a user. The worst come first.
1. **A tie can cost 12 hours.** The example with `max_stack_layers` 10 and `tolerance_mm` 8 gets 2 stacks of 8 and a wait of 14 h. Stacks of 10 and 6 are tried too, are as few, and are ready in 1 h 45 min. A *tighter* tolerance of 6 gets those, and 6 h. This follows the tie rule in NOTES.md, but rule 4 there reads as a promise that it won't happen. Should the shorter wait win a tie?
2. **The advice gives no latest time to cut.** Take navy alone, in 1 layer, with one piece of 0.72 m at 0.06 m. With `max_wait_hours` 4 the advice is to wait 1 h 30 min, and has no warning. With 48, no stack works, since by then the piece is 10.8 mm short against a tolerance of 5. So someone who takes the first advice and cuts late spoils the piece, and someone who keeps the default isn't told that an early cut would do.
3. **A short swatch hides a bad reading.** A swatch of 100 mm, stretched to 105, reads 103, 102, 100, 100 and 101 at 1, 10, 60, 240 and 1440 min. It gets a wait and no warning. The same readings scaled to 500 mm are warned of, as a miss of 3.4 mm. That's 0.7%, or 5 mm on a piece of 0.75 m.
4. **On a long table, 48 cells can give too short a wait.** Take navy alone, in 3 layers of 300 gsm, on 50 m at 4 N/m, with one piece of 0.5 m at 1.5 m and a tolerance of 3. The wait is 5 h 30 min, but 14 h with four times the cells and shorter steps. In 400 random jobs, the finer figures were over 0.5 mm larger in 8, mostly far out of any tolerance. On 50 m, 2.0 mm became 2.6, and 9.1 became 10.2. There's no safety margin to cover that.
5. **A schedule doesn't say why a stack waits out the weekend.** Take the job in 2, with the piece at 0.065 m, `max_wait_hours` 20, `start` 16:45 and days 2 and 3 off. It's spread on day 4, with no reason given. At 0.066 m it's spread on day 1. A supervisor who fills the empty table anyway spoils the piece. This is the open question in NOTES.md.
6. **Weekends stop after day 366, with no warning.** Navy alone, in 1,200 layers, in stacks of up to 2 on one table and with a year of weekends off, is cut on day 373, a Saturday.
7. **The CSV has no byte-order mark,** so Excel may garble a name such as "rosé". That wasn't tried in Excel.

### What was tried
- **Schedules:** 1,000 random jobs with days off, odd hours and late starts. Of those, 667 got a schedule. Each of their bookings matched a separate search of every minute, and each CSV had every piece once, within tolerance. The choice of split and the answers of "no schedule" weren't checked separately.
- **The simulation:** 3,000 random jobs, half of them over the whole of the allowed ranges. None panicked or exited with 4. The fit was tried on 18 known fabrics. With only three readings the wait can be hours too long, and once a piece was 0.2 mm out.
- **Input:** 20 forms of `days_off`, blank and partial recovery tests, names with accents, formulas and control characters, a byte-order mark, UTF-16, and a job that's cut short, doubled or inside another. Also a link, a pipe, a folder, the program's own output as input, and output that's closed or full.
- **Size:** 600 layers of 30 rolls, in stacks of up to 100, take 21 s, and 67 s with `--schedule` on four cores.
