# Reviews

## 2027-01-08, after days off were added
One bug, of speed. No wrong answer, panic or lost piece was found. "The example" is examples/t-shirts.json, and "navy alone" is the example without its gray roll.

### Bug: a large order in low stacks takes minutes without `--schedule`
- **Input:** navy alone, with `"layers": 20000`, and no options. Every layer gives one garment, so that's an order of 20,000 T-shirts, a fifth of the limit for a roll.
- **Right answer:** the advice in a few seconds. The stacks are only 23 or 24 layers high, and all of one roll. With `--schedule`, which compares every height too, the same job takes 0.7 s.
- **What it did:** the advice (834 stacks, 27 h) came after 162 s, with nothing printed until then. 1,000 layers took 8 s, and 10,000 took 78 s. At that rate the limit of 100,000 would take 13 minutes. That wasn't run, but with `--schedule` it takes 1 s.

### For the owner to decide
README.md or NOTES.md allows each of these, but each could hurt a user. The worst come first.
1. **A tie can cost 12 hours.** The example with `max_stack_layers` 10 and `tolerance_mm` 8 gets 2 stacks of 8 and a wait of 14 h. Stacks of 10 and 6 are tried too, are as few, and are ready in 1 h 45 min. A *tighter* tolerance of 6 gets those, and 6 h. This follows the tie rule in NOTES.md, but rule 4 there reads as a promise that it won't happen. Should the shorter wait win a tie?
2. **The advice gives no latest time to cut.** Take navy alone, in 1 layer, with one piece of 0.72 m at 0.06 m. With `max_wait_hours` 4 the advice is to wait 1 h 30 min, and has no warning. With 48, no stack works, since by then the piece is 10.8 mm short against a tolerance of 5. So someone who takes the first advice and cuts late spoils the piece, and someone who keeps the default isn't told that an early cut would do.
3. **A short swatch hides a bad reading.** A swatch of 100 mm, stretched to 105, reads 103, 102, 100, 100 and 101 at 1, 10, 60, 240 and 1440 min. It gets a wait and no warning. The same readings scaled to 500 mm are warned of, as a miss of 3.4 mm. That's 0.7%, or 5 mm on a piece of 0.75 m.
4. **On a long table, 48 cells can give too short a wait.** Take navy alone, in 3 layers of 300 gsm, on 50 m at 4 N/m, with one piece of 0.5 m at 1.5 m and a tolerance of 3. The wait is 5 h 30 min, but 14 h with four times the cells and shorter steps. In 400 random jobs, the finer figures were over 0.5 mm larger in 8, mostly far out of any tolerance. On 50 m, 2.0 mm became 2.6, and 9.1 became 10.2. There's no safety margin to cover that.
5. **A schedule doesn't say why a stack waits out the weekend.** Take the job in 2, with the piece at 0.065 m, `max_wait_hours` 20, `start` 16:45 and days 2 and 3 off. It's spread on day 4, with no reason given. At 0.066 m it's spread on day 1. A supervisor who fills the empty table anyway spoils the piece. This is the open question in NOTES.md.
6. **Weekends stop after day 366, with no warning.** Navy alone, in 1,200 layers, in stacks of up to 2 on one table and with a year of weekends off, is cut on day 373, a Saturday.
7. **The CSV has no byte-order mark,** so Excel may garble a name such as "rosé". That wasn't tried in Excel.

### What was tried
- **Schedules:** 1,000 random jobs with days off, odd hours and late starts. Of those, 667 got a schedule. Each of their bookings matched a separate search of every minute, and each CSV had every piece once, within tolerance. The choice of split and the answers of "no schedule" weren't checked separately.
- **The simulation:** 3,000 random jobs, half of them over the whole of the allowed ranges. None panicked or exited with 4. The fit was tried on 18 known fabrics. With only three readings the wait can be hours too long, and once a piece was 0.2 mm out.
- **Input:** 20 forms of `days_off`, blank and partial recovery tests, names with accents, formulas and control characters, a byte-order mark, UTF-16, and a job that's cut short, doubled or inside another. Also a link, a pipe, a folder, the program's own output as input, and output that's closed or full.
- **Size:** 600 layers of 30 rolls, in stacks of up to 100, take 21 s, and 67 s with `--schedule` on four cores.

## 2027-01-08, second review, where the first didn't look
Two more bugs, both of speed. No wrong answer, panic or lost piece was found. The code is the same as in the first review, so that one's bug and questions still stand.

### Bug: a hard roll at the end of an order takes minutes, and seconds at its start
- **Input:** the example with `tolerance_mm` 4, `max_stack_layers` 60 and 60 rolls of 20 layers, each with a name of its own. The first 59 are copies of the gray roll, and the last is the navy one. No options. That's 1,200 T-shirts.
- **Right answer:** the advice in about 20 s. With the navy roll first, the very same stacks and wait come in 19 s.
- **What it did:** the advice (600 stacks of 2, 47 h) came after 333 s, with nothing printed until then.
- **The same when nothing works:** keep the tolerance at 5, and let the odd roll be a gray one that stretches to 560 mm and reads 535, 528, 517, 508 and 501. "No stack height" takes 18 s with that roll first. With it last, one run took 331 s, and another was stopped at 440 s. For 30 rolls in stacks of up to 100, it's 23 s against 150 s. Up to four of these jobs ran at once, on four cores.

### Bug: `--csv` turns a large schedule from a second into minutes
- **Input:** navy alone, with `"layers": 100000`, the limit for a roll, and `--schedule --csv`.
- **Right answer:** the rows in a few seconds. Without `--csv` the schedule takes 0.8 s, and its 5,264 stacks are all of one roll and about 19 layers high.
- **What it did:** it took 147 s on four cores. 20,000 layers took 20 s, against 0.4 s. This is like the first review's bug, but that one is without `--schedule`, so check both after a fix.

### For the owner to decide
README.md or NOTES.md allows each of these, but each could hurt a user. The worst come first.
1. **Without `--schedule`, one hard roll lowers every roll's stacks.** The example with 4 layers of navy, 200 of gray, `tolerance_mm` 4 and `max_stack_layers` 40 gets 69 stacks of 2 or 3. Run as two jobs, the same order gets 7: 2 of navy and 5 of gray. Nothing says which roll is the cause. Should each roll get a height of its own, as it can in a schedule?
2. **A wait in a long gap between readings gets no warning.** Take navy alone, in 8 layers and without the neckband. Its swatch stretches to 514.5 mm, and reads 507, 500 and 500 at 1, 1440 and 2880 min. The advice is 15 min. In the made-up fabric that gave those readings, a piece is then 0.9 mm past its tolerance. Adding that fabric's readings at 10, 60 and 240 min (506, 503.5 and 500.5) makes it 45 min.
3. **A test at too low a tension gets no warning.** Take navy alone, tested at 2 N/m and spread at 10. The swatch stretches to 502.5 mm, and reads 501.5, 501, 501, 500.5 and 500. The advice is 11 h. With the fourth reading half a millimeter less, it's 5 h. With the last half a millimeter more, nothing works. Of 38 made-up fabrics that were tested so and got no warning, 16 had a piece over 0.3 mm past its tolerance, and the worst was 1.3 mm. README.md does advise testing near the spreading tension.
4. **The remedy can point the wrong way.** Take navy alone, with a tolerance of 2 and one piece of 0.72 m at 2.6 m. One remedy that's offered is "a longer wait", but 10,000 h fails too. Moving the piece to 0.2 m works, in one stack and 10 h, and isn't suggested.

### What was tried
- **The choice of split, and "no schedule":** 1,000 random jobs of up to 4 rolls, most with days off, against a separate program that was written from the rules. It took only the simulation's figures from this one. All 537 schedules matched line for line, 35 of them with a rest past the longest wait. So did the 135 that fit no hours and the 328 with no safe split.
- **What's printed:** in those jobs, every CSV row with and without `--schedule`, the report's tables by piece, layer and wait, and a schedule's warnings of rests outside the readings.
- **The physics:** the first stack of the example and of 70 random jobs, against a separate simulation of the whole table by another method, with twice the cells and shorter steps. On these tables of 3 to 12 m, the figures agreed within 0.13 mm, rounding included, and no piece was over 0.03 mm past its tolerance.
- **The fit:** 40 made-up fabrics, each tested in five ways and read to half a millimeter. The advice was then followed in that separate simulation, with the true fabric. With five readings from 1 min to a day, no piece was over 0.25 mm past its tolerance, and with a first reading at 30 or 60 min, none was over 0.4 mm.
- **Input:** one test given twice, one roll given as two, 8,640 readings, readings all at one time, a swatch that never recovers, fractions such as 1/3 for `minutes_per_layer`, longest waits from 1 to 10,000 h, names such as `007` in the CSV, and misused options. A schedule is the same on one core as on four.
- **Size:** 1,000 layers of 300 pieces take 8 s and about 220 MB. A schedule of 5,000 layers on 1,000 tables, with a year of weekends off, takes under a second.
