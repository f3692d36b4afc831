# Reviews

Each review describes the commit that it names. Bugs 1 to 3 have since been fixed, within the limits that README.md gives. Bug 4 and items 10 and 11 are now among those limits, and the owner has confirmed item 3.

## 2027-01-08, at 309ade4

### What was tried
All of it was through a caller that added the package as README.md says.
- README.md's two programs, both largest logs and both benchmarks. They work.
- 10,000 random logs, against a separate model of README.md's rules for rows, timing and corrections. They had ties, steps from 1 µm to 100 mm, a margin of 0, rows left untaken, doubt, sticking and extreme corrections. Every answer and row agreed. The model took doubt, sticking and the uncorrected depth from the same log with corrections of 0.
- A million waiting readings, at one time and in rising and falling order. Each log took under 2 s.
- Logs built from a known true depth, with snags, gaps and false samples. These found two bugs.

Unless a case says otherwise, there's one sensor at offset 0, the step is 100 mm, the margin is 1 m, the cable's stretch is 180, its weight is 0, the sticking rise is 200 N, and the log starts at 3,000 m and 15,000 N. Rows are taken after each call. Both bugs' cases also have a `slack_drop` of 1,500 N and a `max_jump` of 1 m, as README.md advises.

### Bug 1. A probe that catches between two samples has its readings filed at a depth that it had already left
**Input.** Every sample is true. The probe rises 400 mm, and then catches at 2,999.5 m, during a gap in the telemetry.
1. `move_to(2_999_900_000, 15_000)`, `record(0, 1.0)`
2. `move_to(2_998_900_000, 16_112)`, `record(0, 9.0)`
3. `move_to(2_998_890_000, 16_130)`, `record(0, 9.0)`, `finish()`

**Right answer.** The row at 2,999.9 m is `:measured(1)`, and the row at 2,999.5 m is `:stuck(9)`. Length plus stretch is 2,999.5 m for both of the later samples. NOTES.md says that a reading only counts toward the depth where it was taken (rule 3), and that stuck readings are kept at the depth where the probe stuck. README.md says that a gap costs two more samples. Adding a sample of 2,999.5 m and 15,000 N before step 2 gives those rows.

**What it did.** `depth()` stays at 2,999.9 m, and every reading is `:filed`. That row is `:stuck(6.33)`, so its good reading is spoiled, and the row at 2,999.5 m is `:missing`. A timed log misfiles the reading too, even when the gap is beyond `max_gap`.

The error grows with the gap. On demo/well.stet, winding in 10 mm a sample toward a snag of 5,000 N:

| Samples dropped after the tenth | The snag, where the probe really is | Where its readings went |
|-|-|-|
| 50 | 2,999.7 m | 2,999.9 m |
| 100 | 2,999.5 m | 2,999.9 m |
| 400 | 2,998.3 m | 2,999.9 m |

### Bug 2. After one low tension that gets through, true readings go to the false depth
**Input.** The probe moves freely throughout, and the load cell reads 1,400 N low once.
1. `move_to(2_999_900_000, 13_600)`, with no reading
2. Samples of 2,999.8 m, 2,999.7 m, 2,999.6 m and 2,999.5 m at 15,000 N, after which the sensor reads 2, 3, 4 and 5

**Right answer.** Those four rows are measured as 2, 3, 4 and 5. README.md says that with `max_jump` within the margin, "a false jump that gets through is no worse than a reversal for the readings that follow", and a reversal within the margin loses nothing. A false jump of the same size in the length (2,999.144 m at 15,000 N) does give those rows.

**What it did.** The next three true samples are judged stuck at the false depth, 2,999.144 m. Their readings are `:filed` up to 700 mm from where they were taken, as `:stuck(3)` at 2,999.1 m, which the probe never reached. The rows from 2,999.8 m to 2,999.6 m are `:missing`. With neither setting, one tension of 0 has the next reading `:filed` 8 m off, where README.md says that the real readings are `:too_late`.

### For the owner to decide
These look deliberate, but can hurt a user. Each was seen.
1. **For a probe's length after a correction, a row's sensors show different rock, and nothing marks it.** With sensors 10 m apart and a correction of -200 mm, 98 rows had two `:measured` values from rock 200 mm apart. It follows from the ticket's rule that filed readings stay put, but README.md doesn't warn of it.
2. **A deeper correction blends different rock.** A reading of 100, then 200 mm of travel, a correction of 200 mm and a reading of 10, gave `:measured(55)`.
3. **`:probe_stuck` is a refusal that the ticket doesn't have** (NOTES.md's open question). With timing, it refused 1 µm for a sensor on a row's edge. README.md's example doesn't catch it, so a caller who copies that passes the failure up in mid-log.
4. **A correction with the wrong sign can't be undone.** After -5 m and at once +5 m, readings were `:too_late` for the next 4 m.
5. **One false sample that's sent three times is believed, even with the same time on each.** One that was 500 m short released 500 m of rows, and the true readings there were `:too_late`.
6. **One false time far in the future ends a timed log.** The waiting reading was lost, and the next true sample failed with `:time_not_later`.
7. **A creeping probe stays judged stuck.** With 40% of the cable moving it, nearly 2 m of readings became one `:stuck` value. A gentle start after a snag cost 210 mm.
8. **A wrong data sheet loses readings.** With a weight of 3,000 N/km given for 4,000 and a `slack_drop` of 1,500 N, the upper half of a 3 km log was doubted. With the stretch overstated threefold, easing the cable put a stuck probe 1.08 m too deep, where its readings were `:too_late`.

## 2027-01-08, a second review, at 30dbf8f
Bugs 1 and 2 are still open. This review looked where the first didn't, and found two more. Its cases have the same settings as theirs, with a `slack_drop` of 1,500 N and a `max_jump` of 1 m.

### What was tried
All of it was through a caller that added the package as README.md says.
- 4,500 untimed logs of a separately simulated well, with no gaps or false samples, comparing `depth()` with the true depth at each believed sample. The wells were 60 m to 7 km deep, with several snags, stops, reversals, noise, and coarse steps in the length and the tension. The 3,000 without a ledge that gives way showed no new fault. Of the 1,500 that could have one, 170 showed bug 3.
- Single false lengths, tensions and times that are small enough to be believed. These found bug 4.
- Time and memory, changing one setting at a time: up to 100,000 kept samples, 100,000 sensors, and a million readings that wait and then each go to a row of their own, 20 times over. Nothing was slow, and 20 rounds took the same 84 MB as one. A caller's `stet run` and `stet test` were quick too.
- Wrong data sheets, and a correction followed to the top of the well.

### Bug 3. A probe that sinks while the winch isn't paying out is judged stuck, and its readings are filed above it
**Input.** Every sample is true, and none is dropped or doubted. In a short reversal, the probe hangs up at 3,000 m while 540 mm is paid out. The winch stops, the probe slides down to the end of its cable, and the log goes on.
1. `move_to(3_000_540_000, 14_000)`, `record(0, 1.0)`
2. `move_to(3_000_540_000, 15_000)`, `record(0, 9.0)`
3. `move_to(3_000_440_000, 15_000)`, `record(0, 8.0)`, `finish()`

**Right answer.** The rows at 3,000.5 m, 3,000.4 m and 3,000 m are measured as 9, 8 and 1. After step 1 the probe hangs freely at its usual tension, and length plus stretch says where it is. SPEC.md allows for short reversals, and NOTES.md says that a reading only counts toward the depth where it was taken (rule 3). README.md's limits on travel while held are for a probe that moves off a snag, and this one never caught on the way up. Paying out one more micrometre in step 2 gives those rows.

**What it did.** From step 2, `is_stuck()` is true and `depth()` stays at 3,000 m. Every reading is `:filed`. That row is `:stuck(6)`, so its good reading is spoiled, and the other two are `:missing`.

It isn't only a matter of sparse samples, as bug 1 is.
- With a probe that lags 800 mm and then sinks 10 mm a sample, the depth was held up to 700 mm off, with timing or without. It stayed so for as long as the winch stood still.
- At 7 km, with a margin and a `max_jump` of 2 m, a reading was filed 1.76 m off.
- It needs no reversal of the winch. Take a probe that overshoots as it flies off a snag, and settles back. The samples are (2,999.46 m, 16,000 N), (2,999.45 m, 14,260 N), (2,999.44 m, 14,700 N), and then 2,999.43 m, 2,999.33 m and 2,999.23 m at 15,000 N. The last four were judged stuck at the top of the bounce, 2,999.05 m, up to 380 mm off.

### Bug 4. A false length that gets through has the next two true samples doubted
This is a small one, and the caller is told of the loss.

**Input.** The probe rises 100 mm a sample, and the length reads deep once.
1. `move_to(3_000_950_000, 15_000)`, with no reading
2. Samples of 2,999.9 m, 2,999.8 m and 2,999.7 m at 15,000 N, after which the sensor reads 1, 2 and 3

**Right answer.** Those three rows are measured as 1, 2 and 3. README.md says that with `max_jump` within the margin, "a false jump that gets through is no worse than a reversal for the readings that follow", and a reversal within the margin loses nothing. The same calls without `max_jump` give those rows, and so does a false jump of 950 mm upward. If the owner accepts the loss, it's that sentence that is wrong.

**What it did.** The first two true samples are doubted. Their readings are `:no_depth`, and their rows are `:missing`. In a timed log like it, the readings of three intervals between samples were lost.

### More cases for whoever fixes bugs 1 and 2
- **Bug 1, when the probe is already stuck.** After (2,999.46 m, 16,000 N), it comes free in a gap, and catches again at 2,999.2 m. The next samples are (2,997.3 m, 18,522 N) and (2,997.29 m, 18,540 N). It's still held at 3,000 m, and the second snag's readings are mixed with the first's.
- **Bug 2, when the probe is already stuck.** It's caught at 3,000 m, and at 2,998.92 m the tension reads 17,000 N, then a false 15,600 N, then 17,000 N. It's then held at 2,999.244 m, and stays there as the pull goes on to (2,998.38 m, 18,000 N). So one snag gives two `:stuck` rows, 800 mm apart.

### For the owner to decide
These follow from the rules as written, but can hurt a user. Each was seen. They're numbered on from the first review's.

9. **Correcting by one collar can make the top of the log worse.** That's so in README.md's own example, with the cable's weight a tenth off. The drift is 162 mm at 1,500 m, but shrinks by itself to 58 mm at 300 m and 11 mm at 50 m. Corrected at 1,500 m, those two depths were 104 mm and 151 mm off. README.md says it's tested that one collar "puts the next in place", but that test's collars are 12 m apart, and nothing says to go on correcting.
10. **If the data sheet understates the stretch more than twofold, a snag is never noticed.** With 89 given for 180, a pull of 5,000 N was never judged stuck, and the still probe's readings filled 15 rows as `:measured`. With 100 given, they went to one `:stuck` row. README.md only warns of overstating it.
11. **A false time that's ahead by less than `max_gap` misfiles readings.** With a `max_gap` of 2 s, a sample from 0.1 s was stamped 1.6 s. The next 15 true samples failed with `:time_not_later`, but their readings were `:filed` in one `:measured` row, up to 800 mm from where they were taken, and none was counted as lost. README.md only warns of a time that's far ahead, and says that readings are lost.
