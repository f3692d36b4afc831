# Reviews

## 2027-01-08, at 309ade4

### What was tried
All of it was through a caller that added the package as README.md says.
- README.md's two programs, both largest logs and both benchmarks. They work.
- 10,000 random logs, against a separate model of README.md's rules for rows, timing and corrections. They had ties, steps from 1 µm to 100 mm, a margin of 0, rows left untaken, doubt, sticking and extreme corrections. Every answer and row agreed. The model took doubt, sticking and the uncorrected depth from the same log with corrections of 0.
- A million waiting readings, at one time and in rising and falling order. Each log took under 2 s.
- Logs built from a known true depth, with snags, gaps and false samples. These found two bugs.

Unless a case says otherwise, there's one sensor at offset 0, the step is 100 mm, the margin is 1 m, the cable's stretch is 180, its weight is 0, the sticking rise is 200 N, and the log starts at 3,000 m and 15,000 N. Rows are taken after each call. Both bugs' cases also have a `slack_drop` of 1,500 N and a `max_jump` of 1 m, as README.md advises.

### Bug 1. A probe that catches between two samples has its readings filed at a depth that it had already left
**Input.** Every sample is true. The probe rises 400 mm, and then catches at 2,999.5 m, during a gap in the telemetry.
1. `move_to(2_999_900_000, 15_000)`, `record(0, 1.0)`
2. `move_to(2_998_900_000, 16_112)`, `record(0, 9.0)`
3. `move_to(2_998_890_000, 16_130)`, `record(0, 9.0)`, `finish()`

**Right answer.** The row at 2,999.9 m is `:measured(1)`, and the row at 2,999.5 m is `:stuck(9)`. Length plus stretch is 2,999.5 m for both of the later samples. NOTES.md says that a reading only counts toward the depth where it was taken (rule 3), and that stuck readings are kept at the depth where the probe stuck. README.md says that a gap costs two more samples. Adding a sample of 2,999.5 m and 15,000 N before step 2 gives those rows.

**What it did.** `depth()` stays at 2,999.9 m, and every reading is `:filed`. That row is `:stuck(6.33)`, so its good reading is spoiled, and the row at 2,999.5 m is `:missing`. A timed log misfiles the reading too, even when the gap is beyond `max_gap`.

The error grows with the gap. On demo/well.stet, winding in 10 mm a sample toward a snag of 5,000 N:

| Samples dropped after the tenth | The snag, where the probe really is | Where its readings went |
|-|-|-|
| 50 | 2,999.7 m | 2,999.9 m |
| 100 | 2,999.5 m | 2,999.9 m |
| 400 | 2,998.3 m | 2,999.9 m |

### Bug 2. After one low tension that gets through, true readings go to the false depth
**Input.** The probe moves freely throughout, and the load cell reads 1,400 N low once.
1. `move_to(2_999_900_000, 13_600)`, with no reading
2. Samples of 2,999.8 m, 2,999.7 m, 2,999.6 m and 2,999.5 m at 15,000 N, after which the sensor reads 2, 3, 4 and 5

**Right answer.** Those four rows are measured as 2, 3, 4 and 5. README.md says that with `max_jump` within the margin, "a false jump that gets through is no worse than a reversal for the readings that follow", and a reversal within the margin loses nothing. A false jump of the same size in the length (2,999.144 m at 15,000 N) does give those rows.

**What it did.** The next three true samples are judged stuck at the false depth, 2,999.144 m. Their readings are `:filed` up to 700 mm from where they were taken, as `:stuck(3)` at 2,999.1 m, which the probe never reached. The rows from 2,999.8 m to 2,999.6 m are `:missing`. With neither setting, one tension of 0 has the next reading `:filed` 8 m off, where README.md says that the real readings are `:too_late`.

### For the owner to decide
These look deliberate, but can hurt a user. Each was seen.
1. **For a probe's length after a correction, a row's sensors show different rock, and nothing marks it.** With sensors 10 m apart and a correction of -200 mm, 98 rows had two `:measured` values from rock 200 mm apart. It follows from the ticket's rule that filed readings stay put, but README.md doesn't warn of it.
2. **A deeper correction blends different rock.** A reading of 100, then 200 mm of travel, a correction of 200 mm and a reading of 10, gave `:measured(55)`.
3. **`:probe_stuck` is a refusal that the ticket doesn't have** (NOTES.md's open question). With timing, it refused 1 µm for a sensor on a row's edge. README.md's example doesn't catch it, so a caller who copies that passes the failure up in mid-log.
4. **A correction with the wrong sign can't be undone.** After -5 m and at once +5 m, readings were `:too_late` for the next 4 m.
5. **One false sample that's sent three times is believed, even with the same time on each.** One that was 500 m short released 500 m of rows, and the true readings there were `:too_late`.
6. **One false time far in the future ends a timed log.** The waiting reading was lost, and the next true sample failed with `:time_not_later`.
7. **A creeping probe stays judged stuck.** With 40% of the cable moving it, nearly 2 m of readings became one `:stuck` value. A gentle start after a snag cost 210 mm.
8. **A wrong data sheet loses readings.** With a weight of 3,000 N/km given for 4,000 and a `slack_drop` of 1,500 N, the upper half of a 3 km log was doubted. With the stretch overstated threefold, easing the cable put a stuck probe 1.08 m too deep, where its readings were `:too_late`.
