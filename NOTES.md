# Notes

## Open questions
**Is a probe judged stuck if a pull only reaches `sticking_rise` after the winch has stopped?** Cable was wound in during the rise as a whole, but not during the part that tips it. Rule 17 is taken strictly, since that's also how a probe that slides off a ledge looks. So the probe stays free, at its length plus stretch, until more cable is wound in.

## What must always hold
1. Each depth gets exactly one row, and rows come out in depth order.
2. Before `finish`, no row comes out until every sensor has cleared it by the reversal margin, so a reversal within the margin makes no reading too late. For a timed reading, the margin also has to cover the probe's travel during its delay, and it mustn't be older than the oldest kept sample.
3. A reading only ever counts toward the depth where its sensor took it. If that row has already gone, the caller is told, by the call's answer or the lost count.
4. A depth that a sensor skipped is marked as missing. Nothing is made up, or left over from another depth.
5. The readings taken in one spell of being judged stuck are never spread across several depths, with or without timing and corrections.
6. Memory is fixed by the settings at the start, and doesn't grow with the well, with time, while samples are doubted or while readings wait.
7. A probe is only judged stuck while the cable, wound in or paid out, stays near the length that it had when the probe was last free. README.md gives the limits, which come from the cable's stretch. The cable's length here is that of the last sample that was believed.
8. Doubted samples, and the readings taken under them, leave no trace. The rows are exactly those of the same log with them left out and neither `slack_drop` nor `max_jump` given. The timed readings taken under a doubted sample are those between the believed samples on either side of it. Any that were refused for lack of room are left out too.
9. With neither of those settings, nothing is doubted.
10. When a timed reading arrives never changes its row or its mark. It's filed there or not at all.
11. By the last row, each timed reading has counted exactly once, or the caller was told otherwise, by the call's answer or the lost count.
12. A timed sample is judged as an untimed one is, and makes the same rows due.
13. A reading that waited is in time for any row that hasn't been taken when it's settled, however far the probe has moved.
14. The probe's depth is what the samples give plus the total of the accepted corrections, which is within 100 m either way. Rows fall due as if the probe had moved there, so for rule 2 a correction counts as travel or as a reversal. It moves no reading that's been filed, and one that's refused changes nothing.
15. A correction never changes which samples are doubted, or when the probe is judged stuck.
16. A correction of 0 changes nothing.
17. A free probe is never judged stuck by a rise in tension whose stretch is more than twice the cable wound in during it, or by a sample that winds none in. It stays free, at its length plus stretch.
18. When a sample first judges the probe stuck, it's held at the shallower of the depth just before and that sample's length plus stretch, both with any corrections. So it's never first held deeper than that sample puts it. Rows fall due as if it had moved there.

## Other rules
- A log runs upward. "Depth order" is deepest first, and moving down is a reversal.
- `finish` releases the last rows, which no sensor will ever clear by the margin.
- Readings taken while the probe is judged stuck are kept at the one depth where it's held, as corrected before the first of them, and that value is marked.
- A rise that's set aside by rule 17 counts again if the tension falls back to less than `sticking_rise` above where it began, since it was then noise.
- The caller smooths any jitter in the length.
- A probe can travel while it's still judged stuck, as on a pick-up against heavy drag, or when it creeps or is worked loose. That's accepted, within README.md's limits.
- A depth that's exactly halfway between two rows belongs to the deeper one.
- A row is cleared once a sensor is more than the margin above the row's upper edge, and stays cleared if the probe then goes back down.
- The first row is the one at the margin below the lowest sensor, so that a reversal at the very start loses nothing. The first few rows are usually missing for that reason.
- Rows can have negative depths, since the upper sensors may rise above the point that depth is measured from.
- After a reversal that's longer than the margin, the upper sensors still file readings in the rows that are open.
- Easing the cable doesn't in itself free a stuck probe until the tension is back where it was before it rose, or more cable is out than was then. It's freed sooner if the tension falls by `sticking_rise` more than twice what the easing explains, or is too low to explain the cable that's been wound in since the pull began. If the probe then sticks again, that's a new spell, whose depth is worked out afresh.
- After `finish`, samples and readings, timed or not, fail with `:finished`. Calling `finish` again does nothing.
- Slack is judged without rounding the cable's weight, so a tension that's 2,999.6 N low isn't slack at a `slack_drop` of 3,000.
- A log that's finished while in doubt stays in doubt.
- A doubted sample is between two believed ones if it was reported between them, whatever its own time. Its time has to be later than the last believed one's, but is then forgotten, so the next sample's can be earlier.
- A timed reading from before the start is too late, like any that's older than the oldest kept sample.
- Without timing, a timed call fails with `:no_timing` even if its time is out of range too.
- The readings that one sample settles are added up in order of time, and then of arrival. A mean's rounding can depend on that order.
- A timed reading at exactly the last believed sample's time isn't between that sample and the next. By rule 10, a later correction doesn't move it, or any earlier reading.
- A correction can be made while rows are due, or in doubt. It doesn't end the doubt, or a run of jumps.
- A correction that would spread a stuck probe's readings is refused, and isn't held back for later.
- A correction that's refused for several reasons fails with `:finished`, or else `:correction_out_of_range`.
