# Notes

## What must always hold
1. Each depth gets exactly one row, and rows come out in depth order.
2. Before `finish`, no row comes out until every sensor has cleared it by the reversal margin, so a reversal within the margin makes no reading too late. For a timed reading, the margin also has to cover the probe's travel during its delay, and it mustn't be older than the oldest kept sample. One that waited is in time for any row that hasn't been taken when it's settled, however far the probe has moved.
3. By the last row, each reading has counted exactly once, toward the depth where its sensor took it, or else the caller was told, by the call's answer or the lost count. When a timed reading arrives never changes its row or its mark.
4. A depth that a sensor skipped is marked as missing. Nothing is made up, or left over from another depth.
5. Memory is fixed by the settings at the start, and doesn't grow with the well, with time, while samples are doubted or while readings wait.
6. A free probe is never judged stuck by a rise in tension whose stretch is more than twice the cable wound in during it, or by a sample that winds none in. It stays free, at its length plus stretch. So a pull that reaches the sticking rise in a pause isn't judged until more cable is wound in.
7. When a sample first judges the probe stuck, it's held at the shallower of the depth just before and that sample's length plus stretch, both with any corrections. Rows fall due as if it had moved there.
8. The readings taken in one spell of being judged stuck are never spread across several depths, with or without timing and corrections.
9. A probe is only judged stuck while the cable's last believed length stays near the one that it had when the probe was last free. README.md gives the limits, which come from the cable's stretch.
10. Doubted samples, and the readings taken under them, leave no trace. The rows are exactly those of the same log with them left out and neither `slack_drop` nor `max_jump` given, in which nothing is doubted. The timed readings that are left out are those between the believed samples on either side of a doubted one, and any that were refused for lack of room.
11. Neither timing nor a correction changes which samples are doubted, or when the probe is judged stuck. A timed sample makes the same rows due as an untimed one.
12. The probe's depth is what the samples give plus the total of the accepted corrections, which is within 100 m either way. Rows fall due as if the probe had moved there, so for rule 2 a correction counts as travel or as a reversal. It moves no reading that's been filed, and one that's refused, or is of 0, changes nothing.

## Other rules
**Rows**
- A depth that's exactly halfway between two rows belongs to the deeper one.
- A row is cleared once a sensor is more than the margin above the row's upper edge, and stays cleared if the probe then goes back down.
- The first row is the one at the margin below the lowest sensor, so that a reversal at the very start loses nothing. The first few rows are usually missing for that reason.
- Rows can have negative depths, since the upper sensors may rise above the point that depth is measured from.
- After a reversal that's longer than the margin, the upper sensors still file readings in the rows that are open.
- After `finish`, samples and readings, timed or not, fail with `:finished`. Calling `finish` again does nothing.

**Sticking**
- A rise that was set aside counts again if the tension falls back to less than `sticking_rise` above where it began, since it was then noise.
- Easing the cable doesn't in itself free a stuck probe until the tension is back where it was before it rose, or more cable is out than was then. It's freed sooner if the tension falls by `sticking_rise` more than twice what the easing explains, or is too low to explain the cable that's been wound in since the pull began. If the probe then sticks again, that's a new spell, whose depth is worked out afresh.

**Doubt**
- Slack is judged without rounding the cable's weight, so a tension that's 2,999.6 N low isn't slack at a `slack_drop` of 3,000.
- A log that's finished while in doubt stays in doubt.
- A doubted sample is between two believed ones if it was reported between them, whatever its own time. Its time has to be later than the last believed one's, but is then forgotten, so the next sample's can be earlier.

**Timing**
- A timed reading from before the start is too late.
- The readings that one sample settles are added up in order of time, and then of arrival. A mean's rounding can depend on that order.

**Corrections**
- A correction can be made while rows are due, or in doubt. It doesn't end the doubt, or a run of jumps.
