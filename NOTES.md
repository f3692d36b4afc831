# Notes

## Open questions
- **Is a well ever logged on the way down?** The spec says that sticking shows as rising tension, which is only so for a probe that's being pulled up. So a log runs upward, "depth order" is deepest first, and moving down is a reversal.
- **What becomes of the last rows?** No sensor ever clears the top of a log by the margin, so to the letter of the spec those rows would never come out. They're released when the caller ends the log, after which no reading is taken.
- **Should readings taken while stuck be kept?** The spec only says that they're never spread. They're kept at the one depth where the probe stuck, and that value is marked.

## What must always hold
1. Each depth gets exactly one row, and rows come out in depth order.
2. No row comes out until every sensor has cleared it by the reversal margin, so a reversal within the margin loses no reading.
3. A reading only ever counts toward the depth where its sensor took it. If that row has already gone, the caller is told.
4. A depth that a sensor skipped is marked as missing. Nothing is made up, or left over from another depth.
5. Readings taken while the probe is judged stuck are never spread across several depths.
6. Memory is set by the probe, and doesn't grow with the well or with time.
