# depth_aligner

A Stet package that lines up the readings of a well probe's sensors by true depth. The sensors pass each layer of rock at different times as the probe is pulled up. You give it their readings and the cable's length and tension, and it gives you one row for each step of depth, deepest first. It allows for changes of speed, short reversals, cable stretch and sticking, and can set aside false samples and a slack cable.

## Using it
Add it with `stet add PATH/TO/THIS/FOLDER wells/depth_aligner`. Lengths are in micrometres, and tension is in newtons.

```stet
import wells/depth_aligner { Aligner, Cable, Settings, metre, millimetre }

fn main() {
  settings = Settings {
    offsets: [0, 200 * millimetre],  // Sensor 1 is 20 cm above sensor 0.
    step: 100 * millimetre,
    reversal_margin: 100 * millimetre,
    cable: Cable { stretch: 180, weight: 4_000 },
    sticking_rise: 200,
    slack_drop: 1_500,
    max_jump: metre,
  }

  var aligner = Aligner.new(settings, 1_000 * metre, 7_000)
  var values = aligner.blank_row()
  for sample in 0..5 {
    aligner.move_to(1_000 * metre - sample * 100 * millimetre, 7_000)
    while aligner.next_row(edit values) is some(depth) { Console.print("{depth} {values}") }
    for sensor in 0..2 {
      if aligner.record(sensor, F32(sample)) is not :filed { Log.line("a reading was lost") }
    }
  }

  aligner.finish()
  while aligner.next_row(edit values) is some(depth) { Console.print("{depth} {values}") }
}
```

| Call | What it does |
|-|-|
| `Aligner.new(settings, length, tension)` | Starts a log, taking this length of cable as the true depth. Give the tension of a probe that's moving freely. |
| `move_to(length, tension)` | Reports the cable that's now in the well. |
| `next_row(edit values)` | Releases a row and returns its depth, or returns none. Call it until then after each move, or `record` fails with `:rows_waiting`. |
| `record(sensor, reading)` | Files a reading where that sensor is now, and returns `:filed`. It files nothing and returns `:no_depth` if the latest sample was doubted, or else `:too_late` if that row has gone. Each sensor can be read at its own rate. |
| `finish()` | Ends the log, so that `next_row` releases the rows that are left. |
| `depth()`, `is_stuck()` | Say where the probe is judged to be, and whether it's judged stuck. |
| `is_doubted()` | Says whether the latest sample was doubted. |

Each value in a row is the mean of one sensor's readings within half a step of that depth. It's `:measured(mean)`, or `:stuck(mean)` if any of them was taken while the probe was judged stuck, or `:missing` if there were none. Nothing is interpolated.

demo/main.stet is a fuller program, which logs a simulated well with a reversal and a snag. Build it with `stet build demo/main.stet -o tmp/demo`, and run `tmp/demo`.

## Depth and sticking
`Cable` comes from the cable's data sheet: `stretch` in micrometres per kilometre per newton, and `weight` in newtons per kilometre in the well's fluid. Tension beyond what the cable's weight explains is turned into stretch, and added to the length. So the probe's depth stays put from the moment that it catches, before the tension has risen far enough to be sure.

The probe is judged stuck once the tension has risen by `sticking_rise`, with more than half of the cable that was wound in going into stretch. Its depth is then held until the tension stops rising as cable is wound in, or drops by more than easing the cable explains, or the cable is paid out past where the pull began. Set `sticking_rise` above the whole swing of the load cell's noise.

**A probe that moves off gently travels some way before it's judged free.** Under a steady tension, or pulls to the same tension with easing in between, that's twice the stretch of `sticking_rise`, which is 216 mm for 200 N on 3 km of cable with a `stretch` of 180, and grows with depth. If the tension keeps rising as it creeps along, or it's worked loose at well under the hardest pull, add up to the stretch of the tension that the snag has added, which can be metres. Its readings from that way go to the row where it stuck, marked `:stuck`, and the rows that it passed are `:missing`.

If the data sheet overstates the stretch more than twofold, easing the cable can free a probe that hasn't moved.

Turning round raises the tension by twice the probe's drag while the probe stands still. If that reaches `sticking_rise`, the pick-up after a reversal is judged stuck, and costs that travel. To avoid it, set `sticking_rise` above twice the drag plus the noise.

Noise is left to you.
- **Allow for noise in `reversal_margin`.** The depth wavers by the stretch of the load cell's noise, which counts as a reversal.
- **Smooth a length that jitters.** Any paying out starts the search for a snag afresh, so jitter that's far more than the winch's travel in one sample can delay or hide one. It's enough to pass a `length` that you keep like this: `if measured < length or measured > length + jitter { length = measured }`.

## False samples and slack
A released row can't be recalled, so one false sample can spoil metres of a log. At 3 km, a tension of 0 in place of 15 kN moves the depth up by 8 m, and those rows' real readings are then `:too_late`. And a probe that sits on a ledge under a slack cable is taken to be going down with it. Two optional settings guard against these. Each works without the other, and with neither, every sample is believed.

- With `slack_drop`, from 1 to 500,000 newtons, a sample is *slack* if its tension is that much or more below what the start and the cable's weight explain. It's always doubted, however many come.
- With `max_jump`, any other sample is a *jump* if its length plus stretch is more than that far above or below the last believed sample's, even while the probe is judged stuck. It's doubted unless it's the third jump running, with the second within `max_jump` of the first and the third within it of the second. So a real gap in the telemetry costs two more samples. A slack or a believed sample ends a run.

`move_to` succeeds for a doubted sample, but changes neither the depth nor any judgement of sticking, and makes no row due. Until a sample is believed, `is_doubted()` is true and `record` returns `:no_depth`, unless it fails. `next_row` and `finish` work as usual.

**Set `slack_drop` below the probe's weight in the well's fluid,** or a slack cable may never reach it. Set it above all that a moving probe can lose: twice its drag on a reversal, plus the load cell's noise, plus the error in the cable's weight over the whole log. For 200 N of drag, 20 N of noise and 3 km of a 4,000 N/km cable that may be 5% off, that's 1,020 N, so 1,500 suits a 3 kN probe.

**Set `max_jump` above the furthest that the probe can go between two samples,** as it flies off a snag, plus the stretch of the load cell's noise. A probe that goes further at every sample is doubted until it slows down. Otherwise keep it small, and within `reversal_margin` if you can, so that a false jump that gets through is no worse than a reversal for the readings that follow.

The settings have limits.
- **A false jump that's small, or that lasts three samples, is believed.** So still drop a sample that your telemetry knows to be bad.
- **A `slack_drop` that drag or a wrong cable weight can reach loses good readings,** for as long as the tension stays that low. With a wrong weight, that can be the rest of the log.
- The start is always believed, and slack is measured from it, so start on a good sample.
- Picking a probe up from a ledge raises the tension while it stands still, so it can be judged stuck there, like a pick-up against drag.

## Limits, memory and speed
Lengths go up to 50 km and tension to ±500 kN, which keeps the arithmetic within 64 bits. A call fails, and changes nothing, if a length or a tension is outside that or a reading isn't finite. The settings have ranged types, so check one that comes from outside with, say, `Length.of(n)`.

Each sensor's ring has about (its height above the lowest sensor + the margin) / step cells, of 17 bytes each. `Aligner.new` fails with `:too_many_cells` if they come to more than the setting `max_cells`, which is 10 million (170 MB) unless you change it. If you raise it beyond what the machine has, running out of memory stops your program.

bench/main.stet logs 10 km with 32 sensors on a 31 m probe, which is 320 million readings and 4 million rows. That took 2 to 3 seconds on one core, and 3.5 MB. A 100 m well and a 50 km one took the same memory.

## What's proved
These hold for every probe and any series of calls. "Depth" here is the depth that the aligner has worked out, and "stretch" is what the `Cable` that you gave says.

**Rows and readings**
- Rows come out deepest first, one step apart, with none repeated or left out.
- Until `finish`, a row is released exactly when every sensor has cleared it by the reversal margin. After it, the rows are released up to the shallowest that a sensor reached.
- A reading that's filed is added to the row nearest its sensor's depth, and to no other. A reading is `:too_late` only if that row has been released or is below the start of the log, which never happens within the margin of the probe's highest point.
- Once a reading is filed, its row comes out with a value for that sensor, at the latest when you take the rows after `finish`.
- A value is `:missing` exactly when no reading was filed there, and no row inherits another's readings. Any other value is the running F64 sum of its readings divided by their count, and is `:stuck` exactly when one was taken while the probe was judged stuck.

**Doubt**
- A sample is doubted exactly when the two rules above say so, and with neither setting, never.
- A reading that doesn't fail is `:no_depth` exactly when the latest sample was doubted.
- Doubted samples, and the readings taken under them, leave no trace. The rows, the depth and the judgement of sticking are exactly those of the same calls with them left out and neither setting given.

**Depth and sticking,** where only the samples that are believed count
- After a move that leaves the probe judged free, its depth is the length that you gave plus the stretch from the tension that you gave, less what the start and the cable's weight explain. Rounding costs at most a micrometre, plus the stretch of one newton and of one millimetre of cable.
- While the probe is judged stuck, its depth doesn't change, and all of a sensor's readings go to one row.
- Each move judges the probe stuck or free exactly as `Tracker.follows_from` in motion.stet says. The next five follow from that.
- A free probe is never judged stuck unless the tension has risen by `sticking_rise`.
- If the tension goes on rising with no cable paid out, and over half of the cable that's wound in goes into stretch, both at each sample and since the rise began, the probe is judged stuck from the first sample that's `sticking_rise` above where the rise began.
- If the tension then rises no further and the winch goes on winding in, the probe is freed within twice the stretch of `sticking_rise`. That's the stretch of the cable that's still in the well, for any cable that `sticking_rise` stretches by 100% or less. For any other, it's of the cable that was out when the tension stopped rising.
- From the hardest pull so far until there's a harder one, easing can't hide the probe's travel. It's freed once the tension is `sticking_rise` too low for a probe that has stayed put since that pull. That means one whose cable has gained half of what was wound in as stretch, or lost twice what was paid out. A pull is only harder if over half of the further cable has gone into stretch.
- Whatever the winch does, the probe is only judged stuck while the cable is near the length that it had when the probe was last free. It's longer by at most twice the stretch of `sticking_rise`, and shorter by less than twice the stretch of (the tension that's been added + 2 × `sticking_rise`).

**Memory and failures**
- `Aligner.new` succeeds exactly when there's a sensor, the length and tension are in range, and the rings fit in `max_cells`. That assumes that the machine has the memory for them.
- `move_to`, `record`, `next_row` and `finish` never allocate, and the rings' sizes depend only on the settings.
- No index or sum can go out of range, short of 2^64 readings at one depth.

## What's checked at run time
The size of the list that's passed to `next_row` is checked on each call, and a wrong one panics.

## What's only tested
- That a real probe is where the aligner says, and how far it really travels while its depth is held. The proofs stop at the length, the tension and the data sheet. The rest is tested on the simulated well, with noise, light and heavy drag, and a data sheet that's a fifth off. That well follows the same physics as the code, and no real well's data has been tried.
- That a snag is noticed through noise, since the proof needs the tension to rise at every sample. Likewise, that a probe that's pulled and eased stays judged stuck until it moves, and is soon freed if it slides off after the cable has been eased.
- That the samples that are doubted are the false ones. That's tested by putting false samples, slack and gaps into the simulated well's log, and by setting a probe on a ledge.
- Which `Problem` a refused call fails with.

The package is also compared with a plain version in tests/, which keeps every reading and judges doubt, depth and sticking for itself. test/largest.stet logs a 50 km well with 10 million cells, with and without faults. The times, and the bytes that a cell takes, were measured by hand.
