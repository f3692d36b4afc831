# depth_aligner

A Stet package that lines up the readings of a well probe's sensors by true depth. The sensors pass each layer of rock at different times as the probe is pulled up. You give it their readings and the cable's length and tension, and it gives you one row for each step of depth, deepest first. It allows for changes of speed, short reversals, cable stretch and sticking, and can set aside false samples and a slack cable. Given times, it places each reading by when it was taken. Its depth can be corrected in mid-log at a known marker.

## Using it
Add it with `stet add PATH/TO/THIS/FOLDER wells/depth_aligner`. Lengths are in micrometres, and tension is in newtons.

```stet
import wells/depth_aligner { Aligner, Cable, Settings, metre, millimetre }

fn main() {
  settings = Settings {
    offsets: [0, 200 * millimetre],  // Sensor 1 is 20 cm above sensor 0.
    step: 100 * millimetre,
    reversal_margin: 100 * millimetre,
    cable: Cable { stretch: 180, weight: 4_000 },
    sticking_rise: 200,
    slack_drop: 1_500,
    max_jump: metre,
  }

  var aligner = Aligner.new(settings, 1_000 * metre, 7_000)
  var values = aligner.blank_row()
  for sample in 0..5 {
    aligner.move_to(1_000 * metre - sample * 100 * millimetre, 7_000)
    while aligner.next_row(edit values) is some(depth) { Console.print("{depth} {values}") }
    for sensor in 0..2 {
      if aligner.record(sensor, F32(sample)) is not :filed { Log.line("a reading was lost") }
    }
  }

  aligner.finish()
  while aligner.next_row(edit values) is some(depth) { Console.print("{depth} {values}") }
}
```

| Call | What it does |
|-|-|
| `Aligner.new(settings, length, tension)` | Starts a log, taking this length of cable as the true depth. Give the tension of a probe that's moving freely. |
| `move_to(length, tension)` | Reports the cable that's now in the well. |
| `next_row(edit values)` | Releases a row and returns its depth, or returns none. Call it until then after each move or correction, or `record` fails with `:rows_waiting`. |
| `record(sensor, reading)` | Files a reading where that sensor is now, and returns `:filed`. It files nothing and returns `:no_depth` if the latest sample was doubted, or else `:too_late` if that row has gone. Each sensor can be read at its own rate. |
| `correct_depth(amount)` | Adds this much to the probe's depth from now on. Positive is deeper. |
| `finish()` | Ends the log, so that `next_row` releases the rows that are left. |
| `depth()`, `is_stuck()` | Say where the probe is judged to be, and whether it's judged stuck. |
| `is_doubted()` | Says whether the latest sample was doubted. |

Each value in a row is the mean of one sensor's readings within half a step of that depth. It's `:measured(mean)`, or `:stuck(mean)` if any of them was taken while the probe was judged stuck, or `:missing` if there were none. No value is interpolated.

demo/main.stet is a fuller program, which logs a simulated well with a reversal and a snag. Build it with `stet build demo/main.stet -o tmp/demo`, and run `tmp/demo`.

## Depth and sticking
`Cable` comes from the cable's data sheet: `stretch` in micrometres per kilometre per newton, and `weight` in newtons per kilometre in the well's fluid. Tension beyond what the cable's weight explains is turned into stretch, and added to the length. So the probe's depth stays put from the moment that it catches, before the tension has risen far enough to be sure.

The probe is judged stuck once the tension has risen by `sticking_rise`, if the stretch of that rise is more than half of the cable that was wound in during it, and no more than twice. A steeper rise means that the probe is sinking or a tension was false. So it's set aside, and the probe stays free, at its length plus stretch. Only a sample that winds cable in can have a free probe judged stuck.

A stuck probe is held at the shallower of its depth just before and that sample's length plus stretch, and rows fall due as if it had moved there. It's held until the tension stops rising as cable is wound in, or drops by more than easing the cable explains, or the cable is paid out past where the pull began. Set `sticking_rise` above the whole swing of the load cell's noise.

**A probe that moves off gently travels some way before it's judged free.** Under a steady tension, or pulls to the same tension with easing in between, that's twice the stretch of `sticking_rise`, which is 216 mm for 200 N on 3 km of cable with a `stretch` of 180, and grows with depth. If the tension keeps rising as it creeps along, or it's worked loose at well under the hardest pull, add up to the stretch of the tension that the snag has added, which can be metres. Its readings from that way go to the row where it stuck, marked `:stuck`, and the rows that it passed are `:missing`.

The winch can't always tell what the probe did.
- **A `stretch` that's more than twofold off, either way, can hide a snag.** The still probe's readings are then spread over rows as `:measured`. If it's overstated by that much, easing the cable can also free a probe that hasn't moved.
- **A stuck probe that comes free and catches again between two samples can stay held at the first snag.** So can one that sinks after it's judged stuck.
- **Sinking or a false tension can pass for a snag** if the winch winds in at least half of its stretch meanwhile. After a false low tension, the probe is then held at that false depth. A steep rise that's short of `sticking_rise` isn't set aside, so noise can complete it soon after.
- **A false tension that's believed, high or low, moves a free probe's depth for that sample.** It can also free a stuck probe, whose readings are then `:measured`, at its length plus stretch, until the pull rises by another `sticking_rise`.
- **A snag can be noticed late** if its rise is set aside, since it may then need another. That can happen just after sinking, if the tension climbs while the winch pauses, or with noise that swings by over a third of `sticking_rise`.

Turning round raises the tension by twice the probe's drag while the probe stands still. If that reaches `sticking_rise`, the pick-up after a reversal is judged stuck, and costs that travel. To avoid it, set `sticking_rise` above twice the drag plus the noise.

Noise is left to you.
- **Allow for noise in `reversal_margin`.** The depth wavers by the stretch of the load cell's noise, which counts as a reversal.
- **Smooth a length that jitters.** Any paying out starts the search for a snag afresh, so jitter that's far more than the winch's travel in one sample can delay or hide one. It's enough to pass a `length` that you keep like this: `if measured < length or measured > length + jitter { length = measured }`.

## False samples and slack
A released row can't be recalled, so one false sample can spoil metres of a log. At 3 km, a tension of 0 in place of 15 kN moves the depth up by 8 m, and those rows' real readings are then `:too_late`. And a probe that sits on a ledge under a slack cable is taken to be going down with it. Two optional settings guard against these. Each works without the other, and with neither, every sample is believed.

- With `slack_drop`, from 1 to 500,000 newtons, a sample is *slack* if its tension is that much or more below what the start and the cable's weight explain. It's always doubted, however many come.
- With `max_jump`, any other sample is a *jump* if its length plus stretch is more than that far above or below the last believed sample's, even while the probe is judged stuck. It's doubted unless it's the third jump running, with the second within `max_jump` of the first and the third within it of the second. So a real gap in the telemetry costs two more samples. A slack or a believed sample ends a run.

`move_to` succeeds for a doubted sample, but changes neither the depth nor any judgement of sticking, and makes no row due. Until a sample is believed, `is_doubted()` is true and `record` returns `:no_depth`, unless it fails. `next_row` and `finish` work as usual.

**Set `slack_drop` below the probe's weight in the well's fluid,** or a slack cable may never reach it. Set it above all that a moving probe can lose: twice its drag on a reversal, plus the load cell's noise, plus the error in the cable's weight over the whole log. For 200 N of drag, 20 N of noise and 3 km of a 4,000 N/km cable that may be 5% off, that's 1,020 N, so 1,500 suits a 3 kN probe.

**Set `max_jump` above the furthest that the probe can go between two samples,** as it flies off a snag, plus the stretch of the load cell's noise. A probe that goes further at every sample is doubted until it slows down. Otherwise keep it small, and within `reversal_margin` if you can, so that one false jump that gets through can't release the row that a free probe was at.

The settings have limits.
- **A false jump that's small, or that lasts three samples, is believed.** Its readings are filed at the false depth. So still drop a sample that your telemetry knows to be bad.
- **A false jump that's believed can have the next two true samples doubted,** since jumps are then measured from it. With a `max_jump` of 1 m, a false 3,000.95 m has a true 2,999.9 m and 2,999.8 m doubted. Their readings are `:no_depth`, as are all timed readings from between the false sample and the next that's believed.
- **A `slack_drop` that drag or a wrong cable weight can reach loses good readings,** for as long as the tension stays that low. With a wrong weight, that can be the rest of the log.
- The start is always believed, and slack is measured from it, so start on a good sample.
- Picking a probe up from a ledge raises the tension while it stands still, so it can be judged stuck there, like a pick-up against drag.

## Timed logs
`record` puts a reading where the latest sample put the probe. So a sensor that's read more often than the winch skips rows, and a delayed one is misplaced. With the `timing` setting, each reading can be placed by the time that it was taken. Times are whole microseconds on one clock, from 0 to 10^18.

```stet
import wells/depth_aligner {
  Aligner, Cable, Settings, Timing, metre, millimetre, millisecond, second,
}

fn main() {
  settings = Settings {
    offsets: [0],
    step: 10 * millimetre,
    reversal_margin: 100 * millimetre,
    cable: Cable { stretch: 180, weight: 4_000 },
    sticking_rise: 200,
    timing: Timing { start_time: 0, kept_samples: 10, max_waiting: 100, max_gap: second / 4 },
  }

  var aligner = Aligner.new(settings, 1_000 * metre, 7_000)
  var values = aligner.blank_row()
  for tick in 1..=20 {
    time = tick * 20 * millisecond
    if aligner.record_at(time, 0, F32(tick)) is not (:filed | :waiting) {
      Log.line("a reading was turned away")
    }

    // The winch reports once for every five readings.
    if tick % 5 == 0 {
      aligner.move_at(time, 1_000 * metre - tick * 10 * millimetre, 7_000)
      while aligner.next_row(edit values) is some(depth) { Console.print("{depth} {values}") }
    }
  }

  aligner.finish()
  while aligner.next_row(edit values) is some(depth) { Console.print("{depth} {values}") }
  if aligner.lost_count() > 0 { Log.line("{aligner.lost_count()} readings waited and were lost") }
}
```

| Call | What it does |
|-|-|
| `move_at(time, length, tension)` | Takes the place of `move_to`, which fails with `:time_needed`. The sample is judged in the same way, and makes the same rows due. It fails with `:time_not_later` unless it's later than the last believed one. |
| `record_at(time, sensor, reading)` | Files a reading where that sensor was at that time. Readings can come in any order. `record` still works as it does without timing. |
| `waiting_count()` | Says how many readings are waiting. |
| `lost_count()` | Says how many waited, and then had no depth, were too late or were still waiting at `finish`. |

After the usual failures, `move_at` and `record_at` fail with `:no_timing` without the setting, or else with `:time_out_of_range`.

A reading at a believed sample's time takes the depth and the judgement of sticking that the sample left, and the start counts as a believed sample. Between two of them, if the earlier left the probe judged stuck, the reading takes that depth and is marked. Otherwise it's unmarked, and the depth is on the straight line in time between the two, rounded to the shallower micrometre.

| `record_at` returns | When |
|-|-|
| `:filed` | It has a depth, and its row is open. |
| `:too_late` | Its row has gone, or it's older than the oldest kept sample. |
| `:no_depth` | It's between believed samples that are more than `max_gap` apart, or that had a doubted one reported between them. |
| `:waiting` | It's later than the last believed sample. The first believed sample at or after its time files it, or counts it as lost. It's then in time for any row that you haven't taken, however far the probe has moved. |
| `:no_room` | It would wait, but `max_waiting` others already do. |

| Part of `Timing` | How to choose it | Memory |
|-|-|-|
| `start_time` | The time of the length and tension that you give `Aligner.new`. Check one from outside with `Time.of(n)`. | None |
| `kept_samples`, 2 to 100,000 | The samples that come in the longest time that a reading lags the winch, plus two. Half a second at ten samples a second needs 7. | 40 bytes each, so at most 4 MB |
| `max_waiting`, 0 to 1,000,000 | The readings that all of the sensors take in the longest time between believed samples, plus any time that the winch lags them. Allow for doubt, since readings go on waiting through it. 32 sensors at 200 a second need 1,920 for 0.3 s. | About 100 bytes each, and at most 89 MB |
| `max_gap`, 1 microsecond to 60 s | Above the usual time between samples plus its jitter, and no longer than you'd trust the probe to keep a steady speed. Two and a half times the usual bridges one dropped sample. | None |

That memory is allocated at the start, and doesn't count toward `max_cells`.

Timing has limits.
- **`reversal_margin` has to cover the probe's travel during a reading's delay,** on top of any reversal, since rows don't wait for readings. At 0.5 m/s, half a second's delay needs 250 mm more.
- **A false time far in the future is believed.** After a believed sample with one, the readings that were waiting are lost, and every true sample fails with `:time_not_later`. A reading with one takes up room until `finish`.
- **A false time that's only a little ahead misplaces readings, and none is counted as lost.** That's so if it's within `max_gap` of the last believed sample. The true samples up to that time fail with `:time_not_later`, but their readings are still `:filed`, as if the probe had taken that long to get there. At 0.5 m/s, a sample from 0.1 s that's stamped 1.6 s puts them all in one measured row, up to 800 mm off.

The package can't know which time is false. So **check each time against your own clock first,** drop a sample or a reading whose time is ahead of it, and keep `max_gap` short. If a sample that you trust fails with `:time_not_later`, the last believed one's time may be false. Record nothing until another is believed, and then only the readings from its time on. Distrust the values already filed between the believed samples on either side of the false one.

## Correcting the depth at a marker
The depth drifts over a long log. With the cable's weight a tenth off, values in a 3 km well are misplaced by up to 18 cm. When a marker whose depth you know shows up in the rows, such as a casing collar, **the correction is its known depth minus the depth of its row.**

| Known depth | Its row | The log is | Correction |
|-|-|-|-|
| 1,500 m | 1,500.15 m | Too deep | `-150 * millimetre` |
| 1,500 m | 1,499.85 m | Too shallow | `150 * millimetre` |

```stet
aligner.correct_depth(known_depth - row_depth)
while aligner.next_row(edit values) is some(depth) { Console.print("{depth} {values}") }
```

A row's depth already allows for the sensor's offset, and for the corrections that were made before the sensor passed the marker. If you've made any since, subtract them too.

Corrections add up, and `depth()` includes their total at once. Rows fall due as if the probe had moved there, and stay at whole multiples of the step. Readings that are already filed stay where they are, so a shallower correction skips rows, and a deeper one goes back over some and adds to their means. **Go on reporting the winch's own length.** Stretch, doubt and sticking are all still worked out from that.

With timing, a correction needs no time. A reading that was taken between the last believed sample and the next is placed as if both had been corrected. One from that last sample's own time, or before, isn't moved, however late it arrives.

A correction that's refused changes nothing, and fails with the first of these that applies.

| Failure | When |
|-|-|
| `:finished` | The log is finished. |
| `:correction_out_of_range` | The total would be beyond 100 m either way. |
| `:probe_stuck` | The probe is judged stuck, and a sensor would leave a row where it has a reading marked stuck, which would spread those readings across depths. With timing, no sensor may leave its row then, since such a reading may be yet to arrive. Try again once `is_stuck()` is false. |

**`reversal_margin` has to cover a deeper correction,** as it does a reversal, or readings are `:too_late` until their sensor is back among the open rows. With timing, it also has to cover a shallower one, which counts as travel during a reading's delay. Undoing a correction doesn't bring back the rows that it released, so check its sign.

## Limits, memory and speed
Lengths go up to 50 km and tension to ±500 kN, which keeps the arithmetic within 64 bits. A call fails, and changes nothing, if a length or a tension is outside that or a reading isn't finite. The settings have ranged types, so check one that comes from outside with, say, `Length.of(n)`.

Each sensor's ring has about (its height above the lowest sensor + the margin) / step cells, of 17 bytes each. `Aligner.new` fails with `:too_many_cells` if they come to more than the setting `max_cells`, which is 10 million (170 MB) unless you change it. If you raise it beyond what the machine has, running out of memory stops your program.

bench/main.stet logs 10 km with 32 sensors on a 31 m probe, which is 320 million readings and 4 million rows. That took 2 to 3 seconds on one core, and 3.5 MB. A 100 m well and a 50 km one took the same memory.

bench/timed.stet logs the same readings with timing, at 20 for each sensor between samples. That took 14 to 17 seconds (about 50 ns a reading) when nearly all of them waited, and 12 to 15 when they came half a second late, on a machine where bench/main.stet took 1.2. It used 3.7 MB, for a 100 m well or a 50 km one.

## What's proved
These hold for every probe and any series of calls. "Depth" here is the depth that the aligner has worked out, with any corrections, and "stretch" is what the `Cable` that you gave says. The probe's "highest point" is the shallowest that depth has ever been, even if a false sample, or a correction that you then undid, put it there. The margin is measured from that point.

**Rows and readings**
- Rows come out deepest first, one step apart, with none repeated or left out.
- Until `finish`, a row is released exactly when every sensor has cleared it by the reversal margin. After it, the rows are released up to the shallowest that a sensor reached.
- An untimed reading that's filed is added to the row nearest its sensor's depth, and to no other. One is `:too_late` only if that row has been released or is below the start of the log, which never happens within the margin of the probe's highest point.
- Once a reading is filed, timed or not, its row comes out with a value for that sensor, at the latest when you take the rows after `finish`.
- A value is `:missing` exactly when no reading was filed there, and no row inherits another's readings. Any other value is the running F64 sum of its readings divided by their count, and is `:stuck` exactly when one was taken while the probe was judged stuck. For readings that waited, that sum is only tested.

**Timing**
- A timed sample is judged as an untimed one is, and makes the same rows due.
- `record_at` answers exactly as its table says. A reading that it files is added to the row nearest its sensor's depth at that time, with the mark that's described there, and to no other.
- That depth is never beyond either of the samples around it, allowing for the corrections between them.
- `record_at` files any reading that has a depth within the margin of the probe's highest point, if the samples around it have come and are still kept.
- A believed sample settles exactly the waiting readings up to its time. Each adds one to the count of its own row, with its mark, if it has a depth and that row is still to come. Otherwise it adds one to the lost count, as do those that are waiting at `finish`.
- The depth and the mark for a given time never change while its samples are kept, and are the same for a reading that waited. So when a reading arrives doesn't change its row or its mark.

**Corrections**
- A correction is refused exactly when its table says. One that's refused, or is of 0, changes nothing.
- One that's accepted adds its amount to the depth and to the total, which starts at 0 and which no other call changes. It changes no reading that's filed or waiting, and no kept sample.
- Samples are doubted, and the probe is judged stuck, exactly as they are by the same calls with the corrections left out. The two depths differ by just the total.
- The straight line from one believed sample to the next starts at the first one's depth plus the corrections between them.

**Doubt**
- A sample is doubted exactly when the two rules above say so, and with neither setting, never.
- An untimed reading that doesn't fail is `:no_depth` exactly when the latest sample was doubted.
- A doubted sample, timed or not, changes no row, no kept sample and no waiting reading.
- In a log with no timed readings, doubted samples and the readings taken under them leave no trace. The rows, the depth and the judgement of sticking are exactly those of the same calls with them left out and neither setting given.

**Depth and sticking,** where only the samples that are believed count

It's proved where a stuck probe is held, but not that it really caught there. "Depth and sticking" above has the limits.
- After a move that leaves the probe judged free, its depth is the length that you gave plus the stretch from the tension that you gave, less what the start and the cable's weight explain, plus the total of the corrections. Rounding costs at most a micrometre, plus the stretch of one newton and of one millimetre of cable.
- When a sample first judges the probe stuck, it's held at the shallower of the depth just before and that sample's length plus stretch, both with any corrections. So it's never first held deeper than that sample puts it.
- From then until it's next judged free, no sample changes its depth, and all of a sensor's untimed readings go to one row, whatever corrections are tried.
- A timed reading from that spell gets the held depth, or no depth. With timing, no correction moves a stuck probe's sensor to another row.
- Each move judges the probe stuck or free exactly as `Tracker.follows_from` in motion.stet says. The next five rules follow from that.
- A free probe is never judged stuck unless the tension has risen by `sticking_rise` since some earlier sample, with a stretch of at most twice the cable wound in since then. Nor is it by a sample that winds none in.
- In a steady pull on a snag, the probe is judged stuck as soon as the tension has risen by `sticking_rise`. A pull is steady if the tension rises at every sample, no cable is paid out, and over half of what's wound in goes into stretch, both at each sample and since the pull began. The sample that reaches `sticking_rise` also has to wind some in, with a stretch of at most twice all that the pull has wound in. The pull is counted from where the tension began to rise. If that's the end of a rise that was set aside under a still winch, its first sample has to wind some in too.
- If the tension then rises no further and the winch goes on winding in, the probe is freed by the time that twice the stretch of `sticking_rise` has been wound in.
- However the cable is eased after the hardest pull, the probe is freed once the tension is `sticking_rise` too low for it to have stayed put since then. Staying put means that the stretch has grown by at least half of any cable wound in, or shrunk by at most twice any paid out. A later pull only becomes the hardest if over half of the further cable goes into stretch.
- Whatever the winch does, the probe is only judged stuck while the cable is near the length that it had when the probe was last free. It's longer by at most twice the stretch of `sticking_rise`, and shorter by less than twice the stretch of (the tension that's been added + 2 × `sticking_rise`).

**Memory and failures**
- `Aligner.new` succeeds exactly when there's a sensor, the length and tension are in range, and the rings fit in `max_cells`. That assumes that the machine has the memory for them.
- `move_to`, `record`, `correct_depth`, `next_row` and `finish` never allocate, and the rings' sizes depend only on the settings.
- The kept samples, and the readings that wait for a sample or for their row, never outnumber what `Timing` allows.
- `move_at` and `record_at` fail exactly when this page says, and then change nothing.
- No index or sum can go out of range, short of 2^64 readings at one depth, or 2^63 that have waited.

## What's checked at run time
The size of the list that's passed to `next_row` is checked on each call, and a wrong one panics.

## What's only tested
- That a real probe is where the aligner says, and how far it really travels while its depth is held. The proofs stop at the length, the tension and the data sheet. The rest is tested on the simulated well, with noise, light and heavy drag, and a data sheet that's a fifth off. That well follows the same physics as the code, and no real well's data has been tried. Other drawn logs have a probe that sinks, one that catches in a gap, and a false tension that's believed.
- That a snag is noticed through noise, since the proof needs the tension to rise at every sample. That's tested on a slow pull, with a swing of up to just under `sticking_rise` and a data sheet that's a fifth off. Likewise, that a probe that's pulled and eased stays judged stuck until it moves, and is soon freed if it slides off after the cable has been eased.
- That the samples that are doubted are the false ones. That's tested by putting false samples, slack and gaps into the simulated well's log, and by setting a probe on a ledge.
- That doubt leaves no trace in a log with timed readings. The readings that are left out are then those between the believed samples on either side of a doubted one, and any that had no room.
- That a reading that waited adds its own value to its row's sum, and the order that those are added in. Its row, its mark and that it counts once are proved.
- That `move_at` and `record_at` never allocate.
- That correcting by one collar puts the next in place, on the simulated well with the cable's weight a tenth off.
- Which `Problem` a refused call fails with.

The package is also compared with a plain version in tests/, which keeps every reading and judges doubt, depth and sticking for itself, with and without timing and corrections. test/largest.stet logs a 50 km well with 10 million cells, with and without faults, and test/largest_timed.stet logs one with the largest `Timing`. Each also does so with a correction of 100 m. The times, and the bytes that cells and timing take, were measured by hand.
