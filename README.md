# depth_aligner

A well is measured by pulling a long probe up it on a cable. The probe's sensors are spaced along it, so they pass each layer of rock at different times. This Stet package lines their readings up by true depth. You give it the readings and the cable's length and tension, and it gives you one row for each step of depth, deepest first.

It allows for changes of speed, short reversals, cable stretch and a probe that sticks. It can also set aside false samples, place readings by the time that they were taken, and correct the depth at a known marker. Its memory depends on the probe's length, and not on the well's.

## Lining up a log
Add the package to your program with `stet add PATH/TO/THIS/FOLDER wells/depth_aligner`. Save this as src/main.stet, and run it with `stet run src/main.stet`. Lengths are in micrometres, and tension is in newtons.

```stet
import wells/depth_aligner { Aligner, Cable, Settings, metre, millimetre }

fn main() {
  settings = Settings {
    offsets: [0, 200 * millimetre],  // Sensor 1 is 20 cm above sensor 0.
    step: 100 * millimetre,
    reversal_margin: 100 * millimetre,
    cable: Cable { stretch: 180, weight: 4_000 },
    sticking_rise: 200,
    slack_drop: 1_500,
    max_jump: metre,
  }

  var aligner = Aligner.new(settings, 1_000 * metre, 7_000)
  for sample in 0..5 {
    length = 1_000 * metre - sample * 100 * millimetre
    aligner.move_to(length, 7_000)
    print_rows(edit aligner)
    for sensor, offset in settings.offsets {
      filing = aligner.record(sensor, rock_at(length - offset))
      if filing is not :filed { Log.line("a reading was lost") }
    }
  }

  aligner.finish()
  print_rows(edit aligner)
}

// This stands in for a real sensor. There's a thin bed at 999.7 m.
fn rock_at(depth: Int) -> F32 {
  if depth == 999_700 * millimetre { 9.0 } else { 1.0 }
}

fn print_rows(edit aligner: Aligner) {
  var values = aligner.blank_row()
  while aligner.next_row(edit values) is some(depth) {
    Console.print("{depth / millimetre} mm {values}")
  }
}
```

It prints these rows. The two sensors met the bed two samples apart, and it comes out in one row.

```text
1000100 mm [missing, missing]
1000000 mm [measured(1), missing]
999900 mm [measured(1), missing]
999800 mm [measured(1), measured(1)]
999700 mm [measured(9), measured(9)]
999600 mm [measured(1), measured(1)]
999500 mm [missing, measured(1)]
999400 mm [missing, measured(1)]
```

A *sample* is one report of the cable's length and tension. After each, you take the rows that are due, and then record the sensors' readings. A row is due once every sensor has passed it by the *reversal margin*, which is how far the probe can go back down without losing a reading.

Each value in a row is the mean of one sensor's readings within half a step of that depth. It's `:measured(mean)`, or `:stuck(mean)` if any of them was taken while the probe was judged stuck, or `:missing` if there were none. No value is interpolated.

demo/main.stet is a fuller program, which logs a simulated well with a reversal and a snag. Run it from this folder with `stet run demo/main.stet`.

## What's proved, and what's only tested
These are proved for every probe and any series of calls. "Depth" here is the depth that the aligner has worked out. [The proofs in detail](#the-proofs-in-detail) has the exact terms.
- Rows come out deepest first, one step apart, with none repeated or left out.
- Until `finish`, a row is released exactly when every sensor has cleared it by the margin. So no untimed reading is too late while the probe is within the margin of the highest that it has been.
- A reading that's filed counts in the row nearest its sensor's depth, and in no other. That row comes out with a value for the sensor, at the latest after `finish`.
- A value is `:missing` exactly when no reading was filed there, and is `:stuck` exactly when one was taken while the probe was judged stuck.
- While the probe stays judged stuck, all of a sensor's untimed readings go to one row. A timed one from that spell is placed where the probe is held, or not at all.
- Samples are doubted, timed readings are placed and corrections are refused exactly as the reference says.

These are only tested.
- **That a real probe is where the aligner says is tested only on simulated wells.** That includes where it really caught, and how far it travels while it's judged stuck. Those wells follow the same physics as the code, and no real well's data has been tried. They have noise, drag, sinking, gaps, a data sheet that's a fifth off, and a correction by one collar that puts the next in place.
- It's tested that a snag is noticed through noise, that a probe that's pulled and eased stays judged stuck until it moves, and that it's then soon freed.
- It's tested that the samples that are doubted are the false ones, and that they leave no trace in a log with timed readings.
- For a timed reading that waited for its sample, only the row, the mark and the count are proved. What it adds to the mean is tested.
- It's tested that `move_at` and `record_at` never allocate, and that each refused call fails with the right `Problem`.

The tests also compare the package with a plain version in tests/, which keeps every reading and makes its own judgements. The scripts in test/ log a 50 km well with the largest settings. To check all of this, run `stet prove` and `stet test --scripts`. Before you log a real well, read [Limits](#limits).

# Reference

## Calls
| Call | What it does |
|-|-|
| `Aligner.new(settings, length, tension)` | Starts a log, taking this length of cable as the true depth. The start is always believed, so give a good sample from a probe that's moving freely. |
| `move_to(length, tension)` | Reports a sample. |
| `next_row(edit values)` | Releases a row and returns its depth, or returns none. Call it until then after each sample or correction, or `record` fails with `:rows_waiting`. Make the list with `blank_row()`, since its size is checked on each call, and a wrong one panics. |
| `record(sensor, reading)` | Files a reading where that sensor is now, and returns `:filed`. It files nothing and returns `:no_depth` if the latest sample was doubted, or else `:too_late` if that row has gone. Each sensor can be read at its own rate. |
| `correct_depth(amount)` | Adds this much to the probe's depth from now on. Positive is deeper. |
| `finish()` | Ends the log, so that `next_row` releases the rest of the rows, up to the shallowest that a sensor reached. |
| `depth()`, `is_stuck()`, `is_doubted()` | Say where the probe is judged to be, whether it's judged stuck, and whether the latest sample was doubted. |

Lengths go up to 50 km, and tension to ±500 kN. A call fails, and changes nothing, if a length or a tension is outside that or a reading isn't finite. The settings have ranged types, so check one that comes from outside with, say, `Length.of(n)`.

## Depth and sticking
`Cable` comes from the cable's data sheet: `stretch` in micrometres per kilometre per newton, and `weight` in newtons per kilometre in the well's fluid. Tension beyond what the start and the cable's weight explain is turned into stretch, and added to the length. So the probe's depth stays put from the moment that it catches, before the tension has risen far enough to be sure.

The probe is judged stuck once the tension has risen by `sticking_rise`, if the stretch of that rise is more than half of the cable that was wound in during it, and no more than twice. A steeper rise means that the probe is sinking or a tension was false, so it's *set aside*, and the probe stays free. A pull that reaches `sticking_rise` in a pause isn't judged until more cable is wound in.

A stuck probe is *held* at the shallower of its depth just before and that sample's length plus stretch, and rows fall due as if it had moved there. It's held until the tension stops rising as cable is wound in, or drops by more than easing the cable explains, or the cable is paid out past where the pull began.

- **Set `sticking_rise` above twice the probe's drag, plus the whole swing of the load cell's noise.** Turning round raises the tension by twice the drag, so a pick-up after a reversal can otherwise be judged stuck.
- **Allow for noise in `reversal_margin`.** The depth wavers by the stretch of the noise, which counts as a reversal.
- **Smooth a length that jitters.** Any paying out starts the search for a snag afresh, so jitter that's far more than the winch's travel in one sample can delay or hide one. It's enough to pass a `length` that you keep like this: `if measured < length or measured > length + jitter { length = measured }`.

## False samples and slack
A released row can't be recalled, so one false sample can spoil metres of a log. At 3 km, a tension of 0 in place of 15 kN moves the depth up by 8 m. And a probe that sits on a ledge under a slack cable is taken to be going down with it. Two optional settings have such samples *doubted*. Each works without the other, and with neither, every sample is believed.

- With `slack_drop`, from 1 to 500,000 newtons, a sample is *slack* if its tension is that much or more below what the start and the cable's weight explain. It's always doubted, however many come.
- With `max_jump`, any other sample is a *jump* if its length plus stretch is more than that far above or below the last believed sample's, even while the probe is judged stuck. It's doubted unless it's the third jump running, with the second within `max_jump` of the first and the third within it of the second. So a real gap in the telemetry costs two more samples. A slack or a believed sample ends a run.

`move_to` succeeds for a doubted sample, but changes neither the depth nor any judgement of sticking, and makes no row due. `next_row` and `finish` work as usual.

**Set `slack_drop` below the probe's weight in the well's fluid,** or a slack cable may never reach it. Set it above all that a moving probe can lose, or good readings are lost for as long as the tension stays that low, which can be the rest of the log. It can lose twice its drag, plus the noise, plus the error in the cable's weight over the whole log. For 200 N of drag, 20 N of noise and 3 km of a 4,000 N/km cable that may be 5% off, that's 1,020 N, so 1,500 suits a 3 kN probe.

**Set `max_jump` above the furthest that the probe can go between two samples,** as it flies off a snag, plus the stretch of the noise. A probe that goes further at every sample is doubted until it slows down. Otherwise keep it small, and within `reversal_margin` if you can, so that one false jump that gets through can't release the row that a free probe was at.

## Timed logs
`record` puts a reading where the latest sample put the probe. So a sensor that's read more often than the winch skips rows, and a delayed one is misplaced. To place each reading by the time that it was taken, add a setting such as `timing: Timing { start_time: 0, kept_samples: 10, max_waiting: 100, max_gap: second / 4 }`. Times are whole microseconds on one clock, from 0 to 10^18.

| Part of `Timing` | How to choose it |
|-|-|
| `start_time` | The time of the length and tension that you give `Aligner.new`. |
| `kept_samples`, 2 to 100,000 | The samples that come in the longest time that a reading lags the winch, plus two. Half a second at ten samples a second needs 7. |
| `max_waiting`, 0 to 1,000,000 | The readings that all of the sensors take in the longest time between believed samples, plus any time that the winch lags them. Allow for doubt, since readings go on waiting through it. 32 sensors at 200 a second need 1,920 for 0.3 s. |
| `max_gap`, 1 microsecond to 60 s | Above the usual time between samples plus its jitter, and no longer than you'd trust the probe to keep a steady speed. Two and a half times the usual bridges one dropped sample. |

| Call | What it does |
|-|-|
| `move_at(time, length, tension)` | Takes the place of `move_to`, which fails with `:time_needed`. It fails with `:time_not_later` unless it's later than the last believed sample. |
| `record_at(time, sensor, reading)` | Files a reading where that sensor was at that time. Readings can come in any order. `record` still works as it does without timing. |
| `waiting_count()` | Says how many readings are waiting. |
| `lost_count()` | Says how many waited, and then had no depth, were too late or were still waiting at `finish`. Check it at the end of a log. |

After the usual failures, `move_at` and `record_at` fail with `:no_timing` without the setting, or else with `:time_out_of_range`.

| `record_at` returns | When |
|-|-|
| `:filed` | It has a depth, and its row is open. |
| `:too_late` | Its row has gone, or it's older than the oldest kept sample. |
| `:no_depth` | It's between believed samples that are more than `max_gap` apart, or that had a doubted one reported between them. |
| `:waiting` | It's later than the last believed sample. The first believed sample at or after its time files it, or counts it as lost. It's then in time for any row that you haven't taken, however far the probe has moved. |
| `:no_room` | It would wait, but `max_waiting` others already do. |

A reading at a believed sample's time takes the depth and the judgement of sticking that the sample left, and the start counts as one. Between two of them, if the earlier left the probe judged stuck, the reading takes that depth and is marked. Otherwise it's unmarked, and the depth is on the straight line in time between the two, rounded to the shallower micrometre.

**`reversal_margin` has to cover the probe's travel during a reading's delay,** on top of any reversal, since rows don't wait for readings. At 0.5 m/s, half a second's delay needs 250 mm more.

## Correcting the depth at a marker
The depth drifts over a long log. With the cable's weight a tenth off, values in a 3 km well are misplaced by up to 18 cm. When a marker whose depth you know shows up in the rows, such as a casing collar, **the correction is its known depth minus the depth of its row.** So a collar at 1,500 m that shows up at 1,500.15 m needs `-150 * millimetre`. A row's depth already allows for the sensor's offset, and for the corrections that were made before the sensor passed the marker. If you've made any since, subtract them too.

A correction that's refused changes nothing, and fails with the first of these that applies.

| Failure | When |
|-|-|
| `:finished` | The log is finished. |
| `:correction_out_of_range` | The total would be beyond 100 m either way. |
| `:probe_stuck` | The probe is judged stuck, and a sensor would leave a row where it has a reading marked stuck. With timing, no sensor may leave its row then, since such a reading may be yet to arrive. |

The probe can stick at any time, so keep a correction until it's accepted. Start with `var pending = 0`, set `pending = known_depth - row_depth` at a marker, and call this after every sample, before you take the rows.

```stet
fn try_correction(edit aligner: Aligner, edit pending: Int) {
  aligner.correct_depth(pending) catch :probe_stuck { return }
  pending = 0
}
```

Corrections add up, and `depth()` includes their total at once. Rows fall due as if the probe had moved there, and stay at whole multiples of the step. Readings that are already filed stay where they are. **Go on reporting the winch's own length,** since stretch, doubt and sticking are all still worked out from that.

With timing, a reading that was taken between the last believed sample and the next is placed as if both had been corrected. One from that last sample's own time, or before, isn't moved, however late it arrives.

**`reversal_margin` has to cover a deeper correction,** or readings are `:too_late` until their sensor is back among the open rows. With timing, it also has to cover a shallower one, which counts as travel during a reading's delay.

## Limits
These remain even with well-chosen settings.

### Sticking
- **A probe that moves off gently travels some way before it's judged free.** Under a steady tension, or pulls to the same tension with easing in between, that's twice the stretch of `sticking_rise`, which is 216 mm for 200 N on 3 km of cable with a `stretch` of 180, and grows with depth. If the tension keeps rising as it creeps along, or it's worked loose at well under the hardest pull, add up to the stretch of the tension that the snag has added, which can be metres. Its readings from that way go to the row where it stuck, marked `:stuck`, and the rows that it passed are `:missing`.
- **A `stretch` that's more than twofold off, either way, can hide a snag.** The still probe's readings are then spread over rows as `:measured`. If it's overstated by that much, easing the cable can also free a probe that hasn't moved.
- **A snag can be noticed late** if its rise is set aside, since it may then need another. That can happen just after sinking, if the tension climbs while the winch pauses, or with noise that swings by over a third of `sticking_rise`.
- **Heavy noise with a coarse length can hide a snag altogether.** With noise of ±90 N, a `sticking_rise` of 200 N and lengths in 40 mm steps, 7 of 120 pulls reached 3,000 N unnoticed. With 10 mm steps, all were noticed, the last at about 1,850 N.
- **A stuck probe that comes free and catches again between two samples can stay held at the first snag.** So can one that sinks after it's judged stuck.
- **Sinking or a false tension can pass for a snag** if the winch winds in at least half of its stretch meanwhile. After a false low tension, the probe is then held at that false depth. A steep rise that's short of `sticking_rise` isn't set aside, so noise can complete it soon after.
- **A probe that's picked up from a ledge can be judged stuck there,** since the tension rises while it stands still.

### False samples and times
- **A false jump that's small, or that lasts three samples, is believed,** whether it's in the length or the tension. A free probe's readings are filed at the false depth. So still drop a sample that your telemetry knows to be bad.
- **A false tension that's believed can free a stuck probe.** Its readings are then `:measured`, at its length plus stretch, until the pull rises by another `sticking_rise`.
- **A false jump that's believed can have the next two true samples doubted,** since jumps are then measured from it. With a `max_jump` of 1 m, a false 3,000.95 m has a true 2,999.9 m and 2,999.8 m doubted.
- **A false time far in the future is believed.** After a believed sample with one, the readings that were waiting are lost, and every true sample fails with `:time_not_later`. A reading with one takes up room until `finish`.
- **A false time that's only a little ahead misplaces readings, and none is counted as lost.** That's so if it's within `max_gap` of the last believed sample. The true samples up to that time fail, but their readings are still `:filed`, as if the probe had taken that long to get there. At 0.5 m/s, a sample from 0.1 s that's stamped 1.6 s puts them all in one measured row, up to 800 mm off.

So check each time against your own clock first, drop a sample or a reading whose time is ahead of it, and keep `max_gap` short. If a sample that you trust fails with `:time_not_later`, the last believed one's time may be false. Record nothing until another is believed, and then only the readings from its time on. Distrust the values already filed between the believed samples on either side of the false one.

### Corrections
- **For a probe's length after a correction, a row's sensors can show different rock, and nothing marks it.** The upper ones passed that row before the correction, and the lower ones after. A deeper correction also averages different rock together, as it goes back over rows, and a shallower one skips rows.
- **Correcting by just one collar can make the top of a log worse,** so go on correcting at later markers. Drift from a wrong cable weight shrinks by itself toward the top, but a correction stays.
- **Undoing a correction doesn't bring back the rows that it released,** so check its sign.

## Memory and speed
All of the memory is allocated at the start. Each sensor's ring has about (its height above the lowest sensor + the margin) / step cells, of 17 bytes each. `Aligner.new` fails with `:too_many_cells` if they come to more than the setting `max_cells`, which is 10 million (170 MB) unless you change it. If you raise it beyond what the machine has, running out of memory stops your program. On top of that, timing takes 40 bytes for each kept sample, and about 100 for each of `max_waiting`, which come to at most 4 MB and 89 MB.

bench/main.stet logs 10 km with 32 sensors on a 31 m probe, which is 320 million readings and 4 million rows. That took 1.2 seconds on one core. bench/timed.stet logs the same readings with timing, and took 12 to 17. Each used under 4 MB, for a 100 m well or a 50 km one. These sizes and times were measured by hand.

## The proofs in detail
These add to the list at the top. Here "stretch" is what the `Cable` that you gave says. The margin is measured from the probe's *highest point*, which is the shallowest that its depth has ever been, even if a false sample, or a correction that you then undid, put it there. Claims about one call are beside its code, and those about a series of calls are in laws/.

**Rows and readings**
- An untimed reading is `:too_late` only if its row has been released or is below the start of the log.
- A value is the running F64 sum of its readings divided by their count, and no row inherits another's readings.

**Timing**
- A timed sample is judged as an untimed one is, and makes the same rows due.
- A reading's depth is never beyond either of the samples around it, allowing for the corrections between them.
- `record_at` files any reading that has a depth within the margin of the highest point, if the samples around it have come and are still kept.
- A believed sample settles exactly the waiting readings up to its time. Each counts once, in its own row or as lost.
- The depth and the mark for a given time never change while its samples are kept. So when a reading arrives doesn't change its row or its mark.

**Corrections**
- A correction that's accepted adds its amount to the depth and to the total, which no other call changes. It changes no reading that's filed or waiting, and no kept sample. One of 0 changes nothing.
- Samples are doubted, and the probe is judged stuck, exactly as they are by the same calls with the corrections left out. The two depths differ by just the total.

**Doubt**
- An untimed reading that doesn't fail is `:no_depth` exactly when the latest sample was doubted.
- A doubted sample, timed or not, changes no row, no kept sample and no waiting reading.
- In a log with no timed readings, doubted samples and the readings taken under them leave no trace. The rows, the depth and the judgement of sticking are exactly those of the same calls with them left out and neither setting given.

**Depth and sticking,** where only the samples that are believed count
- A free probe's depth is its length plus stretch, plus the corrections. Rounding costs at most a micrometre, plus the stretch of one newton and of one millimetre of cable.
- A stuck probe is held where "Depth and sticking" says, so it's never first held deeper than that sample puts it. Until it's next judged free, no sample changes its depth, and no correction spreads its untimed readings. With timing, no correction moves one of its sensors to another row.
- Each sample judges the probe stuck or free exactly as `Tracker.follows_from` in motion.stet says. The next five rules follow from that.
- A free probe is never judged stuck unless the tension has risen by `sticking_rise` since some earlier sample, with a stretch of at most twice the cable wound in since then. Nor is it by a sample that winds none in.
- In a steady pull on a snag, the probe is judged stuck as soon as the tension has risen by `sticking_rise`. A pull is steady if the tension rises at every sample, no cable is paid out, and over half of what's wound in goes into stretch, both at each sample and since the pull began. The sample that reaches `sticking_rise` also has to wind some in, with a stretch of at most twice all that the pull has wound in. The pull is counted from where the tension began to rise. If that's the end of a rise that was set aside under a still winch, its first sample has to wind some in too.
- If the tension then rises no further and the winch goes on winding in, the probe is freed by the time that twice the stretch of `sticking_rise` has been wound in.
- However the cable is eased after the hardest pull, the probe is freed once the tension is `sticking_rise` too low for it to have stayed put since then. Staying put means that the stretch has grown by at least half of any cable wound in, or shrunk by at most twice any paid out. A later pull only becomes the hardest if over half of the further cable goes into stretch.
- Whatever the winch does, the probe is only judged stuck while the cable is near the length that it had when the probe was last free. It's longer by at most twice the stretch of `sticking_rise`, and shorter by less than twice the stretch of (the tension that's been added + 2 × `sticking_rise`).

**Memory and failures**
- `Aligner.new` succeeds exactly when there's a sensor, the length and tension are in range, and the rings fit in `max_cells`. That assumes that the machine has the memory for them.
- `move_to`, `record`, `correct_depth`, `next_row` and `finish` never allocate, and the rings' sizes depend only on the settings.
- The kept samples, and the readings that wait for a sample or for their row, never outnumber what `Timing` allows.
- `move_at` and `record_at` fail exactly when this page says, and then change nothing.
- No index or sum can go out of range, short of 2^64 readings at one depth, or 2^63 that have waited.
