// Works out where the probe is from what the winch can measure.

import ./units { Depth, Length, Tension, kilometre, millimetre }

const picometres_per_micrometre = 1_000_000

pub type Stretch = Int where 1 <= it <= 10_000
pub type Weight = Int where 0 <= it <= 20_000
pub type Rise = Int where 1 <= it <= 500_000
pub type Fall = Int where 1 <= it <= 500_000

// Newtons that are allowed for noise.
type Spare = Int where 0 <= it <= 500_000

// These come from the cable's data sheet.
pub data Cable {
  // The micrometres that a kilometre of cable stretches for each newton.
  stretch: Stretch,
  // The newtons that a kilometre of cable weighs in the well's fluid.
  weight: Weight,
}

// The length of cable in the well, and its tension at the surface.
pub data Winch { length: Length, tension: Tension }

// The cable's length is taken to be the true depth at the start. From there, the tension should
// fall by the weight of the cable that's wound in. Any pull beyond that stretches the cable, and
// leaves the probe deeper than the winch says.
internal fn Cable.true_depth(self, start: Winch, now: Winch) -> Depth {
  claim @puts_probe_at(result, start, now)

  // With no pull beyond the cable's weight, nothing is added at all.
  claim if @overpull_nanonewtons(start, now) == 0 { result == now.length }

  expected = start.tension - (start.length - now.length) * @weight / kilometre
  overpull = now.tension - expected
  proof rounding_is_small(@overpull_nanonewtons(start, now), overpull, now.length, @stretch)
  now.length + overpull * @picometres_per_newton(now.length) / picometres_per_micrometre
}

// Whether the tension is this much or more below what the start and the cable's weight explain.
// Both sides are scaled up, since rounding the weight to a newton could tip the answer.
internal fn Cable.is_lighter_by(self, fall: Fall, start: Winch, now: Winch) -> Bool {
  claim result == (@overpull_nanonewtons(start, now) <= -fall * 1_000_000_000)

  (start.tension - now.tension - fall) * kilometre >= (start.length - now.length) * @weight
}

// How much this length of cable stretches.
fn Cable.picometres_per_newton(self, length: Length) -> Int { length / millimetre * @stretch }

fn picometres_wound_in(since: Winch, now: Winch) -> Int {
  (since.length - now.length) * picometres_per_micrometre
}

// All of the cable that's wound in goes into stretch if the probe is stuck, and none does if it's
// free. Likewise, a stuck probe's cable loses as much stretch as is paid out. To leave room for a
// data sheet that's well off, it need only gain half of the one, and may lose twice the other. This
// is how far the stretch is ahead of that, in picometres, if it's credited with the spare newtons.
fn Cable.lead(self, since: Winch, now: Winch, spare: Spare = 0) -> Int {
  newtons = now.tension - since.tension + spare
  wound_in = picometres_wound_in(since, now)
  newtons * @picometres_per_newton(min(since.length, now.length)) - min(wound_in / 2, wound_in * 2)
}

fn Cable.is_tightened(self, since: Winch, now: Winch) -> Bool {
  now.length <= since.length and @lead(since, now) > 0
}

// A snag can only turn the cable that's wound in into stretch. If over twice that is gained, the
// probe is sinking or a tension is false.
fn Cable.is_too_steep(self, since: Winch, now: Winch) -> Bool {
  stretch = (now.tension - since.tension) * @picometres_per_newton(now.length)
  stretch > 2 * picometres_wound_in(since, now)
}

// The samples that a free probe's tension is compared with. Measuring from fixed points means that
// noise doesn't add up, however long the winch stands still.
pub data Search {
  // The one from just before the tension last began to rise.
  calm: Winch,
  // If the rise that led up to that one was set aside as no snag's, this is where it began.
  set_aside: Winch? = none,
}

// The samples that a stuck probe's tension is compared with.
pub data Spell {
  // The one from just before the tension began to rise.
  calm: Winch,
  // The hardest pull so far.
  peak: Winch,
  // The latest at which the tension kept up with the winch.
  kept_up: Winch,
}

pub type Grip = free(Search) | stuck(Spell)

// What a sample shows of the pull on a free probe since it was calm.
type Pull =
  // The tension isn't keeping up with the winch, or the cable is longer than it was.
  | gone
  // It's short of the sticking rise. The other three have reached that.
  | building
  // The winch didn't make it.
  | unexplained
  // The winch could have made it, but this sample wound nothing in.
  | paused
  | snagged

// Follows the probe's depth, and holds it still while the probe is judged stuck.
pub type Tracker {
  pub readonly cable: Cable,
  pub readonly sticking_rise: Rise,
  pub readonly start: Winch,
  // The cable's length at the latest sample.
  internal readonly length: Length,
  internal readonly grip: Grip,
  pub readonly depth: Depth,
}
  // A pull is judged by the time that twice the stretch of the sticking rise has been wound in.
  claim if @grip is :free(Search { calm, .. }) {
    (calm.length - @length) * 1_000_000
      <= 2 * @cable.stretch_of(@sticking_rise, Winch { ..calm, length: @length })
  }

pub fn Tracker.new(cable: Cable, sticking_rise: Rise, start: Winch) -> Tracker {
  claim result.is_calm_at(start)

  Tracker {
    cable,
    sticking_rise,
    start,
    length: start.length,
    grip: :free(Search { calm: start }),
    depth: start.length,
  }
}

pub fn Tracker.is_stuck(self) -> Bool {
  claim result == (@grip is not :free(_))

  @grip is :stuck(_)
}

// The caller has already worked out the sample's own depth, to decide whether to believe it.
pub fn Tracker.update(edit self, now: Winch, own_depth: Depth) {
  proved require own_depth == @cable.true_depth(@start, now)
  claim if not @is_stuck() { @depth == own_depth }
  claim if @is_stuck() {
    @depth == if (old self).is_stuck() { old @depth } else { min(old @depth, own_depth) }
  }

  claim @follows_from(old self, now)
  claim @cable == old @cable and @sticking_rise == old @sticking_rise and @start == old @start

  match @grip {
    :free(search) => {
      @grip = @look_for_snag(search, now)

      // The probe may have risen since the last sample, before it caught. A pull can't have taken
      // it down, so a deeper sample only shows that the data sheet is off.
      if @grip is :stuck(_) { @depth = min(@depth, own_depth) }
    }
    :stuck(spell) => @grip = @follow_spell(spell, now)
  }

  @length = now.length
  if not @is_stuck() { @depth = own_depth }
}

fn Tracker.look_for_snag(self, search: Search, now: Winch) -> Grip {
  match @judge_pull(search.calm, now) {
    :gone => :free(@restart(search, now))
    :building => :free(search.without_sinking(now))

    // The rise is set aside, so that cable that's wound in later can't explain it.
    :unexplained => :free(Search { calm: now, set_aside: search.calm })

    // A length that's smoothed or coarse can stand still in mid-pull, so this waits to be judged.
    :paused => :free(search)
    :snagged => :stuck(Spell { calm: search.calm, peak: now, kept_up: now })
  }
}

fn Tracker.judge_pull(self, calm: Winch, now: Winch) -> Pull {
  if not @cable.is_tightened(calm, now) { return :gone }
  if now.tension - calm.tension < @sticking_rise { return :building }
  if @cable.is_too_steep(calm, now) { return :unexplained }
  if now.length < @length { return :snagged }
  if @is_too_high_to_wait(calm, now) { :unexplained } else { :paused }
}

// A pull can't go far past the sticking rise in a pause, or the probe could travel too far once
// it's held. The stretch of the excess may be up to half of the cable that was wound in.
fn Tracker.is_too_high_to_wait(self, calm: Winch, now: Winch) -> Bool {
  excess = now.tension - calm.tension - @sticking_rise
  excess * @cable.picometres_per_newton(now.length) > picometres_wound_in(calm, now) / 2
}

// Starts the search again. A rise that was set aside is remembered until its own pull has gone too.
fn Tracker.restart(self, search: Search, now: Winch) -> Search {
  began = search.set_aside else return Search { calm: now }
  if not @cable.is_tightened(began, now) { return Search { calm: now } }

  // One that hasn't lasted was noise. It mustn't hide a slow pull.
  if now.tension - began.tension < @sticking_rise { return Search { calm: began } }
  Search { calm: now, set_aside: began }
}

// If the winch is still where a rise that was set aside began, any further rise is more of that.
fn Search.without_sinking(self, now: Winch) -> Search {
  if @set_aside?.length == now.length { Search { ..self, calm: now } } else { self }
}

fn Tracker.follow_spell(self, spell: Spell, now: Winch) -> Grip {
  if @is_over(spell, now) { return :free(Search { calm: now }) }

  :stuck(Spell {
    calm: spell.calm,
    peak: if @cable.is_tightened(spell.peak, now) { now } else { spell.peak },
    kept_up: if @cable.lead(spell.kept_up, now) > 0 { now } else { spell.kept_up },
  })
}

fn Tracker.is_over(self, spell: Spell, now: Winch) -> Bool {
  // The pull is gone once either of these is back where it was. The tension alone wouldn't do,
  // since the weight of the cable that's paid out can keep it up for good.
  if now.tension <= spell.calm.tension or now.length > spell.calm.length { return true }

  // `kept_up` follows the cable as it's eased, so a probe could slip a little each time. That adds
  // up against the peak, or if the pulls stay well short of that, against the start of the spell.
  @has_moved(spell.kept_up, now) or @has_moved(spell.peak, now) or @has_moved(spell.calm, now)
}

// Whether the tension is too low for a probe that has stayed put, by more than noise could explain.
fn Tracker.has_moved(self, since: Winch, now: Winch) -> Bool {
  @cable.lead(since, now, spare: @sticking_rise) <= 0
}

// The claims are written in terms of these definitions, which share nothing with the code.

// The tension beyond what the start and the cable's weight explain.
internal spec fn Cable.overpull_nanonewtons(self, start: Winch, now: Winch) -> Int {
  (now.tension - start.tension) * 1_000_000_000 + (start.length - now.length) * @weight
}

// Hooke's law, with no rounding, in units of 10^-18 micrometres. The depth may be off by the
// stretch of one newton, that of one millimetre of cable, and one micrometre.
internal spec fn Cable.puts_probe_at(self, depth: Int, start: Winch, now: Winch) -> Bool {
  micrometre = 1_000_000_000_000_000_000
  overpull = @overpull_nanonewtons(start, now)
  error = (depth - now.length) * micrometre - overpull * now.length * @stretch
  error.abs() <= (1_000_000_000 * now.length + overpull.abs() * 1_000) * @stretch + micrometre
}

// The picometres that all of the cable in the well stretches for this many newtons.
internal spec fn Cable.stretch_of(self, newtons: Int, at: Winch) -> Int {
  newtons * (at.length / 1_000 * @stretch)
}

// Whether the cable that's been wound in is less than twice the stretch of this many newtons.
internal spec fn Cable.can_absorb(self, since: Winch, now: Winch, newtons: Int) -> Bool {
  (since.length - now.length) * 1_000_000 < 2 * @stretch_of(newtons, now)
}

// Whether the tension has risen, with more than half of any cable that was wound in going into
// stretch, and none paid out.
internal spec fn Cable.is_pulled(self, since: Winch, now: Winch) -> Bool {
  now.length <= since.length and @can_absorb(since, now, now.tension - since.tension)
}

// Whether the stretch that's been gained is at most twice the cable that was wound in.
internal spec fn Cable.winch_explains(self, since: Winch, now: Winch) -> Bool {
  @stretch_of(now.tension - since.tension, now) <= (since.length - now.length) * 2_000_000
}

// Whether the tension, with this many newtons added, is high enough for a probe that hasn't moved.
// Over half of any cable that was wound in has gone into stretch. If some was paid out, less than
// twice that much stretch has been lost.
internal spec fn Cable.could_be_still(self, since: Winch, now: Winch, spare: Int) -> Bool {
  if now.length <= since.length {
    @can_absorb(since, now, now.tension - since.tension + spare)
  } else {
    @stretch_of(since.tension - now.tension - spare, since)
      < (now.length - since.length) * 2_000_000
  }
}

// Whether the probe is free, with no rise set aside, and one would be measured from this sample.
internal spec fn Tracker.is_calm_at(self, sample: Winch) -> Bool {
  @grip == :free(Search { calm: sample })
}

// The whole rule for when the probe is judged stuck and free.
internal spec fn Tracker.follows_from(self, before: Tracker, now: Winch) -> Bool {
  @length == now.length and match before.grip {
    :free(search) => @follows_from_free(search, before.length, now)
    :stuck(spell) => @follows_from_stuck(spell, now)
  }
}

spec fn Tracker.follows_from_free(self, search: Search, last_length: Length, now: Winch) -> Bool {
  Search { calm, set_aside } = search
  excess = now.tension - calm.tension - @sticking_rise
  if not @cable.is_pulled(calm, now) {
    if set_aside is some(began) and @cable.is_pulled(began, now) {
      if now.tension < began.tension + @sticking_rise {
        @is_calm_at(began)
      } else {
        @grip == :free(Search { calm: now, set_aside })
      }
    } else {
      @is_calm_at(now)
    }
  } else if excess < 0 {
    is_standing = set_aside is some(began) and now.length == began.length
    @grip == :free(Search { calm: if is_standing { now } else { calm }, set_aside })
  } else if @cable.winch_explains(calm, now) and now.length < last_length {
    @grip == :stuck(Spell { calm, peak: now, kept_up: now })
  } else if @cable.winch_explains(calm, now) and not @cable.can_absorb(calm, now, excess) {
    @grip == :free(search)
  } else {
    @grip == :free(Search { calm: now, set_aside: calm })
  }
}

spec fn Tracker.follows_from_stuck(self, spell: Spell, now: Winch) -> Bool {
  Spell { calm, peak, kept_up } = spell
  stays_stuck = now.tension > calm.tension
    and now.length <= calm.length
    and @cable.could_be_still(calm, now, @sticking_rise)
    and @cable.could_be_still(peak, now, @sticking_rise)
    and @cable.could_be_still(kept_up, now, @sticking_rise)
  if not stays_stuck { return @is_calm_at(now) }

  @grip == :stuck(Spell {
    calm,
    peak: if @cable.is_pulled(peak, now) { now } else { peak },
    kept_up: if @cable.could_be_still(kept_up, now, 0) { now } else { kept_up },
  })
}

proof fn rounding_is_small(nanonewtons: Int, newtons: Int, length: Length, stretch: Stretch) {
  require (newtons * 1_000_000_000 - nanonewtons).abs() <= 1_000_000_000

  spec rounded = newtons * 1_000_000_000 * (length / 1_000 * 1_000)
  spec bound = 1_000_000_000 * length + nanonewtons.abs() * 1_000
  claim (rounded * stretch - nanonewtons * length * stretch).abs() <= bound * stretch

  spec whole = length / 1_000 * 1_000
  spec lost = newtons * 1_000_000_000 - nanonewtons

  // The error has one part from rounding the tension, and one from rounding the length.
  prove rounded - nanonewtons * length == lost * whole - nanonewtons * (length - whole)
  mul_monotonic(-lost, 1_000_000_000, whole)
  prove (lost * whole).abs() <= 1_000_000_000 * length
  mul_nonnegative(length - whole, nanonewtons.abs())
  prove (nanonewtons * (length - whole)).abs() <= nanonewtons.abs() * 1_000

  // Both sides are then scaled by the stretch. Without these steps, the search is slow.
  mul_monotonic(rounded - nanonewtons * length, bound, stretch)
  mul_monotonic(nanonewtons * length - rounded, bound, stretch)
}
