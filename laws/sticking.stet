// Laws on when a probe is judged stuck, and when it's freed.
import ../depth_aligner { Aligner, Settings }
import ../motion { Cable, Rise, Spell, Winch }
import ./caller { refuses_move_to }

// A probe is never judged stuck unless the tension has risen by the sticking rise. So neither noise
// nor a steady pull can hold its depth. The first sample is the one that the aligner is at.
pub fn without_a_rise(edit aligner: Aligner, samples: [Winch]) {
  proved require samples.size > 0 and aligner.tracker.is_calm_at(samples[0])
  proved require every later in 0..samples.size {
    every earlier in 0..later {
      samples[later].tension < samples[earlier].tension + aligner.tracker.sticking_rise
    }
  }

  claim not aligner.is_stuck()

  for index in 1..samples.size {
    invariant any earlier in 0..index { aligner.tracker.is_calm_at(samples[earlier]) }

    aligner.move_to(samples[index].length, samples[index].tension)
  }
}

pub data Doubted {}

// The rest of the laws on sticking are about the samples that are believed. By
// with_and_without_doubt, any doubted ones in between make no difference.
fn move_believed(edit aligner: Aligner, sample: Winch) {
  aligner.move_to(sample.length, sample.tension)
  if aligner.is_doubted() { fail Doubted {} }
}

// Only the winch's own pull has a probe judged stuck. The sample winds cable in, and ends a rise of
// the sticking rise or more, whose stretch is at most twice the cable that was wound in meanwhile.
// The first sample starts the log. Returns whether the last has a free probe judged stuck.
pub fn ends_by_sticking(settings: Settings, samples: [Winch], last: Winch) -> Bool {
  require samples.size > 0
  claim if succeeds and result {
    last.length < samples[samples.size - 1].length and any calm in samples {
      last.tension >= calm.tension + settings.sticking_rise
        and settings.cable.winch_explains(calm, last)
    }
  }

  var aligner = Aligner.new(settings, samples[0].length, samples[0].tension)
  for index in 1..samples.size {
    invariant aligner.tracker.length == samples[index - 1].length
    invariant if aligner.tracker.grip is :free(search) {
      samples.has(search.calm) and samples.has(search.set_aside else search.calm)
    }

    move_believed(edit aligner, samples[index])
  }

  if aligner.is_stuck() { return false }
  move_believed(edit aligner, last)
  aligner.is_stuck()
}

// A snagged probe is judged stuck as soon as the tension has risen by the sticking rise, and for as
// long as it goes on rising. The first sample is the one that the aligner is at.
pub fn on_a_snag(edit aligner: Aligner, samples: [Winch]) {
  spec enough = old aligner.tracker.sticking_rise
  proved require samples.size > 0
  proved require aligner.tracker.grip is :free(search) and search.calm == samples[0]
  proved require aligner.tracker.length == samples[0].length
  proved require every index in 1..samples.size {
    aligner.tracker.cable.is_pulled(samples[0], samples[index])
      and aligner.tracker.cable.is_pulled(samples[index - 1], samples[index])
  }

  // The winch has to explain the rise, but only at the sample that reaches the sticking rise.
  proved require every index in 1..samples.size {
    if samples[index - 1].tension < samples[0].tension + enough <= samples[index].tension {
      samples[index].length < samples[index - 1].length
        and aligner.tracker.cable.winch_explains(samples[0], samples[index])
    }
  }

  // Nor can it be more of a rise that was set aside, with still no cable wound in.
  proved require if aligner.tracker.grip is :free(search) and search.set_aside is some(began) {
    every index in 1..samples.size { samples[index].length != began.length }
  }

  claim succeeds or refuses_move_to(aligner) or aligner.is_doubted()
  claim if succeeds {
    aligner.is_stuck() == (samples[samples.size - 1].tension >= samples[0].tension + enough)
  }

  for index in 1..samples.size {
    invariant if samples[index - 1].tension >= samples[0].tension + enough {
      aligner.tracker.grip
        == :stuck(Spell { calm: samples[0], peak: samples[index - 1], kept_up: samples[index - 1] })
    } else {
      aligner.tracker.grip == old aligner.tracker.grip
        and aligner.tracker.length == samples[index - 1].length
    }

    move_believed(edit aligner, samples[index])
  }
}

// Once the tension stops rising, the probe is freed by the time that twice the stretch of the
// sticking rise has been wound in. Returns whether it was free after any of these moves.
pub fn moving_on(edit aligner: Aligner, peak: Winch, samples: [Winch]) -> Bool {
  spec cable = old aligner.tracker.cable
  spec enough = old aligner.tracker.sticking_rise
  proved require every sample in samples {
    sample.length <= peak.length and sample.tension <= peak.tension
  }

  claim succeeds or refuses_move_to(aligner) or aligner.is_doubted()
  claim if succeeds {
    result or every sample in samples { is_near_peak(cable, enough, peak, sample) }
  }

  // This is tighter, since it only counts the stretch of the cable that's still in the well.
  claim if succeeds and is_at_most_doubled(cable, enough) {
    result or every sample in samples { cable.can_absorb(peak, sample, enough) }
  }

  move_believed(edit aligner, peak)
  :stuck(at_peak) = aligner.tracker.grip else return true

  spec kept_up = at_peak.kept_up
  for index, sample in samples {
    invariant aligner.tracker.grip is :stuck(spell) and spell.kept_up == kept_up
    invariant every done in samples[..index] { is_near_peak(cable, enough, peak, done) }
    invariant if is_at_most_doubled(cable, enough) {
      every done in samples[..index] { cable.can_absorb(peak, done, enough) }
    }

    proof kept_up_stays_behind(cable, enough, kept_up, peak, sample)
    proof peak_is_absorbed(cable, enough, kept_up, peak, sample)
    move_believed(edit aligner, sample)
    if not aligner.is_stuck() { return true }
  }

  false
}

spec fn is_near_peak(cable: Cable, sticking_rise: Int, peak: Winch, now: Winch) -> Bool {
  (peak.length - now.length) * 1_000_000 < 2 * cable.stretch_of(sticking_rise, peak)
}

// Whether this many newtons stretch the cable by 100% or less, as they do any real one.
spec fn is_at_most_doubled(cable: Cable, newtons: Int) -> Bool {
  newtons * cable.stretch <= 1_000_000_000
}

// From the hardest pull so far until there's a harder one, a probe only stays judged stuck while
// the tension is high enough for one that hasn't moved since, however the cable is eased and pulled
// in between. Returns how many of the later samples it was stuck for.
pub fn after_hardest_pull(
  edit aligner: Aligner,
  earlier: [Winch],
  hardest: Winch,
  later: [Winch],
) -> Size {
  spec cable = old aligner.tracker.cable
  spec enough = old aligner.tracker.sticking_rise
  proved require not aligner.is_stuck()
  proved require every sample in earlier { aligner.tracker.cable.is_pulled(sample, hardest) }
  proved require every sample in later { not aligner.tracker.cable.is_pulled(hardest, sample) }
  claim succeeds or refuses_move_to(aligner) or aligner.is_doubted()
  claim if succeeds {
    result <= later.size
      and every sample in later[..result] { cable.could_be_still(hardest, sample, enough) }
  }

  for sample in earlier {
    invariant if aligner.tracker.grip is :stuck(spell) { cable.is_pulled(spell.peak, hardest) }

    move_believed(edit aligner, sample)
  }

  move_believed(edit aligner, hardest)
  if not aligner.is_stuck() { return 0 }

  for index, sample in later {
    invariant aligner.tracker.grip is :stuck(spell) and spell.peak == hardest

    move_believed(edit aligner, sample)
    if not aligner.is_stuck() { return index }
  }

  later.size
}

// Whatever the winch does, a probe only stays judged stuck while the cable's length is close to
// what it was when the probe was last free. Returns how many of the samples it was stuck for.
pub fn one_spell(edit aligner: Aligner, last_free: Winch, samples: [Winch]) -> Size {
  spec cable = old aligner.tracker.cable
  spec enough = old aligner.tracker.sticking_rise
  claim succeeds or refuses_move_to(aligner) or aligner.is_doubted()
  claim if succeeds {
    result <= samples.size
      and every sample in samples[..result] { is_within_stretch(cable, enough, last_free, sample) }
  }

  move_believed(edit aligner, last_free)
  :free(search) = aligner.tracker.grip else return 0

  spec calm = search.calm
  for index, sample in samples {
    invariant if index == 0 {
      aligner.tracker.grip == :free(search)
    } else {
      aligner.tracker.grip is :stuck(spell) and spell.calm == calm
    }

    move_believed(edit aligner, sample)
    if not aligner.is_stuck() { return index }
    proof calm_is_near_last_free(cable, enough, calm, last_free, sample)
  }

  samples.size
}

// The cable is longer by no more than twice the stretch of the sticking rise. It's shorter by less
// than twice the stretch of the added tension and two sticking rises.
spec fn is_within_stretch(cable: Cable, sticking_rise: Int, since: Winch, now: Winch) -> Bool {
  (now.length - since.length) * 1_000_000 <= 2 * cable.stretch_of(sticking_rise, since)
    and cable.can_absorb(since, now, now.tension - since.tension + 2 * sticking_rise)
}

proof fn calm_is_near_last_free(
  cable: Cable,
  enough: Rise,
  calm: Winch,
  last_free: Winch,
  now: Winch,
) {
  require 0
    <= (calm.length - last_free.length) * 1_000_000
    <= 2 * cable.stretch_of(enough, last_free)
  require last_free.tension >= calm.tension
  require not cable.can_absorb(calm, last_free, last_free.tension - calm.tension - enough)
  require now.tension > calm.tension
  require now.length <= calm.length
  require cable.is_pulled(calm, now)
    or cable.can_absorb(calm, now, now.tension - calm.tension + enough)
  claim is_within_stretch(cable, enough, last_free, now)
}

proof fn kept_up_stays_behind(cable: Cable, enough: Rise, kept_up: Winch, peak: Winch, now: Winch) {
  require not cable.could_be_still(kept_up, peak, 0)
  require now.length <= peak.length and now.tension <= peak.tension
  claim not cable.could_be_still(kept_up, now, 0)
  claim if cable.could_be_still(kept_up, now, enough) { is_near_peak(cable, enough, peak, now) }

  // The peak can be on the eased side of `kept_up`, and less cable stretches less.
  if peak.length > kept_up.length {
    spec left = enough + now.tension - kept_up.tension
    prove if now.length <= kept_up.length and left >= 0 {
      cable.stretch_of(left, now) <= cable.stretch_of(left, kept_up)
    }
  }
}

proof fn peak_is_absorbed(cable: Cable, enough: Rise, kept_up: Winch, peak: Winch, now: Winch) {
  require not cable.could_be_still(kept_up, peak, 0)
  require now.length <= peak.length and now.tension <= peak.tension

  spec applies = is_at_most_doubled(cable, enough) and cable.could_be_still(kept_up, now, enough)
  claim if applies { cable.can_absorb(peak, now, enough) }

  // Easing from `kept_up` to the peak was measured on a longer cable than is now in the well. The
  // rule is four times as lenient to easing as to winding in, which covers the difference.
  if applies and now.length <= kept_up.length < peak.length {
    spec lost = kept_up.tension - peak.tension
    prove lost > 0
    prove cable.can_absorb(kept_up, now, enough - lost)
    prove cable.can_absorb(kept_up, now, enough)
    mul_monotonic(enough * cable.stretch, 1_000_000_000, now.length / 1_000)
    prove kept_up.length / 1_000 <= 4 * (now.length / 1_000)
    mul_monotonic(kept_up.length / 1_000, 4 * (now.length / 1_000), lost * cable.stretch)
    prove cable.stretch_of(lost, kept_up) <= 4 * cable.stretch_of(lost, now)
  }
}
