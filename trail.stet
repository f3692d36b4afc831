// Remembers where the probe was at the latest believed samples, and works out where it was in
// between.

import ./units { Depth, Time, second }

pub type KeptSamples = Int where 2 <= it <= 100_000
pub type Gap = Int where 1 <= it <= 60 * second

// Where the probe was judged to be, and whether it was judged stuck.
pub data Place { depth: Depth, is_stuck: Bool }

// What a believed sample left, and whether the sample that was reported before it was doubted.
pub data Fix { time: Time, place: Place, follows_doubt: Bool = false }

// The fixes are oldest first.
pub type Trail {
  pub readonly kept: KeptSamples,
  pub readonly max_gap: Gap,
  pub readonly fixes: Deque<Fix>,
}
  claim 1 <= @fixes.size <= @kept
  claim every later in 0..@fixes.size {
    every earlier in 0..later { @fixes[earlier].time < @fixes[later].time }
  }

pub fn Trail.new(kept: KeptSamples, max_gap: Gap, start: Fix) -> Trail {
  var fixes = Deque<Fix>()
  fixes.reserve(kept)
  fixes.push_back(start)
  Trail { kept, max_gap, fixes }
}

pub fn Trail.oldest(self) -> Fix { @fixes[0] }

pub fn Trail.latest(self) -> Fix { @fixes[@fixes.size - 1] }

pub fn Trail.add(edit self, fix: Fix) {
  proved require fix.time > @latest().time
  claim @follows_from(old self, fix) and @latest() == fix
  claim every depth: Int {
    if (old self).stays_below(depth) and depth <= fix.place.depth { @stays_below(depth) }
  }

  if @fixes.size == @kept { @fixes.pop_front() }
  spec dropped = old @fixes.size - @fixes.size
  prove every index in 0..@fixes.size { @fixes[index] == (old @fixes)[index + dropped] }
  @fixes.push_back(fix)
  prove every index in 0..@fixes.size - 1 { @fixes[index] == (old @fixes)[index + dropped] }
}

// Where the probe was at this time, or none if that can't be known.
pub fn Trail.place_at(self, time: Time) -> Place? {
  proved require @oldest().time <= time <= @latest().time
  claim if result is some(place) {
    any index in 0..@fixes.size { @fixes[index].place.depth <= place.depth }
  }

  var low = 0, high = @fixes.size - 1
  while high - low > 1 {
    invariant 0 <= low <= high < @fixes.size and @fixes[low].time <= time <= @fixes[high].time

    middle = (low + high) / 2
    if @fixes[middle].time <= time { low = middle } else { high = middle }
  }

  place_between(@fixes[low], @fixes[high], time, @max_gap)
}

pub fn place_between(earlier: Fix, later: Fix, time: Time, max_gap: Gap) -> Place? {
  proved require earlier.time <= time <= later.time

  // The probe is never put beyond where either sample left it.
  claim if result is some(place) {
    min(earlier.place.depth, later.place.depth)
      <= place.depth
      <= max(earlier.place.depth, later.place.depth)
  }

  if time == earlier.time { return earlier.place }
  if time == later.time { return later.place }

  gap = later.time - earlier.time
  if gap > max_gap or later.follows_doubt { return none }
  if earlier.place.is_stuck { return earlier.place }

  travel =
    (later.place.depth - earlier.place.depth).mul_div(time - earlier.time, gap, :floor) else never
  Place { depth: earlier.place.depth + travel, is_stuck: false }
}

// The claims are written in terms of these definitions, which share nothing with the code.

// Whether this has the latest fixes, as many as are kept, after one more was added.
pub spec fn Trail.follows_from(self, before: Trail, fix: Fix) -> Bool {
  all = before.fixes.items() + [fix]
  @kept == before.kept
    and @max_gap == before.max_gap
    and @fixes.items() == all[max(0, all.size - @kept)..]
}

pub spec fn Trail.stays_below(self, depth: Int) -> Bool {
  every index in 0..@fixes.size { depth <= @fixes[index].place.depth }
}
