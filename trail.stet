// Remembers where the probe was at the latest believed samples, and works out where it was in
// between.

import ./units { CorrectedDepth, Time, second }

pub type KeptSamples = Int where 2 <= it <= 100_000
pub type Gap = Int where 1 <= it <= 60 * second

// Where the probe was judged to be, and whether it was judged stuck.
pub data Place { depth: CorrectedDepth, is_stuck: Bool }

// What a believed sample left.
pub data Fix {
  time: Time,
  // The depth just before it, which is what the one before left plus any corrections since.
  departure: CorrectedDepth,
  depth: CorrectedDepth,
  is_stuck: Bool = false,
  // Whether the sample that was reported before it was doubted.
  follows_doubt: Bool = false,
}

fn Fix.place(self) -> Place { Place { depth: @depth, is_stuck: @is_stuck } }

// The way from one believed sample to the next.
pub data Leg { earlier: Fix, later: Fix, max_gap: Gap }

// The fixes are oldest first.
pub type Trail {
  pub readonly capacity: KeptSamples,
  pub readonly max_gap: Gap,
  pub readonly fixes: Deque<Fix>,
}
  claim 1 <= @fixes.size <= @capacity
  claim every later in 0..@fixes.size {
    every earlier in 0..later { @fixes[earlier].time < @fixes[later].time }
  }

pub fn Trail.new(capacity: KeptSamples, max_gap: Gap, start: Fix) -> Trail {
  var fixes = Deque<Fix>()
  fixes.reserve(capacity)
  fixes.push_back(start)
  Trail { capacity, max_gap, fixes }
}

pub fn Trail.oldest(self) -> Fix { @fixes[0] }

pub fn Trail.latest(self) -> Fix { @fixes[@fixes.size - 1] }

pub fn Trail.add(edit self, fix: Fix) {
  proved require fix.time > @latest().time
  claim @follows_from(old self, fix) and @latest() == fix
  claim every depth: Int {
    if (old self).stays_below(depth) and depth <= @leg_to(@fixes.size - 1).highest() {
      @stays_below(depth)
    }
  }

  // A reading that comes later is put where it would have been if it had come sooner.
  claim every time in @oldest().time..=fix.time {
    @spot_at(time)
      == if time <= (old self).latest().time {
        (old self).spot_at(time)
      } else {
        Leg { earlier: (old self).latest(), later: fix, max_gap: @max_gap }.spot_at(time)
      }
  } by {
    adding_moves_no_spot(self, old self, fix, time)
  }

  if @fixes.size == @capacity { @fixes.pop_front() }
  spec dropped = old @fixes.size - @fixes.size
  prove every index in 0..@fixes.size { @fixes[index] == (old @fixes)[index + dropped] }
  @fixes.push_back(fix)
}

// Where the probe was at this time, or none if that can't be known.
pub fn Trail.place_at(self, time: Time) -> Place? {
  proved require @oldest().time <= time <= @latest().time
  claim as_spot(result) == @spot_at(time)
  claim if result is some(place) {
    any index in 0..@fixes.size { @leg_to(index).highest() <= place.depth }
  }

  var low = 0, high = @fixes.size - 1
  while high - low > 1 {
    invariant low < high or high == 0
    invariant 0 <= low <= high < @fixes.size and @fixes[low].time <= time <= @fixes[high].time

    middle = (low + high) / 2
    if @fixes[middle].time <= time { low = middle } else { high = middle }
  }

  Leg { earlier: @fixes[low], later: @fixes[high], max_gap: @max_gap }.place_at(time)
}

pub fn Leg.place_at(self, time: Time) -> Place? {
  proved require @earlier.time <= time <= @later.time
  claim as_spot(result) == @spot_at(time)

  // The probe is never put beyond where either sample left it, once both are corrected.
  claim if result is some(place) {
    (place.depth == @earlier.depth and (time == @earlier.time or @earlier.is_stuck))
      or min(@later.departure, @later.depth) <= place.depth <= max(@later.departure, @later.depth)
  }

  // Readings that are taken while it's judged stuck are never spread.
  claim if result is some(place) and @earlier.is_stuck and time < @later.time {
    as_spot(place) == @earlier.spot()
  }

  // A reading from this moment may have been filed already, so a later correction mustn't move it.
  if time == @earlier.time { return @earlier.place() }
  if time == @later.time { return @later.place() }

  gap = @later.time - @earlier.time
  if gap > @max_gap or @later.follows_doubt { return none }

  // Any correction since then has left every sensor in the same row, or it would have been refused.
  if @earlier.is_stuck { return @earlier.place() }

  travel = @later.depth - @later.departure
  so_far = travel.mul_div(time - @earlier.time, gap, :floor) else never
  proof line_is_weighted_mean(
    @later.departure,
    @later.depth,
    time - @earlier.time,
    @later.time - time,
    so_far,
  )
  Place { depth: @later.departure + so_far, is_stuck: false }
}

// The claims are written in terms of these definitions, which share nothing with the code.

// A Place whose depth has no limits.
pub spec data Spot { depth: Int, is_stuck: Bool }

pub spec fn as_spot(place: Place?) -> Spot? {
  Place { depth, is_stuck } = try place
  Spot { depth, is_stuck }
}

spec fn Fix.spot(self) -> Spot { Spot { depth: @depth, is_stuck: @is_stuck } }

// The whole rule for where a reading was taken, if it was on this leg.
pub spec fn Leg.spot_at(self, time: Int) -> Spot? {
  (since, until) = (time - @earlier.time, @later.time - time)
  if since < 0 or until < 0 { return none }
  if since == 0 { return @earlier.spot() }
  if until == 0 { return @later.spot() }
  if since + until > @max_gap or @later.follows_doubt { return none }
  if @earlier.is_stuck { return @earlier.spot() }

  weighted = @later.departure * until + @later.depth * since
  Spot { depth: weighted.floor_div(since + until), is_stuck: false }
}

pub spec fn Trail.spot_at(self, time: Int) -> Spot? {
  @leg_to(try @fixes.items().find_where(fix => fix.time >= time)).spot_at(time)
}

// The leg to the oldest fix is just that moment.
spec fn Trail.leg_to(self, index: Int) -> Leg {
  require 0 <= index < @fixes.size

  Leg { earlier: @fixes[max(index - 1, 0)], later: @fixes[index], max_gap: @max_gap }
}

// Whether this has the latest fixes, as many as are kept, after one more was added.
pub spec fn Trail.follows_from(self, before: Trail, fix: Fix) -> Bool {
  all = before.fixes.items() + [fix]
  @capacity == before.capacity
    and @max_gap == before.max_gap
    and @fixes.items() == all[max(0, all.size - @capacity)..]
}

// The shallowest that the probe was left by either sample, or by the corrections between them.
pub spec fn Leg.highest(self) -> Int { min(@earlier.depth, min(@later.departure, @later.depth)) }

pub spec fn Trail.stays_below(self, depth: Int) -> Bool {
  every index in 0..@fixes.size { depth <= @leg_to(index).highest() }
}

proof fn spot_is_on_leg(path: Trail, index: Size, time: Int) {
  require index < path.fixes.size
  require path.leg_to(index).earlier.time <= time <= path.fixes[index].time
  claim path.spot_at(time) == path.leg_to(index).spot_at(time)
}

proof fn adding_moves_no_spot(after: Trail, before: Trail, fix: Fix, time: Int) {
  require after.follows_from(before, fix), after.oldest().time <= time <= fix.time

  spec leg = Leg { earlier: before.latest(), later: fix, max_gap: before.max_gap }
  claim after.spot_at(time)
    == if time <= leg.earlier.time { before.spot_at(time) } else { leg.spot_at(time) }

  spec last = after.fixes.size - 1
  spec dropped = before.fixes.size - last
  prove every index in 0..last { after.fixes[index] == before.fixes[index + dropped] }
  prove after.leg_to(last) == leg
  if time <= leg.earlier.time
      and after.fixes.items().find_where(other => other.time >= time) is some(index) {
    spot_is_on_leg(before, index + dropped, time)
  }
}

proof fn line_is_weighted_mean(first: Int, last: Int, since: Int, until: Int, so_far: Int) {
  require since + until > 0
  require so_far * (since + until) <= (last - first) * since < (so_far + 1) * (since + until)
  claim first + so_far == (first * until + last * since).floor_div(since + until)
}
