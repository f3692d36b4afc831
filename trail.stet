// Remembers where the probe was at the latest believed samples.

import ./units { Depth, Time }

pub type KeptSamples = Int where 2 <= it <= 100_000

// Where the probe was judged to be, and whether it was judged stuck.
pub data Place { depth: Depth, is_stuck: Bool }

// What a believed sample left, and whether the sample that was reported before it was doubted.
pub data Fix { time: Time, place: Place, follows_doubt: Bool = false }

// The fixes are oldest first.
pub type Trail { pub readonly kept: KeptSamples, pub readonly fixes: Deque<Fix> }
  claim 1 <= @fixes.size <= @kept

pub fn Trail.new(kept: KeptSamples, start: Fix) -> Trail {
  var fixes = Deque<Fix>()
  fixes.reserve(kept)
  fixes.push_back(start)
  Trail { kept, fixes }
}

pub fn Trail.latest(self) -> Fix { @fixes[@fixes.size - 1] }

pub fn Trail.add(edit self, fix: Fix) {
  if @fixes.size == @kept { @fixes.pop_front() }
  @fixes.push_back(fix)
}
