// Decides which of the winch's samples to believe.
//
// A sample's own depth is its length plus stretch. That's where it would put a free probe, so it
// goes on changing while a stuck probe's depth is held.

import ./motion { Cable, Fall, Winch }
import ./units { Depth, Length }

// A jump holds its own depth, for the next one in the run to be compared with.
pub type Verdict = believed | slack | first_jump(Depth) | second_jump(Depth)

pub type Screen {
  pub readonly slack_drop: Fall?,
  pub readonly max_jump: Length?,
  // The own depth of the last sample that was believed.
  pub readonly believed_depth: Depth,
  // The verdict on the latest sample.
  pub readonly verdict: Verdict = :believed,
}
  claim if @slack_drop is none and @max_jump is none { @verdict is :believed }

pub fn Screen.new(slack_drop: Fall?, max_jump: Length?, start: Winch) -> Screen {
  Screen { slack_drop, max_jump, believed_depth: start.length }
}

pub fn Screen.is_doubted(self) -> Bool { @verdict is not :believed }

pub fn Screen.update(edit self, cable: Cable, start: Winch, now: Winch) {
  depth = cable.true_depth(start, now)
  is_slack = @slack_drop is some(drop) and cable.is_lighter_by(drop, start, now)
  @verdict = if is_slack { :slack } else { @judge_depth(depth) }
  if not @is_doubted() { @believed_depth = depth }
}

fn Screen.judge_depth(self, depth: Depth) -> Verdict {
  if @is_near(@believed_depth, depth) { return :believed }

  match @verdict {
    :first_jump(before) if @is_near(before, depth) => :second_jump(depth)
    :second_jump(before) if @is_near(before, depth) => :believed
    else => :first_jump(depth)
  }
}

fn Screen.is_near(self, before: Depth, depth: Depth) -> Bool {
  limit = @max_jump else return true
  (depth - before).abs() <= limit
}
