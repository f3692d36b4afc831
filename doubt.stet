// Decides which of the winch's samples to believe.

import ./motion { Cable, Fall, Winch }

pub type Verdict = believed | slack

pub type Screen {
  pub readonly slack_drop: Fall?,
  // The verdict on the latest sample.
  pub readonly verdict: Verdict = :believed,
}

pub fn Screen.new(slack_drop: Fall?) -> Screen { Screen { slack_drop } }

pub fn Screen.is_doubted(self) -> Bool { @verdict is not :believed }

pub fn Screen.update(edit self, cable: Cable, start: Winch, now: Winch) {
  is_slack = @slack_drop is some(drop) and cable.is_lighter_by(drop, start, now)
  @verdict = if is_slack { :slack } else { :believed }
}
