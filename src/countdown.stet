// The time that's left of a phase, or of the wait for a game.

const warning_time = 20s

pub type Countdown { pub readonly deadline: MonotonicTime, needs_warning: Bool }

pub fn Countdown.new(now: MonotonicTime, length: Duration) -> Countdown {
  Countdown { deadline: now + length, needs_warning: length > warning_time }
}

pub fn Countdown.is_due(self, now: MonotonicTime) -> Bool {
  now >= if @needs_warning { @deadline - warning_time } else { @deadline }
}

// Returns the warning once, when it falls due. Ask only before the deadline.
pub fn Countdown.take_warning(edit self, now: MonotonicTime) -> Text? {
  if not @is_due(now) { return none }
  @needs_warning = false
  "{warning_time.seconds()} seconds left."
}
