// Decides when a member may be opened, after opens have failed.

import backoff

pub type Retry {
  pub readonly first_pause: Duration,
  pub readonly longest_pause: Duration,
  pub readonly pauses: Size = 0,  // How many there have been since failures were last forgotten.
  pub readonly paused_until: MonotonicTime = MonotonicTime.distant_past(),
}
  claim if @pauses == 0 { @paused_until == MonotonicTime.distant_past() }

pub fn Retry.new(first_pause: Duration, longest_pause: Duration) -> Retry {
  Retry { first_pause, longest_pause }
}

// Whether an open has failed, and that hasn't been forgotten.
pub fn Retry.is_failing(self) -> Bool { @pauses > 0 }

// Returns the earliest time for another open, given how many are under way. While opens are
// failing they go one at a time, so this is none if another has to end first.
pub fn Retry.next_open_at(self, under_way: Int) -> MonotonicTime? {
  if @is_failing() and under_way > 0 { none } else { @paused_until }
}

pub fn Retry.note_failure(edit self, now: MonotonicTime) {
  // Opens that were started together tend to fail together, and that's just one piece of news.
  if now < @paused_until { return }
  @pauses += 1
  @paused_until = now + backoff.delay_after(@pauses, @first_pause, @longest_pause)
}

// Notes that an open has been ordered. Failures from long before it say nothing of how it will go.
pub fn Retry.note_open(edit self, now: MonotonicTime) {
  if @paused_until + @longest_pause <= now { @forget_failures() }
}

pub fn Retry.forget_failures(edit self) { self = Retry.new(@first_pause, @longest_pause) }
