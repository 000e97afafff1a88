// The times that decide what becomes of a member that has been opened.

// The defaults are for a member that's still being opened, so that nothing falls due.
pub data Times {
  aging_at: MonotonicTime = MonotonicTime.distant_future(),  // From then on it's up for renewal.
  expires_at: MonotonicTime = MonotonicTime.distant_future(),
  check_at: MonotonicTime = MonotonicTime.distant_future(),
  used_at: MonotonicTime = MonotonicTime.distant_past(),
}

// Returns the times for a member that has been discarded. It counts as having expired before any
// other, so it needs no rules of its own: it's never lent or checked, and it's retired first.
pub fn Times.as_discarded(self) -> Times {
  long_ago = MonotonicTime.distant_past()
  Times { ..self, aging_at: long_ago, expires_at: long_ago }
}
