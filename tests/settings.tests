import pool { Settings }
import sim
import system { FakeLog }
import tasks

with Log = FakeLog.new()

// Settings that are out of range panic as they're built, so no pool can be given them.
fn is_refused(minimum: Int = 0) -> Bool {
  sim.allow_panics(10)
  _ = tasks.isolated(() => Settings { capacity: 3, max_age: 1h, minimum }) catch _ { return true }
  false
}

test "the minimum is from 0 to the capacity" {
  expect is_refused(minimum: each(-1, 4))
  expect not is_refused(minimum: each(0, 3))
}
