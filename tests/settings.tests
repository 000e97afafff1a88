import pool { Settings }
import sim
import system { FakeLog }
import tasks

with Log = FakeLog.new()

// Settings that are out of range panic as they're built, so no pool can be given them.
fn is_refused(
  minimum: Int = 0,
  idle_limit: Duration = forever,
  renewal_lead: Duration = 0s,
) -> Bool {
  sim.allow_panics(10)
  _ = tasks.isolated(() => Settings {
    capacity: 3,
    max_age: 1h,
    minimum,
    idle_limit,
    renewal_lead,
  }) catch _ {
    return true
  }

  false
}

test "the minimum is from 0 to the capacity" {
  expect is_refused(minimum: each(-1, 4))
  expect not is_refused(minimum: each(0, 3))
}

test "the idle limit is more than 0" {
  expect is_refused(idle_limit: each(-1us, 0s))
  expect not is_refused(idle_limit: 1us)
}

test "the renewal lead is at least 0, and less than the maximum age" {
  expect is_refused(renewal_lead: each(-1us, 1h, 2h))
  expect not is_refused(renewal_lead: each(0s, 1h - 1us))
}
