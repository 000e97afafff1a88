import pool { Pool, Settings }
import sim
import system { FakeLog }
import tasks

with Log = FakeLog.new()

// Whether making a pool with these settings panics.
fn is_refused(
  minimum: Int = 0,
  idle_limit: Duration = forever,
  renewal_lead: Duration = 0s,
) -> Bool {
  sim.allow_panics(10)
  tasks.isolated(() => {
    _ = Pool<Int>.new(1, Settings { capacity: 3, max_age: 1h, minimum, idle_limit, renewal_lead })
  }) catch _ {
    return true
  }

  false
}

test "the minimum is from 0 to the capacity" {
  expect is_refused(minimum: each(-1, 4))
  expect not is_refused(minimum: each(0, 3))
}

test "the idle limit is more than 0" {
  expect is_refused(idle_limit: each(-1us, 0s))
  expect not is_refused(idle_limit: 1us)
}

test "the renewal lead is at least 0, and less than the maximum age" {
  expect is_refused(renewal_lead: each(-1us, 1h, 2h))
  expect not is_refused(renewal_lead: each(0s, 1h - 1us))
}

test "settings from outside can be tested before they make a pool" {
  settings = Settings { capacity: 3, max_age: 1h, minimum: 3, renewal_lead: 1m }
  expect settings.is_valid()
  expect not Settings { ..settings, capacity: 2 }.is_valid()
  expect not Settings { ..settings, max_age: 1m }.is_valid()
}
