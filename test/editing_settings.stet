// A program that proves its guards, and knows nothing of the minimum or of renewal, can change the
// other settings freely. `stet prove` refuses this file if that takes a guard.
must only panic explicitly

import pool { Capacity, Interval, Pool, Settings }

pub fn set_limits(edit all: List<Settings>, capacity: Capacity, max_age: Interval) {
  for edit settings in all {
    settings.capacity = capacity
    settings.max_age = max_age
  }
}

fn main() {
  var all: List<Settings> = [Settings { capacity: 20, max_age: 1h }]
  set_limits(edit all, capacity: 1, max_age: 1s)
  for settings in all {
    if Pool<Int>.new(1, settings).wake_time() is not none { panic("an unused pool has work to do") }
  }
}
