import pool { Pool, Settings }
import ./helpers { at, expect_check, expect_open, expect_rest }
import ./site { Site }

test "a pool starts warm, and replaces a member while the old one is still closing" {
  var site = Site.new(Settings { capacity: 5, max_age: 1h, minimum: 2 })
  site.open_time = 1s
  site.close_time = 5s
  expect site.names.wake_time() is some(time) and time <= at(0s)
  expect site.run_until(0s) == "0s open, 0s open"
  site.request(0.5s)
  expect site.run_until(2s) == "1s lend A"
  site.discard("A", 2.5s)
  expect site.run_until(2.5s) == "2.5s retire A, 2.5s open"
  expect site.names.count(:closing) == 1
}

test "opens for the minimum are retried with nobody waiting, one at a time" {
  var site = Site.new(Settings { capacity: 3, max_age: 1h, minimum: 2 })
  site.opens_fail = true
  expect site.run_until(0.2s) == "0s open, 0s open, 100ms open"
  site.opens_fail = false
  expect site.run_until(1m) == "300ms open, 300ms open"
  expect site.names.size() == 2 and site.names.count(:idle) == 2
}

test "an open that was ordered for a waiter counts toward the minimum" {
  var names = Pool<Text>.new(1, Settings { capacity: 5, max_age: 1h, minimum: 2 })
  _ = names.request(1m, at(0s))
  for _ in 0..2 { _ = expect_open(edit names, 0s) }
  expect_rest(edit names, 0s, until: 1m)
}

test "a member that's being checked is in service" {
  var names = Pool<Text>.new(1, Settings { capacity: 2, max_age: 1h, minimum: 1 })
  names.opened(expect_open(edit names, 0s), "a", at(0s))
  _ = expect_check(edit names, "a", 30s)
  expect_rest(edit names, 30s, until: none)
}

test "the minimum waits for room" {
  var site = Site.new(Settings { capacity: 1, max_age: 10s, minimum: 1 })
  site.close_time = 5s
  expect site.run_until(20s) == "0s open, 10s retire A, 15s open"
}

test "a closed pool retires everything and opens nothing, whatever the minimum" {
  var site = Site.new(Settings { capacity: 3, max_age: 1h, minimum: 2 })
  expect site.run_until(5s) == "0s open, 0s open"
  _ = site.names.close()
  expect site.run_until(5s) == "5s retire A, 5s retire B"
  expect site.names.size() == 0 and site.names.wake_time() is none
}
