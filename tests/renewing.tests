import pool { Pool, Settings }
import ./helpers {
  at, borrow_new, expect_check, expect_loan, expect_open, expect_rest, expect_retire,
}
import ./site { Site }

const with_room = Settings { capacity: 2, max_age: 60s, minimum: 1, renewal_lead: 10s }

test "with room, an aging member serves until its replacement has opened" {
  var site = Site.new(with_room)
  expect site.run_until(0s) == "0s open"
  site.open_time = 3s
  site.request(51s)
  site.give_back("A", 52s)
  expect site.run_until(100s) == "50s open, 51s lend A, 53s retire A"
}

test "while opens fail, an aging member serves until its maximum age" {
  var site = Site.new(with_room)
  expect site.run_until(0s) == "0s open"
  site.opens_fail = true
  tries = ["50", "50.1", "50.3", "50.7", "51.5", "53.1", "56.3"]
  expect site.run_until(57s) == tries.map(time => "{time}s open").join(", ")
  site.request(58s)
  site.give_back("A", 59s)
  expect site.run_until(63s)
    == "58s lend A, 60s retire A, 60s open, 60.1s open, 60.3s open, 60.7s open, 61.5s open"
}

test "when the last member has closed, another is opened without a pause" {
  var site = Site.new(with_room)
  site.close_time = 1s
  expect site.run_until(0s) == "0s open"

  // The database allows one session, so opens fail until A has closed.
  site.opens_fail = true
  expect site.run_until(60s).ends_with("53.1s open, 56.3s open, 60s retire A")
  site.request(60.5s, timeout: 1s)
  expect site.run_until(61s - 1us) == ""
  site.opens_fail = false
  expect site.run_until(70s) == "61s open, 61s lend B"
}

test "a slow close holds up the retirement of an aging member, but not its replacement" {
  var site = Site.new(Settings { ..with_room, capacity: 10 })
  for _ in 0..2 { site.request(0s) }
  expect site.run_until(0s) == "0s open, 0s lend A, 0s open, 0s lend B"
  site.open_time = 3s
  site.close_time = 30s
  site.give_back("A", 1s)
  site.discard("B", 49s)
  site.close_time = 0s
  site.request(61s, timeout: 1s)
  expect site.run_until(100s) == "49s retire B, 50s open, 60s retire A, 61s lend C"
}

test "a full pool is renewed one member at a time" {
  var site = Site.new(Settings { ..with_room, capacity: 3, minimum: 3 })
  expect site.run_until(0s) == "0s open, 0s open, 0s open"
  site.open_time = 1s
  site.close_time = 1s
  expect site.run_until(100s)
    == "50s retire A, 51s open, 52s retire B, 53s open, 54s retire C, 55s open"
}

test "above the minimum, an aging member is retired and not replaced" {
  var names = Pool<Text>.new(1, Settings { ..with_room, minimum: 0, check_after: 1h })
  names.give_back(borrow_new(edit names, "a", 0s), at(0s))
  expect_rest(edit names, 50s - 1us, until: 50s)
  names.retired(expect_retire(edit names, "a", 50s))
  expect_rest(edit names, 50s, until: none)
}

test "while opens fail, an aging member is kept even above the minimum" {
  var names = Pool<Text>.new(1, Settings { ..with_room, minimum: 0, check_after: 1h })
  loan = borrow_new(edit names, "a", 0s)
  request = names.request(1m, at(1s))
  names.open_failed(expect_open(edit names, 1s), at(1s))
  expect names.cancel(request)
  names.give_back(loan, at(1s))
  names.opened(expect_open(edit names, 50s), "b", at(51s))
  _ = expect_retire(edit names, "a", 51s)
}

test "a member isn't aging while it's lent, and goes to a waiter before it's retired" {
  var names = Pool<Text>.new(1, Settings { ..with_room, capacity: 1 })
  loan = borrow_new(edit names, "a", 0s)
  expect_rest(edit names, 50s, until: none)
  request = names.request(1m, at(51s))
  names.give_back(loan, at(52s))
  names.give_back(expect_loan(edit names, request, 52s), at(53s))
  _ = expect_retire(edit names, "a", 53s)
}

test "an aging member is retired before one that has gone unused for longer" {
  var names = Pool<Text>.new(1, Settings { ..with_room, idle_limit: 20s })
  a = borrow_new(edit names, "a", 0s)
  names.give_back(borrow_new(edit names, "b", 30s), at(30s))
  names.give_back(a, at(40s))
  _ = expect_retire(edit names, "a", 50s)
  expect_rest(edit names, 50s, until: 60s)
}

test "a check that falls due doesn't hold up a renewal" {
  var names = Pool<Text>.new(1, Settings { ..with_room, check_after: 50s })
  names.opened(expect_open(edit names, 0s), "a", at(0s))
  _ = expect_open(edit names, 50s)
  _ = expect_check(edit names, "a", 50s)
}
