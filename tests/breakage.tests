import pool { Settings }
import ./helpers { at, borrow_new, expect_open, expect_rest, expect_retire, new_pool }
import ./site { Site }

test "a broken member is retired, and replaced once it's closed" {
  var names = new_pool(1)
  loan = borrow_new(edit names, "a", 0s)
  _ = names.request(1m, at(0s))
  names.discard(loan)
  expect names.discard(loan) fails :loan(_)
  expect names.wake_time() == at(0s)

  ticket = expect_retire(edit names, "a", 0s)
  expect_rest(edit names, 0s, until: 1m)
  expect names.lost(ticket) fails :ticket(_)
  names.retired(ticket)
  _ = expect_open(edit names, 0s)
}

test "a lost member frees its place, and can't be returned afterward" {
  var names = new_pool(1)
  loan = borrow_new(edit names, "a", 0s)
  names.lost(loan.ticket)
  expect names.size() == 0
  _ = borrow_new(edit names, "b", 0s)
  expect names.lost(loan.ticket) fails :ticket(_)
  expect names.give_back(loan, at(0s)) fails :loan(_)
  expect names.size() == 1
}

test "a discard causes no check of the other members, and no pause" {
  var site = Site.new(Settings { capacity: 2, max_age: 1h })
  for _ in 0..2 { site.request(0s, timeout: 10s) }
  site.give_back("A", 1s)
  site.give_back("B", 2s)
  _ = site.run_until(2s)
  site.request(3s, timeout: 10s)
  site.discard("B", 4s)
  for _ in 0..2 { site.request(5s, timeout: 10s) }
  expect site.run_until(1m) == "3s lend B, 4s retire B, 5s lend A, 5s open, 5s lend C"
  expect site.checks.is_empty()
}
