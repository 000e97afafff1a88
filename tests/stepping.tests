import pool { Pool, Settings }
import ./helpers {
  at, borrow_new, expect_check, expect_loan, expect_open, expect_rest, expect_retire, new_pool,
}
import ./site { Site }

test "a busy pool steps down as its members come back, ahead of a waiter" {
  var site = Site.new(Settings { capacity: 5, max_age: 1h })
  site.close_time = 1s
  for _ in 0..6 { site.request(0s, timeout: 10s) }
  _ = site.run_until(0s)
  site.step_down(2, 1s)
  expect site.names.capacity() == 5 and site.names.target == 2

  site.give_back("A", 2s)
  expect site.names.capacity() == 5
  expect site.run_until(3s) == "2s retire A" and site.names.capacity() == 4
  site.give_back("B", 4s)
  expect site.run_until(5s) == "4s retire B" and site.names.capacity() == 3
  site.give_back("C", 6s)
  site.give_back("D", 6.5s)
  expect site.run_until(7s) == "6s retire C, 6.5s lend D" and site.names.capacity() == 2
  expect site.run_until(1m) == ""
}

test "a quiet pool steps down at once, longest unused first" {
  var names = Pool<Text>.new(1, Settings { capacity: 8, max_age: 1h })
  loans = ["A", "B", "C", "D", "E"].map(name => borrow_new(edit names, name, 0s))
  for n in 1..=5 { names.give_back(loans[5 - n], at(n * 1s)) }
  expect_rest(edit names, 10s, until: 31s)

  names.step_down(2)
  expect names.wake_time() == at(10s)
  tickets = ["E", "D", "C"].map(name => expect_retire(edit names, name, 10s))
  expect_rest(edit names, 11s, until: 34s)
  expect names.capacity() == 5
  for ticket in tickets { names.retired(ticket) }
  expect_rest(edit names, 11s, until: 34s)
  expect names.capacity() == 2 and names.count(:idle) == 2
}

test "a later change of either kind replaces a step down, even one to the present capacity" {
  var site = Site.new(Settings { capacity: 4, max_age: 1h, minimum: 2 })
  for _ in 0..5 { site.request(0s, timeout: 10s) }
  _ = site.run_until(0s)
  expect site.step_down(1, 1s) fails :below_minimum(2)
  expect site.set_capacity(3, 1s) fails :below_size(4)
  site.step_down(2, 1s)
  if each(true, false) { site.set_capacity(4, 2s) } else { site.step_down(4, 2s) }
  site.give_back("A", 3s)
  expect site.run_until(1m) == "3s lend A" and site.names.capacity() == 4
}

test "a change that's refused leaves a step down going, and so does closing the pool" {
  var names = new_pool(3)
  loans = ["a", "b", "c"].map(name => borrow_new(edit names, name, 0s))
  names.step_down(1)
  expect names.step_down(each(0, Int.min_value())) fails :below_one
  expect names.set_capacity(2) fails :below_size(3)
  _ = names.close()
  expect names.step_down(each(0, 3)) fails :closed
  for loan in loans { names.lost(loan.ticket) }
  expect names.capacity() == 1
}

test "a step down to the pool's size or more is a plain change" {
  var site = Site.new(Settings { capacity: 1, max_age: 1h })
  for _ in 0..3 { site.request(0s) }
  site.step_down(2, 1s)
  expect site.run_until(2s) == "0s open, 0s lend A, 1s open, 1s lend B"
  expect site.names.capacity() == 2
}

test "a step down takes discarded and too old members first, and doesn't prefer an aging one" {
  var names = Pool<Text>.new(1, Settings { capacity: 4, max_age: 60s, renewal_lead: 10s })
  too_old = borrow_new(edit names, "too old", 0s)
  aging = borrow_new(edit names, "aging", 5s)
  unused = borrow_new(edit names, "unused", 40s)
  broken = borrow_new(edit names, "broken", 45s)
  names.give_back(unused, at(45s))
  names.give_back(aging, at(46s))
  names.give_back(too_old, at(60s))
  names.discard(broken)
  request = names.request(1s, at(60s))

  names.step_down(1)
  for name in ["broken", "too old", "unused"] { _ = expect_retire(edit names, name, 60s) }
  expect expect_loan(edit names, request, 60s).member == "aging"
}

test "a step down calls off no job, and the capacity falls however a member goes" {
  var names = new_pool(4)
  loans = ["checked", "lost"].map(name => borrow_new(edit names, name, 0s))
  names.give_back(loans[0], at(0s))
  check = expect_check(edit names, "checked", 10m)
  requests = List.filled_by(2, _ => names.request(1m, at(10m)))
  opens = List.filled_by(2, _ => expect_open(edit names, 10m))

  names.step_down(1)
  names.lost(loans[1].ticket)
  expect names.capacity() == 3
  names.open_failed(opens[0], at(10m))
  expect names.capacity() == 2
  names.opened(opens[1], "new", at(10m))
  names.retired(expect_retire(edit names, "new", 10m))
  expect_rest(edit names, 10m, until: 11m)
  names.give_back(check, at(10m))

  // The step down is over, so the next member that goes is replaced.
  names.lost(expect_loan(edit names, requests[0], 10m).ticket)
  expect names.capacity() == 1
  _ = expect_open(edit names, 10m)
}

test "a step down that's eased partway keeps the members that it hasn't retired yet" {
  var site = Site.new(Settings { capacity: 5, max_age: 1h })
  site.close_time = 1s
  for _ in 0..5 { site.request(0s, timeout: 10s) }
  _ = site.run_until(0s)
  site.step_down(2, 1s)
  site.give_back("A", 2s)
  site.step_down(4, 2.5s)
  site.give_back("B", 2.6s)
  expect site.run_until(3s - 1us) == "2s retire A" and site.names.capacity() == 5
  expect site.run_until(3s) == "" and site.names.capacity() == 4
  for _ in 0..2 { site.request(4s, timeout: 10s) }
  expect site.run_until(1m) == "4s lend B, 14s time out"
}

test "renewal waits for a step down's close, and then goes by the lower capacity" {
  var site = Site.new(Settings { capacity: 3, max_age: 60s, minimum: 2, renewal_lead: 10s })
  site.close_time = 5s
  for _ in 0..3 { site.request(0s, timeout: 10s) }
  for n, name in ["A", "B", "C"] { site.give_back(name, (n + 1) * 1s) }
  _ = site.run_until(3s)
  site.step_down(2, 48s)
  expect site.run_until(53s - 1us) == "48s retire A" and site.names.capacity() == 3
  expect site.run_until(53s) == "53s retire B" and site.names.capacity() == 2
  expect site.run_until(63s) == "58s open, 58s retire C, 63s open"
}
