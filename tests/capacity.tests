import pool { CapacityRefused, Pool, Settings }
import ./helpers {
  at, borrow_new, expect_check, expect_loan, expect_open, expect_rest, expect_retire,
  expect_time_out, new_pool,
}
import ./site { Site }

test "a raise serves those who are waiting, in order" {
  var names = Pool<Text>.new(1, Settings { capacity: 2, max_age: 1h })
  requests = List.filled_by(5, _ => names.request(10s, at(0s)))
  for n, name in ["A", "B"] {
    names.opened(expect_open(edit names, 0s), name, at(0s))
    _ = expect_loan(edit names, requests[n], 0s)
  }

  expect_rest(edit names, 1s, until: 10s)
  names.set_capacity(4)
  expect names.wake_time() == at(1s)
  tickets = List.filled_by(2, _ => expect_open(edit names, 1s))
  expect_rest(edit names, 1s, until: 10s)
  for n, name in ["C", "D"] {
    names.opened(tickets[n], name, at(1s))
    expect expect_loan(edit names, requests[2 + n], 1s).member == name
  }

  expect_rest(edit names, 1s, until: 10s)
  expect_time_out(edit names, requests[4], 10s)
}

test "a lower capacity leaves less room" {
  var names = Pool<Text>.new(1, Settings { capacity: 5, max_age: 1h })
  a = borrow_new(edit names, "A", 0s)
  _ = borrow_new(edit names, "B", 0s)
  expect_rest(edit names, 1s, until: none)
  names.set_capacity(3)
  expect names.capacity() == 3

  requests = List.filled_by(3, _ => names.request(10s, at(2s)))
  ticket = expect_open(edit names, 2s)
  expect_rest(edit names, 2s, until: 12s)
  names.opened(ticket, "C", at(2s))
  expect expect_loan(edit names, requests[0], 2s).member == "C"
  names.give_back(a, at(3s))
  expect expect_loan(edit names, requests[1], 3s).member == "A"
  expect_rest(edit names, 3s, until: 12s)
  expect_time_out(edit names, requests[2], 12s)
}

test "a raise doesn't end a pause, or let opens go together while they're failing" {
  var site = Site.new(Settings { capacity: 1, max_age: 1h })
  site.opens_fail = true
  for _ in 0..3 { site.request(0s, timeout: 10s) }
  site.opens_fail = false
  site.open_time = 1s
  site.set_capacity(3, 0.05s)
  expect site.run_until(2s) == "0s open, 100ms open, 1.1s lend A, 1.1s open, 1.1s open"
}

const renewing = Settings { capacity: 1, max_age: 60s, minimum: 1, renewal_lead: 10s }

test "after a raise, an aging member serves until its replacement has opened" {
  var site = Site.new(renewing)
  expect site.run_until(0s) == "0s open"
  site.open_time = 3s
  site.set_capacity(2, 10s)
  expect site.run_until(100s) == "50s open, 53s retire A"
}

test "a pool that's full at its new capacity renews a member by retiring it first" {
  var site = Site.new(Settings { ..renewing, capacity: 3, minimum: 2 })
  expect site.run_until(0s) == "0s open, 0s open"
  site.close_time = 1s
  site.set_capacity(2, 10s)
  expect site.run_until(51s) == "50s retire A, 51s open, 51s retire B"
}

test "a pool that's lowered until it's full retires an aging member even while opens fail" {
  var site = Site.new(Settings { ..renewing, capacity: 2 })
  expect site.run_until(0s) == "0s open"
  site.opens_fail = true
  expect site.run_until(52s) == "50s open, 50.1s open, 50.3s open, 50.7s open, 51.5s open"
  site.set_capacity(1, 52s)
  expect site.run_until(54s)
    == "52s retire A, 52s open, 52.1s open, 52.3s open, 52.7s open, 53.5s open"
}

test "a raise makes up the minimum while a member is still closing" {
  var site = Site.new(Settings { capacity: 1, max_age: 10s, minimum: 1 })
  site.close_time = 5s
  site.set_capacity(2, 11s)
  expect site.run_until(20s) == "0s open, 10s retire A, 11s open"
}

test "a capacity below 1 or the minimum is refused, and so is any change to a closed pool" {
  settings = Settings { capacity: 4, max_age: 1h, minimum: 2 }
  var site = Site.new(settings)
  expect site.run_until(0s) == "0s open, 0s open"
  expect site.names.set_capacity(1) fails :below_minimum(2)
  for capacity in [0, -1, Int.min_value()] {
    expect site.names.set_capacity(capacity) fails :below_one
  }

  expect site.names.capacity() == 4
  site.names.set_capacity(4)
  expect_rest(edit site.names, 0s, until: 30s)

  _ = site.names.close()
  expect site.names.set_capacity(each(5, 4, 0)) fails :closed
  expect site.names.settings == settings
}

test "the capacity can't go below the size, whatever the members are doing" {
  var names = new_pool(6)
  loans = ["checked", "lent", "closing", "idle"].map(name => borrow_new(edit names, name, 0s))
  names.give_back(loans[0], at(0s))
  check = expect_check(edit names, "checked", 10m)
  names.discard(loans[2])
  closing = expect_retire(edit names, "closing", 10m)
  request = names.request(1m, at(10m))
  opening = expect_open(edit names, 10m)
  expect names.cancel(request)
  names.give_back(loans[3], at(10m))

  expect names.set_capacity(each(1, 4)) fails :below_size(5)
  expect names.capacity() == 6
  expect_rest(edit names, 10m, until: 20m)

  // It can go down to the size, and all that's out can still be reported.
  names.set_capacity(5)
  names.give_back(check, at(10m))
  names.give_back(loans[1], at(10m))
  names.opened(opening, "opened", at(10m))
  names.retired(closing)
  names.set_capacity(4)
  expect names.count(:idle) == 4
}

test "a plain change can take away a freed place before a waiter gets it" {
  var names = new_pool(3)
  loans = ["a", "b", "c"].map(name => borrow_new(edit names, name, 0s))
  request = names.request(1m, at(0s))
  for loan in loans[..2] {
    expect names.set_capacity(1) fails :below_size(_)
    names.discard(loan)
    names.retired(expect_retire(edit names, loan.member, 1s))
    names.set_capacity(max(1, names.size()))
    expect_rest(edit names, 1s, until: 1m)
  }

  expect names.capacity() == 1
  names.give_back(loans[2], at(2s))
  _ = expect_loan(edit names, request, 2s)
}

test "a raise alone opens nothing, and leaves the other settings, ages and checks as they were" {
  settings = Settings { capacity: 1, max_age: 50s, minimum: 1, idle_limit: 1s }
  var site = Site.new(settings)
  expect site.run_until(0s) == "0s open"
  site.set_capacity(Int.max_value(), 10s)
  expect site.names.settings == Settings { ..settings, capacity: Int.max_value() }
  expect site.names.wake_time() == at(30s)
  expect site.run_until(50s) == "50s retire A, 50s open"
}

test "a refusal says why" {
  reasons: List<CapacityRefused> = [:closed, :below_one, :below_minimum(2), :below_size(5)]
  expect reasons.map(reason => "{reason}") == [
    "the pool is closed",
    "the capacity has to be at least 1",
    "the capacity can't be below the pool's minimum of 2",
    "the capacity can't be below the 5 members that the pool has now",
  ]
}
