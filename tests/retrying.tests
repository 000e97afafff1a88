import pool { Pool, Request, Settings }
import ./helpers {
  at, borrow_new, expect_loan, expect_open, expect_rest, expect_retire, expect_time_out, new_pool,
}
import ./site { Site }

test "the pause after a failed open doubles up to its limit, and stays there" {
  var names = new_pool(1), now = 0s
  _ = names.request(24h, at(0s))
  pauses = [100ms, 200ms, 400ms, 800ms, 1.6s, 3.2s, 6.4s].list() + List.filled(100, 10s)
  for pause in pauses {
    names.open_failed(expect_open(edit names, now), at(now))
    expect_rest(edit names, now + pause - 1us, until: now + pause)
    now += pause
  }
}

test "opens that fail together cause one pause, and then go one at a time until one succeeds" {
  var names = new_pool(3)
  first = names.request(1m, at(0s))
  for _ in 0..2 { _ = names.request(1m, at(0s)) }
  tickets = List.filled_by(3, _ => expect_open(edit names, 0s))
  for ticket in tickets { names.open_failed(ticket, at(0s)) }
  expect_rest(edit names, 0s, until: 100ms)

  trial = expect_open(edit names, 100ms)
  expect_rest(edit names, 100ms, until: 1m)
  names.opened(trial, "a", at(1s))
  _ = expect_loan(edit names, first, 1s)

  // Opens go side by side again, and the next pause is the shortest.
  others = List.filled_by(2, _ => expect_open(edit names, 1s))
  for ticket in others { names.open_failed(ticket, at(2s)) }
  expect_rest(edit names, 2s, until: 2.1s)
}

test "an open isn't tried again when nobody is waiting" {
  var names = new_pool(1)
  request = names.request(50ms, at(0s))
  names.open_failed(expect_open(edit names, 0s), at(0s))
  expect_time_out(edit names, request, 50ms)
  expect_rest(edit names, 50ms, until: none)

  // A new request doesn't cut the pause short.
  _ = names.request(1m, at(60ms))
  expect_rest(edit names, 60ms, until: 100ms)
}

test "a first pause that's longer than the longest is cut down to it" {
  settings = Settings { capacity: 1, max_age: 1h, first_retry_pause: 1m, longest_retry_pause: 5s }
  var names = Pool<Text>.new(1, settings)
  _ = names.request(1h, at(0s))
  names.open_failed(expect_open(edit names, 0s), at(0s))
  expect_rest(edit names, 0s, until: 5s)
  names.open_failed(expect_open(edit names, 5s), at(5s))
  expect_rest(edit names, 5s, until: 10s)
}

// One open fails at 0s, so its pause ends at 100ms. Five requests then come at `time`.
fn rush_after_failure(time: Duration) -> Site {
  var site = Site.new(Settings { capacity: 5, max_age: 1h })
  site.opens_fail = true
  site.request(0s, timeout: 50ms)
  expect site.run_until(1s) == "0s open, 50ms time out"
  site.opens_fail = false
  site.open_time = 3s
  for _ in 0..5 { site.request(time, timeout: 5s) }
  site
}

test "an open that's ordered the longest pause after the last one ended forgets the failure" {
  time = each(24h, 10.1s)
  var site = rush_after_failure(time)
  expect site.names.count(:opening) == 5
  _ = site.run_until(time + 3s)
  expect site.names.count(:lent) == 5
}

test "an open that's ordered any sooner goes alone, however long it takes" {
  var site = rush_after_failure(10s)
  expect site.run_until(13s - 1us) == "10s open"
  expect site.run_until(13s) == "13s lend A" + ", 13s open".repeat(4)
  expect site.run_until(15s) == "15s time out" + ", 15s time out".repeat(3)
}

test "a day after an outage, a failed open gets the first pause" {
  var site = Site.new(Settings { capacity: 5, max_age: 1h })
  site.opens_fail = true
  site.request(0s, timeout: 30s)
  expect site.run_until(1m).ends_with("22.7s open, 30s time out")
  site.request(24h, timeout: 5s)
  site.opens_fail = false
  retried_at = 24h + 100ms
  expect site.run_until(24h + 5s) == "{24h} open, {retried_at} open, {retried_at} lend A"
}

test "failures are forgotten when the last member is closed or lost, and not before" {
  var names = new_pool(3)
  lent = borrow_new(edit names, "lent", 0s)
  names.discard(borrow_new(edit names, "closing", 0s))
  closing = expect_retire(edit names, "closing", 0s)
  _ = names.request(1m, at(0s))
  names.open_failed(expect_open(edit names, 0s), at(0s))

  is_lost_first = each(true, false)
  if is_lost_first { names.lost(lent.ticket) } else { names.retired(closing) }
  expect_rest(edit names, 0s, until: 100ms)
  if is_lost_first { names.retired(closing) } else { names.lost(lent.ticket) }
  _ = expect_open(edit names, 0s)
}

test "an open under way doesn't keep the failures once the last member has gone" {
  var names = new_pool(3)
  loan = borrow_new(edit names, "a", 0s)
  _ = names.request(1m, at(0s))
  names.open_failed(expect_open(edit names, 0s), at(0s))
  trial = expect_open(edit names, 100ms)
  _ = names.request(1m, at(100ms))
  expect_rest(edit names, 100ms, until: 1m)

  names.lost(loan.ticket)
  for ticket in [trial, expect_open(edit names, 100ms)] { names.open_failed(ticket, at(1s)) }
  expect_rest(edit names, 1s, until: 1.1s)
}

// Expects two requests to be served at this time, by opens that succeed one after the other.
fn expect_recovery(edit names: Pool<Text>, requests: [Request], now: Duration) {
  for n, name in ["A", "B"] {
    ticket = expect_open(edit names, now)
    expect names.next(at(now)) is none
    names.opened(ticket, name, at(now))
    expect expect_loan(edit names, requests[n], now).member == name
  }
}

test "an open that fails partway through a pause lengthens neither that pause nor the next" {
  var names = Pool<Text>.new(1, Settings { capacity: 5, max_age: 1h })
  requests = List.filled_by(2, _ => names.request(10s, at(0s)))
  tickets = List.filled_by(2, _ => expect_open(edit names, 0s))
  names.open_failed(tickets[0], at(0s))
  expect_rest(edit names, 0s, until: 10s)
  names.open_failed(tickets[1], at(0.05s))
  expect_rest(edit names, 0.05s, until: 0.1s)
  names.open_failed(expect_open(edit names, 0.1s), at(0.1s))
  expect_rest(edit names, 0.1s, until: 0.3s)
  expect_recovery(edit names, requests, 0.3s)
}

test "a failure still counts when a slow open that was ordered before it fails too" {
  var names = Pool<Text>.new(1, Settings { capacity: 5, max_age: 1h })
  requests = List.filled_by(2, _ => names.request(60s, at(0s)))
  tickets = List.filled_by(2, _ => expect_open(edit names, 0s))
  names.open_failed(tickets[0], at(1s))
  expect_rest(edit names, 1s, until: 60s)
  names.open_failed(tickets[1], at(20s))
  expect_rest(edit names, 20s, until: 20.2s)
  expect_recovery(edit names, requests, 20.2s)
}
