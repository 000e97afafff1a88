import pool { Pool, Settings }
import ./helpers { at, expect_loan, expect_open, expect_rest, expect_time_out, new_pool }

test "the pause after a failed open doubles up to its limit, and stays there" {
  var names = new_pool(1), now = 0s
  _ = names.request(24h, at(0s))
  pauses = [100ms, 200ms, 400ms, 800ms, 1.6s, 3.2s, 6.4s].list() + List.filled(100, 10s)
  for pause in pauses {
    names.open_failed(expect_open(edit names, now), at(now))
    expect_rest(edit names, now + pause - 1us, until: now + pause)
    now += pause
  }
}

test "opens that fail together cause one pause, and then go one at a time until one succeeds" {
  var names = new_pool(3)
  first = names.request(1m, at(0s))
  for _ in 0..2 { _ = names.request(1m, at(0s)) }
  tickets = List.filled_by(3, _ => expect_open(edit names, 0s))
  for ticket in tickets { names.open_failed(ticket, at(0s)) }
  expect_rest(edit names, 0s, until: 100ms)

  trial = expect_open(edit names, 100ms)
  expect_rest(edit names, 100ms, until: 1m)
  names.opened(trial, "a", at(1s))
  _ = expect_loan(edit names, first, 1s)

  // Opens go side by side again, and the next pause is the shortest.
  others = List.filled_by(2, _ => expect_open(edit names, 1s))
  for ticket in others { names.open_failed(ticket, at(2s)) }
  expect_rest(edit names, 2s, until: 2.1s)
}

test "an open isn't tried again when nobody is waiting" {
  var names = new_pool(1)
  request = names.request(50ms, at(0s))
  names.open_failed(expect_open(edit names, 0s), at(0s))
  expect_time_out(edit names, request, 50ms)
  expect_rest(edit names, 50ms, until: none)

  // A new request doesn't cut the pause short.
  _ = names.request(1m, at(60ms))
  expect_rest(edit names, 60ms, until: 100ms)
}

test "a first pause that's longer than the longest is cut down to it" {
  settings = Settings { capacity: 1, max_age: 1h, first_retry_pause: 1m, longest_retry_pause: 5s }
  var names = Pool<Text>.new(1, settings)
  _ = names.request(1h, at(0s))
  names.open_failed(expect_open(edit names, 0s), at(0s))
  expect_rest(edit names, 0s, until: 5s)
  names.open_failed(expect_open(edit names, 5s), at(5s))
  expect_rest(edit names, 5s, until: 10s)
}
