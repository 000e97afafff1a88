import pool { Pool, Settings }
import ./helpers { at, borrow_new, expect_rest, expect_time_out, new_pool }

const longest = Duration.from_seconds(Int.max_value())

test "the longest durations and the largest capacity don't overflow" {
  settings = Settings { capacity: Int.max_value(), max_age: longest, check_after: longest }
  var names = Pool<Text>.new(1, settings)
  names.give_back(borrow_new(edit names, "a", 0s), at(0s))
  expect names.next(at(forever)) is none
  expect names.wake_time() == MonotonicTime.distant_future()
}

test "at the end of time, a waiter times out and the pool comes to rest" {
  end = MonotonicTime.distant_future()
  var names = Pool<Text>.new(1, Settings { capacity: 1, max_age: 1h })
  names.give_back(borrow_new(edit names, "a", 0s), at(0s))
  request = names.request(longest, end)
  expect names.next(end) is some(:retire(_, _))
  expect names.next(end) is some(:time_out(late)) and late == request
  expect_rest(edit names, 0s, until: none)
}

test "at the end of time, a waiter times out even if there's room to open a member" {
  var names = new_pool(1)
  expect names.next(MonotonicTime.distant_future()) is none
  request = names.request(1s, at(0s))
  expect_time_out(edit names, request, 0s)
  expect_rest(edit names, 0s, until: none)
}

test "the minimum isn't opened at the end of time, or after a pause that lasts until then" {
  end = MonotonicTime.distant_future()
  var names = Pool<Text>.new(1, Settings { capacity: 1, max_age: 1h, minimum: 1 })
  if each(false, true) {
    some(:open(ticket)) = names.next(end - 1us) else panic("expected an open")
    names.open_failed(ticket, end - 1us)
    expect names.wake_time() is none
  }

  expect names.next(end) is none and names.wake_time() is none
}

test "a member that would expire after the end of time isn't renewed too soon" {
  settings = Settings { capacity: 2, max_age: longest, minimum: 1, renewal_lead: longest - 10s }
  var names = Pool<Text>.new(1, settings)
  names.give_back(borrow_new(edit names, "a", 0s), at(0s))
  expect_rest(edit names, 0s, until: 10s)
}
