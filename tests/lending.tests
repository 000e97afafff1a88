import ./helpers {
  at, borrow_new, expect_loan, expect_open, expect_rest, expect_time_out, new_pool,
}

test "a member is opened on demand, and then reused" {
  var names = new_pool(2)
  expect_rest(edit names, 0s, until: none)
  names.give_back(borrow_new(edit names, "a", 0s), at(1s))
  request = names.request(1m, at(2s))
  expect names.wake_time() == at(2s)
  expect expect_loan(edit names, request, 2s).member == "a"
  expect_rest(edit names, 2s, until: none)
  expect names.size() == 1 and names.waiting() == 0
}

test "members that are being opened count toward capacity" {
  var names = new_pool(2)
  for _ in 0..3 { _ = names.request(1m, at(0s)) }
  for _ in 0..2 { _ = expect_open(edit names, 0s) }
  expect_rest(edit names, 0s, until: 1m)
}

test "waiters are served in arrival order, unless they cancel or time out" {
  var names = new_pool(1)
  loan = borrow_new(edit names, "a", 0s)
  canceled = names.request(1m, at(0s))
  late = names.request(5s, at(0s))
  first = names.request(9m, at(0s))
  second = names.request(1m, at(0s))
  expect names.cancel(canceled)
  expect not names.cancel(canceled)
  expect_rest(edit names, 0s, until: 5s)

  // The pool is woken late, with a member to spare, and the late waiter still doesn't get it.
  names.give_back(loan, at(6s))
  expect_time_out(edit names, late, 6s)
  names.give_back(expect_loan(edit names, first, 6s), at(7s))
  _ = expect_loan(edit names, second, 7s)
  expect not names.cancel(late) and not names.cancel(second)
}

test "canceling a request that's over doesn't remove a later waiter" {
  var names = new_pool(1)
  over = names.request(1s, at(0s))
  match each(0..3) {
    0 => expect names.cancel(over)
    1 => expect_time_out(edit names, over, 2s)
    else => {
      names.opened(expect_open(edit names, 0s), "a", at(0s))
      _ = expect_loan(edit names, over, 0s)
    }
  }

  later = names.request(1m, at(2s))
  expect later != over and not names.cancel(over)
  expect names.close() == [later]
}

test "a request with no time to wait starts an open, and a later one gets that member" {
  var names = new_pool(1)
  early = names.request(0s, at(0s))
  ticket = expect_open(edit names, 0s)
  expect_time_out(edit names, early, 0s)
  names.opened(ticket, "a", at(1s))
  later = names.request(0s, at(2s))
  _ = expect_loan(edit names, later, 2s)
}

test "nothing is opened for a request whose deadline has already passed" {
  var names = new_pool(1)
  request = names.request(-1s, at(0s))
  expect_time_out(edit names, request, 0s)
  expect_rest(edit names, 0s, until: none)
}
