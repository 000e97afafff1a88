import ./helpers { at, borrow_new, expect_open, expect_rest, expect_retire, new_pool }

test "a broken member is retired, and replaced once it's closed" {
  var names = new_pool(1)
  loan = borrow_new(edit names, "a", 0s)
  _ = names.request(1m, at(0s))
  names.discard(loan)
  expect names.discard(loan) fails :loan(_)
  expect names.wake_time() == at(0s)

  ticket = expect_retire(edit names, "a", 0s)
  expect_rest(edit names, 0s, until: 1m)
  expect names.lost(ticket) fails :ticket(_)
  names.retired(ticket)
  _ = expect_open(edit names, 0s)
}

test "a lost member frees its place, and can't be returned afterward" {
  var names = new_pool(1)
  loan = borrow_new(edit names, "a", 0s)
  names.lost(loan.ticket)
  expect names.size() == 0
  _ = borrow_new(edit names, "b", 0s)
  expect names.lost(loan.ticket) fails :ticket(_)
  expect names.give_back(loan, at(0s)) fails :loan(_)
  expect names.size() == 1
}
