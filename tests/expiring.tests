// Members that reach their maximum age.
import ./helpers { at, borrow_new, expect_open, expect_rest, expect_retire, new_pool }

test "a member that ages on loan is retired on return, and holds its place until it's closed" {
  var names = new_pool(1)
  loan = borrow_new(edit names, "a", 0s)
  _ = names.request(2h, at(0s))
  expect_rest(edit names, 1h, until: 2h)
  names.give_back(loan, at(1h))
  ticket = expect_retire(edit names, "a", 1h)
  expect_rest(edit names, 1h, until: 2h)
  names.retired(ticket)
  _ = expect_open(edit names, 1h)
}

test "an idle member is retired at its maximum age" {
  var names = new_pool(1)
  names.give_back(borrow_new(edit names, "a", 0s), at(1h - 1us))
  expect_rest(edit names, 1h - 1us, until: 1h)
  _ = expect_retire(edit names, "a", 1h)
}

test "a time that's reported out of order doesn't make a member young again" {
  var names = new_pool(1)
  names.give_back(borrow_new(edit names, "a", 0s), at(1h))
  _ = names.request(1m, at(59m))
  _ = expect_retire(edit names, "a", 59m)
}
