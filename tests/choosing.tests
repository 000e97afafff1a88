// Which of the idle members is lent.
import ./helpers { at, borrow_new, expect_check, expect_loan, expect_open, new_pool }

test "the most recently used member is lent first" {
  var names = new_pool(2)
  a = borrow_new(edit names, "a", 0s)
  b = borrow_new(edit names, "b", 0s)
  names.give_back(b, at(1s))
  names.give_back(a, at(2s))
  request = names.request(1m, at(3s))
  expect expect_loan(edit names, request, 3s).member == "a"
}

test "passing a check isn't use" {
  var names = new_pool(2)
  a = borrow_new(edit names, "a", 0s)
  b = borrow_new(edit names, "b", 0s)
  names.give_back(b, at(0s))
  names.give_back(a, at(5m))
  names.give_back(expect_check(edit names, "b", 10m), at(10m))
  request = names.request(1m, at(11m))
  expect expect_loan(edit names, request, 11m).member == "a"
}

test "the most recently used member is lent even if it's about to expire" {
  var names = new_pool(2)
  a = borrow_new(edit names, "a", 0s)
  names.give_back(borrow_new(edit names, "b", 58m), at(58m))
  names.give_back(a, at(59m))
  request = names.request(1m, at(59m))
  expect expect_loan(edit names, request, 59m).member == "a"
}

test "of members that were used together, the one whose open was ordered first is lent last" {
  var names = new_pool(2)
  first = names.request(1m, at(0s))
  _ = names.request(1m, at(0s))
  tickets = List.filled_by(2, _ => expect_open(edit names, 0s))
  for n in each([0, 1], [1, 0]) { names.opened(tickets[n], ["a", "b"][n], at(1s)) }
  expect expect_loan(edit names, first, 1s).member == "b"
}

test "a waiter isn't held up by a more recently used member that's due for a check" {
  var names = new_pool(2)
  a = borrow_new(edit names, "a", 0s)
  b = borrow_new(edit names, "b", 0s)
  names.give_back(a, at(0s))
  names.give_back(b, at(5m))
  names.give_back(expect_check(edit names, "a", 10m), at(10m))

  hurried = names.request(0s, at(15m))
  names.give_back(expect_loan(edit names, hurried, 15m), at(15m))
  _ = expect_check(edit names, "b", 15m)
}
