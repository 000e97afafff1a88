import ./helpers {
  at, borrow_new, expect_check, expect_loan, expect_open, expect_rest, expect_retire, new_pool,
}
import pool { Pool, Settings }

test "an idle member is checked at intervals, which start again with each use or check" {
  var names = new_pool(1)
  names.give_back(borrow_new(edit names, "a", 0s), at(5m))
  expect_rest(edit names, 5m, until: 15m)
  check = expect_check(edit names, "a", 15m)
  expect_rest(edit names, 15m, until: none)
  names.give_back(check, at(16m))
  expect names.give_back(check, at(16m)) fails :loan(_)
  expect_rest(edit names, 16m, until: 26m)
}

test "a member that's overdue is checked before it's lent, and holds its place meanwhile" {
  var names = new_pool(1)
  names.give_back(borrow_new(edit names, "a", 0s), at(0s))
  request = names.request(1m, at(10m))
  check = expect_check(edit names, "a", 10m)
  expect_rest(edit names, 10m, until: 11m)
  names.give_back(check, at(10m))
  _ = expect_loan(edit names, request, 10m)
}

test "a member is retired if it fails its check, or gets too old during it" {
  var names = new_pool(1)
  names.give_back(borrow_new(edit names, "a", 0s), at(0s))
  _ = names.request(2h, at(59m))
  check = expect_check(edit names, "a", 59m)
  if each(false, true) { names.give_back(check, at(1h)) } else { names.discard(check) }
  _ = expect_retire(edit names, "a", 1h)
}

test "a slow check doesn't hold up a waiter if there's room for another member" {
  var names = new_pool(2)
  names.give_back(borrow_new(edit names, "a", 0s), at(0s))
  _ = expect_check(edit names, "a", 10m)
  _ = names.request(1m, at(10m))
  _ = expect_open(edit names, 10m)
}

test "even the shortest interval lets a member be lent between checks" {
  var names = Pool<Text>.new(1, Settings { capacity: 1, max_age: 1h, check_after: 1us })
  names.give_back(borrow_new(edit names, "a", 0s), at(0s))
  request = names.request(1m, at(1s))
  names.give_back(expect_check(edit names, "a", 2s), at(3s))
  _ = expect_loan(edit names, request, 4s)
}
