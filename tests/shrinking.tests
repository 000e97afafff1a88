import pool { Pool, Settings }
import ./helpers { at, borrow_new, expect_check, expect_loan, expect_rest, expect_retire }
import ./site { Site }

// Three borrowers get A, B and C at 0s, and give them back at 1s, 2s and 3s.
fn after_a_burst(minimum: Int) -> Site {
  var site = Site.new(Settings { capacity: 3, max_age: 1h, minimum, idle_limit: 100s })
  for _ in 0..3 { site.request(0s) }
  for n, name in ["A", "B", "C"] { site.give_back(name, (n + 1) * 1s) }
  _ = site.run_until(3s)
  site
}

test "after a burst, the pool shrinks to its minimum" {
  var site = after_a_burst(minimum: 1)
  expect site.run_until(102s) == "101s retire A, 102s retire B"
  expect site.checks.join("") == "ABCABCABC"
  expect site.names.wake_time() == at(123s)
}

test "light work stays on one member, and the others go" {
  var site = after_a_burst(minimum: 0)
  for n in 1..=19 {
    site.request(n * 10s)
    site.give_back("C", n * 10s + 1s)
    retirements = if n == 10 { ", 101s retire A, 102s retire B" } else { "" }
    expect site.run_until(n * 10s + 9s) == "{n * 10s} lend C{retirements}"
  }

  expect site.checks.join("") == "ABABAB"
}

fn brief_pool(minimum: Int = 0, check_after: pool.Interval = 1h) -> Pool<Text> {
  Pool.new(1, Settings { capacity: 3, max_age: 1h, check_after, minimum, idle_limit: 1m })
}

test "a member that can be lent isn't retired for going unused" {
  var names = brief_pool()
  names.give_back(borrow_new(edit names, "a", 0s), at(0s))
  request = names.request(0s, at(2m))
  _ = expect_loan(edit names, request, 2m)
}

test "a member that can be retired isn't checked, even for a waiter" {
  var names = brief_pool(check_after: 30s)
  names.give_back(borrow_new(edit names, "a", 0s), at(0s))
  if each(false, true) { _ = names.request(1m, at(1m)) }
  _ = expect_retire(edit names, "a", 1m)
}

test "a member that reaches the idle limit during a check is retired when it passes" {
  var names = brief_pool(check_after: 50s)
  names.give_back(borrow_new(edit names, "a", 0s), at(0s))
  check = expect_check(edit names, "a", 50s)
  expect_rest(edit names, 70s, until: none)
  names.give_back(check, at(70s))
  _ = expect_retire(edit names, "a", 70s)
}

test "a discarded member goes first, and then isn't counted toward the minimum" {
  var names = brief_pool(minimum: 1)
  a = borrow_new(edit names, "a", 0s)
  b = borrow_new(edit names, "b", 0s)
  names.give_back(a, at(0s))
  names.discard(b)
  _ = expect_retire(edit names, "b", 1m)
  expect_rest(edit names, 1m, until: 1h)
}

test "of members that were last used together, the one that was ordered first goes first" {
  var names = brief_pool(minimum: 1)
  loans = [borrow_new(edit names, "a", 0s), borrow_new(edit names, "b", 0s)]
  for n in each([0, 1], [1, 0]) { names.give_back(loans[n], at(0s)) }
  expect_rest(edit names, 1m - 1us, until: 1m)
  _ = expect_retire(edit names, "a", 1m)
  expect_rest(edit names, 1m, until: 1h)
}
