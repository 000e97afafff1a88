// Shorthand for tests that script a pool of names.
import pool { Loan, Pool, Request, Settings, Ticket }

pub fn at(elapsed: Duration) -> MonotonicTime { MonotonicTime.distant_past() + 24h + elapsed }

pub fn new_pool(capacity: pool.Capacity, id: Int = 1) -> Pool<Text> {
  Pool.new(id, Settings { capacity, max_age: 1h, check_after: 10m })
}

pub fn expect_open(edit names: Pool<Text>, now: Duration) -> Ticket {
  some(:open(ticket)) = names.next(at(now)) else panic("expected an open")
  ticket
}

pub fn expect_loan(edit names: Pool<Text>, request: Request, now: Duration) -> Loan<Text> {
  some(:lend(served, loan)) = names.next(at(now)) else panic("expected a loan")
  expect served == request
  loan
}

pub fn expect_check(edit names: Pool<Text>, name: Str, now: Duration) -> Loan<Text> {
  some(:check(loan)) = names.next(at(now)) else panic("expected a check")
  expect loan.member == name
  loan
}

pub fn expect_retire(edit names: Pool<Text>, name: Str, now: Duration) -> Ticket {
  some(:retire(ticket, member)) = names.next(at(now)) else panic("expected a retirement")
  expect member == name
  ticket
}

pub fn expect_time_out(edit names: Pool<Text>, request: Request, now: Duration) {
  some(:time_out(late)) = names.next(at(now)) else panic("expected a timeout")
  expect late == request
}

// Expects nothing to do now, and nothing until `until`.
pub fn expect_rest(edit names: Pool<Text>, now: Duration, until: Duration?) {
  expect names.next(at(now)) is none
  expect names.wake_time() == until.map(elapsed => at(elapsed))
}

// Makes a request that finds no idle member, and opens one for it.
pub fn borrow_new(edit names: Pool<Text>, name: Str, now: Duration) -> Loan<Text> {
  request = names.request(1m, at(now))
  names.opened(expect_open(edit names, now), name, at(now))
  expect_loan(edit names, request, now)
}
