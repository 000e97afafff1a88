import pool { Pool, Settings }
import ./helpers { at, borrow_new, expect_loan, expect_open, expect_rest, new_pool }

test "a repeated return is refused, even once the member has been lent again" {
  var names = new_pool(1)
  first = borrow_new(edit names, "a", 0s)
  names.give_back(first, at(1s))
  expect names.give_back(first, at(1s)) fails :loan(_)

  request = names.request(1m, at(2s))
  second = expect_loan(edit names, request, 2s)
  _ = names.request(1m, at(2s))

  // Not even the time is taken from a refused report, or the waiter would time out.
  expect names.give_back(first, at(5h)) fails :loan(_)
  expect_rest(edit names, 2s, until: 62s)
  names.give_back(second, at(3s))
}

test "another pool's loans and requests are unknown" {
  var ours = new_pool(1, id: 1), theirs = new_pool(1, id: 2)
  _ = borrow_new(edit ours, "a", 0s)
  loan = borrow_new(edit theirs, "b", 0s)
  expect ours.give_back(loan, at(0s)) fails :loan(_)
  _ = ours.request(1m, at(0s))
  expect not ours.cancel(theirs.request(1m, at(0s)))
}

test "a ticket is only good for its own kind of report" {
  var names = new_pool(2)
  loan = borrow_new(edit names, "a", 0s)
  expect names.opened(loan.ticket, "b", at(0s)) fails :member("b")
  expect names.open_failed(loan.ticket, at(0s)) fails :ticket(_)
  expect names.retired(loan.ticket) fails :ticket(_)
  _ = names.request(1m, at(0s))
  expect names.retired(expect_open(edit names, 0s)) fails :ticket(_)
  expect names.size() == 2
}

test "every refusal hands back the loan, member or ticket that was passed" {
  var ours = new_pool(1, id: 1), theirs = new_pool(1, id: 2)
  held = borrow_new(edit ours, "a", 0s)
  ours.give_back(held, at(0s))
  loan = if each(false, true) { held } else { borrow_new(edit theirs, "b", 0s) }
  ticket = loan.ticket

  expect ours.give_back(loan, at(0s)) fails :loan(back) and back == loan
  expect ours.discard(loan) fails :loan(back) and back == loan
  expect ours.opened(ticket, "c", at(0s)) fails :member("c")
  expect ours.open_failed(ticket, at(0s)) fails :ticket(back) and back == ticket
  expect ours.lost(ticket) fails :ticket(back) and back == ticket
  expect ours.retired(ticket) fails :ticket(back) and back == ticket
}

unique type Socket { number: Int }

test "a member that can't be copied is pooled, and is handed back if it's refused" {
  var sockets = Pool<Socket>.new(1, Settings { capacity: 1, max_age: 1h })
  _ = sockets.request(1m, at(0s))
  some(:open(ticket)) = sockets.next(at(0s)) else panic("expected an open")
  sockets.opened(ticket, Socket { number: 3 }, at(0s))

  var handed_back: Int? = none
  sockets.opened(ticket, Socket { number: 4 }, at(0s)) catch e {
    if e is :member(socket) { handed_back = socket.number }
  }

  expect handed_back == 4
  expect sockets.next(at(0s)) is some(:lend(_, loan)) and loan.member.number == 3
}

test "a loan that can't be copied survives a refusal, and can go back to its own pool" {
  settings = Settings { capacity: 1, max_age: 1h }
  var ours = Pool<Socket>.new(1, settings), theirs = Pool<Socket>.new(2, settings)
  _ = ours.request(1m, at(0s))
  some(:open(ticket)) = ours.next(at(0s)) else panic("expected an open")
  ours.opened(ticket, Socket { number: 3 }, at(0s))
  some(:lend(_, loan)) = ours.next(at(0s)) else panic("expected a loan")

  {
    if each(false, true) { theirs.give_back(loan, at(0s)) } else { theirs.discard(loan) }
  } catch e {
    :loan(back) = take e else panic("expected the loan back")
    ours.give_back(back, at(0s))
  }

  expect ours.next(at(1h)) is some(:retire(_, socket)) and socket.number == 3
}

fn report_twice(edit names: Pool<Text>, loan: pool.Loan<Text>) {
  names.lost(loan.ticket)
  names.give_back(loan, at(0s))
}

test "one function can pass on the refusals of different reports" {
  var names = new_pool(1)
  loan = borrow_new(edit names, "a", 0s)
  expect report_twice(edit names, loan) fails :loan(_)
  expect report_twice(edit names, loan) fails :ticket(_)
}
