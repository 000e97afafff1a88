// Laws about whole histories of calls. This file is only here for its proofs, and the package's
// users can't import it.

import ./pool { Action, Loan, Pool, Request, Ticket }

// Any call that changes a pool, with any arguments. `now` needn't even move forward.
pub data Call { kind: Kind, now: MonotonicTime }

pub type Kind =
  | request(Duration)
  | cancel(Request)
  | opened(Ticket, Int)
  | open_failed(Ticket)
  | give_back(Loan<Int>)
  | discard(Loan<Int>)
  | lost(Ticket)
  | retired(Ticket)
  | set_capacity(Int)
  | step_down(Int)
  | close
  | next

// Rule 3: once a loan has been given back, that's refused a second time, whatever comes between.
pub fn is_repeat_refused(
  edit books: Pool<Int>,
  loan: Loan<Int>,
  calls: [Call],
  first_time: MonotonicTime,
  second_time: MonotonicTime,
) -> Bool {
  claim result

  books.give_back(loan, first_time) catch _ { return true }
  for call in calls {
    invariant books.has_used(loan.ticket)

    _ = make(edit books, call) catch _ { continue }
  }

  books.give_back(loan, second_time) catch _ { return true }
  false
}

// Rule 2: until a borrower's loan is reported, its member isn't lent, checked or retired, and the
// loan stays good.
pub fn is_left_with_borrower(edit books: Pool<Int>, now: MonotonicTime, calls: [Call]) -> Bool {
  claim result

  some(:lend(_, loan)) = books.next(now) else return true
  for call in calls {
    invariant books.is_on_loan(loan.ticket)

    if ends_loan(call.kind, loan.ticket) { return true }
    action = make(edit books, call) catch _ { continue }
    if action is some(given) and member_of(given) == loan.ticket.member_id { return false }
  }

  books.give_back(loan, now) catch _ { return false }
  true
}

// Rule 5: if a member comes back too old, then the next thing that happens to it is its retirement.
pub fn is_retired_when_old(
  edit books: Pool<Int>,
  loan: Loan<Int>,
  now: MonotonicTime,
  calls: [Call],
) -> Bool {
  claim if (old books).is_too_old(loan.ticket, now) { result }

  spec was_too_old = books.is_too_old(loan.ticket, now)
  books.give_back(loan, now) catch _ { return true }
  for call in calls {
    invariant if was_too_old { books.awaits_retirement(loan.ticket) }

    action = make(edit books, call) catch _ { continue }
    if action is some(given) and member_of(given) == loan.ticket.member_id {
      return given is :retire(_, _)
    }
  }

  true
}

// A later request never equals an earlier one, so canceling the earlier one leaves it in line.
pub fn is_later_request_safe(
  edit books: Pool<Int>,
  timeouts: (Duration, Duration),
  times: (MonotonicTime, MonotonicTime),
  calls: [Call],
) -> Bool {
  claim result

  earlier = books.request(timeouts.0, times.0) catch _ { return true }
  for call in calls {
    invariant books.has_issued(earlier)

    _ = make(edit books, call) catch _ { continue }
  }

  later = books.request(timeouts.1, times.1) catch _ { return true }
  _ = books.cancel(earlier)
  later != earlier and books.cancel(later)
}

// Once a request has been answered, it's never answered again, and canceling it does nothing.
pub fn is_answered_once(edit books: Pool<Int>, now: MonotonicTime, calls: [Call]) -> Bool {
  claim result

  request = request_of(books.next(now)) else return true
  for call in calls {
    invariant books.is_done_with(request)

    action = make(edit books, call) catch _ { continue }
    if request_of(action) == request { return false }
  }

  not books.cancel(request) and not books.close().has(request)
}

// If a pool has room, and its members are all out, a lone request makes it open another. If that's
// reported by the deadline, the request gets it.
pub fn is_lone_waiter_served(
  edit books: Pool<Int>,
  member: Int,
  asked_at: MonotonicTime,
  opened_at: MonotonicTime,
  deadline: MonotonicTime,
) -> Bool {
  claim if (old books).needs_new_member(asked_at)
      and asked_at <= opened_at <= deadline
      and opened_at < MonotonicTime.distant_future() {
    result
  }

  spec applies = books.needs_new_member(asked_at)
    and asked_at <= opened_at <= deadline
    and opened_at < MonotonicTime.distant_future()
  prove if applies {
    every other: Request { not books.is_waiting(other) }
  }

  request = books.request(deadline - asked_at, asked_at) catch _ { return false }
  prove if applies {
    every other: Request { books.is_waiting(other) == (other == request) }
  }

  prove if applies { books.waiter(request)?.deadline == deadline }
  some(:open(ticket)) = books.next(asked_at) else return false
  prove if applies { books.has_no_idle_member() }
  books.opened(ticket, member, opened_at) catch _ { return false }
  prove if applies {
    every other: Request { books.is_waiting(other) == (other == request) }
  }

  prove if applies { books.waiter(request)?.deadline == deadline }
  prove if applies { not books.has_no_idle_member() }
  prove if applies { not books.is_too_old(ticket, opened_at) }
  action = books.next(opened_at)
  prove if applies { action is not none }
  prove if applies { action is not some(:open(_)) }
  prove if applies { action is not some(:time_out(_)) }
  prove if applies { action is not some(:check(_)) }
  prove if applies { action is not some(:retire(_, _)) }
  action is some(:lend(served, loan)) and served == request and loan.member == member
}

fn make(edit books: Pool<Int>, call: Call) -> Action<Int>? {
  claim every ticket: Ticket {
    if (old books).has_used(ticket) { books.has_used(ticket) }
  }

  claim every ticket: Ticket {
    if (old books).is_on_loan(ticket) and not ends_loan(call.kind, ticket) {
      books.is_on_loan(ticket)
        and not (succeeds and result is some(action) and member_of(action) == ticket.member_id)
    }
  }

  claim every ticket: Ticket {
    if (old books).awaits_retirement(ticket) {
      if succeeds and result is some(action) and member_of(action) == ticket.member_id {
        action is :retire(_, _)
      } else {
        books.awaits_retirement(ticket)
      }
    }
  }

  claim every request: Request {
    if (old books).has_issued(request) { books.has_issued(request) }
  }

  claim every request: Request {
    if (old books).is_done_with(request) {
      books.is_done_with(request) and (fails or request_of(result) != request)
    }
  }

  match call.kind {
    :request(timeout) => _ = books.request(timeout, call.now)
    :cancel(request) => _ = books.cancel(request)
    :opened(ticket, member) => books.opened(ticket, member, call.now)
    :open_failed(ticket) => books.open_failed(ticket, call.now)
    :give_back(loan) => books.give_back(loan, call.now)
    :discard(loan) => books.discard(loan)
    :lost(ticket) => books.lost(ticket)
    :retired(ticket) => books.retired(ticket)
    :set_capacity(capacity) => books.set_capacity(capacity)
    :step_down(capacity) => books.step_down(capacity)
    :close => _ = books.close()
    :next => return books.next(call.now)
  }

  none
}

fn ends_loan(kind: Kind, ticket: Ticket) -> Bool {
  match kind {
    :give_back(loan) | :discard(loan) => loan.ticket == ticket
    :lost(reported) => reported == ticket
    else => false
  }
}

fn member_of(action: Action<Int>) -> Int? {
  match action {
    :open(ticket) | :retire(ticket, _) => ticket.member_id
    :check(loan) | :lend(_, loan) => loan.ticket.member_id
    :time_out(_) => none
  }
}

fn request_of(action: Action<Int>?) -> Request? {
  if action is some(:lend(request, _) | :time_out(request)) { request } else { none }
}
