// The claims say that each step is allowed. This tests that the steps come to an end.
import pool { Pool, Settings }
import ./helpers { at }

// Times and intervals are drawn from the ends of their ranges, as well as from the middle.
table Time    | value: MonotonicTime {
  first       | MonotonicTime.distant_past()
  usual       | at(0s)
  later       | at(1h)
  almost_last | MonotonicTime.distant_future() - 1us
  last        | MonotonicTime.distant_future()
}

table Length | value: pool.Interval {
  shortest   | 1us
  usual      | 1m
  longest    | Duration.from_seconds(Int.max_value())
}

type Few = Int where 1 <= it <= 3

// Some requests that are made together. A timeout of none stands for 0.
data Round { time: Time, requests: Few, timeout: Length?, opens_work: Bool, members_work: Bool }

test "a caller that does each job on the spot soon has nothing left to do" (
  capacity: Few,
  max_age: Length,
  check_after: Length,
  pause: Length,
  minimum: Few?,
  idle_limit: Length,
  renewal_lead: Length?,
  rounds: List<Round>,
) {
  var books = Pool<Int>.new(1, Settings {
    capacity,
    max_age: max_age.value,
    check_after: check_after.value,
    first_retry_pause: pause.value,
    longest_retry_pause: pause.value,
    minimum: min(minimum else 0, capacity),
    idle_limit: idle_limit.value,
    renewal_lead: min(renewal_lead?.value else 0s, max_age.value - 1us),
  })

  for round in rounds {
    for _ in 0..round.requests {
      _ = books.request(round.timeout?.value else 0s, round.time.value)
    }

    work_until_rest(edit books, round)

    // Anyone who is left is waiting for a pause to end, and the pool will wake for them.
    expect books.waiting() == 0 or books.wake_time() is some(time) and time > round.time.value

    // Nor does it ask to be woken for nothing.
    if books.wake_time() is some(time) { expect time > round.time.value }
  }
}

fn work_until_rest(edit books: Pool<Int>, round: Round) {
  now = round.time.value

  // At worst, each member is checked and retired, and each waiter's is opened, lent and retired.
  // Then the minimum is made up, and with a renewal lead each member may be replaced too.
  renewals = if books.settings.renewal_lead > 0s { books.size() } else { 0 }
  for _ in 0..=2 * books.size() + 3 * books.waiting() + books.settings.minimum + renewals {
    match books.next(now) else return {
      :open(ticket) if round.opens_work => books.opened(ticket, 0, now)
      :open(ticket) => books.open_failed(ticket, now)
      :check(loan) | :lend(_, loan) if round.members_work => books.give_back(loan, now)
      :check(loan) | :lend(_, loan) => books.discard(loan)
      :retire(ticket, _) => books.retired(ticket)
      :time_out(_) => {}
    }
  }

  panic("the pool keeps finding work to do")
}
