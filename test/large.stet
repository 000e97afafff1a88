// Takes a million waiters through a pool of 100,000 members, warms, shrinks and renews another as
// large, takes a third's capacity up to that and down again, steps a fourth down, and times a small
// pool's round trip. A step that scanned the members or the waiters would make this run for hours.
import pool { Loan, Pool, Settings }

const capacity = 100_000
const waiters = 1_000_000
const round_trips = 1_000_000

fn run_crowd(start: MonotonicTime) {
  var books = Pool<Int>.new(1, Settings { capacity, max_age: 2s, check_after: 1s })
  var loans = List<Loan<Int>>(), now = start, served = 0, late = 0, canceled = 0, last_served = -1

  // The deadlines are scattered over 10 seconds.
  requests = List.filled_by(waiters, n => books.request((n * 7919 % 10_000) * 1ms, now))
  positions = Map.of_pairs(List.filled_by(waiters, n => (requests[n], n)))
  for n in 0..waiters by 10 { canceled += Int(books.cancel(requests[n])) }

  while books.waiting() > 0 or books.size() > 0 {
    while books.next(now) is some(action) {
      match action {
        :open(ticket) => books.opened(ticket, ticket.member_id, now)
        :check(loan) => books.give_back(loan, now)
        :lend(request, loan) => {
          if positions[request] <= last_served { panic("a waiter was served out of order") }
          last_served = positions[request]
          served += 1
          loans.push(loan)
        }
        :retire(ticket, _) => books.retired(ticket)
        :time_out(_) => late += 1
      }

      if books.size() > capacity { panic("the pool is over capacity") }
    }

    now += 1s
    while loans.pop() is some(loan) { books.give_back(loan, now) }
  }

  if served + late + canceled != waiters { panic("a waiter was forgotten") }
  Console.print("{served} served, {late} timed out and {canceled} canceled")
}

// The jobs and loans that a pool gave out at one instant.
data Work { opens: Int = 0, checks: Int = 0, retirements: Int = 0, loans: List<Loan<Int>> = [] }

// Does each job on the spot, for as long as the pool asks to be woken.
fn do_work(edit books: Pool<Int>, now: MonotonicTime) -> Work {
  var work = Work {}
  while books.wake_time() is some(time) and time <= now {
    match books.next(now) else panic("the pool was woken for nothing") {
      :open(ticket) => {
        work.opens += 1
        books.opened(ticket, 0, now)
      }
      :check(loan) => {
        work.checks += 1
        books.give_back(loan, now)
      }
      :retire(ticket, _) => {
        work.retirements += 1
        books.retired(ticket)
      }
      :lend(_, loan) => work.loans.push(loan)
      :time_out(_) => panic("a waiter timed out beside an idle member")
    }
  }

  work
}

fn borrow(edit books: Pool<Int>, count: Int, now: MonotonicTime) -> Work {
  for _ in 0..count { _ = books.request(0s, now) }
  do_work(edit books, now)
}

fn run_upkeep(start: MonotonicTime) {
  half = capacity / 2
  settings = Settings { capacity, max_age: 5m, minimum: half, idle_limit: 1m, renewal_lead: 1m }
  var books = Pool<Int>.new(3, settings)
  if do_work(edit books, start).opens != half { panic("the pool didn't start warm") }

  // Half of the members are used later than the rest, and so are checked later.
  for n, loan in borrow(edit books, capacity, start).loans {
    books.give_back(loan, start + if n < half { 0s } else { 10s })
  }

  if do_work(edit books, start + 30s).checks != half { panic("a check was missed") }

  // The more recently used half is now due for a check, and every waiter has to pass over it.
  rush = borrow(edit books, half, start + 40s)
  if rush.loans.size != half or rush.checks != half { panic("the wrong members were lent") }
  for loan in rush.loans { books.give_back(loan, start + 40s) }

  if do_work(edit books, start + 2m).retirements != half { panic("the pool didn't shrink") }
  renewal = do_work(edit books, start + 4m)
  if renewal.opens != half or renewal.retirements != half { panic("the pool wasn't renewed") }
}

fn run_changes(start: MonotonicTime) {
  var books = Pool<Int>.new(4, Settings { capacity: 1, max_age: 1h })
  for _ in 0..2 * capacity { _ = books.request(1m, start) }
  var loans = do_work(edit books, start).loans
  for share in 2..=capacity {
    books.set_capacity(share)
    work = do_work(edit books, start)
    if work.opens != 1 or work.loans.size != 1 { panic("new room wasn't used") }
    loans.append(work.loans)
  }

  for share in reverse 1..capacity {
    books.lost(loans[share].ticket)
    books.set_capacity(share)
    if do_work(edit books, start).opens != 0 { panic("room that was given up was used") }
  }

  if books.waiting() != capacity { panic("a waiter lost its place") }
}

fn run_step_down(start: MonotonicTime) {
  half = capacity / 2
  var books = Pool<Int>.new(5, Settings { capacity, max_age: 1h })
  loans = borrow(edit books, capacity, start).loans
  for loan in loans[..half] { books.give_back(loan, start) }
  for _ in 0..capacity { _ = books.request(1m, start) }

  books.step_down(1)
  if do_work(edit books, start).retirements != half { panic("an idle member was kept") }
  for loan in loans[half + 1..] {
    books.give_back(loan, start)
    work = do_work(edit books, start)
    if work.retirements != 1 or work.opens != 0 { panic("the pool didn't step down") }
  }

  if books.capacity() != 1 { panic("the capacity didn't follow the size") }
  if books.waiting() != capacity { panic("a waiter lost its place") }
}

fn run_round_trips(start: MonotonicTime) {
  var books = Pool<Int>.new(2, Settings { capacity: 16, max_age: 1h }), served = 0
  for n in 0..round_trips {
    now = start + n * 1us
    _ = books.request(1s, now)
    while books.next(now) is some(action) {
      match action {
        :open(ticket) => books.opened(ticket, 0, now)
        :lend(_, loan) => {
          served += 1
          books.give_back(loan, now)
        }
        :check(_) | :retire(_, _) | :time_out(_) => panic("nothing is due within a second")
      }
    }
  }

  if served != round_trips { panic("a request wasn't served") }
}

fn main() {
  start = Clock.monotonic()
  run_crowd(start)
  after_crowd = Clock.monotonic()
  run_upkeep(after_crowd)
  after_upkeep = Clock.monotonic()
  run_changes(after_upkeep)
  run_step_down(after_upkeep)
  after_changes = Clock.monotonic()
  run_round_trips(after_changes)
  Console.print("the crowd took {after_crowd - start}")
  Console.print("the upkeep took {after_upkeep - after_crowd}")
  Console.print("the changes of capacity took {after_changes - after_upkeep}")
  Console.print("{round_trips} round trips took {Clock.monotonic() - after_changes}")
}
