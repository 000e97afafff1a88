// Takes a million waiters through a pool of 100,000 members, and times a small pool's round trip.
// A step that scanned the members or the waiters would make this run for hours.
import pool { Loan, Pool, Settings }

const capacity = 100_000
const waiters = 1_000_000
const round_trips = 1_000_000

fn run_crowd(start: MonotonicTime) {
  var books = Pool<Int>.new(1, Settings { capacity, max_age: 2s, check_after: 1s })
  var loans = List<Loan<Int>>(), now = start, served = 0, late = 0, canceled = 0, last_served = -1

  // The deadlines are scattered over 10 seconds.
  requests = List.filled_by(waiters, n => books.request((n * 7919 % 10_000) * 1ms, now))
  positions = Map.of_pairs(List.filled_by(waiters, n => (requests[n], n)))
  for n in 0..waiters by 10 { canceled += Int(books.cancel(requests[n])) }

  while books.waiting() > 0 or books.size() > 0 {
    while books.next(now) is some(action) {
      match action {
        :open(ticket) => books.opened(ticket, ticket.member_id, now)
        :check(loan) => books.give_back(loan, now)
        :lend(request, loan) => {
          if positions[request] <= last_served { panic("a waiter was served out of order") }
          last_served = positions[request]
          served += 1
          loans.push(loan)
        }
        :retire(ticket, _) => books.retired(ticket)
        :time_out(_) => late += 1
      }

      if books.size() > capacity { panic("the pool is over capacity") }
    }

    now += 1s
    while loans.pop() is some(loan) { books.give_back(loan, now) }
  }

  if served + late + canceled != waiters { panic("a waiter was forgotten") }
  Console.print("{served} served, {late} timed out and {canceled} canceled")
}

fn run_round_trips(start: MonotonicTime) {
  var books = Pool<Int>.new(2, Settings { capacity: 16, max_age: 1h }), served = 0
  for n in 0..round_trips {
    now = start + n * 1us
    _ = books.request(1s, now)
    while books.next(now) is some(action) {
      match action {
        :open(ticket) => books.opened(ticket, 0, now)
        :lend(_, loan) => {
          served += 1
          books.give_back(loan, now)
        }
        :check(_) | :retire(_, _) | :time_out(_) => panic("nothing is due within a second")
      }
    }
  }

  if served != round_trips { panic("a request wasn't served") }
}

fn main() {
  start = Clock.monotonic()
  run_crowd(start)
  middle = Clock.monotonic()
  run_round_trips(middle)
  Console.print("the crowd took {middle - start}")
  Console.print("{round_trips} round trips took {Clock.monotonic() - middle}")
}
