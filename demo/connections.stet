// Lets tasks share a pool of connections to a database.
//
// Clients call `with_connection`, and one task runs `look_after_pool` beside them. Any task may
// call `follow_share` to change the capacity. To pool something of your own, start from this file
// and change `Connection` and what calls `Database`.
import pool { CapacityRefused, Closed, Loan, Pool, Request, Settings, Ticket }
import tasks

pub port Database {
  connect() within 1s -> connected(Int) | refused
  query(session: Int, text: Str) within 1s -> done | broken
  disconnect(session: Int) within 1s -> done
}

pub unique type Connection { pub readonly session: Int }

type Job = open(Ticket) | check(Loan<Connection>) | retire(Ticket, Connection)
type Answer = served(Loan<Connection>) | turned_away
pub type Trouble = no_connection | broken

const changed = tasks.Notify.new()  // This wakes the pool's tasks.

// Tasks share the pool through this port. Each method runs with no other task in between.
pub shared port Connections = Desk {
  request,
  take_answer,
  withdraw,
  opened,
  finish_loan,
  retired,
  give_up,
  capacity,
  step_down,
  close,
  next_job,
  wake,
  time_to_wake,
  is_done,
}

pub type Desk {
  books: Pool<Connection>,
  bells: Map<Request, tasks.Notify> = Map(),  // Each waiter has one, so an answer wakes no other.
  answers: Map<Request, Answer> = Map(),
  jobs: Deque<Job> = Deque(),
}

pub fn new_desk(settings: Settings) -> Desk {
  Desk { books: Pool.new(Random.below(1 << 62), settings) }
}

fn Desk.request(edit self, timeout: Duration, bell: tasks.Notify) -> Request fails Closed {
  now = Clock.monotonic()
  request = @books.request(timeout, now)
  @bells[request] = bell
  @follow_up(now)
  request
}

fn Desk.take_answer(edit self, request: Request) -> Answer? { @answers.swap_remove(request) }

// Every request ends here. A client that stopped waiting may have just been served, and then its
// loan has to go back.
fn Desk.withdraw(edit self, request: Request) {
  _ = @books.cancel(request)
  _ = @bells.swap_remove(request)
  if @take_answer(request) is some(:served(loan)) { @finish_loan(loan, works: true) }
}

fn Desk.opened(edit self, ticket: Ticket, take connection: Connection?) {
  now = Clock.monotonic()
  match take connection {
    some(member) => @books.opened(ticket, member, now)
    none => @books.open_failed(ticket, now)
  } catch _ {
    panic("each open is reported once")
  }

  @follow_up(now)
}

fn Desk.finish_loan(edit self, take loan: Loan<Connection>, works: Bool) {
  now = Clock.monotonic()
  {
    if works { @books.give_back(loan, now) } else { @books.discard(loan) }
  } catch _ {
    panic("a loan that can't be copied comes back once")
  }

  @follow_up(now)
}

fn Desk.retired(edit self, ticket: Ticket) {
  @books.retired(ticket) catch _ { panic("each retirement is reported once") }
  @follow_up(Clock.monotonic())
}

// Reports the worst about a loan or a job. The pool accepts the one report that fits the ticket, or
// none if the ticket has been reported already.
fn Desk.give_up(edit self, ticket: Ticket) {
  now = Clock.monotonic()
  @books.lost(ticket) catch _ {}
  @books.open_failed(ticket, now) catch _ {}
  @books.retired(ticket) catch _ {}
  @follow_up(now)
}

fn Desk.capacity(self) -> Int { @books.capacity() }

fn Desk.step_down(edit self, capacity: Int) fails CapacityRefused {
  @books.step_down(capacity)
  @follow_up(Clock.monotonic())
}

fn Desk.close(edit self) {
  for request in @books.close() { @answer(request, :turned_away) }
  @follow_up(Clock.monotonic())
}

fn Desk.next_job(edit self) -> Job? { @jobs.pop_front() }

fn Desk.wake(edit self) { @follow_up(Clock.monotonic()) }

// Answers whoever can be answered, and queues the jobs that take time. Each report does this at its
// own time. If that were left to the pool's tasks, a deadline could pass first, and a client would
// be turned away beside an idle connection.
fn Desk.follow_up(edit self, now: MonotonicTime) {
  while @books.next(now) is some(action) {
    match take action {
      :open(ticket) => @jobs.push_back(:open(ticket))
      :check(loan) => @jobs.push_back(:check(loan))
      :retire(ticket, connection) => @jobs.push_back(:retire(ticket, connection))
      :lend(request, loan) => @answer(request, :served(loan))
      :time_out(request) => @answer(request, :turned_away)
    }
  }

  changed.wake_all()
}

fn Desk.answer(edit self, request: Request, take answer: Answer) {
  @answers[request] = answer
  @bells[request].wake_all()
}

fn Desk.time_to_wake(self) -> Duration {
  @books.wake_time().map(time => time - Clock.monotonic()) else forever
}

fn Desk.is_done(self) -> Bool { @books.is_closed and @books.size() == 0 }

// Does the pool's jobs side by side, until it has been closed and is empty. Stop it by
// `Connections.close`, since canceling it leaves the connections open. Start it before any client
// comes, so that it can open the minimum.
pub fn look_after_pool() {
  _ = tasks.all(keep_time, () => tasks.workers(wait_for_job, do_job))
}

// Wakes the pool when it asks. This can't be left to `wait_for_job`, which isn't called while all
// the workers are busy.
fn keep_time() {
  while not tasks.is_canceled() and not Connections.is_done() {
    if changed.wait(Connections.time_to_wake()) is not :woke { Connections.wake() }
  }
}

fn wait_for_job() -> tasks.Next<Job> {
  while not tasks.is_canceled() and not Connections.is_done() {
    if Connections.next_job() is some(job) { return :ok(job) }
    _ = changed.wait()
  }

  :done
}

// A task can be stopped by its own panic, by one beside it or by a limit. So it makes one of these
// as soon as it has a ticket or a request, and their cleanups tell the pool.
unique type Place { ticket: Ticket } cleanup Connections.give_up(ticket)
unique type PlaceInLine { request: Request } cleanup Connections.withdraw(request)

// Dropping a Connection doesn't close it. It can't have a cleanup that waits, since it's kept in
// shared state, so this closes one whose borrower is stopped.
unique type InUse { session: Int } cleanup Database.disconnect(session)

fn do_job(take job: Job) {
  match take job {
    :open(ticket) => {
      _place = Place { ticket }
      Connections.opened(ticket, connect())
    }
    :check(loan) => {
      _ = use_loan(loan, (edit connection) => Database.query(connection.session, "ping") is :done)
    }
    :retire(ticket, connection) => {
      _place = Place { ticket }
      _ = Database.disconnect(connection.session)
      Connections.retired(ticket)
    }
  }
}

// A session that comes after the time limit may not be ready, so it's closed.
fn connect() -> Connection? {
  match Database.connect() {
    :connected(session) => return Connection { session }
    :cut_short(:connected(session)) => _ = as_cleanup(() => Database.disconnect(session))
    else => {}
  }

  none
}

// Calls `work` with a connection, which is used again only if `work` returns true.
pub fn with_connection(timeout: Duration, work: fn(edit Connection) -> Bool) {
  bell = tasks.Notify.new()
  request = Connections.request(timeout, bell)
  _place = PlaceInLine { request }
  :ok(:served(loan)) =
    bell.wait_for_item(() => Connections.take_answer(request)) else fail Trouble.no_connection

  if not use_loan(loan, work) { fail Trouble.broken }
}

// Calls `work` with a loan's connection, reports the loan, and returns whether it works.
fn use_loan(take loan: Loan<Connection>, work: fn(edit Connection) -> Bool) -> Bool {
  // The newest cleanup runs first, so the connection is closed before its place is freed.
  _place = Place { ticket: loan.ticket }
  in_use = InUse { session: loan.member.session }
  works = work(edit loan.member)
  Connections.finish_loan(loan, works)
  in_use.cancel_cleanup()
  works
}

// Takes this server's share of the database as the capacity, and returns false if that's refused.
// If the pool has more connections than that, it closes the extra ones as they become idle.
pub fn follow_share(share: Int) -> Bool {
  Connections.step_down(share) catch reason {
    Log.line("the capacity is {Connections.capacity()}, not {share}: {reason}")
    return false
  }

  true
}
