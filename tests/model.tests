// Compares the pool with a slow model, written from SPEC.md and README.md, that scans plain lists.
import pool { Action, Loan, Pool, Request, Settings, Status, Ticket }
import random
import ./helpers { at }

// All times are whole seconds, and the intervals are short, so that ties are common.
const max_age = 12s
const check_after = 4s
const first_pause = 1s
const longest_pause = 4s

// A member's value in the pool is its position in the model's list, and a waiter's name is too.
// `job` is the position of the action that took the member out.
data Member {
  status: Status?,  // This is none once the member is gone.
  job: Int,
  opened_at: Duration = 0s,
  worked_at: Duration = 0s,
  is_broken: Bool = false,
}

data Waiter { arrived_at: Duration, deadline: Duration, is_waiting: Bool = true }

type Decision = open | check(Int) | lend(Int, Int) | retire(Int) | time_out(Int)

data Model {
  capacity: Int,
  members: List<Member> = [],
  waiters: List<Waiter> = [],
  pause: Duration? = none,
  paused_until: Duration = 0s,
  is_closed: Bool = false,
}

fn Member.is_too_old(self, now: Duration) -> Bool { @is_broken or now - @opened_at >= max_age }

fn Member.due(self) -> Duration {
  if @is_broken { -1s } else { min(@opened_at + max_age, @worked_at + check_after) }
}

fn Model.count(self, status: Status) -> Int { @members.count(member => member.status == status) }

fn Model.size(self) -> Int { @members.count(member => member.status is not none) }

fn Model.waiting(self) -> List<Int> {
  List.filled_by(@waiters.size, n => n).filter(n => @waiters[n].is_waiting)
}

fn Model.decide(self, now: Duration) -> Decision? {
  waiting = @waiting()
  idle = List
    .filled_by(@members.size, n => n)
    .filter(n => @members[n].status == :idle)
    .sorted_by(n => @members[n].due())

  if waiting.first() is some(w) and idle.last() is some(m) and now <= @waiters[w].deadline {
    is_fresh = @waiters[w].arrived_at - @members[m].worked_at < check_after
    if is_fresh and not @members[m].is_too_old(now) { return :lend(w, m) }
  }

  urgent = waiting.sorted_by(w => @waiters[w].deadline).get(0)
  if urgent is some(w) and @waiters[w].deadline < now { return :time_out(w) }
  for m in idle {
    if @is_closed or @members[m].is_too_old(now) { return :retire(m) }
    if now - @members[m].worked_at >= check_after { return :check(m) }
  }

  may_try = @pause is none or (now >= @paused_until and @count(:opening) == 0)
  if may_try and waiting.size > @count(:opening) and @size() < @capacity { return :open }
  if urgent is some(w) and @waiters[w].deadline == now { :time_out(w) } else { none }
}

// Finds the time to wake by trying every second, for longer than any interval or timeout.
fn Model.wake_time(self, now: Duration) -> MonotonicTime? {
  for seconds in 0..20 {
    if @decide(now + seconds * 1s) is not none { return at(now + seconds * 1s) }
  }

  none
}

// A job that the pool has handed out. It's kept after it's reported, so that it can be repeated.
data Job { member: Int, ticket: Ticket, loan: Loan<Int>? = none }

type Report = opened | open_failed | give_back | discard | lost | retired
type Timeout = Int where -1 <= it <= 9

// The numbers pick among earlier requests and jobs. `finish` makes a report that's expected, and
// `report` makes any report at all.
type Step =
  | request(Timeout)
  | cancel(u8)
  | next
  | tick
  | finish(u8, Bool)
  | report(u8, Report)
  | close

type World {
  real: Pool<Int>,
  model: Model,
  now: Duration = 0s,
  requests: List<Request> = [],
  jobs: List<Job> = [],
}

fn World.new(capacity: pool.Capacity) -> World {
  settings = Settings {
    capacity,
    max_age,
    check_after,
    first_retry_pause: first_pause,
    longest_retry_pause: longest_pause,
  }

  World { real: Pool.new(1, settings), model: Model { capacity } }
}

fn World.step(edit self, step: Step) {
  match step {
    :request(seconds) => @request(seconds * 1s)
    :cancel(pick) => if not @requests.is_empty() {
      w = @requests.size - 1 - Int(pick) % @requests.size
      expect @real.cancel(@requests[w]) == @model.waiters[w].is_waiting
      @model.waiters[w].is_waiting = false
    }
    :next => @next()
    :tick => @now += 1s
    :finish(pick, went_well) => @finish(pick, went_well)
    :report(pick, report) => if not @jobs.is_empty() {
      @report(@jobs.size - 1 - Int(pick) % @jobs.size, report)
    }
    :close => {
      expect @real.close() == @model.waiting().map(w => @requests[w])
      for edit waiter in @model.waiters { waiter.is_waiting = false }
      @model.is_closed = true
    }
  }

  // The pool may not have heard the time yet, and then it may name an earlier one for "now".
  expect @real.wake_time().map(time => max(time, at(@now))) == @model.wake_time(@now)
  expect @real.size() == @model.size() and @real.size() <= @model.capacity
  expect @real.waiting() == @model.waiting().size
  for status in Status.all { expect @real.count(status) == @model.count(status) }
}

fn World.request(edit self, timeout: Duration) {
  request = @real.request(timeout, at(@now)) catch _ {
    expect @model.is_closed
    return
  }

  expect not @model.is_closed and not @requests.has(request)
  @requests.push(request)
  @model.waiters.push(Waiter { arrived_at: @now, deadline: @now + timeout })
}

fn World.next(edit self) {
  expected = @model.decide(@now)
  expect @real.next(at(@now)).map(action => @carry_out(action)) == expected
}

// Notes an action in the model, and returns it in the model's terms.
fn World.carry_out(edit self, action: Action<Int>) -> Decision {
  match action {
    :open(ticket) => {
      @model.members.push(Member { status: none, job: 0 })
      @start(Job { member: @model.members.size - 1, ticket }, :opening)
      :open
    }
    :check(loan) => {
      @start(Job { member: loan.member, ticket: loan.ticket, loan }, :checking)
      :check(loan.member)
    }
    :lend(request, loan) => {
      @start(Job { member: loan.member, ticket: loan.ticket, loan }, :lent)
      :lend(@answer(request), loan.member)
    }
    :retire(ticket, member) => {
      @start(Job { member, ticket }, :closing)
      :retire(member)
    }
    :time_out(request) => :time_out(@answer(request))
  }
}

fn World.start(edit self, job: Job, status: Status) {
  @model.members[job.member].status = status
  @model.members[job.member].job = @jobs.size
  @jobs.push(job)
}

fn World.answer(edit self, request: Request) -> Int {
  w = @requests.find(request) else panic("the pool answered a request that nobody made")
  @model.waiters[w].is_waiting = false
  w
}

fn World.finish(edit self, pick: u8, went_well: Bool) {
  busy = @model.members.filter(member => member.status is not none | some(:idle))
  if busy.is_empty() { return }
  member = busy[Int(pick) % busy.size]
  @report(member.job, match member.status {
    some(:opening) => if went_well { :opened } else { :open_failed }
    some(:closing) => :retired
    else => if went_well { :give_back } else { :discard }
  })
}

fn World.report(edit self, number: Int, report: Report) {
  job = @jobs[number]
  if report is :give_back | :discard and job.loan is none { return }
  edit member = @model.members[job.member]
  is_expected = member.job == number and match report {
    :opened | :open_failed => member.status == :opening
    :give_back | :discard | :lost => member.status is some(:lent | :checking)
    :retired => member.status == :closing
  }

  expect is_accepted(edit @real, job, report, at(@now)) == is_expected
  if not is_expected { return }
  member.status = if report is :opened | :give_back | :discard { :idle } else { none }
  member.worked_at = @now
  member.is_broken = report is :discard
  if report is :opened {
    member.opened_at = @now
    @model.pause = none
  } else if report is :open_failed and (@model.pause is none or @now >= @model.paused_until) {
    pause = @model.pause.map(last => min(last * 2, longest_pause)) else first_pause
    @model.pause = pause
    @model.paused_until = @now + pause
  }
}

fn is_accepted(edit real: Pool<Int>, job: Job, report: Report, now: MonotonicTime) -> Bool {
  match report {
    :opened => real.opened(job.ticket, job.member, now) catch _ { return false }
    :open_failed => real.open_failed(job.ticket, now) catch _ { return false }
    :give_back => real.give_back(job.loan else panic("no loan"), now) catch _ { return false }
    :discard => real.discard(job.loan else panic("no loan")) catch _ { return false }
    :lost => real.lost(job.ticket) catch _ { return false }
    :retired => real.retired(job.ticket) catch _ { return false }
  }

  true
}

type SmallCapacity = Int where 1 <= it <= 4

test "the pool agrees with the model" (capacity: SmallCapacity, steps: List<Step>) {
  var world = World.new(capacity)
  for step in steps { world.step(step) }
}

// Generated lists tend to close the pool before any member has grown old, so these runs are longer.
test "the pool agrees with the model in long runs, and then shuts down completely" {
  for seed in 0..40 {
    var rng = random.new(u64(seed)), world = World.new(1 + seed % 4)
    for _ in 0..600 {
      world.step(match rng.below(20) {
        0..=1 => :request(rng.below(11) - 1)
        2 => :cancel(u8(rng.below(4)))
        3..=5 => :tick
        6..=9 => :finish(u8(rng.below(4)), rng.below(4) > seed % 3)
        10 => :report(u8(rng.below(6)), Report.all[rng.below(Report.all.size)])
        else => :next
      })
    }

    world.step(:close)
    for _ in 0..12 {
      world.step(:finish(0, true))
      world.step(:next)
    }

    expect world.real.size() == 0
  }
}
