// Compares the pool with a slow model, written from SPEC.md and README.md, that scans plain lists.
import pool { Action, CapacityRefused, Loan, Pool, Request, Settings, Status, Ticket }
import random
import ./helpers { at }

// All times are whole seconds, and the intervals are short, so that ties are common.
fn usual_settings(capacity: pool.Capacity) -> Settings {
  Settings {
    capacity,
    max_age: 12s,
    check_after: 4s,
    first_retry_pause: 1s,
    longest_retry_pause: 4s,
  }
}

// A member's value in the pool is its position in the model's list, and a waiter's name is too.
// `job` is the position of the action that took the member out.
data Member {
  status: Status?,  // This is none once the member is gone.
  job: Int,
  opened_at: Duration = 0s,
  worked_at: Duration = 0s,
  used_at: Duration = 0s,
  is_broken: Bool = false,
}

data Waiter { arrived_at: Duration, deadline: Duration, is_waiting: Bool = true }

type Decision = open | check(Int) | lend(Int, Int) | retire(Int) | time_out(Int)

data Model {
  settings: Settings,
  // The latest time in any call that wasn't refused. Before the first, it's the earliest there is.
  clock: Duration = MonotonicTime.distant_past() - at(0s),
  members: List<Member> = [],
  waiters: List<Waiter> = [],
  pause: Duration? = none,
  paused_until: Duration = 0s,
  is_closed: Bool = false,
  stepping_to: Int? = none,
}

fn Model.expiry(self, m: Int) -> Duration {
  if @members[m].is_broken { -forever } else { @members[m].opened_at + @settings.max_age }
}

fn Model.check_time(self, m: Int) -> Duration { @members[m].worked_at + @settings.check_after }

// Notes a time that has been reported, and returns the time that it counts as.
fn Model.hear(edit self, time: Duration) -> Duration {
  @clock = max(@clock, time)
  @clock
}

fn Model.count(self, status: Status) -> Int { @members.count(member => member.status == status) }

fn Model.in_service(self) -> Int { @count(:idle) + @count(:lent) + @count(:checking) }

fn Model.size(self) -> Int { @members.count(member => member.status is not none) }

fn Model.waiting(self) -> List<Int> {
  List.filled_by(@waiters.size, n => n).filter(n => @waiters[n].is_waiting)
}

fn Model.decide(self, now: Duration) -> Decision? {
  waiting = @waiting()

  // Sorts are stable, so ties stay in the order of the opens.
  idle = List.filled_by(@members.size, n => n).filter(n => @members[n].status == :idle)
  by_age = idle.sorted_by(m => @expiry(m))
  by_use = idle.sorted_by(m => @members[m].used_at)

  if @stepping_to is some(number) and @in_service() > number and not idle.is_empty() {
    return :retire(if now >= @expiry(by_age[0]) { by_age[0] } else { by_use[0] })
  }

  if waiting.first() is some(w) and now <= @waiters[w].deadline {
    for m in by_use.reversed() {
      if @waiters[w].arrived_at < @check_time(m) and now < @expiry(m) { return :lend(w, m) }
    }
  }

  urgent = waiting.sorted_by(w => @waiters[w].deadline).get(0)
  if urgent is some(w) and @waiters[w].deadline < now { return :time_out(w) }
  for m in by_age {
    if @is_closed or now >= @expiry(m) { return :retire(m) }
  }

  aging = by_age.filter(m => @expiry(m) - now <= @settings.renewal_lead)
  is_renewing = not aging.is_empty() and @count(:opening) == 0
  is_above_minimum = @in_service() > @settings.minimum
  retires_first = @size() == @settings.capacity or (is_above_minimum and @pause is none)
  if is_renewing and retires_first and @count(:closing) == 0 { return :retire(aging[0]) }

  if @settings.idle_limit < forever and is_above_minimum {
    for m in by_use {
      if now - @members[m].used_at >= @settings.idle_limit { return :retire(m) }
    }
  }

  if is_renewing and not retires_first and @may_open(now) { return :open }
  for m in idle.sorted_by(m => @check_time(m)) {
    if now >= @check_time(m) { return :check(m) }
  }

  is_short = @in_service() + @count(:opening) < @settings.minimum
  if (is_short or waiting.size > @count(:opening)) and @may_open(now) { return :open }
  if urgent is some(w) and @waiters[w].deadline == now { :time_out(w) } else { none }
}

fn Model.may_open(self, now: Duration) -> Bool {
  not @is_closed
    and @size() < @settings.capacity
    and (@pause is none or (now >= @paused_until and @count(:opening) == 0))
}

fn Model.set_capacity(edit self, capacity: Int) -> CapacityRefused? {
  if @is_closed { return :closed }
  allowed = pool.Capacity.of(capacity) else return :below_one
  if @settings.minimum > allowed { return :below_minimum(@settings.minimum) }
  if @size() > allowed { return :below_size(@size()) }
  @settings.capacity = allowed
  @stepping_to = none
  none
}

fn Model.step_down(edit self, number: Int) -> CapacityRefused? {
  refusal = @set_capacity(number)
  if refusal is not some(:below_size(_)) { return refusal }
  @stepping_to = number
  @follow_size()
  none
}

fn Model.follow_size(edit self) {
  number = @stepping_to else return
  @settings.capacity = @size()
  if @size() == number { @stepping_to = none }
}

// Finds the time to wake by trying every second, for longer than any finite interval or timeout.
fn Model.wake_time(self) -> MonotonicTime? {
  for seconds in 0..20 {
    if @decide(@clock + seconds * 1s) is not none { return at(@clock + seconds * 1s) }
  }

  // `forever` is just a long time, so what's left is due that long after some earlier second,
  // less any renewal lead.
  if @decide(@clock + forever) is none { return none }
  var time = forever - @settings.renewal_lead
  while @decide(time) is none { time += 1s }
  at(time)
}

// A job that the pool has handed out. It's kept after it's reported, so that it can be repeated.
data Job { member: Int, ticket: Ticket, loan: Loan<Int>? = none }

type Report = opened | open_failed | give_back | discard | lost | retired
type Timeout = Int where -1 <= it <= 9
type Lag = Int where 0 <= it <= 5
type Share = Int where -1 <= it <= 6

// The numbers pick among earlier requests and jobs. `finish` makes a report that's expected, and
// `report` makes any report at all. After `lag`, calls give a time that's that many seconds ago.
type Step =
  | request(Timeout)
  | cancel(u8)
  | next
  | tick
  | lag(Lag)
  | finish(u8, Bool)
  | report(u8, Report)
  | set_capacity(Share)
  | step_down(Share)
  | close

type World {
  real: Pool<Int>,
  model: Model,
  now: Duration = 0s,
  lag: Duration = 0s,
  requests: List<Request> = [],
  jobs: List<Job> = [],
}

fn World.new(settings: Settings) -> World {
  World { real: Pool.new(1, settings), model: Model { settings } }
}

fn World.reported_time(self) -> Duration { max(@now - @lag, 0s) }

fn World.step(edit self, step: Step) {
  match step {
    :request(seconds) => @request(seconds * 1s)
    :cancel(pick) => if not @requests.is_empty() {
      w = @requests.size - 1 - Int(pick) % @requests.size
      expect @real.cancel(@requests[w]) == @model.waiters[w].is_waiting
      @model.waiters[w].is_waiting = false
    }
    :next => @next()
    :tick => @now += 1s
    :lag(seconds) => @lag = seconds * 1s
    :finish(pick, went_well) => @finish(pick, went_well)
    :report(pick, report) => if not @jobs.is_empty() {
      @report(@jobs.size - 1 - Int(pick) % @jobs.size, report)
    }
    :set_capacity(n) => expect refusal_of(() => @real.set_capacity(n)) == @model.set_capacity(n)
    :step_down(n) => expect refusal_of(() => @real.step_down(n)) == @model.step_down(n)
    :close => {
      expect @real.close() == @model.waiting().map(w => @requests[w])
      for edit waiter in @model.waiters { waiter.is_waiting = false }
      @model.is_closed = true
    }
  }

  expect @real.wake_time() == @model.wake_time()
  expect @real.is_closed == @model.is_closed
  expect @real.settings == @model.settings and @real.capacity() == @model.settings.capacity
  expect @real.size() == @model.size() and @real.size() <= @model.settings.capacity
  expect @real.waiting() == @model.waiting().size
  for status in Status.all { expect @real.count(status) == @model.count(status) }
}

fn World.request(edit self, timeout: Duration) {
  request = @real.request(timeout, at(@reported_time())) catch _ {
    expect @model.is_closed
    return
  }

  expect not @model.is_closed and not @requests.has(request)
  @requests.push(request)
  now = @model.hear(@reported_time())
  @model.waiters.push(Waiter { arrived_at: now, deadline: now + timeout })
}

fn World.next(edit self) {
  now = @model.hear(@reported_time())
  expected = @model.decide(now)
  expect @real.next(at(@reported_time())).map(action => @carry_out(action)) == expected
  if expected == :open and now - @model.paused_until >= @model.settings.longest_retry_pause {
    @model.pause = none
  }
}

// Notes an action in the model, and returns it in the model's terms.
fn World.carry_out(edit self, action: Action<Int>) -> Decision {
  match action {
    :open(ticket) => {
      @model.members.push(Member { status: none, job: 0 })
      @start(Job { member: @model.members.size - 1, ticket }, :opening)
      :open
    }
    :check(loan) => {
      @start(Job { member: loan.member, ticket: loan.ticket, loan }, :checking)
      :check(loan.member)
    }
    :lend(request, loan) => {
      @start(Job { member: loan.member, ticket: loan.ticket, loan }, :lent)
      :lend(@answer(request), loan.member)
    }
    :retire(ticket, member) => {
      @start(Job { member, ticket }, :closing)
      :retire(member)
    }
    :time_out(request) => :time_out(@answer(request))
  }
}

fn World.start(edit self, job: Job, status: Status) {
  @model.members[job.member].status = status
  @model.members[job.member].job = @jobs.size
  @jobs.push(job)
}

fn World.answer(edit self, request: Request) -> Int {
  w = @requests.find(request) else panic("the pool answered a request that nobody made")
  @model.waiters[w].is_waiting = false
  w
}

fn World.finish(edit self, pick: u8, went_well: Bool) {
  busy = @model.members.filter(member => member.status is not none | some(:idle))
  if busy.is_empty() { return }
  member = busy[Int(pick) % busy.size]
  @report(member.job, match member.status {
    some(:opening) => if went_well { :opened } else { :open_failed }
    some(:closing) => :retired
    else => if went_well { :give_back } else { :discard }
  })
}

fn World.report(edit self, number: Int, report: Report) {
  job = @jobs[number]
  if report is :give_back | :discard and job.loan is none { return }
  member = @model.members[job.member]
  is_expected = member.job == number and match report {
    :opened | :open_failed => member.status == :opening
    :give_back | :discard | :lost => member.status is some(:lent | :checking)
    :retired => member.status == :closing
  }

  expect is_accepted(edit @real, job, report, at(@reported_time())) == is_expected
  if is_expected { @model.accept(job.member, report, @reported_time()) }
}

fn Model.accept(edit self, m: Int, report: Report, time: Duration) {
  now = if report is :opened | :open_failed | :give_back { @hear(time) } else { @clock }
  edit member = @members[m]
  if report is :opened or (report is :give_back and member.status == :lent) { member.used_at = now }
  member.status = if report is :opened | :give_back | :discard { :idle } else { none }
  member.worked_at = now
  member.is_broken = report is :discard
  if report is :opened {
    member.opened_at = now
    @pause = none
  } else if report is :open_failed and (@pause is none or now >= @paused_until) {
    wanted = @pause.map(last => last * 2) else @settings.first_retry_pause
    pause = min(wanted, @settings.longest_retry_pause)
    @pause = pause
    @paused_until = now + pause
  }

  if report is :retired | :lost and @in_service() == 0 and @count(:closing) == 0 { @pause = none }
  @follow_size()
}

fn is_accepted(edit real: Pool<Int>, job: Job, report: Report, now: MonotonicTime) -> Bool {
  match report {
    :opened => real.opened(job.ticket, job.member, now) catch _ { return false }
    :open_failed => real.open_failed(job.ticket, now) catch _ { return false }
    :give_back => real.give_back(job.loan else panic("no loan"), now) catch _ { return false }
    :discard => real.discard(job.loan else panic("no loan")) catch _ { return false }
    :lost => real.lost(job.ticket) catch _ { return false }
    :retired => real.retired(job.ticket) catch _ { return false }
  }

  true
}

// Makes a change of capacity, and returns why it was refused, if it was.
fn refusal_of(change: fn() fails CapacityRefused) -> CapacityRefused? {
  change() catch reason { return reason }
  none
}

type SmallCapacity = Int where 1 <= it <= 4

test "the pool agrees with the model" (capacity: SmallCapacity, steps: List<Step>) {
  var world = World.new(usual_settings(capacity))
  for step in steps { world.step(step) }
}

type Seconds = Int where 1 <= it <= 12

// None stands for `forever`.
fn interval(seconds: Seconds?) -> pool.Interval { seconds.map(n => n * 1s) else forever }

test "the pool agrees with the model under any settings" (
  capacity: SmallCapacity,
  max_age: Seconds?,
  check_after: Seconds?,
  pauses: (Seconds, Seconds),
  seed: u64,
) {
  run_and_shut_down(seed, 200, Settings {
    capacity,
    max_age: interval(max_age),
    check_after: interval(check_after),
    first_retry_pause: interval(pauses.0),
    longest_retry_pause: interval(pauses.1),
  })
}

type Minimum = Int where 0 <= it <= 4

test "the pool agrees with the model as it keeps members ready and lets them go" (
  capacity: SmallCapacity,
  minimum: Minimum,
  idle_limit: Seconds?,
  renewal_lead: Seconds,
  max_age: Seconds?,
  check_after: Seconds?,
  seed: u64,
) {
  run_and_shut_down(seed, 300, Settings {
    ..usual_settings(capacity),
    max_age: interval(max_age),
    check_after: interval(check_after),
    minimum: minimum % (capacity + 1),
    idle_limit: interval(idle_limit),
    renewal_lead: renewal_lead * 1s % interval(max_age),
  })
}

test "the pool agrees with the model as its capacity goes up and down" (
  capacity: SmallCapacity,
  minimum: Minimum,
  idle_limit: Seconds?,
  renewal_lead: Seconds,
  seed: u64,
) {
  settings = Settings {
    ..usual_settings(capacity),
    minimum: minimum % (capacity + 1),
    idle_limit: interval(idle_limit),
    renewal_lead: renewal_lead * 1s - 1s,
  }

  run_and_shut_down(seed, 300, settings, changes_capacity: true)
}

test "the pool agrees with the model in long runs, and then shuts down completely" {
  for seed in 0..40 {
    run_and_shut_down(u64(seed), 600, usual_settings(1 + seed % 4))
  }
}

test "the pool agrees with the model whichever interval or pause is the longer" {
  settings = Settings {
    capacity: each(1, 3),
    max_age: each(1s, 5s, forever),
    check_after: each(1s, 5s, forever),
    first_retry_pause: each(1s, 3s, 5s),
    longest_retry_pause: 3s,
  }

  for seed in 0..3 { run_and_shut_down(u64(seed), 300, settings) }
}

// Generated lists tend to close the pool before any member has grown old, so these runs are longer.
// The seed also decides how often jobs go badly.
fn run_and_shut_down(seed: u64, steps: Int, settings: Settings, changes_capacity: Bool = false) {
  var rng = random.new(seed), world = World.new(settings)
  for _ in 0..steps {
    if changes_capacity and rng.below(6) == 0 { world.step(:set_capacity(rng.below(8) - 1)) }
    if changes_capacity and rng.below(12) == 0 { world.step(:step_down(rng.below(5))) }
    world.step(match rng.below(21) {
      0..=1 => :request(rng.below(11) - 1)
      2 => :cancel(u8(rng.below(4)))
      3..=5 => :tick
      6..=9 => :finish(u8(rng.below(4)), rng.below(4) > Int(seed % 3))
      10 => :report(u8(rng.below(6)), Report.all[rng.below(Report.all.size)])
      11 => :lag(if rng.below(3) == 0 { rng.below(6) } else { 0 })
      else => :next
    })
  }

  world.step(:close)
  for _ in 0..12 {
    world.step(:finish(0, true))
    world.step(:next)
  }

  expect world.real.size() == 0
}
