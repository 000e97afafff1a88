// Keeps the books for a bounded pool of connections, or of anything else that's worth reusing.
//
// The pool does no work and reads no clock. Report what has happened, call `next` until it returns
// none, and call it again after the next report or at `wake_time`, whichever comes first.
//
// This file has all the public calls, with what's claimed of each. schedule.stet chooses the next
// action, and terms.stet defines the terms that the claims use. To read the calls without their
// claims, run `stet doc pool.stet`. To find the claims for a rule in NOTES.md, search this file and
// proved.stet for its number, as in "Rule 4:".

pub module

// A pool is usually shared, and a panic in shared state ends the whole program.
must only panic explicitly

part schedule, terms

import ./line { Line, Waiter }
import ./retry { Retry }
import ./roster { Roster }
import ./times { Times }

pub type Status = roster.Status  // This is opening, idle, checking, lent or closing.
pub type Ticket = roster.Ticket

// Use `member` where it is, and never put another loan's member there. The pool takes whatever
// comes back to be the member that the ticket is for, with that member's age.
pub type Loan<T: Owned> = roster.Loan<T>

pub type Capacity = Int where it >= 1
pub type Interval = Duration where it > 0s

pub data Settings {
  capacity: Capacity,           // This counts members that are being opened, checked or closed too.
  max_age: Interval,            // A member's age starts when it's reported as opened.
  check_after: Interval = 30s,  // A member is checked when it has been idle for this long.

  // Opening pauses after a failure. Each pause is twice the last, until failures are forgotten.
  first_retry_pause: Interval = 100ms,
  longest_retry_pause: Interval = 10s,

  // This many members are kept in service, which is idle, lent or being checked. It's from 0 to
  // `capacity`.
  minimum: Int = 0,

  // Above the minimum, a member is retired once it has gone this long without being opened or given
  // back by a borrower.
  idle_limit: Interval = forever,

  // An idle member is replaced when it's this close to `max_age`, which has to be longer. At 0s,
  // none is.
  renewal_lead: Duration = 0s,
}

// Whether `Pool.new` accepts these settings. This isn't a `where`, since programs that prove their
// guards would then have to prove it whenever they changed `capacity` or `max_age`.
pub fn Settings.is_valid(self) -> Bool {
  0 <= @minimum <= @capacity and 0s <= @renewal_lead < @max_age
}

// Stands for one borrower's place in line. Use it as a key to find who is waiting.
pub type Request { pool_id: Int, number: Int }

Request is Equal

// What the caller has to do. A member keeps its place in the pool until its ticket is reported, so
// give each job a time limit, and report it even if it fails.
pub type Action<T: Owned> =
  | open(Ticket)            // Open a member, and report `opened` or `open_failed`.
  | check(Loan<T>)          // Test the member. If it works, `give_back`, and otherwise `discard`.
  | lend(Request, Loan<T>)  // Give the loan to this waiter, and `give_back` when it's done.
  | retire(Ticket, T)       // Close the member, and report `retired`.
  | time_out(Request)       // Tell this waiter that its deadline has passed.

// A report's ticket had been used, was for another kind of job, or was another pool's. Nothing has
// changed, and whatever the report brought is handed back.
pub type Refused<T: Owned> = loan(Loan<T>) | member(T) | ticket(Ticket)

Refused<T: Owned> is Shown {
  fn text(self) -> Text { "the pool wasn't expecting that report" }
}

// A request was made after `close`.
pub data Closed {}

Closed is Shown {
  fn text(self) -> Text { "the pool is closed" }
}

// Why `set_capacity` or `step_down` changed nothing. If several reasons apply, it's the first.
pub type CapacityRefused =
  | closed
  | below_one
  | below_minimum(Int)  // This holds the minimum.
  | below_size(Int)     // The pool has this many members, and only `step_down` can go lower.

CapacityRefused is Shown {
  fn text(self) -> Text {
    match self {
      :closed => "the pool is closed"
      :below_one => "the capacity has to be at least 1"
      :below_minimum(minimum) => "the capacity can't be below the pool's minimum of {minimum}"
      :below_size(size) => "the capacity can't be below the {size} members that the pool has now"
    }
  }
}

// It's unique because a copy would lend the same members again.
pub unique type Pool<T: Owned> {
  id: Int,
  // Its `capacity` is there for callers to read, and follows from `target` and the size.
  pub readonly settings: Settings,
  pub readonly is_closed: Bool = false,
  // The capacity that was last asked for. The pool is stepping down while it has more members.
  pub readonly target: Capacity,
  members: Roster<T>,
  waiters: Line = Line.new(),
  retry: Retry,
  // The latest time that has been reported. Callers that share a pool may report slightly out of
  // order, and that mustn't make a member young again.
  clock: MonotonicTime = MonotonicTime.distant_past(),
}
  // No pool has settings that are out of range.
  claim 0 <= @settings.minimum <= @target
  claim 0s <= @settings.renewal_lead < @settings.max_age

  // Rule 1: capacity is never exceeded, and a member is counted until it's reported to be gone.
  claim @size() <= @settings.capacity
  claim every pub method except [open_failed, lost, retired] {
    every id: Int {
      if (old self).members.get(id) is not none { @members.get(id) is not none }
    }
  }

  // The capacity is what was last asked for, or the size while that's more. No other setting
  // changes.
  claim @settings.capacity == max(@target, @size())
  claim every pub method {
    @settings == Settings { ..old @settings, capacity: @capacity() }
  }
  claim every pub method except [set_capacity, step_down] {
    @target == old @target and @capacity() <= (old self).capacity()
  }

  // `size` and `waiting` are exact: they start at 0, and only these methods say that they change.
  claim every pub method except [next, open_failed, lost, retired] { @size() == (old self).size() }
  claim every pub method except [request, cancel, close, next] {
    @waiting() == (old self).waiting()
  }

  // Time never runs backward, and nothing extends the life of a member that has been opened.
  claim every pub method { @clock >= old @clock }
  claim every pub method except [request, opened, open_failed, give_back, next] {
    @clock == old @clock
  }
  claim every number: Int {
    if @waiters.get(number) is some(waiter) { waiter.arrived_at <= @clock }
  }
  claim every pub method {
    every id: Int {
      if (old self).members.get(id) is some(before) and @members.get(id) is some(after) {
        before.status is :opening
          or (after.status is not :opening and after.times.expires_at <= before.times.expires_at)
      }
    }
  }

  // Members expire in the order that they start aging, so one index serves for both.
  claim every id: Int {
    if @members.get(id) is some(record) { @has_valid_lifespan(record.times) }
  }

  // A member is only set aside if it can't be lent to anyone who is waiting, or who comes later.
  claim every first: Int, second: Int {
    if first < second and @waiters.get(first) is some(a) and @waiters.get(second) is some(b) {
      a.arrived_at <= b.arrived_at
    }
  }
  claim every id: Int {
    if @members.is_set_aside(id) { not @members.can_lend(id, @clock, @clock) }
  }
  claim every id: Int, number: Int {
    if @members.is_set_aside(id) and @waiters.get(number) is some(waiter) {
      not @members.can_lend(id, waiter.arrived_at, @clock)
    }
  }

  // Rule 12: no other call forgets a failure. Only a failed open holds opening back, and never for
  // more than the longest pause.
  claim every pub method except [opened, open_failed, next] {
    @retry == old @retry or @has_emptied(old self)
  }
  claim @retry.first_pause == @settings.first_retry_pause
  claim @retry.longest_pause == @settings.longest_retry_pause
  claim @retry.paused_until <= @clock + @settings.longest_retry_pause

  // Rule 12: the pool's own members may be why opens failed, so no failure outlasts the last one.
  claim every pub method {
    if @has_emptied(old self) { not @are_opens_failing() }
  }

  // Only `close` closes a pool, nothing reopens it, and nobody waits for a closed one.
  claim every pub method except [close] { @is_closed == old @is_closed }
  claim if @is_closed {
    @waiting() == 0 and every number: Int { @waiters.get(number) is none }
  }

  // A request that has been given out stays used, and once it has left the line it never returns.
  claim every pub method {
    every request: Request {
      (if (old self).has_issued(request) { @has_issued(request) })
        and (if (old self).is_done_with(request) { @is_done_with(request) })
    }
  }

  // Rule 3: only this pool's tickets are good, and one that has been used never becomes good again.
  claim @members.pool_id == @id
  claim every pub method {
    every ticket: Ticket {
      if (old self).members.is_spent(ticket) { @members.is_spent(ticket) }
    }
  }

// Returns an empty pool. It tells its own loans from other pools' by `id`, so give each pool a
// different one, such as `Random.below(1 << 62)`. If it has a minimum, call `next` straight away.
// It panics unless `settings.is_valid()`.
pub fn Pool.new(id: Int, settings: Settings) -> Pool<T> {
  claim result.id == id and result.settings == settings and not result.is_closed
  claim result.size() == 0 and result.waiting() == 0 and not result.are_opens_failing()
  claim if settings.minimum > 0 { result.wake_time() == MonotonicTime.distant_past() }

  if not settings.is_valid() {
    panic("a pool needs 0 <= minimum <= capacity, and 0s <= renewal_lead < max_age")
  }

  retry = Retry.new(settings.first_retry_pause, settings.longest_retry_pause)
  Pool { id, settings, target: settings.capacity, members: Roster.new(id), retry }
}

// Returns the most members that the pool may have now.
pub fn Pool.capacity(self) -> Capacity { @settings.capacity }

// Counts all the members, including those that are being opened, checked or closed.
pub fn Pool.size(self) -> Size { @members.size() }

// Counts the members that have this status, for metrics. It looks at every member.
pub fn Pool.count(self, status: Status) -> Int { @members.count(status) }

// Counts the requests that haven't been served, timed out or canceled.
pub fn Pool.waiting(self) -> Size { @waiters.size() }

// Joins the back of the line. Unless it's canceled or the pool is closed, the request gets one
// answer from `next`, which is `:lend` or `:time_out`. Call `next` with this same `now`, or a short
// timeout can run out while a member is idle.
pub fn Pool.request(edit self, timeout: Duration, now: MonotonicTime) -> Request fails Closed {
  claim identical(@members, old @members)
  claim fails == old @is_closed
  claim if succeeds { @waiting() == (old self).waiting() + 1 }
  claim if fails { identical(self, old self) } else { @clock == max(old @clock, now) }

  // No request is given out twice.
  claim if succeeds { not (old self).has_issued(result) and @has_issued(result) }

  // Rule 4: a new request goes behind everyone who is waiting.
  claim if succeeds {
    @waiter(result) == Waiter { arrived_at: @clock, deadline: @clock + timeout }
      and @waiters.differs_only_in(result.number, old @waiters)
      and every other: Int {
        if (old self).waiters.get(other) is not none { other < result.number }
      }
  }

  if @is_closed { fail Closed {} }
  @clock = max(@clock, now)
  number = @waiters.join(Waiter { arrived_at: @clock, deadline: @clock + timeout })
  Request { pool_id: @id, number }
}

// Withdraws a request. Returns false if it isn't waiting. If that's because it has just been
// served, its loan still has to be given back.
pub fn Pool.cancel(edit self, request: Request) -> Bool {
  claim identical(@members, old @members)
  claim result == ((old self).waiter(request) is not none) and @waiter(request) is none
  claim @waiting() == (old self).waiting() - Int(result)
  claim every other: Request {
    other == request or @waiter(other) == (old self).waiter(other)
  }

  request.pool_id == @id and @waiters.leave(request.number)
}

// Reports that an `:open` succeeded.
pub fn Pool.opened(edit self, ticket: Ticket, take member: T, now: MonotonicTime) fails Refused<T> {
  claim fails == ((old self).members.status_of(ticket) != :opening)
  claim if fails { fails :member(returned) and identical(returned, old member) }
  claim if fails { identical(self, old self) } else { @has_settled(ticket, old self) }
  claim if succeeds {
    identical(@members.value_of(ticket.member_id), some(old member))
      and @clock == max(old @clock, now)
      and @expiry(ticket) == @clock + @settings.max_age
      and @check_time(ticket) == @clock + @settings.check_after
      and @aging_time(ticket) == @clock + (@settings.max_age - @settings.renewal_lead)
      and @last_use(ticket) == @clock
  }

  // Rule 12: an open that succeeds forgets the failures.
  claim if succeeds { not @are_opens_failing() }

  if @members.status_of(ticket) is not some(:opening) { fail :member(member) }
  @clock = max(@clock, now)
  @retry.forget_failures()
  @members.take_in(ticket.member_id, member, Times {
    // This doesn't count back from the expiry, which stops at the end of time. A new member could
    // then be aging at once, and so would each of its replacements.
    aging_at: @clock + (@settings.max_age - @settings.renewal_lead),
    expires_at: @clock + @settings.max_age,
    check_at: @clock + @settings.check_after,
    used_at: @clock,
  })
}

// Reports that an `:open` failed, and left nothing to close. The waiters keep their places, and
// it's tried again after a pause if a member is still wanted.
pub fn Pool.open_failed(edit self, ticket: Ticket, now: MonotonicTime) fails Refused<T> {
  claim fails == ((old self).members.status_of(ticket) != :opening)
  claim if fails { fails :ticket(returned) and returned == ticket }
  claim if fails { identical(self, old self) } else { @has_settled(ticket, old self) }
  claim if succeeds {
    @has_freed_place(ticket, old self) and @clock == max(old @clock, now) and @are_opens_failing()
  }

  if @members.status_of(ticket) is not some(:opening) { fail :ticket(ticket) }
  @clock = max(@clock, now)
  @retry.note_failure(@clock)
  @free_place(ticket)
}

// Returns a member that's in working order, from a `:lend` or a `:check`.
pub fn Pool.give_back(edit self, take loan: Loan<T>, now: MonotonicTime) fails Refused<T> {
  spec ticket = old loan.ticket

  // Rule 3: a repeated or unknown return is refused, and changes nothing.
  claim fails == not (old self).is_on_loan(ticket)
  claim if fails { fails :loan(returned) and identical(returned, old loan) }
  claim if fails { identical(self, old self) } else { @has_settled(ticket, old self) }
  claim if succeeds {
    identical(@members.value_of(ticket.member_id), some(old loan.member))
      and @expiry(ticket) == (old self).expiry(ticket)
      and @check_time(ticket) == @clock + @settings.check_after
      and @clock == max(old @clock, now)
  }

  // Passing a check isn't use.
  spec was_lent = (old self).members.status_of(ticket) == :lent
  claim if succeeds and was_lent { @last_use(ticket) == @clock }
  claim if succeeds and not was_lent { @last_use(ticket) == (old self).last_use(ticket) }

  record = @members.record_of_loan(loan.ticket) else fail :loan(loan)
  @clock = max(@clock, now)
  @members.take_in(loan.ticket.member_id, take loan.member, Times {
    ..record.times,
    check_at: @clock + @settings.check_after,
    used_at: if record.status is :lent { @clock } else { record.times.used_at },
  })
}

// Returns a member that's broken, from a `:lend` or a `:check`. It's retired, and never lent again.
pub fn Pool.discard(edit self, take loan: Loan<T>) fails Refused<T> {
  spec ticket = old loan.ticket

  // Rule 3: a repeated or unknown return is refused, and changes nothing.
  claim fails == not (old self).is_on_loan(ticket)
  claim if fails { fails :loan(returned) and identical(returned, old loan) }
  claim if fails { identical(self, old self) } else { @has_settled(ticket, old self) }
  claim if succeeds {
    identical(@members.value_of(ticket.member_id), some(old loan.member))
      and @awaits_retirement(ticket)
  }

  record = @members.record_of_loan(loan.ticket) else fail :loan(loan)
  @members.take_in(loan.ticket.member_id, take loan.member, record.times.as_discarded())
}

// Reports that a loan's member is closed and won't come back, as when its borrower crashed and
// dropped it. Its place is free at once.
pub fn Pool.lost(edit self, ticket: Ticket) fails Refused<T> {
  // Rule 3: a repeated or unknown return is refused, and changes nothing.
  claim fails == not (old self).is_on_loan(ticket)
  claim if fails { fails :ticket(returned) and returned == ticket }
  claim if fails { identical(self, old self) } else { @has_settled(ticket, old self) }
  claim if succeeds { @has_freed_place(ticket, old self) }

  if @members.record_of_loan(ticket) is none { fail :ticket(ticket) }
  @note_member_gone(ticket)
}

// Reports that a `:retire` is done, which makes room for another member.
pub fn Pool.retired(edit self, ticket: Ticket) fails Refused<T> {
  claim fails == ((old self).members.status_of(ticket) != :closing)
  claim if fails { fails :ticket(returned) and returned == ticket }
  claim if fails { identical(self, old self) } else { @has_settled(ticket, old self) }
  claim if succeeds { @has_freed_place(ticket, old self) }

  if @members.status_of(ticket) is not some(:closing) { fail :ticket(ticket) }
  @note_member_gone(ticket)
}

// Raises or lowers the capacity. Call `next` afterward, since there may be new room to use.
// A pool never has more members than its capacity, so this can't take it below `size()`. For that,
// use `step_down`.
pub fn Pool.set_capacity(edit self, capacity: Int) fails CapacityRefused {
  // Rule 10: a change that's refused changes nothing.
  claim fails == (@is_closed or capacity < max(1, max(@settings.minimum, @size())))
  claim if fails { identical(self, old self) } else { @capacity() == capacity }

  // Rule 9: it ends any step down, and nothing else changes. So no waiter loses its place or its
  // deadline, and every ticket is as good as it was.
  claim if succeeds { @target == capacity }
  claim identical(self, Pool { ..old self, settings: @settings, target: @target })

  // If the new room is needed, the pool asks to be woken at once.
  claim if @owes_open(@clock) or @owes_replacement(@clock) { @wake_time() == @clock }

  if @allowed_capacity(capacity) < @size() { fail :below_size(@size()) }
  @step_down(capacity)
}

// Changes the capacity as `set_capacity` does, but also accepts a number below `size()`. The
// capacity is then the size, and falls with it as idle members are retired, until it reaches that
// number or another change is accepted. Call `next` afterward.
pub fn Pool.step_down(edit self, capacity: Int) fails CapacityRefused {
  // Rule 10: a change that's refused changes nothing.
  claim fails == (@is_closed or capacity < max(1, @settings.minimum))
  claim if fails { identical(self, old self) } else { @target == capacity }

  // Rule 9: nothing else changes, so no waiter loses its place, and no loan or job is called off.
  claim identical(self, Pool { ..old self, settings: @settings, target: @target })

  @target = @allowed_capacity(capacity)
  @settings.update_capacity(@target, @members.size())
}

// Starts shutting down, and returns the requests that were waiting, in arrival order, so that they
// can be turned away. Members are retired as they come in, so keep going until `size` is 0.
pub fn Pool.close(edit self) -> List<Request> {
  claim identical(@members, old @members)
  claim @is_closed

  // Everyone who was waiting is returned once, in arrival order, and nobody else is.
  claim every request: Request {
    result.has(request) == ((old self).waiter(request) is not none)
  }

  claim every i in 1..result.size { result[i - 1].number < result[i].number }

  @is_closed = true
  @waiters.dismiss_all().map(number => Request { pool_id: @id, number })
}

// Returns the next thing to do, or none if there's nothing until `wake_time` or another report.
// It's decided for `now`, so act on it straight away.
pub fn Pool.next(edit self, now: MonotonicTime) -> Action<T>? {
  // ---- The books ----
  claim @clock == max(old @clock, now)
  claim @size() == (old self).size() + Int(result is some(:open(_)))
  claim @waiting() == (old self).waiting() - Int(result is some(:lend(_, _) | :time_out(_)))

  // Rule 2: only an idle member is handed out, and the books then say who has it.
  claim match result {
    some(:open(ticket)) => (old self).members.get(ticket.member_id) is none
      and @members.status_of(ticket) == :opening
      and @members.differs_only_in(ticket.member_id, old @members)
    some(:check(loan)) => @has_handed_out(loan.ticket, loan.member, :checking, old self)
    some(:lend(_, loan)) => @has_handed_out(loan.ticket, loan.member, :lent, old self)
    some(:retire(ticket, member)) => @has_handed_out(ticket, member, :closing, old self)
    some(:time_out(_)) | none => @members.has_same_members(old @members)
  }

  // Rule 4: nobody leaves the line without an answer.
  claim if result is some(:lend(request, _) | :time_out(request)) {
    @waiter(request) is none and @waiters.differs_only_in(request.number, old @waiters)
  } else {
    identical(@waiters, old @waiters)
  }

  // ---- Lending ----
  // Rule 4: the waiter that's served is the first in line, and is in time.
  claim if result is some(:lend(request, _)) {
    (old self).waiter(request) is some(waiter) and @clock <= waiter.deadline and every other: Int {
      if @waiters.get(other) is not none { request.number < other }
    }
  }

  // Rule 5: the member isn't too old.
  claim if result is some(:lend(_, loan)) {
    (old self).expiry(loan.ticket) is some(time) and @clock < time
  }

  // It isn't lent unchecked to a request that was made since its check fell due.
  claim if result is some(:lend(request, loan)) {
    (old self).waiter(request) is some(waiter)
      and (old self).check_time(loan.ticket) is some(time)
      and waiter.arrived_at < time
  }

  // Of the members that could be lent, it's the most recently used.
  claim if result is some(:lend(request, loan)) and (old self).waiter(request) is some(waiter) {
    every other: Int {
      if (old self).members.can_lend(other, waiter.arrived_at, @clock) {
        (old self).members.is_used_no_later(other, loan.ticket.member_id)
      }
    }
  }

  // Nothing is retired, checked or opened while a waiter could be served, except to step down.
  claim if result is some(:retire(_, _) | :check(_) | :open(_)) and not (old self).has_surplus() {
    every id: Int, number: Int {
      if (old self).waiters.get(number) is some(waiter) {
        not (old self).members.can_lend(id, waiter.arrived_at, @clock)
      }
    }
  }

  // ---- Timing out ----
  // Nobody times out early.
  claim if result is some(:time_out(request)) {
    (old self).waiter(request) is some(waiter) and waiter.deadline <= @clock
  }

  // At its very deadline, a waiter only times out if there's nothing to lend or to open.
  claim if result is some(:time_out(request)) and (old self).waiter(request)?.deadline == @clock {
    @has_no_idle_member() and not (old self).owes_open(@clock)
  }

  // ---- Opening ----
  // A member is opened only when one is owed.
  claim if result is some(:open(_)) {
    (old self).owes_open(@clock) or (old self).owes_replacement(@clock)
  }

  // Rule 12: an open that's ordered long after the last pause starts afresh. Nothing else that
  // `next` does forgets a failure, and nor does time passing.
  claim if result is some(:open(_))
      and old @retry.paused_until + @settings.longest_retry_pause <= @clock {
    not @are_opens_failing()
  } else {
    @retry == old @retry
  }

  // ---- Checking and retiring ----
  // A member is only checked when that's due, and only retired for a reason.
  claim if result is some(:check(loan)) {
    (old self).check_time(loan.ticket) is some(time) and time <= @clock
  }

  claim if result is some(:retire(ticket, _)) { (old self).may_retire(ticket.member_id, @clock) }

  // Rule 7: retiring a member early never leaves fewer than the minimum in service, except one
  // fewer to renew a full pool.
  claim if result is some(:retire(ticket, _))
      and not @is_closed
      and not (old self).is_too_old(ticket, @clock) {
    @serving() >= @settings.minimum
      or (@serving() == @settings.minimum - 1
        and @size() == @settings.capacity
        and (old self).count(:closing) == 0
        and (old self).awaits_renewal(ticket.member_id, @clock))
  }

  // ---- Stepping down and closing ----
  // Rule 11: a pool that's stepping down opens nothing. While too many members are in service, it
  // does nothing else until it has retired those that are idle.
  claim if (old self).size() > @target { result is not some(:open(_)) }
  claim if (old self).has_surplus() and not (old self).has_no_idle_member() {
    result is some(:retire(_, _))
  }

  // A closed pool does nothing but retire its members.
  claim if @is_closed { result is none | some(:retire(_, _)) }

  // ---- Resting and waking ----
  // The pool never rests while anything is overdue, or an open is owed.
  claim if result is none { @has_nothing_overdue() }
  claim if result is none { not @owes_open(@clock) and not @owes_replacement(@clock) }

  // Rule 8: it never rests short of its minimum, counting opens under way, while it may open.
  claim if result is none and @may_open(@clock) {
    @serving() + @count(:opening) >= @settings.minimum
  }

  // It doesn't rest, or check a member, while one could be retired.
  claim if result is none | some(:check(_)) {
    every id: Int { not (old self).may_retire(id, @clock) }
  }

  // Rule 6: there's something to do exactly when `wake_time` said there would be. The one exception
  // is an open for the minimum that was owed then, and that was put off until the end of time.
  claim if result is not none { (old self).wake_time() is some(time) and time <= @clock }
  claim if result is none and (old self).wake_time() is some(time) and time <= @clock {
    @clock == MonotonicTime.distant_future() and @waiting() == 0 and (old self).owes_open(time)
  }

  claim if result is none and @wake_time() is some(time) { @clock < time }

  @clock = max(@clock, now)
  @start_next_action()
}

// Returns when `next` will have something to do, or none if that takes another report. If it has
// something already, this is the latest time that has been reported.
pub fn Pool.wake_time(self) -> MonotonicTime? {
  deadline = @waiters.earliest_deadline()?.0
  max(@clock, try earlier(earlier(deadline, @next_upkeep_at()), @next_open_at()))
}

// Returns a number as a capacity, unless both kinds of change have to refuse it.
fn Pool.allowed_capacity(self, capacity: Int) -> Capacity fails CapacityRefused {
  if @is_closed { fail :closed }
  if capacity < 1 { fail :below_one }
  if capacity < @settings.minimum { fail :below_minimum(@settings.minimum) }
  capacity
}

// Frees the place of a member that had been open. If it was the last, earlier failures are
// forgotten, since the pool's own members may have been what left no room for another.
fn Pool.note_member_gone(edit self, ticket: Ticket) {
  proved require @members.status_of(ticket) is not none

  @free_place(ticket)
  if not @members.has_open_member() { @retry.forget_failures() }
}

// Forgets a member that's gone. If the pool is stepping down, its place goes with it.
fn Pool.free_place(edit self, ticket: Ticket) {
  proved require @members.status_of(ticket) is not none

  @members.remove(ticket.member_id)
  @settings.update_capacity(@target, @members.size())
}

// Works out the capacity that callers read, after the target has changed or the size has fallen.
// The pool's own decisions go by the target. This isn't a method of Pool, since those can't be
// called while the capacity is out of date.
fn Settings.update_capacity(edit self, target: Capacity, size: Size) {
  @capacity = max(target, size)
}
