part of pool

// Chooses what the pool does next, and when. What that choice has to meet is claimed on
// `Pool.next`.

const end_of_time = MonotonicTime.distant_future()

// Work that the pool has decided on. The numbers are the ids of idle members.
type Job = open | check(Int) | retire(Int)

// Returns the most urgent action that's due, and enters it in the books.
fn Pool.start_next_action(edit self) -> Action<T>? {
  // This comes before lending, or a pool that always had a waiter would never step down.
  if @next_surplus() is some(id) { return @retire(id) }
  if @waiters.front() is some((number, waiter))
      and @clock <= waiter.deadline
      and @members.choose(waiter.arrived_at, @clock) is some(id) {
    return @lend(number, id)
  }

  // Late waiters go before anything is opened for them.
  if @waiters.earliest_deadline() is some((deadline, number)) and deadline < @clock {
    return @time_out(number)
  }

  match @due_job() {
    some(:open) => {
      @retry.note_open(@clock)
      return :open(@members.start_opening())
    }
    some(:check(id)) => return :check(@members.hand_out(id, :checking))
    some(:retire(id)) => return @retire(id)
    none => {}
  }

  // This comes after opening, or a pool whose requests all had no time to wait would stay empty.
  if @waiters.earliest_deadline() is some((deadline, number)) and deadline == @clock {
    return @time_out(number)
  }

  none
}

// Returns the id of the idle member to retire for a step down, if too many are in service.
fn Pool.next_surplus(self) -> Int? {
  claim if result is some(id) { @has_surplus() and @members.get(id)?.status == :idle }
  claim if result is none and @has_surplus() { @has_no_idle_member() }

  if @members.in_service() <= @target { return none }
  (id, oldest) = try @members.oldest()
  if oldest.times.expires_at <= @clock { id } else { @members.longest_unused()?.1 }
}

// Returns the first job that's due, once the waiters have had what can be lent.
fn Pool.due_job(self) -> Job? {
  proved require if @has_surplus() { @has_no_idle_member() }
  claim if result is some(:retire(id)) { @may_retire(id, @clock) }
  claim if result is not some(:retire(_)) {
    every id: Int { not @may_retire(id, @clock) }
  }

  claim if result is some(:check(id)) { @needs_check(id, @clock) }
  claim if result is some(:open) { @owes_open(@clock) or @owes_replacement(@clock) }
  claim if result is none { not @owes_open(@clock) and not @owes_replacement(@clock) }
  claim if result is none {
    every id: Int { not @needs_check(id, @clock) }
  }

  if @members.oldest() is some((id, record)) and (@is_closed or record.times.expires_at <= @clock) {
    return :retire(id)
  }

  prove every id: Int {
    if @members.get(id) is some(record) and record.status is :idle {
      not @is_closed and @clock < record.times.expires_at
    }
  }

  renewal = if @next_renewal() is some((time, job)) and time <= @clock { job } else { none }
  if renewal is some(:retire(_)) { return renewal }
  if @next_spare() is some((time, id)) and time <= @clock { return :retire(id) }

  // A replacement is opened before any check, since a member isn't aging while it's out for one.
  if renewal is not none { return renewal }
  if @members.earliest_check() is some((time, id)) and time <= @clock { return :check(id) }
  if @next_open_at() is some(time) and time <= @clock { :open } else { none }
}

// Returns when something has to be done about an idle member.
fn Pool.next_upkeep_at(self) -> MonotonicTime? {
  (_, oldest) = try @members.oldest()
  if @next_surplus() is not none { return @clock }

  // If a member can't go to a waiter, then it's overdue or the waiter is late.
  if @is_closed or @waiters.front() is not none { return @clock }
  due = earlier(oldest.times.expires_at, @members.earliest_check()?.0)
  earlier(due, earlier(@next_renewal()?.0, @next_spare()?.0))
}

// Returns when to take the next step in renewing the oldest idle member, and what that is.
fn Pool.next_renewal(self) -> (MonotonicTime, Job)? {
  claim every id: Int {
    if @awaits_renewal(id, @clock) and @renews_by_retiring() and @count(:closing) == 0 {
      result is some((time, :retire(_))) and time <= @clock
    }
  }

  if @settings.renewal_lead == 0s or @members.opening > 0 { return none }
  (id, oldest) = try @members.oldest()
  if @is_full() or (@members.in_service() > @settings.minimum and not @retry.is_failing()) {
    if @members.closing > 0 { return none }
    (oldest.times.aging_at, :retire(id))
  } else {
    (max(oldest.times.aging_at, @retry.paused_until), :open)
  }
}

// Returns when a member will be retired for going unused, with its id.
fn Pool.next_spare(self) -> (MonotonicTime, Int)? {
  claim every id: Int {
    if @is_spare(id, @clock) { result is some((time, _)) and time <= @clock }
  }

  // `forever` is only 31 years, and the default mustn't cut a longer life short.
  if @settings.idle_limit >= forever or @members.in_service() <= @settings.minimum { return none }
  (used_at, id) = try @members.longest_unused()
  (used_at + @settings.idle_limit, id)
}

// Returns when to open a member, if there's room and the opens under way aren't enough for the
// waiters or the minimum. A check isn't counted on to supply a waiter, since checking a dead
// connection can take a long time.
fn Pool.next_open_at(self) -> MonotonicTime? {
  if @is_closed or @is_full() { return none }
  is_short = @members.in_service() + @members.opening < @settings.minimum
  if not is_short and @waiters.size() <= @members.opening { return none }
  time = max(@clock, try @retry.next_open_at(@members.opening))

  // At the end of time a new member is too old at once and a pause has no length, so one open would
  // only lead to another.
  if time < end_of_time { time } else { none }
}

// Whether there's no room for another member, which is always so during a step down.
fn Pool.is_full(self) -> Bool { @members.size() >= @target }

fn Pool.lend(edit self, number: Int, id: Int) -> Action<T> {
  proved require @members.get(id)?.status == :idle
  claim result is :lend(_, loan)
    and loan.ticket.member_id == id
    and @has_handed_out(loan.ticket, loan.member, :lent, old self)

  _ = @waiters.leave(number)
  :lend(Request { pool_id: @id, number }, @members.hand_out(id, :lent))
}

fn Pool.retire(edit self, id: Int) -> Action<T> {
  proved require @members.get(id)?.status == :idle
  claim result is :retire(ticket, member)
    and ticket.member_id == id
    and @has_handed_out(ticket, member, :closing, old self)
  claim @serving() == (old self).serving() - 1

  loan = @members.hand_out(id, :closing)
  :retire(loan.ticket, take loan.member)
}

fn Pool.time_out(edit self, number: Int) -> Action<T> {
  _ = @waiters.leave(number)
  :time_out(Request { pool_id: @id, number })
}

fn earlier(a: MonotonicTime?, b: MonotonicTime?) -> MonotonicTime? {
  if a is some(first) and b is some(second) { min(first, second) } else { a else b }
}
