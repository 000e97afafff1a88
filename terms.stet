part of pool

// The terms that the pool's claims are written in. They're never compiled, and they don't call the
// code that makes the decisions, so that one slip can't change both.

// Whether a member is with a borrower or a checker, under this ticket.
internal spec fn Pool.is_on_loan(self, ticket: Ticket) -> Bool {
  @members.status_of(ticket) is some(:lent | :checking)
}

internal spec fn Pool.has_used(self, ticket: Ticket) -> Bool { @members.is_spent(ticket) }

internal spec fn Pool.has_issued(self, request: Request) -> Bool {
  request.pool_id == @id and request.number < @waiters.next_number
}

internal spec fn Pool.is_waiting(self, request: Request) -> Bool { @waiter(request) is not none }

// Whether a request has been served, timed out, canceled or turned away.
internal spec fn Pool.is_done_with(self, request: Request) -> Bool {
  @has_issued(request) and not @is_waiting(request)
}

// Whether an open has failed, and that hasn't been forgotten.
internal spec fn Pool.are_opens_failing(self) -> Bool { @retry.pauses > 0 }

// Counts the members that are idle, lent or being checked.
spec fn Pool.serving(self) -> Int { @size() - @count(:opening) - @count(:closing) }

// Whether more members are in service than the pool is stepping down to.
spec fn Pool.has_surplus(self) -> Bool { @serving() > @target }

// Whether a member may be opened, and the opens under way aren't enough for the waiters or the
// minimum.
spec fn Pool.owes_open(self, now: MonotonicTime) -> Bool {
  @may_open(now)
    and (@count(:opening) < @waiting() or @serving() + @count(:opening) < @settings.minimum)
}

// Whether there's room, and nothing to stop an open. After a failure, opens wait for the pause to
// end, and go one at a time. None is allowed at the end of time.
spec fn Pool.may_open(self, now: MonotonicTime) -> Bool {
  not @is_closed
    and @size() < @settings.capacity
    and now < MonotonicTime.distant_future()
    and if @are_opens_failing() { @retry.paused_until <= now and @count(:opening) == 0 }
}

// Whether a request that's made now would be alone in line, with no member idle or on its way, and
// nothing to stop one from being opened.
internal spec fn Pool.needs_new_member(self, now: MonotonicTime) -> Bool {
  @clock <= now
    and not @is_closed
    and not @are_opens_failing()
    and @waiting() == 0
    and @size() < @settings.capacity
    and @count(:opening) == 0
    and @has_no_idle_member()
}

internal spec fn Pool.has_no_idle_member(self) -> Bool {
  every id: Int { @members.get(id)?.status != :idle }
}

internal spec fn Pool.is_too_old(self, ticket: Ticket, now: MonotonicTime) -> Bool {
  @expiry(ticket) is some(time) and time <= now
}

// Whether a member starts aging the renewal lead before it expires, or has been discarded.
spec fn Pool.has_valid_lifespan(self, times: Times) -> Bool {
  is_discarded = times.aging_at == MonotonicTime.distant_past()
  times.expires_at == times.aging_at + if is_discarded { 0s } else { @settings.renewal_lead }
}

// Whether a member is idle, and there's a reason to retire it.
spec fn Pool.may_retire(self, id: Int, now: MonotonicTime) -> Bool {
  @members.get(id) is some(record)
    and record.status is :idle
    and (@is_closed
      or record.times.expires_at <= now
      or @has_surplus()
      or (@awaits_renewal(id, now) and @renews_by_retiring() and @count(:closing) == 0)
      or @is_spare(id, now))
}

spec fn Pool.needs_check(self, id: Int, now: MonotonicTime) -> Bool {
  @members.get(id) is some(record) and record.status is :idle and record.times.check_at <= now
}

// Whether an idle member has gone unused for the idle limit, and the minimum can do without it.
spec fn Pool.is_spare(self, id: Int, now: MonotonicTime) -> Bool {
  @serving() > @settings.minimum
    and @settings.idle_limit < forever
    and @members.get(id) is some(record)
    and record.status is :idle
    and record.times.used_at + @settings.idle_limit <= now
}

// Whether a member is aging, and none is being opened.
spec fn Pool.awaits_renewal(self, id: Int, now: MonotonicTime) -> Bool {
  @settings.renewal_lead > 0s
    and @count(:opening) == 0
    and @members.get(id) is some(record)
    and record.status is :idle
    and record.times.aging_at <= now
}

// Whether an aging member is retired without waiting for another to open.
spec fn Pool.renews_by_retiring(self) -> Bool {
  @size() == @settings.capacity or (@serving() > @settings.minimum and not @are_opens_failing())
}

// Whether a member may be opened, and an aging one has to serve until that's done.
spec fn Pool.owes_replacement(self, now: MonotonicTime) -> Bool {
  @may_open(now) and not @renews_by_retiring() and any id: Int { @awaits_renewal(id, now) }
}

internal spec fn Pool.awaits_retirement(self, ticket: Ticket) -> Bool {
  @members.get(ticket.member_id)?.status == :idle and @is_too_old(ticket, @clock)
}

internal spec fn Pool.waiter(self, request: Request) -> Waiter? {
  if request.pool_id == @id { @waiters.get(request.number) } else { none }
}

// When a ticket's member reaches its maximum age, or reached it.
spec fn Pool.expiry(self, ticket: Ticket) -> MonotonicTime? {
  @members.get(ticket.member_id)?.times.expires_at
}

// When a ticket's member comes within the renewal lead of its maximum age.
spec fn Pool.aging_time(self, ticket: Ticket) -> MonotonicTime? {
  @members.get(ticket.member_id)?.times.aging_at
}

// When a ticket's member is due for a check, if it's left idle.
spec fn Pool.check_time(self, ticket: Ticket) -> MonotonicTime? {
  @members.get(ticket.member_id)?.times.check_at
}

// When a ticket's member was opened, or last came back from a borrower.
spec fn Pool.last_use(self, ticket: Ticket) -> MonotonicTime? {
  @members.get(ticket.member_id)?.times.used_at
}

// Whether no waiter is late, and no idle member is too old, due for a check or wanted by a waiter.
spec fn Pool.has_nothing_overdue(self) -> Bool {
  (every number: Int {
    if @waiters.get(number) is some(waiter) { @clock < waiter.deadline }
  })
    and every id: Int {
      if @members.get(id) is some(record) and record.status is :idle {
        @clock < record.times.expires_at
          and @clock < record.times.check_at
          and not @is_closed
          and every number: Int { @waiters.get(number) is none }
      }
    }
}

// Whether a report has used its ticket up, and has touched no other member and no waiter.
spec fn Pool.has_settled(self, ticket: Ticket, before: Pool<T>) -> Bool {
  @members.is_spent(ticket)
    and @members.differs_only_in(ticket.member_id, before.members)
    and identical(@waiters, before.waiters)
}

// Whether a ticket's member is gone, and has left room for just one other.
spec fn Pool.has_freed_place(self, ticket: Ticket, before: Pool<T>) -> Bool {
  @members.get(ticket.member_id) is none and @size() == before.size() - 1
}

// Whether the last member that was in service or being closed has gone.
spec fn Pool.has_emptied(self, before: Pool<T>) -> Bool {
  before.serving() + before.count(:closing) > 0 and @serving() + @count(:closing) == 0
}

// Whether one member has gone from idle to `status` with the same expiry and last use, and the
// pool has parted with its value.
spec fn Pool.has_handed_out(
  self,
  ticket: Ticket,
  member: T,
  status: Status,
  before: Pool<T>,
) -> Bool {
  id = ticket.member_id
  before.members.get(id)?.status == :idle
    and identical(before.members.value_of(id), some(member))
    and @members.status_of(ticket) == status
    and @expiry(ticket) == before.expiry(ticket)
    and @last_use(ticket) == before.last_use(ticket)
    and @members.value_of(id) is none
    and @members.differs_only_in(id, before.members)
}
