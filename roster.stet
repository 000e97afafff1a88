// The members of a pool: what each is doing, and the values of those that are idle.

import sorted { SortedMap }
import ./times { Times }

// Stands for one loan or job. It's good for one report, and is refused after that.
pub type Ticket {
  pool_id: Int,
  // This is the same for all of a member's tickets, so it suits a log.
  pub readonly member_id: Int,
  turn: Int,
}

Ticket is Equal

// A member that's out of the pool, with the ticket that it has to come back under. A borrower may
// edit the member, and so could replace it. The pool can't tell, and goes by the ticket alone.
pub type Loan<T: Owned> { pub readonly ticket: Ticket, pub member: T }

pub type Status = opening | idle | checking | lent | closing

pub data Record {
  status: Status,
  turn: Int = 0,  // This goes up whenever the member comes in, which voids its ticket.
  times: Times = Times {},
}

// The keys are one of an idle member's times and its id, so ties go by the order of the opens.
type Index<V: Owned> = SortedMap<(MonotonicTime, Int), V>

pub type Roster<T: Owned> {
  pub readonly pool_id: Int,
  records: Map<Int, Record> = Map(),   // The keys are member ids, which are never used again.
  by_age: Index<T> = SortedMap.new(),  // This goes by `aging_at`, and members expire in that order.
  by_check: Index<()> = SortedMap.new(),

  // These two are by last use, and each idle member is in one of them. A member that turns out to
  // be unfit to lend is set aside, so that it's only looked at once however many are waiting.
  on_offer: Index<()> = SortedMap.new(),
  set_aside: Index<()> = SortedMap.new(),

  next_id: Int = 0,
  pub readonly opening: Int = 0,
  pub readonly closing: Int = 0,
}
  claim @opening == @records.values().count(record => record.status is :opening)
  claim @closing == @records.values().count(record => record.status is :closing)
  claim every id, _ in @records { id < @next_id }

  // The members in the indexes are exactly those whose records say that they're idle.
  claim @by_age.is_valid() and @by_check.is_valid()
  claim @on_offer.is_valid() and @set_aside.is_valid()
  claim every id, record in @records {
    if record.status is :idle {
      @by_age.has((record.times.aging_at, id))
        and @by_check.has((record.times.check_at, id))
        and @on_offer.has((record.times.used_at, id)) != @set_aside.has((record.times.used_at, id))
    }
  }
  claim every entry in @by_age.entries() {
    idle_times(@records, entry.key.1)?.aging_at == entry.key.0
  }
  claim every entry in @by_check.entries() {
    idle_times(@records, entry.key.1)?.check_at == entry.key.0
  }
  claim every entry in @on_offer.entries() {
    idle_times(@records, entry.key.1)?.used_at == entry.key.0
  }
  claim every entry in @set_aside.entries() {
    idle_times(@records, entry.key.1)?.used_at == entry.key.0
  }

spec fn idle_times(records: Map<Int, Record>, id: Int) -> Times? {
  record = try records.get(id)
  if record.status is :idle { record.times } else { none }
}

pub fn Roster.new(pool_id: Int) -> Roster<T> { Roster { pool_id } }

// Counts all the members, whatever they're doing.
pub fn Roster.size(self) -> Size { @records.size }

// Counts the members that are idle, lent or being checked.
pub fn Roster.in_service(self) -> Int { @size() - @opening - @closing }

// Whether any member is in service or being closed. One that's being opened isn't open yet.
pub fn Roster.has_open_member(self) -> Bool { @in_service() + @closing > 0 }

pub fn Roster.count(self, status: Status) -> Int {
  claim if status is :opening { result == @opening }
  claim if status is :closing { result == @closing }

  @records.count((_, record) => record.status == status)
}

pub fn Roster.get(self, id: Int) -> Record? { try @records.get(id) }

// Returns what a ticket is for, or none if it has been used or is another pool's.
pub fn Roster.status_of(self, ticket: Ticket) -> Status? {
  claim if ticket.pool_id != @pool_id or @is_spent(ticket) { result is none }

  record = try @records.get(ticket.member_id)
  is_current = ticket.pool_id == @pool_id and ticket.turn == record.turn
  if is_current and record.status is not :idle { record.status } else { none }
}

// Returns the record of a member that's out under this ticket, and is expected back.
pub fn Roster.record_of_loan(self, ticket: Ticket) -> Record? {
  if @status_of(ticket) is some(:lent | :checking) { @get(ticket.member_id) } else { none }
}

// Returns the value that's kept for a member, if it's idle.
pub spec fn Roster.value_of(self, id: Int) -> T? {
  record = try @records.get(id)
  try @by_age.get((record.times.aging_at, id))
}

// Whether a ticket's member has come in or gone since the ticket was issued.
pub spec fn Roster.is_spent(self, ticket: Ticket) -> Bool {
  match @get(ticket.member_id) {
    some(record) => ticket.turn < record.turn
    none => ticket.member_id < @next_id
  }
}

// Whether every member but one is as it was `before`.
pub spec fn Roster.differs_only_in(self, id: Int, before: Roster<T>) -> Bool {
  every other: Int {
    other == id
      or (@get(other) == before.get(other) and identical(@value_of(other), before.value_of(other)))
  }
}

// Whether every member is as it was `before`.
pub spec fn Roster.has_same_members(self, before: Roster<T>) -> Bool {
  every id: Int {
    @get(id) == before.get(id) and identical(@value_of(id), before.value_of(id))
  }
}

// Whether a member is idle, and has been found unfit to lend since it came in.
pub spec fn Roster.is_set_aside(self, id: Int) -> Bool {
  @get(id) is some(record) and @set_aside.has((record.times.used_at, id))
}

// Whether a member is idle, and is fit for a request that arrived at `asked_at`.
pub spec fn Roster.can_lend(self, id: Int, asked_at: MonotonicTime, now: MonotonicTime) -> Bool {
  @get(id) is some(record)
    and record.status is :idle
    and now < record.times.expires_at
    and asked_at < record.times.check_at
}

// Whether one member was last used no later than another. Ties go by the order of their opens.
pub spec fn Roster.is_used_no_later(self, id: Int, other: Int) -> Bool {
  @get(id) is some(a)
    and @get(other) is some(b)
    and (a.times.used_at < b.times.used_at or (a.times.used_at == b.times.used_at and id <= other))
}

// Returns the oldest idle member, with its id.
pub fn Roster.oldest(self) -> (Int, Record)? {
  claim if result is some((id, record)) { @get(id) == record and record.status is :idle }
  claim every other: Int {
    if @get(other) is some(record) and record.status is :idle {
      result is some((_, oldest)) and oldest.times.aging_at <= record.times.aging_at
    }
  }

  id = (try @by_age.first()).key.1
  (id, @records[id])
}

// Returns the earliest time that an idle member is due for a check, with its id.
pub fn Roster.earliest_check(self) -> (MonotonicTime, Int)? {
  claim if result is some((time, id)) {
    @get(id) is some(record) and record.status is :idle and record.times.check_at == time
  }

  claim every other: Int {
    if @get(other) is some(record) and record.status is :idle {
      result is some((time, _)) and time <= record.times.check_at
    }
  }

  (try @by_check.first()).key
}

// Returns the last use of the idle member that has gone unused for longest, with its id.
pub fn Roster.longest_unused(self) -> (MonotonicTime, Int)? {
  claim if result is some((time, id)) {
    @get(id) is some(record) and record.status is :idle and record.times.used_at == time
  }

  claim every other: Int {
    if @get(other)?.status == :idle { result is some((_, id)) and @is_used_no_later(id, other) }
  }

  offered = @on_offer.first()?.key
  aside = @set_aside.first()?.key else return offered
  if offered is some(key) and key < aside { key } else { aside }
}

// Whether a member may be lent now to a request that arrived at `asked_at`. Its check goes by the
// arrival and not by the clock. Otherwise a short interval could run out between each check and the
// next chance to lend, and the member would never be lent.
fn Record.is_fit(self, asked_at: MonotonicTime, now: MonotonicTime) -> Bool {
  now < @times.expires_at and asked_at < @times.check_at
}

// Returns the id of the most recently used idle member that's fit to lend. Those that it passes
// over aren't offered again until they've been out, so neither time may go back from call to call.
pub fn Roster.choose(edit self, asked_at: MonotonicTime, now: MonotonicTime) -> Int? {
  claim identical(self, Roster { ..old self, on_offer: @on_offer, set_aside: @set_aside })
  claim @has_same_members(old self)
  claim if result is some(id) { @can_lend(id, asked_at, now) }
  claim every other: Int {
    if @can_lend(other, asked_at, now) and not (old self).is_set_aside(other) {
      result is some(id) and @is_used_no_later(other, id)
    }
  }

  claim every id: Int {
    if @is_set_aside(id) {
      (old self).is_set_aside(id) or not @can_lend(id, asked_at, now)
    }
  }

  loop {
    invariant every id: Int {
      if @is_set_aside(id) {
        (old self).is_set_aside(id) or not @can_lend(id, asked_at, now)
      }
    }

    decreases @on_offer.size

    key = (try @on_offer.last()).key
    if @records[key.1].is_fit(asked_at, now) { return key.1 }
    @put_aside(key)
  }
}

fn Roster.put_aside(edit self, key: (MonotonicTime, Int)) {
  proved require @on_offer.has(key)

  _ = @on_offer.remove(key)
  _ = @set_aside.put(key, ())
}

// Adds a member that's yet to be opened.
pub fn Roster.start_opening(edit self) -> Ticket {
  member_id = @next_id
  @next_id += 1
  @records[member_id] = Record { status: :opening }
  @opening += 1
  Ticket { pool_id: @pool_id, member_id, turn: 0 }
}

// Takes in a member that has been opened, checked or lent, and makes it idle.
pub fn Roster.take_in(edit self, id: Int, take member: T, times: Times) {
  proved require @get(id) is some(current) and current.status is :opening | :checking | :lent
  claim @differs_only_in(id, old self)

  edit record = @records[id]
  if record.status is :opening { @opening -= 1 }
  turn = record.turn.checked_add(1) else panic("no member is lent 2^63 times")
  record = Record { status: :idle, turn, times }
  _ = @by_age.put((times.aging_at, id), member)
  _ = @by_check.put((times.check_at, id), ())
  _ = @on_offer.put((times.used_at, id), ())
}

// Hands an idle member out, for the purpose that `status` names.
pub fn Roster.hand_out(edit self, id: Int, status: Status) -> Loan<T> {
  proved require @get(id)?.status == :idle, status is :checking | :lent | :closing
  claim (old self).get(id) is some(before) and @get(id) == Record { ..before, status }
  claim result.ticket.member_id == id and @status_of(result.ticket) == status
  claim identical((old self).value_of(id), some(result.member)) and @value_of(id) is none
  claim @differs_only_in(id, old self)
  claim @size() == (old self).size() and @closing == old @closing + Int(status is :closing)
  claim every other: Int {
    if @is_set_aside(other) { (old self).is_set_aside(other) }
  }

  edit record = @records[id]
  times = record.times
  member = @by_age.remove((times.aging_at, id)) else panic("an idle member's value is kept")
  _ = @by_check.remove((times.check_at, id))
  if @on_offer.remove((times.used_at, id)) is none { _ = @set_aside.remove((times.used_at, id)) }
  record.status = status
  if status is :closing { @closing += 1 }
  Loan { ticket: Ticket { pool_id: @pool_id, member_id: id, turn: record.turn }, member }
}

// Forgets a member that's out and won't be back.
pub fn Roster.remove(edit self, id: Int) {
  proved require @get(id) is some(current) and current.status is not :idle

  status = @records.swap_remove(id)?.status
  if status == :opening { @opening -= 1 }
  if status == :closing { @closing -= 1 }
}
