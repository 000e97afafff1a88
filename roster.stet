// The members of a pool: what each is doing, and the values of those that are idle.

import sorted { SortedMap }

// Stands for one loan or job. It's good for one report, and is refused after that.
pub type Ticket {
  pool_id: Int,
  // This is the same for all of a member's tickets, so it suits a log.
  pub readonly member_id: Int,
  turn: Int,
}

Ticket is Equal

// A member that's out of the pool, with the ticket that it has to come back under. A borrower may
// edit the member, and so could replace it. The pool can't tell, and goes by the ticket alone.
pub type Loan<T: Owned> { pub readonly ticket: Ticket, pub member: T }

pub type Status = opening | idle | checking | lent | closing

pub data Record {
  status: Status,
  turn: Int = 0,  // This goes up whenever the member comes in, which voids its ticket.
  expires_at: MonotonicTime = MonotonicTime.distant_future(),
  check_at: MonotonicTime = MonotonicTime.distant_future(),
}

// When an idle member can't be left alone any longer.
pub fn Record.due_at(self) -> MonotonicTime { min(@expires_at, @check_at) }

pub type Roster<T: Owned> {
  pub readonly pool_id: Int,
  records: Map<Int, Record> = Map(),  // The keys are member ids, which are never used again.
  idle: SortedMap<(MonotonicTime, Int), T> = SortedMap.new(),  // The keys are (due_at, member id).
  next_id: Int = 0,
  pub readonly opening: Int = 0,
}
  claim @opening == @records.values().count(record => record.status is :opening)
  claim every id, _ in @records { id < @next_id }

  // The members in `idle` are exactly those whose records say so.
  claim @idle.is_valid()
  claim every id, record in @records {
    if record.status is :idle { @idle.has((record.due_at(), id)) }
  }
  claim every entry in @idle.entries() {
    @records.get(entry.key.1) is some(record)
      and record.status is :idle
      and record.due_at() == entry.key.0
  }

pub fn Roster.new(pool_id: Int) -> Roster<T> { Roster { pool_id } }

// Counts all the members, whatever they're doing.
pub fn Roster.size(self) -> Size { @records.size }

pub fn Roster.count(self, status: Status) -> Int {
  claim if status is :opening { result == @opening }

  @records.count((_, record) => record.status == status)
}

pub fn Roster.get(self, id: Int) -> Record? { try @records.get(id) }

// Returns what a ticket is for, or none if it has been used or is another pool's.
pub fn Roster.status_of(self, ticket: Ticket) -> Status? {
  claim if ticket.pool_id != @pool_id or @is_spent(ticket) { result is none }

  record = try @records.get(ticket.member_id)
  is_current = ticket.pool_id == @pool_id and ticket.turn == record.turn
  if is_current and record.status is not :idle { record.status } else { none }
}

// Returns the record of a member that's out under this ticket, and is expected back.
pub fn Roster.record_of_loan(self, ticket: Ticket) -> Record? {
  if @status_of(ticket) is some(:lent | :checking) { @get(ticket.member_id) } else { none }
}

// Returns the value that's kept for a member, if it's idle.
pub spec fn Roster.value_of(self, id: Int) -> T? {
  record = try @records.get(id)
  try @idle.get((record.due_at(), id))
}

// Whether a ticket's member has come in or gone since the ticket was issued.
pub spec fn Roster.is_spent(self, ticket: Ticket) -> Bool {
  match @get(ticket.member_id) {
    some(record) => ticket.turn < record.turn
    none => ticket.member_id < @next_id
  }
}

// Whether every member but one is as it was `before`.
pub spec fn Roster.differs_only_in(self, id: Int, before: Roster<T>) -> Bool {
  every other: Int {
    other == id
      or (@get(other) == before.get(other) and identical(@value_of(other), before.value_of(other)))
  }
}

// Returns the idle member that's due first, with its id.
pub fn Roster.first_due(self) -> (Int, Record)? {
  id = (try @idle.first()).key.1
  (id, @records[id])
}

// Returns the idle member that's due last, with its id.
pub fn Roster.last_due(self) -> (Int, Record)? {
  id = (try @idle.last()).key.1
  (id, @records[id])
}

// Adds a member that's yet to be opened.
pub fn Roster.start_opening(edit self) -> Ticket {
  member_id = @next_id
  @next_id += 1
  @records[member_id] = Record { status: :opening }
  @opening += 1
  Ticket { pool_id: @pool_id, member_id, turn: 0 }
}

// Takes in a member that has been opened, checked or lent, and makes it idle.
pub fn Roster.take_in(
  edit self,
  id: Int,
  take member: T,
  expires_at: MonotonicTime,
  check_at: MonotonicTime,
) {
  proved require @get(id) is some(current) and current.status is not :idle

  edit record = @records[id]
  if record.status is :opening { @opening -= 1 }
  turn = record.turn.checked_add(1) else panic("no member is lent 2^63 times")
  record = Record { status: :idle, turn, expires_at, check_at }
  _ = @idle.put((record.due_at(), id), member)
}

// Hands an idle member out, for the purpose that `status` names.
pub fn Roster.hand_out(edit self, id: Int, status: Status) -> Loan<T> {
  proved require @get(id)?.status == :idle, status is :checking | :lent | :closing

  edit record = @records[id]
  member = @idle.remove((record.due_at(), id)) else panic("an idle member's value is kept")
  record.status = status
  Loan { ticket: Ticket { pool_id: @pool_id, member_id: id, turn: record.turn }, member }
}

// Forgets a member that's out and won't be back.
pub fn Roster.remove(edit self, id: Int) {
  proved require @get(id) is some(current) and current.status is not :idle

  if @records.swap_remove(id)?.status == :opening { @opening -= 1 }
}
