fn at(elapsed: Duration) -> MonotonicTime { MonotonicTime.distant_past() + elapsed }

fn Roster.add_idle(
  edit self,
  take member: T,
  expires_at: MonotonicTime,
  check_at: MonotonicTime,
) -> Int {
  id = @start_opening().member_id
  @take_in(id, member, expires_at, check_at)
  id
}

test "a member is counted from the start of its opening to its removal" {
  var roster = Roster<Text>.new(1)
  id = roster.start_opening().member_id
  expect roster.size() == 1 and roster.opening == 1
  roster.take_in(id, "a", at(1m), at(1m))
  expect roster.size() == 1 and roster.opening == 0
  expect roster.hand_out(id, :closing).member == "a"
  expect roster.size() == 1 and roster.first_due() is none
  roster.remove(id)
  expect roster.size() == 0
}

test "a ticket is void once its member has come in, even if it goes out again" {
  var roster = Roster<Text>.new(1)
  id = roster.add_idle("a", at(1m), at(1m))
  first = roster.hand_out(id, :lent)
  expect roster.status_of(first.ticket) == :lent
  roster.take_in(id, first.member, at(1m), at(1m))
  expect roster.status_of(first.ticket) is none
  second = roster.hand_out(id, :lent)
  expect roster.status_of(first.ticket) is none and roster.status_of(second.ticket) == :lent
}

test "another roster's ticket is unknown" {
  var ours = Roster<Text>.new(1), theirs = Roster<Text>.new(2)
  expect ours.status_of(ours.start_opening()) == :opening
  expect ours.status_of(theirs.start_opening()) is none
}

test "idle members are ordered by their expiry or their check, whichever is first" {
  var roster = Roster<Text>.new(1)
  _ = roster.add_idle("middle", at(2m), at(9m))
  late = roster.add_idle("late", at(3m), at(4m))
  early = roster.add_idle("early", at(9m), at(1m))
  expect roster.first_due()?.0 == early and roster.last_due()?.0 == late
}
