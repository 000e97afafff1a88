fn at(elapsed: Duration) -> MonotonicTime { MonotonicTime.distant_past() + elapsed }

fn Roster.add_idle(
  edit self,
  take member: T,
  expires_at: MonotonicTime,
  check_at: MonotonicTime,
  used_at: MonotonicTime = at(0s),
) -> Int {
  id = @start_opening().member_id
  @take_in(id, member, aging_at: expires_at, expires_at, check_at, used_at)
  id
}

test "a member is counted from the start of its opening to its removal" {
  var roster = Roster<Text>.new(1)
  id = roster.start_opening().member_id
  expect roster.size() == 1 and roster.opening == 1
  roster.take_in(id, "a", at(1m), at(1m), at(1m), at(0s))
  expect roster.size() == 1 and roster.opening == 0
  expect roster.hand_out(id, :closing).member == "a"
  expect roster.size() == 1 and roster.oldest() is none and roster.earliest_check() is none
  roster.remove(id)
  expect roster.size() == 0
}

test "a ticket is void once its member has come in, even if it goes out again" {
  var roster = Roster<Text>.new(1)
  id = roster.add_idle("a", at(1m), at(1m))
  first = roster.hand_out(id, :lent)
  expect roster.status_of(first.ticket) == :lent
  roster.take_in(id, first.member, at(1m), at(1m), at(1m), at(0s))
  expect roster.status_of(first.ticket) is none
  second = roster.hand_out(id, :lent)
  expect roster.status_of(first.ticket) is none and roster.status_of(second.ticket) == :lent
}

test "another roster's ticket is unknown" {
  var ours = Roster<Text>.new(1), theirs = Roster<Text>.new(2)
  expect ours.status_of(ours.start_opening()) == :opening
  expect ours.status_of(theirs.start_opening()) is none
}

test "idle members are ordered by their age, and by their check" {
  var roster = Roster<Text>.new(1)
  _ = roster.add_idle("middle", at(3m), at(4m))
  oldest = roster.add_idle("oldest", at(2m), at(9m))
  due = roster.add_idle("due", at(9m), at(1m))
  expect roster.oldest()?.0 == oldest and roster.earliest_check() == (at(1m), due)
}

test "a member that's unfit to lend is set aside until it has been out" {
  var roster = Roster<Text>.new(1)
  fit = roster.add_idle("fit", at(9m), at(9m), used_at: at(1s))
  due = roster.add_idle("due", at(9m), at(1m), used_at: at(2s))
  expect roster.choose(at(1m), at(1m)) == fit
  expect roster.on_offer.size == 1 and roster.set_aside.size == 1
  roster.take_in(due, roster.hand_out(due, :checking).member, at(9m), at(9m), at(9m), at(2s))
  expect roster.choose(at(1m), at(1m)) == due and roster.set_aside.is_empty()
}
