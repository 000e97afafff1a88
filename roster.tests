fn at(elapsed: Duration) -> MonotonicTime { MonotonicTime.distant_past() + elapsed }

fn Roster.add_idle(edit self, take member: T, times: Times) -> Int {
  id = @start_opening().member_id
  @take_in(id, member, times)
  id
}

// These tests have no renewal lead, so a member starts aging when it expires.
fn timed(expires: Duration, check: Duration, used: Duration = 0s) -> Times {
  Times { aging_at: at(expires), expires_at: at(expires), check_at: at(check), used_at: at(used) }
}

test "a member is counted from the start of its opening to its removal" {
  var roster = Roster<Text>.new(1)
  id = roster.start_opening().member_id
  expect roster.size() == 1 and roster.opening == 1
  roster.take_in(id, "a", timed(expires: 1m, check: 1m))
  expect roster.size() == 1 and roster.opening == 0
  expect roster.hand_out(id, :closing).member == "a"
  expect roster.size() == 1 and roster.oldest() is none and roster.earliest_check() is none
  roster.remove(id)
  expect roster.size() == 0
}

test "a ticket is void once its member has come in, even if it goes out again" {
  var roster = Roster<Text>.new(1)
  id = roster.add_idle("a", timed(expires: 1m, check: 1m))
  first = roster.hand_out(id, :lent)
  expect roster.status_of(first.ticket) == :lent
  roster.take_in(id, first.member, timed(expires: 1m, check: 1m))
  expect roster.status_of(first.ticket) is none
  second = roster.hand_out(id, :lent)
  expect roster.status_of(first.ticket) is none and roster.status_of(second.ticket) == :lent
}

test "another roster's ticket is unknown" {
  var ours = Roster<Text>.new(1), theirs = Roster<Text>.new(2)
  expect ours.status_of(ours.start_opening()) == :opening
  expect ours.status_of(theirs.start_opening()) is none
}

test "idle members are ordered by their age, and by their check" {
  var roster = Roster<Text>.new(1)
  _ = roster.add_idle("middle", timed(expires: 3m, check: 4m))
  oldest = roster.add_idle("oldest", timed(expires: 2m, check: 9m))
  due = roster.add_idle("due", timed(expires: 9m, check: 1m))
  expect roster.oldest()?.0 == oldest and roster.earliest_check() == (at(1m), due)
}

test "a member that's unfit to lend is set aside until it has been out" {
  var roster = Roster<Text>.new(1)
  fit = roster.add_idle("fit", timed(expires: 9m, check: 9m, used: 1s))
  due = roster.add_idle("due", timed(expires: 9m, check: 1m, used: 2s))
  expect roster.choose(at(1m), at(1m)) == fit
  expect roster.on_offer.size == 1 and roster.set_aside.size == 1
  check = roster.hand_out(due, :checking)
  roster.take_in(due, check.member, timed(expires: 9m, check: 9m, used: 2s))
  expect roster.choose(at(1m), at(1m)) == due and roster.set_aside.is_empty()
}
