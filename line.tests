fn due_in(wait: Duration) -> Waiter {
  start = MonotonicTime.distant_past()
  Waiter { arrived_at: start, deadline: start + wait }
}

test "the front is by arrival, whatever the deadlines" {
  var line = Line.new()
  patient = line.join(due_in(9s))
  hurried = line.join(due_in(1s))
  expect line.front() == (patient, due_in(9s))
  expect line.earliest_deadline() == (due_in(1s).deadline, hurried)
}

test "equal deadlines come in order of arrival" {
  var line = Line.new()
  first = line.join(due_in(1s))
  second = line.join(due_in(1s))
  expect line.earliest_deadline()?.1 == first
  expect line.leave(first)
  expect line.earliest_deadline()?.1 == second
}

test "a waiter leaves once, and its number isn't used again" {
  var line = Line.new()
  gone = line.join(due_in(1s))
  expect line.leave(gone)
  expect line.size() == 0 and line.front() is none and line.earliest_deadline() is none
  expect line.join(due_in(1s)) != gone
  expect not line.leave(gone)
  expect line.size() == 1
}
