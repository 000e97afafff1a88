import pool { Closed }
import ./helpers { at, borrow_new, expect_open, expect_rest, expect_retire, new_pool }

test "closing turns away those who are waiting, and those who come later" {
  var names = new_pool(1)
  first = names.request(2m, at(0s))
  second = names.request(1m, at(0s))
  expect names.close() == [first, second]
  expect names.close().is_empty()
  expect names.request(1m, at(0s)) fails Closed {}
  expect_rest(edit names, 0s, until: none)
}

test "closing leaves out those who were served or canceled, but not those who are just late" {
  var names = new_pool(1)
  _ = borrow_new(edit names, "a", 0s)
  late = names.request(1s, at(0s))
  canceled = names.request(1m, at(0s))
  patient = names.request(1m, at(5s))
  expect names.cancel(canceled)
  expect names.close() == [late, patient]
  expect not names.cancel(late) and not names.cancel(patient)
}

test "a closed pool retires its idle members at once, and the others as they come in" {
  var names = new_pool(3)
  idle = borrow_new(edit names, "idle", 0s)
  lent = borrow_new(edit names, "lent", 0s)
  _ = names.request(1m, at(0s))
  opening = expect_open(edit names, 0s)
  names.give_back(idle, at(0s))
  _ = names.close()

  expect names.wake_time() == at(0s)
  names.retired(expect_retire(edit names, "idle", 0s))
  expect_rest(edit names, 0s, until: none)
  names.give_back(lent, at(1s))
  names.retired(expect_retire(edit names, "lent", 1s))
  names.opened(opening, "new", at(2s))
  names.retired(expect_retire(edit names, "new", 2s))
  expect names.size() == 0
}
