// A borrower can change a loan's member. These tests show where README.md says the proofs stop.
import pool { Pool, Settings }
import ./helpers { at, borrow_new, expect_loan, expect_retire, new_pool }

test "a borrower's change to a member is kept, and doesn't make it young again" {
  var names = new_pool(1)
  var loan = borrow_new(edit names, "a", 0s)
  loan.member = "a, reconnected"
  names.give_back(loan, at(59m))
  _ = expect_retire(edit names, "a, reconnected", 1h)
}

test "age goes by the ticket, so members that are swapped between loans swap their ages" {
  var names = Pool<Text>.new(1, Settings { capacity: 2, max_age: 10s })
  var first = borrow_new(edit names, "old", 0s), second = borrow_new(edit names, "young", 8s)
  swap(edit first.member, edit second.member)
  names.give_back(first, at(9s))
  names.give_back(second, at(9s))

  request = names.request(1m, at(15s))
  loan = expect_loan(edit names, request, 15s)
  expect loan.member == "old" and loan.ticket.member_id == second.ticket.member_id
  _ = expect_retire(edit names, "young", 15s)
}

test "a member that's copied into another loan counts as two members" {
  var names = new_pool(2)
  kept = borrow_new(edit names, "a", 0s)
  var other = borrow_new(edit names, "b", 0s)
  other.member = kept.member
  names.give_back(other, at(0s))

  request = names.request(1m, at(0s))
  loan = expect_loan(edit names, request, 0s)
  expect loan.member == "a" and loan.ticket.member_id != kept.ticket.member_id
}
