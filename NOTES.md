# Notes

## Open questions about the spec
- **Do old programs have to keep their proofs, as well as build?** Since a step down lowers the capacity
  as members go, a program's own claim that `retired`, `lost` or `open_failed` keeps the capacity is no
  longer true of every pool. Such a program builds and runs as before, but its claim is only proved
  once it also says that `target` is that capacity. We take that as the price of stepping down.

## Rules that must always hold
These hold with any settings, and however the capacity is changed, also while it steps down.
1. The pool never has more members than its capacity, counting those being opened, checked or closed.
2. No member is ever with two borrowers.
3. A repeated or unknown return is refused and changes nothing.
4. Nobody jumps the queue: waiters are served in arrival order, unless they cancel or time out.
5. A member past its maximum age is never lent, and one on loan is retired when it comes back.
6. Nobody is forgotten: the pool asks to be woken as soon as it has something to do, and no sooner.
7. Retiring a member early never leaves fewer than the minimum in service (idle, lent or being
   checked), except one fewer to renew a full pool.
8. Until it's closed, the pool never rests short of its minimum, counting opens under way, while it
   has room and may open.
9. A change of capacity costs no waiter its place or its deadline, and every loan or job that's out
   can still be reported.
10. A change of capacity that's refused changes nothing.
11. While it steps down to a number, the pool opens nothing, and never rests with an idle member while
    more than that number are in service.
12. Failed opens are forgotten only when an open succeeds, when one is ordered at least the longest
    pause after the last pause ended, or when a member that's reported closed or lost leaves none in
    service or being closed.

## Other rules
### Time
- A member's age counts from the report that it opened. At exactly its maximum age it's too old.
- At its deadline, a waiter gets a member if one is ready, and otherwise times out. After that instant
  it gets none, even if the pool was woken late.
- A timeout of 0 gets an idle member or times out at once, but starts an open if there's room. A
  negative one just times out.
- A time that's earlier than one already reported counts as that later one. So one time from the far
  future ages every member and times out every waiter that the pool has then, and the pool's clock
  stands still until real time catches up.
- At `MonotonicTime.distant_future()` nothing is opened, whatever the minimum, and every request times
  out at once. The pool doesn't ask to be woken then for an open.

### Loans
- A loan from another pool is an unknown return. Pools are told apart by the ids that the caller gives.
- A borrower is trusted to return the same member, so rules 2 and 5 go by the ticket.
- A member is used when it's reported as opened and when a borrower gives it back, and not when it
  passes a check. The most recently used of the idle members that may be lent is lent.
- A member whose check is due isn't lent until it passes, except to a request that arrived before the
  check fell due. Being opened or given back counts as passing.

### Opening
- The minimum is from 0 to the capacity. While those in service and those being opened are together
  fewer, the pool opens another if there's room. A new pool with a minimum asks to be woken at once.
- One member is opened for each waiter, room permitting. A member that's being checked isn't counted
  on, so a slow check can lead to another open.
- An open counts toward both the minimum and a waiter, whichever it was ordered for.
- An open that's under way isn't called off when its waiter leaves. The member becomes idle.
- Opens are failing from a failed open until it's forgotten. Meanwhile every open waits for the pause,
  and goes alone. Those for the minimum or for renewal are retried with nobody waiting.
- Each event in rule 12 forgets the failures: the pause ends, opens go side by side, and the next
  pause is the first.
- An open that fails during a pause doesn't lengthen it. Pauses have no jitter, and a failed check or
  a discarded member doesn't cause one.
- No pause is longer than `longest_retry_pause`, even if `first_retry_pause` is.

### Retiring
- The idle limit is more than 0. An idle member that has gone unused for at least that long is retired,
  longest unused first, but only while more than the minimum are in service.
- An idle limit of `forever` (about 31 years) or more never runs out, even if the maximum age is longer.
- The renewal lead is at least 0, and less than the maximum age. An idle member is aging once it's
  within the lead of that age, that instant included, and can still be lent.
- While a member is aging and none is being opened, the oldest aging one is retired if the pool is
  full, or if more than the minimum are in service and opens aren't failing. That waits until none is
  being closed. Otherwise another is opened, even during a close, and the old one serves meanwhile.
- A member that's aging and due for a check has its replacement ordered first, and is then checked.
- A member that can be lent to a waiter isn't retired early, except to step down. One that can be
  retired isn't checked.
- Discarded and too old members are retired first, then aging ones, then unused ones. A step down
  takes the longest unused ahead of an aging one.
- Of members that tie for oldest or for last use, the one whose open was ordered first is retired first
  and lent last.
- A member that's discarded or too old counts as idle until `next` retires it.
- A closed pool opens nothing and retires everything, whatever the minimum.

### Settings
- `Pool.new` refuses a minimum or a renewal lead that's out of range, with a panic. Any other setting
  that's out of range can't be built, which is a compile error or a panic.

### Changing the capacity
- The pool goes by its latest capacity, both for room to open and for whether it's full at a renewal.
- New room is used at once if a waiter, the minimum or a renewal needs it, and otherwise isn't used.
  While opens are failing, they still wait for the pause and go alone.
- A change is refused if the pool is closed, or if the number is below 1, below the minimum or (unless
  it's a step down) below the pool's size. The caller gets the first reason that applies, and no panic.
- Asking for the present capacity ends any step down, and does nothing else. A closed pool refuses
  even that.
- A step down goes on after the pool is closed, so the capacity still falls to that number.
- A change reports no time, and leaves the other settings and members' ages and checks as they are.
