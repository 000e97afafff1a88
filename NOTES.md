# Notes

## Rules that must always hold
These hold with any settings, and however the capacity is changed, also while it steps down.
1. The pool never has more members than its capacity, counting those being opened, checked or closed.
2. No member is ever with two borrowers.
3. A repeated or unknown return is refused and changes nothing.
4. Nobody jumps the queue: waiters are served in arrival order, unless they cancel or time out.
5. A member past its maximum age is never lent, and one on loan is retired when it comes back.
6. Nobody is forgotten: the pool asks to be woken as soon as it has something to do, and no sooner.
7. Retiring a member early never leaves fewer than the minimum in service (idle, lent or being
   checked), except one fewer to renew a full pool.
8. Until it's closed, the pool never rests short of its minimum, counting opens under way, while it
   has room and may open.
9. A change of capacity costs no waiter its place or its deadline, and every loan or job that's out
   can still be reported.
10. A change of capacity that's refused changes nothing.
11. While it steps down to a number, the pool opens nothing, and never rests with an idle member while
    more than that number are in service.
12. Failed opens are forgotten only when an open succeeds, when one is ordered at least the longest
    pause after the last pause ended, or when a member that's reported closed or lost leaves none in
    service or being closed.

## Other rules
### Time
- A member's age counts from the report that it opened. It's too old, aging or past the idle limit from
  the very instant that it reaches that time.
- At its deadline, a waiter gets a member if one is ready, and otherwise times out. So a timeout of 0
  gets an idle member or times out at once, but starts an open if there's room. A negative one just
  times out.
- An idle limit of `forever` (about 31 years) or more never runs out, even if the maximum age is longer.
- The pool doesn't ask to be woken at `MonotonicTime.distant_future()` for an open.

### Opening
- One member is opened for each waiter, room permitting, and an open counts toward both the minimum and
  a waiter, whichever it was ordered for. A member that's being checked isn't counted on for a waiter,
  so a slow check can lead to another open.
- An open that's under way isn't called off when its waiter leaves. The member becomes idle.
- An open that fails during a pause doesn't lengthen it. Pauses have no jitter, and a failed check or
  a discarded member doesn't cause one.

### Retiring
- Discarded and too old members are retired first, then aging ones, oldest first, and then those past
  the idle limit, longest unused first.
- Of members that tie for oldest or for last use, the one whose open was ordered first is retired first
  and lent last.
- A member that's aging and due for a check has its replacement ordered first, and is then checked.
- A member that's discarded or too old counts as idle until `next` retires it.
- A step down goes on after the pool is closed, so the capacity still falls to that number.
