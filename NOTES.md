# Notes

## Open questions about the spec
- **When does a member's age start?** We count from the report that it opened, and not from the
  order to open it. At exactly its maximum age it's already too old.
- **What happens exactly at a deadline?** The waiter gets a member if one is ready at that instant,
  and otherwise times out. After that instant it gets none, even if the pool was woken late. So
  a timeout of 0 only works if `next` gets the request's own time. The alternative is to serve a late
  waiter whenever a member was ready in time, and then a loan could come after its deadline.
- **Is a loan from another pool an "unknown return"?** We say yes. The package has no source of
  unique numbers, so the caller gives each pool an id, and pools that share one can't be told apart.
- **Does a borrower have to return the same member?** We trust it to. Using a connection often means
  editing it, and code that may edit `loan.member` may also replace it. The pool can't compare values
  of any type, so rules 2 and 5 go by the ticket. Making the member read-only would stop swaps, but
  then no member could be edited while it's on loan.
- **What if a caller reports a time from the future by mistake?** The pool's clock jumps there, and
  stands still until real time catches up. Meanwhile a member can be lent past its real maximum age,
  and a waiter can be served after its real deadline. The pool reads no clock, so it can't tell which
  time was wrong. The alternative is to refuse a time that's far behind the latest, which needs a limit.

## Rules that must always hold
1. The pool never has more members than its capacity, counting those being opened, checked or closed.
2. No member is ever with two borrowers.
3. A repeated or unknown return is refused and changes nothing.
4. Nobody jumps the queue: waiters are served in arrival order, unless they cancel or time out.
5. A member past its maximum age is never lent, and one on loan is retired when it comes back.
6. Nobody is forgotten: the pool asks to be woken as soon as it has something to do, and no sooner.

## Other rules
- A time that's earlier than one already reported counts as that later one. So one time from the far
  future ages every member and times out every waiter that the pool has then.
- At `MonotonicTime.distant_future()` nothing is opened, and every request times out at once.
- A timeout of 0 gets an idle member or times out at once, but starts an open if there's room. A
  negative one just times out.
- Of the idle members, the one whose check or expiry is furthest off is lent. That's usually the one
  that was used last.
- A member whose check is due isn't lent until it passes, except to a request that arrived before the
  check fell due. Being opened or given back counts as passing.
- One member is opened for each waiter, room permitting. A member that's being checked isn't counted
  on, so a slow check can lead to another open.
- An open that's under way isn't called off when its waiter leaves. The member becomes idle.
- An open that fails during a pause doesn't lengthen it, and any success ends it. Pauses have no
  jitter, and a failed check or a discarded member doesn't cause one.
- No pause is longer than `longest_retry_pause`, even if `first_retry_pause` is.
- A member that's discarded or too old counts as idle until `next` retires it.
