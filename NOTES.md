# Notes

## Open questions about the spec
- **When does a member's age start?** We count from the report that it opened, and not from the
  order to open it. At exactly its maximum age it's already too old.
- **What happens exactly at a deadline?** The waiter gets a member if one is ready at that instant,
  and otherwise times out. After that instant it gets none, even if the pool was woken late.
- **Is a loan from another pool an "unknown return"?** We say yes. The package has no source of
  unique numbers, so the caller gives each pool an id, and pools that share one can't be told apart.

## Rules that must always hold
1. The pool never has more members than its capacity, counting those being opened, checked or closed.
2. No member is ever with two borrowers.
3. A repeated or unknown return is refused and changes nothing.
4. Nobody jumps the queue: waiters are served in arrival order, unless they cancel or time out.
5. A member past its maximum age is never lent, and one on loan is retired when it comes back.
6. Nobody is forgotten: the pool asks to be woken as soon as it has something to do, and no sooner.
