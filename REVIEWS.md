# Reviews

## 2027-01-06, after changing the capacity (4b20661)
**No bug found.**

### What I tried
- A caller that keeps its own books, over 50,000 random pools of 1,200 steps each, with many tied
  times, failed opens, cancels, stale reports, changes of capacity and a close. It checked the size,
  the order of service, deadlines, ages, pauses, the minimum, wake times and each refusal's reason.
- 100,000 failed opens in a row, with pauses from 1 µs to an hour, while the capacity went back and
  forth between 1 and the largest Int.
- The demo with 3,000 clients that each raise the capacity, and with changes of capacity under
  simulated panics and cancels. No session was left open.
- README.md's example from another project, which also can't write the settings or forge a loan.
  test/large.stet takes about 3 s for a million waiters and 100,000 members.

### For the owner to decide
README.md or NOTES.md allows each of these, but each could hurt a user. The first matters most.
1. **A pool can't be lowered below its size, which is when the ticket most wants it lowered.** I ran
   the demo with README.md's web server settings (capacity 20) and 30 steady clients, and called
   `follow_share(10)` every second for nearly two hours. All 7,000 calls were refused, and the pool
   still had 20 connections, having opened 60 replacements. A quiet pool is stuck too: with 5 idle
   members, `max_age: forever` and no idle limit, a change to 2 was refused a day later. The ticket
   doesn't list this refusal, but SPEC.md says that the pool never exceeds its capacity, so I don't
   count it as a bug. It's the open question in NOTES.md. If the refusal stays, should the demo step
   down as README.md describes? Its tasks can't, since a freed place goes to a waiter before they run.
2. **Lowering the capacity while opens fail can retire the last working member.** Capacity 2, minimum
   1, maximum age 60 s, lead 10 s. A opens at 0 s, and later opens fail. A change to 1 at 52 s makes
   the pool full, so A is retired at once, and a request at 54 s times out. Without the change it gets A.
3. **A slow close of any member holds up renewal, even with room.** Capacity 10, minimum 1, maximum
   age 60 s, lead 10 s. A and B open at 0 s, and later opens take 3 s. B is discarded at 49 s, and
   takes 30 s to close. Idle A's replacement is ordered at 60 s and not at 50 s, so a request at 61 s
   with a timeout of 1 s times out. With a quick close it's served.
4. **One open that hangs can stop all opening.** With two opens under way, one fails and the other
   isn't reported. The pool has room for four more, but sleeps until its waiters' deadline, an hour on.
5. **The pool trusts its caller about members, ids and times.** With a maximum age of an hour:
   - After two loans' members were swapped, one was lent at 61 minutes old.
   - Of two pools with one id, the second accepted the first's loan, lent that member, and refused its own.
   - After one time a day ahead, a member was lent at 5 hours old, and a request with a timeout of 1 s
     was still waiting an hour later.
