# Reviews

## 2027-01-06, after changing the capacity (4b20661)
**No bug found.**

### What I tried
- A caller that keeps its own books, over 50,000 random pools of 1,200 steps each, with many tied
  times, failed opens, cancels, stale reports, changes of capacity and a close. It checked the size,
  the order of service, deadlines, ages, pauses, the minimum, wake times and each refusal's reason.
- 100,000 failed opens in a row, with pauses from 1 µs to an hour, while the capacity went back and
  forth between 1 and the largest Int.
- The demo with 3,000 clients that each raise the capacity, and with changes of capacity under
  simulated panics and cancels. No session was left open.
- README.md's example from another project, which also can't write the settings or forge a loan.
  test/large.stet takes about 3 s for a million waiters and 100,000 members.

### For the owner to decide
README.md or NOTES.md allows each of these, but each could hurt a user. The first matters most.
1. **A pool can't be lowered below its size, which is when the ticket most wants it lowered.** I ran
   the demo with README.md's web server settings (capacity 20) and 30 steady clients, and called
   `follow_share(10)` every second for nearly two hours. All 7,000 calls were refused, and the pool
   still had 20 connections, having opened 60 replacements. A quiet pool is stuck too: with 5 idle
   members, `max_age: forever` and no idle limit, a change to 2 was refused a day later. The ticket
   doesn't list this refusal, but SPEC.md says that the pool never exceeds its capacity, so I don't
   count it as a bug. It's the open question in NOTES.md. If the refusal stays, should the demo step
   down as README.md describes? Its tasks can't, since a freed place goes to a waiter before they run.
2. **Lowering the capacity while opens fail can retire the last working member.** Capacity 2, minimum
   1, maximum age 60 s, lead 10 s. A opens at 0 s, and later opens fail. A change to 1 at 52 s makes
   the pool full, so A is retired at once, and a request at 54 s times out. Without the change it gets A.
3. **A slow close of any member holds up renewal, even with room.** Capacity 10, minimum 1, maximum
   age 60 s, lead 10 s. A and B open at 0 s, and later opens take 3 s. B is discarded at 49 s, and
   takes 30 s to close. Idle A's replacement is ordered at 60 s and not at 50 s, so a request at 61 s
   with a timeout of 1 s times out. With a quick close it's served.
4. **One open that hangs can stop all opening.** With two opens under way, one fails and the other
   isn't reported. The pool has room for four more, but sleeps until its waiters' deadline, an hour on.
5. **The pool trusts its caller about members, ids and times.** With a maximum age of an hour:
   - After two loans' members were swapped, one was lent at 61 minutes old.
   - Of two pools with one id, the second accepted the first's loan, lent that member, and refused its own.
   - After one time a day ahead, a member was lent at 5 hours old, and a request with a timeout of 1 s
     was still waiting an hour later.

## 2027-01-06, a second look (2d778f4)
**No bug found.** The five questions above are still open.

### What I tried
- Copies of the demo that pool real sockets and real child processes, with 2,000 requests each, among
  them panics, cancels and clients stopped by limits. No other request failed, and no child was left.
- About 2,000 demo clients stopped by a limit on CPU time or memory, with members of up to 4 MB. Each
  time, the next client got a working connection, and the pool closed down to 0.
- The demo with three pools at once, nested loans, 50,000 waiters, and a close (or two) at generated
  times during slow opens, checks and closes.
- 20 million requests through 16 million members, in 8 s and 14 MB. Members of 1 MB are lent as fast
  as members of 1 byte.
- Earlier versions' tests and demos against today's package. Those from before the capacity ticket
  all pass. Of those from before the minimum, three model tests differ in which idle member is lent,
  as that ticket asked.

### For the owner to decide
No rule forbids these, but each could hurt a user. "Web settings" are README.md's, run in the demo.
1. **The demo's timeouts are late while it runs very many jobs.** With `ulimit -n 1024`, capacity 600
   and connects of 900 ms, 600 clients with a timeout of 50 ms were turned away after 902 ms. With
   500 of each, or a limit of 20,000 files, it took 51 ms. I don't count it as a bug, since it takes
   a very large pool, and the delay was within a job's time limit.
2. **Failed opens are remembered however long ago they were.** Capacity 5, and timeouts of 5 s on
   the second day:
   - One open fails, and its waiter times out at 50 ms. A day later five requests come, and opens
     take 3 s. Just one is ordered at first, and four of the five time out.
   - Opens fail for 30 s. A day later one more fails, and isn't retried before its waiter times out.
3. **Failed renewals can leave the pool empty and paused.** Web settings, one steady client, and a
   database that allows 4 sessions. Every replacement is refused, so all four members expire at
   30 minutes. The database then has room, but two requests in a row, of 1 s each, time out.
4. **A pool that always has a waiter isn't renewed.** Web settings, 21 steady clients, and 900 ms for
   each query, connect and disconnect. The longest wait goes from 0.9 s to 2.7 s as the members expire.
5. **A broken member doesn't make the pool wary.** With web settings:
   - After the database dropped 20 idle sessions, 18 of the next 40 clients were lent a dead one.
   - When connects worked but every query broke, 1,000 clients caused 1,000 connects in 100 ms.
6. **Every member can be out for a check at once.** Web settings, connects of 500 ms and pings of
   200 ms. All four are checked at 30.5 s, and a request at 30.55 s with a timeout of 100 ms times out.
7. **The demo depends on its pool's task.** Canceling `serve` left all 20 sessions open, as a comment
   warns. And with no such task, a client with a timeout of 1 s was still waiting an hour later.
