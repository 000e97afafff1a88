import sim
import system { FakeLog, FakeStdout }
import ./tests/databases {
  BuggyDatabase, Call, CountingDatabase, Ledger, Sessions, ShakyDatabase, SlowDatabase,
}
import ./tests/helpers { Holders, Watch, brisk, visit, warm, web, with_pool }

test "the demo serves six clients with two connections" {
  var stdout = FakeStdout.new()
  with Console = edit stdout, Log = FakeLog.new() { main() }
  lines = stdout.out.utf8_lossy()
  expect lines.count("opens") == 2 and lines.count("closes") == 2
  expect lines.ends_with("6 clients were served\n")
}

with Console = FakeStdout.new(),
  Log = FakeLog.new(),
  Database = PretendDatabase {},
  Watch = Holders.new()

test "clients that run at once never share a connection, whatever fails or is canceled"
    with Connections = new_desk(each(brisk, warm)) {
  simulate(() => with_pool(() => tasks.each_index(5, n => {
    for round in 0..3 {
      // Some clients are canceled before their own deadline, and others time out.
      _ = tasks.within((n + 1) * 25ms, () => visit(round * 50ms) catch _ {})
      _ = tasks.sleep(round * 100ms)
    }
  })))
}

test "patient clients are all served, as connections age and are replaced"
    with Connections = new_desk(each(brisk, warm)) {
  with_pool(() => tasks.each_index(100, _ => visit(1m) catch e { panic("a client wasn't served") }))
  expect Watch.visits() == 100 and Database.sessions >= 10

  // Each looks for its answer when it asks, and when there is one.
  expect Connections.take_answer.calls.size <= 2 * 100
}

test "closing the pool turns away the clients that are waiting, without delay"
    with Connections = new_desk(brisk) {
  start = Clock.monotonic()

  // Two clients hold the connections from the start, for 30ms.
  with_pool(() => tasks.each_index(6, n => if n < 5 {
    visit(1m) catch _ { expect Clock.monotonic() - start < 30ms }
  } else {
    _ = tasks.sleep(10ms)
    Connections.close()
  }))

  expect Watch.visits() == 2
}

test "a client that panics doesn't use up the pool" with Connections = new_desk(brisk) {
  sim.allow_panics(3)
  with_pool(() => {
    for _ in 0..3 {
      tasks.isolated(() => with_connection(1s, _ => panic("a bug in a client"))) catch _ {}
    }

    expect run_client(0)
  })

  expect Database.connect.calls.size == 4 and Database.disconnect.calls.size == 4
}

test "a connection whose open was cut short is closed" with Connections = new_desk(brisk) {
  Database.connect.answer_next(:cut_short(:connected(77)))
  with_pool(() => { expect run_client(0) })
  expect Database.disconnect.calls.map(call => call.args.session) == [77, 1]
}

test "a refused open is tried again, and a broken connection is replaced"
    with Connections = new_desk(brisk) {
  Database.connect.answer_next(:refused)
  Database.query.answer_next(:broken)
  with_pool(() => {
    expect visit(1s) fails :broken
    expect run_client(0)
  })

  expect Database.connect.calls.size == 3 and Database.disconnect.calls.size == 2
}

// With no faults, a simulation still resumes tasks a little late, as a real machine does.
test "a client with no time to wait gets an idle connection"
    with Connections = new_desk(Settings { capacity: 2, max_age: 1h }) {
  simulate(only: [], () => with_pool(() => {
    expect run_client(0)
    with_connection(0s, _ => true)
  }))
}

type Millis = Int where 0 <= it <= 5

test "a client is only turned away if no connection was free before its deadline" (
  held_for: Millis,
  asks_after: Millis,
  timeout: Millis,
) with Connections = new_desk(Settings { capacity: 1, max_age: 1h }) {
  simulate(only: [], () => with_pool(() => {
    expect run_client(0)
    (freed_at, missed_deadline) = tasks.all(
      () => {
        with_connection(1m, _ => tasks.sleep(held_for * 1ms) is :woke)
        Clock.monotonic()
      },
      () => {
        _ = tasks.sleep(asks_after * 1ms)
        deadline = Clock.monotonic() + timeout * 1ms
        with_connection(timeout * 1ms, _ => true) catch _ { return some(deadline) }
        none
      },
    )

    if missed_deadline is some(deadline) { expect deadline <= freed_at }
  }))
}

test "a client with no time to wait has a connection opened for the next one"
    with Connections = new_desk(brisk) {
  simulate(only: [], () => with_pool(() => {
    with_connection(0s, _ => true) catch _ {}
  }))

  expect Database.sessions == 1
}

test "a client that's stopped while it waits doesn't use up the pool"
    with Connections = new_desk(Settings { capacity: 1, max_age: 1h }) {
  sim.allow_panics(1)
  with_pool(() => {
    _ = tasks.all(
      () => visit(1s) catch _ { panic("the first client wasn't served") },
      () => {
        _ = tasks.sleep(5ms)

        // The panic stops the task beside it too.
        tasks.isolated(() => tasks.each_index(2, n => if n == 0 {
          _ = run_client(0)
        } else {
          _ = tasks.sleep(5ms)
          panic("a bug beside a client")
        })) catch _ {}
      },
    )

    expect run_client(1)
  })
}

test "a job that panics doesn't keep its place in the pool"
    with Connections = new_desk(brisk), Database = BuggyDatabase { panics_in: each(Call.all) } {
  sim.allow_panics(10)
  with_pool(() => {
    _ = run_client(0)
    _ = tasks.sleep(1s)
  })
}

// Clients are canceled by this, since the fault `:cancel` can also hit Stet's own retry of a
// cleanup, which then never runs.
fn patience() -> Duration {
  for limit in [0ms, 1ms, 5ms, 11ms, 15ms] {
    if sim.should_fail("cancel after {limit}", kinds: [:cut_short]) { return limit }
  }

  forever
}

// Three clients compete for two connections, and any client or job may be stopped at any point.
// They pause for long enough that connections are checked, and grow old.
fn run_shaky_clients(faults: [sim.FaultKind]) {
  sim.allow_panics(1000)
  simulate(only: faults, () => tasks.each_index(3, n => {
    for round in 0..2 {
      tasks.isolated(() => _ = tasks.within(patience(), () => run_client(n))) catch _ {}
      _ = tasks.sleep(50ms + round * 300ms)
    }
  }))
}

test "whatever is stopped, and whenever, every place in the pool can be used again"
    with Connections = new_desk(each(brisk, warm)),
      Sessions = Ledger.new(),
      Database = ShakyDatabase {} {
  with_pool(() => {
    run_shaky_clients([:task_panic, :cut_short, :error])
    with_connection(1m, _ => run_client(0))
  })
}

test "whatever is stopped, the database never has more sessions than the capacity, and none is left"
    with Connections = new_desk(each(brisk, warm)),
      Sessions = Ledger.new(),
      Database = ShakyDatabase {} {
  // With `:error`, a disconnect could fail, and then the database has to end the session itself.
  with_pool(() => run_shaky_clients([:task_panic, :cut_short]))
  expect Sessions.peak() <= brisk.capacity and Sessions.size() == 0
}

data Client { arrives_at: u8, timeout: u8, canceled_after: u8 }

test "however its wait ends, a client is woken at most once" (clients: List<Client>, closes_at: u8)
    with Connections = new_desk(brisk) {
  with_pool(
    () => _ = tasks.all(
      () => tasks.each_index(clients.size, n => {
        client = clients[n]
        _ = tasks.sleep(Int(client.arrives_at) * 1ms)
        _ = tasks.within(Int(client.canceled_after) * 1ms, () => {
          visit(Int(client.timeout) * 1ms) catch _ {}
        })
      }),
      () => {
        _ = tasks.sleep(Int(closes_at) * 1ms)
        Connections.close()
      },
    )
  )

  expect Connections.take_answer.calls.size <= 2 * clients.size
}

test "the minimum is opened before any client comes, even if the first connects are refused"
    with Connections = new_desk(Settings { capacity: 3, max_age: 1h, minimum: 2 }) {
  for _ in 0..each(0..4) { Database.connect.answer_next(:refused) }
  with_pool(() => {
    _ = tasks.sleep(1s)
    with_connection(0s, _ => true)
  })

  expect Database.sessions == 2 and Database.disconnect.calls.size == 2
}

test "after a burst, the database is left with the minimum"
    with Connections = new_desk(Settings { capacity: 5, max_age: 1h, minimum: 2, idle_limit: 1m }),
      Sessions = Ledger.new(),
      Database = CountingDatabase {} {
  with_pool(() => {
    tasks.each_index(20, n => { expect run_client(n) })
    _ = tasks.sleep(59s)
    expect Sessions.size() == 5
    _ = tasks.sleep(2s)
    expect Sessions.size() == 2
  })
}

test "no client waits for a connect while connections that opened together are renewed"
    with Connections =
        new_desk(Settings { capacity: each(2, 3), max_age: 10s, minimum: 2, renewal_lead: 2s }),
      Sessions = Ledger.new(),
      Database = SlowDatabase {} {
  with_pool(() => {
    _ = tasks.sleep(1s)
    for _ in 0..300 {
      with_connection(0s, _ => true)
      _ = tasks.sleep(100ms)
    }
  })

  expect Database.connect.calls.size == 8 and Sessions.size() == 0
}

test "a task that raises the capacity has the waiting clients served at once"
    with Connections = new_desk(Settings { capacity: 1, max_age: 1h }) {
  start = Clock.monotonic()
  with_pool(() => tasks.each_index(4, n => if n < 3 {
    with_connection(10s, _ => {
      expect Clock.monotonic() - start < 2s
      tasks.sleep(1m) is :woke
    })
  } else {
    _ = tasks.sleep(1s)
    expect Database.sessions == 1 and follow_share(3)
  }))

  expect Connections.capacity() == 3 and Database.sessions == 3
}

test "a share that's refused is logged, and the pool goes on serving"
    with Connections = new_desk(Settings { capacity: 3, max_age: 1h, minimum: 2 }) {
  with_pool(() => {
    tasks.each_index(3, n => { expect run_client(n) })
    expect not follow_share(0) and not follow_share(1) and run_client(3)
    expect follow_share(2)
  })

  expect Connections.step_down(5) fails :closed
  expect Log.lines == [
    `the capacity is 3, not 0: "the capacity has to be at least 1"`,
    `the capacity is 3, not 1: "the capacity can't be below the pool's minimum of 2"`,
  ]
}

// Each client asks for a new share, and then for a connection.
data Tenant { arrives_at: u8, share: Share }
type Share = Int where 0 <= it <= 5

test "while tasks change the capacity, all are served and the database never has more sessions" (
  tenants: [Tenant; 8],
)
    with Connections = new_desk(each(brisk, warm)),
      Sessions = Ledger.new(),
      Database = CountingDatabase {} {
  always(
    () => Sessions.size() <= Connections.capacity(),
    () => {
      simulate(only: [], () => with_pool(() => tasks.each_index(tenants.size, n => {
        _ = tasks.sleep(Int(tenants[n].arrives_at) * 2ms)
        _ = follow_share(tenants[n].share)
        with_connection(1m, _ => tasks.sleep(100ms) is :woke)
      })))
    },
  )

  expect Sessions.size() == 0
}

test "a busy pool comes down to a share that it's given once"
    with Connections = new_desk(web), Sessions = Ledger.new(), Database = CountingDatabase {} {
  with_pool(() => tasks.each_index(31, n => if n < 30 {
    for _ in 0..10 { with_connection(10s, _ => tasks.sleep(100ms) is :woke) }
  } else {
    _ = tasks.sleep(250ms)
    expect Sessions.size() == 20 and follow_share(10)
    _ = tasks.sleep(250ms)
    expect Sessions.size() == 10 and Connections.capacity() == 10
  }))

  expect Database.connect.calls.size == 20
}

test "a quiet pool whose connections never age comes down to its share"
    with Connections = new_desk(Settings { capacity: 5, max_age: forever }),
      Sessions = Ledger.new(),
      Database = CountingDatabase {} {
  with_pool(() => {
    tasks.each_index(5, _ => with_connection(1s, _ => tasks.sleep(100ms) is :woke))
    _ = tasks.sleep(10m)
    expect Sessions.size() == 5 and follow_share(2)
    _ = tasks.sleep(100ms)
    expect Sessions.size() == 2 and Connections.capacity() == 2
  })
}

data Change { after: u8, share: Share }
type Clients = Int where 0 <= it <= 6

test "whatever its load, the pool is within its latest share once the loans that were out are back" (
  clients: Clients,
  changes: [Change; 3],
) with Sessions = Ledger.new(), Database = CountingDatabase {} {
  sim.set_max_delay(0ms)
  settings = Settings { ..each(brisk, warm, web), capacity: 5 }
  with Connections = new_desk(settings) {
    with_pool(() => tasks.each_index(clients + 1, n => if n < clients {
      for _ in 0..=2 * n { with_connection(1m, _ => tasks.sleep(50ms) is :woke) }
    } else {
      var latest = 5
      for change in changes {
        _ = tasks.sleep(Int(change.after) * 1ms)
        is_allowed = change.share >= max(1, settings.minimum)
        expect follow_share(change.share) == is_allowed
        if is_allowed { latest = change.share }
      }

      // That's long enough for a loan and a disconnect.
      _ = tasks.sleep(60ms)
      expect Connections.capacity() == latest and Sessions.size() <= latest
    }))
  }
}

// The largest minimum orders more connects than can run at once.
test "a client is answered at its deadline, however many jobs are under way"
    with Connections =
        new_desk(Settings { capacity: 20_000, max_age: 1h, minimum: each(0, 600, 20_000) }),
      Sessions = Ledger.new(),
      Database = SlowDatabase { connect_time: 900ms } {
  sim.set_max_delay(0ms)
  with_pool(() => {
    _ = tasks.sleep(100ms)
    for timeout in [0ms, 1ms, 2ms, 10ms, 50ms, 255ms, 0ms, 400ms] {
      start = Clock.monotonic()
      expect with_connection(timeout, _ => true) fails :no_connection
      expect Clock.monotonic() - start == timeout
    }
  })
}
