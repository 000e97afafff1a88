// Calls to the database that fail, and clients and jobs that panic or are stopped.
import pool { Settings }
import sim
import system { FakeLog, FakeStdout }
import tasks
import ../connections { Connections, Database, new_desk, with_connection }
import ../main { PretendDatabase, run_client }
import ./databases { BuggyDatabase, Call, Ledger, Sessions, ShakyDatabase }
import ./helpers { Holders, Watch, brisk, visit, warm, with_pool }

with Console = FakeStdout.new(),
  Log = FakeLog.new(),
  Database = PretendDatabase {},
  Watch = Holders.new()

test "clients that run at once never share a connection, whatever fails or is canceled"
    with Connections = new_desk(each(brisk, warm)) {
  simulate(() => with_pool(() => tasks.each_index(5, n => {
    for round in 0..3 {
      // Some clients are canceled before their own deadline, and others time out.
      _ = tasks.within((n + 1) * 25ms, () => visit(round * 50ms) catch _ {})
      _ = tasks.sleep(round * 100ms)
    }
  })))
}

test "a refused open is tried again, and a broken connection is replaced"
    with Connections = new_desk(brisk) {
  Database.connect.answer_next(:refused)
  Database.query.answer_next(:broken)
  with_pool(() => {
    expect visit(1s) fails :broken
    expect run_client(0)
  })

  expect Database.connect.calls.size == 3 and Database.disconnect.calls.size == 2
}

test "a connection whose open was cut short is closed" with Connections = new_desk(brisk) {
  Database.connect.answer_next(:cut_short(:connected(77)))
  with_pool(() => { expect run_client(0) })
  expect Database.disconnect.calls.map(call => call.args.session) == [77, 1]
}

test "a client that panics doesn't use up the pool" with Connections = new_desk(brisk) {
  sim.allow_panics(3)
  with_pool(() => {
    for _ in 0..3 {
      tasks.isolated(() => with_connection(1s, _ => panic("a bug in a client"))) catch _ {}
    }

    expect run_client(0)
  })

  expect Database.connect.calls.size == 4 and Database.disconnect.calls.size == 4
}

test "a client that's stopped while it waits doesn't use up the pool"
    with Connections = new_desk(Settings { capacity: 1, max_age: 1h }) {
  sim.allow_panics(1)
  with_pool(() => {
    _ = tasks.all(
      () => visit(1s) catch _ { panic("the first client wasn't served") },
      () => {
        _ = tasks.sleep(5ms)

        // The panic stops the task beside it too.
        tasks.isolated(() => tasks.each_index(2, n => if n == 0 {
          _ = run_client(0)
        } else {
          _ = tasks.sleep(5ms)
          panic("a bug beside a client")
        })) catch _ {}
      },
    )

    expect run_client(1)
  })
}

test "a job that panics doesn't keep its place in the pool"
    with Connections = new_desk(brisk), Database = BuggyDatabase { panics_in: each(Call.all) } {
  sim.allow_panics(10)
  with_pool(() => {
    _ = run_client(0)
    _ = tasks.sleep(1s)
  })
}

// Clients are canceled by this, since the fault `:cancel` can also hit Stet's own retry of a
// cleanup, which then never runs.
fn patience() -> Duration {
  for limit in [0ms, 1ms, 5ms, 11ms, 15ms] {
    if sim.should_fail("cancel after {limit}", kinds: [:cut_short]) { return limit }
  }

  forever
}

// Three clients compete for two connections, and any client or job may be stopped at any point.
// They pause for long enough that connections are checked, and grow old.
fn run_shaky_clients(faults: [sim.FaultKind]) {
  sim.allow_panics(1000)
  simulate(only: faults, () => tasks.each_index(3, n => {
    for round in 0..2 {
      tasks.isolated(() => _ = tasks.within(patience(), () => run_client(n))) catch _ {}
      _ = tasks.sleep(50ms + round * 300ms)
    }
  }))
}

test "whatever is stopped, and whenever, every place in the pool can be used again"
    with Connections = new_desk(each(brisk, warm)),
      Sessions = Ledger.new(),
      Database = ShakyDatabase {} {
  with_pool(() => {
    run_shaky_clients([:task_panic, :cut_short, :error])
    with_connection(1m, _ => run_client(0))
  })
}

test "whatever is stopped, the database never has more sessions than the capacity, and none is left"
    with Connections = new_desk(each(brisk, warm)),
      Sessions = Ledger.new(),
      Database = ShakyDatabase {} {
  // With `:error`, a disconnect could fail, and then the database has to end the session itself.
  with_pool(() => run_shaky_clients([:task_panic, :cut_short]))
  expect Sessions.peak() <= brisk.capacity and Sessions.size() == 0
}
