// When a client is turned away, and when it mustn't be.
import pool { Settings }
import sim
import system { FakeStdout }
import tasks
import ../connections { Connections, Database, new_desk, with_connection }
import ../main { PretendDatabase, run_client }
import ./databases { Ledger, Sessions, SlowDatabase }
import ./helpers { brisk, with_pool }

with Console = FakeStdout.new(), Database = PretendDatabase {}

// With no faults, a simulation still resumes tasks a little late, as a real machine does.
test "a client with no time to wait gets an idle connection"
    with Connections = new_desk(Settings { capacity: 2, max_age: 1h }) {
  simulate(only: [], () => with_pool(() => {
    expect run_client(0)
    with_connection(0s, _ => true)
  }))
}

test "a client with no time to wait has a connection opened for the next one"
    with Connections = new_desk(brisk) {
  simulate(only: [], () => with_pool(() => {
    with_connection(0s, _ => true) catch _ {}
  }))

  expect Database.sessions == 1
}

type Millis = Int where 0 <= it <= 5

test "a client is only turned away if no connection was free before its deadline" (
  held_for: Millis,
  asks_after: Millis,
  timeout: Millis,
) with Connections = new_desk(Settings { capacity: 1, max_age: 1h }) {
  simulate(only: [], () => with_pool(() => {
    expect run_client(0)
    (freed_at, missed_deadline) = tasks.all(
      () => {
        with_connection(1m, _ => tasks.sleep(held_for * 1ms) is :woke)
        Clock.monotonic()
      },
      () => {
        _ = tasks.sleep(asks_after * 1ms)
        deadline = Clock.monotonic() + timeout * 1ms
        with_connection(timeout * 1ms, _ => true) catch _ { return some(deadline) }
        none
      },
    )

    if missed_deadline is some(deadline) { expect deadline <= freed_at }
  }))
}

// The largest minimum orders more connects than can run at once.
test "a client is answered at its deadline, however many jobs are under way"
    with Connections =
        new_desk(Settings { capacity: 20_000, max_age: 1h, minimum: each(0, 600, 20_000) }),
      Sessions = Ledger.new(),
      Database = SlowDatabase { connect_time: 900ms } {
  sim.set_max_delay(0ms)
  with_pool(() => {
    _ = tasks.sleep(100ms)
    for timeout in [0ms, 1ms, 2ms, 10ms, 50ms, 255ms, 0ms, 400ms] {
      start = Clock.monotonic()
      expect with_connection(timeout, _ => true) fails :no_connection
      expect Clock.monotonic() - start == timeout
    }
  })
}
