// Changes to the capacity, which tasks make by `follow_share`.
import pool { Settings }
import sim
import system { FakeLog, FakeStdout }
import tasks
import ../connections { Connections, Database, follow_share, new_desk, with_connection }
import ../main { PretendDatabase, run_client }
import ./databases { CountingDatabase, Ledger, Sessions }
import ./helpers { brisk, warm, web, with_pool }

with Console = FakeStdout.new(), Log = FakeLog.new(), Database = PretendDatabase {}

test "a task that raises the capacity has the waiting clients served at once"
    with Connections = new_desk(Settings { capacity: 1, max_age: 1h }) {
  start = Clock.monotonic()
  with_pool(() => tasks.each_index(4, n => if n < 3 {
    with_connection(10s, _ => {
      expect Clock.monotonic() - start < 2s
      tasks.sleep(1m) is :woke
    })
  } else {
    _ = tasks.sleep(1s)
    expect Database.sessions == 1 and follow_share(3)
  }))

  expect Connections.capacity() == 3 and Database.sessions == 3
}

test "a share that's refused is logged, and the pool goes on serving"
    with Connections = new_desk(Settings { capacity: 3, max_age: 1h, minimum: 2 }) {
  with_pool(() => {
    tasks.each_index(3, n => { expect run_client(n) })
    expect not follow_share(0) and not follow_share(1) and run_client(3)
    expect follow_share(2)
  })

  expect Connections.step_down(5) fails :closed
  expect Log.lines == [
    `the capacity is 3, not 0: "the capacity has to be at least 1"`,
    `the capacity is 3, not 1: "the capacity can't be below the pool's minimum of 2"`,
  ]
}

// Each client asks for a new share, and then for a connection.
data Tenant { arrives_at: u8, share: Share }
type Share = Int where 0 <= it <= 5

test "while tasks change the capacity, all are served and the database never has more sessions" (
  tenants: [Tenant; 8],
)
    with Connections = new_desk(each(brisk, warm)),
      Sessions = Ledger.new(),
      Database = CountingDatabase {} {
  always(
    () => Sessions.size() <= Connections.capacity(),
    () => {
      simulate(only: [], () => with_pool(() => tasks.each_index(tenants.size, n => {
        _ = tasks.sleep(Int(tenants[n].arrives_at) * 2ms)
        _ = follow_share(tenants[n].share)
        with_connection(1m, _ => tasks.sleep(100ms) is :woke)
      })))
    },
  )

  expect Sessions.size() == 0
}

test "a busy pool comes down to a share that it's given once"
    with Connections = new_desk(web), Sessions = Ledger.new(), Database = CountingDatabase {} {
  with_pool(() => tasks.each_index(31, n => if n < 30 {
    for _ in 0..10 { with_connection(10s, _ => tasks.sleep(100ms) is :woke) }
  } else {
    _ = tasks.sleep(250ms)
    expect Sessions.size() == 20 and follow_share(10)
    _ = tasks.sleep(250ms)
    expect Sessions.size() == 10 and Connections.capacity() == 10
  }))

  expect Database.connect.calls.size == 20
}

test "a quiet pool whose connections never age comes down to its share"
    with Connections = new_desk(Settings { capacity: 5, max_age: forever }),
      Sessions = Ledger.new(),
      Database = CountingDatabase {} {
  with_pool(() => {
    tasks.each_index(5, _ => with_connection(1s, _ => tasks.sleep(100ms) is :woke))
    _ = tasks.sleep(10m)
    expect Sessions.size() == 5 and follow_share(2)
    _ = tasks.sleep(100ms)
    expect Sessions.size() == 2 and Connections.capacity() == 2
  })
}

data Change { after: u8, share: Share }
type Clients = Int where 0 <= it <= 6

test "whatever its load, the pool is within its latest share once the loans that were out are back" (
  clients: Clients,
  changes: [Change; 3],
) with Sessions = Ledger.new(), Database = CountingDatabase {} {
  sim.set_max_delay(0ms)
  settings = Settings { ..each(brisk, warm, web), capacity: 5 }
  with Connections = new_desk(settings) {
    with_pool(() => tasks.each_index(clients + 1, n => if n < clients {
      for _ in 0..=2 * n { with_connection(1m, _ => tasks.sleep(50ms) is :woke) }
    } else {
      var latest = 5
      for change in changes {
        _ = tasks.sleep(Int(change.after) * 1ms)
        is_allowed = change.share >= max(1, settings.minimum)
        expect follow_share(change.share) == is_allowed
        if is_allowed { latest = change.share }
      }

      // That's long enough for a loan and a disconnect.
      _ = tasks.sleep(60ms)
      expect Connections.capacity() == latest and Sessions.size() <= latest
    }))
  }
}
