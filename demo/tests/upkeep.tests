// The minimum, the idle limit and renewal.
import pool { Settings }
import system { FakeStdout }
import tasks
import ../connections { Connections, Database, new_desk, with_connection }
import ../main { PretendDatabase, run_client }
import ./databases { CountingDatabase, Ledger, Sessions, SlowDatabase }
import ./helpers { with_pool }

with Console = FakeStdout.new(), Database = PretendDatabase {}

test "the minimum is opened before any client comes, even if the first connects are refused"
    with Connections = new_desk(Settings { capacity: 3, max_age: 1h, minimum: 2 }) {
  for _ in 0..each(0..4) { Database.connect.answer_next(:refused) }
  with_pool(() => {
    _ = tasks.sleep(1s)
    with_connection(0s, _ => true)
  })

  expect Database.sessions == 2 and Database.disconnect.calls.size == 2
}

test "after a burst, the database is left with the minimum"
    with Connections = new_desk(Settings { capacity: 5, max_age: 1h, minimum: 2, idle_limit: 1m }),
      Sessions = Ledger.new(),
      Database = CountingDatabase {} {
  with_pool(() => {
    tasks.each_index(20, n => { expect run_client(n) })
    _ = tasks.sleep(59s)
    expect Sessions.size() == 5
    _ = tasks.sleep(2s)
    expect Sessions.size() == 2
  })
}

test "no client waits for a connect while connections that opened together are renewed"
    with Connections =
        new_desk(Settings { capacity: each(2, 3), max_age: 10s, minimum: 2, renewal_lead: 2s }),
      Sessions = Ledger.new(),
      Database = SlowDatabase {} {
  with_pool(() => {
    _ = tasks.sleep(1s)
    for _ in 0..300 {
      with_connection(0s, _ => true)
      _ = tasks.sleep(100ms)
    }
  })

  expect Database.connect.calls.size == 8 and Sessions.size() == 0
}
