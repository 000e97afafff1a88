// Has 600 clients wait for 600 slow connects. test/many_jobs.sh runs it under a limit on files.
import pool { Settings }
import tasks
import ../connections { Connections, Database, look_after_pool, new_desk, with_connection }
import ./databases { Ledger, Sessions, SlowDatabase }

fn time_until_turned_away() -> Duration {
  start = Clock.monotonic()
  with_connection(50ms, _ => true) catch _ { return Clock.monotonic() - start }
  panic("a client was served after its deadline")
}

fn main() {
  settings = Settings { capacity: 600, max_age: 1h }
  with Sessions = Ledger.new(),
      Database = SlowDatabase { connect_time: 900ms },
      Connections = new_desk(settings) {
    (waits, _) = tasks.all(() => {
      times = tasks.map_index(600, _ => time_until_turned_away())
      Connections.close()
      times.sorted()
    }, look_after_pool)

    Console.print("the clients waited from {waits[0]} to {waits[599]}")

    // The upper limit leaves room for a busy machine.
    if waits[0] < 50ms or waits[599] > 500ms { panic("a client wasn't answered at its deadline") }
  }
}
